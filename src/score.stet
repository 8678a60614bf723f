// What a job is worth. It's worked out from where the marbles are, and never added up as they land,
// so there's no way to be paid twice for one.
import ./bubble { Tilt }
import ./marble { Marble }

const per_pot = 100
const per_match = 100
const per_tenth_of_a_degree = 2

pub data Score {
  marbles: Size,
  potted: Size,
  matched: Size,      // potted in a cup of their own kind
  crookedness: Size,  // in whole tenths of a degree, as the screen shows it
  is_crooked_enough: Bool,
}

// `dare` is the slope that earns the last star.
pub fn of(marbles: [Marble], tilt: Tilt, dare: Tilt) -> Score {
  claim result.potted == marbles.count(one => one.place is :potted(_, _))
  claim result.matched
    == marbles.count(one => one.place is :potted(_, cup) and cup.kind == one.kind)
  claim result.points() == 100 * result.potted + 100 * result.matched + 2 * (tilt.abs() / 10)

  // No marble pays more than one pot and one match.
  claim result.matched <= result.potted <= marbles.size

  // Each star is earned by its own rule.
  claim result.stars()[0] == every one in marbles { one.place is :potted(_, _) }
  claim result.stars()[1]
    == every one in marbles { one.place is :potted(_, cup) and cup.kind == one.kind }
  claim result.stars()[2] == (tilt >= dare or -tilt >= dare)

  Score {
    marbles: marbles.size,
    potted: marbles.count(one => one.place is :potted(_, _)),
    matched: marbles.count(one => one.place is :potted(_, cup) and cup.kind == one.kind),
    crookedness: tilt.abs() / 10,
    is_crooked_enough: tilt.abs() >= dare,
  }
}

pub fn Score.pot_points(self) -> Int { per_pot * @potted }

pub fn Score.match_points(self) -> Int { per_match * @matched }

pub fn Score.slope_points(self) -> Int { per_tenth_of_a_degree * @crookedness }

pub fn Score.points(self) -> Int { @pot_points() + @match_points() + @slope_points() }

// One each for potting every marble, for matching every marble, and for the dare.
pub fn Score.stars(self) -> [Bool; 3] {
  [@potted == @marbles, @matched == @marbles, @is_crooked_enough]
}
