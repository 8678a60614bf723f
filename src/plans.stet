// The jobs that the player can take.
import ./bubble { Tilt }
import ./carpenter { Temper }
import ./marble { Cup, Marble, Room, resting }

pub data Plan {
  title: Text,
  hint: Text,
  temper: Temper,
  room: Room,
  marbles: List<Marble>,
  dare: Tilt,  // how crooked the shelf has to be left, for a star
}

pub const all: List<Plan> = [
  Plan {
    title: "The spice shelf",
    hint: "Hover right of the marks until ▾ is over the cup, then hold the center.",
    temper: Temper { lag: 12, eagerness: 30, tolerance: 350, patience: 60 },
    room: Room { cups: [Cup { column: 27, reach: 4, kind: :glass }] },
    marbles: [resting(:glass, -6), resting(:glass, 2)],
    dare: 400,
  },
]
