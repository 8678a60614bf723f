// A finished game, and the line that stands for it in the record book.
import ./bubble { Side }
import ./job { Job }
import ./plans { JobNumber }

// Its points and stars are never read from anywhere. They come from playing its strokes.
pub type Game {
  pub readonly number: JobNumber,
  pub readonly strokes: List<Side?>,  // one for each tick, up to the one that drove the screws
  pub readonly points: Size,
  pub readonly stars: Size,
}

// The game that was played in a job, or none if that has no score yet.
pub fn of(number: JobNumber, job: Job) -> Game? {
  claim if result is some(found) { found.number == number and found.strokes == job.strokes }

  score = try job.final_score()
  stars = score.stars().count(is_earned => is_earned)
  Game { number, strokes: job.strokes, points: score.points(), stars }
}

// The game that these strokes make, or none unless the screws go in on exactly the last of them.
fn play(number: JobNumber, strokes: [Side?]) -> Game? {
  var job = Job.new(plans.all[number])
  for stroke in strokes {
    if job.is_fixed() { return none }
    job.tick(stroke)
  }

  if not job.is_fixed() { return none }
  while job.final_score() is none { job.tick(none) }

  of(number, job)
}

table symbol_of(stroke: Side?) -> u8 {
  some(:left)  => '<'
  some(:right) => '>'
  none         => '.'
}

// The game's line, without a newline.
pub fn Game.line(self) -> List<u8> { [u8('1' + @number), ' '] + @strokes.map(symbol_of) }

// The game on a line of the book, or none if the line is bad.
pub fn parse(line: [u8]) -> Game? {
  [digit, ' ', ..] = line else return none
  number = try JobNumber.of(Int(digit) - '1')
  var strokes = List<Side?>()
  for symbol in line[2..] {
    match symbol {
      '<' => strokes.push(:left)
      '>' => strokes.push(:right)
      '.' => strokes.push(none)
      else => return none
    }
  }

  play(number, strokes)
}
