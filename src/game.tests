import ./known_games {
  first_job_408, first_job_510, first_job_idle, idle_line, line_of, second_job_410, second_job_508,
  second_job_612, third_job_608,
}
import ./playing { Bursts, play_out, strokes_of }

// The game on a line that's known to be good.
pub fn game_on(line: Str) -> Game { parse(line) else panic("the line is bad") }

// The game that begins with these strokes, and has no others.
pub fn game_with(number: JobNumber, strokes: [Side?]) -> Game {
  var job = Job.new(plans.all[number])
  play_out(edit job, strokes, _ => {})
  of(number, job) else panic("it has no score")
}

// A game with a score that no strokes need earn. `label` tells it from others with that score.
pub fn made_up(number: JobNumber, points: Size, stars: Size, label: Size = 0) -> Game {
  Game { number, strokes: List.filled(label, none), points, stars }
}

test "a line is worth what its strokes earn" {
  (line, points, stars) = each(
    (first_job_idle, 0, 0),
    (first_job_408, 408, 2),
    (first_job_510, 510, 3),
    (second_job_410, 410, 1),
    (second_job_508, 508, 0),
    (second_job_612, 612, 1),
    (third_job_608, 608, 2),
  )

  game = game_on(line)
  expect game.points == points and game.stars == stars and game.line() == line.bytes
}

test "a line is bad unless the screws go in on exactly its last tick" {
  expect parse(idle_line(1, each(0, 1, 59, 61, 120))) is none

  expect parse(line_of(1, ">", each(277, 279), 0)) is none
}

test "a line of another form is bad" {
  idle = ".".repeat(59)
  for start in ["", " ", "1", "0 ", "7 ", "01 ", "+1 ", "11 ", " 1 ", "1  ", "1\t", "１ "] {
    expect parse("{start}{idle}.") is none
  }

  for end in ["x", " ", ". ", ".x", "→"] { expect parse("1 {idle}{end}") is none }
  expect parse("") is none and parse("1") is none
}

test "strokes are recorded even without breath, but not after the screws" {
  var job = Job.new(plans.all[0]), was_winded = false
  while job.final_score() is none {
    expect of(0, job) is none
    was_winded = was_winded or job.bubble.is_winded()
    job.tick(:right)
  }

  job.tick(:left)
  expect was_winded and of(0, job)?.line() == first_job_510.into_bytes()
}

test "any game reads back from its line" (number: JobNumber, bursts: Bursts) {
  game = game_with(number, strokes_of(bursts))
  expect parse(game.line()) == game
}
