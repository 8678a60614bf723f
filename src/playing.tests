// What several modules' tests share: scripted players, generated marbles and ways to read a screen.
import extra/tui { Color, Run }
import ./bubble { Bubble, Side }
import ./job { Job }
import ./marble { Flight, Kind, Marble, Place, Room, per_column, per_row, room_reach, shelf_reach }
import ./plans { Plan }

// A stroke moves the bubble this far in its first tick, so a smaller gap isn't worth one.
const hover_slack = 40

// The stroke that keeps a bubble hovering at this place in the vial, against a pull to the left.
pub fn hovering_stroke(bubble: Bubble, place: Int) -> Side? {
  if bubble.position < place - hover_slack { :right } else { none }
}

// A place in the vial, and how many ticks to steer for it.
pub type Leg = (Int, Int)

// Plays as a finger could, with under seven taps a second, and shows `see` the job at each tick.
pub fn steer(edit job: Job, legs: [Leg], see: fn(Job)) {
  var rest = 0
  for (place, ticks) in legs {
    for _ in 0..ticks {
      gap = place - job.bubble.position - 2 * job.bubble.glide
      stroke: Side? = if rest > 0 or gap.abs() <= 60 {
        none
      } else if gap > 0 {
        :right
      } else {
        :left
      }

      rest = if stroke is none { max(rest - 1, 0) } else { 2 }
      job.tick(stroke)
      see(job)
    }
  }
}

// Plays these strokes, which count from the job's first tick, and then leaves the job alone until
// its score. It shows `see` the job at each tick.
pub fn play_out(edit job: Job, strokes: [Side?], see: fn(Job)) {
  while job.ticks < strokes.size or job.final_score() is none {
    job.tick(job.next_stroke_in(strokes))
    see(job)
  }
}

// Every moment of the game that has these strokes, from its start to its score.
pub fn moments_of(plan: Plan, strokes: [Side?]) -> List<Job> {
  var job = Job.new(plan), moments: List<Job> = [job]
  play_out(edit job, strokes, moment => moments.push(moment))
  moments
}

// The moments of a game that tilts the shelf steeply both ways, surprises the carpenter again and
// again, and winds the bubble.
pub fn wild_game(plan: Plan) -> List<Job> {
  var job = Job.new(plan)
  for stroke in strokes_of([(:left, 9), (:right, 9), (:left, 9)]) { job.tick(stroke) }
  steer(edit job, [(900, 150), (-900, 150), (0, 40)], _ => {})
  moments_of(plan, job.strokes)
}

// Each is a stroke, or the lack of one, that's repeated for some ticks.
pub type Bursts = List<(Side?, BurstTicks)> where it.size <= 12
type BurstTicks = Int where 1 <= it <= 30

pub fn strokes_of(bursts: [(Side?, BurstTicks)]) -> List<Side?> {
  bursts.flat_map(((stroke, ticks)) => List.filled(ticks, stroke))
}

type Offset = Int where -2 <= it <= 2

// Marbles that have stopped close together. Each has a kind, is some columns from the middle of the
// pile, is a little off the middle of its column, and may be on the floor.
pub type Pile = List<(Kind, Offset, i8, Bool)> where it.size <= 12

// The marbles of a pile that's around this column, less any that couldn't have stopped where it is.
pub fn pile_at(middle: Int, pile: Pile, room: Room) -> List<Marble> {
  var marbles = List<Marble>()
  for (kind, offset, nudge, is_spilled) in pile {
    column = middle + offset
    x = column * per_column + Int(nudge) * per_column / 256
    place: Place = if is_spilled { :spilled(x) } else { :rolling(x, 0) }
    if can_lie_at(column, is_spilled, room) { marbles.push(Marble { kind, place }) }
  }

  marbles
}

pub type Column = Int where -room_reach <= it <= room_reach
type Row = Int where -2 <= it <= 8

// Marbles anywhere in the room. Each has a kind and a column, is some rows below the shelf or else
// on it, and has a sideways speed.
pub type Scatter = List<(Kind, Column, Row?, i8)> where it.size <= 12

pub fn scattered(scatter: Scatter) -> List<Marble> {
  scatter.map(((kind, column, row, pace)) => {
    speed = Int(pace) * 100
    place: Place = if row is some(below) {
      :falling(Flight { x: column * per_column, speed, depth: below * per_row })
    } else {
      :rolling(column * shelf_reach / room_reach * per_column, speed)
    }

    Marble { kind, place }
  })
}

pub fn can_lie_at(column: Int, is_spilled: Bool, room: Room) -> Bool {
  if is_spilled {
    column.abs() <= room_reach and room.cups.all(cup => (column - cup.column).abs() > cup.reach)
  } else {
    column.abs() <= shelf_reach and room.knotholes.all(hole => (column - hole).abs() > 1)
  }
}

// The columns in which a row of the screen has any of these characters.
pub fn columns_with(row: Str, characters: Str) -> List<Int> {
  wanted = characters.char_list()
  var columns = List<Int>()
  for column, cell in row.char_list() {
    if wanted.has(cell) { columns.push(column) }
  }

  columns
}

// The color of each cell in a row of the screen.
pub fn colors_of(row: [Run]) -> List<Color> {
  row.flat_map(run => List.filled(run.text.char_count(), run.style.color))
}

// The middle of the bubble, in the vial's row. His face is in that row too, further left.
pub fn bubble_column(row: Str) -> Int {
  2 + (columns_with(row, "(").last() else panic("there's no bubble"))
}
