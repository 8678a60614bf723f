// Draws the room as it really is: the shelf, the marbles and the cups.
import extra/tui { Color, Frame, Style }
import ./bubble { Tilt }
import ./job { Job }
import ./marble { Cup, Kind, Marble, per_column, per_row, room_column, shelf_reach, surface_depth }
import ./paint { bold, brass, chalk, degrees, faint, ink, shadow, skin, stage_columns, water, wood }
import ./spread

const middle_column = stage_columns / 2
const slope_row = 7
const shelf_row = 11
const rim_row = shelf_row + marble.rim_depth / per_row

// No marble or ▾ is ever in this row, so a message there hides nothing.
pub const floor_row = rim_row + 2

// A block that fills a cell from the bottom, by how many eighths it leaves empty.
const blocks: [Str; 8] = ["█", "▇", "▆", "▅", "▄", "▃", "▂", "▁"]

table glyph(kind: Kind) -> Str {
  :steel => "●"
  :glass => "○"
  :clay  => "◉"
}

table color_of(kind: Kind) -> Color {
  :steel => chalk
  :glass => water
  :clay  => :numbered(209)
}

// Color is all that says which kind a ▾ belongs to.
claim every one: Kind, other: Kind { (color_of(one) == color_of(other)) == (one == other) }

pub fn draw(edit frame: Frame, job: Job) {
  draw_slope(edit frame, job.tilt)
  frame.put(middle_column - 24, shelf_row, "╌".repeat(49), ink(faint))  // true level
  draw_shelf(edit frame, job)
  frame.put(0, floor_row, "▀".repeat(stage_columns), ink(faint))
  for cup in job.plan.room.cups { draw_cup(edit frame, cup, job.marbles) }
  draw_aims(edit frame, job)
  for one in spread.apart(job.marbles, job.plan.room) { draw_marble(edit frame, one, job.tilt) }
}

// Says what the slope is, and lights up the kinds of marble that it's enough to move.
fn draw_slope(edit frame: Frame, tilt: Tilt) {
  arrow = if tilt > 0 { "↘" } else if tilt < 0 { "↙" } else { "" }
  frame.put(1, slope_row, "True slope", ink(shadow))
  frame.put(12, slope_row, "{degrees(tilt).pad_start(5)} {arrow}", bold(chalk))
  frame.put(26, slope_row, "Rolls past", ink(shadow))
  for i, kind in Kind.all {
    style = if tilt.abs() > kind.grip { bold(color_of(kind)) } else { ink(shadow) }
    frame.put(38 + 14 * i, slope_row, glyph(kind), ink(color_of(kind)))
    frame.put(40 + 14 * i, slope_row, "{kind.name} {degrees(kind.grip)}", style)
  }
}

// How many eighths of a row this depth is from the top of the screen.
fn eighths(depth: Int) -> Int { shelf_row * 8 + depth * 8 / per_row }

fn plank_top(column: Int, tilt: Tilt) -> Int { eighths(surface_depth(column * per_column, tilt)) }

fn draw_shelf(edit frame: Frame, job: Job) {
  for column in -shelf_reach..=shelf_reach {
    if job.plan.room.has_knothole(column) { continue }
    top = plank_top(column, job.tilt)
    style = ink(if column.abs() <= 2 { brass } else { wood })  // The level is on the front edge.
    frame.put(middle_column + column, top / 8, blocks[top % 8], style)

    // The same block in reverse is the part of the plank that hangs into the next row.
    if top % 8 > 0 {
      underside = Style { ..style, reverse: true }
      frame.put(middle_column + column, top / 8 + 1, blocks[top % 8], underside)
    }
  }

  for end in [1 - shelf_reach, shelf_reach - 1] {
    if job.is_fixed() {
      screw = Style { color: chalk, background: wood, bold: true }
      frame.put(middle_column + end, (plank_top(end, job.tilt) + 4) / 8, "+", screw)
    } else {
      is_raising = job.carpenter.adjustment() * end < 0
      hand = if is_raising { "╰▲╯" } else { "╰─╯" }
      lowest = max(plank_top(end - 1, job.tilt), plank_top(end + 1, job.tilt))
      frame.put(middle_column + end - 1, (lowest + 7) / 8 + 1, hand, ink(skin))
    }
  }
}

fn draw_cup(edit frame: Frame, cup: Cup, marbles: [Marble]) {
  style = ink(color_of(cup.kind))
  left = middle_column + cup.column - cup.reach
  width = 2 * cup.reach + 1
  frame.put(left - 1, rim_row, "▐{" ".repeat(width)}▌", style)
  name = cup.kind.name
  label = (" ".repeat((width - name.size) / 2) + name).pad_end(width)
  frame.put(left, rim_row + 1, label, Style { ..style, reverse: true })

  inside = marbles.filter(one => one.place is :potted(_, holder) and holder == cup)
  spacing = if 2 * inside.size - 1 <= width { 2 } else { 1 }
  for i, one in inside {
    column = middle_column + cup.column - (inside.size - 1) * spacing / 2 + spacing * i
    frame.put(column, rim_row, glyph(one.kind), bold(color_of(one.kind)))
  }
}

// The column where a loose marble will land if the slope stays as it is.
fn aim_of(one: Marble, job: Job) -> Int? {
  if one.place is :potted(_, _) | :spilled(_) { return none }
  (:potted(x, _) | :spilled(x)) = one.fate(job.tilt, job.plan.room) else return none
  room_column(x)
}

// Each kind that's bound for a column has one ▾ there, on top of those of the kinds before it.
fn draw_aims(edit frame: Frame, job: Job) {
  var aim_columns = List<Int>()  // one for each ▾ so far
  for kind in Kind.all {
    columns = job.marbles.filter(one => one.kind == kind).filter_map(one => aim_of(one, job))
    for column in Set.of(columns) {
      row = rim_row - 1 - aim_columns.count(other => other == column)
      frame.put(middle_column + column, row, "▾", ink(color_of(kind)))
      aim_columns.push(column)
    }
  }
}

// The row of a marble that's sitting on something at this height.
fn row_above(top: Int) -> Int { (top + 3) / 8 - 1 }

fn draw_marble(edit frame: Frame, one: Marble, tilt: Tilt) {
  (column, row) = match one.place {
    :rolling(x, _) => (room_column(x), row_above(plank_top(room_column(x), tilt)))
    :falling(flight) => (room_column(flight.x), row_above(eighths(flight.depth)))
    :spilled(x) => (room_column(x), rim_row + 1)
    :potted(_, _) => return  // It's drawn with its cup.
  }

  frame.put(middle_column + column, row, glyph(one.kind), bold(color_of(one.kind)))
}
