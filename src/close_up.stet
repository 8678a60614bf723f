// Draws the top of the screen: the carpenter's face, and the level that he's peering at.
import extra/tui { Frame, Style }
import ./bubble { Bubble, Reading, full_breath, vial_end }
import ./carpenter { Carpenter, center_band }
import ./job { Job }
import ./paint { bold, brass, chalk, danger, gauge, ink, shadow, skin, spirit, wall, water }

const vial_row = 3
const middle_column = 45

// The bubble's middle can go this many columns either way, and its body is two more.
const reach = 30
const inner_width = 2 * (reach + 2) + 1
const left_edge = middle_column - reach - 3

// The band's last reading is in this column from the middle, and the next one isn't.
const band_columns = center_band * reach / vial_end

const liquid = Style { color: wall, background: spirit }

table Mood      | eyes: Str | mouth: Str | speech: Str {
  looking       | "o o"     | "-"        | "Let's see what the bubble says."
  raising_left  | "o o"     | "~"        | "Left end's low. Up she comes..."
  raising_right | "o o"     | "~"        | "Right end's low. Up she comes..."
  counting      | "- o"     | "-"        | "Steady... steady..."
  surprised     | "O O"     | "o"        | "Eh?! That can't be right. Gently, now."
  proud         | "^ ^"     | "v"        | "Dead level. The bubble never lies!"
}

fn mood_of(carpenter: Carpenter) -> Mood {
  if carpenter.is_satisfied() { return :proud }
  if carpenter.alarm > 0 { return :surprised }
  if carpenter.adjustment() > 0 { return :raising_left }
  if carpenter.adjustment() < 0 { return :raising_right }
  if carpenter.streak > 0 { :counting } else { :looking }
}

// Where a reading is drawn, counting from the screen's left edge. A bubble is drawn between the
// vial's two marks exactly when it's centered.
fn screen_column(reading: Int) -> Int {
  columns = reading.abs() * reach / vial_end
  is_outside = reading.abs() > center_band
  middle_column + reading.sign() * if is_outside { max(columns, band_columns + 1) } else { columns }
}

pub fn draw(edit frame: Frame, job: Job) {
  draw_face(edit frame, job.carpenter)
  draw_vial(edit frame)
  if not job.is_fixed() { draw_beliefs(edit frame, job.carpenter) }
  draw_bubble(edit frame, job.bubble)
  draw_gauges(edit frame, job)
}

fn draw_face(edit frame: Frame, carpenter: Carpenter) {
  mood = mood_of(carpenter)
  color = if mood is :surprised { danger } else { skin }
  frame.put(2, 1, " ▄███▄▖", ink(water))
  frame.put(2, 2, "( {mood.eyes} )", bold(color))
  frame.put(2, 3, "( ╭┴╮ )", ink(color))
  frame.put(2, 4, " ╰─{mood.mouth}─╯", ink(color))
  frame.put(left_edge + 1, 1, "“{mood.speech}”", Style { ..ink(color), italic: true })

  wariness = if carpenter.caution > 0 { danger } else { shadow }
  frame.put(1, 5, "Caution {carpenter.caution}", ink(wariness))
}

fn draw_vial(edit frame: Frame) {
  frame.put(left_edge, vial_row - 1, "╭{"─".repeat(inner_width)}╮", ink(brass))
  frame.put(left_edge, vial_row, "│{" ".repeat(inner_width)}│", ink(brass))
  frame.put(left_edge, vial_row + 1, "╰{"─".repeat(inner_width)}╯", ink(brass))
  frame.put(left_edge + 1, vial_row, " ".repeat(inner_width), liquid)
  for mark in [middle_column - band_columns - 3, middle_column + band_columns + 3] {
    frame.put(mark, vial_row - 1, "┬", ink(brass))
    frame.put(mark, vial_row, "│", liquid)
    frame.put(mark, vial_row + 1, "┴", ink(brass))
  }
}

// Shows the old reading that he's acting on, and the stretch where the bubble won't surprise him.
fn draw_beliefs(edit frame: Frame, carpenter: Carpenter) {
  if carpenter.acting_on() is some(reading) {
    frame.put(screen_column(reading), vial_row - 1, "▼", bold(skin))
  }

  (first, last) = safe_columns(carpenter)
  for column in first..=last { frame.put(column, vial_row + 1, "═", bold(skin)) }
}

// The first and last of the columns in which every reading is one that he expects.
fn safe_columns(carpenter: Carpenter) -> (Int, Int) {
  // A bubble that's drawn in one of them never surprises him.
  claim every reading: Reading {
    if result.0 <= screen_column(reading) <= result.1 { not carpenter.is_surprised_by(reading) }
  }

  // One that's off center always does, if it's more than a column beyond them.
  claim every reading: Reading {
    result.0 - 1 <= screen_column(reading) <= result.1 + 1
      or reading.abs() <= center_band
      or carpenter.is_surprised_by(reading)
  }

  low = carpenter.expected - carpenter.temper.tolerance
  high = carpenter.expected + carpenter.temper.tolerance
  first = if low > -vial_end { screen_column(low - 1) + 1 } else { screen_column(-vial_end) }
  last = if high < vial_end { screen_column(high + 1) - 1 } else { screen_column(vial_end) }
  (first, last)
}

fn draw_bubble(edit frame: Frame, bubble: Bubble) {
  face = if bubble.is_winded() {
    "(x_x)"
  } else if bubble.glide > 10 {
    "( >>)"
  } else if bubble.glide < -10 {
    "(<< )"
  } else {
    "(o.o)"
  }

  style = Style { color: wall, background: paint.white, bold: true }
  frame.put(screen_column(bubble.position) - 2, vial_row, face, style)
}

fn draw_gauges(edit frame: Frame, job: Job) {
  row = vial_row + 2
  breath = job.bubble.breath
  color = if breath < full_breath / 4 { danger } else { water }
  frame.put(left_edge + 1, row, "Breath", ink(shadow))
  frame.put(left_edge + 8, row, gauge(breath, full_breath, 12), ink(color))

  (streak, needed) = (job.carpenter.streak, job.carpenter.ticks_needed())
  frame.put(35, row, "Screws", ink(shadow))
  frame.put(42, row, gauge(streak, needed, 12), ink(brass))
  frame.put(55, row, "{streak}/{needed} centered ticks", ink(chalk))
}
