// Draws the top of the screen: a close-up of the spirit level.
import extra/tui { Frame, Style }
import ./bubble { Bubble, full_breath, vial_end }
import ./paint { alarm, brass, gauge, ink, shadow, spirit, wall, water }

const vial_row = 3
const middle_column = 48

// The bubble's middle can go this many columns either way, and its body is two more.
const reach = 27
const inner_width = 2 * (reach + 2) + 1
const left_edge = middle_column - reach - 3

// Rounds toward the middle, so that both halves of the vial look alike.
fn column_of(reading: Int) -> Int { middle_column + reading * reach / vial_end }

pub fn draw(edit frame: Frame, bubble: Bubble) {
  draw_vial(edit frame)
  draw_bubble(edit frame, bubble)
  draw_breath(edit frame, bubble)
}

fn draw_vial(edit frame: Frame) {
  frame.put(left_edge, vial_row - 1, "╭{"─".repeat(inner_width)}╮", ink(brass))
  frame.put(left_edge, vial_row, "│{" ".repeat(inner_width)}│", ink(brass))
  frame.put(left_edge, vial_row + 1, "╰{"─".repeat(inner_width)}╯", ink(brass))
  frame.put(left_edge + 1, vial_row, " ".repeat(inner_width), liquid)
}

const liquid = Style { color: wall, background: spirit }

fn draw_bubble(edit frame: Frame, bubble: Bubble) {
  face = if bubble.is_winded() {
    "(x_x)"
  } else if bubble.glide > 10 {
    "( >>)"
  } else if bubble.glide < -10 {
    "(<< )"
  } else {
    "(o.o)"
  }

  style = Style { color: wall, background: :numbered(231), bold: true }
  frame.put(column_of(bubble.position) - 2, vial_row, face, style)
}

fn draw_breath(edit frame: Frame, bubble: Bubble) {
  color = if bubble.breath < full_breath / 4 { alarm } else { water }
  frame.put(left_edge + 1, vial_row + 2, "Breath", ink(shadow))
  frame.put(left_edge + 8, vial_row + 2, gauge(bubble.breath, full_breath, 12), ink(color))
}
