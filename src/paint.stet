// The colors, and the small drawing helpers that every screen uses.
import extra/tui { Color, Frame, Style }

// Everything is drawn on a stage of this size, in the middle of the terminal.
pub const stage_columns = 80
pub const stage_rows = 24

pub const wall = Color.numbered(234)
pub const white = Color.numbered(231)
pub const chalk = Color.numbered(253)
pub const shadow = Color.numbered(244)
pub const faint = Color.numbered(238)
pub const wood = Color.numbered(137)
pub const brass = Color.numbered(220)
pub const spirit = Color.numbered(148)
pub const water = Color.numbered(81)
pub const skin = Color.numbered(223)
pub const danger = Color.numbered(203)

pub fn ink(color: Color) -> Style { Style { color, background: wall } }

pub fn bold(color: Color) -> Style { Style { ..ink(color), bold: true } }

pub fn clear(edit frame: Frame) {
  for row in 0..frame.rows { frame.put(0, row, " ".repeat(frame.columns), ink(chalk)) }
}

pub fn centered(edit frame: Frame, row: Int, text: Str, style: Style) {
  frame.put((frame.columns - text.char_count()) / 2, row, text, style)
}

// The size of a tilt, in whole tenths of a degree.
pub fn degrees(tilt: Int) -> Text { "{tilt.abs() / 100}.{tilt.abs() / 10 % 10}°" }

pub fn star(is_earned: Bool) -> Str {
  if is_earned { "★" } else { "☆" }
}

// A bar that's `amount / whole` full.
pub fn gauge(amount: Int, whole: Int, width: Int) -> Text {
  require 0 <= amount <= whole, whole > 0

  filled = amount * width / whole
  "█".repeat(filled) + "░".repeat(width - filled)
}
