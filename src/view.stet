// What the screen shows, and what each key does.
import extra/term_ui as ui
import extra/tui { Frame }
import ./app { App }
import ./close_up
import ./invoice
import ./paint { centered, ink, shadow, stage_columns, stage_rows }
import ./scene

pub const tick = 50ms

// This runs again after every key or timer, so the state changes only inside a handler.
pub fn show(edit app: App) {
  if ui.is_pressed(:left) or is_typed('a') { app.swim(:left) }
  if ui.is_pressed(:right) or is_typed('d') { app.swim(:right) }
  if ui.is_pressed(:enter) { app.skip_to_score() }
  if is_typed('r') { app.retry() }
  if is_typed('q') { ui.quit() }
  if ui.every("tick", tick) { app.tick() }
  ui.canvas((edit frame) => draw(edit frame, app))
}

// Caps Lock makes no difference.
fn is_typed(letter: u8) -> Bool {
  ui.is_pressed(:char(Char(letter))) or ui.is_pressed(:char(Char(letter.upper_ascii())))
}

fn draw(edit frame: Frame, app: App) {
  var stage = Frame.new((stage_columns, stage_rows))
  paint.clear(edit stage)
  close_up.draw(edit stage, app.job)
  scene.draw(edit stage, app.job)
  if app.job.final_score() is some(score) { invoice.draw(edit stage, app.job, score) }
  centered(edit stage, stage_rows - 1, "← → swim   r retry   q quit", ink(shadow))

  paint.clear(edit frame)
  left = max(frame.columns - stage_columns, 0) / 2
  top = max(frame.rows - stage_rows, 0) / 2
  frame.put_frame(left, top, stage)
}
