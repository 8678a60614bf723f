// What the screen shows, and what each key does.
import extra/term_ui as ui
import ./app { App }
import ./layout
import ./paint { stage_columns, stage_rows }

pub const tick = 50ms

// This runs again after every key or timer, so the state changes only in answer to one of those, or
// to a tick that hasn't come in time.
pub fn show(edit app: App, book_path: Path?, now: Moment) {
  app.pause_if_late(now)  // This is first, so that it can't drop a key that was typed meanwhile.
  if app.job is none { menu_keys(edit app) } else { job_keys(edit app) }
  if is_typed('q') { ui.quit() }
  ui.with_size((columns, rows) => {
    fits = columns >= stage_columns and rows >= stage_rows

    // The carpenter doesn't go on with a job that the player can't see.
    if app.is_running and ui.every("tick", tick) {
      if fits { app.tick() } else { app.pause() }
    }

    app.expect_tick(now + tick)
    app.save_if_due(book_path)  // A tick or a key may just have brought the score.
    if fits {
      ui.canvas((edit frame) => layout.draw(edit frame, app))
    } else {
      ui.text("Make the terminal at least {stage_columns} by {stage_rows}, or press q to quit.")
    }
  })
}

fn menu_keys(edit app: App) {
  if ui.is_pressed(:up) or is_typed('w') { app.move_selection(-1) }
  if ui.is_pressed(:down) or is_typed('s') { app.move_selection(1) }
  if ui.is_pressed(:enter) { app.start() }
  if is_typed('b') { app.replay_best() }
  if is_typed('l') { app.watch_lesson() }
}

fn job_keys(edit app: App) {
  if ui.is_pressed(:left) or is_typed('a') { app.swim(:left) }
  if ui.is_pressed(:right) or is_typed('d') { app.swim(:right) }
  if is_typed('p') or ui.is_pressed(:char(' ')) { app.toggle_pause() }
  if ui.is_pressed(:enter) { app.move_on() }
  if is_typed('u') { app.undo() }
  if is_typed('r') { app.retry() }
  if is_typed('v') { app.replay_last() }
  if is_typed('m') or ui.is_pressed(:escape) { app.leave_job() }
}

// Caps Lock makes no difference.
fn is_typed(letter: u8) -> Bool {
  ui.is_pressed(:char(Char(letter))) or ui.is_pressed(:char(Char(letter.upper_ascii())))
}
