// Drives the game from the terminal: it reads the keys, runs the clock, saves the book and draws.
import extra/term_ui as ui
import ./app { App }
import ./layout
import ./paint { stage_columns, stage_rows }

pub const tick = 50ms

// This runs again after every key or timer, so the state changes only in answer to one of those, or
// to a tick that hasn't come in time.
pub fn show(edit app: App, book_path: Path?, now: Moment) {
  ui.with_size((columns, rows) => {
    stage_fits = columns >= stage_columns and rows >= stage_rows
    update(edit app, book_path, now, stage_fits)
    draw(app, stage_fits)
  })
}

// The order matters. Lateness is first, so that its pause can't drop a key that was typed
// meanwhile, and the late tick never comes. The save is last, since a key or a tick may bring a
// score.
fn update(edit app: App, book_path: Path?, now: Moment, stage_fits: Bool) {
  app.pause_if_late(now)
  read_keys(edit app)
  run_clock(edit app, now, stage_fits)
  app.save_if_due(book_path)
}

fn draw(app: App, stage_fits: Bool) {
  if stage_fits {
    ui.canvas((edit frame) => layout.draw(edit frame, app))
  } else {
    ui.text("Make the terminal at least {stage_columns} by {stage_rows}, or press q to quit.")
  }
}

fn run_clock(edit app: App, now: Moment, stage_fits: Bool) {
  // The carpenter doesn't go on with a job that the player can't see.
  if app.is_running and ui.every("tick", tick) {
    if stage_fits { app.tick() } else { app.pause() }
  }

  app.expect_tick(now + tick)
}

fn read_keys(edit app: App) {
  if app.job is none { menu_keys(edit app) } else { job_keys(edit app) }
  if is_typed('q') { ui.quit() }
}

fn menu_keys(edit app: App) {
  if ui.is_pressed(:up) or is_typed('w') { app.move_selection(-1) }
  if ui.is_pressed(:down) or is_typed('s') { app.move_selection(1) }
  if ui.is_pressed(:enter) { app.score_and_start() }
  if is_typed('b') { app.replay_best() }
  if is_typed('l') { app.watch_lesson() }
}

fn job_keys(edit app: App) {
  if ui.is_pressed(:left) or is_typed('a') { app.swim(:left) }
  if ui.is_pressed(:right) or is_typed('d') { app.swim(:right) }
  if is_typed('p') or ui.is_pressed(:char(' ')) { app.toggle_pause() }
  if ui.is_pressed(:enter) { app.move_on() }
  if is_typed('u') { app.undo() }
  if is_typed('r') { app.retry() }
  if is_typed('v') { app.replay_last() }
  if is_typed('m') or ui.is_pressed(:escape) { app.score_and_leave() }
}

// Caps Lock makes no difference.
fn is_typed(letter: u8) -> Bool {
  ui.is_pressed(:char(Char(letter))) or ui.is_pressed(:char(Char(letter.upper_ascii())))
}
