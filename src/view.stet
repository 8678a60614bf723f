// What the screen shows, and what each key does.
import extra/term_ui as ui
import extra/tui { Frame }
import ./app { App, Mode }
import ./banner
import ./close_up
import ./invoice
import ./job { Job }
import ./menu
import ./paint {
  bold, brass, centered, chalk, danger, degrees, ink, shadow, stage_columns, stage_rows,
}
import ./plans
import ./scene

pub const tick = 50ms

const hint_row = stage_rows - 2
const keys_row = stage_rows - 1

// This runs again after every key or timer, so the state changes only in answer to one of those, or
// to a tick that hasn't come in time.
pub fn show(edit app: App, book_path: Path?, now: Moment) {
  app.pause_if_late(now)  // This is first, so that it can't drop a key that was typed meanwhile.
  if app.job is none { menu_keys(edit app) } else { job_keys(edit app) }
  if is_typed('q') { ui.quit() }
  ui.with_size((columns, rows) => {
    fits = columns >= stage_columns and rows >= stage_rows

    // The carpenter doesn't go on with a job that the player can't see.
    if app.is_running and ui.every("tick", tick) {
      if fits { app.tick() } else { app.pause() }
    }

    app.expect_tick(now + tick)
    app.save_if_due(book_path)  // A tick or a key may just have brought the score.
    if fits {
      ui.canvas((edit frame) => draw(edit frame, app))
    } else {
      ui.text("Make the terminal at least {stage_columns} by {stage_rows}, or press q to quit.")
    }
  })
}

fn menu_keys(edit app: App) {
  if ui.is_pressed(:up) or is_typed('w') { app.move_selection(-1) }
  if ui.is_pressed(:down) or is_typed('s') { app.move_selection(1) }
  if ui.is_pressed(:enter) { app.start() }
  if is_typed('b') { app.replay_best() }
  if is_typed('l') { app.watch_lesson() }
}

fn job_keys(edit app: App) {
  if ui.is_pressed(:left) or is_typed('a') { app.swim(:left) }
  if ui.is_pressed(:right) or is_typed('d') { app.swim(:right) }
  if is_typed('p') or ui.is_pressed(:char(' ')) { app.toggle_pause() }
  if ui.is_pressed(:enter) { app.move_on() }
  if is_typed('u') { app.undo() }
  if is_typed('r') { app.retry() }
  if is_typed('v') { app.replay_last() }
  if is_typed('m') or ui.is_pressed(:escape) { app.leave_job() }
}

// Caps Lock makes no difference.
fn is_typed(letter: u8) -> Bool {
  ui.is_pressed(:char(Char(letter))) or ui.is_pressed(:char(Char(letter.upper_ascii())))
}

fn draw(edit frame: Frame, app: App) {
  var stage = Frame.new((stage_columns, stage_rows))
  paint.clear(edit stage)
  if app.job is some(current) {
    draw_job(edit stage, current, app)
  } else {
    menu.draw(edit stage, app)
    draw_save_warning(edit stage, hint_row, app)
    centered(edit stage, keys_row, keys_in_menu, ink(shadow))
  }

  paint.clear(edit frame)
  frame.put_frame((frame.columns - stage_columns) / 2, (frame.rows - stage_rows) / 2, stage)
}

fn draw_job(edit frame: Frame, current: Job, app: App) {
  plan = current.plan
  frame.put(1, 0, "Job {app.selected + 1} of {plans.all.size}: {plan.title}", bold(brass))
  goal = "Dare: leave it {degrees(plan.dare)} crooked"
  frame.put(stage_columns - 1 - goal.char_count(), 0, goal, ink(shadow))
  close_up.draw(edit frame, current)
  banner.draw(edit frame, app.mode, current)
  scene.draw(edit frame, current)

  if current.final_score() is some(score) {
    invoice.draw(edit frame, current, score)
    draw_save_warning(edit frame, hint_row, app)
    if app.mode is not :own {
      centered(edit frame, hint_row, "Doesn't count", bold(paint.spirit))
    }

    centered(edit frame, keys_row, "{keys_at_score(app.mode)}   m menu   q quit", bold(chalk))
    return
  }

  if app.follows_unseen_score { draw_save_warning(edit frame, scene.floor_row, app) }
  if not app.is_running {
    centered(edit frame, scene.floor_row, " {pause_message(app.mode)} ", bold(brass))
  }

  if current.is_fixed() {
    centered(edit frame, hint_row, "The screws are in. Enter skips to the score.", ink(chalk))
  } else {
    centered(edit frame, hint_row, plan.hint, ink(chalk))
  }

  keys = keys_in_job(app.mode, current.is_fixed())
  centered(edit frame, keys_row, "{keys}   m menu   q quit", ink(shadow))
}

table pause_message(mode: Mode) -> Str {
  :own or :practice(_) => "Waiting for you. Tap ← or →."
  :watching(_, _)      => "Paused. Press p to watch on."
}

const keys_in_menu = "↑ ↓ choose   Enter start   b best game   l lesson   q quit"

table keys_in_job(mode: Mode, is_fixed: Bool) -> Str {
  :own            | _     => "← → swim   p pause   u undo   r retry"
  :watching(_, _) | false => "← → take over   p pause   r restart"
  :watching(_, _) | true  => "p pause   r restart"
  :practice(_)    | _     => "← → swim   p pause   u undo   r rewind"
}

table keys_at_score(mode: Mode) -> Str {
  :own            => "Enter move on   v replay   r retry"
  :watching(_, _) => "Enter play it   v replay   r restart"
  :practice(_)    => "Enter play it   v replay   r rewind"
}

fn draw_save_warning(edit frame: Frame, row: Int, app: App) {
  if app.saving is :failed(_) { frame.put(0, row, " Not saved ", bold(danger)) }
}
