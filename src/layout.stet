// Puts the whole screen together: the menu or a job, with the words above and below it.
import extra/tui { Frame }
import ./app { App, Mode }
import ./banner
import ./close_up
import ./invoice
import ./job { Job }
import ./menu
import ./paint {
  bold, brass, centered, chalk, danger, degrees, ink, shadow, spirit, stage_columns, stage_rows,
}
import ./plans { JobNumber, Plan, job_count }
import ./scene { floor_row }

const hint_row = stage_rows - 2
const keys_row = stage_rows - 1

pub fn draw(edit frame: Frame, app: App) {
  var stage = Frame.new((stage_columns, stage_rows))
  paint.clear(edit stage)
  if app.job is none { draw_menu(edit stage, app) } else { draw_job(edit stage, app) }

  paint.clear(edit frame)
  frame.put_frame((frame.columns - stage_columns) / 2, (frame.rows - stage_rows) / 2, stage)
}

fn draw_menu(edit frame: Frame, app: App) {
  menu.draw(edit frame, app)
  draw_save_warning(edit frame, hint_row, app)
  centered(edit frame, keys_row, keys_in_menu, ink(shadow))
}

fn draw_job(edit frame: Frame, app: App) {
  current = app.job else panic("the menu is showing")
  draw_heading(edit frame, app.selected, current.plan)
  close_up.draw(edit frame, current)
  banner.draw(edit frame, app.mode, current)
  scene.draw(edit frame, current)
  if current.final_score() is some(score) {
    invoice.draw(edit frame, current, score)
    draw_score_footer(edit frame, app)
  } else {
    draw_floor_messages(edit frame, app)
    draw_play_footer(edit frame, current, app.mode)
  }
}

fn draw_heading(edit frame: Frame, number: JobNumber, plan: Plan) {
  frame.put(1, 0, "Job {number + 1} of {job_count}: {plan.title}", bold(brass))
  goal = "Dare: leave it {degrees(plan.dare)} crooked"
  frame.put(stage_columns - 1 - goal.char_count(), 0, goal, ink(shadow))
}

fn draw_score_footer(edit frame: Frame, app: App) {
  draw_save_warning(edit frame, hint_row, app)
  if app.mode is not :own {
    centered(edit frame, hint_row, "Doesn't count", bold(spirit))
  }

  centered(edit frame, keys_row, "{keys_at_score(app.mode)}   m menu   q quit", bold(chalk))
}

fn draw_floor_messages(edit frame: Frame, app: App) {
  draw_save_warning(edit frame, floor_row, app)
  if not app.is_running {
    centered(edit frame, floor_row, " {pause_message(app.mode)} ", bold(brass))
  }
}

fn draw_play_footer(edit frame: Frame, job: Job, mode: Mode) {
  if job.is_fixed() {
    centered(edit frame, hint_row, "The screws are in. Enter skips to the score.", ink(chalk))
  } else {
    centered(edit frame, hint_row, job.plan.hint, ink(chalk))
  }

  keys = keys_in_job(mode, job.is_fixed())
  centered(edit frame, keys_row, "{keys}   m menu   q quit", ink(shadow))
}

fn draw_save_warning(edit frame: Frame, row: Int, app: App) {
  if app.needs_save_warning() { frame.put(0, row, " Not saved ", bold(danger)) }
}

table pause_message(mode: Mode) -> Str {
  :own or :practice(_) => "Waiting for you. Tap ← or →."
  :watching(_, _)      => "Paused. Press p to watch on."
}

const keys_in_menu = "↑ ↓ choose   Enter start   b best game   l lesson   q quit"

table keys_in_job(mode: Mode, is_fixed: Bool) -> Str {
  :own            | _     => "← → swim   p pause   u undo   r retry"
  :watching(_, _) | false => "← → take over   p pause   r restart"
  :watching(_, _) | true  => "p pause   r restart"
  :practice(_)    | _     => "← → swim   p pause   u undo   r rewind"
}

table keys_at_score(mode: Mode) -> Str {
  :own            => "Enter move on   v replay   r retry"
  :watching(_, _) => "Enter play it   v replay   r restart"
  :practice(_)    => "Enter play it   v replay   r rewind"
}
