// Draws the banner under the level that says a game isn't my own, and a watched game's strokes.
import extra/tui { Frame }
import ./app { Mode }
import ./job { Job }
import ./paint { bold, centered, chalk, spirit, stage_columns }

const row = 6

// Each stroke has its own arrow, which drifts away from the banner for this many ticks. So it's
// seen even if the next tick's stroke goes the other way, and a run of strokes can be counted.
const arrow_ticks = 8

// How many columns from the middle an arrow starts.
const arrow_start = 6

pub fn draw(edit frame: Frame, mode: Mode, job: Job) {
  match mode {
    :own => {}
    :watching(showing, _) => {
      centered(edit frame, row, if showing == :lesson { "Lesson" } else { "Replay" }, bold(spirit))
      draw_arrows(edit frame, job)
    }
    :practice(_) => centered(edit frame, row, "Practice", bold(spirit))
  }
}

fn draw_arrows(edit frame: Frame, job: Job) {
  for at in max(job.ticks - arrow_ticks, 0)..job.strokes.size {
    side = job.strokes[at] else continue
    age = job.ticks - 1 - at
    column = stage_columns / 2 + side.sign * (arrow_start + age)
    frame.put(column, row, if side == :left { "←" } else { "→" }, bold(chalk))
  }
}
