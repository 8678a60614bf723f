// Draws the first screen: how to play, and the jobs with their best scores.
import extra/tui { Frame, Style }
import ./app { App }
import ./paint { bold, brass, centered, chalk, ink, shadow, spirit, star, wall }
import ./plans

const left = 16
const first_job_row = 14

const instructions: List<Text> = [
  "You're the bubble in a spirit level, and the carpenter believes you.",
  "Tap → and he tilts the shelf so the marbles roll right. Tap ← for left.",
  "But you float to the high end, and swimming against that takes breath.",
  "He acts late, on the reading at ▼. Dart off the ═══ and he grows wary.",
  "Stay between the marks for his whole count, and he drives the screws.",
  "Pot each marble in its own cup, and leave the shelf good and crooked.",
  "Slipped? Press u to take back up to two seconds.",
]

pub fn draw(edit frame: Frame, app: App) {
  draw_title(edit frame)
  for i, line in instructions { frame.put(5, 6 + i, line, ink(chalk)) }

  bests = List.filled_by(plans.job_count, number => app.book.best(number))
  frame.put(left + 42, first_job_row - 1, "Best", ink(shadow))
  for number, plan in plans.all {
    best = bests[number]
    stars = [1, 2, 3].map(nth => star(best.stars >= nth)).join(" ")
    (pointer, style) = if number == app.selected { ("▸", bold(brass)) } else { (" ", ink(chalk)) }
    line = "{pointer} {number + 1}. {plan.title.pad_end(28)}{stars}{"{best.points}".pad_start(8)}"
    frame.put(left, first_job_row + number, line, style)
  }

  total = "Total {bests.sum(best => best.points)}"
  frame.put(left, first_job_row + plans.all.size + 1, total.pad_start(46), bold(chalk))
}

fn draw_title(edit frame: Frame) {
  liquid = Style { color: wall, background: spirit, bold: true }
  centered(edit frame, 2, "╭{"─".repeat(46)}╮", ink(brass))
  centered(edit frame, 3, "│{" ".repeat(46)}│", ink(brass))
  centered(edit frame, 4, "╰{"─".repeat(46)}╯", ink(brass))
  centered(edit frame, 3, "   T H E   L Y I N G   B U B B L E".pad_end(46), liquid)
  frame.put(55, 3, "(o.-)", Style { ..liquid, background: paint.white })
}
