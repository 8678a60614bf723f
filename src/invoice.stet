// Draws the score of a finished job, between the shelf and the cups.
import extra/tui { Frame }
import ./job { Job }
import ./paint { bold, brass, chalk, degrees, ink, shadow, star }
import ./score { Score }

const first_row = 15
const left = 21

pub fn draw(edit frame: Frame, job: Job, score: Score) {
  lines = [
    ("{score.potted} of {score.marbles} potted", score.pot_points()),
    ("{score.matched} of {score.marbles} in the right cup", score.match_points()),
    ("{degrees(job.tilt)} crooked (dare {degrees(job.plan.dare)})", score.slope_points()),
  ]
  for i, (label, points) in lines {
    is_earned = score.stars()[i]
    frame.put(left, first_row + i, star(is_earned), ink(if is_earned { brass } else { shadow }))
    frame.put(left + 2, first_row + i, "{label.pad_end(30)}{"{points}".pad_start(6)}", ink(chalk))
  }

  total = "Score".pad_end(30) + "{score.points()}".pad_start(6)
  frame.put(left + 2, first_row + lines.size, total, bold(brass))
}
