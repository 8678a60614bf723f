// The state of the whole game, and what the player can do to it. It knows nothing of the screen.
import ./bubble { Side }
import ./job { Job }
import ./plans

const job_count = plans.all.size

type JobNumber = Int where 0 <= it < job_count

// The most points and the most stars that a job has earned in this sitting.
pub data Best { points: Int = 0, stars: Size = 0 }

pub type App {
  pub readonly selected: JobNumber = 0,
  pub readonly job: Job? = none,          // The menu shows when there's none.
  pub readonly is_running: Bool = false,  // A job waits for a stroke, at first and after a pause.
  pub readonly bests: List<Best>,
  stroke: Side? = none,  // the latest key since the last tick
}

pub fn App.new() -> App { App { bests: List.filled(job_count, Best {}) } }

pub fn App.move_selection(edit self, by: Int) {
  require @job is none

  @selected = (@selected + by).floor_mod(job_count)
}

// Starts the selected job, or starts it again.
pub fn App.start(edit self) {
  @job = Job.new(plans.all[@selected])
  @pause()
}

pub fn App.leave_job(edit self) {
  @job = none
  @pause()
}

pub fn App.swim(edit self, side: Side) {
  @stroke = side
  @is_running = true
}

pub fn App.pause(edit self) {
  @stroke = none
  @is_running = false
}

pub fn App.toggle_pause(edit self) {
  if @is_running { @pause() } else { @is_running = true }
}

pub fn App.tick(edit self) {
  edit current = @job else return
  current.tick(@stroke.take())
  if current.final_score() is some(score) {
    edit best = @bests[@selected]
    best.points = max(best.points, score.points())
    best.stars = max(best.stars, score.stars().count(is_earned => is_earned))
  }
}

// Once the screws are in, this skips to the score. From the score it goes to the next job, or to
// the menu after the last.
pub fn App.move_on(edit self) {
  if @job?.final_score() is none {
    while @job is some(current) and current.is_fixed() and current.final_score() is none { @tick() }
  } else if @selected + 1 < job_count {
    @selected += 1
    @start()
  } else {
    @leave_job()
  }
}
