// The state of the whole game, and what the player can do to it. It knows nothing of the screen.
import ./bubble { Side }
import ./job { Job }
import ./plans

pub type App {
  pub readonly job: Job,
  pub readonly is_running: Bool = false,  // A job waits for the first stroke.
  stroke: Side? = none,                   // the latest key since the last tick
}

pub fn App.new() -> App { App { job: Job.new(plans.all[0]) } }

pub fn App.swim(edit self, side: Side) {
  @stroke = side
  @is_running = true
}

pub fn App.tick(edit self) {
  if @is_running { @job.tick(@stroke.take()) }
}

// Once the screws are in, there's no need to watch a slow marble all the way down.
pub fn App.skip_to_score(edit self) {
  while @job.is_fixed() and @job.final_score() is none { @job.tick(none) }
}

pub fn App.retry(edit self) { self = App { job: Job.new(@job.plan) } }
