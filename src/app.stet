// The state of the whole game, and what the player can do to it. It knows nothing of the screen.
import ./bubble { Side }
import ./job { Job }
import ./plans { JobNumber, job_count }

// The most points and the most stars that a job has earned in this sitting.
pub data Best { points: Int = 0, stars: Size = 0 }

pub type App {
  pub readonly selected: JobNumber = 0,
  pub readonly job: Job? = none,          // The menu shows when there's none.
  pub readonly is_running: Bool = false,  // A job waits for a stroke, at first and after a pause.
  pub readonly bests: List<Best>,
  stroke: Side? = none,  // the latest key since the last tick
}
  claim @bests.size == job_count

  // The job that's being played is the selected one, so its score is kept under its own number.
  claim if @job is some(current) { current.plan == plans.all[@selected] }

  // No best score ever goes down, and no job's is changed by playing another.
  claim every method {
    every number, was in old @bests {
      if number == old @selected {
        @bests[number].points >= was.points and @bests[number].stars >= was.stars
      } else {
        @bests[number] == was
      }
    }
  }

  // Only a finished job changes a best score.
  claim every method {
    @bests == old @bests or (@job is some(current) and current.is_over())
  }

pub fn App.new() -> App {
  claim every best in result.bests { best.points == 0 and best.stars == 0 }

  App { bests: List.filled(job_count, Best {}) }
}

pub fn App.move_selection(edit self, by: Int) {
  require @job is none

  @selected = (@selected + by).floor_mod(job_count)
}

// Starts the selected job, or starts it again.
pub fn App.start(edit self) {
  @job = Job.new(plans.all[@selected])
  @pause()
}

pub fn App.leave_job(edit self) {
  @job = none
  @pause()
}

pub fn App.swim(edit self, side: Side) {
  claim @job == old @job

  @stroke = side
  @is_running = true
}

pub fn App.pause(edit self) {
  claim @job == old @job

  @stroke = none
  @is_running = false
}

pub fn App.toggle_pause(edit self) {
  claim @job == old @job

  if @is_running { @pause() } else { @is_running = true }
}

pub fn App.tick(edit self) {
  // A finished job keeps the better points and the more stars. An unfinished one earns nothing.
  spec was = old @bests[@selected]
  claim @selected == old @selected
  claim if @job is some(current) and current.final_score() is some(score) {
    @bests[@selected].points == max(was.points, score.points())
      and @bests[@selected].stars == max(was.stars, score.stars().count(is_earned => is_earned))
  } else {
    @bests == old @bests
  }

  // Until the screws, a tick is one move of the bubble, by the player's stroke, and one reading.
  claim if (old @job) is some(earlier) and not earlier.is_fixed() {
    @job is some(current)
      and current.bubble == earlier.bubble.after(earlier.tilt, old @stroke)
      and current.carpenter == earlier.carpenter.after(current.bubble.position)
  }

  edit current = @job else return
  current.tick(@stroke.take())
  if current.final_score() is some(score) {
    edit best = @bests[@selected]
    best.points = max(best.points, score.points())
    best.stars = max(best.stars, score.stars().count(is_earned => is_earned))
  }
}

// Once the screws are in, this skips to the score. From the score it goes to the next job, or to
// the menu after the last.
pub fn App.move_on(edit self) {
  if @job?.final_score() is none {
    while @job is some(current) and current.is_fixed() and current.final_score() is none { @tick() }
  } else {
    @leave_job()
    if @selected + 1 < job_count {
      @selected += 1
      @start()
    }
  }
}
