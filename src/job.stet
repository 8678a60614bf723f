// One shelf being put up. This is the only place where the carpenter and the true slope meet.
import ./bubble { Bubble, Side, Tilt, max_tilt }
import ./carpenter { Carpenter, centered_run }
import ./marble { Marble, has_stopped }
import ./plans { Plan }
import ./score { Score }

pub type Job {
  pub readonly plan: Plan,
  pub readonly bubble: Bubble,
  pub readonly carpenter: Carpenter,
  pub readonly tilt: Tilt = 0,
  pub readonly marbles: List<Marble>,
}
  // No marble is lost or duplicated.
  claim @marbles.size == @plan.marbles.size

pub fn Job.new(take plan: Plan) -> Job {
  claim result.carpenter.seen.size == 0 and not result.is_fixed()

  Job {
    bubble: Bubble.new(),
    carpenter: Carpenter.new(plan.temper),
    marbles: copy plan.marbles,
    plan,
  }
}

// Whether the screws are in.
pub fn Job.is_fixed(self) -> Bool {
  claim result == (centered_run(@carpenter.seen) == @carpenter.ticks_needed())

  @carpenter.is_satisfied()
}

pub fn Job.tick(edit self, stroke: Side?) {
  spec was = old self

  // He sees the bubble and nothing else, and only he moves the shelf.
  claim if not was.is_fixed() {
    @bubble == was.bubble.after(was.tilt, stroke)
      and @carpenter == was.carpenter.after(@bubble.position)
      and @tilt == (was.tilt + @carpenter.adjustment()).clamp(-max_tilt, max_tilt)
  }

  // Screws hold.
  claim if was.is_fixed() { @is_fixed() and @tilt == was.tilt }

  // Marbles go by the true slope, and one that's in a cup stays in that cup.
  claim @plan == was.plan
  claim every i, one in was.marbles { @marbles[i] == one.after(@tilt, @plan.room) }
  claim every i, one in was.marbles {
    if one.place is :potted(_, _) { @marbles[i] == one }
  }

  // The score never comes too soon: once there is one, nothing that it's made from changes.
  claim if was.is_over() { @is_over() and @marbles == was.marbles and @tilt == was.tilt }

  if @is_fixed() {
    @bubble = @bubble.after(@tilt, none)  // There's nobody left to lie to.
  } else {
    @bubble = @bubble.after(@tilt, stroke)
    @carpenter = @carpenter.after(@bubble.position)
    @tilt = (@tilt + @carpenter.adjustment()).clamp(-max_tilt, max_tilt)  // The brackets stop it.
  }

  @marbles = @marbles.map(one => one.after(@tilt, @plan.room))
}

pub spec fn Job.is_over(self) -> Bool {
  @is_fixed() and every one in @marbles { has_stopped(one, @tilt, @plan.room) }
}

// The job is scored once the screws are in and every marble has stopped.
pub fn Job.final_score(self) -> Score? {
  claim (result is not none) == @is_over()
  claim if result is some(final) { final == score.of(@marbles, @tilt, @plan.dare) }

  is_over = @is_fixed() and @marbles.all(one => one.is_still(@tilt, @plan.room))
  if is_over { score.of(@marbles, @tilt, @plan.dare) } else { none }
}
