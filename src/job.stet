// One shelf being put up. This is the only place where the carpenter and the true slope meet.
import ./bubble { Bubble, Side, Tilt, max_tilt }
import ./carpenter { Carpenter, centered_run }
import ./marble { Marble, has_stopped }
import ./plans { Plan }
import ./score { Score }

pub type Job {
  pub readonly plan: Plan,
  pub readonly bubble: Bubble,
  pub readonly carpenter: Carpenter,
  pub readonly tilt: Tilt = 0,
  pub readonly marbles: List<Marble>,
  pub readonly ticks: Size = 0,
  pub readonly strokes: List<Side?> = [],  // one for each tick, up to the one that drove the screws
}
  // No marble is lost or duplicated.
  claim @marbles.size == @plan.marbles.size

  // He learns of nothing but the bubble, and nothing moves the shelf but his adjustment.
  claim every method {
    if @carpenter == old @carpenter {
      @tilt == old @tilt
    } else {
      not (old self).is_fixed()
        and @carpenter == (old @carpenter).after(@bubble.position)
        and @tilt == (old @tilt + @carpenter.adjustment()).clamp(-max_tilt, max_tilt)
    }
  }

  // Nothing moves a marble but the true slope.
  claim every method {
    every i, one in old @marbles {
      @marbles[i] == one or @marbles[i] == one.after(@tilt, @plan.room)
    }
  }

  // Screws hold.
  claim every method {
    if (old self).is_fixed() { @is_fixed() and @tilt == old @tilt }
  }

  // A marble that's in a cup stays in that cup.
  claim every method {
    every i, one in old @marbles {
      if one.place is :potted(_, _) { @marbles[i] == one }
    }
  }

  // The score never comes too soon: once there is one, nothing that it's made from changes.
  claim every method { @plan == old @plan }
  claim every method {
    if (old self).is_over() { @is_over() and @marbles == old @marbles }
  }

pub fn Job.new(take plan: Plan) -> Job {
  claim result.carpenter.seen.size == 0 and not result.is_fixed()
  claim result.carpenter.temper == old plan.temper and result.carpenter.caution == 0
  claim result.plan == old plan and result.marbles == old plan.marbles
  claim result.tilt == 0 and result.bubble.position == 0

  Job {
    bubble: Bubble.new(),
    carpenter: Carpenter.new(plan.temper),
    marbles: copy plan.marbles,
    plan,
  }
}

// Whether the screws are in.
pub fn Job.is_fixed(self) -> Bool {
  claim result == (centered_run(@carpenter.seen) == @carpenter.ticks_needed())

  @carpenter.is_satisfied()
}

pub fn Job.tick(edit self, stroke: Side?) {
  spec was = old self

  // He sees the bubble and nothing else, and only he moves the shelf.
  claim if not was.is_fixed() {
    @bubble == was.bubble.after(was.tilt, stroke)
      and @carpenter == was.carpenter.after(@bubble.position)
      and @tilt == (was.tilt + @carpenter.adjustment()).clamp(-max_tilt, max_tilt)
  }

  // After the screws he stops looking, and a stroke does nothing.
  claim if was.is_fixed() {
    @carpenter == was.carpenter and @bubble == was.bubble.after(was.tilt, none)
  }

  // Marbles go by the true slope.
  claim every i, one in was.marbles { @marbles[i] == one.after(@tilt, @plan.room) }

  if @is_fixed() {
    @bubble = @bubble.after(@tilt, none)  // There's nobody left to lie to.
  } else {
    @strokes.push(stroke)
    @bubble = @bubble.after(@tilt, stroke)
    @carpenter = @carpenter.after(@bubble.position)
    @tilt = (@tilt + @carpenter.adjustment()).clamp(-max_tilt, max_tilt)  // The brackets stop it.
  }

  @marbles = @marbles.map(one => one.after(@tilt, @plan.room))
  @ticks += 1
}

// The stroke that a recording has for the next tick. It has none for the ticks after the screws.
pub fn Job.next_stroke_in(self, recording: [Side?]) -> Side? {
  if @ticks < recording.size { recording[@ticks] } else { none }
}

pub spec fn Job.is_over(self) -> Bool {
  @is_fixed() and every one in @marbles { has_stopped(one, @tilt, @plan.room) }
}

// The job is scored once the screws are in and every marble has stopped.
pub fn Job.final_score(self) -> Score? {
  claim (result is not none) == @is_over()
  claim if result is some(final) { final == score.of(@marbles, @tilt, @plan.dare) }

  is_over = @is_fixed() and @marbles.all(one => one.is_still(@tilt, @plan.room))
  if is_over { score.of(@marbles, @tilt, @plan.dare) } else { none }
}
