// One shelf being put up. This is the only place where the carpenter and the true slope meet.
import ./bubble { Bubble, Side, Tilt, max_tilt }
import ./carpenter { Carpenter, centered_run }
import ./marble { Marble, has_stopped }
import ./plans { Plan }
import ./score { Score }

pub type Job {
  pub readonly plan: Plan,
  pub readonly bubble: Bubble,
  pub readonly carpenter: Carpenter,
  pub readonly tilt: Tilt = 0,
  pub readonly marbles: List<Marble>,
  pub readonly ticks: Size = 0,
  pub readonly strokes: List<Side?> = [],  // one for each tick, up to the one that drove the screws
}
  // No marble is lost or duplicated.
  claim @marbles.size == @plan.marbles.size

  // He learns of nothing but the bubble, and nothing moves the shelf but his adjustment.
  claim every method {
    if @carpenter == old @carpenter {
      @tilt == old @tilt
    } else {
      not (old self).is_fixed()
        and @carpenter == (old @carpenter).after(@bubble.position)
        and @tilt == (old @tilt + @carpenter.adjustment()).clamp(-max_tilt, max_tilt)
    }
  }

  // Nothing moves a marble but the true slope.
  claim every method {
    every i, one in old @marbles {
      @marbles[i] == one or @marbles[i] == one.after(@tilt, @plan.room)
    }
  }

  // Screws hold.
  claim every method {
    if (old self).is_fixed() { @is_fixed() and @tilt == old @tilt }
  }

  // A marble that's in a cup stays in that cup.
  claim every method {
    every i, one in old @marbles {
      if one.place is :potted(_, _) { @marbles[i] == one }
    }
  }

  // The score never comes too soon: once there is one, nothing that it's made from changes.
  claim every method { @plan == old @plan }
  claim every method {
    if (old self).is_over() { @is_over() and @marbles == old @marbles }
  }

  // A stroke that's been recorded stays so. Every moment of a game therefore follows its recording,
  // and a recording leaves nothing about that moment open.
  claim @strokes.size == @ticks or (@strokes.size < @ticks and @carpenter.is_satisfied())
  claim every method { (old self).is_moment_of(self) }
  claim every recording: List<Side?> {
    if agrees_with(@strokes, recording) {
      State { bubble: @bubble, carpenter: @carpenter, tilt: @tilt, marbles: @marbles }
        == state_after(@plan, recording, @ticks)
    }
  }

  // The screws weren't in before the last stroke, and the shelf hasn't moved since it.
  claim every recording: List<Side?>, ticks: Int {
    if agrees_with(@strokes, recording) and 0 <= ticks <= @ticks {
      then = state_after(@plan, recording, ticks)
      if ticks < @strokes.size {
        not then.carpenter.is_satisfied()
      } else {
        then.carpenter == @carpenter and then.tilt == @tilt
      }
    }
  }

pub fn Job.new(take plan: Plan) -> Job {
  claim result.ticks == 0 and result.strokes.is_empty()
  claim result.carpenter.seen.size == 0 and not result.is_fixed()
  claim result.carpenter.temper == old plan.temper and result.carpenter.caution == 0
  claim result.plan == old plan and result.marbles == old plan.marbles
  claim result.tilt == 0 and result.bubble.position == 0

  Job {
    bubble: Bubble.new(),
    carpenter: Carpenter.new(plan.temper),
    marbles: copy plan.marbles,
    plan,
  }
}

// Whether the screws are in.
pub fn Job.is_fixed(self) -> Bool {
  claim result == (centered_run(@carpenter.seen) == @carpenter.ticks_needed())

  @carpenter.is_satisfied()
}

pub fn Job.tick(edit self, stroke: Side?) {
  spec was = old self

  // He sees the bubble and nothing else, and only he moves the shelf.
  claim if not was.is_fixed() {
    @bubble == was.bubble.after(was.tilt, stroke)
      and @carpenter == was.carpenter.after(@bubble.position)
      and @tilt == (was.tilt + @carpenter.adjustment()).clamp(-max_tilt, max_tilt)
  }

  // After the screws he stops looking, and a stroke does nothing.
  claim if was.is_fixed() {
    @carpenter == was.carpenter and @bubble == was.bubble.after(was.tilt, none)
  }

  // Marbles go by the true slope.
  claim every i, one in was.marbles { @marbles[i] == one.after(@tilt, @plan.room) }

  if @is_fixed() {
    @bubble = @bubble.after(@tilt, none)  // There's nobody left to lie to.
  } else {
    @strokes.push(stroke)
    @bubble = @bubble.after(@tilt, stroke)
    @carpenter = @carpenter.after(@bubble.position)
    @tilt = (@tilt + @carpenter.adjustment()).clamp(-max_tilt, max_tilt)  // The brackets stop it.
  }

  @marbles = @marbles.map(one => one.after(@tilt, @plan.room))
  @ticks += 1
}

// The stroke that a recording has for the next tick. It has none for the ticks after the screws.
pub fn Job.next_stroke_in(self, recording: [Side?]) -> Side? {
  if @ticks < recording.size { recording[@ticks] } else { none }
}

// The job as it was after this many ticks. Screws hold, and a marble stays in its cup, so if either
// has gone in since then, it's the job as it was just after the last of those.
//
// This plays the strokes again, since an hour of them takes only a few milliseconds.
pub fn Job.taken_back_to(self, ticks: Size) -> Job {
  require ticks <= @ticks

  claim result.is_moment_of(self) and result.ticks >= ticks and @can_go_back_to(result.ticks)
  claim if @is_fixed() { result.is_fixed() and result.tilt == @tilt }

  // It stops short only where it has to.
  claim every further in ticks..result.ticks { not @can_go_back_to(further) }

  var earlier = Job.new(@plan)
  while earlier.ticks < ticks or @has_secured_anything_since(earlier) {
    invariant earlier.is_moment_of(self)

    prove earlier.ticks < @ticks
    prove earlier.is_fixed() == (earlier.ticks >= @strokes.size)
    earlier.tick(earlier.next_stroke_in(@strokes))
  }

  earlier
}

// Whether the screws have gone in, or a marble has been potted.
fn Job.has_secured_anything_since(self, earlier: Job) -> Bool {
  proved require earlier.is_moment_of(self)

  claim result == not @can_go_back_to(earlier.ticks)

  for i, one in @marbles {
    if one.place is :potted(_, _) and earlier.marbles[i] != one { return true }
  }

  @is_fixed() and not earlier.is_fixed()
}

pub spec fn Job.is_over(self) -> Bool {
  @is_fixed() and every one in @marbles { has_stopped(one, @tilt, @plan.room) }
}

// The job is scored once the screws are in and every marble has stopped.
pub fn Job.final_score(self) -> Score? {
  claim (result is not none) == @is_over()
  claim if result is some(final) { final == score.of(@marbles, @tilt, @plan.dare) }

  is_over = @is_fixed() and @marbles.all(one => one.is_still(@tilt, @plan.room))
  if is_over { score.of(@marbles, @tilt, @plan.dare) } else { none }
}

// A replay is the game that was played, tick for tick and to the same score.
pub proof fn replay_is_the_game(played: Job, replayed: Job, recording: List<Side?>) {
  require played.plan == replayed.plan, played.ticks == replayed.ticks
  require played.follows(recording), replayed.follows(recording)

  claim replayed.bubble == played.bubble and replayed.carpenter == played.carpenter
  claim replayed.tilt == played.tilt and replayed.marbles == played.marbles
  claim replayed.final_score() == played.final_score()
}

// A moment stays one of the game's, however many ticks follow it.
pub proof fn moments_last(first: Job, second: Job, third: Job) {
  require first.is_moment_of(second), second.is_moment_of(third)

  claim first.is_moment_of(third)
}

// A job that's been taken back is exactly as it was at that tick the first time.
pub proof fn taken_back_is_as_it_was(then: Job, latest: Job, back: Job) {
  require then.is_moment_of(latest), back.is_moment_of(latest), back.ticks == then.ticks

  claim back == then
}

// Whether each of the job's strokes so far is the one that the recording has for that tick.
pub spec fn Job.follows(self, recording: [Side?]) -> Bool { agrees_with(@strokes, recording) }

// Whether the later job's game went through this moment.
pub spec fn Job.is_moment_of(self, later: Job) -> Bool {
  @plan == later.plan
    and @ticks <= later.ticks
    and @strokes.size == min(@ticks, later.strokes.size)
    and @follows(later.strokes)
}

// Whether going back would leave the screws in, and every potted marble in its cup.
pub spec fn Job.can_go_back_to(self, ticks: Int) -> Bool {
  then = state_after(@plan, @strokes, ticks)
  (then.carpenter.is_satisfied() or not @is_fixed()) and every i, one in @marbles {
    if one.place is :potted(_, _) { then.marbles.get(i) == one }
  }
}

spec fn agrees_with(strokes: [Side?], recording: [Side?]) -> Bool {
  every at, stroke in strokes { stroke == stroke_at(recording, at) }
}

spec fn stroke_at(recording: [Side?], at: Int) -> Side? {
  if 0 <= at < recording.size { recording[at] } else { none }
}

spec data State { bubble: Bubble, carpenter: Carpenter, tilt: Tilt, marbles: List<Marble> }

// Where everything is after this many ticks of a recording.
spec fn state_after(plan: Plan, recording: [Side?], ticks: Int) -> State {
  if ticks <= 0 {
    return State {
      bubble: Bubble.new(),
      carpenter: Carpenter.new(plan.temper),
      tilt: 0,
      marbles: plan.marbles,
    }
  }

  was = state_after(plan, recording, ticks - 1)
  is_fixed = was.carpenter.is_satisfied()
  bubble = was.bubble.after(was.tilt, if is_fixed { none } else { stroke_at(recording, ticks - 1) })
  carpenter = if is_fixed { was.carpenter } else { was.carpenter.after(bubble.position) }
  adjustment = if is_fixed { 0 } else { carpenter.adjustment() }
  tilt = (was.tilt + adjustment).clamp(-max_tilt, max_tilt)
  State { bubble, carpenter, tilt, marbles: was.marbles.map(one => one.after(tilt, plan.room)) }
}
