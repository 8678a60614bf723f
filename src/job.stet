// One shelf being put up. This is the only place where the carpenter and the true slope meet.
import ./bubble { Bubble, Side, Tilt, max_tilt }
import ./carpenter { Carpenter, Temper, centered_run }

pub type Job {
  pub readonly bubble: Bubble,
  pub readonly carpenter: Carpenter,
  pub readonly tilt: Tilt = 0,
}

pub fn Job.new(temper: Temper) -> Job {
  Job { bubble: Bubble.new(), carpenter: Carpenter.new(temper) }
}

// Whether the screws are in.
pub fn Job.is_fixed(self) -> Bool {
  claim result == (centered_run(@carpenter.seen) == @carpenter.ticks_needed())

  @carpenter.is_satisfied()
}

pub fn Job.tick(edit self, stroke: Side?) {
  spec was = old self

  // He sees the bubble and nothing else, and only he moves the shelf.
  claim if not was.is_fixed() {
    @bubble == was.bubble.after(was.tilt, stroke)
      and @carpenter == was.carpenter.after(@bubble.position)
      and @tilt == (was.tilt + @carpenter.adjustment()).clamp(-max_tilt, max_tilt)
  }

  // Screws hold.
  claim if was.is_fixed() { @is_fixed() and @tilt == was.tilt }

  if @is_fixed() {
    @bubble = @bubble.after(@tilt, none)  // There's nobody left to lie to.
  } else {
    @bubble = @bubble.after(@tilt, stroke)
    @carpenter = @carpenter.after(@bubble.position)
    @tilt = (@tilt + @carpenter.adjustment()).clamp(-max_tilt, max_tilt)  // The brackets stop it.
  }
}
