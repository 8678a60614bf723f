// The player: a bubble that floats toward the high end of its vial, unless it swims.
//
// Everywhere in the game, positive numbers point to the right.

pub const vial_end = 1000
pub const max_tilt = 1500
pub const full_breath = 1000
pub const stroke_cost = 60

const breath_per_tick = 8
const stroke_speed = 40

// An idle bubble closes one part in this many of the gap to its honest place in each tick.
const sluggishness = 32

// Where the bubble is in the vial. The middle is 0.
pub type Reading = Int where -vial_end <= it <= vial_end

// The shelf's true slope, in hundredths of a degree. It's positive when the right end is low.
pub type Tilt = Int where -max_tilt <= it <= max_tilt

pub table Side | sign: Int {
  left         | -1
  right        | 1
}

type Breath = Int where 0 <= it <= full_breath
type Glide = Int where -200 <= it <= 200

pub type Bubble {
  pub readonly position: Reading = 0,
  pub readonly breath: Breath = full_breath,
  pub readonly glide: Glide = 0,  // the speed that's left from its strokes
}

pub fn Bubble.new() -> Bubble { Bubble {} }

pub fn Bubble.is_winded(self) -> Bool { @breath < stroke_cost }

// How far the bubble floats in a tick. The vial is curved, so on a level shelf that's toward the
// middle, and the steeper the shelf, the harder it's pulled toward the high end.
fn buoyancy(position: Reading, tilt: Tilt) -> Int { (-tilt - position) / sluggishness }

// The bubble one tick later. A winded bubble's stroke does nothing.
pub fn Bubble.after(self, tilt: Tilt, stroke: Side?) -> Bubble {
  var glide = @glide * 7 / 10, breath: Int = @breath
  if stroke is some(side) and not @is_winded() {
    glide += side.sign * stroke_speed
    breath -= stroke_cost
  }

  Bubble {
    position: (@position + glide + buoyancy(@position, tilt)).clamp(-vial_end, vial_end),
    breath: min(breath + breath_per_tick, full_breath),
    glide,
  }
}

// Lowering the right end never helps the bubble to get to the right, and the same for the left.
pub proof fn tilt_works_against_the_lie(bubble: Bubble, stroke: Side?, less: Tilt, more: Tilt) {
  require less <= more

  claim bubble.after(more, stroke).position <= bubble.after(less, stroke).position

  // A degree more always holds it back, unless the end of the vial is in the way.
  claim if more - less >= 100 and bubble.after(less, stroke).position.abs() < vial_end {
    bubble.after(more, stroke).position < bubble.after(less, stroke).position
  }
}

// A stroke takes the bubble that way and uses breath, unless there isn't enough breath for one.
pub proof fn strokes_cost_breath(bubble: Bubble, tilt: Tilt, side: Side) {
  spec swum = bubble.after(tilt, side)
  spec idle = bubble.after(tilt, none)

  claim if bubble.breath < stroke_cost { swum == idle } else { swum.breath < bubble.breath }
  claim if bubble.breath >= stroke_cost and idle.position.abs() < vial_end {
    (swum.position - idle.position) * side.sign > 0
  }

  claim idle.breath > bubble.breath or idle.breath == full_breath
}
