// The carpenter. All that he ever learns is one reading of the level in each tick.
import ./bubble { Reading }

// A reading is centered if it's no further than this from the middle.
pub const center_band = 150

// Each surprise adds this to the number of centered ticks that he waits for.
const ticks_per_surprise = 10

const alarm_ticks = 25

type Trait = Int where 1 <= it <= 1000

pub data Temper {
  lag: Trait,        // how many ticks late he corrects
  eagerness: Trait,  // hundredths of a degree in a tick, for a reading at the end of the vial
  tolerance: Trait,  // how far a reading can be from what he expects, and not surprise him
  patience: Trait,   // how many centered ticks he waits for, before any surprise
}

pub type Carpenter {
  pub readonly temper: Temper,
  pub readonly expected: Int = 0,  // where he thinks the bubble will be next
  pub readonly caution: Size = 0,  // how many times he has been surprised
  pub readonly streak: Size = 0,   // how many centered ticks in a row he has just seen
  pub readonly alarm: Size = 0,    // how many more ticks his last surprise shows on his face
  recent: List<Reading> = [],      // from the reading that he's acting on to the latest
  pub readonly seen: ProofOnly<List<Reading>> = proof_only([]),
}
  claim @streak == centered_run(@seen)
  claim @streak <= @temper.patience + ticks_per_surprise * @caution
  claim @recent == @seen[max(@seen.size - @temper.lag - 1, 0)..]

// How many readings at the end of the list are centered.
pub spec fn centered_run(readings: [Reading]) -> Int {
  last = readings.last() else return 0
  if -center_band <= last <= center_band {
    centered_run(readings[..readings.size - 1]) + 1
  } else {
    0
  }
}

pub fn is_centered(reading: Reading) -> Bool { reading.abs() <= center_band }

pub fn Carpenter.new(temper: Temper) -> Carpenter {
  claim result.seen.size == 0 and result.caution == 0
  claim result.temper == temper and result.expected == 0

  Carpenter { temper }
}

// How many centered ticks in a row he waits for. This is the number on the screen.
pub fn Carpenter.ticks_needed(self) -> Int {
  claim result == @temper.patience + 10 * @caution

  @temper.patience + ticks_per_surprise * @caution
}

pub fn Carpenter.is_satisfied(self) -> Bool {
  claim result == (centered_run(@seen) == @ticks_needed())

  @streak == @ticks_needed()
}

// The old reading that he's acting on, or none if he hasn't caught up with his first.
pub fn Carpenter.acting_on(self) -> Reading? {
  claim result == @seen.get(@seen.size - 1 - @temper.lag)

  if @recent.size > @temper.lag { @recent[0] } else { none }
}

// How much he changes the tilt in this tick. A positive change raises the left end.
pub fn Carpenter.adjustment(self) -> Int {
  // He's exactly `lag` ticks late, and raises the end that the bubble was away from.
  spec then = @seen.size - 1 - @temper.lag
  claim (result > 0) == (then >= 0 and @seen[then] > center_band)
  claim (result < 0) == (then >= 0 and @seen[then] < -center_band)
  claim if then >= 0 {
    result == correction(@seen[then], @temper.eagerness, @caution)
  }

  reading = @acting_on() else return 0
  correction(reading, @temper.eagerness, @caution)
}

// Four surprises halve his corrections, but he never gives up on a bubble that's off center.
fn correction(reading: Reading, eagerness: Trait, caution: Size) -> Int {
  if is_centered(reading) { return 0 }
  bold = reading.abs() * eagerness / 1000
  reading.sign() * max(bold * 4 / (4 + caution), 1)
}

pub proof fn caution_never_emboldens(reading: Reading, eagerness: Trait, less: Size, more: Size) {
  require less <= more

  claim correction(reading, eagerness, more).abs() <= correction(reading, eagerness, less).abs()
}

// A centered reading is what he hopes for, so it never surprises him.
pub fn Carpenter.is_surprised_by(self, reading: Reading) -> Bool {
  spec is_hoped_for = -center_band <= reading <= center_band
  spec is_expected = @expected - @temper.tolerance <= reading <= @expected + @temper.tolerance
  claim result == not (is_hoped_for or is_expected)

  not is_centered(reading) and (reading - @expected).abs() > @temper.tolerance
}

// The carpenter once he has seen one more reading.
pub fn Carpenter.after(self, reading: Reading) -> Carpenter {
  require not @is_satisfied()

  claim result.seen == @seen + [reading] and result.temper == @temper
  claim result.caution == @caution + if @is_surprised_by(reading) { 1 } else { 0 }
  claim if @is_surprised_by(reading) { result.ticks_needed() > @ticks_needed() }

  // He never moves the goalposts in the middle of a count.
  claim if result.streak > 0 { result.ticks_needed() == @ticks_needed() }

  // A surprise makes him expect more of the same. Otherwise he moves toward what he sees, and
  // allows for all of his own adjustment, so he isn't startled when it takes effect.
  claim if @is_surprised_by(reading) {
    result.expected == reading
  } else {
    min(@expected, reading) <= result.expected + @adjustment() <= max(@expected, reading)
  }

  is_surprised = @is_surprised_by(reading)

  // He gets used to a slow drift, and expects his last adjustment to bring the bubble back.
  drifted = @expected + (reading - @expected) / 8 - @adjustment()
  var recent = copy @recent.last_items(@temper.lag)
  recent.push(reading)
  Carpenter {
    temper: @temper,
    expected: if is_surprised { reading } else { drifted },
    caution: if is_surprised { @caution + 1 } else { @caution },
    streak: if is_centered(reading) { @streak + 1 } else { 0 },
    alarm: if is_surprised { alarm_ticks } else { max(@alarm - 1, 0) },
    recent,
    seen: proof_only(@seen + [reading]),
  }
}
