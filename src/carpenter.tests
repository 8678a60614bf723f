const steady = Temper { lag: 3, eagerness: 40, tolerance: 300, patience: 5 }

fn having_seen(readings: [Reading]) -> Carpenter {
  var carpenter = Carpenter.new(steady)
  for reading in readings { carpenter = carpenter.after(reading) }
  carpenter
}

test "he raises the end that the bubble was away from, three ticks late" {
  sign = each(-1, 1)
  readings: List<Reading> = [250 * sign, 0, 0, 0, 0]
  adjustments = [1, 2, 3, 4, 5].map(count => having_seen(readings[..count]).adjustment())
  expect adjustments == [0, 0, 0, 10 * sign, 0]
}

test "the marks on the vial are part of the center" {
  expect having_seen([150, -150]).streak == 2
  expect having_seen([150, 151]).streak == 0 and having_seen([-151]).streak == 0
}

test "one bad tick starts the count again" {
  expect not having_seen([0, 0, 0, 0, 200, 0, 0, 0, 0]).is_satisfied()
  expect having_seen([0, 0, 0, 0, 200, 0, 0, 0, 0, 0]).is_satisfied()
}

test "a jump surprises him once, and a slow drift to the same place doesn't" {
  expect having_seen([300]).caution == 0 and having_seen([301]).caution == 1
  expect having_seen([600, 600, 600, 600]).caution == 1
  expect having_seen(List.filled_by(31, tick => Reading(150 + tick * 15))).caution == 0
}

test "a jump to the center doesn't surprise him" { expect having_seen([900, 0]).caution == 1 }

test "surprises make him correct less and wait longer" {
  wary = having_seen([500, -500, 500, -500])
  expect wary.caution == 4 and wary.ticks_needed() == 45
  expect wary.adjustment() == 10 and correction(500, steady.eagerness, 0) == 20
  expect correction(-151, steady.eagerness, 1_000_000) == -1
}

test "he expects his own adjustment to bring the bubble back" {
  sign = each(-1, 1)
  raising = having_seen(List.filled(4, Reading(600 * sign)))
  expect raising.expected == 600 * sign and raising.adjustment() == 19 * sign
  expect raising.after(600 * sign).expected == 581 * sign
}

test "a bubble that ignores his adjustments surprises him, and one that answers them doesn't" {
  sign = each(-1, 1)
  startled = Carpenter.new(Temper { ..steady, tolerance: 50 }).after(900 * sign)
  var ignored = startled, answered = startled, reading: Reading = 900 * sign
  for _ in 0..20 {
    ignored = ignored.after(900 * sign)
    raised = answered.adjustment()
    answered = answered.after(reading)
    reading -= raised
  }

  expect ignored.caution > startled.caution and answered.caution == startled.caution
}

// For other modules' tests, which can't read all that he remembers.
pub fn thinks_alike(one: Carpenter, other: Carpenter) -> Bool {
  (one.temper, one.expected, one.caution, one.streak, one.alarm, one.recent)
    == (other.temper, other.expected, other.caution, other.streak, other.alarm, other.recent)
}
