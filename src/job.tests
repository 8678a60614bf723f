const trusting = Temper { lag: 12, eagerness: 30, tolerance: 350, patience: 60 }

// Taps whenever the bubble is on the wrong side of `place`.
fn Job.hold(edit self, place: Int, ticks: Int) {
  for _ in 0..ticks {
    @tick(if @bubble.position < place - 40 { :right } else { none })
  }
}

test "an honest bubble gets a level shelf, after exactly the ticks he asked for" {
  var job = Job.new(trusting)
  for _ in 0..59 { job.tick(none) }
  expect not job.is_fixed()
  job.tick(none)
  expect job.is_fixed() and job.tilt == 0
}

test "a lie that's held gets a crooked shelf, and the truth comes out too late" {
  var job = Job.new(trusting)
  job.hold(300, 70)
  job.hold(0, 80)
  expect job.is_fixed() and job.tilt > 500 and job.carpenter.caution == 0

  tilt = job.tilt
  job.hold(300, 100)
  expect job.tilt == tilt and job.bubble.position < -400
}

test "a lie that's dropped is corrected" {
  var job = Job.new(trusting)
  job.hold(300, 70)
  for _ in 0..1000 { job.tick(none) }
  expect job.is_fixed() and job.tilt.abs() < 200
}
