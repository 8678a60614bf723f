import ./carpenter { Temper, thinks_alike }
import ./lessons
import ./marble { Cup, Room, resting }
import ./plans { JobNumber }
import ./playing { Bursts, hovering_stroke, moments_of, strokes_of, wild_game }

const trusting = Plan {
  title: "",
  hint: "",
  temper: Temper { lag: 12, eagerness: 30, tolerance: 350, patience: 60 },
  room: Room { cups: [Cup { column: 27, reach: 9, kind: :glass }] },
  marbles: [resting(:glass, -18), resting(:steel, 0)],
  dare: 400,
}

fn Job.hover(edit self, place: Int, ticks: Int) {
  for _ in 0..ticks { @tick(hovering_stroke(@bubble, place)) }
}

// For other modules' tests, which can't set a job's slope themselves.
pub fn tilted(job: Job, tilt: Tilt) -> Job { Job { ..job, tilt } }

pub fn with_marbles(job: Job, marbles: List<Marble>) -> Job {
  Job { ..job, plan: Plan { ..job.plan, marbles }, marbles }
}

pub fn is_same(one: Job, other: Job) -> Bool {
  (one.strokes, one.ticks, one.bubble, one.tilt, one.marbles)
      == (other.strokes, other.ticks, other.bubble, other.tilt, other.marbles)
    and thinks_alike(one.carpenter, other.carpenter)
}

test "an honest bubble gets a level shelf, after exactly the ticks he asked for" {
  var job = Job.new(trusting)
  for _ in 0..59 { job.tick(none) }
  expect not job.is_fixed()
  job.tick(none)
  expect job.is_fixed() and job.tilt == 0
}

test "a lie that's held gets a crooked shelf, and the truth comes out too late" {
  var job = Job.new(trusting)
  job.hover(300, 70)
  job.hover(0, 80)
  expect job.is_fixed() and job.tilt > 500 and job.carpenter.caution == 0

  tilt = job.tilt
  job.hover(300, 100)
  expect job.tilt == tilt and job.bubble.position < -400
}

test "a lie that's dropped is corrected" {
  var job = Job.new(trusting)
  job.hover(300, 70)
  for _ in 0..1000 { job.tick(none) }
  expect job.is_fixed() and job.tilt.abs() < 200
}

test "marbles roll on after the screws, while the bubble floats the other way" {
  var job = Job.new(trusting)
  job.hover(300, 50)
  while not job.is_fixed() { job.hover(0, 1) }
  expect job.marbles[0].place is :rolling(_, speed) and speed > 0
  for _ in 0..200 { job.tick(:left) }
  expect job.marbles.all(one => one.place is :potted(_, _)) and job.bubble.position < 0
}

test "he does the same in any room, given the same strokes" (strokes: List<Side?>) {
  var job = Job.new(trusting)
  var empty = Job.new(Plan { ..trusting, room: Room { cups: [] }, marbles: [] })
  for stroke in strokes {
    for _ in 0..4 {
      job.tick(stroke)
      empty.tick(stroke)
      expect job.tilt == empty.tilt and job.is_fixed() == empty.is_fixed()
    }
  }
}

test "the score waits for the last marble, and then never changes" {
  var job = Job.new(trusting)
  expect job.final_score() is none
  job.hover(300, 50)
  while not job.is_fixed() { job.hover(0, 1) }
  expect job.final_score() is none
  for _ in 0..200 { job.tick(none) }
  final = job.final_score()
  expect final?.potted == 2 and final?.matched == 1
  job.hover(300, 200)
  expect job.final_score() == final
}

test "a marble that's left on the shelf doesn't hold up the score" {
  var job = Job.new(Plan { ..trusting, marbles: [resting(:clay, 0), resting(:steel, 0)] })
  job.hover(300, 35)
  while job.final_score() is none { job.hover(0, 1) }
  expect job.marbles[0] == resting(:clay, 0) and job.marbles[1].place is :potted(_, _)
  expect job.final_score()?.potted == 1
}

// The longest that he can take is to undo the steepest slope by his smallest correction, and then
// to count. A minute more is for the bubble and the marbles to settle.
fn Job.is_scored_if_left_alone(edit self) -> Bool {
  var ticks = 0
  while @final_score() is none {
    if ticks > max_tilt + @carpenter.ticks_needed() + 1200 { return false }
    @tick(none)
    ticks += 1
  }

  true
}

test "a job ends if the player lets go, on any slope and however wary he is" {
  plan = plans.all[each(0..plans.all.size)]
  surprises = each(0, 1, 3, 10, 300)
  var carpenter = Carpenter.new(plan.temper)
  for i in 0..surprises {
    carpenter = carpenter.after(if i % 2 == 0 { 1000 } else { -1000 })
  }

  expect carpenter.caution == surprises

  for tilt in -max_tilt..=max_tilt by 100 {
    var job = Job { ..Job.new(plan), carpenter, tilt }
    expect job.is_scored_if_left_alone()
  }
}

test "a job ends if the player lets go, wherever the bubble is" (bubble: Bubble, tilt: Tilt) {
  for plan in plans.all {
    var job = Job { ..Job.new(plan), bubble, tilt }
    expect job.is_scored_if_left_alone()
  }
}

test "the brackets stop the shelf at 15 degrees" {
  side = each(Side.all)
  var job = Job { ..Job.new(trusting), tilt: 1499 * side.sign }
  for _ in 0..=trusting.temper.lag { job.carpenter = job.carpenter.after(1000 * side.sign) }
  job.tick(side)
  expect job.carpenter.adjustment() * side.sign > 1 and job.tilt == 1500 * side.sign
}

test "his late corrections go on into the start of a count" {
  var job = Job.new(trusting)
  job.hover(300, 50)
  while job.carpenter.streak == 0 { job.tick(none) }
  tilt = job.tilt
  job.tick(none)
  expect job.carpenter.streak == 2 and job.tilt > tilt
}

pub fn potted_in(job: Job) -> Int { job.marbles.count(one => one.place is :potted(_, _)) }

// A slow model of taking ticks back. It has every moment so far, and steps back through them.
pub fn stepped_back(moments: [Job], to: Int) -> Job {
  var at = moments.size - 1
  while at > to
      and moments[at - 1].is_fixed() == moments[at].is_fixed()
      and potted_in(moments[at - 1]) == potted_in(moments[at]) {
    at -= 1
  }

  moments[at]
}

fn check_taking_back(moments: [Job], ticks: Int) {
  for now, job in moments {
    to = max(now - ticks, 0)
    expect is_same(job.taken_back_to(to), stepped_back(moments[..=now], to))
  }
}

test "ticks are taken back as the model has it, at every moment of the lessons and wild games" {
  number = each(0..plans.job_count)
  check_taking_back(moments_of(plans.all[number], lessons.of(number).strokes), 40)
  check_taking_back(wild_game(plans.all[number]), 40)
}

test "any number of ticks is taken back as the model has it" (
  number: JobNumber,
  bursts: Bursts,
  ticks: u8,
) {
  check_taking_back(moments_of(plans.all[number], strokes_of(bursts)), ticks)
}
