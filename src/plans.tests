import ./job { Job }
import ./marble { room_column, room_reach, shelf_reach }
import ./playing { Leg }

// For each job, the lies that win it, before the center is held for the screws.
const solutions: List<List<Leg>> = [
  [(300, 70)],
  [(-400, 30), (-200, 30), (100, 40), (-200, 60), (500, 80)],
  [(400, 40), (-300, 30), (500, 50)],
  [(-200, 50), (0, 60), (500, 80)],
  [(200, 70), (-300, 30), (-300, 40), (100, 80), (-400, 60)],
  [(-300, 60), (300, 70), (400, 70)],
]

fn play(plan: Plan, legs: [Leg]) -> Job {
  var job = Job.new(plan)
  playing.steer(edit job, legs, _ => {})
  job
}

fn is_scored_within_two_idle_minutes(take job: Job) -> Bool {
  for _ in 0..2400 {
    if job.final_score() is not none { return true }
    job.tick(none)
  }

  false
}

test "every job can be won with three stars" {
  number = each(0..all.size)
  job = play(all[number], solutions[number] + [(0, 600)])
  expect job.final_score() is some(score) and score.stars() == [true, true, true]
}

test "an honest bubble scores nothing" {
  expect play(all[each(0..all.size)], [(0, 200)]).final_score() is some(score)
    and score.points() == 0
}

test "after one lie of any size, a job ends if the player lets go" {
  plan = all[each(0..all.size)]
  for place in -1000..=1000 by 100 {
    for ticks in [20, 60, 150, 600] {
      expect is_scored_within_two_idle_minutes(play(plan, [(place, ticks)]))
    }
  }
}

type Lies = List<(i8, u8)> where it.size <= 12

test "after any lies, a job ends if the player lets go" (lies: Lies) {
  legs = lies.map(((place, ticks)) => (Int(place) * 8, Int(ticks)))
  for plan in all { expect is_scored_within_two_idle_minutes(play(plan, legs)) }
}

test "marbles start on the wood, and cups stand apart in the room" {
  plan = all[each(0..all.size)]
  for one in plan.marbles {
    expect one.place is :rolling(x, 0)
      and room_column(x).abs() <= shelf_reach
      and not plan.room.has_knothole(room_column(x))
  }

  cups = plan.room.cups
  expect cups.all(cup => cup.column.abs() + cup.reach < room_reach)
  for i in 1..cups.size {
    expect cups[i - 1].column + cups[i - 1].reach + 1 < cups[i].column - cups[i].reach - 1
  }
}

test "marbles are listed from left to right, which decides who keeps a column that they share" {
  starts = all[each(0..all.size)].marbles.map(one => {
    :rolling(x, _) = one.place else panic("it doesn't start on the shelf")
    x
  })

  expect starts.is_sorted()
}

test "a dare is a whole number of tenths, so a slope that's shown as enough is enough" {
  expect all.all(plan => plan.dare > 0 and plan.dare % 10 == 0)
}
