import ./book { Best }
import ./game { made_up }
import ./job { is_same, stepped_back }
import ./playing { hovering_stroke }

// For other modules' tests, which can't choose the job's state themselves.
pub fn with_job(app: App, job: Job) -> App { App { ..app, job } }

// Plays the selected job by hovering at `place` for a while, and then at the center.
fn App.play(edit self, place: Int, ticks: Int) -> Best {
  @score_and_start()
  var played = 0
  loop {
    current = @job else panic("the menu is showing")
    if current.final_score() is some(score) {
      return Best { points: score.points(), stars: score.stars().count(is_earned => is_earned) }
    }

    target = if played < ticks { place } else { 0 }
    if hovering_stroke(current.bubble, target) is some(side) { @swim(side) }
    @tick()
    played += 1
  }
}

test "each job's best score is kept under its own number" {
  var app = App.new(), expected = List.filled(job_count, Best {})
  for number in 0..job_count {
    expected[number] = app.play(300, 60)
    expect expected[number].points > 0
      and List.filled_by(job_count, i => app.book.best(i)) == expected
    app.score_and_leave()
    app.move_selection(1)
  }
}

test "the best points and the most stars may come from different tries" {
  var app = App.new()
  app.book.add(made_up(0, points: 600, stars: 1))
  expect app.play(300, 55).points < 600 and app.book.best(0) == Best { points: 600, stars: 3 }

  app = App.new()
  app.book.add(made_up(0, points: 10, stars: 3))
  timid = app.play(300, 20)
  expect timid.stars < 3 and app.book.best(0) == Best { points: timid.points, stars: 3 }
}

test "only the last key in a tick makes a stroke, and it makes only one" {
  var app = App.new(), expected = Job.new(plans.all[0])
  app.score_and_start()
  app.swim(:right)
  app.swim(:left)
  app.tick()
  app.tick()
  expected.tick(:left)
  expected.tick(none)
  expect app.job?.bubble == expected.bubble
}

test "a stroke isn't carried over a pause, or into the next try" {
  var app = App.new()
  app.score_and_start()
  app.swim(:right)
  if each(true, false) { app.toggle_pause() } else { app.score_and_start() }
  app.toggle_pause()
  app.tick()
  expect app.is_running and app.job?.bubble.position == 0
}

// Each is a key, or none, that's held for some ticks, and then how many times u is pressed.
type Slips = List<(Side?, HeldTicks, Presses)> where it.size <= 20
type HeldTicks = Int where 0 <= it <= 100
type Presses = Int where 0 <= it <= 2

test "undoing matches a model that keeps every moment, in my own game and in practice" (
  number: JobNumber,
  watched: HeldTicks?,
  slips: Slips,
) {
  var app = App.new()
  app.move_selection(number)
  app.score_and_start()
  if watched is some(ticks) {
    app.watch_lesson()
    for _ in 0..ticks { app.tick() }
    app.swim(:left)
    app.pause()
  }

  var moments: List<Job> = [app.job else panic("the menu is showing")]
  for (key, ticks, presses) in slips {
    for _ in 0..ticks {
      if key is some(side) { app.swim(side) }
      app.tick()
      moments.push(moments[moments.size - 1])
      moments[moments.size - 1].tick(key)
    }

    for _ in 0..presses {
      app.undo()
      if moments[moments.size - 1].final_score() is not none { continue }
      then = stepped_back(moments, max(moments.size - 41, 0))
      moments.retain(moment => moment.ticks <= then.ticks)
    }

    expect app.job is some(current) and is_same(current, moments[moments.size - 1])
  }
}
