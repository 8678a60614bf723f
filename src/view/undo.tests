// Taking ticks back with u.
import system { FakeDisk, FakeLog }
import ../book { file_of }
import ../book_file
import ../job { is_same, potted_in }
import ../known_games { first_job_408, first_job_510, sixth_job_idle }
import ./player { Player, left, right, waiting, watch_on }

with Fs, Disk, FileInfo, FileControl = FakeDisk.new(), Log = FakeLog.new()

test "u takes back 40 ticks and their surprise, and the game is saved and replayed without them" {
  var player = Player.new()
  player.tap(right, times: 10, period: 1)
  after_ten = player.screen_if_paused()
  player.tap(left, times: 40, period: 1)
  expect player.screen().contains("Caution 3") and player.screen().contains(" 0/90 ")

  player.press(each("u", "U", left + "u", "pu"))
  player.wait(5)
  expect player.screen() == after_ten
  for words in [waiting, "Caution 2", " 0/80 ", "slope  0.0°"] { expect after_ten.contains(words) }

  player.press("p")
  expect player.ticks_to_screws() == 248 and player.wait_for_score() == 408
  expect player.screen().count("★") == 2 and Fs.files["book"] == file_of([first_job_408])
  player.press("v")
  for _ in 0..258 {
    player.wait(1)
    expect player.banner().starts_with("Replay")  // A stroke to the left would be before that.
  }
}

test "u takes back 40 ticks an hour into a game" {
  var player = Player.new()
  for ticks in 0..72_000 {  // It would take too long to draw all of these.
    if ticks % 40 < 10 { player.app.swim(:right) }
    player.app.tick()
  }

  expect player.screen().contains("slope  5.8°")
  player.press("u")
  expect player.job().ticks == 71_960 and player.screen().contains("slope  5.6°")
  expect player.dash(right, 10) == 400 and player.screen().count("★") == 2
  expect player.job().strokes.size == 72_226
}

test "each u goes back from where the job stands, and takes the count back with it" {
  var player = Player.at_job(6)
  player.tap("p", times: 1, period: 85)
  expect player.screen().contains(" 85/90 ")
  for count in [" 45/90 ", " 5/90 "] {
    player.press("u")
    expect player.screen().contains(count)
  }

  player.press("p")
  expect player.ticks_to_screws() == 85 and Fs.files["book"] == file_of([sixth_job_idle])
}

test "u brings back a marble that has been spilled" {
  var player = Player.new()
  while not player.job().marbles.any(one => one.place is :spilled(_)) {
    player.tap(left, times: 1, period: 1)
  }

  expect player.floor() != ""
  player.press("u")
  expect player.floor() == "" and player.shelf().count("○") == 2
}

test "u goes back no further than the start" {
  var player = Player.new()
  fresh = player.screen()
  player.tap(left, times: 25, period: 1)
  player.press("p")
  for _ in 0..2 {
    player.tap("u", times: 1, period: 5)
    expect player.screen() == fresh
  }

  expect player.hold_down(right) == 510 and player.screen().count("★") == 3
  expect Fs.files["book"] == file_of([first_job_510])
}

test "in practice, u goes back no further than r does, and it's still practice" {
  var player = Player.watching(first_job_408)
  player.wait(10)
  player.press("p")
  after_ten = player.picture().replace(watch_on, waiting)
  player.tap(left, times: 20, period: each(1, 0))
  for _ in 0..2 {
    player.tap("u", times: 1, period: 5)
    expect player.picture() == after_ten and player.banner() == "Practice"
  }

  expect player.hold_down(right) == 510 and player.screen().contains("Doesn't count")
  expect Fs.files["book"] == file_of([first_job_408])
}

test "u takes no marble out of its cup, and waits even if it can't go back at all" {
  var player = Player.new()
  for potted in 1..=2 {
    while potted_in(player.job()) < potted { player.tap(right, times: 1, period: 1) }
    just_potted = player.screen_if_paused()
    for ticks in [0, 1, 3] {
      player.tap(left, times: ticks, period: 1)
      player.tap("u", times: 2, period: 5)
      expect player.screen() == just_potted
    }
  }
}

test "while marbles roll on after the screws, u goes back only to the tick that drove them" {
  var player = Player.new()
  player.lie_until_screws()
  just_fixed = player.screen_if_paused()
  player.wait(each(0, 1, 3))
  player.tap("u", times: 2, period: 5)
  expect player.screen() == just_fixed and just_fixed.contains("The screws are in")
  player.press("\r")
  expect book_file.load("book").best(0).points == player.job().final_score()?.points()
}

test "u does nothing while I'm watching, paused or not" {
  var player = Player.at_menu()
  player.tap("l", times: 1, period: 20)
  player.tap("u", times: 1, period: 10)
  expect player.job().ticks == 30 and player.banner().contains("Lesson")
  player.press("p")
  paused = player.screen()
  player.tap("u", times: 1, period: 5)
  expect player.screen() == paused and paused.contains(watch_on)
  player.press("p")
  _ = player.wait_for_score()
  expect player.screen().count("★") == 3
}

test "u does nothing at a score, and isn't listed there" {
  var player = if each(true, false) { Player.new() } else { Player.practiced() }
  _ = player.hold_down(right)
  (screen, scored) = (player.screen(), player.job())
  player.press("u")
  expect player.screen() == screen and is_same(player.job(), scored) and player.app.is_running
  expect not screen.contains("u undo")
}
