// Leaving or retrying a job before its score. ../quitting.tests has the ways to end the program.
import system { FakeDisk, FakeLog }
import ../book { file_of }
import ../known_games { fifth_job_222, idle_line }
import ../scene { floor_row }
import ./player { Player, down, escape, right, waiting }

with Fs, Disk, FileInfo, FileControl = FakeDisk.new(), Log = FakeLog.new()

test "m, Esc and r after the screws, paused or not, save the game and show no score" {
  key = each("m", escape, "r")
  var player = Player.in_fifth_job(ticks: 100)
  if each(false, true) { player.press("p") }
  player.press(key)
  expect Fs.files.get("book") == file_of([fifth_job_222])
  if key == "r" {
    expect player.screen() == Player.at_job(5).screen()
    player.press("m")
  }

  expect player.best(5) == "☆ ☆ ☆ 222" and not player.screen().contains("Not saved")
}

test "a game that's left before its screws isn't kept" {
  var player = Player.in_fifth_job(ticks: 88)
  player.press(each("m", "rm"))
  expect player.best(5) == "☆ ☆ ☆ 0" and Fs.files.is_empty()
}

test "a game that's left after its screws says so if it isn't saved" {
  var player = Player.in_fifth_job(ticks: 100)
  Fs.files["book"] = file_of(["oops"])
  if each(true, false) {
    player.press("r")
    expect player.screen().contains("Not saved") and player.job().ticks == 0
  }

  player.press("m")
  expect player.best(5) == "☆ ☆ ☆ 222" and player.screen().contains("Not saved")
}

test "if r's save fails, the floor says so for the whole of the new try, and not in the next" {
  var player = Player.unable_to_save()
  player.press("r")
  expect player.screen().lines()[floor_row].contains("Not saved")
  expect player.screen().lines()[floor_row].contains(waiting)
  player.press("p")
  player.wait(10)
  expect player.screen().lines()[floor_row].contains("Not saved")
  player.press("u")
  expect player.screen().lines()[floor_row].contains("Not saved")

  player.press("r")
  expect not player.screen().contains("Not saved")
  player.press("m")
  expect player.best(5) == "☆ ☆ ☆ 222" and player.screen().contains("Not saved")
}

test "a practice that's left after its screws still doesn't count" {
  honest = file_of([idle_line(5, 70)])
  Fs.files["book"] = honest
  var player = Player.at_menu()
  player.tap(down.repeat(4) + "b", times: 1, period: 10)
  player.press("p")
  player.tap(right, times: 2, period: 1)
  expect player.ticks_to_screws() == 87
  player.wait(11)
  key = each("m", "rm", "\r")
  player.press(key)
  if key == "\r" { expect player.wait_for_score() == 422 }
  player.press("m")
  expect player.best(5) == "☆ ☆ ☆ 0" and Fs.files["book"] == honest
}
