// When a scored game is saved in the book, and what the screen says if it isn't.
import system { FakeDisk, FakeLog }
import ../book { file_of }
import ../book_file
import ../known_games {
  first_job_408, first_job_idle, second_job_410, second_job_508, second_job_612, third_job_608,
}
import ./player { Player, down, left, right }

with Fs, Disk, FileInfo, FileControl = FakeDisk.new(), Log = FakeLog.new()

test "a game is saved by the time its score shows, without its pauses, and is there next time" {
  var player = Player.new()
  player.tap(right, times: 5, period: 1)
  player.press("p")
  player.wait(30)
  expect Fs.files.is_empty() and player.dash(right, 5) == 408
  expect Fs.files["book"] == file_of([first_job_408]) and not player.screen().contains("Not saved")

  var back = Player.at_menu()
  expect back.best(1) == "★ ★ ☆ 408" and back.screen().contains("Total 408")
}

test "a game is saved when Enter skips to its score, and just once" {
  var player = Player.new()
  player.lie_until_screws()
  expect Fs.files.is_empty()
  player.press("\r")
  expect book_file.load("book").best(0).points == player.job().final_score()?.points()
  Fs.files.clear()
  player.wait(20)
  expect Fs.files.is_empty()
}

test "the book keeps the games with the most points and the most stars, and the earlier of a tie" {
  var player = Player.at_job(2)
  expect player.hold_down(left) == 410
  player.press("r")
  expect player.dash(left, 10) == 508
  expect Fs.files["book"] == file_of([second_job_508, second_job_410])
  player.press("m")
  expect player.best(2) == "★ ☆ ☆ 508"
  player.press("b")
  expect player.wait_for_score() == 508

  player.press("m\r")
  expect player.dash(right, 20) == 612 and Fs.files["book"] == file_of([second_job_612])
  player.press("r")
  expect player.dash(left, 15) == 612 and Fs.files["book"] == file_of([second_job_612])
  player.press("v")
  expect player.ticks_to_screws() == 271 and player.job().strokes[0] == :left
}

test "a line with only a form feed or CRs is blank, and a save drops it" {
  Fs.files["book"] = file_of(["\x0c", "\r\r", third_job_608])
  var player = Player.at_menu()
  expect player.best(3) == "★ ★ ☆ 608"
  player.press("\rp")
  expect player.wait_for_score() == 0
  expect Fs.files["book"] == file_of([first_job_idle, third_job_608])
}

test "two windows keep each other's records" {
  var first = Player.at_job(3), second = Player.at_job(1)
  expect first.hold_down(right) == 608 and second.dash(right, 10) == 408
  expect Fs.files["book"] == file_of([first_job_408, third_job_608])
  second.press("m")
  expect second.best(3) == "★ ★ ☆ 608" and second.screen().contains("Total 1016")
}

test "after a save fails, the score and the menu say so until a later one works" {
  var player = Player.new()
  Fs.files["book"] = file_of(["oops"])
  expect player.dash(right, 10) == 408 and player.screen().contains("Not saved")
  player.press("m")
  expect player.best(1) == "★ ★ ☆ 408" and player.screen().contains("Not saved")
  expect Fs.files["book"] == file_of(["oops"])

  Fs.files.clear()
  player.press(down + down + "\r")
  expect player.hold_down(right) == 608 and not player.screen().contains("Not saved")
  player.press("m")
  expect not player.screen().contains("Not saved")
  expect Fs.files["book"] == file_of([first_job_408, third_job_608])
}

test "a score that doesn't count still warns of a failed save, and doesn't try it again" {
  var player = Player.new()
  Fs.files["book"] = file_of(["oops"])
  expect player.dash(right, 10) == 408
  Fs.files.clear()
  player.press(each("v", "vd"))
  _ = player.wait_for_score()
  expect player.screen().contains("Doesn't count") and player.screen().contains("Not saved")
  expect Fs.files.is_empty()
}

test "once a score has said that its save failed, the job that follows it doesn't" {
  (key, number, banner) = each(("r", 5, ""), ("\r", 6, ""), ("v", 5, "Replay"))
  var player = Player.unable_to_save()
  player.press("\r")
  expect player.screen().contains(" 222") and player.screen().contains("Not saved")
  player.press(key)
  expect player.screen().contains("Job {number} of 6") and player.banner() == banner
  expect player.job().ticks == 0 and not player.screen().contains("Not saved")
}
