// A Session runs the view with no terminal.
import system { FakeDisk, FakeLog }
import ./book { file_of }
import ./book_file
import ./bubble { Side, Tilt }
import ./known_games {
  fifth_job_222, first_job_408, first_job_510, idle_line, second_job_410, second_job_508,
  second_job_612, sixth_job_idle, third_job_608,
}
import ./view/player {
  Player, Playing, aims_in, down, escape, left, mark_row, right, sights_in, up, waiting, watch_on,
}

with Fs, Disk, FileInfo, FileControl = FakeDisk.new(), Log = FakeLog.new()

test "a terminal that's too small pauses the job, until the player is back" {
  var player = Player.new()
  player.hover(300, 40)
  tilt = player.job().tilt
  player.session.resize(each((79, 24), (80, 23)))
  expect player.screen().contains("at least 80 by 24")  // A resize is drawn at once.
  player.wait(20)
  player.session.resize((120, 40))
  player.wait(20)
  expect player.screen().contains("Waiting for you") and player.job().tilt == tilt
}

test "a tick is a twentieth of a second, however many keys are pressed" {
  var player = Player.new()
  player.press(" ")
  for step in 0..100 {
    player.stall(10ms)
    player.press(if step / 5 % 2 == 0 { left } else { right })
  }

  expect player.job().carpenter.streak == 20
}

test "a game is saved by the time its score shows, without its pauses, and is there next time" {
  var player = Player.new()
  player.tap(right, times: 5, period: 1)
  player.press("p")
  player.wait(30)
  expect Fs.files.is_empty() and player.dash(right, 5) == 408
  expect Fs.files["book"] == file_of([first_job_408]) and not player.screen().contains("Not saved")

  var back = Player.at_menu()
  expect back.best(1) == "★ ★ ☆ 408" and back.screen().contains("Total 408")
}

test "a game is saved when Enter skips to its score, and just once" {
  var player = Player.new()
  player.lie_until_screws()
  expect Fs.files.is_empty()
  player.press("\r")
  expect book_file.load("book").best(0).points == player.job().final_score()?.points()
  Fs.files.clear()
  player.wait(20)
  expect Fs.files.is_empty()
}

test "the book keeps the games with the most points and the most stars, and the earlier of a tie" {
  var player = Player.at_job(2)
  expect player.hold_down(left) == 410
  player.press("r")
  expect player.dash(left, 10) == 508
  expect Fs.files["book"] == file_of([second_job_508, second_job_410])
  player.press("m")
  expect player.best(2) == "★ ☆ ☆ 508"
  player.press("b")
  expect player.wait_for_score() == 508

  player.press("m\r")
  expect player.dash(right, 20) == 612 and Fs.files["book"] == file_of([second_job_612])
  player.press("r")
  expect player.dash(left, 15) == 612 and Fs.files["book"] == file_of([second_job_612])
  player.press("v")
  expect player.ticks_to_screws() == 271 and player.job().strokes[0] == :left
}

test "two windows keep each other's records" {
  var first = Player.at_job(3), second = Player.at_job(1)
  expect first.hold_down(right) == 608 and second.dash(right, 10) == 408
  expect Fs.files["book"] == file_of([first_job_408, third_job_608])
  second.press("m")
  expect second.best(3) == "★ ★ ☆ 608" and second.screen().contains("Total 1016")
}

test "after a save fails, the score and the menu say so until a later one works" {
  var player = Player.new()
  Fs.files["book"] = file_of(["oops"])
  expect player.dash(right, 10) == 408 and player.screen().contains("Not saved")
  player.press("m")
  expect player.best(1) == "★ ★ ☆ 408" and player.screen().contains("Not saved")
  expect Fs.files["book"] == file_of(["oops"])

  Fs.files.clear()
  player.press(down + down + "\r")
  expect player.hold_down(right) == 608 and not player.screen().contains("Not saved")
  player.press("m")
  expect not player.screen().contains("Not saved")
  expect Fs.files["book"] == file_of([first_job_408, third_job_608])
}

test "a score that doesn't count still warns of a failed save, and doesn't try it again" {
  var player = Player.new()
  Fs.files["book"] = file_of(["oops"])
  expect player.dash(right, 10) == 408
  Fs.files.clear()
  player.press(each("v", "vd"))
  _ = player.wait_for_score()
  expect player.screen().contains("Doesn't count") and player.screen().contains("Not saved")
  expect Fs.files.is_empty()
}

test "m, Esc and r after the screws, paused or not, save the game and show no score" {
  key = each("m", escape, "r")
  var player = Player.in_fifth_job(ticks: 100)
  if each(false, true) { player.press("p") }
  player.press(key)
  expect Fs.files.get("book") == file_of([fifth_job_222])
  if key == "r" {
    expect player.screen() == Player.at_job(5).screen()
    player.press("m")
  }

  expect player.best(5) == "☆ ☆ ☆ 222" and not player.screen().contains("Not saved")
}

test "a game that's left before its screws isn't kept" {
  var player = Player.in_fifth_job(ticks: 88)
  player.press(each("m", "rm"))
  expect player.best(5) == "☆ ☆ ☆ 0" and Fs.files.is_empty()
}

test "a game that's left after its screws says so if it isn't saved" {
  var player = Player.in_fifth_job(ticks: 100)
  Fs.files["book"] = file_of(["oops"])
  if each(true, false) {
    player.press("r")
    expect player.screen().contains("Not saved") and player.job().ticks == 0
  }

  player.press("m")
  expect player.best(5) == "☆ ☆ ☆ 222" and player.screen().contains("Not saved")
}

test "a practice that's left after its screws still doesn't count" {
  honest = file_of([idle_line(5, 70)])
  Fs.files["book"] = honest
  var player = Player.at_menu()
  player.tap(down.repeat(4) + "b", times: 1, period: 10)
  player.press("p")
  player.tap(right, times: 2, period: 1)
  expect player.ticks_to_screws() == 87
  player.wait(11)
  key = each("m", "rm", "\r")
  player.press(key)
  if key == "\r" { expect player.wait_for_score() == 422 }
  player.press("m")
  expect player.best(5) == "☆ ☆ ☆ 0" and Fs.files["book"] == honest
}

test "a job whose tick comes late waits for me, and is then the same game" {
  var player = Player.at_job(6)
  player.tap("p", times: 1, period: 20)
  player.stall(10s)
  player.wait(200)
  expect player.screen().contains(waiting) and player.screen().contains(" 20/90 ")
  expect Fs.files.is_empty()
  player.press("p")
  expect player.ticks_to_screws() == 70 and Fs.files["book"] == file_of([sixth_job_idle])
}

test "a tick that's a quarter of a second late still comes, and a later one doesn't" {
  (lateness, ticks) = each((250ms, 21), (251ms, 20))
  var player = Player.at_menu()
  player.tap(each(Playing.all).keys, times: 1, period: 20)
  player.stall(tick + lateness)
  _ = player.screen()
  expect player.job().ticks == ticks and player.app.is_running == (ticks == 21)
}

type Idling = pause | undo | menu | score

test "time in a pause, after u, in the menu or at a score isn't lateness" {
  (idling, resuming_key) =
    each((Idling.pause, "p"), (Idling.undo, "p"), (Idling.menu, "l"), (Idling.score, "v"))
  var player = Player.at_job(6)
  player.tap("p", times: 1, period: 20)
  match idling {
    :pause => player.tap("p", times: 1, period: 1)
    :undo => player.press("u")
    :menu => player.press("m")
    :score => player.wait(70)
  }

  player.stall(10s)
  player.press(resuming_key)
  player.wait(400)
  expect player.screen().contains("Score")
}

test "a key that's typed during a stall acts on the paused job" {
  (key, stroke) = each((right, Side.right), (left, Side.left))
  var player = Player.at_job(6)
  player.tap("p", times: 1, period: 20)
  player.stall(10s)
  player.tap(key, times: 1, period: 1)
  expect player.app.is_running and player.job().strokes[20..] == [stroke]
}

type Milliseconds = Int where 0 <= it <= 400
type StallKey = nothing | pause | swim | undo
type Stalls = List<(Milliseconds, StallKey)> where it.size <= 30
type Start = own | lesson | practice | after_screws

test "whatever the delays and the keys, a job pauses exactly when its next tick is too late" (
  start: Start,
  stalls: Stalls,
) {
  var player = if start == :after_screws { Player.in_fifth_job(90) } else { Player.at_menu() }
  if Playing.from_name(start.name) is some(how) { player.press(how.keys) }

  // The model is whether the job is running, and the time since it last ticked or began to run.
  var is_running = true, since = 0
  for (delay, key) in stalls {
    ticks = player.job().ticks
    player.stall(Duration.from_ms(delay))
    _ = player.screen()
    since += delay
    if since > 50 + 250 { is_running = false }
    if not is_running { expect player.job().ticks == ticks }
    if is_running and since >= 50 { expect player.job().ticks == ticks + 1 }
    if player.job().ticks > ticks or not is_running { since = 0 }
    expect player.app.is_running == is_running

    is_watching = player.app.mode is :watching(_, _)
    player.press(["", "p", "d", "u"][Int(key)])
    is_running = match key {
      :nothing => is_running
      :pause => not is_running
      :swim => true
      :undo => is_running and is_watching
    }

    if not is_running { since = 0 }
  }
}
