// When ticks come, and when the job pauses instead: a late tick, or a terminal that's too small.
import system { FakeDisk, FakeLog }
import ../book { file_of }
import ../bubble { Side }
import ../known_games { fifth_job_222, sixth_job_idle }
import ../view { tick }
import ./player { Player, Playing, left, right, waiting }

with Fs, Disk, FileInfo, FileControl = FakeDisk.new(), Log = FakeLog.new()

test "a tick is a twentieth of a second, however many keys are pressed" {
  var player = Player.new()
  player.press(" ")
  for step in 0..100 {
    player.stall(10ms)
    player.press(if step / 5 % 2 == 0 { left } else { right })
  }

  expect player.job().carpenter.streak == 20
}

test "a terminal that's too small pauses the job, until the player is back" {
  var player = Player.new()
  player.hover(300, 40)
  tilt = player.job().tilt
  player.session.resize(each((79, 24), (80, 23)))
  expect player.screen().contains("at least 80 by 24")  // A resize is drawn at once.
  player.wait(20)
  player.session.resize((120, 40))
  player.wait(20)
  expect player.screen().contains("Waiting for you") and player.job().tilt == tilt
}

test "u still works on a terminal that's too small" {
  var player = Player.at_job(6)
  player.tap("p", times: 1, period: 85)
  player.press("p")
  player.session.resize((79, 24))
  player.press("u")
  expect player.screen().contains("at least 80 by 24")
  player.session.resize((80, 24))
  expect player.screen().contains(waiting) and player.screen().contains(" 45/90 ")
}

test "a game that I leave is saved while the terminal is still too small" {
  var player = Player.in_fifth_job(ticks: 100)
  player.press("p")
  player.session.resize((79, 24))
  player.press("m")
  expect Fs.files.get("book") == file_of([fifth_job_222])
  expect player.screen().contains("at least 80 by 24")
}

test "a job whose tick comes late waits for me, and is then the same game" {
  var player = Player.at_job(6)
  player.tap("p", times: 1, period: 20)
  player.stall(10s)
  player.wait(200)
  expect player.screen().contains(waiting) and player.screen().contains(" 20/90 ")
  expect Fs.files.is_empty()
  player.press("p")
  expect player.ticks_to_screws() == 70 and Fs.files["book"] == file_of([sixth_job_idle])
}

test "a tick that's a quarter of a second late still comes, and a later one doesn't" {
  (lateness, ticks) = each((250ms, 21), (251ms, 20))
  var player = Player.at_menu()
  player.tap(each(Playing.all).keys, times: 1, period: 20)
  player.stall(tick + lateness)
  _ = player.screen()
  expect player.job().ticks == ticks and player.app.is_running == (ticks == 21)
}

type Idling = pause | undo | menu | score

test "time in a pause, after u, in the menu or at a score isn't lateness" {
  (idling, resuming_key) =
    each((Idling.pause, "p"), (Idling.undo, "p"), (Idling.menu, "l"), (Idling.score, "v"))
  var player = Player.at_job(6)
  player.tap("p", times: 1, period: 20)
  match idling {
    :pause => player.tap("p", times: 1, period: 1)
    :undo => player.press("u")
    :menu => player.press("m")
    :score => player.wait(70)
  }

  player.stall(10s)
  player.press(resuming_key)
  player.wait(400)
  expect player.screen().contains("Score")
}

test "a key that's typed during a stall acts on the paused job" {
  (key, stroke) = each((right, Side.right), (left, Side.left))
  var player = Player.at_job(6)
  player.tap("p", times: 1, period: 20)
  player.stall(10s)
  player.tap(key, times: 1, period: 1)
  expect player.app.is_running and player.job().strokes[20..] == [stroke]
}

type Milliseconds = Int where 0 <= it <= 400
type StallKey = nothing | pause | swim | undo
type Stalls = List<(Milliseconds, StallKey)> where it.size <= 30
type Start = own | lesson | practice | after_screws

test "whatever the delays and the keys, a job pauses exactly when its next tick is too late" (
  start: Start,
  stalls: Stalls,
) {
  var player = if start == :after_screws { Player.in_fifth_job(90) } else { Player.at_menu() }
  if Playing.from_name(start.name) is some(how) { player.press(how.keys) }

  // The model is whether the job is running, and the time since it last ticked or began to run.
  var is_running = true, since = 0
  for (delay, key) in stalls {
    ticks = player.job().ticks
    player.stall(Duration.from_ms(delay))
    _ = player.screen()
    since += delay
    if since > 50 + 250 { is_running = false }
    if not is_running { expect player.job().ticks == ticks }
    if is_running and since >= 50 { expect player.job().ticks == ticks + 1 }
    if player.job().ticks > ticks or not is_running { since = 0 }
    expect player.app.is_running == is_running

    is_watching = player.app.mode is :watching(_, _)
    player.press(["", "p", "d", "u"][Int(key)])
    is_running = match key {
      :nothing => is_running
      :pause => not is_running
      :swim => true
      :undo => is_running and is_watching
    }

    if not is_running { since = 0 }
  }
}
