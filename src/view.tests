// A Session runs the view with no terminal.
import system { FakeDisk, FakeLog }
import ./book { file_of }
import ./book_file
import ./bubble { Side, Tilt }
import ./job { is_same, potted_in, tilted, with_marbles }
import ./known_games {
  fifth_job_222, first_job_408, first_job_510, idle_line, second_job_410, second_job_508,
  second_job_612, sixth_job_idle, third_job_608,
}
import ./plans { JobNumber, Plan }
import ./playing {
  Bursts, Column, Pile, Scatter, bubble_column, colors_of, columns_with, hovering_stroke, pile_at,
  play_out, scattered,
}
import ./view/player {
  Player, Playing, aims_in, down, escape, left, mark_row, right, sights_in, up, waiting, watch_on,
}

with Fs, Disk, FileInfo, FileControl = FakeDisk.new(), Log = FakeLog.new()

test "a terminal that's too small pauses the job, until the player is back" {
  var player = Player.new()
  player.hover(300, 40)
  tilt = player.job().tilt
  player.session.resize(each((79, 24), (80, 23)))
  expect player.screen().contains("at least 80 by 24")  // A resize is drawn at once.
  player.wait(20)
  player.session.resize((120, 40))
  player.wait(20)
  expect player.screen().contains("Waiting for you") and player.job().tilt == tilt
}

test "a tick is a twentieth of a second, however many keys are pressed" {
  var player = Player.new()
  player.press(" ")
  for step in 0..100 {
    player.stall(10ms)
    player.press(if step / 5 % 2 == 0 { left } else { right })
  }

  expect player.job().carpenter.streak == 20
}

test "a game is saved by the time its score shows, without its pauses, and is there next time" {
  var player = Player.new()
  player.tap(right, times: 5, period: 1)
  player.press("p")
  player.wait(30)
  expect Fs.files.is_empty() and player.dash(right, 5) == 408
  expect Fs.files["book"] == file_of([first_job_408]) and not player.screen().contains("Not saved")

  var back = Player.at_menu()
  expect back.best(1) == "★ ★ ☆ 408" and back.screen().contains("Total 408")
}

test "a game is saved when Enter skips to its score, and just once" {
  var player = Player.new()
  player.lie_until_screws()
  expect Fs.files.is_empty()
  player.press("\r")
  expect book_file.load("book").best(0).points == player.job().final_score()?.points()
  Fs.files.clear()
  player.wait(20)
  expect Fs.files.is_empty()
}

test "the book keeps the games with the most points and the most stars, and the earlier of a tie" {
  var player = Player.at_job(2)
  expect player.hold_down(left) == 410
  player.press("r")
  expect player.dash(left, 10) == 508
  expect Fs.files["book"] == file_of([second_job_508, second_job_410])
  player.press("m")
  expect player.best(2) == "★ ☆ ☆ 508"
  player.press("b")
  expect player.wait_for_score() == 508

  player.press("m\r")
  expect player.dash(right, 20) == 612 and Fs.files["book"] == file_of([second_job_612])
  player.press("r")
  expect player.dash(left, 15) == 612 and Fs.files["book"] == file_of([second_job_612])
  player.press("v")
  expect player.ticks_to_screws() == 271 and player.job().strokes[0] == :left
}

test "two windows keep each other's records" {
  var first = Player.at_job(3), second = Player.at_job(1)
  expect first.hold_down(right) == 608 and second.dash(right, 10) == 408
  expect Fs.files["book"] == file_of([first_job_408, third_job_608])
  second.press("m")
  expect second.best(3) == "★ ★ ☆ 608" and second.screen().contains("Total 1016")
}

test "after a save fails, the score and the menu say so until a later one works" {
  var player = Player.new()
  Fs.files["book"] = file_of(["oops"])
  expect player.dash(right, 10) == 408 and player.screen().contains("Not saved")
  player.press("m")
  expect player.best(1) == "★ ★ ☆ 408" and player.screen().contains("Not saved")
  expect Fs.files["book"] == file_of(["oops"])

  Fs.files.clear()
  player.press(down + down + "\r")
  expect player.hold_down(right) == 608 and not player.screen().contains("Not saved")
  player.press("m")
  expect not player.screen().contains("Not saved")
  expect Fs.files["book"] == file_of([first_job_408, third_job_608])
}

test "b replays the selected job's game if it has one, and that doesn't count" {
  Fs.files["book"] = file_of([first_job_408])
  var player = Player.at_menu()
  player.press(down)
  menu_screen = player.screen()
  player.press("b")
  player.wait(5)
  expect player.screen() == menu_screen

  Fs.files.clear()  // A save would bring it back.
  player.press(up + each("b", "B"))
  expect player.mark() == "Replay" and not player.screen().contains("Waiting for you")
  expect player.ticks_to_screws() == 258 and player.wait_for_score() == 408
  expect player.screen().contains("Doesn't count") and Fs.files.is_empty()
}

type ShortBursts = Bursts where it.size <= 4

test "a replay shows what was played, at once or next time, whatever the pauses" (
  number: JobNumber,
  bursts: ShortBursts,
  is_next_time: Bool,
) {
  set_time_limit(120s)
  var player = Player.at_job(number + 1), pictures = List<Text>()
  for (stroke, ticks) in bursts {
    player.press(left + "p")  // The pause drops this stroke.
    player.wait(2)
    player.press("p")
    for _ in 0..ticks {
      if stroke is some(side) {
        player.press(if side == :left { "da" } else { "ad" })
      }

      player.wait(1)
      pictures.push(player.picture())
    }
  }

  if bursts.is_empty() { player.press("p") }
  while player.job().final_score() is none {
    player.wait(1)
    pictures.push(player.picture())
  }

  if is_next_time { player = Player.at_menu() }
  player.press(if is_next_time { down.repeat(number) + "b" } else { "v" })
  for at, picture in pictures {
    if at % 37 == 5 {
      player.press("p")
      player.wait(2)
      player.press("p")
    }

    player.wait(1)
    expect player.picture() == picture
  }
}

test "each watched stroke has its own arrow, for eight ticks" {
  var player = Player.new()
  player.tap(right, times: 1, period: 1)
  player.tap(left, times: 1, period: 1)
  expect player.mark() == ""
  _ = player.wait_for_score()
  player.press("v")
  for ticks in 1..=12 {
    player.wait(1)
    arrows = [if 2 <= ticks <= 9 { "←" } else { "" }, if ticks <= 8 { "→" } else { "" }]
    expect player.mark().replace(" ", "") == arrows.join("Replay")
  }
}

test "the last arrows go away after the screws" {
  var player = Player.watching(first_job_510)
  expect player.ticks_to_screws() == 278 and player.mark().count("→") == 8
  player.wait(8)
  expect player.mark() == "Replay"
}

test "v does nothing before the score" {
  var player = Player.new()
  player.hover(300, 45)
  if each(true, false) {
    while not player.job().is_fixed() { player.hover(0, 1) }
  }

  before = player.screen()
  player.press("v")
  expect player.screen() == before
}

test "r starts a replay again at once, from its middle or its score" {
  var player = Player.watching(first_job_408)
  fresh = player.screen()
  player.wait(each(20, 300))
  player.press("r")
  expect player.screen() == fresh and player.ticks_to_screws() == 258
}

test "a paused replay or lesson says how to watch on, and doesn't ask for a stroke" {
  Fs.files["book"] = file_of([first_job_408])
  var player = Player.at_menu()
  player.press(each("b", "l"))
  player.wait(5)
  player.press("p")
  expect player.screen().contains(watch_on) and not player.screen().contains(waiting)
  player.press("p")
  expect not player.screen().contains(watch_on)
}

test "a small terminal pauses a replay, and m leaves it" {
  var player = Player.watching(first_job_408)
  player.wait(5)
  player.session.resize((79, 24))
  expect player.screen().contains("at least 80 by 24")
  player.wait(20)
  player.session.resize((80, 24))
  player.wait(20)
  expect player.screen().contains(watch_on)
  player.press("p")
  expect player.ticks_to_screws() == 253
  player.press("m\r")
  expect player.screen() == Player.new().screen()
}

test "Enter skips to a replay's score once the screws are in, and then starts my own game" {
  var player = Player.new()
  fresh = player.screen()
  player.lie_until_screws()
  points = player.wait_for_score()
  player.press("v\r")
  expect player.ticks_to_screws() > 45 and not player.screen().contains("Score")
  player.press("\r")
  expect player.screen().contains("Doesn't count")
    and player.job().final_score()?.points() == points
  player.press("\r")
  expect player.screen() == fresh
}

test "each lesson ends with three stars, which don't count" {
  var player = Player.at_menu()
  for number in 1..=6 {
    player.press("l")
    expect player.mark() == "Lesson" and player.screen().contains("Job {number} of 6")
    _ = player.ticks_to_screws()
    player.press(left)
    _ = player.wait_for_score()
    player.tap(left, times: 1, period: 8)
    expect player.mark() == "Lesson" and player.screen().count("★") == 3
    expect player.screen().contains("Doesn't count")
    player.press("m" + down)
  }

  expect player.screen().contains("Total 0") and Fs.files.is_empty()
}

test "at a lesson's score, r shows the lesson again and v shows it as a replay" {
  (key, expected) = each(("r", "Lesson"), ("v", "Replay"))
  var player = Player.at_menu()
  player.press("l")
  ticks = player.ticks_to_screws()
  _ = player.wait_for_score()
  player.press(key)
  expect player.mark() == expected and player.ticks_to_screws() == ticks
}

test "r goes back to just before I took over, and practice never counts" {
  var watcher = Player.watching(first_job_408), player = Player.practiced()
  watcher.wait(10)
  watcher.press("p")
  for _ in 0..2 {
    player.press("r")
    player.wait(5)
    expect player.picture() == watcher.picture().replace(watch_on, waiting)
    expect is_same(player.job(), watcher.job())
    expect player.mark() == "Practice" and player.screen().contains("Waiting for you")
    player.tap(left, times: 3, period: 4)
  }

  player.press(left + "rp")
  expect player.wait_for_score() == 408 and player.screen().contains("Doesn't count")
  player.press("m")
  expect player.best(1) == "★ ★ ☆ 408" and Fs.files["book"] == file_of([first_job_408])
}

test "Enter at a practice's score starts the job afresh, and that game counts" {
  var player = Player.practiced()
  if each(true, false) {
    player.press("rp")
    expect player.wait_for_score() == 408
  }

  player.press("\r")
  expect player.screen() == Player.new().screen()
  expect player.hold_down(right) == 510 and not player.screen().contains("Doesn't count")
  player.press("m")
  expect player.best(1) == "★ ★ ★ 510" and Fs.files["book"] == file_of([first_job_510])
}

test "v replays a practice from the job's first tick, and that doesn't count either" {
  var player = Player.practiced()
  player.press("v")
  expect player.mark() == "Replay" and player.ticks_to_screws() == 278
  expect player.wait_for_score() == 510 and Fs.files["book"] == file_of([first_job_408])
}

test "the key that takes over is the next stroke, and the rest of the recording is dropped" {
  watched = each(0, 4, 277)
  var player = Player.watching(first_job_510), expected = Job.new(plans.all[0])
  Fs.files.clear()  // A save would bring it back.
  player.wait(watched)
  _ = player.dash(left, 1)

  for _ in 0..watched { expected.tick(:right) }
  expected.tick(:left)
  while expected.final_score() is none { expected.tick(none) }
  expect is_same(player.job(), expected) and player.mark() == "Practice" and Fs.files.is_empty()
}

test "after the screws, a swimming key only ends a replay's pause" {
  var player = Player.at_menu()
  player.press(down + "l")
  _ = player.ticks_to_screws()
  player.press("p")
  expect player.screen().contains(watch_on)
  player.press(left)
  expect player.mark().contains("Lesson") and not player.screen().contains(watch_on)
}

test "watching and practice list their own keys" {
  var player = Player.at_menu()
  player.press(down + "l")
  expect player.keys() == "← → take over   p pause   r restart   m menu   q quit"
  _ = player.ticks_to_screws()
  expect player.keys() == "p pause   r restart   m menu   q quit"
  player.press("\r")
  expect player.keys() == "Enter play it   v replay   r restart   m menu   q quit"
  player.press("ra")
  expect player.keys() == "← → swim   p pause   u undo   r rewind   m menu   q quit"
  _ = player.wait_for_score()
  expect player.keys() == "Enter play it   v replay   r rewind   m menu   q quit"
}

test "a score that doesn't count still warns of a failed save, and doesn't try it again" {
  var player = Player.new()
  Fs.files["book"] = file_of(["oops"])
  expect player.dash(right, 10) == 408
  Fs.files.clear()
  player.press(each("v", "vd"))
  _ = player.wait_for_score()
  expect player.screen().contains("Doesn't count") and player.screen().contains("Not saved")
  expect Fs.files.is_empty()
}

test "u takes back 40 ticks and their surprise, and the game is saved and replayed without them" {
  var player = Player.new()
  player.tap(right, times: 10, period: 1)
  after_ten = player.screen_if_paused()
  player.tap(left, times: 40, period: 1)
  expect player.screen().contains("Caution 3") and player.screen().contains(" 0/90 ")

  player.press(each("u", "U", left + "u", "pu"))
  player.wait(5)
  expect player.screen() == after_ten
  for words in [waiting, "Caution 2", " 0/80 ", "slope  0.0°"] { expect after_ten.contains(words) }

  player.press("p")
  expect player.ticks_to_screws() == 248 and player.wait_for_score() == 408
  expect player.screen().count("★") == 2 and Fs.files["book"] == file_of([first_job_408])
  player.press("v")
  for _ in 0..258 {
    player.wait(1)
    expect player.mark().starts_with("Replay")  // A stroke to the left would be before that.
  }
}

test "u goes back no further than the start" {
  var player = Player.new()
  fresh = player.screen()
  player.tap(left, times: 25, period: 1)
  player.press("p")
  for _ in 0..2 {
    player.tap("u", times: 1, period: 5)
    expect player.screen() == fresh
  }

  expect player.hold_down(right) == 510 and player.screen().count("★") == 3
  expect Fs.files["book"] == file_of([first_job_510])
}

test "each u goes back from where the job stands, and takes the count back with it" {
  var player = Player.at_job(6)
  player.tap("p", times: 1, period: 85)
  expect player.screen().contains(" 85/90 ")
  for count in [" 45/90 ", " 5/90 "] {
    player.press("u")
    expect player.screen().contains(count)
  }

  player.press("p")
  expect player.ticks_to_screws() == 85 and Fs.files["book"] == file_of([sixth_job_idle])
}

test "in practice, u goes back no further than r does, and it's still practice" {
  var player = Player.watching(first_job_408)
  player.wait(10)
  player.press("p")
  after_ten = player.picture().replace(watch_on, waiting)
  player.tap(left, times: 20, period: each(1, 0))
  for _ in 0..2 {
    player.tap("u", times: 1, period: 5)
    expect player.picture() == after_ten and player.mark() == "Practice"
  }

  expect player.hold_down(right) == 510 and player.screen().contains("Doesn't count")
  expect Fs.files["book"] == file_of([first_job_408])
}

test "u does nothing while I'm watching, paused or not" {
  var player = Player.at_menu()
  player.tap("l", times: 1, period: 20)
  player.tap("u", times: 1, period: 10)
  expect player.job().ticks == 30 and player.mark().contains("Lesson")
  player.press("p")
  paused = player.screen()
  player.tap("u", times: 1, period: 5)
  expect player.screen() == paused and paused.contains(watch_on)
  player.press("p")
  _ = player.wait_for_score()
  expect player.screen().count("★") == 3
}

test "u does nothing at a score, and isn't listed there" {
  var player = if each(true, false) { Player.new() } else { Player.practiced() }
  _ = player.hold_down(right)
  (screen, scored) = (player.screen(), player.job())
  player.press("u")
  expect player.screen() == screen and is_same(player.job(), scored) and player.app.is_running
  expect not screen.contains("u undo")
}

test "u takes back 40 ticks an hour into a game" {
  var player = Player.new()
  for ticks in 0..72_000 {  // It would take too long to draw all of these.
    if ticks % 40 < 10 { player.app.swim(:right) }
    player.app.tick()
  }

  expect player.screen().contains("slope  5.8°")
  player.press("u")
  expect player.job().ticks == 71_960 and player.screen().contains("slope  5.6°")
  expect player.dash(right, 10) == 400 and player.screen().count("★") == 2
  expect player.job().strokes.size == 72_226
}

test "u takes no marble out of its cup, and waits even if it can't go back at all" {
  var player = Player.new()
  for potted in 1..=2 {
    while potted_in(player.job()) < potted { player.tap(right, times: 1, period: 1) }
    just_potted = player.screen_if_paused()
    for ticks in [0, 1, 3] {
      player.tap(left, times: ticks, period: 1)
      player.tap("u", times: 2, period: 5)
      expect player.screen() == just_potted
    }
  }
}

test "u brings back a marble that has been spilled" {
  var player = Player.new()
  while not player.job().marbles.any(one => one.place is :spilled(_)) {
    player.tap(left, times: 1, period: 1)
  }

  expect player.floor() != ""
  player.press("u")
  expect player.floor() == "" and player.shelf().count("○") == 2
}

test "while marbles roll on after the screws, u goes back only to the tick that drove them" {
  var player = Player.new()
  player.lie_until_screws()
  just_fixed = player.screen_if_paused()
  player.wait(each(0, 1, 3))
  player.tap("u", times: 2, period: 5)
  expect player.screen() == just_fixed and just_fixed.contains("The screws are in")
  player.press("\r")
  expect book_file.load("book").best(0).points == player.job().final_score()?.points()
}

test "m, Esc and r after the screws, paused or not, save the game and show no score" {
  key = each("m", escape, "r")
  var player = Player.in_fifth_job(ticks: 100)
  if each(false, true) { player.press("p") }
  player.press(key)
  expect Fs.files.get("book") == file_of([fifth_job_222])
  if key == "r" {
    expect player.screen() == Player.at_job(5).screen()
    player.press("m")
  }

  expect player.best(5) == "☆ ☆ ☆ 222" and not player.screen().contains("Not saved")
}

test "a game that's left before its screws isn't kept" {
  var player = Player.in_fifth_job(ticks: 88)
  player.press(each("m", "rm"))
  expect player.best(5) == "☆ ☆ ☆ 0" and Fs.files.is_empty()
}

test "a game that's left after its screws says so if it isn't saved" {
  var player = Player.in_fifth_job(ticks: 100)
  Fs.files["book"] = file_of(["oops"])
  if each(true, false) {
    player.press("r")
    expect player.screen().contains("Not saved") and player.job().ticks == 0
  }

  player.press("m")
  expect player.best(5) == "☆ ☆ ☆ 222" and player.screen().contains("Not saved")
}

test "a practice that's left after its screws still doesn't count" {
  honest = file_of([idle_line(5, 70)])
  Fs.files["book"] = honest
  var player = Player.at_menu()
  player.tap(down.repeat(4) + "b", times: 1, period: 10)
  player.press("p")
  player.tap(right, times: 2, period: 1)
  expect player.ticks_to_screws() == 87
  player.wait(11)
  key = each("m", "rm", "\r")
  player.press(key)
  if key == "\r" { expect player.wait_for_score() == 422 }
  player.press("m")
  expect player.best(5) == "☆ ☆ ☆ 0" and Fs.files["book"] == honest
}

test "a job whose tick comes late waits for me, and is then the same game" {
  var player = Player.at_job(6)
  player.tap("p", times: 1, period: 20)
  player.stall(10s)
  player.wait(200)
  expect player.screen().contains(waiting) and player.screen().contains(" 20/90 ")
  expect Fs.files.is_empty()
  player.press("p")
  expect player.ticks_to_screws() == 70 and Fs.files["book"] == file_of([sixth_job_idle])
}

test "a tick that's a quarter of a second late still comes, and a later one doesn't" {
  (lateness, ticks) = each((250ms, 21), (251ms, 20))
  var player = Player.at_menu()
  player.tap(each(Playing.all).keys, times: 1, period: 20)
  player.stall(tick + lateness)
  _ = player.screen()
  expect player.job().ticks == ticks and player.app.is_running == (ticks == 21)
}

type Idling = pause | undo | menu | score

test "time in a pause, after u, in the menu or at a score isn't lateness" {
  (idling, resuming_key) =
    each((Idling.pause, "p"), (Idling.undo, "p"), (Idling.menu, "l"), (Idling.score, "v"))
  var player = Player.at_job(6)
  player.tap("p", times: 1, period: 20)
  match idling {
    :pause => player.tap("p", times: 1, period: 1)
    :undo => player.press("u")
    :menu => player.press("m")
    :score => player.wait(70)
  }

  player.stall(10s)
  player.press(resuming_key)
  player.wait(400)
  expect player.screen().contains("Score")
}

test "a key that's typed during a stall acts on the paused job" {
  (key, stroke) = each((right, Side.right), (left, Side.left))
  var player = Player.at_job(6)
  player.tap("p", times: 1, period: 20)
  player.stall(10s)
  player.tap(key, times: 1, period: 1)
  expect player.app.is_running and player.job().strokes[20..] == [stroke]
}

type Milliseconds = Int where 0 <= it <= 400
type StallKey = nothing | pause | swim | undo
type Stalls = List<(Milliseconds, StallKey)> where it.size <= 30
type Start = own | lesson | practice | after_screws

test "whatever the delays and the keys, a job pauses exactly when its next tick is too late" (
  start: Start,
  stalls: Stalls,
) {
  var player = if start == :after_screws { Player.in_fifth_job(90) } else { Player.at_menu() }
  if Playing.from_name(start.name) is some(how) { player.press(how.keys) }

  // The model is whether the job is running, and the time since it last ticked or began to run.
  var is_running = true, since = 0
  for (delay, key) in stalls {
    ticks = player.job().ticks
    player.stall(Duration.from_ms(delay))
    _ = player.screen()
    since += delay
    if since > 50 + 250 { is_running = false }
    if not is_running { expect player.job().ticks == ticks }
    if is_running and since >= 50 { expect player.job().ticks == ticks + 1 }
    if player.job().ticks > ticks or not is_running { since = 0 }
    expect player.app.is_running == is_running

    is_watching = player.app.mode is :watching(_, _)
    player.press(["", "p", "d", "u"][Int(key)])
    is_running = match key {
      :nothing => is_running
      :pause => not is_running
      :swim => true
      :undo => is_running and is_watching
    }

    if not is_running { since = 0 }
  }
}
