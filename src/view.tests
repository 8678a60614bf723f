// A Session runs the view with no terminal.
import system { FakeDisk, FakeLog }
import ./book { file_of }
import ./book_file
import ./bubble { Side, Tilt }
import ./job { is_same, potted_in, tilted, with_marbles }
import ./known_games {
  fifth_job_222, first_job_408, first_job_510, idle_line, second_job_410, second_job_508,
  second_job_612, sixth_job_idle, third_job_608,
}
import ./lessons
import ./marble { Kind, Marble, column_of, room_reach }
import ./plans { JobNumber, Plan }
import ./playing {
  Bursts, Column, Pile, Scatter, bubble_column, colors_of, columns_with, hovering_stroke, pile_at,
  play_out, scattered,
}
import ./view/player {
  Player, Playing, aims_in, down, escape, left, mark_row, right, sights_in, up, waiting, watch_on,
}

with Fs, Disk, FileInfo, FileControl = FakeDisk.new(), Log = FakeLog.new()

test "a terminal that's too small pauses the job, until the player is back" {
  var player = Player.new()
  player.hover(300, 40)
  tilt = player.job().tilt
  player.session.resize(each((79, 24), (80, 23)))
  expect player.screen().contains("at least 80 by 24")  // A resize is drawn at once.
  player.wait(20)
  player.session.resize((120, 40))
  player.wait(20)
  expect player.screen().contains("Waiting for you") and player.job().tilt == tilt
}

test "a screen of any size can be drawn" (columns: u8, rows: u8) {
  var player = Player.new()
  player.session.resize((Int(columns), Int(rows)))
  expect player.screen().contains("(o.o)") == (columns >= 80 and rows >= 24)
}

test "a tick is a twentieth of a second, however many keys are pressed" {
  var player = Player.new()
  player.press(" ")
  for step in 0..100 {
    player.stall(10ms)
    player.press(if step / 5 % 2 == 0 { left } else { right })
  }

  expect player.job().carpenter.streak == 20
}

test "the line under the room gives the job's hint, until the screws are in" {
  var player = Player.new()
  expect player.screen().lines()[22].trim() == plans.all[0].hint
  player.hover(300, 45)
  expect not player.screen().contains("Waiting for you")
  while not player.job().is_fixed() { player.hover(0, 1) }
  expect player.screen().lines()[22].trim() == "The screws are in. Enter skips to the score."
}

const menu_picture: [u8] = embed "screens/menu.txt"
const waiting_picture: [u8] = embed "screens/waiting.txt"
const score_picture: [u8] = embed "screens/score.txt"

// Nothing moves in these pictures, so a change to the physics leaves them as they are.
test "the menu, a job that's waiting and a score are laid out as pictured" {
  var player = Player.at_menu()
  expect player.screen().lines() == menu_picture.utf8_lossy().lines()
  for key in [down, down, "\r"] { player.press(key) }
  expect player.screen().lines() == waiting_picture.utf8_lossy().lines()
  player.press(" ")
  player.wait(70)
  expect player.screen().lines() == score_picture.utf8_lossy().lines()
}

test "two marbles that stop in one column of the shelf are seen in play, paused and at the score" {
  var player = Player.at_job(4)
  player.tap(left, times: 5, period: 2)
  player.wait(175)
  player.press("p")
  expect player.screen().contains("Waiting for you") and player.shelf() == "◉ -13, ○ -12, ○ -9"
  player.press("p")
  while player.job().final_score() is none {
    player.wait(1)
    expect player.shelf() == "◉ -13, ○ -12, ○ -9"
  }

  expect player.wait_for_score() == 216
}

test "a marble that shares the shelf's last column is drawn further in" {
  var player = Player.at_job(6)
  player.tap(right, times: 7, period: 5)
  expect player.wait_for_score() == 308
  expect player.shelf() == "◉ 17, ○ 18" and player.floor() == "● 27"
}

test "a spilled marble isn't drawn in a column where another has stopped" {
  var player = Player.at_job(3)
  player.tap(right, times: 9, period: 1)
  expect player.wait_for_score() == 8
  expect player.floor() == "○ 25, ● 26, ● 27"
}

test "a spilled marble isn't drawn on a cup's name" {
  var player = Player.at_job(2)
  while not player.job().is_fixed() { player.tap(right, times: 1, period: 2) }
  expect player.wait_for_score() == 388
  expect player.floor() == "◉ 32, ● 33"
}

test "of two columns that are equally near, a marble is drawn in the one nearer the middle" {
  var player = Player.at_job(1)
  player.tap(left, times: 7, period: 1)
  expect player.wait_for_score() == 8
  expect player.floor() == "○ -23, ○ -22"
}

test "each ▾ has the color of its own kind's marbles and cup, and not the other's" {
  var player = Player.at_job(2)
  player.tap(right, times: 30, period: 2)
  frame = player.frame()
  (screen, runs) = (frame.text(), frame.runs())
  expect columns_with(screen.lines()[18], "▾").map(at => at - 40) == [26, 28, 30, 31]

  aims = colors_of(runs[18])
  expect aims[40 + 26] != aims[40 + 28]
  for (symbol, name, columns) in [("◉", "clay", [26, 30]), ("●", "steel", [28, 31])] {
    cup = runs[20].first_where(run => run.text.contains(name)) else panic("there's no cup")
    marbles = runs[8..].flat_map(row => row.filter(run => run.text.contains(symbol)))
    expect marbles.sum(run => run.text.count(symbol)) == 2
    expect marbles.all(run => run.style.color == cup.style.color)
    expect columns.all(column => aims[40 + column] == cup.style.color)
  }
}

type Phase = playing | paused | scored

fn screen_at(phase: Phase, plan: Plan, tilt: Tilt) -> Text {
  var current = Job.new(plan)
  if phase == :scored {
    play_out(edit current, [], _ => {})
  }

  // Every marble holds on a slope of a degree, as it has to for a score.
  var player = Player.posed(:own, tilted(current, if phase == :scored { tilt / 15 } else { tilt }))
  if phase != :playing { player.press("p") }
  player.screen()
}

// This goes by the whole screen, so it also catches a message that's drawn over a marble.
test "every marble at rest is seen, on the wood or on the open floor" (
  number: JobNumber,
  middle: Column,
  pile: Pile,
  tilt: Tilt,
  phase: Phase,
) {
  plan = plans.all[number]
  bare_screen = screen_at(phase, Plan { ..plan, marbles: [] }, tilt)
  bare = bare_screen.lines().map(row => row.pad_end(80).char_list())
  marbles = pile_at(middle, pile, plan.room)
  screen = screen_at(phase, Plan { ..plan, marbles }, tilt)
  rows = screen.lines()
  expect screen.contains("Waiting for you") == (phase == :paused)
  expect screen.contains("Score") == (phase == :scored)
  for kind, symbol in ["●", "○", "◉"] {
    alike = marbles.filter(one => Int(one.kind) == kind)
    expect rows[8..15].join("").count(symbol) == alike.count(one => one.place is :rolling(_, _))
    expect rows[20].count(symbol) == alike.count(one => one.place is :spilled(_))
  }

  for row in 8..15 {
    for at in columns_with(rows[row], "●○◉") {
      expect "█▇▆▅▄▃▂▁+".char_list().has(bare[row + 1][at])
    }
  }

  for at in columns_with(rows[20], "●○◉") {
    expect (at - 40).abs() <= room_reach
    expect plan.room.cups.all(cup => (at - 40 - cup.column).abs() > cup.reach)
  }
}

test "a game is saved by the time its score shows, without its pauses, and is there next time" {
  var player = Player.new()
  player.tap(right, times: 5, period: 1)
  player.press("p")
  player.wait(30)
  expect Fs.files.is_empty() and player.dash(right, 5) == 408
  expect Fs.files["book"] == file_of([first_job_408]) and not player.screen().contains("Not saved")

  var back = Player.at_menu()
  expect back.best(1) == "★ ★ ☆ 408" and back.screen().contains("Total 408")
}

test "a game is saved when Enter skips to its score, and just once" {
  var player = Player.new()
  player.lie_until_screws()
  expect Fs.files.is_empty()
  player.press("\r")
  expect book_file.load("book").best(0).points == player.job().final_score()?.points()
  Fs.files.clear()
  player.wait(20)
  expect Fs.files.is_empty()
}

test "the book keeps the games with the most points and the most stars, and the earlier of a tie" {
  var player = Player.at_job(2)
  expect player.hold_down(left) == 410
  player.press("r")
  expect player.dash(left, 10) == 508
  expect Fs.files["book"] == file_of([second_job_508, second_job_410])
  player.press("m")
  expect player.best(2) == "★ ☆ ☆ 508"
  player.press("b")
  expect player.wait_for_score() == 508

  player.press("m\r")
  expect player.dash(right, 20) == 612 and Fs.files["book"] == file_of([second_job_612])
  player.press("r")
  expect player.dash(left, 15) == 612 and Fs.files["book"] == file_of([second_job_612])
  player.press("v")
  expect player.ticks_to_screws() == 271 and player.job().strokes[0] == :left
}

test "two windows keep each other's records" {
  var first = Player.at_job(3), second = Player.at_job(1)
  expect first.hold_down(right) == 608 and second.dash(right, 10) == 408
  expect Fs.files["book"] == file_of([first_job_408, third_job_608])
  second.press("m")
  expect second.best(3) == "★ ★ ☆ 608" and second.screen().contains("Total 1016")
}

test "after a save fails, the score and the menu say so until a later one works" {
  var player = Player.new()
  Fs.files["book"] = file_of(["oops"])
  expect player.dash(right, 10) == 408 and player.screen().contains("Not saved")
  player.press("m")
  expect player.best(1) == "★ ★ ☆ 408" and player.screen().contains("Not saved")
  expect Fs.files["book"] == file_of(["oops"])

  Fs.files.clear()
  player.press(down + down + "\r")
  expect player.hold_down(right) == 608 and not player.screen().contains("Not saved")
  player.press("m")
  expect not player.screen().contains("Not saved")
  expect Fs.files["book"] == file_of([first_job_408, third_job_608])
}

test "b replays the selected job's game if it has one, and that doesn't count" {
  Fs.files["book"] = file_of([first_job_408])
  var player = Player.at_menu()
  player.press(down)
  menu_screen = player.screen()
  player.press("b")
  player.wait(5)
  expect player.screen() == menu_screen

  Fs.files.clear()  // A save would bring it back.
  player.press(up + each("b", "B"))
  expect player.mark() == "Replay" and not player.screen().contains("Waiting for you")
  expect player.ticks_to_screws() == 258 and player.wait_for_score() == 408
  expect player.screen().contains("Doesn't count") and Fs.files.is_empty()
}

type ShortBursts = Bursts where it.size <= 4

test "a replay shows what was played, at once or next time, whatever the pauses" (
  number: JobNumber,
  bursts: ShortBursts,
  is_next_time: Bool,
) {
  set_time_limit(120s)
  var player = Player.at_job(number + 1), pictures = List<Text>()
  for (stroke, ticks) in bursts {
    player.press(left + "p")  // The pause drops this stroke.
    player.wait(2)
    player.press("p")
    for _ in 0..ticks {
      if stroke is some(side) {
        player.press(if side == :left { "da" } else { "ad" })
      }

      player.wait(1)
      pictures.push(player.picture())
    }
  }

  if bursts.is_empty() { player.press("p") }
  while player.job().final_score() is none {
    player.wait(1)
    pictures.push(player.picture())
  }

  if is_next_time { player = Player.at_menu() }
  player.press(if is_next_time { down.repeat(number) + "b" } else { "v" })
  for at, picture in pictures {
    if at % 37 == 5 {
      player.press("p")
      player.wait(2)
      player.press("p")
    }

    player.wait(1)
    expect player.picture() == picture
  }
}

test "each watched stroke has its own arrow, for eight ticks" {
  var player = Player.new()
  player.tap(right, times: 1, period: 1)
  player.tap(left, times: 1, period: 1)
  expect player.mark() == ""
  _ = player.wait_for_score()
  player.press("v")
  for ticks in 1..=12 {
    player.wait(1)
    arrows = [if 2 <= ticks <= 9 { "←" } else { "" }, if ticks <= 8 { "→" } else { "" }]
    expect player.mark().replace(" ", "") == arrows.join("Replay")
  }
}

test "the last arrows go away after the screws" {
  var player = Player.watching(first_job_510)
  expect player.ticks_to_screws() == 278 and player.mark().count("→") == 8
  player.wait(8)
  expect player.mark() == "Replay"
}

test "v does nothing before the score" {
  var player = Player.new()
  player.hover(300, 45)
  if each(true, false) {
    while not player.job().is_fixed() { player.hover(0, 1) }
  }

  before = player.screen()
  player.press("v")
  expect player.screen() == before
}

test "r starts a replay again at once, from its middle or its score" {
  var player = Player.watching(first_job_408)
  fresh = player.screen()
  player.wait(each(20, 300))
  player.press("r")
  expect player.screen() == fresh and player.ticks_to_screws() == 258
}

test "a paused replay or lesson says how to watch on, and doesn't ask for a stroke" {
  Fs.files["book"] = file_of([first_job_408])
  var player = Player.at_menu()
  player.press(each("b", "l"))
  player.wait(5)
  player.press("p")
  expect player.screen().contains(watch_on) and not player.screen().contains(waiting)
  player.press("p")
  expect not player.screen().contains(watch_on)
}

test "a small terminal pauses a replay, and m leaves it" {
  var player = Player.watching(first_job_408)
  player.wait(5)
  player.session.resize((79, 24))
  expect player.screen().contains("at least 80 by 24")
  player.wait(20)
  player.session.resize((80, 24))
  player.wait(20)
  expect player.screen().contains(watch_on)
  player.press("p")
  expect player.ticks_to_screws() == 253
  player.press("m\r")
  expect player.screen() == Player.new().screen()
}

test "Enter skips to a replay's score once the screws are in, and then starts my own game" {
  var player = Player.new()
  fresh = player.screen()
  player.lie_until_screws()
  points = player.wait_for_score()
  player.press("v\r")
  expect player.ticks_to_screws() > 45 and not player.screen().contains("Score")
  player.press("\r")
  expect player.screen().contains("Doesn't count")
    and player.job().final_score()?.points() == points
  player.press("\r")
  expect player.screen() == fresh
}

test "each lesson ends with three stars, which don't count" {
  var player = Player.at_menu()
  for number in 1..=6 {
    player.press("l")
    expect player.mark() == "Lesson" and player.screen().contains("Job {number} of 6")
    _ = player.ticks_to_screws()
    player.press(left)
    _ = player.wait_for_score()
    player.tap(left, times: 1, period: 8)
    expect player.mark() == "Lesson" and player.screen().count("★") == 3
    expect player.screen().contains("Doesn't count")
    player.press("m" + down)
  }

  expect player.screen().contains("Total 0") and Fs.files.is_empty()
}

test "at a lesson's score, r shows the lesson again and v shows it as a replay" {
  (key, expected) = each(("r", "Lesson"), ("v", "Replay"))
  var player = Player.at_menu()
  player.press("l")
  ticks = player.ticks_to_screws()
  _ = player.wait_for_score()
  player.press(key)
  expect player.mark() == expected and player.ticks_to_screws() == ticks
}

test "r goes back to just before I took over, and practice never counts" {
  var watcher = Player.watching(first_job_408), player = Player.practiced()
  watcher.wait(10)
  watcher.press("p")
  for _ in 0..2 {
    player.press("r")
    player.wait(5)
    expect player.picture() == watcher.picture().replace(watch_on, waiting)
    expect is_same(player.job(), watcher.job())
    expect player.mark() == "Practice" and player.screen().contains("Waiting for you")
    player.tap(left, times: 3, period: 4)
  }

  player.press(left + "rp")
  expect player.wait_for_score() == 408 and player.screen().contains("Doesn't count")
  player.press("m")
  expect player.best(1) == "★ ★ ☆ 408" and Fs.files["book"] == file_of([first_job_408])
}

test "Enter at a practice's score starts the job afresh, and that game counts" {
  var player = Player.practiced()
  if each(true, false) {
    player.press("rp")
    expect player.wait_for_score() == 408
  }

  player.press("\r")
  expect player.screen() == Player.new().screen()
  expect player.hold_down(right) == 510 and not player.screen().contains("Doesn't count")
  player.press("m")
  expect player.best(1) == "★ ★ ★ 510" and Fs.files["book"] == file_of([first_job_510])
}

test "v replays a practice from the job's first tick, and that doesn't count either" {
  var player = Player.practiced()
  player.press("v")
  expect player.mark() == "Replay" and player.ticks_to_screws() == 278
  expect player.wait_for_score() == 510 and Fs.files["book"] == file_of([first_job_408])
}

test "the key that takes over is the next stroke, and the rest of the recording is dropped" {
  watched = each(0, 4, 277)
  var player = Player.watching(first_job_510), expected = Job.new(plans.all[0])
  Fs.files.clear()  // A save would bring it back.
  player.wait(watched)
  _ = player.dash(left, 1)

  for _ in 0..watched { expected.tick(:right) }
  expected.tick(:left)
  while expected.final_score() is none { expected.tick(none) }
  expect is_same(player.job(), expected) and player.mark() == "Practice" and Fs.files.is_empty()
}

test "after the screws, a swimming key only ends a replay's pause" {
  var player = Player.at_menu()
  player.press(down + "l")
  _ = player.ticks_to_screws()
  player.press("p")
  expect player.screen().contains(watch_on)
  player.press(left)
  expect player.mark().contains("Lesson") and not player.screen().contains(watch_on)
}

test "watching and practice list their own keys" {
  var player = Player.at_menu()
  player.press(down + "l")
  expect player.keys() == "← → take over   p pause   r restart   m menu   q quit"
  _ = player.ticks_to_screws()
  expect player.keys() == "p pause   r restart   m menu   q quit"
  player.press("\r")
  expect player.keys() == "Enter play it   v replay   r restart   m menu   q quit"
  player.press("ra")
  expect player.keys() == "← → swim   p pause   u undo   r rewind   m menu   q quit"
  _ = player.wait_for_score()
  expect player.keys() == "Enter play it   v replay   r rewind   m menu   q quit"
}

test "a score that doesn't count still warns of a failed save, and doesn't try it again" {
  var player = Player.new()
  Fs.files["book"] = file_of(["oops"])
  expect player.dash(right, 10) == 408
  Fs.files.clear()
  player.press(each("v", "vd"))
  _ = player.wait_for_score()
  expect player.screen().contains("Doesn't count") and player.screen().contains("Not saved")
  expect Fs.files.is_empty()
}

test "u takes back 40 ticks and their surprise, and the game is saved and replayed without them" {
  var player = Player.new()
  player.tap(right, times: 10, period: 1)
  after_ten = player.screen_if_paused()
  player.tap(left, times: 40, period: 1)
  expect player.screen().contains("Caution 3") and player.screen().contains(" 0/90 ")

  player.press(each("u", "U", left + "u", "pu"))
  player.wait(5)
  expect player.screen() == after_ten
  for words in [waiting, "Caution 2", " 0/80 ", "slope  0.0°"] { expect after_ten.contains(words) }

  player.press("p")
  expect player.ticks_to_screws() == 248 and player.wait_for_score() == 408
  expect player.screen().count("★") == 2 and Fs.files["book"] == file_of([first_job_408])
  player.press("v")
  for _ in 0..258 {
    player.wait(1)
    expect player.mark().starts_with("Replay")  // A stroke to the left would be before that.
  }
}

test "u goes back no further than the start" {
  var player = Player.new()
  fresh = player.screen()
  player.tap(left, times: 25, period: 1)
  player.press("p")
  for _ in 0..2 {
    player.tap("u", times: 1, period: 5)
    expect player.screen() == fresh
  }

  expect player.hold_down(right) == 510 and player.screen().count("★") == 3
  expect Fs.files["book"] == file_of([first_job_510])
}

test "each u goes back from where the job stands, and takes the count back with it" {
  var player = Player.at_job(6)
  player.tap("p", times: 1, period: 85)
  expect player.screen().contains(" 85/90 ")
  for count in [" 45/90 ", " 5/90 "] {
    player.press("u")
    expect player.screen().contains(count)
  }

  player.press("p")
  expect player.ticks_to_screws() == 85 and Fs.files["book"] == file_of([sixth_job_idle])
}

test "in practice, u goes back no further than r does, and it's still practice" {
  var player = Player.watching(first_job_408)
  player.wait(10)
  player.press("p")
  after_ten = player.picture().replace(watch_on, waiting)
  player.tap(left, times: 20, period: each(1, 0))
  for _ in 0..2 {
    player.tap("u", times: 1, period: 5)
    expect player.picture() == after_ten and player.mark() == "Practice"
  }

  expect player.hold_down(right) == 510 and player.screen().contains("Doesn't count")
  expect Fs.files["book"] == file_of([first_job_408])
}

test "u does nothing while I'm watching, paused or not" {
  var player = Player.at_menu()
  player.tap("l", times: 1, period: 20)
  player.tap("u", times: 1, period: 10)
  expect player.job().ticks == 30 and player.mark().contains("Lesson")
  player.press("p")
  paused = player.screen()
  player.tap("u", times: 1, period: 5)
  expect player.screen() == paused and paused.contains(watch_on)
  player.press("p")
  _ = player.wait_for_score()
  expect player.screen().count("★") == 3
}

test "u does nothing at a score, and isn't listed there" {
  var player = if each(true, false) { Player.new() } else { Player.practiced() }
  _ = player.hold_down(right)
  (screen, scored) = (player.screen(), player.job())
  player.press("u")
  expect player.screen() == screen and is_same(player.job(), scored) and player.app.is_running
  expect not screen.contains("u undo")
}

test "u takes back 40 ticks an hour into a game" {
  var player = Player.new()
  for ticks in 0..72_000 {  // It would take too long to draw all of these.
    if ticks % 40 < 10 { player.app.swim(:right) }
    player.app.tick()
  }

  expect player.screen().contains("slope  5.8°")
  player.press("u")
  expect player.job().ticks == 71_960 and player.screen().contains("slope  5.6°")
  expect player.dash(right, 10) == 400 and player.screen().count("★") == 2
  expect player.job().strokes.size == 72_226
}

test "u takes no marble out of its cup, and waits even if it can't go back at all" {
  var player = Player.new()
  for potted in 1..=2 {
    while potted_in(player.job()) < potted { player.tap(right, times: 1, period: 1) }
    just_potted = player.screen_if_paused()
    for ticks in [0, 1, 3] {
      player.tap(left, times: ticks, period: 1)
      player.tap("u", times: 2, period: 5)
      expect player.screen() == just_potted
    }
  }
}

test "u brings back a marble that has been spilled" {
  var player = Player.new()
  while not player.job().marbles.any(one => one.place is :spilled(_)) {
    player.tap(left, times: 1, period: 1)
  }

  expect player.floor() != ""
  player.press("u")
  expect player.floor() == "" and player.shelf().count("○") == 2
}

test "while marbles roll on after the screws, u goes back only to the tick that drove them" {
  var player = Player.new()
  player.lie_until_screws()
  just_fixed = player.screen_if_paused()
  player.wait(each(0, 1, 3))
  player.tap("u", times: 2, period: 5)
  expect player.screen() == just_fixed and just_fixed.contains("The screws are in")
  player.press("\r")
  expect book_file.load("book").best(0).points == player.job().final_score()?.points()
}

test "m, Esc and r after the screws, paused or not, save the game and show no score" {
  key = each("m", escape, "r")
  var player = Player.in_fifth_job(ticks: 100)
  if each(false, true) { player.press("p") }
  player.press(key)
  expect Fs.files.get("book") == file_of([fifth_job_222])
  if key == "r" {
    expect player.screen() == Player.at_job(5).screen()
    player.press("m")
  }

  expect player.best(5) == "☆ ☆ ☆ 222" and not player.screen().contains("Not saved")
}

test "a game that's left before its screws isn't kept" {
  var player = Player.in_fifth_job(ticks: 88)
  player.press(each("m", "rm"))
  expect player.best(5) == "☆ ☆ ☆ 0" and Fs.files.is_empty()
}

test "a game that's left after its screws says so if it isn't saved" {
  var player = Player.in_fifth_job(ticks: 100)
  Fs.files["book"] = file_of(["oops"])
  if each(true, false) {
    player.press("r")
    expect player.screen().contains("Not saved") and player.job().ticks == 0
  }

  player.press("m")
  expect player.best(5) == "☆ ☆ ☆ 222" and player.screen().contains("Not saved")
}

test "a practice that's left after its screws still doesn't count" {
  honest = file_of([idle_line(5, 70)])
  Fs.files["book"] = honest
  var player = Player.at_menu()
  player.tap(down.repeat(4) + "b", times: 1, period: 10)
  player.press("p")
  player.tap(right, times: 2, period: 1)
  expect player.ticks_to_screws() == 87
  player.wait(11)
  key = each("m", "rm", "\r")
  player.press(key)
  if key == "\r" { expect player.wait_for_score() == 422 }
  player.press("m")
  expect player.best(5) == "☆ ☆ ☆ 0" and Fs.files["book"] == honest
}

test "a job whose tick comes late waits for me, and is then the same game" {
  var player = Player.at_job(6)
  player.tap("p", times: 1, period: 20)
  player.stall(10s)
  player.wait(200)
  expect player.screen().contains(waiting) and player.screen().contains(" 20/90 ")
  expect Fs.files.is_empty()
  player.press("p")
  expect player.ticks_to_screws() == 70 and Fs.files["book"] == file_of([sixth_job_idle])
}

test "a tick that's a quarter of a second late still comes, and a later one doesn't" {
  (lateness, ticks) = each((250ms, 21), (251ms, 20))
  var player = Player.at_menu()
  player.tap(each(Playing.all).keys, times: 1, period: 20)
  player.stall(tick + lateness)
  _ = player.screen()
  expect player.job().ticks == ticks and player.app.is_running == (ticks == 21)
}

type Idling = pause | undo | menu | score

test "time in a pause, after u, in the menu or at a score isn't lateness" {
  (idling, resuming_key) =
    each((Idling.pause, "p"), (Idling.undo, "p"), (Idling.menu, "l"), (Idling.score, "v"))
  var player = Player.at_job(6)
  player.tap("p", times: 1, period: 20)
  match idling {
    :pause => player.tap("p", times: 1, period: 1)
    :undo => player.press("u")
    :menu => player.press("m")
    :score => player.wait(70)
  }

  player.stall(10s)
  player.press(resuming_key)
  player.wait(400)
  expect player.screen().contains("Score")
}

test "a key that's typed during a stall acts on the paused job" {
  (key, stroke) = each((right, Side.right), (left, Side.left))
  var player = Player.at_job(6)
  player.tap("p", times: 1, period: 20)
  player.stall(10s)
  player.tap(key, times: 1, period: 1)
  expect player.app.is_running and player.job().strokes[20..] == [stroke]
}

type Milliseconds = Int where 0 <= it <= 400
type StallKey = nothing | pause | swim | undo
type Stalls = List<(Milliseconds, StallKey)> where it.size <= 30
type Start = own | lesson | practice | after_screws

test "whatever the delays and the keys, a job pauses exactly when its next tick is too late" (
  start: Start,
  stalls: Stalls,
) {
  var player = if start == :after_screws { Player.in_fifth_job(90) } else { Player.at_menu() }
  if Playing.from_name(start.name) is some(how) { player.press(how.keys) }

  // The model is whether the job is running, and the time since it last ticked or began to run.
  var is_running = true, since = 0
  for (delay, key) in stalls {
    ticks = player.job().ticks
    player.stall(Duration.from_ms(delay))
    _ = player.screen()
    since += delay
    if since > 50 + 250 { is_running = false }
    if not is_running { expect player.job().ticks == ticks }
    if is_running and since >= 50 { expect player.job().ticks == ticks + 1 }
    if player.job().ticks > ticks or not is_running { since = 0 }
    expect player.app.is_running == is_running

    is_watching = player.app.mode is :watching(_, _)
    player.press(["", "p", "d", "u"][Int(key)])
    is_running = match key {
      :nothing => is_running
      :pause => not is_running
      :swim => true
      :undo => is_running and is_watching
    }

    if not is_running { since = 0 }
  }
}

test "a lesson's pause doesn't hide a falling marble" {
  var player = Player.in_lesson(3, ticks: 120)
  expect player.marbles_seen() == 3 and player.air() == "○ 10"
  expect player.screen().contains(watch_on) and player.mark().contains("Lesson")
}

test "my own game's pause doesn't hide a falling marble, or the hint" {
  var player = Player.at_job(3)
  for stroke in lessons.of(2).strokes[..120] {
    if stroke is some(side) {
      player.press(if side == :left { left } else { right })
    }

    player.wait(1)
  }

  player.press("p")
  expect player.marbles_seen() == 3 and player.air() == "○ 10"
  expect player.screen().contains(waiting) and player.screen().contains(plans.all[2].hint)
}

type Ticks = Int where 0 <= it <= 100

test "wherever the marbles are, a pause hides none of them, no ▾ and none of the words" (
  number: JobNumber,
  scatter: Scatter,
  tilt: Tilt,
  ticks: Ticks,
  how: Playing,
) {
  var current = Job.new(plans.all[number])
  for _ in 0..ticks { current.tick(none) }
  current = tilted(with_marbles(current, scattered(scatter)), tilt)
  if current.final_score() is not none { return }

  var player = Player.posed(how, current)
  running = player.frame()
  player.press("p")
  paused = player.frame()
  expect sights_in(paused) == sights_in(running)

  (before, after) = (running.text(), paused.text())
  expect after.contains(if how == :lesson { watch_on } else { waiting })
  for row in [mark_row, hint_row, keys_row] { expect after.lines()[row] == before.lines()[row] }
}

test "steel and glass that are bound for one column each have a ▾ there" {
  var player = Player.at_job(4)
  player.tap(left, times: 4, period: 1)
  player.wait(101)
  expect aims_in(player.frame()) == [("steel", -23, 0), ("glass", -23, 1)]
  expect player.wait_for_score() == 228
}

test "a pause shows every kind's ▾, every marble and its whole message" {
  var player = Player.in_lesson(6, ticks: 84)
  expect aims_in(player.frame())
    == [("steel", -28, 0), ("glass", -23, 0), ("clay", -9, 0), ("steel", -8, 0), ("clay", -8, 1)]
  expect player.marbles_seen() == 5 and player.air().contains("● -7")
  expect player.screen().contains(watch_on)
}

// A slow model: the column in which a loose marble lands, or none if it stays on the shelf.
fn model_landing(one: Marble, current: Job) -> Int? {
  if one.place is :potted(_, _) | :spilled(_) { return none }
  var later = one
  while later.after(current.tilt, current.plan.room) != later {
    later = later.after(current.tilt, current.plan.room)
  }

  if later.place is :potted(x, _) | :spilled(x) { column_of(x) } else { none }
}

type Kinds = List<Kind> where it.size <= 3

test "in play and in a pause, each kind has a ▾ wherever it will land, unless a marble is in front" (
  number: JobNumber,
  scatter: Scatter,
  twins: Kinds,
  tilt: Tilt,
  is_paused: Bool,
) {
  // Marbles seldom share a column by chance, so some of them have twins of other kinds.
  var marbles = scattered(scatter)
  for one in scattered(scatter).first_items(3) {
    marbles += twins.map(kind => Marble { ..one, kind })
  }

  current = tilted(with_marbles(Job.new(plans.all[number]), marbles), tilt)
  var player = Player.posed(:own, current)
  if is_paused { player.press("p") }

  frame = player.frame()
  screen = frame.text()
  landings = marbles.map(one => (one.kind, model_landing(one, current)))
  var expected = List<(Str, Int, Int)>()
  for column in -room_reach..=room_reach {
    bound = [Kind.steel, :glass, :clay].filter(kind => landings.has((kind, column)))
    for height, kind in bound {
      is_behind_marble = columns_with(screen.lines()[18 - height], "●○◉").has(column + 40)
      if not is_behind_marble { expected.push((kind.name, column, height)) }
    }
  }

  expect aims_in(frame) == expected
}
