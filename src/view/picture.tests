// The screen's layout, and that every marble and ▾ is seen in it.
import system { FakeDisk, FakeLog }
import ../bubble { Tilt }
import ../job { Job, tilted, with_marbles }
import ../lessons
import ../marble { Kind, Marble, room_column, room_reach }
import ../plans { JobNumber, Plan }
import ../playing { Column, Pile, Scatter, colors_of, columns_with, pile_at, play_out, scattered }
import ./player {
  Player, Playing, aims_in, banner_row, down, hint_row, keys_row, left, right, sights_in, waiting,
  watch_on,
}

with Fs, Disk, FileInfo, FileControl = FakeDisk.new(), Log = FakeLog.new()

const menu_picture: [u8] = embed "screens/menu.txt"
const waiting_picture: [u8] = embed "screens/waiting.txt"
const score_picture: [u8] = embed "screens/score.txt"

// Nothing moves in these pictures, so a change to the physics leaves them as they are.
test "the menu, a job that's waiting and a score are laid out as pictured" {
  var player = Player.at_menu()
  expect player.screen().lines() == menu_picture.utf8_lossy().lines()
  for key in [down, down, "\r"] { player.press(key) }
  expect player.screen().lines() == waiting_picture.utf8_lossy().lines()
  player.press(" ")
  player.wait(70)
  expect player.screen().lines() == score_picture.utf8_lossy().lines()
}

test "the line under the room gives the job's hint, until the screws are in" {
  var player = Player.new()
  expect player.screen().lines()[22].trim() == plans.all[0].hint
  player.hover(300, 45)
  expect not player.screen().contains("Waiting for you")
  while not player.job().is_fixed() { player.hover(0, 1) }
  expect player.screen().lines()[22].trim() == "The screws are in. Enter skips to the score."
}

test "a larger terminal has the same screen in its middle, with blank cells all around" {
  var player = if each(true, false) { Player.at_menu() } else { Player.new() }
  var expected = List.filled(31, " ".repeat(101))
  for row, text in player.screen().lines() {
    expected[row + 3] = (" ".repeat(10) + text).pad_end(101)
  }

  player.session.resize((101, 31))
  rows = player.frame().runs().map(runs => runs.map(run => run.text).join("").pad_end(101))
  expect rows == expected
}

test "a screen of any size can be drawn" (columns: u8, rows: u8) {
  var player = Player.new()
  player.session.resize((Int(columns), Int(rows)))
  expect player.screen().contains("(o.o)") == (columns >= 80 and rows >= 24)
}

// Marbles at rest

test "two marbles that stop in one column of the shelf are seen in play, paused and at the score" {
  var player = Player.at_job(4)
  player.tap(left, times: 5, period: 2)
  player.wait(175)
  player.press("p")
  expect player.screen().contains("Waiting for you") and player.shelf() == "◉ -13, ○ -12, ○ -9"
  player.press("p")
  while player.job().final_score() is none {
    player.wait(1)
    expect player.shelf() == "◉ -13, ○ -12, ○ -9"
  }

  expect player.wait_for_score() == 216
}

test "a marble that shares the shelf's last column is drawn further in" {
  var player = Player.at_job(6)
  player.tap(right, times: 7, period: 5)
  expect player.wait_for_score() == 308
  expect player.shelf() == "◉ 17, ○ 18" and player.floor() == "● 27"
}

test "a spilled marble isn't drawn in a column where another has stopped" {
  var player = Player.at_job(3)
  player.tap(right, times: 9, period: 1)
  expect player.wait_for_score() == 8
  expect player.floor() == "○ 25, ● 26, ● 27"
}

test "a spilled marble isn't drawn on a cup's name" {
  var player = Player.at_job(2)
  while not player.job().is_fixed() { player.tap(right, times: 1, period: 2) }
  expect player.wait_for_score() == 388
  expect player.floor() == "◉ 32, ● 33"
}

test "of two columns that are equally near, a marble is drawn in the one nearer the middle" {
  var player = Player.at_job(1)
  player.tap(left, times: 7, period: 1)
  expect player.wait_for_score() == 8
  expect player.floor() == "○ -23, ○ -22"
}

type Phase = playing | paused | scored

fn screen_at(phase: Phase, plan: Plan, tilt: Tilt) -> Text {
  var current = Job.new(plan)
  if phase == :scored {
    play_out(edit current, [], _ => {})
  }

  // Every marble holds on a slope of a degree, as it has to for a score.
  var player = Player.posed(:own, tilted(current, if phase == :scored { tilt / 15 } else { tilt }))
  if phase != :playing { player.press("p") }
  player.screen()
}

// This goes by the whole screen, so it also catches a message that's drawn over a marble.
test "every marble at rest is seen, on the wood or on the open floor" (
  number: JobNumber,
  middle: Column,
  pile: Pile,
  tilt: Tilt,
  phase: Phase,
) {
  plan = plans.all[number]
  bare_screen = screen_at(phase, Plan { ..plan, marbles: [] }, tilt)
  bare = bare_screen.lines().map(row => row.pad_end(80).char_list())
  marbles = pile_at(middle, pile, plan.room)
  screen = screen_at(phase, Plan { ..plan, marbles }, tilt)
  rows = screen.lines()
  expect screen.contains("Waiting for you") == (phase == :paused)
  expect screen.contains("Score") == (phase == :scored)
  for kind, symbol in ["●", "○", "◉"] {
    alike = marbles.filter(one => Int(one.kind) == kind)
    expect rows[8..15].join("").count(symbol) == alike.count(one => one.place is :rolling(_, _))
    expect rows[20].count(symbol) == alike.count(one => one.place is :spilled(_))
  }

  for row in 8..15 {
    for at in columns_with(rows[row], "●○◉") {
      expect "█▇▆▅▄▃▂▁+".char_list().has(bare[row + 1][at])
    }
  }

  for at in columns_with(rows[20], "●○◉") {
    expect (at - 40).abs() <= room_reach
    expect plan.room.cups.all(cup => (at - 40 - cup.column).abs() > cup.reach)
  }
}

// Where marbles will land

test "each ▾ has the color of its own kind's marbles and cup, and not the other's" {
  var player = Player.at_job(2)
  player.tap(right, times: 30, period: 2)
  frame = player.frame()
  (screen, runs) = (frame.text(), frame.runs())
  expect columns_with(screen.lines()[18], "▾").map(at => at - 40) == [26, 28, 30, 31]

  aims = colors_of(runs[18])
  expect aims[40 + 26] != aims[40 + 28]
  for (symbol, name, columns) in [("◉", "clay", [26, 30]), ("●", "steel", [28, 31])] {
    cup = runs[20].first_where(run => run.text.contains(name)) else panic("there's no cup")
    marbles = runs[8..].flat_map(row => row.filter(run => run.text.contains(symbol)))
    expect marbles.sum(run => run.text.count(symbol)) == 2
    expect marbles.all(run => run.style.color == cup.style.color)
    expect columns.all(column => aims[40 + column] == cup.style.color)
  }
}

test "steel and glass that are bound for one column each have a ▾ there" {
  var player = Player.at_job(4)
  player.tap(left, times: 4, period: 1)
  player.wait(101)
  expect aims_in(player.frame()) == [("steel", -23, 0), ("glass", -23, 1)]
  expect player.wait_for_score() == 228
}

// A slow model: the column in which a loose marble lands, or none if it stays on the shelf.
fn model_landing(one: Marble, current: Job) -> Int? {
  if one.place is :potted(_, _) | :spilled(_) { return none }
  var later = one
  while later.after(current.tilt, current.plan.room) != later {
    later = later.after(current.tilt, current.plan.room)
  }

  if later.place is :potted(x, _) | :spilled(x) { room_column(x) } else { none }
}

type Kinds = List<Kind> where it.size <= 3

test "in play and in a pause, each kind has a ▾ wherever it will land, unless a marble is in front" (
  number: JobNumber,
  scatter: Scatter,
  twins: Kinds,
  tilt: Tilt,
  is_paused: Bool,
) {
  // Marbles seldom share a column by chance, so some of them have twins of other kinds.
  var marbles = scattered(scatter)
  for one in scattered(scatter).first_items(3) {
    marbles += twins.map(kind => Marble { ..one, kind })
  }

  current = tilted(with_marbles(Job.new(plans.all[number]), marbles), tilt)
  var player = Player.posed(:own, current)
  if is_paused { player.press("p") }

  frame = player.frame()
  screen = frame.text()
  landings = marbles.map(one => (one.kind, model_landing(one, current)))
  var expected = List<(Str, Int, Int)>()
  for column in -room_reach..=room_reach {
    bound = [Kind.steel, :glass, :clay].filter(kind => landings.has((kind, column)))
    for height, kind in bound {
      is_behind_marble = columns_with(screen.lines()[18 - height], "●○◉").has(column + 40)
      if not is_behind_marble { expected.push((kind.name, column, height)) }
    }
  }

  expect aims_in(frame) == expected
}

// What a pause leaves in sight

test "a lesson's pause doesn't hide a falling marble" {
  var player = Player.in_lesson(3, ticks: 120)
  expect player.marbles_seen() == 3 and player.air() == "○ 10"
  expect player.screen().contains(watch_on) and player.banner().contains("Lesson")
}

test "my own game's pause doesn't hide a falling marble, or the hint" {
  var player = Player.at_job(3)
  for stroke in lessons.of(2).strokes[..120] {
    if stroke is some(side) {
      player.press(if side == :left { left } else { right })
    }

    player.wait(1)
  }

  player.press("p")
  expect player.marbles_seen() == 3 and player.air() == "○ 10"
  expect player.screen().contains(waiting) and player.screen().contains(plans.all[2].hint)
}

test "a pause shows every kind's ▾, every marble and its whole message" {
  var player = Player.in_lesson(6, ticks: 84)
  expect aims_in(player.frame())
    == [("steel", -28, 0), ("glass", -23, 0), ("clay", -9, 0), ("steel", -8, 0), ("clay", -8, 1)]
  expect player.marbles_seen() == 5 and player.air().contains("● -7")
  expect player.screen().contains(watch_on)
}

type Ticks = Int where 0 <= it <= 100

test "wherever the marbles are, a pause hides none of them, no ▾ and none of the words" (
  number: JobNumber,
  scatter: Scatter,
  tilt: Tilt,
  ticks: Ticks,
  how: Playing,
) {
  var current = Job.new(plans.all[number])
  for _ in 0..ticks { current.tick(none) }
  current = tilted(with_marbles(current, scattered(scatter)), tilt)
  if current.final_score() is not none { return }

  var player = Player.posed(how, current)
  running = player.frame()
  player.press("p")
  paused = player.frame()
  expect sights_in(paused) == sights_in(running)

  (before, after) = (running.text(), paused.text())
  expect after.contains(if how == :lesson { watch_on } else { waiting })
  for row in [banner_row, hint_row, keys_row] { expect after.lines()[row] == before.lines()[row] }
}
