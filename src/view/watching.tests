// Replays and lessons, and taking them over as practice.
import system { FakeDisk, FakeLog }
import ../book { file_of }
import ../job { Job, is_same }
import ../known_games { first_job_408, first_job_510 }
import ../plans { JobNumber }
import ../playing { Bursts }
import ./player { Player, down, left, right, up, waiting, watch_on }

with Fs, Disk, FileInfo, FileControl = FakeDisk.new(), Log = FakeLog.new()

test "b replays the selected job's game if it has one, and that doesn't count" {
  Fs.files["book"] = file_of([first_job_408])
  var player = Player.at_menu()
  player.press(down)
  menu_screen = player.screen()
  player.press("b")
  player.wait(5)
  expect player.screen() == menu_screen

  Fs.files.clear()  // A save would bring it back.
  player.press(up + each("b", "B"))
  expect player.banner() == "Replay" and not player.screen().contains("Waiting for you")
  expect player.ticks_to_screws() == 258 and player.wait_for_score() == 408
  expect player.screen().contains("Doesn't count") and Fs.files.is_empty()
}

test "v does nothing before the score" {
  var player = Player.new()
  player.hover(300, 45)
  if each(true, false) {
    while not player.job().is_fixed() { player.hover(0, 1) }
  }

  before = player.screen()
  player.press("v")
  expect player.screen() == before
}

type ShortBursts = Bursts where it.size <= 4

test "a replay shows what was played, at once or next time, whatever the pauses" (
  number: JobNumber,
  bursts: ShortBursts,
  is_next_time: Bool,
) {
  set_time_limit(120s)
  var player = Player.at_job(number + 1), pictures = List<Text>()
  for (stroke, ticks) in bursts {
    player.press(left + "p")  // The pause drops this stroke.
    player.wait(2)
    player.press("p")
    for _ in 0..ticks {
      if stroke is some(side) {
        player.press(if side == :left { "da" } else { "ad" })
      }

      player.wait(1)
      pictures.push(player.picture())
    }
  }

  if bursts.is_empty() { player.press("p") }
  while player.job().final_score() is none {
    player.wait(1)
    pictures.push(player.picture())
  }

  if is_next_time { player = Player.at_menu() }
  player.press(if is_next_time { down.repeat(number) + "b" } else { "v" })
  for at, picture in pictures {
    if at % 37 == 5 {
      player.press("p")
      player.wait(2)
      player.press("p")
    }

    player.wait(1)
    expect player.picture() == picture
  }
}

test "each watched stroke has its own arrow, for eight ticks" {
  var player = Player.new()
  player.tap(right, times: 1, period: 1)
  player.tap(left, times: 1, period: 1)
  expect player.banner() == ""
  _ = player.wait_for_score()
  player.press("v")
  for ticks in 1..=12 {
    player.wait(1)
    arrows = [if 2 <= ticks <= 9 { "←" } else { "" }, if ticks <= 8 { "→" } else { "" }]
    expect player.banner().replace(" ", "") == arrows.join("Replay")
  }
}

test "the last arrows go away after the screws" {
  var player = Player.watching(first_job_510)
  expect player.ticks_to_screws() == 278 and player.banner().count("→") == 8
  player.wait(8)
  expect player.banner() == "Replay"
}

test "r starts a replay again at once, from its middle or its score" {
  var player = Player.watching(first_job_408)
  fresh = player.screen()
  player.wait(each(20, 300))
  player.press("r")
  expect player.screen() == fresh and player.ticks_to_screws() == 258
}

test "a paused replay or lesson says how to watch on, and doesn't ask for a stroke" {
  Fs.files["book"] = file_of([first_job_408])
  var player = Player.at_menu()
  player.press(each("b", "l"))
  player.wait(5)
  player.press("p")
  expect player.screen().contains(watch_on) and not player.screen().contains(waiting)
  player.press("p")
  expect not player.screen().contains(watch_on)
}

test "a small terminal pauses a replay, and m leaves it" {
  var player = Player.watching(first_job_408)
  player.wait(5)
  player.session.resize((79, 24))
  expect player.screen().contains("at least 80 by 24")
  player.wait(20)
  player.session.resize((80, 24))
  player.wait(20)
  expect player.screen().contains(watch_on)
  player.press("p")
  expect player.ticks_to_screws() == 253
  player.press("m\r")
  expect player.screen() == Player.new().screen()
}

test "Enter skips to a replay's score once the screws are in, and then starts my own game" {
  var player = Player.new()
  fresh = player.screen()
  player.lie_until_screws()
  points = player.wait_for_score()
  player.press("v\r")
  expect player.ticks_to_screws() > 45 and not player.screen().contains("Score")
  player.press("\r")
  expect player.screen().contains("Doesn't count")
    and player.job().final_score()?.points() == points
  player.press("\r")
  expect player.screen() == fresh
}

test "after the screws, a swimming key only ends a replay's pause" {
  var player = Player.at_menu()
  player.press(down + "l")
  _ = player.ticks_to_screws()
  player.press("p")
  expect player.screen().contains(watch_on)
  player.press(left)
  expect player.banner().contains("Lesson") and not player.screen().contains(watch_on)
}

test "each lesson ends with three stars, which don't count" {
  var player = Player.at_menu()
  for number in 1..=6 {
    player.press("l")
    expect player.banner() == "Lesson" and player.screen().contains("Job {number} of 6")
    _ = player.ticks_to_screws()
    player.press(left)
    _ = player.wait_for_score()
    player.tap(left, times: 1, period: 8)
    expect player.banner() == "Lesson" and player.screen().count("★") == 3
    expect player.screen().contains("Doesn't count")
    player.press("m" + down)
  }

  expect player.screen().contains("Total 0") and Fs.files.is_empty()
}

test "at a lesson's score, r shows the lesson again and v shows it as a replay" {
  (key, expected) = each(("r", "Lesson"), ("v", "Replay"))
  var player = Player.at_menu()
  player.press("l")
  ticks = player.ticks_to_screws()
  _ = player.wait_for_score()
  player.press(key)
  expect player.banner() == expected and player.ticks_to_screws() == ticks
}

test "the key that takes over is the next stroke, and the rest of the recording is dropped" {
  watched = each(0, 4, 277)
  var player = Player.watching(first_job_510), expected = Job.new(plans.all[0])
  Fs.files.clear()  // A save would bring it back.
  player.wait(watched)
  _ = player.dash(left, 1)

  for _ in 0..watched { expected.tick(:right) }
  expected.tick(:left)
  while expected.final_score() is none { expected.tick(none) }
  expect is_same(player.job(), expected) and player.banner() == "Practice" and Fs.files.is_empty()
}

test "r goes back to just before I took over, and practice never counts" {
  var watcher = Player.watching(first_job_408), player = Player.practiced()
  watcher.wait(10)
  watcher.press("p")
  for _ in 0..2 {
    player.press("r")
    player.wait(5)
    expect player.picture() == watcher.picture().replace(watch_on, waiting)
    expect is_same(player.job(), watcher.job())
    expect player.banner() == "Practice" and player.screen().contains("Waiting for you")
    player.tap(left, times: 3, period: 4)
  }

  player.press(left + "rp")
  expect player.wait_for_score() == 408 and player.screen().contains("Doesn't count")
  player.press("m")
  expect player.best(1) == "★ ★ ☆ 408" and Fs.files["book"] == file_of([first_job_408])
}

test "Enter at a practice's score starts the job afresh, and that game counts" {
  var player = Player.practiced()
  if each(true, false) {
    player.press("rp")
    expect player.wait_for_score() == 408
  }

  player.press("\r")
  expect player.screen() == Player.new().screen()
  expect player.hold_down(right) == 510 and not player.screen().contains("Doesn't count")
  player.press("m")
  expect player.best(1) == "★ ★ ★ 510" and Fs.files["book"] == file_of([first_job_510])
}

test "v replays a practice from the job's first tick, and that doesn't count either" {
  var player = Player.practiced()
  player.press("v")
  expect player.banner() == "Replay" and player.ticks_to_screws() == 278
  expect player.wait_for_score() == 510 and Fs.files["book"] == file_of([first_job_408])
}

test "watching and practice list their own keys" {
  var player = Player.at_menu()
  player.press(down + "l")
  expect player.keys() == "← → take over   p pause   r restart   m menu   q quit"
  _ = player.ticks_to_screws()
  expect player.keys() == "p pause   r restart   m menu   q quit"
  player.press("\r")
  expect player.keys() == "Enter play it   v replay   r restart   m menu   q quit"
  player.press("ra")
  expect player.keys() == "← → swim   p pause   u undo   r rewind   m menu   q quit"
  _ = player.wait_for_score()
  expect player.keys() == "Enter play it   v replay   r rewind   m menu   q quit"
}
