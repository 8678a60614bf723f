// What the keys do in the menu and in my own game.
import system { FakeDisk, FakeLog }
import ./player { Player, down, escape, left, right, up }

with Fs, Disk, FileInfo, FileControl = FakeDisk.new(), Log = FakeLog.new()

test "the menu wraps around, and opens the job that's chosen" {
  var player = Player.at_menu()
  player.press(up + up + down)
  expect player.screen().contains("▸ 6. The Guild's mantelpiece")
  player.press("\r")
  expect player.screen().contains("Job 6 of 6") and player.screen().contains(" 0/90 ")
}

test "every key for the menu moves the pointer its own way" {
  (key, line) = each((up, "6"), ("w", "6"), ("W", "6"), (down, "2"), ("s", "2"), ("S", "2"))
  var player = Player.at_menu()
  player.press(key)
  expect player.screen().contains("▸ {line}. ") and player.screen().count("▸") == 1
}

test "the arrows and the letters swim" {
  (key, face) = each((left, "(<< )"), ("a", "(<< )"), (right, "( >>)"), ("D", "( >>)"))
  var player = Player.new()
  expect player.screen().contains("(o.o)")
  player.press(key)
  player.wait(1)
  expect player.screen().contains(face)
}

test "a burst of keys is one stroke" {
  var once = Player.new(), burst = Player.new()
  once.press(right)
  burst.press(right.repeat(9))
  once.wait(5)
  burst.wait(5)
  expect once.screen() == burst.screen()
}

test "the job waits for the first stroke" {
  var player = Player.new()
  player.wait(100)
  expect player.screen().contains(" 0/60 centered ticks")
}

test "a pause stops time, and either a stroke or the same key ends it" {
  var player = Player.new()
  player.hover(300, 40)
  player.press("p")
  paused = player.screen()
  player.wait(50)
  expect player.screen() == paused and paused.contains("Waiting for you")
  tilt = player.job().tilt
  player.press(each("p", " ", right))
  player.wait(1)
  expect player.job().tilt > tilt
}

test "r starts the job again" {
  var player = Player.new()
  fresh = player.screen()
  player.hover(300, 55)
  player.press("r")
  player.wait(5)
  expect player.screen() == fresh
}

test "Enter skips to the score that waiting gives, but only after the screws" {
  var skipper = Player.new(), waiter = Player.new()
  skipper.hover(300, 45)
  waiter.hover(300, 45)
  skipper.press("\r")
  expect skipper.screen() == waiter.screen()
  while not skipper.job().is_fixed() { skipper.hover(0, 1) }
  expect not skipper.screen().contains("Score")
  skipper.press("\r")
  waiter.hover(0, 400)
  expect skipper.screen().contains("★ 2 of 2 potted                    200")
  expect skipper.job().final_score() == waiter.job().final_score()
}

test "Enter goes from a score to the next job, and from the last one to the menu" {
  var player = Player.new()
  for number in 1..=6 {
    expect player.screen().contains("Job {number} of 6")
    player.press(" ")
    player.wait(90)
    player.press("\r")
  }

  expect player.screen().contains("Total 0")
}

test "m and Esc go back to the menu, from a job or from its score" {
  var player = Player.at_menu()
  menu_screen = player.screen()
  player.press("\r")
  player.press(" ")
  player.wait(each(5, 60))
  player.press(each("m", "M", escape))
  expect player.screen() == menu_screen
}

test "q quits from the menu and from a job, and no other key does" {
  var player = if each(true, false) { Player.at_menu() } else { Player.new() }
  for key in ["a", "d", "w", "s", "p", " ", "r", "u", "x", up, down, left, right] {
    player.press(key)
  }

  expect not player.session.has_quit()
  player.press(each("q", "Q"))
  expect player.session.has_quit()
}

test "a job's keys do nothing in the menu, and the menu's do nothing in a job" {
  var browser = Player.at_menu(), player = Player.new()
  (menu_screen, job_screen) = (browser.screen(), player.screen())
  for key in [escape, left, "d", "p", "r", "u"] { browser.press(key) }
  for key in [up, "w", "s", down, down] { player.press(key) }
  browser.wait(5)
  player.wait(5)
  expect browser.screen() == menu_screen and player.screen() == job_screen
}

type Choices = List<(u8, u8)> where it.size <= 30

test "any keys, at any pace, leave a screen that can be drawn" (choices: Choices) {
  var player = Player.at_menu()
  for (choice, pause) in choices {
    events = player.session.active_events()
    player.session.send_event(events[choice % events.size])
    player.wait(1 + pause % 8)
    expect player.screen().contains("q quit")
  }
}
