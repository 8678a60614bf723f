// My own game as the screen tells it, from the first stroke to the best score in the menu.
import system { FakeDisk, FakeLog }
import ../playing { bubble_column }
import ./player { Player, down, left, right, up }

with Fs, Disk, FileInfo, FileControl = FakeDisk.new(), Log = FakeLog.new()

test "the first game in README.md goes as it says" {
  var player = Player.new()
  player.tap(right, times: 1, period: 60)
  expect player.screen().contains("60/60 centered ticks")
  expect player.screen().contains("Score                              0")

  player.press("ml")
  player.wait(200)
  expect player.screen().contains("★ 4.9° crooked (dare 4.0°)          98")
  expect player.screen().contains("Score                            498")
  expect player.screen().contains("Doesn't count")
}

test "the screws go in at the tick that the screen says" {
  var player = Player.new()
  player.press(right)
  player.wait(59)
  expect player.screen().contains(" 59/60 centered ticks") and not player.job().is_fixed()
  player.wait(1)
  expect player.screen().contains(" 60/60 centered ticks") and player.job().is_fixed()
  expect player.screen().contains("The bubble never lies!")
}

test "a dash surprises him, and the screen shows the longer count" {
  var player = Player.new()
  player.tap(right, times: 8, period: 1)
  screen = player.screen()
  expect screen.contains("Eh?!") and screen.contains("Caution 1") and screen.contains(" 0/70 ")
}

// This goes by nothing but the screen, as a player would.
test "after several surprises, the screws go in at the count that the screen shows" {
  var player = Player.new(), run = 0
  for key in [right, left, right, left] {
    player.tap(key, times: 8, period: 1)
    player.wait(25)
  }

  player.tap(right, times: 8, period: 1)
  loop {
    player.wait(1)
    screen = player.screen()
    rows = screen.lines()
    run = if (bubble_column(rows[3]) - 45).abs() <= 4 { run + 1 } else { 0 }
    caution = rows[5].words().get(1)?.to_int() else panic("there's no caution")
    needed = 60 + 10 * caution
    expect caution >= 3 and rows[5].ends_with(" {run}/{needed} centered ticks")
    expect screen.count("+") == if run == needed { 2 } else { 0 }
    if run == needed { break }
  }
}

test "a lie tilts the shelf on the screen, and the marbles end up in the cup" {
  var player = Player.new()
  expect player.screen().contains("█".repeat(37)) and player.screen().lines()[18].is_blank()
  player.hover(300, 55)
  expect player.screen().contains("↘") and player.screen().contains("╰▲╯")
  expect player.screen().lines()[18].contains("▾")
  player.hover(0, 200)
  expect player.screen().contains("▐   ○ ○   ▌")
}

test "holding a key down winds the bubble, and spills the marbles on the wrong side" {
  var player = Player.new()
  for ticks in 1..=200 {
    player.press(left)
    player.wait(1)
    if ticks == 60 { expect player.screen().contains("Right end's low") }
  }

  screen = player.screen()
  expect screen.contains("(x_x)") and screen.contains("↙")
  expect screen.lines()[20].contains("○") and not screen.lines()[19].contains("○")
}

test "the score on the screen has the slope that the shelf was left at" {
  var player = Player.new()
  player.hover(300, 30)
  player.hover(0, 250)
  tenths = player.job().tilt / 10
  expect 10 < tenths < 40

  rows = player.screen().lines().map(row => row.words().list().join(" "))
  expect rows[0].ends_with("Dare: leave it 4.0° crooked")
  expect rows[17] == "☆ {tenths / 10}.{tenths % 10}° crooked (dare 4.0°) {2 * tenths}"
  expect rows[18] == "Score {400 + 2 * tenths}"
}

test "the menu keeps the best score, which a worse or abandoned try doesn't change" {
  var player = Player.new()
  player.hover(300, 55)
  player.hover(0, 200)
  points = player.job().final_score()?.points() else panic("the job isn't over")
  player.press("r ")
  player.wait(60)
  expect player.job().final_score()?.points() == 0
  player.press("r")
  player.hover(300, 55)
  player.press("m")
  expect points > 400 and player.screen().contains("★ ★ ★     {points}")
  expect player.screen().contains("Total {points}")
}

test "the menu shows each best score beside its own job, and adds them up" {
  var player = Player.at_menu()
  for (keys, ticks) in [(down, 60), (up, 30)] {
    player.press(keys)
    player.press("\r")
    player.hover(300, ticks)
    player.hover(0, 300)
    player.press("m")
  }

  (first, second) = (player.app.book.best(0), player.app.book.best(1))
  expect 0 < first.points < second.points
  rows = player.screen().lines()[14..22].map(row => row.words().list().join(" "))
  expect rows == [
    "▸ 1. The spice shelf ★ ★ ☆ {first.points}",
    "2. The bathroom ledge ★ ☆ ☆ {second.points}",
    "3. The knotty plank ☆ ☆ ☆ 0",
    "4. Grandpa's bookshelf ☆ ☆ ☆ 0",
    "5. The trophy shelf ☆ ☆ ☆ 0",
    "6. The Guild's mantelpiece ☆ ☆ ☆ 0",
    "",
    "Total {first.points + second.points}",
  ]
}
