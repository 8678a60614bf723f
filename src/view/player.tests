// The helpers for this folder's tests. A Player presses keys and reads the screen, in a Session
// that runs the view with no terminal.
import io
import extra/term_ui as ui
import extra/tui { Color, Frame }
import ../app { App, with_job }
import ../book { file_of }
import ../book_file
import ../job { Job }
import ../known_games { first_job_408 }
import ../marble { Kind }
import ../playing { colors_of, columns_with, hovering_stroke }
import ../view { show, tick }

pub const up = "\x1b[A"
pub const down = "\x1b[B"
pub const left = "\x1b[D"
pub const right = "\x1b[C"
pub const escape = "\x1b"

pub const waiting = "Waiting for you. Tap ← or →."
pub const watch_on = "Paused. Press p to watch on."

pub const banner_row = 6
pub const hint_row = 22
pub const keys_row = 23

pub data Player {
  app: App,
  session: ui.Session,
  book_path: Path = "book",
  now: Moment = Moment.epoch(),
}

// The ways for a job to be running, with the keys that start each from the menu.
pub table Playing | keys: Str {
  own             | "\rp"
  lesson          | "l"
  practice        | "ld"
}

// Where a test starts

// A player who has just started the program. All of a test's players share one book.
pub fn Player.at_menu() -> Player {
  var player = Player { app: App.new(book_file.load("book")), session: ui.Session.new((80, 24)) }
  _ = player.screen()
  player
}

// A player who has opened the first job.
pub fn Player.new() -> Player { Player.at_job(1) }

// A player who has opened this job, counting from 1.
pub fn Player.at_job(number: Int) -> Player {
  var player = Player.at_menu()
  for _ in 1..number { player.press(down) }
  player.press("\r")
  player
}

// A player who is this far into the game of fifth_job_222.
pub fn Player.in_fifth_job(ticks: Int) -> Player {
  var player = Player.at_job(5)
  player.tap(left, times: 2, period: 1)
  player.wait(ticks - 2)
  player
}

// A player who has paused the fifth job's game after its screws, and whose book's folder is
// missing.
pub fn Player.unable_to_save() -> Player {
  var player = Player.in_fifth_job(ticks: 100)
  player.book_path = "later/b"
  player.press("p")
  player
}

// A player who has paused a job's lesson, counting from 1, after this many ticks.
pub fn Player.in_lesson(number: Int, ticks: Int) -> Player {
  var player = Player.at_menu()
  player.tap(down.repeat(number - 1) + "l", times: 1, period: ticks)
  player.press("p")
  player
}

// A player who has just asked for the replay of a game from an earlier sitting.
pub fn Player.watching(line: Str) -> Player {
  io.save("book", file_of([line]))
  var player = Player.at_menu()
  player.press("b")
  player
}

// Takes over the 408 game after its tenth tick, and holds → down until the score.
pub fn Player.practiced() -> Player {
  var player = Player.watching(first_job_408)
  player.wait(10)
  if each(true, false) { player.press("p") }
  player.press(right)
  expect player.banner() == "Practice"
  expect player.hold_down(right) == 510 and player.job().strokes.size == 278
  expect player.screen().count("★") == 3 and player.screen().contains("Doesn't count")
  player
}

// A player whose job is running and is in this state, which no strokes need lead to.
pub fn Player.posed(how: Playing, current: Job) -> Player {
  var player = Player.at_menu()
  player.press(how.keys)
  player.app = with_job(player.app, current)
  player
}

// Pressing keys and waiting

pub fn Player.press(edit self, keys: Str) {
  @session.send_keys(keys)
  _ = @screen()
}

// Time goes by in which the view doesn't run.
pub fn Player.stall(edit self, time: Duration) {
  @session.advance(time)
  @now += time
}

pub fn Player.wait(edit self, ticks: Int) {
  for _ in 0..ticks {
    @stall(tick)
    _ = @screen()
  }
}

pub fn Player.wait_for_score(edit self) -> Int {
  loop {
    if @job().final_score() is some(score) { return score.points() }
    @wait(1)
  }
}

// How many more ticks go by until the screen shows the screws.
pub fn Player.ticks_to_screws(edit self) -> Int {
  var ticks = 0
  while not @screen().contains("The bubble never lies!") {
    @wait(1)
    ticks += 1
  }

  ticks
}

// Taps a key this many times, on the next tick and then once in every `period` ticks.
pub fn Player.tap(edit self, key: Str, times: Int, period: Int) {
  require not key.is_empty()

  for _ in 0..times {
    @press(key)
    @wait(period)
  }
}

// Presses a key on each of the next ticks, and then lets go, and returns the score.
pub fn Player.dash(edit self, key: Str, ticks: Int) -> Int {
  @tap(key, times: ticks, period: 1)
  @wait_for_score()
}

// Presses a key on every tick until the screws, and returns the score.
pub fn Player.hold_down(edit self, key: Str) -> Int {
  while not @job().is_fixed() { @tap(key, times: 1, period: 1) }
  @wait_for_score()
}

pub fn Player.hover(edit self, place: Int, ticks: Int) {
  for _ in 0..ticks {
    if hovering_stroke(@job().bubble, place) == :right { @press(right) }
    @wait(1)
  }
}

// Lies for long enough to set the first job's marbles rolling, and stops as the screws go in.
pub fn Player.lie_until_screws(edit self) {
  @hover(300, 45)
  while not @job().is_fixed() { @hover(0, 1) }
}

// Reading the job and the screen

pub fn Player.job(self) -> Job { @app.job else panic("the menu is showing") }

pub fn Player.frame(edit self) -> Frame {
  @session.render((edit provider) => with ui.View = edit provider {
    show(edit @app, @book_path, @now)
  })
}

pub fn Player.screen(edit self) -> Text { @frame().text() }

// The screen that a pause shows. The job then goes on.
pub fn Player.screen_if_paused(edit self) -> Text {
  @press("p")
  screen = @screen()
  @press("p")
  screen
}

// The screen, without the banner and the two lines at the bottom.
pub fn Player.picture(edit self) -> Text {
  screen = @screen()
  rows = screen.lines()
  (rows[..banner_row] + rows[banner_row + 1..hint_row]).join("\n")
}

// What the menu shows for a job, counting from 1.
pub fn Player.best(edit self, number: Int) -> Text {
  @screen().lines()[13 + number].words().list().last_items(4).join(" ")
}

pub fn Player.banner(edit self) -> Text { copy @screen().lines()[banner_row].trim() }

pub fn Player.keys(edit self) -> Text { copy @screen().lines()[keys_row].trim() }

// The marbles in these rows of the screen, from left to right, each with its column from the
// middle.
fn marbles_in(rows: [Str]) -> Text {
  found = rows.flat_map(row => columns_with(row, "●○◉").map(at => (at - 40, row.char_list()[at])))
  found.sorted().map(((column, symbol)) => "{symbol} {column}").join(", ")
}

pub fn Player.shelf(edit self) -> Text { marbles_in(@screen().lines()[8..15]) }

// The marbles that are below the shelf, and above the cups.
pub fn Player.air(edit self) -> Text { marbles_in(@screen().lines()[15..19]) }

pub fn Player.floor(edit self) -> Text { marbles_in(@screen().lines()[20..21]) }

pub fn Player.marbles_seen(edit self) -> Int {
  @screen().lines()[8..].sum(row => columns_with(row, "●○◉").size)
}

// Each marble and ▾ on the screen, with its row, its column and its color.
pub fn sights_in(frame: Frame) -> List<(Int, Int, Char, Color)> {
  (screen, runs) = (frame.text(), frame.runs())
  var sights = List<(Int, Int, Char, Color)>()
  for row, text in screen.lines() {
    for at in columns_with(text, "●○◉▾") {
      sights.push((row, at, text.char_list()[at], colors_of(runs[row])[at]))
    }
  }

  sights
}

// Each ▾ in the room, from left to right and then upward, with its kind, its column from the middle
// and how far it is above the usual row. A kind is known by its color in the legend.
pub fn aims_in(frame: Frame) -> List<(Str, Int, Int)> {
  sights = sights_in(frame)
  legend = sights.filter(((row, _, _, _)) => row == 7).map(((_, _, _, color)) => color)
  var aims = List<(Str, Int, Int)>()
  for (row, at, symbol, color) in sights {
    if symbol != '▾' or row == hint_row { continue }
    kind = legend.find(color) else panic("no kind has that color")
    aims.push((Kind.all[kind].name, at - 40, 18 - row))
  }

  aims.sorted_by(((_, column, height)) => (column, height))
}
