// lying-bubble [--book FILE]
//
// Runs the game on the terminal until the player quits.
import cli
import io
import screen_io { ScreenIo }
import settings
import tasks
import terminal
import extra/term_ui as ui
import ./app { App, SaveProblem }
import ./book { BadLine, Book }
import ./book_file
import ./view

// Swim as the bubble in a spirit level, and fool a carpenter into rolling marbles into cups.
data Options {
  book: cli.File?,  // keep the best games here, and not in .lying-bubble in HOME
}

Options is cli.Cli { book as "--book FILE" }

// How long the program has to finish after a signal such as SIGTERM. That's enough for two saves
// that each give up on another window, and then to say so.
const time_to_stop = 3 * book_file.longest_wait

// Keeps a game whose screws are in, and gives a save that has failed one more try.
fn save_at_end(edit app: App, book_path: Path?) {
  app.score_and_leave()
  app.save_if_due(book_path)
  app.save_if_failed(book_path)
}

fn report_unsaved(problem: SaveProblem, book_path: Path?) {
  why: LogLine = match problem {
    :no_path => "there's no --book, and HOME isn't set"
    :bad_line(bad) => "{bad}"
    :file(reason) => "{reason}"
  }

  if book_path is some(path) {
    Log.line("lying-bubble: Not saved: {path}: {why}")
  } else {
    Log.line("lying-bubble: Not saved: {why}")
  }
}

// The view cleans up with `write` as it ends. On a frozen terminal that would block even through a
// signal, and nothing would be saved. So it's left to full_screen, which cleans up after the save.
type ScreenWithoutCleanup {}

ScreenWithoutCleanup is ScreenIo {
  forward size, palette, is_full_screen, hold, release, draw, read, wait_for_resize, suspend

  fn write(self, _text: Str) {}
}

// Takes over the terminal, runs the view until it ends, and then puts the terminal back.
fn run_on_screen(edit app: App, book_path: Path?) -> ui.Ending {
  (ending, received) = terminal.full_screen(time_to_stop, screen => with ScreenIo = screen.io() {
    ended = with ScreenIo = ScreenWithoutCleanup {} {
      ui.run(
        edit app,
        ui.Options { uses_mouse: false },
        (edit draft, edit provider) => with ui.View = edit provider {
          // The monotonic clock would miss the time that the computer spends asleep.
          view.show(edit draft, book_path, Clock.now())
        },
      )
    }

    // A signal cancels this task, and the save has to work even then. It comes before the terminal
    // is put back, since after that a second Ctrl-C would kill the program.
    tasks.uncanceled(time_to_stop, () => save_at_end(edit app, book_path))
    ended
  })

  // If a signal stopped the program, it exits by that signal once main has returned.
  if received is some(signal) { Signals.exit_with_signal(signal) }
  ending
}

pub fn main() -> u8 {
  options = cli.read<Options>("lying-bubble") catch e { return cli.report(e) }
  book_path = options.book?.path() else settings.path("HOME/.lying-bubble")
  var book = Book.new()
  if book_path is some(path) {
    book = book_file.load(path) catch e {
      return match e {
        BadLine(bad) => io.report(1, "lying-bubble: {path}: {bad}")
        io.Error(why) => io.report(1, "lying-bubble: can't read the book: {why}")
      }
    }
  }

  var app = App.new(book)
  exit_code: u8 = match run_on_screen(edit app, book_path) {
    :quit => if app.saving is :done { 0 } else { 1 }
    :interrupted => 130  // as a shell reports Ctrl-C
  } catch e {
    io.report(1, "lying-bubble: can't use the terminal: {e}")
  }

  if app.saving is :failed(problem) { report_unsaved(problem, book_path) }
  exit_code
}
