// lying-bubble [--book FILE]
//
// Runs the game on the terminal until the player quits.
import cli
import io
import screen_io { ScreenIo }
import settings
import tasks
import terminal
import extra/term_ui as ui
import ./app { App }
import ./book { BadLine, Book }
import ./book_file
import ./view

// Swim as the bubble in a spirit level, and fool a carpenter into rolling marbles into cups.
data Options {
  book: cli.File?,  // keep the best games here, and not in .lying-bubble in HOME
}

Options is cli.Cli { book as "--book FILE" }

// How long the program has to finish after a signal such as SIGTERM.
const time_to_stop = 5s

// Takes over the terminal, runs the view until it ends, and then puts the terminal back.
fn run_on_screen(edit app: App, book_path: Path?) -> ui.Ending {
  (ending, received) = terminal.full_screen(time_to_stop, screen => with ScreenIo = screen.io() {
    ended = ui.run(
      edit app,
      ui.Options { uses_mouse: false },
      (edit draft, edit provider) => with ui.View = edit provider {
        view.show(edit draft, book_path)
      },
    )

    // A signal cancels this task, and the save has to work even then.
    app.leave_job()
    tasks.uncanceled(time_to_stop, () => app.save_if_due(book_path))
    ended
  })

  // If a signal stopped the program, it exits by that signal once main has returned.
  if received is some(signal) { Signals.exit_with_signal(signal) }
  ending
}

pub fn main() -> u8 {
  options = cli.read<Options>("lying-bubble") catch e { return cli.report(e) }
  book_path = options.book?.path() else settings.path("HOME/.lying-bubble")
  var records = Book.new()
  if book_path is some(path) {
    records = book_file.load(path) catch e {
      return match e {
        BadLine(bad) => io.report(1, "lying-bubble: {path}: line {bad.number} isn't a game")
        io.Error(why) => io.report(1, "lying-bubble: can't read the book: {why}")
      }
    }
  }

  var app = App.new(records)
  ending = run_on_screen(edit app, book_path) catch e {
    return io.report(1, "lying-bubble: can't use the terminal: {e}")
  }

  match ending {
    :quit => 0
    :interrupted => 130  // as a shell reports Ctrl-C
  }
}
