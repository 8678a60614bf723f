// Types into the built program, PROGRAM, on a terminal of its own, and checks what it draws.
//
// Keep this to starting on a long book, one short job and quitting. Test whole screens with a
// ui.Session.
import exec
import io
import net
import settings
import tasks
import extra/tui

// Plays the program's output on `screen`, which is a terminal emulator, until that shows `text`.
fn wait_for(terminal: net.Conn, edit screen: tui.Pane, text: Str) {
  while not screen.frame(0).text().contains(text) {
    output = tasks.limit_waits(10s, () => terminal.next()) catch _ { none }
    if output is none and screen.frame(0).text().contains("Waiting for you") {
      terminal.add("p".bytes)  // A busy machine has made a tick late.
      continue
    }

    _ = screen.push(output else panic("it didn't show {text}, but {screen.frame(0).text()}"))
  }
}

fn main() {
  program = settings.program("PROGRAM") else panic("PROGRAM isn't set")
  hour = "1 {(">".repeat(10) + ".".repeat(30)).repeat(1800)}{".".repeat(226)}\n"
  io.save(".lying-bubble", hour)
  options = exec.Start {
    input: :terminal,
    output: :terminal,
    rows: 24,
    columns: 80,
    settings: [exec.EnvVar { name: "HOME", value: "." }],  // so the real book is left alone
    input_permit: exec.any_input(),
  }

  started_at = Clock.monotonic()
  :started(child) = exec.start(program, options) else panic("it didn't start")
  terminal = Exec.stream(child, :input) else panic("it has no terminal")
  var screen = tui.Pane.new(80, 24, 0)
  wait_for(terminal, edit screen, "Enter start")
  wait_for(terminal, edit screen, "★ ★ ☆     400")
  if Clock.monotonic() - started_at > 2s { panic("an hour's game held up the menu") }
  terminal.add("\r".bytes)
  wait_for(terminal, edit screen, "(o.o)")
  io.remove(".lying-bubble")  // The save brings it back, since the next game is worse.
  terminal.add("d".bytes)
  wait_for(terminal, edit screen, "60/60 centered ticks")
  wait_for(terminal, edit screen, "0 of 2 potted")
  if io.read_text(".lying-bubble") != hour { panic("the book wasn't saved") }
  terminal.add("q".bytes)

  // Read to the end, since it can't end while the terminal's buffer is full.
  while tasks.limit_waits(10s, () => terminal.next()) is not none {}
  if not exec.wait_for_end(child) is :exited(0) { panic("it didn't end cleanly") }
}
