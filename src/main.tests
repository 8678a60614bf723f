// These tests run the real main on a fake terminal. Time is simulated, so waiting takes no time.
import sockets { FakeSignals }
import system { FakeDisk, FakeEnv, FakeLog, FakeStdin, FakeStdout }
import unix { FakeTerminal }
import ./book { file_of }
import ./known_games { first_job_idle, idle_line, third_job_608 }

with Env = FakeEnv.new(),
  Fs, Disk, FileInfo, FileControl = FakeDisk.new(),
  Log = FakeLog.new(),
  Signals = FakeSignals.new(),
  Stdin = FakeStdin { input: [], stays_open: true },
  Stdout, Console = FakeStdout.new(),
  Terminal = FakeTerminal.new()

test "q quits, and the terminal is put back" {
  // If the q were lost, the program would rightly keep running.
  run_as_written()
  Stdin.after(1s, "\r")
  Stdin.after(2s, "q")
  expect main() == 0 and Terminal.mode is :normal
  expect Stdout.out.contains("Breath")
}

test "Ctrl-L clears the screen and draws it again, and quitting turns paste mode off" {
  run_as_written()
  Stdin.after(1s, "\x0c")
  Stdin.after(2s, "q")
  expect main() == 0
  output = Stdout.out.utf8_lossy()
  expect output.count("\x1b[2J") >= 2 and output.count("Enter start") == 2
  expect output.split_text("\x1b[?2004h").list().last()?.contains("\x1b[?2004l") == true
}

test "Ctrl-C isn't a success" {
  run_as_written()
  Stdin.after(1s, "\x03")
  expect main() == 130
}

test "the terminal is put back after SIGTERM" {
  run_as_written()  // If the signal were lost, the program would rightly keep running.
  Signals.after(1s, :term)
  _ = main()
  expect Terminal.mode is :normal and Signals.exit_signal == :term
}

test "it says so if there's no terminal" {
  Terminal.attached = false
  expect main() == 1 and Log.lines.any(line => line.contains("can't use the terminal"))
}

// A terminal sends Esc as the byte that also starts an arrow, so this needs the real input.
test "Esc by itself goes back to the menu" {
  run_as_written()
  for second, keys in ["\r", "\x1b", "s", "\r", "q"] { Stdin.after(1s * (second + 1), keys) }
  expect main() == 0 and Stdout.out.contains("Job 2 of 6")
}

test "Esc with another key within 50 ms does nothing" {
  run_as_written()
  Stdin.after(1s, "\r")
  Stdin.after(2s, "\x1b")
  Stdin.after(2040ms, "q")
  for second, keys in ["s", "\r", "\x03"] { Stdin.after(1s * (second + 3), keys) }
  expect main() == 130 and not Stdout.out.contains("Job 2 of 6")
}

fn play_idle_game() {
  run_as_written()
  Stdin.after(1s, "\r ")
  Stdin.after(6s, "q")
}

test "the book is the one that --book names, or else the one in HOME" {
  Env.vars["HOME"] = "/home/me"
  Fs.folders["/home/me"] = true
  (arguments, file) = each((List<Text>(), "/home/me/.lying-bubble"), (["--book", "mine"], "mine"))
  Env.arguments = arguments
  play_idle_game()
  expect main() == 0 and not Stdout.out.contains("Not saved")
  expect Fs.files.size == 1 and Fs.files[file] == file_of([first_job_idle])
}

test "with no --book and no HOME, the game is played but not saved" {
  if each(true, false) { Env.vars["HOME"] = "" }
  play_idle_game()
  expect main() == 1 and Stdout.out.contains("Not saved") and Fs.files.is_empty()
  expect Log.lines == ["lying-bubble: Not saved: there's no --book, and HOME isn't set"]
}

test "a bad line stops the program before it takes the screen" {
  bad = each(idle_line(1, 59), idle_line(1, 61), idle_line(7, 60), idle_line(1, 59) + "x")

  Env.arguments = ["--book", "games.txt"]
  Fs.files["games.txt"] = file_of([first_job_idle, bad])
  expect main() == 1 and Stdout.out.is_empty()
  expect Log.lines.any(line => line.contains("games.txt") and line.contains("line 2 "))
  expect Fs.files["games.txt"] == file_of([first_job_idle, bad])
}

test "a form feed is blank by itself, but makes a game's line bad" {
  Env.arguments = ["--book", "book"]
  Fs.files["book"] = file_of(["\x0c", "\r\r", "{third_job_608}\x0c"])
  expect main() == 1 and Log.lines == ["lying-bubble: book: line 3 isn't a game"]
}

test "a book that can't be read stops the program before it takes the screen" {
  Env.arguments = ["--book", "games"]
  Fs.folders["games"] = true
  expect main() == 1 and Stdout.out.is_empty() and Log.lines.any(line => line.contains("games"))
}
