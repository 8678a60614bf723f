// These tests end the real main in each way that a player can, on a simulated machine.
import extra/tui
import server/scenarios { HostProcess, main_host, read_file_bytes, start_command, wait, write_file }
import ./book { file_of }
import ./game { game_with }
import ./known_games { fifth_job_222, first_job_408, idle_line, third_job_608 }
import ./lessons
import ./main as program
import ./plans { JobNumber }
import ./playing { strokes_of }
import ./view { tick }

// A terminal that's closed sends SIGHUP, and its input ends. Either may be noticed first.
table WayOut   | exit_code: Int {
  q            | 0
  ctrl_c       | 130
  hangup       | 129
  end_of_input | 130
  sigterm      | 143
}

fn ask_to_end(window: HostProcess, way: WayOut) {
  match way {
    :q => window.type_text("q")
    :ctrl_c => window.type_text("\x03")
    :hangup => window.signal(:hup)
    :end_of_input => window.close_input()
    :sigterm => window.signal(:term)
  }
}

fn end(window: HostProcess, way: WayOut) -> Int? {
  ask_to_end(window, way)
  window.wait_for_exit(20s)
}

fn open_window(arguments: Str) -> HostProcess {
  window = start_command(arguments, has_terminal: true)
  wait(1s)
  window
}

// What the terminal shows now. The output has only what changed, so it may have words in pieces.
fn screen_of(window: HostProcess) -> Text {
  var pane = tui.Pane.new(80, 24, 0)
  _ = pane.push(window.terminal_output())
  pane.frame(0).text()
}

// Starts the selected job, presses a key on its first ticks, and stops halfway to the next tick.
fn play(window: HostProcess, key: Str, strokes: Int, until_tick: Int) {
  window.type_text("\r{key}")
  wait(tick / 2)
  for ticks in 1..=until_tick {
    wait(tick)
    if ticks < strokes { window.type_text(key) }
  }
}

test "quitting after the screws, paused or not, saves the game and shows no score" with scenarios {
  way = each(WayOut.all)
  (ticks, pause) = each((88, ""), (89, ""), (100, ""), (100, "p"))
  scenarios.run(program.main, autostart: false, () => {
    window = open_window("--book book")
    window.type_text("ssss")
    play(window, "a", strokes: 2, until_tick: ticks)
    window.type_text(pause)
    wait(1ms)
    expect end(window, way) == way.exit_code and not window.terminal_output().contains("Score")
    expect read_file_bytes("book") == if ticks == 88 { none } else { file_of([fifth_job_222]) }
  })
}

type Strokes = Int where 1 <= it <= 6
type LaterTicks = Int where 0 <= it <= 40

// The keys that leave a job are followed by a kill, so they can't rely on a save at the end.
type Leaving = m | escape | r | ending(WayOut)

test "whatever the game, and however it's left after its screws, it's in the book" (
  number: JobNumber,
  is_left: Bool,
  strokes: Strokes,
  later: LaterTicks,
  is_paused: Bool,
  leaving: Leaving,
) with scenarios {
  set_time_limit(120s)
  played = game_with(number, strokes_of([(if is_left { :left } else { :right }, strokes)]))
  scenarios.run(program.main, autostart: false, () => {
    window = open_window("--book book")
    window.type_text("s".repeat(number))
    play(window, if is_left { "a" } else { "d" }, strokes, until_tick: played.strokes.size + later)
    if is_paused { window.type_text("p") }
    match leaving {
      :m => window.type_text("m")
      :escape => window.type_text("\x1b")
      :r => window.type_text("r")
      :ending(way) => expect end(window, way) == way.exit_code
    }

    wait(1s)
    if window.exit_code() is none { window.signal(:kill) }
    expect read_file_bytes("book") == played.line() + ['\n']
  })
}

fn set_folder(exists: Bool) {
  main_host().edit_disk(disk => {
    if exists { disk.folders["later"] = true } else { _ = disk.folders.swap_remove("later") }
  })
}

// What the program has left on the terminal, since it put the screen back.
fn last_words(window: HostProcess) -> Text {
  output = window.terminal_output()
  pieces = output.split_text("\x1b[?1049l").list()
  expect pieces.size == 2
  copy pieces[1].trim()
}

test "quitting tries a failed save again" with scenarios {
  way = each(WayOut.all)
  scenarios.run(program.main, autostart: false, () => {
    window = open_window("--book later/b")
    play(window, "d", strokes: 10, until_tick: 300)
    expect window.terminal_output().contains("Not saved")
    set_folder(exists: true)
    expect end(window, way) == way.exit_code and last_words(window) == ""
    expect read_file_bytes("later/b") == file_of([first_job_408])
  })
}

test "with nothing unsaved, quitting leaves the file alone and says nothing" with scenarios {
  way = each(WayOut.all)
  scenarios.run(program.main, autostart: false, () => {
    set_folder(exists: true)
    window = open_window("--book later/b")
    play(window, "d", strokes: 10, until_tick: 300)
    expect main_host().edit_disk(disk => disk.files.swap_remove("later/b")) is not none
    expect end(window, way) == way.exit_code and last_words(window) == ""
    expect read_file_bytes("later/b") is none
  })
}

test "quitting says so if my games are still unsaved, and q then exits with 1" with scenarios {
  way = each(WayOut.all)
  (menu_keys, key, strokes, ticks) = each(("", "d", 10, 300), ("ssss", "a", 2, 100))
  scenarios.run(program.main, autostart: false, () => {
    window = open_window("--book later/b")
    window.type_text(menu_keys)
    play(window, key, strokes, until_tick: ticks)
    expect end(window, way) == if way == :q { 1 } else { way.exit_code }
    expect last_words(window) == "lying-bubble: Not saved: later/b: no such file or folder"
  })
}

test "the last try takes in the games of a book that has been mended" with scenarios {
  spoiled = file_of([third_job_608, "oops"])
  scenarios.run(program.main, autostart: false, files: [("book", "")], () => {
    window = open_window("--book book")
    play(window, "d", strokes: 10, until_tick: 20)
    write_file("book", spoiled)
    wait(300 * tick)
    expect window.terminal_output().contains("Not saved")
    window.type_text("m")
    wait(1s)
    expect screen_of(window).contains("Total 408") and read_file_bytes("book") == spoiled

    write_file("book", file_of([third_job_608]))
    expect end(window, :q) == 0 and last_words(window) == ""
    expect read_file_bytes("book") == file_of([first_job_408, third_job_608])
  })
}

test "quitting a lesson after its screws saves nothing and says nothing" with scenarios {
  way = each(WayOut.all)
  scenarios.run(program.main, autostart: false, () => {
    window = open_window("--book book")
    window.type_text("sl")
    wait(lessons.of(1).strokes.size * tick + tick / 2)
    window.type_text("p")
    wait(1s)
    expect screen_of(window).contains("The screws are in") and screen_of(window).contains("Paused")
    expect end(window, way) == way.exit_code and last_words(window) == ""
    expect read_file_bytes("book") is none
  })
}

table Trouble | why: Str {
  denied      | "access is denied"
  full        | "the disk is full"
  bad_line    | "line 1 isn't a game"
}

// Gives the book these contents, along with whatever is going to make the next save fail.
fn set_disk(contents: [u8], trouble: Trouble?) {
  main_host().edit_disk(disk => {
    disk.files["book"] = concat([if trouble == :bad_line { "oops\n" } else { "" }, contents])
    disk.denied = if trouble == :denied { ["book"] } else { [] }
    disk.free_bytes = if trouble == :full { 0 } else { 1_000_000 }
  })
}

fn book_contents() -> List<u8> {
  contents = main_host().edit_disk(disk => copy disk.files["book"])
  copy contents.strip_prefix("oops\n") else contents
}

// For each job in turn, what's wrong with the disk while I play it.
type Sitting = List<Trouble?> where it.size <= 3

test "whichever saves fail, and however I quit, my games are in the book or I'm told why not" (
  sitting: Sitting,
  trouble_at_end: Trouble?,
  way: WayOut,
) with scenarios {
  set_time_limit(120s)
  scenarios.run(program.main, autostart: false, files: [("book", "")], () => {
    window = open_window("--book book")
    var played = List<Text>(), saved = List<Text>()
    for number, trouble in sitting {
      set_disk(book_contents(), trouble)
      count = plans.all[number].temper.patience
      play(window, "p", strokes: 1, until_tick: count)
      window.type_text("ms")
      played.push(idle_line(number + 1, count))
      if trouble is none { saved = played }
    }

    set_disk(book_contents(), trouble_at_end)
    exit_code = end(window, way)
    if saved != played and trouble_at_end is some(trouble) {
      expect last_words(window) == "lying-bubble: Not saved: book: {trouble.why}"
      expect exit_code == if way == :q { 1 } else { way.exit_code }
      expect book_contents() == file_of(saved)
    } else {
      expect last_words(window) == "" and exit_code == way.exit_code
      expect book_contents() == file_of(played)
    }
  })
}

test "ending the program during a slow save, even twice, doesn't lose the game" with scenarios {
  way = each(WayOut.all)
  ticks = each(100, 300)  // before the save at the score, and during it
  scenarios.run(program.main, autostart: false, files: [("book", "")], () => {
    window = open_window("--book book")
    expect main_host().edit_disk(disk => disk.stall("book"))
    window.type_text("ssss")
    play(window, "a", strokes: 2, until_tick: ticks)
    ask_to_end(window, way)
    wait(3s)
    if way != :end_of_input { window.type_text("\x03") }
    wait(3s)
    _ = main_host().edit_disk(disk => disk.stall(none))
    expect window.wait_for_exit(20s) == way.exit_code and last_words(window) == ""
    expect read_file_bytes("book") == file_of([fifth_job_222])
  })
}
