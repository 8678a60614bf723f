// These tests end the real main in each way that a player can, on a simulated machine.
import server/scenarios { HostProcess, read_file_bytes, start_command, wait }
import ./book { file_of }
import ./game
import ./main as program
import ./plans { JobNumber }
import ./playing { line_of, played_out }
import ./view { tick }

// A terminal that's closed sends SIGHUP, and its input ends. Either may be noticed first.
table WayOut   | exit_code: Int {
  q            | 0
  ctrl_c       | 130
  hangup       | 129
  end_of_input | 130
  sigterm      | 143
}

fn end(window: HostProcess, way: WayOut) -> Int? {
  match way {
    :q => window.type_text("q")
    :ctrl_c => window.type_text("\x03")
    :hangup => window.signal(:hup)
    :end_of_input => window.close_input()
    :sigterm => window.signal(:term)
  }

  window.wait_for_exit(20s)
}

fn open_window(arguments: Str) -> HostProcess {
  window = start_command(arguments, has_terminal: true)
  wait(1s)
  window
}

// Starts the selected job, presses a key on its first ticks, and stops halfway to the next tick.
fn play(window: HostProcess, key: Str, strokes: Int, until_tick: Int) {
  window.type_text("\r{key}")
  wait(tick / 2)
  for ticks in 1..=until_tick {
    wait(tick)
    if ticks < strokes { window.type_text(key) }
  }
}

// Its screws go in on tick 89, and its marbles stop on tick 289.
const fifth_job_222 = line_of(5, "<", 2, 87)

test "quitting after the screws, paused or not, saves the game and shows no score" with scenarios {
  way = each(WayOut.all)
  (ticks, pause) = each((88, ""), (89, ""), (100, ""), (100, "p"))
  scenarios.run(program.main, autostart: false, () => {
    window = open_window("--book book")
    window.type_text("ssss")
    play(window, "a", strokes: 2, until_tick: ticks)
    window.type_text(pause)
    wait(1ms)
    expect end(window, way) == way.exit_code and not window.terminal_output().contains("Score")
    expect read_file_bytes("book") == if ticks == 88 { none } else { file_of([fifth_job_222]) }
  })
}

type Strokes = Int where 1 <= it <= 6
type LaterTicks = Int where 0 <= it <= 40

// The keys that leave a job are followed by a kill, so they can't rely on a save at the end.
type Leaving = m | escape | r | ending(WayOut)

test "whatever the game, and however it's left after its screws, it's in the book" (
  number: JobNumber,
  is_left: Bool,
  strokes: Strokes,
  later: LaterTicks,
  is_paused: Bool,
  leaving: Leaving,
) with scenarios {
  set_time_limit(120s)
  ended = played_out(plans.all[number], [(if is_left { :left } else { :right }, strokes)])
  line = game.of(number, ended)?.line() else panic("it has no score")
  scenarios.run(program.main, autostart: false, () => {
    window = open_window("--book book")
    window.type_text("s".repeat(number))
    play(window, if is_left { "a" } else { "d" }, strokes, until_tick: ended.strokes.size + later)
    if is_paused { window.type_text("p") }
    match leaving {
      :m => window.type_text("m")
      :escape => window.type_text("\x1b")
      :r => window.type_text("r")
      :ending(way) => expect end(window, way) == way.exit_code
    }

    wait(1s)
    if window.exit_code() is none { window.signal(:kill) }
    expect read_file_bytes("book") == line + ['\n']
  })
}
