// These tests run two copies of the real main at once, on one simulated machine.
import server/scenarios { read_file_bytes, start_command, wait }
import ./book { file_of }
import ./main as program
import ./playing { line_of }

const first_game = line_of(1, ">", 0, 60)
const second_game = line_of(2, ">", 0, 70)
const record = line_of(3, ">", 288, 0)

// The second job takes ten ticks longer, so it starts that much sooner.
fn score_in_both_windows() {
  first = start_command("--book book", has_terminal: true)
  second = start_command("--book book", has_terminal: true)
  wait(1s)
  second.type_text("s\r ")
  wait(500ms)
  first.type_text("\r ")
  for window in [first, second] {
    // A window that's held up pauses, so there's no fixed time by which it has its score.
    while window.exit_code() is none and not window.terminal_output().contains("Score") {
      drawn = window.terminal_output().size
      wait(1s)
      if window.exit_code() is none and window.terminal_output().size == drawn {
        window.type_text("p")
      }
    }

    window.type_text("q")
    _ = window.wait_for_exit(10s)
  }
}

test "two windows that score at the same moment both save" with scenarios {
  scenarios.run(program.main, autostart: false, files: [("book", file_of([record]))], () => {
    simulate(only: [], score_in_both_windows)
    expect read_file_bytes("book") == file_of([first_game, second_game, record])
  })
}

test "a kill, a power cut or a failing disk leaves a whole book with its record" with scenarios {
  scenarios.run(program.main, autostart: false, files: [("book", file_of([record]))], () => {
    simulate(score_in_both_windows)
    added: List<List<Text>> = [[], [first_game], [second_game], [first_game, second_game]]
    expect added.any(lines => read_file_bytes("book") == file_of(lines + [record]))
  })
}
