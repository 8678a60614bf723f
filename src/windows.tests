// These tests run two copies of the real main at once, on one simulated machine.
import server/scenarios { read_file_bytes, start_command, wait }
import ./book { file_of }
import ./known_games { first_job_idle, second_job_idle, third_job_608 }
import ./main as program

// The second job takes ten ticks longer, so it starts that much sooner.
fn score_in_both_windows() {
  first = start_command("--book book", has_terminal: true)
  second = start_command("--book book", has_terminal: true)
  wait(1s)
  second.type_text("s\r ")
  wait(500ms)
  first.type_text("\r ")
  for window in [first, second] {
    // A window that's held up pauses, so there's no fixed time by which it has its score.
    while window.exit_code() is none and not window.terminal_output().contains("Score") {
      drawn = window.terminal_output().size
      wait(1s)
      if window.exit_code() is none and window.terminal_output().size == drawn {
        window.type_text("p")
      }
    }

    window.type_text("q")
    _ = window.wait_for_exit(10s)
  }
}

test "two windows that score at the same moment both save" with scenarios {
  scenarios.run(program.main, autostart: false, files: [("book", file_of([third_job_608]))], () => {
    simulate(only: [], score_in_both_windows)
    expect read_file_bytes("book") == file_of([first_job_idle, second_job_idle, third_job_608])
  })
}

test "a kill, a power cut or a failing disk leaves a whole book with its record" with scenarios {
  scenarios.run(program.main, autostart: false, files: [("book", file_of([third_job_608]))], () => {
    simulate(score_in_both_windows)
    added: List<List<Text>> = [
      [],
      [first_job_idle],
      [second_job_idle],
      [first_job_idle, second_job_idle],
    ]
    expect added.any(lines => read_file_bytes("book") == file_of(lines + [third_job_608]))
  })
}
