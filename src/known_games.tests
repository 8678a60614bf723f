// The games that tests refer to, as lines of the book. Each is named for its job and its points.

// A line for this job, counting from 1: so many strokes, and then so many idle ticks.
pub fn line_of(number: Int, symbol: Str, strokes: Int, idle: Int) -> Text {
  "{number} {symbol.repeat(strokes)}{".".repeat(idle)}"
}

// A line for this job, counting from 1, that has no strokes.
pub fn idle_line(number: Int, ticks: Int) -> Text { "{number} {".".repeat(ticks)}" }

// An idle game lasts for just the carpenter's count, and earns nothing.
pub const first_job_idle = idle_line(1, 60)
pub const second_job_idle = idle_line(2, 70)
pub const sixth_job_idle = idle_line(6, 90)

pub const first_job_408 = line_of(1, ">", 10, 248)
pub const first_job_510 = line_of(1, ">", 278, 0)

// The 410 game has a star and the 508 game has none, so a book keeps both.
pub const second_job_410 = line_of(2, "<", 288, 0)
pub const second_job_508 = line_of(2, "<", 10, 258)

// These two have the same points and the same stars.
pub const second_job_612 = line_of(2, ">", 20, 255)
pub const second_job_612_tied = line_of(2, "<", 15, 256)

pub const third_job_608 = line_of(3, ">", 288, 0)

// Its screws go in on tick 89, and its marbles stop on tick 289.
pub const fifth_job_222 = line_of(5, "<", 2, 87)
