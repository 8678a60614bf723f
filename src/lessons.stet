// The built-in game that shows how to win each job.
import ./game { Game }
import ./plans { JobNumber }

// A line for each job, in order, written as in the record book.
const lines: [u8] = embed "lessons.txt"

pub fn of(number: JobNumber) -> Game {
  line = lines.split('\n').get(number) else panic("every job has a lesson")
  game.parse(line) else panic("every lesson is a good line")
}
