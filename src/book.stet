// The record book: which games it keeps, and its text. It knows nothing of files.
import ./game { Game }
import ./plans { JobNumber, job_count }

// The most points and the most stars that a job has earned.
pub data Best { points: Int = 0, stars: Size = 0 }

// The two games that a job keeps, which may be the same one.
data Record { points_game: Game, stars_game: Game }

pub type Book { records: List<Record?> }
  claim @records.size == job_count

  // Each game is kept under its own job, and neither beats the other at what that one is kept for.
  claim every number, kept in @records {
    if kept is some(record) {
      record.points_game.number == number
        and record.stars_game.number == number
        and record.points_game.points >= record.stars_game.points
        and record.stars_game.stars >= record.points_game.stars
    }
  }

// The first bad line of a book, counting from 1.
pub data BadLine { number: Int }

pub BadLine is Shown {
  fn text(self) -> LogLine { "line {@number} isn't a game" }
}

pub fn Book.new() -> Book {
  claim every number in 0..job_count { result.best(number) == Best { points: 0, stars: 0 } }

  Book { records: List.filled(job_count, none) }
}

pub fn Book.best(self, number: JobNumber) -> Best {
  record = @records[number] else return Best {}
  Best { points: record.points_game.points, stars: record.stars_game.stars }
}

// Whether every job has at least the points and the stars here that it has in the other book.
pub spec fn Book.is_as_good_as(self, other: Book) -> Bool {
  every number in 0..job_count {
    @best(number).points >= other.best(number).points
      and @best(number).stars >= other.best(number).stars
  }
}

pub fn Book.points_game(self, number: JobNumber) -> Game? {
  claim (result?.points else 0) == @best(number).points
  claim if result is some(found) { found.number == number }

  @records[number]?.points_game
}

// Takes in a game that's later than all the others, so it loses a full tie.
pub fn Book.add(edit self, later: Game) {
  claim every number in 0..job_count {
    was = (old self).best(number)
    if number == later.number {
      @best(number).points == max(was.points, later.points)
        and @best(number).stars == max(was.stars, later.stars)
    } else {
      @best(number) == was
    }
  }

  if edit @records[later.number] is some(record) {
    if (later.points, later.stars) > (record.points_game.points, record.points_game.stars) {
      record.points_game = later
    }

    if (later.stars, later.points) > (record.stars_game.stars, record.stars_game.points) {
      record.stars_game = later
    }
  } else {
    @records[later.number] = Record { points_game: later, stars_game: later }
  }
}

pub fn Book.add_all(edit self, later: Book) {
  claim @is_as_good_as(old self) and @is_as_good_as(later)

  for done, kept in later.records {
    invariant every number in 0..done {
      @best(number).points >= later.best(number).points
        and @best(number).stars >= later.best(number).stars
    }

    record = kept else continue
    @add(record.points_game)
    @add(record.stars_game)
  }
}

pub fn Book.contents(self) -> List<u8> {
  var contents = List<u8>()
  for kept in @records {
    record = kept else continue
    contents += record.points_game.line() + ['\n']
    if record.stars_game != record.points_game { contents += record.stars_game.line() + ['\n'] }
  }

  contents
}

pub fn parse(contents: [u8]) -> Book {
  var book = Book.new()
  for index, line in contents.split('\n').list() {
    if line.trim().is_empty() { continue }
    found = game.parse(line.strip_suffix("\r") else line) else fail BadLine { number: index + 1 }
    book.add(found)
  }

  book
}
