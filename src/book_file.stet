// Reads and saves the record book's file, which other windows may be saving too.
import io
import ./book { Book }

// The screen is frozen during a save, so it gives up on a window that's stuck in its own.
pub const longest_wait = 5s

pub fn load(path: Path) -> Book {
  contents = io.read(path) catch io.Error { reason: :missing, .. } { return Book.new() }
  book.parse(contents)
}

// Adds my games to those that the file holds by now, and returns the book that it saved.
pub fn save(path: Path, mine: Book) -> Book {
  claim if succeeds { result.is_as_good_as(mine) }

  // It only ever replaces the file whole, in its turn.
  claim never uses files except [io.update]

  var saved = copy mine
  io.update(path, wait: longest_wait, contents => {
    saved = merge(contents else [], mine)
    saved.contents()
  })

  saved
}

fn merge(contents: [u8], mine: Book) -> Book {
  // No job's points or stars are lowered, whether they were in the file or are mine.
  claim if succeeds {
    result.is_as_good_as(mine)
      and any book.parse(text) returned theirs { text == contents and result.is_as_good_as(theirs) }
  }

  var merged = book.parse(contents)
  merged.add_all(mine)
  merged
}
