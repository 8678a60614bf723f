// Reads and saves the record book's file, which other windows may be saving too.
import io
import ./book { Book }

// The screen is frozen during a save, so it gives up on a window that's stuck in its own.
const longest_wait = 5s

pub fn load(path: Path) -> Book {
  contents = io.read(path) catch io.Error { reason: :missing, .. } { return Book.new() }
  book.parse(contents)
}

// Adds my games to those that the file holds by now, and returns the book that it saved.
pub fn save(path: Path, mine: Book) -> Book {
  var merged = Book.new()
  io.update(path, wait: longest_wait, contents => {
    merged = book.parse(contents else [])
    merged.add_all(mine)
    merged.contents()
  })

  merged
}
