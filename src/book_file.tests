import sim
import system { FakeDisk, FakeLog }
import tasks
import ./book { BadLine, book_of, file_of }
import ./playing { line_of }

with Fs, Disk, FileInfo, FileControl = FakeDisk.new(), Log = FakeLog.new()

const first = line_of(1, ">", 10, 248)
const second = line_of(2, ">", 20, 255)
const third = line_of(3, ">", 288, 0)

test "a missing file is an empty book, and one that can't be read isn't" {
  expect load("book") == Book.new() and Fs.files.is_empty()
  Fs.files["book"] = file_of([first])
  expect load("book") == book_of([first])
  Fs.denied = ["book"]
  expect load("book") fails io.Error { reason: :denied, .. }
}

test "a save takes in what the file holds, as earlier games" {
  Fs.files["book"] = file_of([third, second])
  tied = line_of(2, "<", 15, 256)
  saved = save("book", book_of([first, tied, line_of(3, ">", 0, 70)]))
  expect Fs.files["book"] == file_of([first, second, third]) and saved == load("book")
}

test "a file that has gone bad is left untouched" {
  Fs.files["book"] = file_of([third, "oops"])
  expect save("book", book_of([first])) fails BadLine { number: 2 }
  expect Fs.files["book"] == file_of([third, "oops"]) and Fs.files.size == 1
}

test "a full disk leaves the old book" {
  Fs.files["book"] = file_of([third])
  Fs.free_bytes = each(0, 100)
  expect save("book", book_of([first])) fails io.Error { reason: :full, .. }
  expect Fs.files["book"] == file_of([third]) and Fs.files.size == 1
}

test "a power cut at any point of a save leaves the old book or the new one" {
  _ = save("book", book_of([third]))
  Disk.power_loss_after = each(0..12)
  var is_saved = true
  _ = save("book", book_of([first])) catch _ { is_saved = false }
  Disk.restart(each(0..10))
  contents = io.read("book")
  expect contents == file_of([first, third]) or (not is_saved and contents == file_of([third]))
}

test "whatever fails or crashes during a save, the book is always the old one or the new one" {
  _ = save("book", book_of([third]))
  mine = book_of([first])
  wholes = [file_of([third]), file_of([first, third])]
  always(
    () => wholes.has(Fs.files["book"]),
    () => {
      simulate(() => sim.with_crashes(() => {
        _ = save("book", mine) catch _ {}
      }))
    },
  )
}

test "windows that save at the same time keep each other's games" {
  books = [first, second, third].map(line => book_of([line]))
  _ = simulate(only: [], () => tasks.map(books, mine => save("book", mine)))
  expect Fs.files["book"] == file_of([first, second, third])
}
