import sim
import system { FakeDisk, FakeLog }
import tasks
import ./book { BadLine, book_of, file_of }
import ./known_games {
  first_job_408, idle_line, second_job_612, second_job_612_tied, third_job_608,
}

with Fs, Disk, FileInfo, FileControl = FakeDisk.new(), Log = FakeLog.new()

test "a missing file is an empty book, and one that can't be read isn't" {
  expect load("book") == Book.new() and Fs.files.is_empty()
  Fs.files["book"] = file_of([first_job_408])
  expect load("book") == book_of([first_job_408])
  Fs.denied = ["book"]
  expect load("book") fails io.Error { reason: :denied, .. }
}

test "a save takes in what the file holds, as earlier games" {
  Fs.files["book"] = file_of([third_job_608, second_job_612])
  saved = save("book", book_of([first_job_408, second_job_612_tied, idle_line(3, 70)]))
  expect Fs.files["book"] == file_of([first_job_408, second_job_612, third_job_608])
    and saved == load("book")
}

test "a file that has gone bad is left untouched" {
  Fs.files["book"] = file_of([third_job_608, "oops"])
  expect save("book", book_of([first_job_408])) fails BadLine { number: 2 }
  expect Fs.files["book"] == file_of([third_job_608, "oops"]) and Fs.files.size == 1
}

test "a full disk leaves the old book" {
  Fs.files["book"] = file_of([third_job_608])
  Fs.free_bytes = each(0, 100)
  expect save("book", book_of([first_job_408])) fails io.Error { reason: :full, .. }
  expect Fs.files["book"] == file_of([third_job_608]) and Fs.files.size == 1
}

test "a power cut at any point of a save leaves the old book or the new one" {
  _ = save("book", book_of([third_job_608]))
  Disk.power_loss_after = each(0..12)
  var is_saved = true
  _ = save("book", book_of([first_job_408])) catch _ { is_saved = false }
  Disk.restart(each(0..10))
  contents = io.read("book")
  expect contents == file_of([first_job_408, third_job_608])
    or (not is_saved and contents == file_of([third_job_608]))
}

test "whatever fails or crashes during a save, the book is always the old one or the new one" {
  _ = save("book", book_of([third_job_608]))
  mine = book_of([first_job_408])
  wholes = [file_of([third_job_608]), file_of([first_job_408, third_job_608])]
  always(
    () => wholes.has(Fs.files["book"]),
    () => {
      simulate(() => sim.with_crashes(() => {
        _ = save("book", mine) catch _ {}
      }))
    },
  )
}

test "windows that save at the same time keep each other's games" {
  books = [first_job_408, second_job_612, third_job_608].map(line => book_of([line]))
  _ = simulate(only: [], () => tasks.map(books, mine => save("book", mine)))
  expect Fs.files["book"] == file_of([first_job_408, second_job_612, third_job_608])
}
