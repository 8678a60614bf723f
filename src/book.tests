import ./game { game_on, made_up }
import ./known_games {
  first_job_408, first_job_idle, second_job_410, second_job_508, second_job_612,
  second_job_612_tied, third_job_608,
}

// A book that has taken in the games on these lines, in order.
pub fn book_of(lines: [Text]) -> Book {
  var book = Book.new()
  for line in lines { book.add(game_on(line)) }
  book
}

pub fn file_of(lines: [Text]) -> List<u8> { lines.map(line => "{line}\n").join("").into_bytes() }

test "a job keeps its points game and then its stars game, once if they're the same" {
  var book = book_of([second_job_410, second_job_508])
  expect book.contents() == file_of([second_job_508, second_job_410])
  expect book.best(1) == Best { points: 508, stars: 1 }
    and book.points_game(1) == game_on(second_job_508)

  book.add(game_on(second_job_612))
  expect book.contents() == file_of([second_job_612])
}

test "on a full tie, the earlier line stays" {
  (earlier, later) =
    each((second_job_612, second_job_612_tied), (second_job_612_tied, second_job_612))
  expect parse(file_of([earlier, later])).contents() == file_of([earlier])
}

test "lines are read in any order, with blank ones between, and written in job order" {
  book = parse("\n{third_job_608}\r\n \t\r\n\n{first_job_idle}\n{third_job_608}\n{first_job_408}")
  expect book.contents() == file_of([first_job_408, third_job_608])
  expect parse(each("", "\n\n")).contents().is_empty()
}

test "the first bad line is named, counting blank ones, even if it isn't text" {
  good = first_job_idle
  expect parse("oops") fails BadLine { number: 1 }
  expect parse("{good}\n\n{good}.\noops\n") fails BadLine { number: 3 }
  expect parse(concat(["{good}\n", [0xff], "\n{good}\n"])) fails BadLine { number: 2 }
}

// There are few scores, so that ties are common.
type Small = Int where 0 <= it <= 2
type Scores = List<(JobNumber, Small, Small)> where it.size <= 40

test "a book keeps what a search of all its games finds" (scores: Scores, split: u8) {
  games = List.filled_by(scores.size, i => made_up(scores[i].0, scores[i].1, scores[i].2, i))
  var book = Book.new(), later = Book.new(), expected = List<u8>()
  for i, one in games {
    if i < split % (games.size + 1) { book.add(one) } else { later.add(one) }
  }

  book.add_all(later)
  for number in 0..job_count {
    own = games.filter(one => one.number == number)
    by_points = own.sorted_by(one => (-one.points, -one.stars))
    by_stars = own.sorted_by(one => (-one.stars, -one.points))
    expect book.points_game(number) == by_points.first()
    expect book.best(number).points == (by_points.first()?.points else 0)
    expect book.best(number).stars == (by_stars.first()?.stars else 0)

    var kept = by_points.first_items(1) + by_stars.first_items(1)
    kept.dedup()
    for one in kept { expected += one.line() + ['\n'] }
  }

  expect book.contents() == expected
}
