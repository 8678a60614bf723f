import ./plans { job_count }

test "each job's lesson earns three stars, with strokes at least three ticks apart" {
  number = each(0..job_count)
  lesson = of(number)
  expect lesson.number == number and lesson.stars == 3
  for at in 3..=lesson.strokes.size {
    expect lesson.strokes[at - 3..at].count(stroke => stroke is not none) <= 1
  }
}
