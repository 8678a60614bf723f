import ./plans

// The four lines of a score, on the first job's level shelf.
fn lines_for(score: Score) -> List<Text> {
  var frame = Frame.new((80, 24))
  draw(edit frame, Job.new(plans.all[0]), score)
  frame.text().lines()[first_row..first_row + 4].map(line => copy line.trim())
}

test "each line has its own count and its own points, and the last adds them up" {
  score = Score { marbles: 5, potted: 4, matched: 3, crookedness: 0, is_crooked_enough: false }
  expect lines_for(score) == [
    "☆ 4 of 5 potted                    400",
    "☆ 3 of 5 in the right cup          300",
    "☆ 0.0° crooked (dare 4.0°)           0",
    "Score                            700",
  ]
}

test "each star is shown by itself" {
  (potted, matched, stars) = each((1, 1, "☆☆"), (2, 1, "★☆"), (2, 2, "★★"))
  (is_crooked_enough, last_star) = each((false, "☆"), (true, "★"))
  lines = lines_for(Score { marbles: 2, potted, matched, crookedness: 0, is_crooked_enough })
  expect lines[..3].map(line => line.cut(' ').0).join("") == "{stars}{last_star}"
}
