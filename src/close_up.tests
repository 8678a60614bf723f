import ./carpenter { is_centered }
import ./plans
import ./playing { bubble_column, columns_with, wild_game }

fn rows_of(job: Job) -> List<Text> {
  var frame = Frame.new((80, 6))
  draw(edit frame, job)
  frame.text().lines().map(row => copy row)
}

fn any_wild_game() -> List<Job> { wild_game(plans.all[each(0..plans.all.size)]) }

// How many cells are filled in the gauge after this label.
fn gauge_after(row: Str, label: Str) -> Int {
  (_, some(rest)) = row.cut_text("{label} ") else panic("there's no {label}")
  cells = rest.cut(' ').0
  filled = cells.count("█")
  expect cells == "█".repeat(filled) + "░".repeat(12 - filled)
  filled
}

test "the bubble is clear of the marks exactly when it's centered" {
  for reading in -vial_end..=vial_end {
    expect ((screen_column(reading) - middle_column).abs() <= band_columns) == is_centered(reading)
  }
}

test "the vial is drawn to scale, from its left end to its right" {
  row = rows_of(Job.new(plans.all[0]))[vial_row]
  [left_end, left_mark, right_mark, right_end] = columns_with(row, "│") else panic("no vial")

  // The bubble's body is two columns either way.
  expect screen_column(-vial_end) - 3 == left_end and screen_column(vial_end) + 3 == right_end
  expect screen_column(-center_band) - 3 == left_mark
    and screen_column(center_band) + 3 == right_mark
  for reading in -vial_end..=vial_end {
    expect ((screen_column(reading) - middle_column) * vial_end - reading * reach).abs() < vial_end
  }
}

test "the bubble is drawn where it is, and ▼ where it was his lag ago" {
  game = any_wild_game()
  for tick, job in game {
    rows = rows_of(job)
    expect bubble_column(rows[vial_row]) == screen_column(job.bubble.position)

    then = tick - job.plan.temper.lag
    pointers = columns_with(rows[vial_row - 1], "▼")
    if then < 1 or job.is_fixed() {
      expect pointers.is_empty()
    } else {
      expect pointers == [screen_column(game[then].bubble.position)]
    }
  }
}

test "off center, a bubble surprises him beyond the ═══ and not within it" {
  for job in any_wild_game() {
    stretch = columns_with(rows_of(job)[vial_row + 1], "═")
    expect stretch.is_empty() == job.is_fixed()
    (some(first), some(last)) = (stretch.first(), stretch.last()) else continue
    expect stretch.size == last - first + 1

    // A cell holds some 33 readings, so those in the next cell at each end may go either way.
    for reading in -vial_end..=vial_end by 10 {
      column = screen_column(reading)
      if is_centered(reading) or column == first - 1 or column == last + 1 { continue }
      expect job.carpenter.is_surprised_by(reading) == (column < first or column > last)
    }
  }
}

test "steady tapping surprises the jumpy carpenter, but not while the bubble is over the ═══" {
  side = each(bubble.Side.all)
  var job = Job.new(plans.all[4])
  for tick in 0..60 {
    stretch = columns_with(rows_of(job)[vial_row + 1], "═")
    caution = job.carpenter.caution
    job.tick(if tick % 3 == 0 { side } else { none })
    if stretch.has(bubble_column(rows_of(job)[vial_row])) {
      expect job.carpenter.caution == caution
    }
  }

  expect job.carpenter.caution > 0
}

test "his caution and his count are shown as they are, after any number of surprises" {
  game = any_wild_game()
  expect game.any(job => job.carpenter.caution >= 2)
  for job in game {
    row = rows_of(job)[vial_row + 2]
    (streak, needed) = (job.carpenter.streak, job.carpenter.ticks_needed())
    expect row.starts_with(" Caution {job.carpenter.caution} ")
    expect row.ends_with(" {streak}/{needed} centered ticks")
    expect gauge_after(row, "Screws") == 12 * streak / needed
  }
}

test "the breath gauge follows the bubble's breath, and its face shows when it's winded" {
  game = any_wild_game()
  expect game.any(job => job.bubble.is_winded())
  for job in game {
    rows = rows_of(job)
    expect gauge_after(rows[vial_row + 2], "Breath") == 12 * job.bubble.breath / full_breath
    expect rows[vial_row].contains("(x_x)") == job.bubble.is_winded()
  }
}

test "the bubble faces the way of a stroke for four ticks" {
  (side, face) = each((bubble.Side.left, "(<< )"), (bubble.Side.right, "( >>)"))
  var job = Job.new(plans.all[0])
  job.tick(side)
  for tick in 0..6 {
    expect rows_of(job)[vial_row].contains(if tick < 4 { face } else { "(o.o)" })
    job.tick(none)
  }
}

test "he says what he's doing, and cries out for a moment at each surprise" {
  game = any_wild_game()
  for tick, job in game {
    speech = rows_of(job)[1]
    is_startled = job.carpenter.caution > game[max(tick - 25, 0)].carpenter.caution
    change = job.carpenter.adjustment()
    expect speech.contains(
      if job.is_fixed() {
        "Dead level"
      } else if is_startled {
        "Eh?!"
      } else if change != 0 {
        if change > 0 { "Left end's low" } else { "Right end's low" }
      } else {
        if is_centered(job.bubble.position) and tick > 0 { "Steady" } else { "Let's see" }
      }
    )
  }
}
