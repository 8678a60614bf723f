import ./bubble { max_tilt }
import ./job { tilted }
import ./marble { Place, Room, resting, room_reach }
import ./plans { JobNumber, Plan }
import ./playing { Pile, can_lie_at, colors_of, columns_with, pile_at, play_out, steer, wild_game }

const any_marble = "●○◉"

// Each leaves one more eighth of its cell empty than the last.
const plank_blocks = "█▇▆▅▄▃▂▁"

fn frame_of(job: Job) -> Frame {
  var frame = Frame.new((80, 24))
  draw(edit frame, job)
  frame
}

fn rows_of(job: Job) -> List<Text> { frame_of(job).text().lines().map(row => copy row) }

fn any_plan() -> Plan { plans.all[each(0..plans.all.size)] }

fn cell(rows: [Text], column: Int, row: Int) -> Char {
  rows[row].char_list().get(middle_column + column) else ' '
}

// How many eighths of a row below the screen's top the wood starts, or none for a gap.
fn wood_top(rows: [Text], column: Int) -> Int? {
  for row in slope_row + 1..rim_row {
    if plank_blocks.char_list().find(cell(rows, column, row)) is some(empty) {
      return 8 * row + empty
    }
  }

  none
}

test "a cup has room to show every marble of its job" {
  for plan in plans.all {
    for cup in plan.room.cups {
      var frame = Frame.new((80, 24))
      potted = plan.marbles.map(_ => Marble { kind: :steel, place: :potted(0, cup) })
      draw_cup(edit frame, cup, potted)
      row = frame.text().lines()[rim_row].trim()
      expect row.starts_with("▐") and row.ends_with("▌") and row.count("●") == potted.size
    }
  }
}

test "marbles in a cup stand apart for as long as there's room" {
  (count, picture) = each((1, "▐  ●  ▌"), (2, "▐ ● ● ▌"), (3, "▐● ● ●▌"), (4, "▐ ●●●●▌"))
  cup = Cup { column: 0, reach: 2, kind: :steel }
  var frame = Frame.new((80, 24))
  draw_cup(edit frame, cup, List.filled(count, Marble { kind: :steel, place: :potted(0, cup) }))
  expect frame.text().lines()[rim_row].trim() == picture
}

test "the plank's underside is drawn in reverse, so that it joins the wood above it" {
  frame = frame_of(tilted(Job.new(plans.all[0]), each(-300, 300)))
  (row, is_underside) = each((shelf_row - 1, false), (shelf_row + 1, true))
  planks = frame.runs()[row].filter(run => not columns_with(run.text, plank_blocks).is_empty())
  expect not planks.is_empty() and planks.all(run => run.style.reverse == is_underside)
}

test "the shelf is drawn whole at every slope, with a gap at each knothole" {
  game = wild_game(Plan { ..any_plan(), marbles: [] })
  expect game.any(job => job.tilt > 400) and game.any(job => job.tilt < -400)
  every_slope = List.filled_by(2 * max_tilt + 1, i => tilted(game[0], i - max_tilt))
  for job in game.filter(job => not job.is_fixed()) + every_slope {
    rows = rows_of(job)
    for column in -shelf_reach - 1..=shelf_reach + 1 {
      is_gap = column.abs() > shelf_reach or job.plan.room.has_knothole(column)
      top = wood_top(rows, column)
      expect (top is none) == is_gap

      // A column is four eighths of a row wide.
      drop = 4.0 * F64(column) * (F64(job.tilt) / 100.0).to_radians().tan()
      found = top else continue
      expect (F64(found - 8 * shelf_row) - drop).abs() < 1.5

      // The plank is a row thick, so what doesn't fit in its top cell hangs into the next.
      (upper, lower) = (cell(rows, column, found / 8), cell(rows, column, found / 8 + 1))
      expect (lower == upper) == (found % 8 > 0)
    }
  }
}

test "the true slope is given in degrees, and lights up the marbles that it would move" {
  for job in wild_game(any_plan()) {
    frame = frame_of(job)
    size = (F64(job.tilt.abs() / 10) / 10.0).to_fixed(1)
    arrow = ["↙", "Rolls", "↘"][job.tilt.sign() + 1]
    expect frame.text().lines()[slope_row].words().list()[..4]
      == ["True", "slope", "{size}°", arrow]

    lit = frame.runs()[slope_row].filter(run => run.style.bold)
    for (kind, legend) in [
      (Kind.steel, "steel 1.0°"),
      (:glass, "glass 2.5°"),
      (:clay, "clay 4.5°"),
    ] {
      rolls = not resting(kind, 0).is_still(job.tilt, Room { cups: [] })
      expect lit.any(run => run.text.contains(legend)) == rolls
      expect lit.all(run => not run.text.contains(legend) or run.style.color == color_of(kind))
    }
  }
}

test "his hand lifts the end that's going up, until the screws take its place" {
  for job in wild_game(Plan { ..any_plan(), marbles: [] }) {
    rows = rows_of(job)
    lifted = rows.flat_map(row => columns_with(row, "▲")).map(column => column - middle_column)
    change = if job.is_fixed() { 0 } else { job.carpenter.adjustment() }
    expect lifted == if change == 0 { [] } else if change > 0 { [-17] } else { [17] }

    screws = rows.flat_map(row => columns_with(row, "+")).map(column => column - middle_column)
    expect screws.sorted() == if job.is_fixed() { [-17, 17] } else { [] }
  }
}

test "a loose marble is drawn once, in its own column, on the wood or in the air or on the floor" {
  plan = any_plan()
  one = plan.marbles[each(0, 1)]
  for job in wild_game(Plan { ..plan, marbles: [one] }) {
    rows = rows_of(job)
    below_legend = List.filled_by(rim_row + 1 - slope_row, i => slope_row + 1 + i)
    [row] = below_legend.filter(row => rows[row].contains(glyph(one.kind))) else panic("not once")
    [drawn] = columns_with(rows[row], any_marble) else panic("not once")
    column = drawn - middle_column
    match job.marbles[0].place {
      :rolling(x, _) => {
        expect column == room_column(x)
        if wood_top(rows, column) is some(top) { expect top / 8 == row + 1 }
      }
      :falling(flight) => {
        expect column == room_column(flight.x)
        expect ((row + 1 - shelf_row) * per_row - flight.depth).abs() < per_row * 3 / 4
      }
      :spilled(x) => expect column == room_column(x) and row == rim_row + 1
      :potted(_, cup) => expect column == cup.column and row == rim_row
    }
  }
}

// A slow model of one surface: the columns in which its marbles at rest are drawn.
fn model_columns(true_columns: [Int], is_spilled: Bool, room: Room) -> List<Int> {
  var drawn = List<Int>()
  for i, own in true_columns {
    var choices = List<Int>()
    if not true_columns[..i].has(own) { choices.push(own) }
    inward = if own < 0 { 1 } else { -1 }
    for distance in 1..=2 * room_reach {
      for column in [own + distance * inward, own - distance * inward] {
        is_taken = true_columns.has(column) or drawn.has(column)
        if can_lie_at(column, is_spilled, room) and not is_taken { choices.push(column) }
      }
    }

    drawn.push(choices[0])
  }

  drawn
}

test "marbles at rest are drawn where the model puts them" (
  number: JobNumber,
  pile: Pile,
  tilt: Tilt,
) {
  plan = plans.all[number]
  for middle in -room_reach..=room_reach {
    marbles = pile_at(middle, pile, plan.room)
    rows = rows_of(tilted(Job.new(Plan { ..plan, marbles }), tilt))
    for is_spilled in [false, true] {
      here = marbles.filter(one => (one.place is :spilled(_)) == is_spilled)
      true_columns = here.map(one => {
        (:rolling(x, _) | :spilled(x)) = one.place else panic("it isn't at rest")
        room_column(x)
      })

      for i, column in model_columns(true_columns, is_spilled, plan.room) {
        row = if is_spilled {
          rim_row + 1
        } else {
          (wood_top(rows, column) else panic("no wood")) / 8 - 1
        }

        expect "{cell(rows, column, row)}" == glyph(here[i].kind)
      }
    }
  }
}

test "once the slope is fixed, ▾ is over the place where the marble comes down" {
  sign = each(-1, 1)
  var job = Job.new(Plan { ..plans.all[0], marbles: [resting(:glass, -18 * sign)] })
  expect columns_with(rows_of(job)[rim_row - 1], "▾").is_empty()
  steer(edit job, [(300 * sign, 45)], _ => {})
  while not job.is_fixed() {
    steer(edit job, [(0, 3)], _ => {})
  }

  aims = columns_with(rows_of(job)[rim_row - 1], "▾")
  play_out(edit job, [], _ => {})

  (:potted(x, _) | :spilled(x)) = job.marbles[0].place else panic("it stayed on the shelf")
  expect x * sign > 0 and aims == [middle_column + room_column(x)]
  expect columns_with(rows_of(job)[rim_row - 1], "▾").is_empty()
}

test "each cup is drawn around its mouth, with the name of its kind" {
  plan = any_plan()
  rows = rows_of(Job.new(plan))
  cups = plan.room.cups
  expect columns_with(rows[rim_row], "▐")
    == cups.map(cup => middle_column + cup.column - cup.reach - 1)
  expect columns_with(rows[rim_row], "▌")
    == cups.map(cup => middle_column + cup.column + cup.reach + 1)
  for cup in cups {
    label =
      List.filled_by(2 * cup.reach + 1, i => cell(rows, cup.column - cup.reach + i, rim_row + 1))
    expect label.filter(letter => letter != ' ') == cup.kind.name.char_list()
  }
}

test "a marble looks as the legend says that its kind does" {
  expect rows_of(Job.new(plans.all[0]))[slope_row]
    .ends_with("● steel 1.0°  ○ glass 2.5°  ◉ clay 4.5°")
}

test "a kind's symbol has its color, in the legend, on the shelf, in the air and in any cup" {
  for job in wild_game(any_plan()) {
    for run in frame_of(job).runs().flat_map(row => row) {
      for kind in Kind.all {
        if run.text.contains(glyph(kind)) { expect run.style.color == color_of(kind) }
      }
    }
  }
}

test "a marble on the floor or in another kind's cup keeps its own color" {
  plan = any_plan()
  kind = each(Kind.all)
  place: Place = each(:spilled(0), :potted(0, plan.room.cups[0]))
  frame = frame_of(Job.new(Plan { ..plan, marbles: List.filled(2, Marble { kind, place }) }))
  row = if place is :spilled(_) { rim_row + 1 } else { rim_row }
  colors = colors_of(frame.runs()[row])
  expect columns_with(frame.text().lines()[row], any_marble).map(column => colors[column])
    == [color_of(kind), color_of(kind)]
}

test "each ▾ has the color of a marble that's going to land under it" {
  plan = any_plan()
  var kinds_seen = Set<Kind>()
  for job in wild_game(plan) {
    frame = frame_of(job)
    colors = colors_of(frame.runs()[rim_row - 1])
    loose = job.marbles.filter(one => one.place is :rolling(_, _) | :falling(_))
    for column in columns_with(frame.text().lines()[rim_row - 1], "▾") {
      owner = loose.first_where(one => {
        one.fate(job.tilt, plan.room) is :potted(x, _) | :spilled(x)
          and middle_column + room_column(x) == column
          and color_of(one.kind) == colors[column]
      })

      kinds_seen.add(owner?.kind else panic("no marble of that color lands there"))
    }
  }

  expect plan.marbles.all(one => kinds_seen.has(one.kind))
}

test "a cup's sides and its name have the color of its kind, whatever is in it" {
  plan = any_plan()
  kind = each(Kind.all)
  marbles = plan.room.cups.map(cup => Marble { kind, place: :potted(0, cup) })
  runs = frame_of(Job.new(Plan { ..plan, marbles })).runs()
  (sides, names) = (colors_of(runs[rim_row]), colors_of(runs[rim_row + 1]))
  for cup in plan.room.cups {
    middle = middle_column + cup.column
    cells = [sides[middle - cup.reach - 1], sides[middle + cup.reach + 1]]
    expect cells.all(color => color == color_of(cup.kind))
    expect names[middle - cup.reach..=middle + cup.reach].all(color => color == color_of(cup.kind))
  }
}

test "the screws go through the plank, at its high end and its low end" {
  sign = each(-1, 1)
  var job = Job.new(Plan { ..plans.all[0], marbles: [] })
  steer(edit job, [(300 * sign, 90), (0, 300)], _ => {})
  expect job.is_fixed() and job.tilt * sign > 500

  rows = rows_of(job)
  for end in [-17, 17] {
    middle = 8 * shelf_row + 4 + 4 * end * job.tilt / 5730
    expect cell(rows, end, middle / 8) == '+'
  }
}
