import ./bubble { max_tilt }

const near_cup = Cup { column: 24, reach: 3, kind: :glass }
const bare = Room { cups: [] }

fn landing_column(marble: Marble, tilt: Tilt, room: Room) -> Int {
  :spilled(x) = marble.fate(tilt, room) else panic("it didn't reach the floor")
  room_column(x)
}

test "a gentle slope moves steel, and leaves glass and clay" {
  expect landing_column(resting(:steel, 0), -200, bare) < -shelf_reach
  expect resting(:glass, 0).is_still(-200, bare) and resting(:clay, 0).is_still(-200, bare)
}

test "a steeper slope throws a marble further" {
  marble = resting(:glass, 0)
  expect landing_column(marble, 300, bare) < landing_column(marble, 800, bare)
}

test "a cup takes what falls between its rims, and nothing else" {
  column = each(19..30)
  flight = Flight { x: column * per_column, speed: 0, depth: 0 }
  fate = Marble { kind: :clay, place: :falling(flight) }.fate(0, Room { cups: [near_cup] })
  expect fate == if 21 <= column <= 27 { :potted(flight.x, near_cup) } else { :spilled(flight.x) }
}

test "a slow marble drops through a knothole, and a fast one jumps it" {
  room = Room { cups: [], knotholes: [10] }
  expect landing_column(resting(:steel, 0), 150, room) < 14
  expect landing_column(resting(:steel, 0), 600, room) > shelf_reach
}

test "a marble bounces off either wall" {
  sign = each(-1, 1)
  flight = Flight { x: sign * 38 * per_column, speed: sign * per_column, depth: 0 }
  expect sign * landing_column(Marble { kind: :steel, place: :falling(flight) }, 0, bare) < 38
}

test "a fast marble coasts on a level shelf, and a crawling one stops" {
  sign = each(-1, 1)
  expect 0 < sign * rolling_speed(sign * crawl_speed, 0, :steel) < crawl_speed
  expect rolling_speed(sign * (crawl_speed - 1), 0, :steel) == 0
}

test "a marble that would stop short of the end isn't lost by raising that end" {
  sign = each(-1, 1)
  raised = each(0, 100, 101, 110)
  crawling = Marble { kind: :steel, place: :rolling(sign * 732_000, sign * 1999) }
  (:rolling(x, _) | :spilled(x)) = crawling.fate(-sign * raised, bare) else panic("it's in a cup")
  expect sign * room_column(x) <= shelf_reach
}

test "on any fixed slope, a marble stays in the room and stops within a minute" {
  kind = each(Kind.all)
  speed = each(0, crawl_speed, 30_000, 96_000)
  for tilt in -max_tilt..=max_tilt {
    var marble = Marble { kind, place: :rolling(-shelf_reach * per_column, speed) }, ticks = 0
    while ticks < 1200 and not marble.is_still(tilt, bare) {
      marble = marble.after(tilt, bare)
      ticks += 1
    }

    expect ticks < 1200
    if marble.place is :spilled(x) { expect room_column(x).abs() <= room_reach }
  }
}

test "a marble that flies over a cup isn't potted by it" {
  flight = Flight { x: 21 * per_column, speed: per_column / 2, depth: 0 }
  marble = Marble { kind: :glass, place: :falling(flight) }
  expect landing_column(marble, 0, Room { cups: [near_cup] }) > near_cup.column + near_cup.reach
}

test "the shelf turns about its middle, and a positive tilt lowers its right end" {
  sign = each(-1, 1)
  end = sign * shelf_reach * per_column

  // At 10°, 18 columns drop by a little over three, which is a row and a half.
  expect 1500 < surface_depth(end, sign * 1000) < 1600
  expect surface_depth(-end, sign * 1000) == -surface_depth(end, sign * 1000)
  expect surface_depth(0, sign * 1000) == 0
}
