import ./marble { Flight, Place, resting }
import ./plans

const bare = Room { cups: [] }

fn spilled(column: Int) -> Marble {
  Marble { kind: :steel, place: :spilled(column * per_column) }
}

fn columns(marbles: [Marble], room: Room) -> List<Int> {
  apart(marbles, room).filter_map(one => spot_of(one)?.column)
}

test "the shelf and the floor don't take columns from each other" {
  marbles = [resting(:clay, 5), spilled(5), spilled(4), resting(:clay, 5)]
  expect columns(marbles, bare) == [5, 5, 4, 4]
}

test "in the very middle, the left comes first" {
  expect columns(List.filled(4, resting(:glass, 0)), bare) == [0, -1, 1, -2]
}

test "a marble is moved across a knothole if that's nearest, and never through a wall" {
  holed = Room { cups: [], knotholes: [14] }
  expect columns(List.filled(5, resting(:clay, 16)), holed) == [16, 17, 18, 12, 11]
  sign = each(-1, 1)
  expect columns(List.filled(3, spilled(39 * sign)), bare) == [39 * sign, 38 * sign, 37 * sign]
}

test "a marble that's moving or in a cup is never moved, and takes no column" {
  room = plans.all[0].room
  x = each(4, 5) * per_column
  place: Place = each(
    :rolling(x, 1),
    :rolling(x, -1),
    :falling(Flight { x, speed: 0, depth: 0 }),
    :potted(x, room.cups[0]),
  )
  other = Marble { kind: :glass, place }
  expect apart([other, resting(:clay, 5), resting(:clay, 5), other], room)
    == [other, resting(:clay, 5), resting(:clay, 4), other]
}

test "every job has columns for all its marbles, on the shelf and on the floor" {
  plan = plans.all[each(0..plans.all.size)]
  heap = List.filled(plan.marbles.size, each(resting(:clay, 0), spilled(0)))
  expect Set.of(columns(heap, plan.room)).size == plan.marbles.size
}
