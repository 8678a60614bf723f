// Chooses where to draw the marbles that are at rest, so that none hides another.
import ./marble { Marble, Room, per_column, room_column, room_reach, shelf_reach }

type Surface = shelf | floor
data Spot { surface: Surface, column: Int }

// The marbles as they're drawn. These are copies for the picture, and the job keeps the true ones.
pub fn apart(marbles: [Marble], room: Room) -> List<Marble> {
  // Each keeps its kind, and one that's at rest stays on its own surface.
  claim result.size == marbles.size
  claim every i, one in marbles { is_same_but_for_column(result[i], one) }

  // No marble at rest hides another.
  claim every i, one in result {
    if spot_of(one) is some(spot) { not is_taken(spot, result[..i]) }
  }

  // The only ones that are moved are at rest in an earlier one's column, and they go where a marble
  // can be shown.
  claim every i, one in marbles {
    if has_to_move(marbles, i) { is_well_placed(result[i], room) } else { result[i] == one }
  }

  var shown = copy marbles
  for i in 0..shown.size {
    invariant every later in i..marbles.size { shown[later] == marbles[later] }
    invariant every done in 0..i {
      if has_to_move(marbles, done) {
        is_well_placed(shown[done], room)
      } else {
        shown[done] == marbles[done]
      }
    }

    // A moved marble is in nobody's true column, so it never makes a later one move.
    invariant every done in 0..i {
      shown[done] == marbles[done] or every one in marbles { spot_of(one) != spot_of(shown[done]) }
    }

    spot = spot_of(shown[i]) else continue
    if not is_taken(spot, shown[..i]) { continue }
    column = nearest_free(spot, shown, room) else panic("the job has more marbles than columns")
    shown[i].place = match spot.surface {
      :shelf => :rolling(column * per_column, 0)
      :floor => :spilled(column * per_column)
    }
  }

  shown
}

spec fn is_same_but_for_column(a: Marble, b: Marble) -> Bool {
  a.kind == b.kind and spot_of(a)?.surface == spot_of(b)?.surface
}

spec fn has_to_move(marbles: [Marble], i: Int) -> Bool {
  0 <= i < marbles.size
    and spot_of(marbles[i]) is not none
    and any earlier in 0..i { spot_of(marbles[earlier]) == spot_of(marbles[i]) }
}

spec fn is_well_placed(one: Marble, room: Room) -> Bool {
  spot_of(one) is some(spot) and can_show_marble(spot, room)
}

// Where a marble is at rest, or none if it's moving or in a cup.
fn spot_of(one: Marble) -> Spot? {
  match one.place {
    :rolling(x, 0) => Spot { surface: :shelf, column: room_column(x) }
    :spilled(x) => Spot { surface: :floor, column: room_column(x) }
    :rolling(_, _) | :falling(_) | :potted(_, _) => none
  }
}

fn is_taken(spot: Spot, marbles: [Marble]) -> Bool { marbles.any(one => spot_of(one) == spot) }

// Whether there's wood here, or floor that has no cup's name on it.
fn can_show_marble(spot: Spot, room: Room) -> Bool {
  match spot.surface {
    :shelf => spot.column.abs() <= shelf_reach and not room.has_knothole(spot.column)
    :floor => spot.column.abs() <= room_reach
      and room.cups.all(cup => (spot.column - cup.column).abs() > cup.reach)
  }
}

// A tie goes to the column that's nearer the middle, and then to the left one.
fn nearest_free(from: Spot, marbles: [Marble], room: Room) -> Int? {
  claim if result is some(column) {
    can_show_marble(Spot { ..from, column }, room)
      and not is_taken(Spot { ..from, column }, marbles)
  }

  free = List.filled_by(2 * room_reach + 1, i => i - room_reach).filter(column => {
    spot = Spot { ..from, column }
    can_show_marble(spot, room) and not is_taken(spot, marbles)
  })

  free.min_by(column => ((column - from.column).abs(), column.abs(), column))
}
