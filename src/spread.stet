// Chooses where to draw the marbles that are at rest, so that none hides another.
import ./marble { Marble, Room, column_of, per_column, room_reach, shelf_reach }

type Surface = shelf | floor
data Spot { surface: Surface, column: Int }

// The marbles as they're drawn. These are copies for the picture, and the job keeps the true ones.
pub fn apart(marbles: [Marble], room: Room) -> List<Marble> {
  var shown = copy marbles
  for i in 0..shown.size {
    spot = spot_of(shown[i]) else continue
    if not is_taken(spot, shown[..i]) { continue }
    column = nearest_free(spot, shown, room) else panic("the job has more marbles than columns")
    shown[i].place = match spot.surface {
      :shelf => :rolling(column * per_column, 0)
      :floor => :spilled(column * per_column)
    }
  }

  shown
}

// Where a marble is at rest, or none if it's moving or in a cup.
fn spot_of(one: Marble) -> Spot? {
  match one.place {
    :rolling(x, 0) => Spot { surface: :shelf, column: column_of(x) }
    :spilled(x) => Spot { surface: :floor, column: column_of(x) }
    :rolling(_, _) | :falling(_) | :potted(_, _) => none
  }
}

fn is_taken(spot: Spot, marbles: [Marble]) -> Bool { marbles.any(one => spot_of(one) == spot) }

// Whether there's wood here, or floor that has no cup's name on it.
fn can_show_marble(spot: Spot, room: Room) -> Bool {
  match spot.surface {
    :shelf => spot.column.abs() <= shelf_reach and not room.has_knothole(spot.column)
    :floor => spot.column.abs() <= room_reach
      and room.cups.all(cup => (spot.column - cup.column).abs() > cup.reach)
  }
}

// A tie goes to the column that's nearer the middle, and then to the left one.
fn nearest_free(from: Spot, marbles: [Marble], room: Room) -> Int? {
  free = List.filled_by(2 * room_reach + 1, i => i - room_reach).filter(column => {
    spot = Spot { ..from, column }
    can_show_marble(spot, room) and not is_taken(spot, marbles)
  })

  free.min_by(column => ((column - from.column).abs(), column.abs(), column))
}
