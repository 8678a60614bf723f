// Marbles, and the room that they roll and fall through. They know the true slope and nothing else.
import ./bubble { Tilt }

// Distances are counted from the middle of the shelf's top, in these fractions of a screen cell.
pub const per_column = 40_000
pub const per_row = 1000

// The shelf and the room reach this many columns either way.
pub const shelf_reach = 18
pub const room_reach = 39

// How far below the shelf the cups' rims are.
pub const rim_depth = 8 * per_row

const gravity = 50

// A marble that's slower than this stops, unless it's going down a slope that beats its grip.
const crawl_speed = 2000

// A marble that's at least this fast jumps a knothole.
const jump_speed = 10_000

// A marble at rest stays there until the slope is steeper than its grip.
pub table Kind | grip: Int {
  steel        | 100
  glass        | 250
  clay         | 450
}

// A cup takes any marble, and pays more for its own kind. Its mouth is `reach` columns either way.
pub data Cup { column: Int, reach: Int, kind: Kind }

// A knothole is three columns wide, and is given by the middle one.
pub data Room { cups: List<Cup>, knotholes: List<Int> = [] }

pub data Flight { x: Int, speed: Int, depth: Int, sink: Int = 0 }

pub type Place =
  | rolling(x: Int, speed: Int)
  | falling(Flight)
  | potted(x: Int, cup: Cup)
  | spilled(x: Int)

pub data Marble { kind: Kind, place: Place }

pub fn resting(kind: Kind, column: Int) -> Marble {
  Marble { kind, place: :rolling(column * per_column, 0) }
}

// The nearest column of the room, counting from the shelf's middle.
pub fn room_column(x: Int) -> Int {
  claim -per_column <= 2 * (x - result * per_column) < per_column

  (x + per_column / 2).floor_div(per_column)
}

spec fn is_over_mouth(x: Int, cup: Cup) -> Bool {
  cup.column - cup.reach <= room_column(x) <= cup.column + cup.reach
}

// Whether the shelf carries a marble that's here, at this speed.
spec fn is_held_up(x: Int, speed: Int, room: Room) -> Bool {
  column = room_column(x)
  is_over_hole = any middle in room.knotholes { middle - 1 <= column <= middle + 1 }
  -shelf_reach <= column <= shelf_reach and (not is_over_hole or speed.abs() >= jump_speed)
}

// How far the shelf's top is below its middle. A radian is 5,730 hundredths of a degree, and a cell
// is twice as tall as it's wide.
pub fn surface_depth(x: Int, tilt: Tilt) -> Int { x * tilt * per_row / (2 * 5730 * per_column) }

pub fn Room.has_knothole(self, column: Int) -> Bool {
  @knotholes.any(middle => (column - middle).abs() <= 1)
}

// The marble one tick later.
pub fn Marble.after(self, tilt: Tilt, room: Room) -> Marble {
  claim result.kind == @kind

  // Nothing comes back out of a cup or up off the floor.
  claim if @place is :potted(_, _) | :spilled(_) { result == self }

  // It gets into a cup only by falling as far as the rim, over that cup's mouth.
  claim if result.place is :potted(x, cup) and @place is not :potted(_, _) {
    @place is :falling(flight)
      and flight.depth >= rim_depth
      and x == flight.x
      and room.cups.has(cup)
      and is_over_mouth(x, cup)
  }

  // At the rims it's potted if there's a mouth below it, and spilled if there's none.
  claim if @place is :falling(flight) and flight.depth >= rim_depth {
    if any cup in room.cups { is_over_mouth(flight.x, cup) } {
      result.place is :potted(_, _)
    } else {
      result.place == :spilled(flight.x)
    }
  }

  // Until then it falls ever faster, and never past the rims. Either wall turns it back, and
  // nothing else changes its sideways speed.
  claim if @place is :falling(flight) and flight.depth < rim_depth {
    result.place is :falling(next)
      and next.sink > flight.sink
      and next.depth == min(flight.depth + next.sink, rim_depth)
      and next.x == flight.x + next.speed
      and if -room_reach <= room_column(flight.x + flight.speed) <= room_reach {
        next.speed == flight.speed
      } else {
        next.speed.sign() != flight.speed.sign() or flight.speed == 0
      }
  }

  // On the shelf, it moves by the speed that the slope gives it.
  claim if @place is :rolling(x, speed) {
    match result.place {
      :rolling(to, now) => now == rolling_speed(speed, tilt, @kind) and to == x + now
      :falling(flight) =>
        flight.speed == rolling_speed(speed, tilt, @kind) and flight.x == x + flight.speed
      else => false
    }
  }

  // It leaves the shelf exactly when it's past an end, or is too slow to jump a knothole, and it
  // falls from the height of the shelf there.
  claim if @place is :rolling(_, _) {
    match result.place {
      :rolling(x, speed) => is_held_up(x, speed, room)
      :falling(flight) => not is_held_up(flight.x, flight.speed, room)
        and flight.depth == surface_depth(flight.x, tilt)
        and flight.sink == 0
      else => false
    }
  }

  place = match @place {
    :rolling(x, speed) => roll(x, rolling_speed(speed, tilt, @kind), tilt, room)
    :falling(flight) => if flight.depth >= rim_depth { land(flight.x, room) } else { fall(flight) }
    :potted(_, _) | :spilled(_) => @place
  }

  Marble { kind: @kind, place }
}

// Where the marble ends up if the slope stays as it is.
pub fn Marble.fate(self, tilt: Tilt, room: Room) -> Place {
  // On a slope that doesn't change, no marble moves forever.
  claim terminates
  claim has_stopped(Marble { kind: @kind, place: result }, tilt, room)

  var marble = self
  while not marble.is_still(tilt, room) {
    invariant marble.kind == @kind
    decreases (way_to_go(marble.place, tilt).0, way_to_go(marble.place, tilt).1)

    marble = marble.after(tilt, room)
  }

  marble.place
}

// The stages that a marble has yet to go through, and how much is left of this one. It slows down
// while it rolls uphill, then heads for the low end, and then falls.
spec fn way_to_go(place: Place, tilt: Tilt) -> (Int, Int) {
  downhill = if tilt < 0 { -1 } else { 1 }
  match place {
    :rolling(_, speed) if speed * downhill < 0 => (4, speed.abs())
    :rolling(x, speed) =>
      (3, 2 * max((shelf_reach + 1) * per_column - x * downhill, 0) + min(speed.abs(), 1))
    :falling(flight) if flight.sink < 0 => (2, -flight.sink)
    :falling(flight) => (1, max(rim_depth - flight.depth, 0))
    :potted(_, _) | :spilled(_) => (0, 0)
  }
}

// It's in a cup, on the floor, or at rest on the wood with a grip that's enough for the slope.
pub spec fn has_stopped(marble: Marble, tilt: Tilt, room: Room) -> Bool {
  match marble.place {
    :rolling(x, speed) => speed == 0 and tilt.abs() <= marble.kind.grip and is_held_up(x, 0, room)
    :falling(_) => false
    :potted(_, _) | :spilled(_) => true
  }
}

pub fn Marble.is_still(self, tilt: Tilt, room: Room) -> Bool {
  claim result == has_stopped(self, tilt, room)

  @after(tilt, room) == self
}

fn rolling_speed(speed: Int, tilt: Tilt, kind: Kind) -> Int {
  // From rest, it sets off downhill exactly when the slope beats its grip.
  claim if speed == 0 {
    (result > 0) == (tilt > kind.grip) and (result < 0) == (tilt < -kind.grip)
  }

  // It never gains speed uphill or on the level.
  claim if tilt <= 0 { result <= max(speed, 0) }
  claim if tilt >= 0 { result >= min(speed, 0) }

  is_crawling = speed.abs() < crawl_speed
  if is_crawling and tilt.abs() <= kind.grip { return 0 }
  kept = if is_crawling and speed.sign() != tilt.sign() { 0 } else { speed - speed / 64 }
  pushed = kept + tilt
  pushed.sign() * max(pushed.abs() - kind.grip / 2, 0)
}

pub proof fn rolls_alike_both_ways(speed: i32, tilt: Tilt, kind: Kind) {
  claim rolling_speed(-Int(speed), -tilt, kind) == -rolling_speed(speed, tilt, kind)
}

// Raising an end never helps a marble toward it, and a degree more always holds back one that's
// moving.
pub proof fn slope_steers_marbles(speed: i32, kind: Kind, less: Tilt, more: Tilt) {
  require less <= more

  claim rolling_speed(speed, less, kind) <= rolling_speed(speed, more, kind)
  claim if more - less >= 100 and rolling_speed(speed, less, kind) != 0 {
    rolling_speed(speed, less, kind) < rolling_speed(speed, more, kind)
  }
}

fn roll(from: Int, speed: Int, tilt: Tilt, room: Room) -> Place {
  x = from + speed
  column = room_column(x)
  drops_through = room.has_knothole(column) and speed.abs() < jump_speed
  if column.abs() > shelf_reach or drops_through {
    :falling(Flight { x, speed, depth: surface_depth(x, tilt) })
  } else {
    :rolling(x, speed)
  }
}

fn fall(flight: Flight) -> Place {
  hits_wall = room_column(flight.x + flight.speed).abs() > room_reach
  speed = if hits_wall { -flight.speed / 2 } else { flight.speed }
  sink = flight.sink + gravity
  :falling(Flight { x: flight.x + speed, speed, depth: min(flight.depth + sink, rim_depth), sink })
}

fn land(x: Int, room: Room) -> Place {
  below = room.cups.first_where(cup => (room_column(x) - cup.column).abs() <= cup.reach)
  if below is some(cup) { :potted(x, cup) } else { :spilled(x) }
}
