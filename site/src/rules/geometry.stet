// Everything that decides where the ice grows is a whole number, so that no browser's rounding can
// change it. x runs to the right and y runs down.
import json { Json }

part rounding

// The size of the window pane, in millimetres.
pub const pane_width = 960
pub const pane_height = 540

// A Vector is in micrometres, and this is how many of those make a millimetre.
pub const mm = 1000

// A place on the pane, in whole millimetres. Plans and journeys are written in these.
pub data Spot { x: Int, y: Int } where 0 <= x <= pane_width and 0 <= y <= pane_height
pub Spot is Json

pub fn Spot.new(x: Int, y: Int) -> Spot { Spot { x, y } }

pub fn Spot.nearest(x: Int, y: Int) -> Spot {
  Spot { x: x.clamp(0, pane_width), y: y.clamp(0, pane_height) }
}

pub fn Spot.halfway_to(self, other: Spot) -> Spot { Spot((@x + other.x) / 2, (@y + other.y) / 2) }
pub fn Spot.vector(self) -> Vector { Vector(@x * mm, @y * mm) }
pub fn Spot.distance_to(self, other: Spot) -> Int { @vector().minus(other.vector()).length() / mm }

// A position, a velocity or a heading.
pub data Vector { x: Int, y: Int }

pub fn Vector.new(x: Int, y: Int) -> Vector { Vector { x, y } }
pub fn Vector.plus(self, other: Vector) -> Vector { Vector(@x + other.x, @y + other.y) }
pub fn Vector.minus(self, other: Vector) -> Vector { Vector(@x - other.x, @y - other.y) }
pub fn Vector.dot(self, other: Vector) -> Int { @x * other.x + @y * other.y }
pub fn Vector.spot(self) -> Spot { Spot.nearest((@x + mm / 2) / mm, (@y + mm / 2) / mm) }

pub fn Vector.length(self) -> Int {
  claim result * result <= @x * @x + @y * @y < (result + 1) * (result + 1)
  claim max(@x.abs(), @y.abs()) <= result <= @x.abs() + @y.abs()

  @dot(self).isqrt()
}

// Whether two places are no more than this far apart, both across and down.
pub spec fn Vector.is_beside(self, reach: Int, other: Vector) -> Bool {
  -reach <= @x - other.x <= reach and -reach <= @y - other.y <= reach
}

pub fn Vector.is_on_pane(self) -> Bool {
  0 <= @x <= pane_width * mm and 0 <= @y <= pane_height * mm
}

pub fn Vector.square_distance(self, other: Vector) -> Int {
  (@x - other.x) * (@x - other.x) + (@y - other.y) * (@y - other.y)
}

pub fn Vector.is_within(self, distance: Int, other: Vector) -> Bool {
  claim if result and distance >= 0 { @is_beside(distance, other) }

  @square_distance(other) <= distance * distance
}

pub fn Vector.scaled(self, numerator: Int, denominator: Int) -> Vector {
  Vector(@x * numerator / denominator, @y * numerator / denominator)
}

// The same direction at another length. Zero has no direction, and stays zero.
pub fn Vector.with_length(self, length: Int) -> Vector {
  claim if length >= 0 { result.x.abs() <= length and result.y.abs() <= length }
  claim if 0 <= length <= @length() { result.is_beside(@length() - length, self) }
  claim if @x != 0 or @y != 0 { 2 * max(result.x.abs(), result.y.abs()) + 2 >= length } by {
    larger_share_keeps_half(@x, @length(), length)
    larger_share_keeps_half(@y, @length(), length)
  }

  // A length is rounded down, so this can overshoot, and by most if it starts from a tiny vector.
  claim if 0 <= length <= 7000 { result.length() * 2 <= length * 3 } by {
    diagonal_is_short(result, length, result.length())
  }

  claim if 0 <= length <= min(7000, 4 * @length()) { result.length() <= length + 4 } by {
    if @length() > 0 {
      overshoots_little(self, @length(), length, result, result.length())
    }
  }

  current = @length()
  if current == 0 { self } else { @scaled(length, current) }
}

// Turns clockwise by the angle whose tangent is `slope` thousandths, so 1000 is 45 degrees.
pub fn Vector.turned(self, slope: Int) -> Vector {
  claim 2 * max(result.x.abs(), result.y.abs()) + 2 >= @length()
  claim if @length() <= 7000 { result.length() <= @length() + 4 }

  Vector(@x * 1000 - @y * slope, @y * 1000 + @x * slope).with_length(@length())
}

// The point of the line from `start` to `end` that is closest to this one.
pub fn Vector.closest_on(self, start: Vector, end: Vector) -> Vector {
  claim min(start.x, end.x) <= result.x <= max(start.x, end.x)
  claim min(start.y, end.y) <= result.y <= max(start.y, end.y)

  line = end.minus(start)
  whole = line.dot(line)
  if whole <= 0 { return start }
  start.plus(line.scaled(@minus(start).dot(line).clamp(0, whole), whole))
}

pub fn path_length(points: [Vector]) -> Int {
  claim result >= 0

  var length = 0
  for i in 1..points.size { length += points[i].minus(points[i - 1]).length() }

  length
}

// The index of the point that's closest to a place.
pub fn nearest(points: [Vector], place: Vector) -> Int {
  var best = 0
  for index, point in points {
    if point.square_distance(place) < points[best].square_distance(place) { best = index }
  }

  best
}

// The point of a path that's closest to a place, and the point that's just as far through the same
// piece of another path.
pub fn matching_points(path: [Vector], other: [Vector], place: Vector) -> (Vector, Vector) {
  require path.size == other.size and path.size >= 2

  closest = List.filled_by(path.size - 1, i => place.closest_on(path[i], path[i + 1]))
  at = nearest(closest, place)
  (piece, other_piece) = (path[at + 1].minus(path[at]), other[at + 1].minus(other[at]))
  (done, whole) = (closest[at].minus(path[at]).length(), piece.length())
  if whole == 0 { return (path[at], other[at]) }
  (path[at].plus(piece.scaled(done, whole)), other[at].plus(other_piece.scaled(done, whole)))
}

pub fn passes_within(points: [Vector], distance: Int, place: Vector) -> Bool {
  for i in 1..points.size {
    if place.is_within(distance, place.closest_on(points[i - 1], points[i])) { return true }
  }

  false
}
