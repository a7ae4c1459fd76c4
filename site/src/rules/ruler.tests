// Measures the ice in floats, for the tests. It shares no arithmetic with the code that they check.
import ./geometry { Vector }
import ./glass { Crystal }

// How far a place is to the right of the nearest part of a stem, and how far below it.
pub fn offset(stem: Crystal, place: Vector) -> (F64, F64) {
  (across, down) = (F64(stem.to.x - stem.from.x), F64(stem.to.y - stem.from.y))
  (x, y) = (F64(place.x - stem.from.x), F64(place.y - stem.from.y))
  along = ((x * across + y * down) / max(across * across + down * down, 1.0)).clamp(0.0, 1.0)
  (x - along * across, y - along * down)
}

// This is rounded down.
pub fn distance(stem: Crystal, place: Vector) -> Int {
  (x, y) = offset(stem, place)
  (x * x + y * y).sqrt().floor().to_int() else panic("no distance on the pane is that long")
}

pub fn is_closer(stem: Crystal, place: Vector, than: Int) -> Bool {
  // Most stems are well to one side.
  (left, right) = (min(stem.from.x, stem.to.x), max(stem.from.x, stem.to.x))
  if place.x < left - than or place.x > right + than { return false }
  distance(stem, place) < than
}

// Whether the straight line between two places goes from one side of a stem to the other.
pub fn crosses(stem: Crystal, start: Vector, end: Vector) -> Bool {
  side(stem.from, stem.to, start) * side(stem.from, stem.to, end) < 0.0
    and side(start, end, stem.from) * side(start, end, stem.to) <= 0.0
}

fn side(start: Vector, end: Vector, place: Vector) -> F64 {
  F64((end.x - start.x) * (place.y - start.y) - (end.y - start.y) * (place.x - start.x))
}

test "the ruler measures to a stem's side and its end, and sees what crosses it" {
  stem = Crystal { from: Vector(0, 0), to: Vector(40, 0), rank: :stem, parent: none }
  expect offset(stem, Vector(10, -7)) == (0.0, -7.0) and offset(stem, Vector(43, 4)) == (3.0, 4.0)
  expect is_closer(stem, Vector(43, 4), 6) and not is_closer(stem, Vector(43, 4), 5)
  expect crosses(stem, Vector(30, -9), Vector(50, 9))
  expect not crosses(stem, Vector(32, -9), Vector(50, 9))
  expect not crosses(stem, Vector(30, -9), Vector(30, -1))
}
