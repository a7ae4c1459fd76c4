// Path data for SVG, which is in millimetres.
import ../rules/geometry { Vector, mm }

pub fn point(place: Vector) -> Text { "{tenths(place.x)} {tenths(place.y)}" }

fn tenths(micrometres: Int) -> F64 { F64(micrometres * 10 / mm) / 10.0 }

pub fn through(points: [Vector]) -> Text {
  if points.is_empty() { "" } else { "M{points.map(point).join("L")}" }
}

expect through([Vector(1250, 0), Vector(-500, 30_000)]) == "M1.2 0L-0.5 30"
