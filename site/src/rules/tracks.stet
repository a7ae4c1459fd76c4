// The lines that stems grow along.
import ./geometry { Vector, mm, passes_within, path_length }
import ./plan { Guide }

const step_length = 4 * mm
const longest_spillway = 48 * mm
const sag_per_step = 220

// Guides that come this close to each other are joined.
const joining_distance = 6 * mm

// A stem that runs downhill off the end of a guide arches on a little way. That's a spillway, and
// its points lead away from the guide.
pub data Track { scratch: List<Vector>, start_spillway: List<Vector>, end_spillway: List<Vector> }

pub fn Track.points(self) -> List<Vector> { @start_spillway.reversed() + @scratch + @end_spillway }

pub fn lay(guides: [Guide]) -> List<Track> {
  scratches = guides.map(guide => evenly_spaced(guide.points()))
  List.filled_by(scratches.size, index => {
    scratch = scratches[index]
    Track {
      scratch,
      start_spillway: spillway(scratch.reversed(), scratches),
      end_spillway: spillway(scratch, scratches),
    }
  })
}

// Gives at least two points, about a step apart, from one end of the path to the other.
fn evenly_spaced(path: [Vector]) -> List<Vector> {
  length = path_length(path)
  steps = max((length + step_length / 2) / step_length, 1)
  var points: List<Vector> = [path[0]]
  var walked = 0
  for i in 1..path.size {
    piece = path[i].minus(path[i - 1])
    while points.size < steps and length * points.size / steps < walked + piece.length() {
      points.push(path[i - 1].plus(piece.with_length(length * points.size / steps - walked)))
    }

    walked += piece.length()
  }

  points.push(path[path.size - 1])
  points
}

// A spillway is at most a quarter as long as its scratch, or a row of tiny scratches would be free.
fn spillway(scratch: [Vector], scratches: [List<Vector>]) -> List<Vector> {
  var points = List<Vector>()
  var tip = scratch[scratch.size - 1]
  var heading = tip.minus(scratch[scratch.size - 2])
  is_joined = scratches.count(it => passes_within(it, joining_distance, tip)) > 1
  if is_joined or heading.y <= 0 { return points }
  for _ in 0..min(scratch.size / 4, longest_spillway / step_length) {
    heading = heading.plus(Vector(0, sag_per_step)).with_length(step_length)
    tip = tip.plus(heading)
    if not tip.is_on_pane() { break }
    points.push(tip)
  }

  points
}
