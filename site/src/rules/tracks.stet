// The lines that stems grow along.
import ./geometry { Vector, mm, passes_within, path_length }
import ./plan { Guide }

const step_length = 4 * mm
const longest_spillway = 48 * mm
const sag_per_step = 220

// Guides that come this close to each other are joined.
const joining_distance = 6 * mm

// A stem that runs downhill off the end of a guide arches on a little way. That's a spillway, and
// its points lead away from the guide.
pub type Track {
  pub readonly scratch: List<Vector>,
  pub readonly start_spillway: List<Vector>,
  pub readonly end_spillway: List<Vector>,
}
  claim @scratch.size >= 2 and are_in_step(@scratch)
  claim leads_from(@scratch[0], @start_spillway)
  claim leads_from(@scratch[@scratch.size - 1], @end_spillway)

// Whether one crystal can reach from each of these points to the next.
pub spec fn are_in_step(points: [Vector]) -> Bool {
  every i in 1..points.size { points[i].is_beside(6000, points[i - 1]) }
}

spec fn leads_from(tip: Vector, points: [Vector]) -> Bool {
  are_in_step(points) and (points.is_empty() or points[0].is_beside(6000, tip))
}

pub fn Track.points(self) -> List<Vector> {
  claim are_in_step(result)

  @start_spillway.reversed() + @scratch + @end_spillway
}

pub fn lay(guides: [Guide]) -> List<Track> {
  // Measuring from the other end would round differently, and could gain or lose a spillway.
  scratches = guides.map(guide => evenly_spaced(guide.left_to_right().points()))
  List.filled_by(scratches.size, index => {
    scratch = scratches[index]
    Track {
      scratch,
      start_spillway: spillway(scratch.reversed(), scratches),
      end_spillway: spillway(scratch, scratches),
    }
  })
}

// Gives at least two points, about a step apart, from one end of the path to the other.
fn evenly_spaced(path: [Vector]) -> List<Vector> {
  claim result.size >= 2 and are_in_step(result)

  length = path_length(path)
  steps = max((length + step_length / 2) / step_length, 1)
  var points: List<Vector> = [path[0]]
  var walked = 0

  // How far along the path the latest point is. No place is further from it than the walk between.
  spec var marked = 0
  proof marks_are_close(length, steps, 0)
  for i in 1..path.size {
    invariant walked == path_length.given(path).after(i - 1).length
    invariant 1 <= points.size <= steps and are_in_step(points)
    invariant points.size == steps or walked <= length * points.size / steps
    invariant length * points.size / steps <= marked + 6000
    invariant path[i - 1].is_beside(walked - marked, points[points.size - 1])

    piece = path[i].minus(path[i - 1])

    // How far along this piece the walk has got, and where that is.
    spec var passed = 0
    spec var place = path[i - 1]
    while points.size < steps and length * points.size / steps < walked + piece.length() {
      invariant 1 <= points.size <= steps and are_in_step(points)
      invariant points.size == steps or walked <= length * points.size / steps
      invariant length * points.size / steps <= marked + 6000
      invariant 0 <= passed <= piece.length()
        and (points.size == steps or walked + passed <= length * points.size / steps)
      invariant place == path[i - 1].plus(piece.with_length(passed))
      invariant place.is_beside(walked + passed - marked, points[points.size - 1])

      along = length * points.size / steps - walked
      proof marks_are_close(length, steps, points.size)
      proof geometry.lengthens_steadily(piece, passed, along)
      points.push(path[i - 1].plus(piece.with_length(along)))
      spec marked = walked + along
      spec passed = along
      spec place = points[points.size - 1]
    }

    walked += piece.length()
  }

  proof marks_are_close(length, steps, points.size)
  points.push(path[path.size - 1])
  points
}

proof fn marks_are_close(length: Int, steps: Int, done: Int) {
  require steps >= 1 and 0 <= length <= 6000 * steps and done >= 0
  claim 0 <= length * (done + 1) / steps - length * done / steps <= 6000
  claim if done < steps and length > 0 { length * done / steps < length }
  claim if done == steps { length * done / steps == length }
}

// A spillway is at most a quarter as long as its scratch, or a row of tiny scratches would be free.
fn spillway(scratch: [Vector], scratches: [List<Vector>]) -> List<Vector> {
  claim leads_from(scratch[scratch.size - 1], result)

  var points = List<Vector>()
  var tip = scratch[scratch.size - 1]
  var heading = tip.minus(scratch[scratch.size - 2])
  is_joined = scratches.count(it => passes_within(it, joining_distance, tip)) > 1
  if is_joined or heading.y <= 0 { return points }
  for _ in 0..min(scratch.size / 4, longest_spillway / step_length) {
    heading = heading.plus(Vector(0, sag_per_step)).with_length(step_length)
    tip = tip.plus(heading)
    if not tip.is_on_pane() { break }
    points.push(tip)
  }

  points
}
