// Which of the drop's steps are shown. The verdict, the spans and the survey use them all.
import ./drop { Descent }
import ./geometry { Vector, mm }

pub const steps_per_second = 150

// With the 2 seconds of thaw, this leaves a slow device 3 of the 20 that a verdict may take.
const most_shown = 15 * steps_per_second

// A stranded drop is seen to lie still for this many steps before the verdict.
const steps_at_rest = 240

pub fn shown(descent: Descent) -> List<Vector> {
  claim result.size <= 15 * steps_per_second
  claim result.last() == descent.path.last()

  path = descent.path
  if descent.outcome != :stranded { return hurried(path, most_shown) }
  end = path[path.size - 1]
  last_moving = path.find_last_where(place => not place.is_within(mm / 10, end)) else 0
  hurried(path[..last_moving + 1], most_shown - steps_at_rest) + List.filled(steps_at_rest, end)
}

// Speeds up the slowest parts of a path until it fits, so that a fall still looks like a fall.
fn hurried(path: [Vector], most: Int) -> List<Vector> {
  var places: List<Vector> = path
  var stride = mm / 50
  while places.size > most {
    places = in_strides(path, stride)
    stride += stride / 4
  }

  places
}

fn in_strides(path: [Vector], stride: Int) -> List<Vector> {
  var places: List<Vector> = [path[0]]
  for place in path {
    if not place.is_within(stride, places[places.size - 1]) { places.push(place) }
  }

  places.push(path[path.size - 1])
  places
}
