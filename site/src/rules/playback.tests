// It rolls to the right at 40 micrometres a step, and then falls for 100 steps at 4 mm.
fn roll_and_fall(steps: Int) -> List<Vector> {
  List.filled_by(steps + 1, i => Vector(40 * i, 0))
    + List.filled_by(100, i => Vector(40 * steps, 4 * mm * (i + 1)))
}

test "a descent that takes 15 seconds is shown whole" {
  path = roll_and_fall(2149)
  expect shown(Descent { path, outcome: :delivered, spans: [] }) == path
}

test "a longer one is hurried smoothly, and its fall is left alone" {
  path = roll_and_fall(each(2150, 5000, 25_000))
  places = shown(Descent { path, outcome: :delivered, spans: [] })
  expect places[0] == path[0] and 1100 <= places.size <= 2250
  expect path[path.size - 100..].all(place => places.has(place))
  for i in 1..places.size { expect 0 <= places[i].x - places[i - 1].x < mm }
}

test "a stranded drop is seen at rest for the same time, whenever it was found to be stranded" {
  path = roll_and_fall(10)
  end = path[path.size - 1]
  descent = Descent { path: path + List.filled(each(1, 5000), end), outcome: :stranded, spans: [] }
  expect shown(descent) == path + List.filled(239, end)
}
