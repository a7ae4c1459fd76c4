expect Spot(0, 0).distance_to(Spot(30, 40)) == 50
expect Spot.nearest(-5, 900) == Spot(0, 540)
expect Vector(1499, 1500).spot() == Spot(1, 2)
expect Vector(30, 40).with_length(5) == Vector(3, 4)
expect Vector(0, 0).with_length(5) == Vector(0, 0)
expect path_length([Vector(0, 0), Vector(3, 4), Vector(3, 14)]) == 15

test "a positive turn is clockwise on the screen" {
  expect Vector(1000, 0).turned(750) == Vector(800, 600)
  expect Vector(1000, 0).turned(-750) == Vector(800, -600)
}

test "the closest point of a line is never past its ends" {
  (start, end) = (Vector(0, 0), Vector(100, 0))
  expect Vector(40, 9).closest_on(start, end) == Vector(40, 0)
  expect Vector(140, 9).closest_on(start, end) == end
  expect Vector(-40, 9).closest_on(start, end) == start
  expect Vector(40, 9).closest_on(start, start) == start
  expect passes_within([start, end], 9, Vector(40, 9))
  expect not passes_within([start, end], 8, Vector(40, 9))
}
