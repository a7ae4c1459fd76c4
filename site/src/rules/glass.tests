const speck = Spot(100, 100)
const here = speck.vector()

test "a stem takes a 28th of each of the nine cells around it" {
  var glass = Glass(840, [speck])
  expect glass.freeze(here, here, :stem, none)
  expect glass.crystals.map(mass_of) == [270]
  for cell, amount in glass.mist {
    is_beside = 5 <= cell % columns <= 7 and 5 <= cell / columns <= 7
    expect amount == (if is_beside { 810 } else { 840 })
  }
}

test "a frond can grow where it's too dry for a stem, but not on dry glass" {
  var glass = Glass(300, [speck]), dry = Glass(0, [speck])
  expect not glass.freeze(here, here, :stem, none)
  expect glass.freeze(here, here, :frond, none)
  expect not dry.freeze(here, here, :frond, none)
}

test "mist that's far away is no help" {
  var glass = Glass(0, [speck])
  glass.dampen(6 * columns + 8, 1_000_000)
  expect not glass.freeze(here, here, :frond, none)
  glass.dampen(6 * columns + 7, 1_000_000)
  expect glass.freeze(here, here, :frond, none)
}

test "frost grows in the corner of the pane, and not beyond it" {
  (first, last) = (Spot(0, 0), Spot(pane_width, pane_height))
  var glass = Glass(500, [first, last])
  expect glass.freeze(last.vector(), last.vector(), :stem, none)
  expect not glass.freeze(first.vector(), Vector(-1, 0), :stem, none)
}

test "a crystal melts back into mist, and can freeze again" {
  var glass = Glass(840, [speck])
  expect glass.freeze(here, here, :stem, none)
  glass.melt(0, 90)
  expect glass.crystals[0].mass == 180
  glass.melt(0, 5000)
  expect glass.crystals[0].mass == 0 and glass.mist.all(amount => amount == 840)
  glass.feed(0)
  expect glass.crystals[0].mass == 270
}

expect center_of(columns + 2) == Vector(37_500, 22_500)
