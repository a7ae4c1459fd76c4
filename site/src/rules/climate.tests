import ./geometry { Spot }
import ./journey { Effect }

// Runs minutes 0 to 49 on a glass with a stem of mass 270 inside the patch, and another outside it.
fn after(effect: Effect, start: Int = 0) -> Glass {
  dust: List<Spot> = [Spot(100, 100), Spot(400, 100)]
  var glass = Glass(840, dust)
  for spot in dust { _ = glass.freeze(spot.vector(), spot.vector(), :stem, none) }

  influence = Influence { name: "", effect, center: Spot(100, 100), radius: 60, start, end: 99 }
  journey = Journey { mist: 840, bead: Spot(0, 0), ladybird_x: 0, influences: [influence] }
  for minute in 0..50 { pass_minute(edit glass, journey, minute) }

  glass
}

test "breath fattens the ice that it reaches" {
  glass = after(:breath)
  expect glass.crystals[0].mass > 2 * 270 and glass.crystals[1].mass == 270
}

test "a forehead melts the ice and leaves the water" {
  glass = after(:forehead)
  expect glass.crystals.map(it => it.mass) == [0, 270]
  expect glass.water == 840 * cell_count
}

test "a heater melts the ice and dries the glass" {
  glass = after(:heater)
  expect glass.crystals.map(it => it.mass) == [0, 270]
  expect glass.mist[6 * 64 + 6] == 0 and glass.mist[6 * 64 + 12] == 840
}

test "nobody has an effect before boarding" (effect: Effect) {
  glass = after(effect, start: 50)
  expect glass.crystals.map(it => it.mass) == [270, 270] and glass.water == 840 * cell_count
}
