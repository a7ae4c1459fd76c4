import ../fixtures { turned_round }
import ./geometry { Spot }

const slope = Guide(Spot(100, 100), Spot(420, 340))

test "a track follows its guide in steps of 4 mm" {
  scratch = lay([slope])[0].scratch
  expect scratch.size == 101
  expect scratch[0].spot() == Spot(100, 100) and scratch[100].spot() == Spot(420, 340)
  expect scratch[25].spot() == Spot(180, 160)
}

test "only the downhill end has a spillway, which sags" {
  track = lay([slope])[0]
  expect track.start_spillway.is_empty() and track.end_spillway.size == 12

  // Straight on, it would end at (458, 369).
  tip = track.end_spillway[11].spot()
  expect 420 < tip.x < 455 and tip.y > 372
}

test "an end that meets another guide has no spillway" {
  tracks = lay([slope, Guide(Spot(420, 340), Spot(700, 400))])
  expect tracks.map(track => track.end_spillway.size) == [0, 12]
}

expect lay([Guide(Spot(0, 0), Spot(32, 24))])[0].end_spillway.size == 2

test "any guides give tracks that stay on the pane" (guides: List<Guide>) {
  for track in lay(guides) {
    expect track.scratch.size >= 2 and track.points().all(point => point.is_on_pane())
  }
}

test "a guide has the same track, whichever end it was drawn from and whenever" (
  guides: List<Guide>,
) {
  redrawn = guides.reversed().map(turned_round)
  expect lay(redrawn).reversed() == lay(guides)
}
