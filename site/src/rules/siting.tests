import ./commissions
import ./terms { Passenger, Patch }

// It has rings at (150, 130), (400, 345) and (130, 520), and a notice of 290 by 90 at (400, 40).
const grand_union = terms.copied_from(commissions.all[6])

fn dragged(chosen: Terms, from: Spot, to: Spot) -> Terms? {
  var held = try take_hold(chosen, Spot(chosen.bead_x, 12), from, 14)
  held.drag_to(to)
  held.terms
}

test "a piece moves by as much as the pointer does, and nothing else moves" {
  var expected = copy grand_union
  (from, to) = match each(0..4) {
    0 => {
      expected.bead_x = 260
      (Spot(65, 15), Spot(265, 300))
    }
    1 => {
      expected.ladybird_x = 520
      (Spot(830, 530), Spot(500, 100))
    }
    2 => {
      expected.passengers[1] = Passenger { ..expected.passengers[1], x: 420, y: 315 }
      (Spot(530, 345), Spot(550, 315))
    }
    else => {
      expected.notices[0] = Patch { ..expected.notices[0], x: 300, y: 240 }
      (Spot(680, 120), Spot(580, 320))
    }
  }

  expect dragged(grand_union, from, to) == expected
}

test "the bead and the ladybird can be taken by the tips of their arrows" {
  expect dragged(grand_union, Spot(74, 40), Spot(84, 40))?.bead_x == 70
  expect dragged(grand_union, Spot(836, 500), Spot(826, 500))?.ladybird_x == 840
}

test "bare glass has nothing to take hold of" {
  expect dragged(grand_union, Spot(800, 250), Spot(0, 0)) is none
}

test "a small ring can be taken from inside a large one, and the large one by its center" {
  var nested = copy grand_union
  nested.passengers[2] = Passenger { ..nested.passengers[2], x: 430, y: 345, radius: 60 }
  expect dragged(nested, Spot(470, 345), Spot(471, 345))?.passengers[2].x == 431
  expect dragged(nested, Spot(400, 345), Spot(401, 345))?.passengers[1].x == 401
}

test "no drag breaks a limit, and a press alone moves nothing" (from: Spot, to: Spot) {
  for start in [from, Spot(70, 12), Spot(840, 530), Spot(200, 130), Spot(500, 60)] {
    moved = dragged(grand_union, start, to) else continue
    expect moved.breach() is none and dragged(grand_union, start, start) == grand_union
  }
}
