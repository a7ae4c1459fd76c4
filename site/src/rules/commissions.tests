import ../fixtures { descent_on }
import ./gesture

fn delivers(commission: Commission, plan: Plan) -> Bool {
  descent_on(commission.journey, plan).outcome == :delivered
}

test "every commission has a working solution within its allowance" {
  commission = all[each(0..all.size)]
  expect commission.allowance.covers(commission.chiefs_plan)
  expect descent_on(commission.journey, commission.chiefs_plan).outcome == :delivered
}

test "no commission is met by doing nothing" {
  expect not delivers(all[each(0..all.size)], Plan {})
}

test "a solution doesn't need a steady hand" {
  commission = all[each(0..all.size)]
  (right, down) = (each(-4, 4), each(-4, 4))
  chiefs = commission.chiefs_plan
  shaky = Plan {
    specks: chiefs.specks.map(it => Spot(it.x + down, it.y + right)),
    guides: chiefs.guides.map(it => Guide {
      ..it,
      start: Spot(it.start.x + right, it.start.y + down),
      end: Spot(it.end.x + right, it.end.y - down),
    }),
  }

  expect commission.allowance.covers(shaky) and delivers(commission, shaky)
}

test "Kev's roofs freeze shut without a decoy" {
  commission = each(vandals_oculus, grand_union)
  var plan = copy commission.chiefs_plan
  _ = plan.specks.pop()
  expect not delivers(commission, plan)
}

test "a slope through Mr Bunce would work, but for Mr Bunce" {
  plan = maiden_viaduct.chiefs_plan
  empty_bus = Journey { ..sleepers_bypass.journey, influences: [] }
  expect delivers(Commission { ..sleepers_bypass, journey: empty_bus }, plan)
  expect not delivers(sleepers_bypass, plan)
}

test "the Chief's plans have the spans that their plaques record" {
  expect all.map(it => descent_on(it.journey, it.chiefs_plan).spans)
    == [[760], [758], [731], [156, 158, 135], [577], [195, 558], [339, 409]]
}

test "a drop that gathers speed slowly over an arch is delivered" {
  arch = curve(Spot(903, 88), Spot(540, 136), Spot(182, 242))
  plan = Plan { specks: [Spot(714, 106), Spot(357, 183)], guides: [arch] }
  expect delivers(furnace_crossing, plan)
}

test "a viaduct that falls 1 in 25 delivers" {
  slope = Guide(Spot(70, 110), Spot(770, 138))
  plan = Plan { specks: [Spot(245, 117), Spot(595, 131)], guides: [slope] }
  expect delivers(maiden_viaduct, plan)
}

test "a slope that's scratched from any bead carries the drop to its far end" {
  set_time_limit(120s)
  commission = all[each(0..all.size)]
  (bead, side) = (commission.journey.bead, each(-1, 1))
  (run, fall) = each((50, 2), (50, 10), (50, 50), (30, 90))
  var stroke = gesture.press(Plan {}, commission.allowance, bead, :scratch, bead, 14)
  end = Spot(bead.x + side * run, bead.y + 20 + fall)
  stroke.drag_to(end)
  guides = stroke.release().guides
  misty = Journey { ..commission.journey, mist: 1000 }
  path = descent_on(misty, Plan { specks: [guides[0].middle()], guides }).path
  expect path.any(it => it.spot().distance_to(end) <= 8)
}

test "a drop that dawdles before a spillway goes on to the second span" {
  plan = Plan {
    specks: [Spot(525, 90), Spot(600, 321), Spot(344, 400)],
    guides: [
      curve(Spot(444, 69), Spot(504, 87), Spot(586, 93)),
      curve(Spot(746, 271), Spot(488, 357), Spot(203, 439)),
    ],
  }

  descent = descent_on(bylaw_cascade.journey, plan)
  expect descent.outcome == :delivered and descent.spans.size == 2
}

test "a drop doesn't crawl down a gentle slope that has a stem close above it" {
  set_time_limit(120s)
  plan = Plan {
    specks: [Spot(291, 23), Spot(286, 9)],
    guides: [Guide(Spot(95, 19), Spot(591, 29)), Guide(Spot(195, 7), Spot(591, 15))],
  }

  expect descent_on(maiden_viaduct.journey, plan).path.size < 40_000
}

// Where the drop is stranded on the N1, if it is.
fn stranded_at(guide: Guide, take specks: List<Spot>) -> Spot? {
  descent = descent_on(maiden_viaduct.journey, Plan { specks, guides: [guide] })
  if descent.outcome == :stranded { descent.path[descent.path.size - 1].spot() } else { none }
}

test "a drop in a shallow hollow is stranded only once it has reached the flat" {
  hollow = curve(Spot(60, 100), Spot(460, 120), Spot(860, 100))
  expect stranded_at(hollow, [Spot(260, 115), Spot(660, 115)])?.x is some(300..=620)
}

test "a drop is stranded where it lands on the level, or where it meets the frame" {
  expect stranded_at(Guide(Spot(40, 100), Spot(200, 100)), [Spot(80, 100)]) == Spot(100, 93)
  expect stranded_at(Guide(Spot(200, 50), Spot(0, 300)), [Spot(100, 175)]) == Spot(7, 280)
}

test "a drop may stay on the very end of a level stem" {
  expect stranded_at(Guide(Spot(100, 100), Spot(200, 100)), [Spot(150, 100)]) == Spot(100, 93)
}

// An upright stem whose tip is under the N1's bead, and another beside it.
fn pinnacle_beside(wall: Int) -> Plan {
  Plan {
    specks: [Spot(100, 165), Spot(wall, 70)],
    guides: [Guide(Spot(100, 100), Spot(100, 180)), Guide(Spot(wall, 60), Spot(wall, 120))],
  }
}

test "a drop topples off a tip to whichever side is clear" {
  (wall, ladybird_x) = each((107, 60), (93, 140))
  journey = Journey { ..maiden_viaduct.journey, ladybird_x }
  expect delivers(Commission { ..maiden_viaduct, journey }, pinnacle_beside(wall))
}

test "a drop that's hemmed in on both sides stays on the tip" {
  var plan = pinnacle_beside(107)
  plan.guides.push(Guide(Spot(93, 40), Spot(93, 140)))
  plan.specks.push(Spot(93, 50))
  descent = descent_on(maiden_viaduct.journey, plan)
  expect descent.outcome == :stranded and descent.path.last()?.spot() == Spot(100, 93)
}

test "a steep stem that closes in on the frame holds the drop, where the gap is as wide as it is" {
  chute = curve(Spot(40, 160), Spot(16, 290), Spot(8, 420))
  plan = Plan {
    specks: [Spot(85, 70), Spot(16, 290)],
    guides: [Guide(Spot(130, 40), Spot(60, 85)), chute],
  }

  descent = descent_on(maiden_viaduct.journey, plan)
  expect descent.outcome == :stranded

  // The gap is 14 mm at 307 down, and 13.5 mm at 312.
  end = descent.path[descent.path.size - 1].spot()
  expect end.x == 7 and end.y is 307..=312
}

expect Set.of(routes).size == all.size
