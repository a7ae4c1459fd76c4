import random
import ../fixtures { near }
import ./geometry { Vector }

const budget = Allowance { specks: 2, scratch: 500 }
const ample = Allowance { specks: 9999, scratch: 999_999 }
const bead = Spot(100, 12)
const intake = Spot(100, 32)
const level = Guide(Spot(100, 100), Spot(340, 100))
const begun = Plan { specks: [Spot(160, 100)], guides: [level] }

fn stroke(plan: Plan, tool: Tool, from: Spot, to: Spot) -> Plan {
  var gesture = press(plan, budget, bead, tool, from, 14)
  gesture.drag_to(to)
  gesture.release()
}

fn click(plan: Plan, tool: Tool, spot: Spot) -> Plan { stroke(plan, tool, spot, spot) }

test "a drag scratches a guide, and a click doesn't" {
  expect stroke(Plan {}, :scratch, level.start, level.end).guides == [level]
  expect click(Plan {}, :scratch, level.start) fails Refusal.too_short
}

test "a guide points at the pointer, and stops where the allowance runs out" {
  plan = stroke(Plan {}, :scratch, Spot(0, 0), Spot(720, 540))
  expect plan.guides[0].end.distance_to(Spot(400, 300)) <= 1
  expect click(plan, :scratch, Spot(900, 10)) fails Refusal.no_scratch_left
}

test "a guide that starts near another's end is joined to it" {
  expect stroke(begun, :scratch, Spot(347, 106), Spot(400, 200)).guides[1].start == level.end
}

test "dust snaps to a guide that's close, and runs out" {
  expect click(begun, :dust, Spot(301, 115)).specks[1] == Spot(301, 115)
  plan = click(begun, :dust, Spot(301, 114))
  expect plan.specks[1] == Spot(301, 100)
  expect click(plan, :dust, Spot(500, 300)) fails Refusal.no_dust_left
  expect stroke(plan, :dust, Spot(301, 100), Spot(9, 9)).specks == [Spot(160, 100), Spot(9, 9)]
}

test "a guide carries its dust when it's bent or moved, and leaves a decoy alone" {
  plan = click(begun, :dust, Spot(160, 130))
  bent = stroke(plan, :scratch, Spot(220, 100), Spot(220, 20))
  expect bent.guides.map(it => it.middle()) == [Spot(220, 20)]
  expect bent.specks == [Spot(160, 40), Spot(160, 130)]
  expect stroke(plan, :move, level.end, Spot(340, 300)).specks[0] == Spot(160, 150)
  expect stroke(plan, :move, level.start, Spot(100, 300)).specks[0] == Spot(160, 250)
}

test "the eraser takes a speck, then the guide under it, and then finds nothing" {
  undusted = click(begun, :erase, Spot(160, 100))
  expect undusted == Plan { guides: [level] }
  expect click(undusted, :erase, Spot(160, 100)) == Plan {}
  expect click(Plan {}, :erase, Spot(160, 100)) fails Refusal.nothing_there
}

test "the eraser takes the mark that's clicked, and not a newer one beside it" {
  (older, newer) = (Spot(100, 100), Spot(112, 100))
  expect click(Plan { specks: [older, newer] }, :erase, older).specks == [newer]
  lower = Guide(Spot(130, 112), Spot(300, 112))
  expect click(Plan { guides: [level, lower] }, :erase, Spot(200, 100)).guides == [lower]
}

type Offset = Int where -20 <= it <= 20

test "the eraser takes just one mark, and none in reach is nearer" (offsets: List<Offset>) {
  depths = offsets.map(offset => 100 + offset)
  plan = each(
    Plan { specks: depths.map(y => Spot(200, y)) },
    Plan { guides: depths.map(y => Guide(Spot(150, y), Spot(260, y))) },
  )

  least = depths.map(y => (y - 100).abs()).min() else 99
  if least > 14 {
    expect press(plan, ample, bead, :erase, Spot(200, 100), 14) fails Refusal.nothing_there
    return
  }

  after = press(plan, ample, bead, :erase, Spot(200, 100), 14).plan
  left = after.specks.map(it => it.y) + after.guides.map(it => it.start.y)
  erased = depths.sum() - left.sum()
  expect (erased - 100).abs() == least and (left + [erased]).sorted() == depths.sorted()
}

test "no strokes leave a stub or overspend" (strokes: List<(Tool, Spot, Spot, Bool)>) {
  var plan = begun
  for (tool, from, to, is_on_handle) in strokes {
    handle = handles(plan, tool).min_by(it => it.1.distance_to(from))
    start = if is_on_handle { handle.map(it => it.1) else from } else { from }
    plan = stroke(plan, tool, start, to) catch _ { continue }
    expect budget.covers(plan) and plan.guides.all(it => it.length() >= 20)
  }
}

fn is_on_bead(spot: Spot) -> Bool { (spot.x - bead.x).pow(2) + (spot.y - bead.y).pow(2) < 400 }

test "any end that's put under 20 mm from the bead goes to the intake, and no other does" {
  far = Spot(400, 200)
  drawn = Plan { guides: [level] }
  for x in 75..=125 {
    for y in 0..=37 {
      spot = Spot(x, y)
      end = if is_on_bead(spot) { intake } else { spot }
      expect stroke(Plan {}, :scratch, spot, far).guides == [Guide(end, far)]
      expect stroke(Plan {}, :scratch, far, spot).guides == [Guide(far, end)]
      expect stroke(drawn, :move, level.start, spot).guides == [Guide(end, level.end)]
      expect stroke(drawn, :move, level.end, spot).guides == [Guide(level.start, end)]
    }
  }
}

test "the intake wins over a joint, if either the pointer or the joint is on the bead" {
  (joint, pointer) = (Spot(each(113..=127), 12), Spot(each(113..=127), 12))
  saved = Plan { guides: [Guide(joint, Spot(200, 12))] }
  end = if is_on_bead(joint) or is_on_bead(pointer) { intake } else { joint }
  far = Spot(300, 200)
  expect stroke(saved, :scratch, pointer, far).guides == saved.guides + [Guide(end, far)]
  expect stroke(saved, :scratch, far, pointer).guides == saved.guides + [Guide(far, end)]
}

test "a saved end stays on the bead while the rest of its guide is moved" {
  saved = Plan { guides: [Guide(Spot(100, 13), Spot(300, 113))] }
  changed = stroke(saved, :move, each(Spot(200, 63), Spot(300, 113)), Spot(250, 150))
  expect changed != saved and changed.guides[0].start == Spot(100, 13)
}

test "the least length and the allowance are measured from the intake" {
  expect stroke(Plan {}, :scratch, bead, Spot(100, 51)) fails Refusal.too_short
  expect stroke(Plan {}, :scratch, bead, Spot(100, 52)).scratched() == 20
  expect stroke(Plan {}, :scratch, Spot(119, 12), Spot(120, 12)).scratched() == 28
  expect stroke(Plan {}, :scratch, Spot(100, 532), bead).guides[0].end == intake
  expect stroke(Plan {}, :scratch, Spot(600, 32), Spot(115, 12)).guides[0].end == intake
  expect stroke(Plan {}, :scratch, Spot(601, 32), Spot(115, 12)).guides[0].end == Spot(120, 12)
}

test "a guide doesn't end on the bead because the allowance runs out there" {
  (x, pointer) = (each(570..=630), each(bead, Spot(0, 12)))
  furthest = Spot(max(x - 500, pointer.x), 12)

  // From beyond 600, the 500 mm don't reach the intake.
  end = if not is_on_bead(furthest) { furthest } else if x <= 600 { intake } else { Spot(120, 12) }
  expect stroke(Plan {}, :scratch, Spot(x, 12), pointer).guides[0].end == end
}

fn moved_freely(plan: Plan, from: Spot, to: Spot) -> Plan {
  var gesture = press(plan, ample, bead, :move, from, 0)
  gesture.drag_to(to)
  gesture.release()
}

// The parabola itself, in ten thousand steps.
fn curve_at(guide: Guide, step: Int) -> Vector {
  along = guide.end.vector().minus(guide.start.vector()).scaled(step, 10_000)
  bulge = Vector(guide.bend_x, guide.bend_y).scaled(4 * step * (10_000 - step), 100_000)
  guide.start.vector().plus(along).plus(bulge)
}

// A long guide with a speck anywhere on it, one of its handles, and a place to drag that to.
fn reshaping(seed: u64) -> (Plan, Spot, Spot) {
  var rng = random.new(seed)
  (start, end) = (near(edit rng, Spot(200, 270), 70, 200), near(edit rng, Spot(800, 270), 70, 200))
  guide = Guide(start, end).bent_through(near(edit rng, start.halfway_to(end), 20, 20))
  handle = [start, end, guide.middle()][rng.below(3)]
  size = [1, 5, 40][rng.below(3)]
  loop {
    // A speck that's right on the handle would be picked up in its place.
    speck = curve_at(guide, rng.below(10_001)).spot()
    if speck != handle {
      return (Plan { specks: [speck], guides: [guide] }, handle, near(edit rng, handle, size, size))
    }
  }
}

test "a speck stays with its own part of a guide, however that's reshaped" (seed: u64) {
  (before, from, to) = reshaping(seed)
  curve = List.filled_by(10_001, step => curve_at(before.guides[0], step))
  part = geometry.nearest(curve, before.specks[0].vector())
  after = moved_freely(before, from, to)

  // That's a millimetre for rounding, and a tenth for the steps of this model and of the guide.
  expect after.specks[0].vector().is_within(1100, curve_at(after.guides[0], part))
}

test "a speck doesn't creep when a handle is dragged to and fro" (seed: u64) {
  (before, from, to) = reshaping(seed)
  var plan = copy before
  for trip in 1..=10 {
    plan = moved_freely(moved_freely(plan, from, to), to, from)
    (speck, first) = (plan.specks[0], before.specks[0])
    expect max((speck.x - first.x).abs(), (speck.y - first.y).abs()) <= min(trip, 2)
  }
}

test "a move of half a millimetre may round one way on two trips, and then the speck settles" {
  guide = Guide { start: Spot(205, 362), end: Spot(785, 452), bend_x: -17, bend_y: 12 }
  var plan = Plan { specks: [Spot(477, 419)], guides: [guide] }
  for x in [478, 479, 479, 479] {
    plan = moved_freely(moved_freely(plan, guide.end, Spot(784, 451)), Spot(784, 451), guide.end)
    expect plan.specks == [Spot(x, 419)]
  }
}

test "a speck isn't left behind by a guide that's moved a millimetre at a time" {
  x = each(101..340)
  var plan = Plan { specks: [Spot(x, 100)], guides: [level] }
  for y in 100..140 { plan = moved_freely(plan, Spot(340, y), Spot(340, y + 1)) }

  expect plan.specks[0].distance_to(Spot(x, 100 + (x - 97) / 6)) <= 1
}

test "dust stays put when a drag ends where it began, or a new guide starts beside it" {
  plan = Plan { specks: [Spot(each(321..=339), each(98..=102))], guides: [level] }
  handle = each(level.start, level.middle(), level.end)
  expect moved_freely(plan, handle, handle) == plan
  expect stroke(plan, :scratch, level.end, Spot(400, 200)).specks == plan.specks
}

test "Kev's refusals give his allowance, and a slip of the hand is told the shortest guide" {
  expect Refusal.no_dust_left.wording_for_kev().starts_with("Kev may have 4 specks of grime.")
  expect Refusal.no_scratch_left.wording_for_kev().starts_with("Kev may have 1,000 mm.")
  expect Refusal.too_short.wording_for_kev().ends_with("The Board recognises none under 20 mm.")
}
