import random
import ../fixtures
import ./frost
import ./geometry { Spot }
import ./journey { Notice, Stop }
import ./plan { Plan }
import ./playback
import ./ruler

const bare = Journey { mist: 0, bead: Spot(100, 10), ladybird_x: 100 }

// A straight stem, made of crystals about 4 mm long.
fn stem(start: Spot, end: Spot) -> List<Crystal> {
  count = max(start.distance_to(end) / 4, 1)
  line = end.vector().minus(start.vector())
  List.filled_by(count, i => Crystal {
    from: start.vector().plus(line.scaled(i, count)),
    to: start.vector().plus(line.scaled(i + 1, count)),
    rank: :stem,
    parent: none,
    mass: 300,
  })
}

fn shifted(ice: [Crystal], right: Int, down: Int = 0) -> List<Crystal> {
  shift = Vector(right, down)
  ice.map(it => Crystal { ..it, from: it.from.plus(shift), to: it.to.plus(shift) })
}

fn ramp() -> List<Crystal> { stem(Spot(60, 50), Spot(380, 290)) }

test "on bare glass it falls straight down, and the ladybird reaches 32 mm either way" {
  expect descend(bare, []).spans.is_empty()
  expect descend(Journey { ..bare, ladybird_x: 132 }, []).outcome == :delivered
  expect descend(Journey { ..bare, ladybird_x: 68 }, []).outcome == :delivered
  expect descend(Journey { ..bare, ladybird_x: 133 }, []).outcome == :spilled(1)
  expect descend(Journey { ..bare, ladybird_x: 20 }, []).outcome == :spilled(48)
}

test "it rolls down a stem, and the span is as long as the part that it used" {
  descent = descend(bare, ramp())

  // It touches the ramp 4 mm to the left of x = 100, and (380 - 96) / 0.8 is 355.
  expect descent.spans is [353..=359]
  expect descent.path[descent.path.size - 1].x > 380 * mm
}

test "it falls through fronds and through melted stems" {
  expect descend(bare, ramp().map(it => Crystal { ..it, rank: :frond })) == descend(bare, [])
  expect descend(bare, ramp().map(it => Crystal { ..it, mass: 0 })) == descend(bare, [])
}

test "a fall onto a second stem begins a second span" {
  expect descend(bare, ramp() + stem(Spot(600, 380), Spot(200, 480))).spans.size == 2
}

test "it's stranded on the level, in a hollow and against the frame" {
  expect descend(bare, stem(Spot(50, 90), Spot(200, 90))).outcome == :stranded
  expect descend(bare, ramp() + stem(Spot(380, 290), Spot(420, 100))).outcome == :stranded
  expect descend(bare, stem(Spot(200, 50), Spot(0, 300))).outcome == :stranded
}

test "a notice soaks it up" {
  notice = Notice { words: [], corner: Spot(90, 300), width: 20, height: 20 }
  expect descend(Journey { ..bare, notices: [notice] }, []).outcome == :blotted
}

test "it never leaks through a closed funnel, however narrow" (left: u8, right: u8, depth: u8) {
  bottom = Spot(400, 250 + Int(depth))
  funnel = stem(Spot(390 - Int(left), 60), bottom) + stem(Spot(410 + Int(right), 60), bottom)
  expect descend(Journey { ..bare, bead: Spot(400, 10) }, funnel).outcome == :stranded
}

test "it gives half a millimetre to get through a gap, between two stems or beside the frame" {
  for (gap, fits) in [(13_600, true), (13_400, false)] {
    wall = stem(Spot(0, 100), Spot(0, 200))
    slot = shifted(wall, 100 * mm - gap / 2) + shifted(wall, 100 * mm + gap / 2)
    expect (descend(bare, slot).outcome != :stranded) == fits
    in_corner = Journey { ..bare, bead: Spot(7, 10) }
    expect (descend(in_corner, shifted(wall, gap)).outcome != :stranded) == fits
  }
}

fn end_of(descent: Descent) -> Spot { descent.path[descent.path.size - 1].spot() }

test "it's stranded only at the bottom of a valley, however shallow" (left: u8, right: u8) {
  bottom = Spot(300, 300)
  valley = stem(Spot(50, 290 - Int(left)), bottom) + stem(Spot(900, 276 - Int(right)), bottom)
  descent = descend(bare, valley)

  // Its center is off to one side if the other is steeper.
  expect descent.outcome == :stranded and end_of(descent).x is 297..=303
}

test "it rolls down a stem that begins right under the bead" {
  descent = descend(bare, stem(Spot(100, 100), Spot(500, 400)))
  expect descent.outcome is :spilled(_) and descent.spans is [498..=510]
}

test "it gets down an upright stem, from its tip or from inside it" {
  expect descend(bare, stem(Spot(100, each(100, 0)), Spot(100, 200))).outcome == :delivered
}

// The drop lands within half a millimetre of the tip, or else well down the stem. The less that it
// falls first, the more slowly it sets off.
test "it rolls to the end of any stem that falls 1 in 25 or more" (
  steeper: u8,
  gap: u8,
  overlap: u8,
) {
  side = each(1, -1)
  top = Spot(480 - side * each(0, 20), 19 + Int(gap))
  foot = Spot(top.x + side * 100, top.y + 4 + Int(steeper))
  grown = if each(true, false) { stem(top, foot) } else { stem(foot, top) }
  ice = shifted(grown, -side * 2 * Int(overlap))
  descent = descend(Journey { ..bare, bead: Spot(480, 12) }, ice)
  expect descent.outcome is :spilled(_) and (end_of(descent).x - foot.x) * side > 0

  // It doesn't crawl, either.
  expect descent.path.size < 30 * top.distance_to(foot) + 500
}

test "it never crawls under a low roof, and gets through if there's room" (seed: u64) {
  set_time_limit(120s)
  var rng = random.new(seed)
  side = each(1, -1)

  // It falls between 1 in 25 and 1 in 50, and most often nearly the second, where rolling is
  // slowest.
  run = 150 - rng.below([6, 76][rng.below(2)])
  (top, foot) = (Spot(480 - side * 5, 19), Spot(480 + side * (run - 5), 22))
  floor = stem(top, foot)

  // The roof either just grazes the drop, or pinches it by up to half a millimetre.
  headroom = 14_050 - rng.below(each(100, 500))
  roof = shifted(floor[4..], 0, down: -headroom)
  descent = descend(Journey { ..bare, bead: Spot(480, 12) }, floor + roof)
  expect descent.path.size < 30 * run + 500

  // A roof that pinches is an obstruction, and may stop it. At 1 in 25, it needs 14.012 mm.
  if headroom >= 14_012 {
    expect descent.outcome is :spilled(_) and (end_of(descent).x - foot.x) * side > 0
  }
}

test "a steep stem that has grown through the bead doesn't hold it" {
  ice = stem(Spot(each(99..=101), each(0, 5, 12)), Spot(each(90..=110), 300))
  expect descend(bare, ice).outcome != :stranded
}

test "it topples off a ridge, but isn't helped off the level or out of a notch" {
  peak = Spot(100, 100)
  ridge = stem(Spot(50, 102), peak) + stem(peak, Spot(150, 102))
  expect descend(bare, ridge).outcome is :spilled(_)
  expect end_of(descend(bare, stem(peak, Spot(200, 100)))) == Spot(100, 93)
  notched = stem(Spot(75, 19), Spot(125, 21)) + stem(Spot(131, 21), Spot(181, 23))
  expect end_of(descend(bare, notched)).x == 128
}

test "until it has dawdled for 240 steps, nothing but gravity moves it" (fall: u8, gap: u8) {
  ice = stem(Spot(60, 20 + Int(gap)), Spot(460, 20 + Int(gap) + Int(fall)))
  var unhelped = Drop { at: bare.bead.vector(), depth: 0 }
  var depth = unhelped.at.y, idle = 0
  for place in descend(bare, ice).path[1..] {
    unhelped.roll(ice)
    expect place == unhelped.at
    idle += 1
    if place.y >= depth + 4000 { (depth, idle) = (place.y, 0) }
    if idle == 240 { break }
  }
}

test "any tangle of stems gives one verdict, and strands only a drop that has settled" (seed: u64) {
  var rng = random.new(seed)
  var ice = List<Crystal>()
  for _ in 0..=rng.below(4) {
    (depth, tilt) = (100 + rng.below(100), [5, 90][rng.below(2)])
    left = Spot(rng.below(120), depth)
    ice.append(stem(left, Spot(140 + rng.below(200), depth - tilt + rng.below(2 * tilt))))
  }

  descent = descend(bare, ice)
  expect descent == descend(bare, ice)
  if descent.outcome == :stranded {
    // This is the round that it would repeat for ever.
    steps = follow(bare, ice).0
    last = steps[steps.size - 1]
    first = steps.find(last) else panic("the last step is one of the steps")
    expect first < steps.size - 1 and steps[first..].all(it => it.at.is_within(mm, last.at))
  }
}

fn grown_stems(journey: Journey, plan: Plan) -> List<Crystal> {
  frost.at_sunrise(journey, plan).glass.crystals.filter(it => it.rank == :stem and it.mass > 0)
}

test "on grown ice, it never passes through a stem or sinks into one" (seed: u64) {
  set_time_limit(240s)
  (journey, plan) = each(fixtures.attempt(seed), fixtures.chute(seed))
  stems = grown_stems(journey, plan)
  path = descend(journey, stems).path

  // If ice has grown through the bead, the drop may come out on either side of it.
  is_frozen_in = stems.any(it => ruler.is_closer(it, path[0], 7000))
  for i in 1..path.size {
    (before, after) = (path[i - 1], path[i])
    expect after == path[0] or not stems.any(it => ruler.is_closer(it, after, 6495))
    if is_frozen_in and before == path[0] { continue }
    expect not stems.any(it => ruler.crosses(it, before, after))
    expect after.is_within(5 * mm, before)
  }
}

// With the doors open so often, one speck has time to grow the whole of a long viaduct.
const draughty = Journey {
  mist: 1000,
  bead: Spot(480, 12),
  ladybird_x: 0,
  stops: List.filled_by(12, i => Stop { name: "", minute: 30 * i }),
}

test "it rolls to the end of grown curves and joints that fall 1 in 25 or more" (seed: u64) {
  set_time_limit(120s)
  side = each(1, -1)
  plan = fixtures.viaduct(seed, draughty.bead, side)
  stems = grown_stems(draughty, plan)
  descent = descend(draughty, stems)
  expect descent.outcome is :spilled(_)

  // A viaduct that passes over the bead lets it fall, so this is asked only of one that's under it.
  if plan.guides[0].start.y > draughty.bead.y {
    expect (end_of(descent).x - plan.guides[plan.guides.size - 1].end.x) * side > 0
  }

  expect descent.path.size < 30 * plan.scratched() + 500
}

// Whether the frame, or ice that falls less than 1 in 25 that way, stops a drop rolling to a side.
// In a notch, the rounding of four pushes can leave it 8 micrometres clear of one wall.
fn is_held(place: Vector, side: Int, stems: [Crystal]) -> Bool {
  is_at_frame = if side < 0 { place.x <= 7010 } else { place.x >= 952_990 }
  is_at_frame or stems.any(stem => {
    (right, down) = ruler.offset(stem, place)
    ruler.is_closer(stem, place, 7010) and F64(side) * right * 25.0 < down.abs()
  })
}

// Whether there's ice inside a drop at this place, and coming straight out would put it in more.
fn is_locked_in(place: Vector, stems: [Crystal]) -> Bool {
  nearest = stems.min_by(it => ruler.distance(it, place)) else return false
  if ruler.distance(nearest, place) >= 7000 { return false }
  (right, down) = ruler.offset(nearest, place)
  push = 7000.0 / F64(max(ruler.distance(nearest, place), 1)) - 1.0
  out = Vector(
    (right * push).to_int_clamped(-7000, 7000),
    (down * push).to_int_clamped(-7000, 7000),
  )
  stems.any(it => ruler.is_closer(it, place.plus(out), 6500))
}

test "it stays at the bead if it's frozen in between two stems, and not if there's only one" {
  (left, right) = (stem(Spot(96, 0), Spot(96, 100)), stem(Spot(107, 0), Spot(107, 100)))
  descent = descend(bare, left + right)
  expect descent.outcome == :stranded and end_of(descent) == bare.bead
  expect is_locked_in(bare.bead.vector(), left + right)
  expect descend(bare, left).outcome == :delivered and not is_locked_in(bare.bead.vector(), left)
}

test "on grown ice, it's stranded only where something holds it on both sides" (seed: u64) {
  set_time_limit(240s)
  (journey, plan) = each(fixtures.attempt(seed), fixtures.chute(seed))
  stems = grown_stems(journey, plan)
  (steps, outcome) = follow(journey, stems)
  if outcome != :stranded { return }

  // These are the places that it would go round for ever.
  first = steps.find(steps[steps.size - 1]) else panic("the last step is one of the steps")
  round = steps[first..].map(it => it.at)
  for side in [-1, 1] {
    expect round.any(it => is_held(it, side, stems))
      or round.all(it => it == journey.bead.vector() and is_locked_in(it, stems))
  }
}

// Whether a drop is poised over ice that's too steep to lie on, which it can only be at a tip.
fn is_on_tip(place: Vector, stems: [Crystal]) -> Bool {
  stems.any(stem => {
    (right, down) = ruler.offset(stem, place)
    is_steep = (stem.to.y - stem.from.y).abs() * 25 >= (stem.to.x - stem.from.x).abs()
    is_steep and ruler.is_closer(stem, place, 7010) and down < -6990.0 and right.abs() < 250.0
  })
}

// Whether a drop could go a millimetre and a half to one side, and meet neither ice nor the frame.
fn is_open(place: Vector, side: Int, stems: [Crystal]) -> Bool {
  [300, 600, 900, 1200, 1500].all(far => {
    moved = place.plus(Vector(side * far, 0))
    moved.x is 7000..=953_000 and not stems.any(it => ruler.is_closer(it, moved, 6998))
  })
}

fn is_left_balanced(journey: Journey, stems: [Crystal]) -> Bool {
  descent = descend(journey, stems)
  end = descent.path[descent.path.size - 1]
  descent.outcome == :stranded
    and is_on_tip(end, stems)
    and (is_open(end, -1, stems) or is_open(end, 1, stems))
}

// A stem of any slant with its tip just under a bead, and one or two more that nearly touch a drop
// on that tip, from any side.
fn crowded_tip(edit rng: random.Rng, bead: Spot) -> List<Crystal> {
  tip = Spot(bead.x, 100)
  foot = Spot.nearest(tip.x + [0, 5, 40][rng.below(3)] * (rng.below(3) - 1), 102 + rng.below(40))
  var ice = if rng.below(2) == 0 { stem(tip, foot) } else { stem(foot, tip) }
  ice = shifted(ice, (rng.below(601) - 300) * rng.below(2))
  for _ in 0..=rng.below(2) {
    outward = Vector([-1000, 1000][rng.below(2)], (rng.below(2001) - 1000) * rng.below(2))
    gap = 6800 + rng.below([400, 1500][rng.below(2)])
    nearest = Vector(tip.x * mm, 93 * mm).plus(outward.with_length(gap))
    along = Vector(-outward.y, outward.x).with_length(4 * mm)
    for i in -rng.below(3)..=rng.below(3) {
      (from, to) = (nearest.plus(along.scaled(i, 1)), nearest.plus(along.scaled(i + 1, 1)))
      ice.push(Crystal { from, to, rank: :stem, parent: none, mass: 300 })
    }
  }

  ice
}

test "it's left on a tip only if neither side is clear" (seed: u64) {
  set_time_limit(120s)
  var rng = random.new(seed)
  for across in [7, 480, 480, 480, 480, 953] {
    bead = Spot(across, 12)
    expect not is_left_balanced(Journey { ..bare, bead }, crowded_tip(edit rng, bead))
  }
}

// These are rare. On the first it rocks over the tip, and on the second it trembles by a
// micrometre.
test "it topples even where it never quite comes to rest on the tip" {
  var rng = random.new(each(21_652, 51_933))
  bead = Spot(480, 12)
  expect not is_left_balanced(Journey { ..bare, bead }, crowded_tip(edit rng, bead))
}

test "on grown ice, it's left on a tip only if neither side is clear" (seed: u64) {
  set_time_limit(120s)
  (journey, plan) = fixtures.pinnacle(seed)
  expect not is_left_balanced(journey, grown_stems(journey, plan))
}

test "on grown ice, it's borne at just the steps where it touches a stem" (seed: u64) {
  set_time_limit(120s)
  (journey, plan) = fixtures.attempt(seed)
  stems = grown_stems(journey, plan)
  steps = follow(journey, stems).0
  for i in 1..steps.size {
    (before, at) = (steps[i - 1].at, steps[i].at)
    if not steps[i].is_borne {
      expect not stems.any(it => ruler.is_closer(it, at, 6998))
    } else if at != before {
      // It has come to lie against a stem, or has come out of one that grew through the bead.
      expect stems.any(it => ruler.is_closer(it, at, 7010) or ruler.is_closer(it, before, 6495))
    }
  }
}

// The spans as README.md gives them. Each runs from a landing to the last touch before a leap.
fn plain_spans(steps: [Drop]) -> List<Int> {
  path = steps.map(it => it.at)
  var stretches = List<(Int, Int)>()
  for i, step in steps {
    if not step.is_borne { continue }
    if stretches.last() is some((landing, touch))
        and geometry.path_length(path[touch..i]) < 12_000 {
      stretches[stretches.size - 1] = (landing, i)
    } else {
      stretches.push((i, i))
    }
  }

  stretches
    .map(((landing, touch)) => geometry.path_length(path[landing..touch + 1]) / 1000)
    .filter(length => length >= 12)
}

test "on grown ice, its spans are the stretches that it rolled" (seed: u64) {
  set_time_limit(120s)
  (journey, plan) = fixtures.attempt(seed)
  stems = grown_stems(journey, plan)
  expect descend(journey, stems).spans == plain_spans(follow(journey, stems).0)
}

test "the fall from the bead is no part of a span, however short it is" {
  // As on the ramp, it has 355 mm to roll, but here it first falls from 2 to 20 mm.
  top = each(20..=38)
  expect descend(bare, stem(Spot(96, top), Spot(380, top + 213))).spans is [353..=359]
}

test "on grown ice, a verdict comes long before the limit on steps, and can be shown" (seed: u64) {
  set_time_limit(240s)
  from_the_corner = Journey { ..draughty, bead: Spot(20, 12) }
  (journey, plan) =
    each(fixtures.attempt(seed), (from_the_corner, fixtures.dawdle(seed, from_the_corner.bead)))
  descent = descend(journey, grown_stems(journey, plan))
  expect descent.path.size < 40_000
  expect playback.shown(descent).size <= 15 * 150
}

type Speed = Int where 0 <= it <= 800

test "wherever it is, and however long it has dawdled, a step down a slope is a full one" (
  seed: u64,
  speed: Speed,
) {
  var rng = random.new(seed)

  // The slope falls 3 in 4, and the drop lies on it, moving along it at five times `speed`.
  side = each(1, -1)
  touch = Spot(40 + rng.below(881), 30 + rng.below(481))
  ice = stem(Spot(touch.x - side * 40, touch.y - 30), Spot(touch.x + side * 40, touch.y + 30))
  at = touch.vector().plus(Vector(side * 4200, -5600))

  // Three fifths of gravity's 50 pulls along the slope, and the drop keeps 98.8% of its speed.
  gained = (speed + 6) * 988
  expected = Vector(side * 4 * gained / 1000, 3 * gained / 1000)
  for idle in 0..=240 {
    velocity = Vector(side * 4 * speed, 3 * speed)
    next = Drop { at, velocity, is_borne: true, depth: at.y, idle }.next(ice)
    if idle == 240 and 4 * speed < 40 {
      expect (next.at.x - at.x) * side >= expected.x * side
    } else {
      expect next.velocity.is_within(3, expected) and next.at.is_within(4, at.plus(expected))
    }
  }
}
