import random
import ./frost
import ./geometry { Spot }
import ./journey { Notice }
import ./plan { Plan }
import ./ruler
import ./samples

const bare = Journey { mist: 0, bead: Spot(100, 10), ladybird_x: 100 }

// A straight stem, made of crystals about 4 mm long.
fn stem(start: Spot, end: Spot) -> List<Crystal> {
  count = max(start.distance_to(end) / 4, 1)
  line = end.vector().minus(start.vector())
  List.filled_by(count, i => Crystal {
    from: start.vector().plus(line.scaled(i, count)),
    to: start.vector().plus(line.scaled(i + 1, count)),
    rank: :stem,
    parent: none,
    mass: 300,
  })
}

fn ramp() -> List<Crystal> { stem(Spot(60, 50), Spot(380, 290)) }

test "on bare glass it falls straight down, and the ladybird reaches 32 mm either way" {
  expect descend(bare, []).spans.is_empty()
  expect descend(Journey { ..bare, ladybird_x: 132 }, []).outcome == :delivered
  expect descend(Journey { ..bare, ladybird_x: 68 }, []).outcome == :delivered
  expect descend(Journey { ..bare, ladybird_x: 133 }, []).outcome == :spilled(1)
  expect descend(Journey { ..bare, ladybird_x: 20 }, []).outcome == :spilled(48)
}

test "it rolls down a stem, and the span is as long as the part that it used" {
  descent = descend(bare, ramp())

  // It touches the ramp 4 mm to the left of x = 100, and (380 - 96) / 0.8 is 355.
  expect descent.spans is [353..=359]
  expect descent.path[descent.path.size - 1].x > 380 * mm
}

test "it falls through fronds and through melted stems" {
  expect descend(bare, ramp().map(it => Crystal { ..it, rank: :frond })) == descend(bare, [])
  expect descend(bare, ramp().map(it => Crystal { ..it, mass: 0 })) == descend(bare, [])
}

test "a fall onto a second stem begins a second span" {
  expect descend(bare, ramp() + stem(Spot(600, 380), Spot(200, 480))).spans.size == 2
}

test "it's stranded on the level, in a hollow and against the frame" {
  expect descend(bare, stem(Spot(50, 90), Spot(200, 90))).outcome == :stranded
  expect descend(bare, ramp() + stem(Spot(380, 290), Spot(420, 100))).outcome == :stranded
  expect descend(bare, stem(Spot(200, 50), Spot(0, 300))).outcome == :stranded
}

test "a notice soaks it up" {
  notice = Notice { words: [], corner: Spot(90, 300), width: 20, height: 20 }
  expect descend(Journey { ..bare, notices: [notice] }, []).outcome == :blotted
}

test "it never leaks through a closed funnel, however narrow" (left: u8, right: u8, depth: u8) {
  bottom = Spot(400, 250 + Int(depth))
  funnel = stem(Spot(390 - Int(left), 60), bottom) + stem(Spot(410 + Int(right), 60), bottom)
  expect descend(Journey { ..bare, bead: Spot(400, 10) }, funnel).outcome == :stranded
}

fn end_of(descent: Descent) -> Spot { descent.path[descent.path.size - 1].spot() }

test "it's stranded only at the bottom of a valley, however shallow" (left: u8, right: u8) {
  bottom = Spot(300, 300)
  valley = stem(Spot(50, 290 - Int(left)), bottom) + stem(Spot(900, 276 - Int(right)), bottom)
  descent = descend(bare, valley)

  // Its center is off to one side if the other is steeper.
  expect descent.outcome == :stranded and end_of(descent).x is 297..=303
}

test "it rolls down a stem that begins right under the bead" {
  descent = descend(bare, stem(Spot(100, 100), Spot(500, 400)))
  expect descent.outcome is :spilled(_) and descent.spans is [498..=510]
}

test "it gets down an upright stem, from its tip or from inside it" {
  expect descend(bare, stem(Spot(100, each(100, 0)), Spot(100, 200))).outcome == :delivered
}

// The drop lands within half a millimetre of the tip, or else well down the stem. The less that it
// falls first, the more slowly it sets off.
test "it rolls to the end of any stem that falls 1 in 25 or more" (
  steeper: u8,
  gap: u8,
  overlap: u8,
) {
  side = each(1, -1)
  top = Spot(480 - side * each(0, 20), 19 + Int(gap))
  foot = Spot(top.x + side * 100, top.y + 4 + Int(steeper))
  shift = Vector(-side * 2 * Int(overlap), 0)
  grown = if each(true, false) { stem(top, foot) } else { stem(foot, top) }
  ice = grown.map(it => Crystal { ..it, from: it.from.plus(shift), to: it.to.plus(shift) })
  descent = descend(Journey { ..bare, bead: Spot(480, 12) }, ice)
  expect descent.outcome is :spilled(_) and (end_of(descent).x - foot.x) * side > 0

  // It doesn't crawl, either.
  expect descent.path.size < 30 * top.distance_to(foot) + 500
}

test "a steep stem that has grown through the bead doesn't hold it" {
  ice = stem(Spot(each(99..=101), each(0, 5, 12)), Spot(each(90..=110), 300))
  expect descend(bare, ice).outcome != :stranded
}

test "it topples off a ridge, but isn't helped off the level or out of a notch" {
  peak = Spot(100, 100)
  ridge = stem(Spot(50, 102), peak) + stem(peak, Spot(150, 102))
  expect descend(bare, ridge).outcome is :spilled(_)
  expect end_of(descend(bare, stem(peak, Spot(200, 100)))) == Spot(100, 93)
  notched = stem(Spot(75, 19), Spot(125, 21)) + stem(Spot(131, 21), Spot(181, 23))
  expect end_of(descend(bare, notched)).x == 128
}

test "until it has dawdled for 240 steps, nothing but gravity moves it" (fall: u8, gap: u8) {
  ice = stem(Spot(60, 20 + Int(gap)), Spot(460, 20 + Int(gap) + Int(fall)))
  var unhelped = Drop { at: bare.bead.vector(), depth: 0 }
  var depth = unhelped.at.y, idle = 0
  for place in descend(bare, ice).path[1..] {
    unhelped.roll(ice)
    expect place == unhelped.at
    idle += 1
    if place.y >= depth + 4000 { (depth, idle) = (place.y, 0) }
    if idle == 240 { break }
  }
}

test "any tangle of stems gives one verdict, and strands only a drop that has settled" (seed: u64) {
  var rng = random.new(seed)
  var ice = List<Crystal>()
  for _ in 0..=rng.below(4) {
    (depth, tilt) = (100 + rng.below(100), [5, 90][rng.below(2)])
    left = Spot(rng.below(120), depth)
    ice.append(stem(left, Spot(140 + rng.below(200), depth - tilt + rng.below(2 * tilt))))
  }

  descent = descend(bare, ice)
  expect descent == descend(bare, ice)
  if descent.outcome == :stranded {
    // This is the round that it would repeat for ever.
    steps = follow(bare, ice).0
    last = steps[steps.size - 1]
    first = steps.find(last) else panic("the last step is one of the steps")
    expect first < steps.size - 1 and steps[first..].all(it => it.at.is_within(mm, last.at))
  }
}

fn grown_stems(journey: Journey, plan: Plan) -> List<Crystal> {
  frost.at_sunrise(journey, plan).glass.crystals.filter(it => it.rank == :stem and it.mass > 0)
}

test "on grown ice, it never passes through a stem or sinks into one" (seed: u64) {
  set_time_limit(120s)
  (journey, plan) = samples.attempt(seed)
  stems = grown_stems(journey, plan)
  path = descend(journey, stems).path

  // If ice has grown through the bead, the drop may come out on either side of it.
  is_frozen_in = stems.any(it => ruler.is_closer(it, path[0], 7000))
  for i in 1..path.size {
    (before, after) = (path[i - 1], path[i])
    expect after == path[0] or not stems.any(it => ruler.is_closer(it, after, 6495))
    if is_frozen_in and before == path[0] { continue }
    expect not stems.any(it => ruler.crosses(it, before, after))
    expect after.is_within(5 * mm, before)
  }
}
