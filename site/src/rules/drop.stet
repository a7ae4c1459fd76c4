// The drop's way down the window at sunrise. It's given the ice, and knows nothing of the plan.
import ./geometry { Spot, Vector, mm, pane_height, pane_width }
import ./glass { Crystal }
import ./journey { Journey }

part falling

// How far along the sill, in millimetres, the ladybird will reach for a drink.
pub const ladybird_reach = 32

// The drop's center stays this far from a stem. At its fastest it moves 4.2 mm in a step, so it
// can't pass through one.
const radius = 7 * mm
const gravity = Vector(0, 50)
const speed_kept_per_thousand = 988

// Whole numbers can leave the drop balanced on a stem's tip, or creeping down a gentle slope by a
// micrometre a step. So once it has taken `patience` steps to get 4 mm lower, it's helped along.
const patience = 240
const helped_speed = 40

// It's helped on ice that falls 1 in this many, since it can creep on about 1 in 50.
const gentlest_slope = 55

// The slowest descents that are known take under 70,000 steps. Only a fault in the physics could
// keep a drop going for this many, and it's better to report that than to hang the tab.
const most_steps = 1_000_000

// A hop that's shorter than this doesn't end a span, and nor does such a short touch count as one.
const least_span = 12 * mm

pub type Outcome = delivered | spilled(missed_by: Int) | stranded | blotted

pub data Descent {
  path: List<Vector>,
  outcome: Outcome,

  // The length in millimetres of each stretch that the drop rolled without leaving the ice.
  spans: List<Int>,
}

pub fn bears_drop(crystal: Crystal) -> Bool { crystal.rank == :stem and crystal.mass > 0 }

type Drop {
  at: Vector,
  velocity: Vector = Vector(0, 0),
  is_borne: Bool = false,

  // The depth at which it last gained 4 mm, and the steps since then, counting up to `patience`.
  depth: Int,
  idle: Int = 0,
}

fn Drop.new(bead: Spot) -> Drop { Drop { at: bead.vector(), depth: bead.y * mm } }

// The pane is 960 mm across and 540 down, and the drop is 7 mm in radius.
spec fn is_at_sill(place: Vector) -> Bool { place.y >= 533_000 }
spec fn is_in_frame(place: Vector) -> Bool { 7000 <= place.x <= 953_000 }

spec fn is_on_clear_glass(journey: Journey, place: Vector) -> Bool {
  not is_at_sill(place) and not journey.is_on_notice(place)
}

// What each verdict says about the place where the drop ended. Its distance from the ladybird is
// judged to the nearest millimetre.
spec fn is_fair(outcome: Outcome, journey: Journey, end: Vector) -> Bool {
  distance = (end.x.clamp(0, 960_000) - journey.ladybird_x * 1000).abs()
  has_landed = is_at_sill(end) and not journey.is_on_notice(end)
  match outcome {
    :delivered => has_landed and distance <= 32_500
    :spilled(missed_by) =>
      has_landed and missed_by > 0 and -500 <= distance - (32 + missed_by) * 1000 <= 500
    :blotted => journey.is_on_notice(end)
    :stranded => is_on_clear_glass(journey, end)
  }
}

// Whether a step may come after these. A drop is toppled only once it has begun to repeat itself,
// so that never changes the way of one that would have got down without it.
spec fn may_follow(step: Drop, steps: [Drop], stems: [Crystal]) -> Bool {
  last = steps[steps.size - 1]
  step == last.next(stems) or (steps[..steps.size - 1].has(last) and last.topples(stems).has(step))
}

// Whether these steps hold all that the drop would ever do, however long it were left, and every
// way of toppling it from where it ends.
spec fn is_whole_future(steps: [Drop], stems: [Crystal]) -> Bool {
  (every step in steps { steps.has(step.next(stems)) })
    and every step in steps[steps.size - 1].topples(stems) { steps.has(step) }
}

// Whether the round that these steps end in is one in which the drop meets ice.
spec fn ends_on_ice(steps: [Drop], stems: [Crystal]) -> Bool {
  any first in 0..steps.size - 1 {
    steps[first] == steps[steps.size - 1]
      and any i in first..steps.size - 1 { steps[i].is_about_to_meet(stems) }
  }
}

// Whether there's a stem within about a radius, across and down, of where the drop is falling to.
spec fn Drop.is_about_to_meet(self, stems: [Crystal]) -> Bool {
  x = (@at.x + @velocity.x * 988 / 1000).clamp(7000, 953_000)
  any stem in stems { is_alongside(stem, x, @at.y + @next_fall(), 7100) }
}

spec fn is_alongside(stem: Crystal, x: Int, y: Int, reach: Int) -> Bool {
  min(stem.from.x, stem.to.x) - reach <= x <= max(stem.from.x, stem.to.x) + reach
    and min(stem.from.y, stem.to.y) - reach <= y <= max(stem.from.y, stem.to.y) + reach
}

spec fn Drop.next_fall(self) -> Int { (@velocity.y + 50) * 988 / 1000 }

spec fn Drop.has_fallen_from(self, before: Drop) -> Bool {
  @velocity.y == before.next_fall() and @at.y == before.at.y + before.next_fall()
}

// Whether a place is at least this far from every stem. Those that have grown are all short.
spec fn is_clear(place: Vector, stems: [Crystal], gap: Int) -> Bool {
  every stem in stems {
    if stem.is_short() and is_alongside(stem, place.x, place.y, 7000) {
      place.closest_on(stem.from, stem.to).square_distance(place) >= gap * gap
    }
  }
}

spec fn has_room(place: Vector, stems: [Crystal]) -> Bool {
  is_clear(place, stems, 6500) and is_in_frame(place)
}

pub fn descend(journey: Journey, crystals: [Crystal]) -> Descent {
  claim never uses Random
  claim never uses Clock
  claim terminates
  claim 2 <= result.path.size <= 1_000_001 and result.path[0] == journey.bead.vector()
  claim is_fair(result.outcome, journey, result.path[result.path.size - 1])

  // It never goes on from the sill or a notice.
  claim every i in 1..result.path.size - 1 { is_on_clear_glass(journey, result.path[i]) }

  // Once it has left the bead, it never sinks half a millimetre into a stem.
  claim every place in result.path {
    place == journey.bead.vector() or is_clear(place, crystals.filter(bears_drop), 6500)
  }

  // Nor does it sink into the frame, on either side.
  claim every place in result.path { place == journey.bead.vector() or is_in_frame(place) }

  // A stranded drop has nowhere left to go. However long it rolled on, it would only repeat itself.
  claim if result.outcome == :stranded {
    any future: List<Drop> {
      future.first() == Drop(journey.bead)
        and (every i in 1..future.size {
          may_follow(future[i], future[..i], crystals.filter(bears_drop))
        })
        and is_whole_future(future, crystals.filter(bears_drop))
        and ends_on_ice(future, crystals.filter(bears_drop))
        and result.path == future.map(step => step.at)
    }
  }

  (steps, outcome) = follow(journey, crystals.filter(bears_drop))
  Descent { path: steps.map(step => step.at), outcome, spans: spans_of(steps) }
}

// The drop at every step from the bead to its verdict.
fn follow(journey: Journey, stems: [Crystal]) -> (List<Drop>, Outcome) {
  claim 2 <= result.0.size <= most_steps + 1 and result.0[0] == Drop(journey.bead)
  claim is_fair(result.1, journey, result.0[result.0.size - 1].at)
  claim every i in 1..result.0.size - 1 { is_on_clear_glass(journey, result.0[i].at) }
  claim every i in 1..result.0.size { may_follow(result.0[i], result.0[..i], stems) }
  claim every step in result.0 { step.at == journey.bead.vector() or has_room(step.at, stems) }

  claim if result.1 == :stranded {
    is_whole_future(result.0, stems) and ends_on_ice(result.0, stems)
  }

  var steps: List<Drop> = [Drop(journey.bead)]
  var upcoming = steps[0].next(stems)
  var seen = Set.of(steps)
  while steps.size <= most_steps {
    invariant steps.size > 0 and may_follow(upcoming, steps, stems)
    invariant every i in 1..steps.size { may_follow(steps[i], steps[..i], stems) }
    invariant every step in steps { steps.has(step.next(stems)) or step.next(stems) == upcoming }
    invariant steps[0] == Drop(journey.bead)
    invariant every i in 1..steps.size { is_on_clear_glass(journey, steps[i].at) }
    invariant every i in 1..steps.size {
      steps[i - 1].is_about_to_meet(stems) or steps[i].has_fallen_from(steps[i - 1])
    }

    invariant every step in steps { step.at == journey.bead.vector() or has_room(step.at, stems) }

    invariant every step in seen { steps.has(step) }

    drop = upcoming
    steps.push(drop)
    if outcome_at(journey, drop.at) is some(outcome) { return (steps, outcome) }

    // There are only so many places and speeds, so a drop that stays on the ice has to repeat one.
    if not seen.has(drop) {
      seen.add(drop)
      upcoming = drop.next(stems)
    } else if drop.topples(stems).first_where(it => not seen.has(it)) is some(untried) {
      upcoming = untried
    } else {
      prove every tried in drop.topples(stems) { seen.has(tried) }
      prove every tried in drop.topples(stems) { steps.has(tried) }
      proof only_ice_makes_it_repeat(steps, stems)
      return (steps, :stranded)
    }
  }

  // No verdict would be true of a drop that's still on its way.
  panic("the drop has neither landed nor settled")
}

fn outcome_at(journey: Journey, place: Vector) -> Outcome? {
  claim if result is some(outcome) {
    outcome != :stranded and is_fair(outcome, journey, place)
  } else {
    is_on_clear_glass(journey, place)
  }

  if journey.is_papered(place) { return :blotted }
  if place.y < pane_height * mm - radius { return none }
  missed_by = (place.spot().x - journey.ladybird_x).abs() - ladybird_reach
  if missed_by <= 0 { :delivered } else { :spilled(missed_by) }
}

fn Drop.next(self, stems: [Crystal]) -> Drop {
  // Nothing but ice holds it up.
  claim if result.is_borne { @is_about_to_meet(stems) } else { result.has_fallen_from(self) }
  claim result.at == @at or has_room(result.at, stems)

  var drop = self
  if @idle < patience { drop.idle += 1 } else { drop.help_downhill(stems) }
  drop.roll(stems)
  if drop.at.y >= @depth + 4 * mm { (drop.depth, drop.idle) = (drop.at.y, 0) }
  drop
}

// This never turns the drop round, or pushes it at something that's in its way.
fn Drop.help_downhill(edit self, stems: [Crystal]) {
  claim self == Drop { ..old self, velocity: Vector(@velocity.x, old @velocity.y) }
  claim @velocity.x == old @velocity.x
    or (0 <= old @velocity.x < @velocity.x <= 40)
    or (-40 <= @velocity.x < old @velocity.x <= 0)

  sunk = @at.plus(gravity)
  for stem in stems {
    if not is_near(stem, sunk) { continue }
    line = stem.to.minus(stem.from)
    side = if line.x * line.y < 0 { -1 } else { 1 }
    is_on_slope = is_sloping(stem) and sunk.closest_on(stem.from, stem.to).is_within(radius, sunk)
    if is_on_slope and 0 <= @velocity.x * side < helped_speed and @has_way_down(side, stems) {
      @velocity.x = side * helped_speed
      return
    }
  }
}

// Help only pushes the way that a stem slopes, but a drop on its tip could fall either way. This
// gives the drop as it sets off to each side that's clear.
fn Drop.topples(self, stems: [Crystal]) -> List<Drop> {
  claim every toppled in result { toppled.at == @at and @is_about_to_meet(stems) }

  if not @next(stems).is_borne or not stems.any(stem => @is_on_tip_of(stem)) { return [] }
  [-1, 1]
    .filter(side => @has_way_down(side, stems))
    .map(side => Drop { ..self, velocity: Vector(side * helped_speed, 0) })
}

// The end of flatter ice holds a drop as the rest of that ice does.
fn Drop.is_on_tip_of(self, stem: Crystal) -> Bool {
  tip = if stem.from.y < stem.to.y { stem.from } else { stem.to }
  is_sloping(stem) and tip.is_within(mm / 2, @at.plus(Vector(0, radius)))
}

fn is_sloping(stem: Crystal) -> Bool {
  (stem.to.y - stem.from.y).abs() * gentlest_slope >= (stem.to.x - stem.from.x).abs()
}

// Whether nothing would hold it back 1 mm to that side, and a shade lower. A low roof doesn't, and
// nor does ice that touches it from behind, as a slope does.
fn Drop.has_way_down(self, side: Int, stems: [Crystal]) -> Bool {
  ahead = @at.plus(Vector(side * mm, mm / 100))
  obstacle = deepest_contact(ahead, stems) else return true
  is_overhead = ahead.y - obstacle.y > radius - mm
  is_behind = (ahead.x - obstacle.x) * side > radius / 100
  is_overhead or is_behind
}

fn Drop.roll(edit self, stems: [Crystal]) {
  spec x = (old @at.x + old @velocity.x * 988 / 1000).clamp(7000, 953_000)
  spec y = old @at.y + (old self).next_fall()
  claim if @is_borne {
    any stem in stems { is_alongside(stem, x, y, 7000) }
  } else {
    @has_fallen_from(old self) and @at.x == x
  }

  claim @at == old @at or has_room(@at, stems)

  start = @at
  @velocity = @velocity.plus(gravity).scaled(speed_kept_per_thousand, 1000)
  @at = @at.plus(@velocity)
  @is_borne = false

  // In a corner, being pushed off one stem can push it into another, or into the frame.
  for pushes in 0..4 {
    invariant @is_borne == (pushes > 0)
    invariant if @is_borne {
      any stem in stems { is_alongside(stem, x, y, 7000) }
    } else {
      @has_fallen_from(old self) and @at.x.clamp(7000, 953_000) == x
    }

    @keep_inside_frame()
    contact = deepest_contact(@at, stems) else return
    @push_off(contact)
  }

  // If there's no room for it here, it stays where it was, and doesn't squeeze through.
  @keep_inside_frame()
  if deepest_contact(@at, stems) is some(contact) and contact.is_within(radius - mm / 2, @at) {
    (@at, @velocity) = (start, Vector(0, 0))
  }
}

fn Drop.keep_inside_frame(edit self) {
  x = @at.x.clamp(radius, pane_width * mm - radius)
  if x != @at.x { (@at.x, @velocity.x) = (x, 0) }
}

// Water doesn't bounce, so the drop loses whatever speed it had toward the ice.
fn Drop.push_off(edit self, contact: Vector) {
  // It keeps its speed along the ice, but for a micrometre of rounding each way.
  claim (
    (@velocity.x - old @velocity.x) * (@at.y - contact.y)
      - (@velocity.y - old @velocity.y) * (@at.x - contact.x)
  ).abs() <= 2 * 7000

  outward = @at.minus(contact).with_length(radius)
  proof geometry.scaling_keeps_direction(outward, min(@velocity.dot(outward), 0), radius * radius)
  @at = contact.plus(outward)
  @velocity = @velocity.minus(outward.scaled(min(@velocity.dot(outward), 0), radius * radius))
  @is_borne = true
}

// A quick test, which rules out most of the ice that a drop at this place can't be touching.
fn is_near(stem: Crystal, place: Vector) -> Bool { (stem.to.x - place.x).abs() <= 2 * radius }

fn deepest_contact(place: Vector, stems: [Crystal]) -> Vector? {
  claim if result is not none {
    any stem in stems { is_alongside(stem, place.x, place.y, 7000) }
  }

  claim is_clear(place, stems, 6500)
    or (result is some(point) and point.square_distance(place) < 6500 * 6500)

  var deepest: Vector? = none
  var least = radius * radius
  for i, stem in stems {
    invariant least <= 7000 * 7000 and (least < 6500 * 6500 or is_clear(place, stems[..i], 6500))
    invariant if deepest is some(point) {
      least == point.square_distance(place)
        and any it in stems { is_alongside(it, place.x, place.y, 7000) }
    } else {
      least == 7000 * 7000
    }

    if not is_near(stem, place) { continue }
    point = place.closest_on(stem.from, stem.to)
    if point.square_distance(place) < least {
      (deepest, least) = (point, point.square_distance(place))
    }
  }

  deepest
}

fn spans_of(steps: [Drop]) -> List<Int> {
  var spans = List<Int>()

  // The fall from the bead counts as a leap, however short it is, so the first touch begins a span.
  var flown = least_span
  for i in 1..steps.size {
    distance = steps[i].at.minus(steps[i - 1].at).length()
    if steps[i].is_borne {
      if flown >= least_span { spans.push(0) } else { spans[spans.size - 1] += flown + distance }
      flown = 0
    } else {
      flown += distance
    }
  }

  spans.filter(span => span >= least_span).map(span => span / mm)
}
