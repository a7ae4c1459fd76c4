// One press, drag and release on the drawing. It works on its own copy of the plan, so a gesture
// that's interrupted can simply be forgotten.
import ./geometry { Spot, Vector, mm, passes_within }
import ./limits { kevs_allowance }
import ./plan { Allowance, Guide, Plan, shortest_guide }

// The intake is this many millimetres below the bead's center, and no guide may end any nearer.
const intake_distance = 20

pub type Tool = scratch | dust | move | erase
pub type Refusal = no_dust_left | no_scratch_left | nothing_there | too_short

pub fn Refusal.wording(self) -> Text {
  match self {
    :no_dust_left => "The dust is all spent. Drag a speck somewhere else, or erase one."
    :no_scratch_left => "The scratch is all spent. Shorten a guide, or erase one."
    :nothing_there => "The instrument finds nothing of yours there."
    :too_short => "Drag to scratch a guide. The Board recognises none under {shortest_guide} mm."
  }
}

// For a gesture on Kev's marks, in a draft.
pub fn Refusal.wording_for_kev(self) -> Text {
  match self {
    :no_dust_left =>
      "Kev may have {kevs_allowance.specks} specks of grime. Drag one somewhere else, or erase one."
    :no_scratch_left => "Kev may have {kevs_allowance.scratch.with_commas()} mm. Shorten one of his scratches, or erase one."
    :nothing_there => "The instrument finds nothing of Kev's there."
    :too_short => @wording()
  }
}

// The part of the plan that follows the pointer, by its index.
type Grip = speck(Int) | start(Int) | end(Int) | middle(Int)

pub type Gesture {
  pub readonly plan: Plan,
  pub readonly allowance: Allowance,
  bead: Spot,
  at_press: Plan,
  grip: Grip?,

  // How close the pointer must be to a mark, in millimetres, to take hold of it or snap to it.
  reach: Int,
}
  claim @plan.specks.size <= @allowance.specks and @plan.scratched() <= @allowance.scratch
  claim brings_no_end_near(@bead, @at_press, @plan)

// Every end is clear of the bead, unless it was just there before, as it may be in a saved plan.
spec fn brings_no_end_near(bead: Spot, before: Plan, after: Plan) -> Bool {
  every i, guide in after.guides {
    (is_clear_of(bead, guide.start) or before.guides.get(i)?.start == guide.start)
      and (is_clear_of(bead, guide.end) or before.guides.get(i)?.end == guide.end)
  }
}

spec fn is_clear_of(bead: Spot, end: Spot) -> Bool {
  (across, down) = (end.x - bead.x, end.y - bead.y)
  across * across + down * down >= intake_distance * intake_distance
}

pub fn press(
  take plan: Plan,
  allowance: Allowance,
  bead: Spot,
  tool: Tool,
  spot: Spot,
  reach: Int,
) -> Gesture {
  claim if succeeds { result.allowance == allowance and result.bead == bead }
  claim if succeeds { result.at_press == result.plan }
  claim if succeeds {
    every guide in result.plan.guides {
      (old plan).guides.has(guide)
        or (is_clear_of(bead, guide.start) and is_clear_of(bead, guide.end))
    }
  }

  handle = handles(plan, tool)
    .filter(it => it.1.distance_to(spot) <= reach)
    .min_by(it => it.1.distance_to(spot))
  var grip = handle.map(it => it.0)
  match tool {
    :erase => erase(edit plan, spot, reach)
    _ if grip is not none => {}
    :move => fail Refusal.nothing_there
    :dust => {
      grip = :speck(plan.specks.size)
      plan.specks.push(snapped_to_guide(plan.guides, spot, reach))
    }
    :scratch => {
      if allowance.scratch - plan.scratched() < shortest_guide { fail Refusal.no_scratch_left }
      start = place_for_end(plan.guides, bead, spot, reach)
      grip = :end(plan.guides.size)
      plan.guides.push(Guide(start, start))
    }
  }

  if plan.specks.size > allowance.specks { fail Refusal.no_dust_left }
  if plan.scratched() > allowance.scratch { fail Refusal.no_scratch_left }
  Gesture { plan, allowance, bead, at_press: plan, grip, reach }
}

// The places that a tool can take hold of.
fn handles(plan: Plan, tool: Tool) -> List<(Grip, Spot)> {
  var found = List<(Grip, Spot)>()
  if tool is :dust | :move {
    for index, speck in plan.specks { found.push((:speck(index), speck)) }
  }

  for index, guide in plan.guides {
    if tool is :scratch | :move { found.push((:middle(index), guide.middle())) }
    if tool is :move {
      found.extend([(:start(index), guide.start), (:end(index), guide.end)])
    }
  }

  found
}

// Specks lie on top of guides, so they go first.
fn erase(edit plan: Plan, spot: Spot, reach: Int) {
  if nearest_in_reach(spot, plan.specks, reach) is some(index) {
    _ = plan.specks.remove(index)
    return
  }

  index = nearest_in_reach(spot, plan.guides.map(guide => closest_part(guide, spot)), reach)
    else fail Refusal.nothing_there
  _ = plan.guides.remove(index)
}

// Follows the pointer as far as the allowance will stretch.
pub fn Gesture.drag_to(edit self, spot: Spot) {
  claim @allowance == old @allowance and @bead == old @bead and @at_press == old @at_press

  if @try_at(spot) { return }
  var affordable = @cheapest_spot(), too_far = spot
  for _ in 0..11 {
    halfway = affordable.halfway_to(too_far)
    if @try_at(halfway) { affordable = halfway } else { too_far = halfway }
  }
}

// Where the held part would use the least scratch.
fn Gesture.cheapest_spot(self) -> Spot {
  match @grip {
    some(:start(index)) => @at_press.guides[index].end
    some(:end(index)) => @at_press.guides[index].start
    some(:middle(index)) => @at_press.guides[index].start.halfway_to(@at_press.guides[index].end)
    else => panic("only a guide can outgrow the allowance")
  }
}

fn Gesture.try_at(edit self, spot: Spot) -> Bool {
  grip = @grip else return true
  proposed = moved(@at_press, @bead, grip, spot, @reach)
  if not @allowance.covers(proposed) { return false }
  @plan = proposed
  true
}

pub fn Gesture.release(self) -> Plan {
  claim if succeeds { result == @plan }

  if @plan.has_stub() { fail Refusal.too_short }
  @plan
}

fn moved(take plan: Plan, bead: Spot, grip: Grip, spot: Spot, reach: Int) -> Plan {
  claim brings_no_end_near(bead, old plan, result)

  match grip {
    :speck(index) => plan.specks[index] = snapped_to_guide(plan.guides, spot, reach)
    :middle(index) => {
      bent = plan.guides[index].bent_through(spot)
      reshape(edit plan, index, bent)
    }
    :start(index) | :end(index) => {
      var guide = copy plan.guides[index]
      tip = place_for_end(plan.guides, bead, spot, reach, except: index)
      if grip is :start(_) { guide.start = tip } else { guide.end = tip }
      reshape(edit plan, index, guide)
    }
  }

  plan
}

// Specks that lie on a guide move with it, or they'd be left behind as decoys.
fn reshape(edit plan: Plan, index: Int, guide: Guide) {
  claim plan.guides.size == old plan.guides.size and plan.guides[index] == guide
  claim every i, other in old plan.guides { i == index or plan.guides[i] == other }

  former = replace(edit plan.guides[index], guide)
  for edit speck in plan.specks {
    if touches(former, speck, 2) {
      (from, to) = geometry.matching_points(former.points(), guide.points(), speck.vector())
      speck = carried(speck, from, to)
    }
  }
}

// Where a speck goes when the part of the guide that's under it moves. Rounding the move, and not
// the place, lets a drag back undo it. But moves too small to count mustn't leave the speck behind.
fn carried(speck: Spot, from: Vector, to: Vector) -> Spot {
  claim if from == to { result == speck }
  claim if from != to and to.is_on_pane() { result.vector().is_beside(mm, to) }

  if from == to { return speck }
  shifted = speck.vector().plus(to.minus(from)).spot()
  if shifted.vector().is_within(mm, to) { shifted } else { to.spot() }
}

fn touches(guide: Guide, spot: Spot, reach: Int) -> Bool {
  passes_within(guide.points(), reach * mm, spot.vector())
}

fn closest_part(guide: Guide, spot: Spot) -> Spot {
  (points, place) = (guide.points(), spot.vector())
  parts = List.filled_by(points.size - 1, i => place.closest_on(points[i], points[i + 1]).spot())
  parts.min_by(it => it.vector().square_distance(place)) else panic("a guide has many points")
}

fn snapped_to_guide(guides: [Guide], spot: Spot, reach: Int) -> Spot {
  snapped(spot, guides.map(guide => closest_part(guide, spot)), reach)
}

// A stem from the bead itself would grow through the drop, so the intake wins over any joint.
fn place_for_end(guides: [Guide], bead: Spot, spot: Spot, reach: Int, except: Int? = none) -> Spot {
  claim is_clear_of(bead, result)

  joined = snapped_to_end(guides, spot, reach, except)
  is_on_bead = min(spot.distance_to(bead), joined.distance_to(bead)) < intake_distance
  if is_on_bead { Spot(bead.x, bead.y + intake_distance) } else { joined }
}

fn snapped_to_end(guides: [Guide], spot: Spot, reach: Int, except: Int?) -> Spot {
  var ends = List<Spot>()
  for index, guide in guides {
    if except != index { ends.extend([guide.start, guide.end]) }
  }

  snapped(spot, ends, reach)
}

fn snapped(spot: Spot, candidates: [Spot], reach: Int) -> Spot {
  if nearest_in_reach(spot, candidates, reach) is some(index) { candidates[index] } else { spot }
}

fn nearest_in_reach(spot: Spot, candidates: [Spot], reach: Int) -> Int? {
  if candidates.is_empty() { return none }
  index = geometry.nearest(candidates.map(it => it.vector()), spot.vector())
  if candidates[index].distance_to(spot) <= reach { index } else { none }
}
