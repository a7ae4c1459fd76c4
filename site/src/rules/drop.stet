// The drop's way down the window at sunrise. It's given the ice, and knows nothing of the plan.
import ./geometry { Spot, Vector, mm, pane_height, pane_width }
import ./glass { Crystal }
import ./journey { Journey }

part drop/physics, drop/stalls, drop/verdict, drop/spans, drop/specs, drop/lemmas

// The slowest descents that are known take under 70,000 steps. Only a fault in the physics could
// keep a drop going for this many, and it's better to report that than to hang the tab.
const most_steps = 1_000_000

pub data Descent {
  path: List<Vector>,
  outcome: Outcome,

  // The length in millimetres of each stretch that the drop rolled without leaving the ice.
  spans: List<Int>,
}

pub fn bears_drop(crystal: Crystal) -> Bool { crystal.rank == :stem and crystal.mass > 0 }

pub fn descend(journey: Journey, crystals: [Crystal]) -> Descent {
  claim never uses Random
  claim never uses Clock
  claim terminates
  claim 2 <= result.path.size <= 1_000_001 and result.path[0] == journey.bead.vector()
  claim is_fair(result.outcome, journey, result.path[result.path.size - 1])

  // It never goes on from the sill or a notice.
  claim every i in 1..result.path.size - 1 { is_on_clear_glass(journey, result.path[i]) }

  // Once it has left the bead, it never sinks half a millimetre into a stem.
  claim every place in result.path {
    place == journey.bead.vector() or is_clear(place, crystals.filter(bears_drop), 6500)
  }

  // Nor does it sink into the frame, on either side.
  claim every place in result.path { place == journey.bead.vector() or is_in_frame(place) }

  // A stranded drop has nowhere left to go. However long it rolled on, it would only repeat itself.
  claim if result.outcome == :stranded {
    any future: List<Drop> {
      future.first() == Drop(journey.bead)
        and (every i in 1..future.size {
          may_follow(future[i], future[..i], crystals.filter(bears_drop))
        })
        and is_whole_future(future, crystals.filter(bears_drop))
        and ends_on_ice(future, crystals.filter(bears_drop))
        and result.path == future.map(step => step.at)
    }
  }

  (steps, outcome) = follow(journey, crystals.filter(bears_drop))
  Descent { path: steps.map(step => step.at), outcome, spans: spans_of(steps) }
}

// The drop at every step from the bead to its verdict.
fn follow(journey: Journey, stems: [Crystal]) -> (List<Drop>, Outcome) {
  claim 2 <= result.0.size <= most_steps + 1 and result.0[0] == Drop(journey.bead)
  claim is_fair(result.1, journey, result.0[result.0.size - 1].at)
  claim every i in 1..result.0.size - 1 { is_on_clear_glass(journey, result.0[i].at) }
  claim every i in 1..result.0.size { may_follow(result.0[i], result.0[..i], stems) }
  claim every step in result.0 { step.at == journey.bead.vector() or has_room(step.at, stems) }

  claim if result.1 == :stranded {
    is_whole_future(result.0, stems) and ends_on_ice(result.0, stems)
  }

  var steps: List<Drop> = [Drop(journey.bead)]
  var upcoming = steps[0].next(stems)
  var seen = Set.of(steps)
  while steps.size <= most_steps {
    invariant steps.size > 0 and may_follow(upcoming, steps, stems)
    invariant every i in 1..steps.size { may_follow(steps[i], steps[..i], stems) }
    invariant every step in steps { steps.has(step.next(stems)) or step.next(stems) == upcoming }
    invariant steps[0] == Drop(journey.bead)
    invariant every i in 1..steps.size { is_on_clear_glass(journey, steps[i].at) }
    invariant every i in 1..steps.size {
      steps[i - 1].is_about_to_meet(stems) or steps[i].has_fallen_from(steps[i - 1])
    }

    invariant every step in steps { step.at == journey.bead.vector() or has_room(step.at, stems) }

    invariant every step in seen { steps.has(step) }

    drop = upcoming
    steps.push(drop)
    if outcome_at(journey, drop.at) is some(outcome) { return (steps, outcome) }

    // There are only so many places and speeds, so a drop that stays on the ice has to repeat one.
    // Until it does, it goes on, with help if it needs that. Then it's toppled each way that it can
    // be, and once there's no way left to try, it's Stranded.
    if not seen.has(drop) {
      seen.add(drop)
      upcoming = drop.next(stems)
    } else if drop.topples(stems).first_where(it => not seen.has(it)) is some(untried) {
      upcoming = untried
    } else {
      prove every tried in drop.topples(stems) { seen.has(tried) }
      prove every tried in drop.topples(stems) { steps.has(tried) }
      proof only_ice_makes_it_repeat(steps, stems)
      return (steps, :stranded)
    }
  }

  // No verdict would be true of a drop that's still on its way.
  panic("the drop has neither landed nor settled")
}
