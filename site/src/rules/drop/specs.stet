// The words in which the drop's claims are made. None of this is ever run. It has its own figures
// on purpose, so that a slip in one of the code's constants can't change the claims too.
part of drop

// The pane is 960 mm across and 540 down, and the drop is 7 mm in radius.
spec fn is_at_sill(place: Vector) -> Bool { place.y >= 533_000 }
spec fn is_in_frame(place: Vector) -> Bool { 7000 <= place.x <= 953_000 }

spec fn is_on_clear_glass(journey: Journey, place: Vector) -> Bool {
  not is_at_sill(place) and not journey.is_on_notice(place)
}

// What each verdict says about the place where the drop ended. Its distance from the ladybird is
// judged to the nearest millimetre.
spec fn is_fair(outcome: Outcome, journey: Journey, end: Vector) -> Bool {
  distance = (end.x.clamp(0, 960_000) - journey.ladybird_x * 1000).abs()
  has_landed = is_at_sill(end) and not journey.is_on_notice(end)
  match outcome {
    :delivered => has_landed and distance <= 32_500
    :spilled(missed_by) =>
      has_landed and missed_by > 0 and -500 <= distance - (32 + missed_by) * 1000 <= 500
    :blotted => journey.is_on_notice(end)
    :stranded => is_on_clear_glass(journey, end)
  }
}

// Whether a step may come after these. A drop is toppled only once it has begun to repeat itself,
// so that never changes the way of one that would have got down without it.
spec fn may_follow(step: Drop, steps: [Drop], stems: [Crystal]) -> Bool {
  last = steps[steps.size - 1]
  step == last.next(stems) or (steps[..steps.size - 1].has(last) and last.topples(stems).has(step))
}

// Whether these steps hold all that the drop would ever do, however long it were left, and every
// way of toppling it from where it ends.
spec fn is_whole_future(steps: [Drop], stems: [Crystal]) -> Bool {
  (every step in steps { steps.has(step.next(stems)) })
    and every step in steps[steps.size - 1].topples(stems) { steps.has(step) }
}

// Whether the round that these steps end in is one in which the drop meets ice.
spec fn ends_on_ice(steps: [Drop], stems: [Crystal]) -> Bool {
  any first in 0..steps.size - 1 {
    steps[first] == steps[steps.size - 1]
      and any i in first..steps.size - 1 { steps[i].is_about_to_meet(stems) }
  }
}

// Whether there's a stem within about a radius, across and down, of where the drop is falling to.
spec fn Drop.is_about_to_meet(self, stems: [Crystal]) -> Bool {
  x = (@at.x + @velocity.x * 988 / 1000).clamp(7000, 953_000)
  any stem in stems { is_alongside(stem, x, @at.y + @next_fall(), 7100) }
}

spec fn is_alongside(stem: Crystal, x: Int, y: Int, reach: Int) -> Bool {
  min(stem.from.x, stem.to.x) - reach <= x <= max(stem.from.x, stem.to.x) + reach
    and min(stem.from.y, stem.to.y) - reach <= y <= max(stem.from.y, stem.to.y) + reach
}

spec fn Drop.next_fall(self) -> Int { (@velocity.y + 50) * 988 / 1000 }

spec fn Drop.has_fallen_from(self, before: Drop) -> Bool {
  @velocity.y == before.next_fall() and @at.y == before.at.y + before.next_fall()
}

// Whether a place is at least this far from every stem. Those that have grown are all short.
spec fn is_clear(place: Vector, stems: [Crystal], gap: Int) -> Bool {
  every stem in stems {
    if stem.is_short() and is_alongside(stem, place.x, place.y, 7000) {
      place.closest_on(stem.from, stem.to).square_distance(place) >= gap * gap
    }
  }
}

spec fn has_room(place: Vector, stems: [Crystal]) -> Bool {
  is_clear(place, stems, 6500) and is_in_frame(place)
}
