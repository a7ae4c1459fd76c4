// A commission with its allowance cut to what a plaque cost. Like any other, it has to be solved by
// its Chief's plan, and the Chief may have spent more than the plaque did.
import ./charter { Charter, is_fair_puzzle, unnumbered }
import ./clerk
import ./drop
import ./frost
import ./limits
import ./plan { Plan }
import ./terms { Terms }
import ./work { Work }

// The terms of a dare as README.md gives them, with their own figures for the smallest allowance.
spec fn is_cut(cut: Terms, original: Terms, plaque: Work) -> Bool {
  cut == Terms { ..original, specks: cut.specks, scratch: cut.scratch }
    and cut.specks == (if plaque.specks < 1 { 1 } else { plaque.specks })
    and cut.scratch == (if plaque.scratched < 100 { 100 } else { plaque.scratched })
}

// Whether a friend's browser would take it.
spec fn would_open(sent: Charter) -> Bool {
  sent.terms.are_lawful()
    and is_fair_puzzle(clerk.write_out(unnumbered, sent.terms, sent.chiefs_plan))
}

pub fn cut_to(original: Terms, plaque: Work) -> Terms {
  claim is_cut(result, original, plaque)
  claim clerk.journey_of(result) == clerk.journey_of(original)

  Terms {
    ..original,
    specks: max(plaque.specks, limits.specks.least),
    scratch: max(plaque.scratched, limits.scratch.least),
  }
}

// The Chief keeps their plan if it will do, so that yours isn't given away for nothing. `on_file`
// has other plans to try, for a plaque that was saved without its own.
pub fn draw_up(original: Charter, plaque: Work, on_file: [Plan]) -> Charter? {
  spec cut = cut_to(original.terms, plaque)
  claim if result is some(sent) { sent.terms == cut and would_open(sent) }
  claim if would_open(Charter { ..original, terms: cut }) {
    result == Charter { ..original, terms: cut }
  }

  // It's refused only if no plan will do.
  claim if result is none {
    (if plaque.plan is some(own) { not would_open(Charter { terms: cut, chiefs_plan: own }) })
      and every other in on_file { not would_open(Charter { terms: cut, chiefs_plan: other }) }
  }

  chosen = cut_to(original.terms, plaque)
  if tried(chosen, original.chiefs_plan) is some(sent) { return sent }
  if plaque.plan is some(own) and tried(chosen, own) is some(sent) { return sent }
  for other in on_file {
    if tried(chosen, other) is some(sent) { return sent }
  }

  none
}

fn tried(chosen: Terms, chiefs_plan: Plan) -> Charter? {
  proposed = Charter { terms: chosen, chiefs_plan }
  _ = proposed.approve(unnumbered) catch _ { return none }
  proposed
}

// Whoever has earned a plaque can dare with it, and their plan is Delivered within that dare.
pub proof fn can_be_matched(original: Charter, own: Plan, plaque: Work) {
  spec night = clerk.journey_of(original.terms)
  spec commission = clerk.write_out(unnumbered, original.terms, original.chiefs_plan)
  spec descent = drop.descend(night, frost.at_sunrise(night, own).glass.crystals)

  require would_open(original) and not own.has_stub()
  require work.certify(commission, own, descent) == plaque

  claim would_open(Charter { terms: cut_to(original.terms, plaque), chiefs_plan: own })
  claim if draw_up(original, plaque, []) returns sent { sent is not none }
}
