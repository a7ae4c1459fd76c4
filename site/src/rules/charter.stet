// A player's commission as it's saved and sent, and the trial that it must pass to be played.
import json { Json }
import ./clerk
import ./commission { Commission }
import ./drop
import ./frost
import ./journey { Journey }
import ./limits { Limit }
import ./plan { Plan }
import ./terms { Terms }

pub data Charter { terms: Terms, chiefs_plan: Plan }
pub Charter is Json

pub type Fault = breaks(Limit) | overspent | has_stub | undelivered | needs_no_plan

pub fn Fault.wording(self) -> Str {
  match self {
    :breaks(limit) => limit.wording
    :overspent => "The Chief's plan exceeds the allowance."
    :has_stub => "The Chief's plan has a guide of under 20 mm."
    :undelivered => "The Chief's plan doesn't deliver the drop."
    :needs_no_plan => "A blank plan would do, and the Board doesn't pay for what Nature does free."
  }
}

// Whether they differ in nothing but the order and direction of the Chief's marks, or of Kev's.
pub fn Charter.is_same_as(self, other: Charter) -> Bool {
  claim result
    == (Terms { ..@terms, graffiti: other.terms.graffiti } == other.terms
      and @terms.graffiti.is_same_as(other.terms.graffiti)
      and @chiefs_plan.is_same_as(other.chiefs_plan))

  @in_standard_order() == other.in_standard_order()
}

fn Charter.in_standard_order(self) -> Charter {
  Charter {
    terms: Terms { ..@terms, graffiti: @terms.graffiti.in_standard_order() },
    chiefs_plan: @chiefs_plan.in_standard_order(),
  }
}

// Whether it's a real puzzle, which the Chief's plan solves and doing nothing doesn't.
pub spec fn is_fair_puzzle(puzzle: Commission) -> Bool {
  (night, answer) = (puzzle.journey, puzzle.chiefs_plan)
  answer.specks.size <= puzzle.allowance.specks
    and answer.scratched() <= puzzle.allowance.scratch
    and not answer.has_stub()
    and drop.descend(night, frost.at_sunrise(night, answer).glass.crystals).outcome == :delivered
    and drop.descend(night, frost.at_sunrise(night, Plan {}).glass.crystals).outcome != :delivered
}

// A trial goes the same way under any route, which only labels the commission that comes of it.
// This one is for a charter that has no number yet.
pub const unnumbered = "Unnumbered"

// Runs the night twice, so it's too slow to call for more than the commission in hand.
pub fn Charter.approve(self, route: Str) -> Commission fails Fault {
  claim succeeds
    == (@terms.are_lawful() and is_fair_puzzle(clerk.write_out(route, @terms, @chiefs_plan)))
  claim if succeeds { result == clerk.write_out(route, @terms, @chiefs_plan) }
  claim if succeeds { is_fair_puzzle(result) }

  if @terms.breach() is some(limit) { fail Fault.breaks(limit) }
  proposed = clerk.write_out(route, @terms, @chiefs_plan)
  if not proposed.allowance.covers(@chiefs_plan) { fail Fault.overspent }
  if @chiefs_plan.has_stub() { fail Fault.has_stub }
  if delivers(proposed.journey, Plan {}) { fail Fault.needs_no_plan }
  if not delivers(proposed.journey, @chiefs_plan) { fail Fault.undelivered }
  proposed
}

fn delivers(night: Journey, plan: Plan) -> Bool {
  drop.descend(night, frost.at_sunrise(night, plan).glass.crystals).outcome == :delivered
}
