// The commission that's being drawn up. Its plans are saved with its terms, since an allowance
// that was saved without its plan could be too small for it.
import json { Json }
import ./charter { Charter }
import ./chest { Change, Chest }
import ./clerk
import ./commission { Commission }
import ./limits { Limit }
import ./plan { Plan }
import ./terms { Terms }

pub const route = "Draft"

pub data Draft {
  terms: Terms,
  plans: Chest = Chest.empty(),

  // The terms and the plan of each run that has been seen to end in Delivered.
  witnessed: List<Charter> = [],
}

pub Draft is Json

pub type Objection = breaks(Limit) | scratch_in_use(Int) | dust_in_use(Int)

pub fn Draft.new(copied: Terms) -> Draft {
  Draft { terms: Terms { ..copied, title: "An Untitled Work" } }
}

// It has no Chief's plan until it's issued.
pub fn Draft.commission(self) -> Commission { clerk.write_out(route, @terms, Plan {}) }

pub fn Draft.plan(self) -> Plan { @plans.plans_of(route).on_glass(@commission()) }

// Every change to the terms or to the plan comes through here.
pub fn Draft.revise(edit self, chosen: Terms, drawn: Plan, change: Change) fails Objection {
  spec is_affordable = drawn.specks.size <= chosen.specks and drawn.scratched() <= chosen.scratch
  claim succeeds == (chosen.are_lawful() and is_affordable)
  claim if fails { identical(self, old self) } else { @terms == chosen }

  // No change to the terms moves a mark, or loses the plan that's kept.
  claim if succeeds and not drawn.has_stub() {
    if @plan() returns shown { shown == drawn }
  }

  claim if change == :draw {
    @plans.plans_of(route).kept == (old @plans).plans_of(route).kept
  }

  if chosen.breach() is some(limit) { fail Objection.breaks(limit) }
  if drawn.scratched() > chosen.scratch { fail Objection.scratch_in_use(drawn.scratched()) }
  if drawn.specks.size > chosen.specks { fail Objection.dust_in_use(drawn.specks.size) }
  @terms = chosen
  commission = @commission()
  @plans.put(commission, drawn, change)
}

pub fn Draft.has_witnessed(self, run: Charter) -> Bool { @witnessed.any(it => it.is_same_as(run)) }

pub fn Draft.witness(edit self, run: Charter) {
  claim @terms == old @terms and identical(@plans, old @plans)

  if not @has_witnessed(run) { @witnessed.push(run) }
}

// What would be issued. It's none until this very plan has been seen Delivered on these very terms.
pub fn Draft.proposal(self) -> Charter? {
  claim if result is some(it) { it.terms == @terms and it.chiefs_plan == @plan() }
  claim (result is not none) == any run in @witnessed {
    run.is_same_as(Charter { terms: @terms, chiefs_plan: @plan() })
  }

  proposed = Charter { terms: @terms, chiefs_plan: @plan() }
  if @has_witnessed(proposed) { proposed } else { none }
}

pub fn Objection.wording(self) -> Text {
  match self {
    :breaks(limit) => limit.wording
    :scratch_in_use(used) =>
      "The allowance can't go below the {used.with_commas()} mm that your plan uses."
    :dust_in_use(used) => "The allowance can't go below the {used} specks that your plan uses."
  }
}
