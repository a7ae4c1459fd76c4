// A commission's two plans, and the plan chest in which they're saved.
import json { Json }
import ./commission { Commission }
import ./merge
import ./plan { Plan }

// These are as they were saved, so either may be missing, or more than the allowance now covers.
pub data Plans {
  // The last plan that was put on the glass.
  latest: Plan? = none,

  // The last of the engineer's own that Borrow, Wipe or Restore replaced.
  kept: Plan? = none,
}

pub fn Plans.on_glass(self, commission: Commission) -> Plan {
  claim commission.allowance.covers(result)
  claim if @latest is some(saved) {
    result == saved or saved.has_stub() or not commission.allowance.covers(saved)
  }

  commission.allowance.usable(@latest else Plan {})
}

// This is blank if no plan has been kept.
fn Plans.in_reserve(self, commission: Commission) -> Plan {
  commission.allowance.usable(@kept else Plan {})
}

pub fn Plans.on_file(self, commission: Commission) -> List<Plan> {
  [@on_glass(commission), @in_reserve(commission)]
}

// The plan that Restore would put back, if it has anything to offer.
pub fn Plans.restorable(self, commission: Commission) -> Plan? {
  claim if result is some(offered) {
    offered == @in_reserve(commission) and commission.allowance.covers(offered)
  }

  plan = @in_reserve(commission)
  if plan.is_blank() or plan.is_same_as(@on_glass(commission)) { none } else { plan }
}

// Whether there's a kept plan that only the allowance holds back.
pub fn Plans.is_kept_waiting(self, commission: Commission) -> Bool {
  @kept is some(plan) and not commission.allowance.covers(plan)
}

// Browsers have plans saved under keys such as "N1" and "N1 kept", even in the draft and in each
// issued commission, and only this file knows that. Both of a commission's are in one chest so that
// they're saved together, since half of a swap would lose a plan.
pub type Chest = distinct Map<Text, Plan>
pub Chest is Json

pub fn Chest.empty() -> Chest { Chest(Map<Text, Plan>()) }

fn kept_key(route: Str) -> Text { "{route} kept" }

pub fn Chest.plans_of(self, route: Str) -> Plans {
  Plans { latest: @value.get(route), kept: @value.get(kept_key(route)) }
}

// How a plan comes to be on the glass. All but drawing keep the plan that they replace, if that's
// the engineer's own.
pub type Change = draw | borrow_or_wipe | restore

pub fn Chest.put(edit self, commission: Commission, next: Plan, change: Change) {
  spec route = commission.route
  spec before = (old self).plans_of(route)
  claim @plans_of(route).latest == next
  claim @plans_of(route).in_reserve(commission)
    == if change != :draw and is_own(before.on_glass(commission), commission) {
      before.on_glass(commission)
    } else {
      before.in_reserve(commission)
    }

  claim every key, plan in old @value {
    key == route or key == kept_key(route) or @value.get(key) == plan
  }

  if change != :draw {
    replaced = @plans_of(commission.route).on_glass(commission)
    if is_own(replaced, commission) { @value[kept_key(commission.route)] = replaced }
  }

  @value[commission.route] = next
}

fn is_own(plan: Plan, commission: Commission) -> Bool {
  not plan.is_blank() and not plan.is_same_as(commission.chiefs_plan)
}

// Puts a tab's change together with other tabs' saves, a plan at a time.
pub fn merged(seen: Chest, mine: Chest, newest: Chest) -> Chest {
  Chest(merge.by_key(seen.value, mine.value, newest.value))
}
