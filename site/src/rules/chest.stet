// The plan chest, which is what the browser saves. For each commission it has the plan that's on
// the glass, and the last of the engineer's own that was replaced. They share one map so that
// they're saved together, since half of a swap would lose a plan.
import ./commission { Commission }
import ./plan { Plan }

fn kept_key(commission: Commission) -> Text { "{commission.route} kept" }

pub fn on_glass(chest: Map<Text, Plan>, commission: Commission) -> Plan {
  claim commission.allowance.covers(result)
  claim if chest.get(commission.route) is some(saved) {
    result == saved or saved.has_stub() or not commission.allowance.covers(saved)
  }

  commission.allowance.usable(chest.get(commission.route) else Plan {})
}

// This is blank if no plan has been kept.
fn kept(chest: Map<Text, Plan>, commission: Commission) -> Plan {
  commission.allowance.usable(chest.get(kept_key(commission)) else Plan {})
}

pub fn on_file(chest: Map<Text, Plan>, commission: Commission) -> List<Plan> {
  [on_glass(chest, commission), kept(chest, commission)]
}

// The plan that Restore would put back, if it has anything to offer.
pub fn restorable(chest: Map<Text, Plan>, commission: Commission) -> Plan? {
  claim if result is some(offered) {
    offered == kept(chest, commission) and commission.allowance.covers(offered)
  }

  plan = kept(chest, commission)
  if plan.is_blank() or plan.is_same_as(on_glass(chest, commission)) { none } else { plan }
}

// Whether there's a kept plan that only the allowance holds back.
pub fn is_kept_waiting(chest: Map<Text, Plan>, commission: Commission) -> Bool {
  chest.get(kept_key(commission)) is some(plan) and not commission.allowance.covers(plan)
}

// Puts a whole new plan on the glass, as Borrow, Wipe and Restore do.
pub fn supersede(edit chest: Map<Text, Plan>, commission: Commission, next: Plan) {
  spec before = on_glass(old chest, commission)
  claim chest.get(commission.route) == next
  claim kept(chest, commission)
    == if is_own(before, commission) { before } else { kept(old chest, commission) }
  claim every key, plan in old chest {
    key == commission.route or key == kept_key(commission) or chest.get(key) == plan
  }

  replaced = on_glass(chest, commission)
  if is_own(replaced, commission) { chest[kept_key(commission)] = replaced }
  chest[commission.route] = next
}

// How a plan comes to be on the glass, which decides what's kept.
pub type Change = draw | supersede

pub fn put(edit chest: Map<Text, Plan>, commission: Commission, next: Plan, change: Change) {
  spec before = on_glass(old chest, commission)
  claim chest.get(commission.route) == next
  claim kept(chest, commission)
    == if change == :supersede and is_own(before, commission) {
      before
    } else {
      kept(old chest, commission)
    }

  claim every key, plan in old chest {
    key == commission.route or key == kept_key(commission) or chest.get(key) == plan
  }

  match change {
    :draw => chest[commission.route] = next
    :supersede => supersede(edit chest, commission, next)
  }
}

fn is_own(plan: Plan, commission: Commission) -> Bool {
  not plan.is_blank() and not plan.is_same_as(commission.chiefs_plan)
}
