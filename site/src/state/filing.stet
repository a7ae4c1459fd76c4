// There are three kinds of commission, and each is kept in its own place: the seven in the
// portfolio, the draft in the drawer, and those that are issued in the cabinet. This finds the
// place for a route.
import ../rules/chest { Change, Plans }
import ../rules/commission { Commission }
import ../rules/draft
import ../rules/plan { Plan }
import ../rules/register
import ../rules/terms { Terms }
import ../rules/work { Work }
import ./cabinet
import ./drawer
import ./portfolio

pub type Kind = one_of_seven | draft | issued

// It goes by the route alone, and doesn't say that there is such a commission.
pub fn kind_of(route: Str) -> Kind {
  if route == draft.route { return :draft }
  if register.numbers.has(route) { :issued } else { :one_of_seven }
}

// The terms that a player chose, which the seven don't have.
pub fn terms_of(route: Str) -> Terms? {
  match kind_of(route) {
    :one_of_seven => none
    :draft => drawer.current?.terms
    :issued => cabinet.entry(route)?.charter.terms
  }
}

pub fn plans_of(route: Str) -> Plans {
  match kind_of(route) {
    :one_of_seven => portfolio.plans_of(route)
    :draft => drawer.current?.plans.plans_of(route) else Plans {}
    :issued => cabinet.entry(route)?.plans.plans_of(route) else Plans {}
  }
}

pub fn plaque_of(route: Str) -> Work? {
  match kind_of(route) {
    :one_of_seven => portfolio.plaque_of(route)
    :draft => none
    :issued => cabinet.entry(route)?.plaque
  }
}

// Saves the plan on a commission's glass, and with it a draft's terms, which are the only ones that
// can change. Returns false if that's refused.
pub fn put(commission: Commission, chosen: read Terms?, next: Plan, change: Change) -> Bool {
  match kind_of(commission.route) {
    :one_of_seven => {
      portfolio.put(commission, next, change)
      true
    }
    :draft => drawer.revise(chosen else panic("a draft has terms"), next, change)
    :issued => cabinet.put(commission, next, change)
  }
}

// Puts up a plaque, if it's better than the one that stands.
pub action record(route: Text, finished: Work) {
  overlap if running

  match kind_of(route) {
    :one_of_seven => await portfolio.record(route, finished)
    :draft => panic("a draft earns no plaque")
    :issued => await cabinet.record(route, finished)
  }
}
