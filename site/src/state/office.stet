// Which commission is on the drawing board, and the terms and plans that it has on file.
import storage
import ../rules/clerk
import ../rules/commission { Commission }
import ../rules/commissions
import ../rules/draft
import ../rules/terms { Terms }
import ./cabinet
import ./drawer
import ./edits
import ./filing
import ./hand
import ./ride

// Each tab has its own.
live chosen = storage.slot<Text>("route", "", area: :session)

// The seven and those that have been issued, which are the ones that can earn a plaque.
pub live listed: List<Commission> = commissions.all + cabinet.numbers.filter_map(number => {
  filed = try cabinet.entry(number)?.charter
  if filed.terms.breach() is not none { return none }
  clerk.write_out(number, filed.terms, filed.chiefs_plan)
})

pub live routes: List<Text> = commissions.routes
  + cabinet.numbers
  + if drawer.current is none { [] } else { [draft.route] }

// Saved text may have been edited by hand, so an issued commission is tried each time it's opened.
live charter = cabinet.entry(@chosen.value)?.charter
live approved = approve(@chosen.value)

fn approve(number: Str) -> Commission? {
  filed = try @charter
  filed.approve(number) catch _ { return none }
}

// The first of the seven stands in for one that's gone, or that fails its trial.
pub live commission: Commission = find_chosen() else commissions.all[0]

fn find_chosen() -> Commission? {
  match filing.kind_of(@chosen.value) {
    :one_of_seven => commissions.all.first_where(it => it.route == @chosen.value)
    :draft => drawer.current?.commission()
    :issued => @approved
  }
}

live kind = filing.kind_of(@commission.route)

pub live is_first = @commission.route == commissions.routes[0]
pub live is_draft = @kind == :draft
pub live is_issued = @kind == :issued
pub live terms_in_hand = terms_for(@commission)

pub fn terms_for(wanted: Commission) -> Terms {
  filing.terms_of(wanted.route) else terms.copied_from(wanted)
}

live plans = filing.plans_of(@commission.route)

// The plan as it was when the last gesture ended.
pub live plan = @plans.on_glass(@commission)
pub live restorable = @plans.restorable(@commission)
pub live is_restore_waiting = @is_draft and @plans.is_kept_waiting(@commission)

// The first unfinished commission after this one, going round to the start if need be.
pub live next_route = unfinished_after(@commission.route)

fn unfinished_after(route: Str) -> Text? {
  order = @listed.map(it => it.route)
  at = try order.find_where(it => it == route)
  (order[at + 1..] + order[..at]).first_where(it => filing.plaque_of(it) is none)
}

pub fn open(route: Str) {
  if route == @commission.route { return }
  ride.abandon()
  hand.cancel()
  @chosen.set(route)
}

// Drops whatever was begun on a commission that has since been changed or replaced.
pub fn give_way() {
  if @chosen.value != @commission.route { @chosen.set(@commission.route) }
  ride.give_way()
  give_way_on_the_glass()
}

// A ride has its own copy of the plan, so this is all that's needed if only plans have changed.
pub fn give_way_on_the_glass() {
  edits.give_way()
  hand.give_way()
}
