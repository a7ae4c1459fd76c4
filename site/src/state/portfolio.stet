// Where the plans and plaques of the seven are kept.
import storage
import ../rules/chest { Change, Chest, Plans }
import ../rules/commission { Commission }
import ../rules/merge
import ../rules/plan { Plan }
import ../rules/work { Work }
import ./office
import ./shelf

live stored_plans =
  storage.slot("plans", Chest.empty(), on.outside_change: office.give_way_on_the_glass())

live plans = shelf.shared(@stored_plans, chest.merged)

live stored_plaques = storage.slot("works", Map<Text, Work>())
live plaques = shelf.shared(@stored_plaques, merge.by_key)

pub fn plans_of(route: Str) -> Plans { @plans.value.plans_of(route) }
pub fn plaque_of(route: Str) -> Work? { @plaques.value.get(route) }

pub fn put(commission: Commission, next: Plan, change: Change) {
  @plans.change(it => it.put(commission, next, change))
}

pub fn record(route: Str, finished: Work) {
  await @plaques.change_newest(it => it[route] = finished.or_better(it.get(route)))
}
