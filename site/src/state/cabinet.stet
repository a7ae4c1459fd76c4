// Where the register of issued commissions is kept.
import storage
import ../rules/charter { Charter }
import ../rules/chest { Change }
import ../rules/commission { Commission }
import ../rules/merge
import ../rules/plan { Plan }
import ../rules/register { Entry, Receipt }
import ../rules/work { Work }
import ./office
import ./shelf

live stored = storage.slot("issued", Map<Text, Entry>(), on.outside_change: office.give_way())
live slot = shelf.shared(@stored, merge.by_key)

pub live numbers = register.numbers.filter(it => @slot.value.has(it))

pub fn entry(number: Str) -> Entry? {
  if register.numbers.has(number) { @slot.value.get(number) } else { none }
}

pub fn enter(approved: Charter) -> Receipt {
  await @slot.change_newest(it => register.enter(edit it, approved))
}

// A stroke has to show at once, so this doesn't wait for other tabs, and gives way if one of them
// has changed that entry meanwhile. Returns false if the commission that this tab has is gone.
pub fn put(commission: Commission, next: Plan, change: Change) -> Bool {
  number = commission.route
  meant = entry(number)?.charter else return false
  @slot.change(it => register.apply(edit it, number, meant, :put(commission, next, change)))
}

// A plaque or a withdrawal mustn't be lost to another tab's stroke on the same commission. So these
// two wait, and change the newest entry.
pub fn record(number: Str, finished: Work) {
  meant = copy entry(number)?.charter else return
  _ = await @slot.change_newest(it => register.apply(edit it, number, meant, :record(finished)))
}

pub fn withdraw(number: Str, meant: Charter) -> Bool {
  await @slot.change_newest(it => register.apply(edit it, number, meant, :withdraw))
}
