// Where the register of issued commissions is kept.
import storage
import ../rules/charter { Charter }
import ../rules/merge
import ../rules/register { Deed, Entry, Receipt }
import ../rules/work { Work }
import ./office
import ./shelf

live stored = storage.slot("issued", Map<Text, Entry>(), on.outside_change: office.give_way())
live slot = shelf.shared(@stored, merge.by_key)

pub live numbers = register.numbers.filter(it => @slot.value.has(it))

pub fn entry(number: Str) -> Entry? {
  if register.numbers.has(number) { @slot.value.get(number) } else { none }
}

pub fn enter(approved: Charter) -> Receipt {
  await @slot.change_newest(it => register.enter(edit it, approved))
}

// Returns false if the commission that this tab has under that number is gone.
pub fn apply(number: Str, deed: Deed) -> Bool {
  meant = entry(number)?.charter else return false
  @slot.change(it => register.apply(edit it, number, meant, deed))
}

pub fn record(number: Str, finished: Work) {
  meant = copy entry(number)?.charter else return
  _ = await @slot.change_newest(it => register.apply(edit it, number, meant, :record(finished)))
}

pub fn withdraw(number: Str, meant: Charter) -> Bool {
  await @slot.change_newest(it => register.apply(edit it, number, meant, :withdraw))
}
