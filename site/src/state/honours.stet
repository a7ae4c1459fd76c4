// The best work so far on each route.
import storage
import ../rules/merge
import ../rules/register
import ../rules/work { Work }
import ./cabinet
import ./shelf

live stored = storage.slot("works", Map<Text, Work>())
live works = shelf.shared(@stored, merge.by_key)

pub fn best(route: Str) -> Work? {
  if register.numbers.has(route) { cabinet.entry(route)?.plaque } else { @works.value.get(route) }
}

pub action record(route: Text, finished: Work) {
  overlap if running

  if register.numbers.has(route) {
    await cabinet.record(route, finished)
  } else {
    await @works.change_newest(it => it[route] = finished.or_better(it.get(route)))
  }
}
