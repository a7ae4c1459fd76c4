// The best work so far on each route.
import storage
import ../rules/register
import ../rules/work { Work }
import ./cabinet

live works = storage.slot("works", Map<Text, Work>())

pub fn best(route: Str) -> Work? {
  if register.numbers.has(route) { cabinet.entry(route)?.plaque } else { @works.value.get(route) }
}

pub fn record(take route: Text, take finished: Work) {
  if register.numbers.has(route) {
    _ = cabinet.apply(route, :record(finished))
  } else {
    @works.change(it => it[route] = finished.or_better(it.get(route)))
  }
}
