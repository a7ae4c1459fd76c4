// The best work so far on each route.
import storage
import ../rules/work { Work }

live works = storage.slot("works", Map<Text, Work>())

pub fn best(route: Str) -> Work? { @works.value.get(route) }

pub fn record(take route: Text, take finished: Work) {
  @works.change(it => it[route] = finished.or_better(it.get(route)))
}
