// How a tab's change is put together with whatever other tabs have saved since it last looked. The
// tab made `mine` out of `seen`, and `newest` is what's saved now. Where both have changed the same
// thing, the change that was saved stands.

pub fn whole<T: Copy + Equal>(seen: T, mine: T, newest: T) -> T {
  if newest == seen { mine } else { newest }
}

pub fn by_key<V: Copy + Equal>(
  seen: Map<Text, V>,
  mine: Map<Text, V>,
  newest: Map<Text, V>,
) -> Map<Text, V> {
  claim every key: Text {
    result.get(key)
      == if newest.get(key) == seen.get(key) { mine.get(key) } else { newest.get(key) }
  }

  var merged = copy mine
  merged.retain((key, _) => newest.get(key) == seen.get(key))
  for key, saved in newest {
    if seen.get(key) != saved { merged[key] = saved }
  }

  merged
}
