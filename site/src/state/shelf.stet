// Storage that all tabs share. Each tab reads its own copy, which the browser brings up to date
// only between tasks, so saving straight after a busy spell would erase what the others had saved
// in it.
import json { Json }
import storage

// The news of other tabs is all in once this many turns in a row have found next to nothing to do.
const idle_turns = 4
const longest_idle_turn = 3ms

// A slow device may never be that idle, and still has to save.
const most_turns = 8

// A page that's being left can't wait, or its last change would go with it.
fn catch_up() {
  await race(() => await take_turns(), () => await Window.wait_for(["pagehide"]))
}

// One longer sleep won't do, since the browser wakes all hidden tabs from those at the same moment.
fn take_turns() {
  var idle = 0
  for _ in 0..most_turns {
    start = Clock.monotonic()
    await sleep(0ms)
    idle = if Clock.monotonic() - start <= longest_idle_turn { idle + 1 } else { 0 }
    if idle == idle_turns { return }
  }
}

// Stands in front of a slot, so that nothing is saved there until the tab has caught up. `merge` is
// one of those in rules/merge.stet.
pub helper shared<T: Json + Copy + Owned + Equal>(
  stored: storage.slot<T>,
  merge: later live fn(T, T, T) -> T,
) {
  // What this tab saw, and what it made of that.
  var unsaved: (T, T)? = none

  pub live value: T = match @unsaved {
    some((seen, mine)) => merge(seen, mine, stored.value)
    none => stored.value
  }

  // The change shows at once, and is saved a moment later, unless another tab has overtaken it.
  pub fn change<R: Owned>(make_change: fn(edit T) -> R) -> R {
    stored.read_again()
    var mine = copy @value
    answer = make_change(edit mine)
    @unsaved = (stored.value, mine)
    save_soon()
    answer
  }

  // This waits first, so that the change is made on top of whatever other tabs have saved.
  pub fn change_newest<R: Owned>(make_change: fn(edit T) -> R) -> R {
    await catch_up()
    answer = change(make_change)
    save()
    answer
  }

  action save_soon() {
    skip if running

    await catch_up()
    save()
  }

  fn save() {
    stored.read_again()
    write(stored, @value)
    @unsaved = none
  }
}

// It's outside the helper so that the claim in app.stet can name it.
fn write<T: Json + Copy + Owned + Equal>(stored: storage.slot<T>, value: T) {
  if value != stored.value { stored.set(value) }
}
