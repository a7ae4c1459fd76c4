import json
import random
import test_tabs { BrowserTab, css, open_tab, wait }
import ../fixtures { untouched, with_viaduct }
import ../helpers { drag, draw_maiden_viaduct, only_guide, scratch_on, stocks, touch }
import ../rules/commissions

with test_tabs

test "erasing, wiping, undoing and redoing" {
  tab = open_tab("/")
  expect tab.is_disabled("Undo") and tab.is_disabled("Wipe")
  draw_maiden_viaduct(tab)
  tab.click("Erase")
  touch(tab, (420.0, 230.0))
  expect stocks(tab) == ["1000 of 1000 mm left", "1 of 3 specks left"]
  tab.click("Undo")
  tab.click("Wipe")
  expect stocks(tab) == untouched
  tab.click("Undo")
  expect stocks(tab) == with_viaduct
  tab.click("Redo")
  expect stocks(tab) == untouched and tab.is_disabled("Redo")
}

test "each commission keeps its own plan, and Undo doesn't cross between them" {
  tab = open_tab("/")
  draw_maiden_viaduct(tab)
  tab.click("N9")
  expect stocks(tab) == ["850 of 850 mm left", "2 of 2 specks left"] and tab.is_disabled("Undo")
  tab.click("N1")
  expect stocks(tab) == with_viaduct
}

test "a plan that the Chief's has replaced can be had back after a look at another commission" {
  tab = open_tab("/")
  drag(tab, (100.0, 100.0), (400.0, 100.0))
  tab.click("Borrow the Chief's plan")
  elsewhere = if each(true, false) { tab } else { open_tab("/") }
  elsewhere.click("N9")
  elsewhere.click("Borrow the Chief's plan")
  elsewhere.click("N1")
  wait(1s)
  tab.click("Undo")
  expect tab.texts(css(".length")) == ["300 mm"]
}

table Button | label: Str {
  borrow     | "Borrow the Chief's plan"
  wipe       | "Wipe"
  undo       | "Undo"
  redo       | "Redo"
}

// Every step swaps a blank plan for the Chief's or back, so the model only has to count them.
test "two tabs can each undo all their steps on a plan, until the other changes that plan" {
  set_time_limit(120s)
  var rng = random.new(u64(each(0..16)))
  tabs = [open_tab("/"), open_tab("/")]
  var is_borrowed = [false, false]
  var steps = [[(0, 0), (0, 0)], [(0, 0), (0, 0)]]
  for _ in 0..16 {
    (who, route, button) = (rng.below(2), rng.below(2), Button.all[rng.below(4)])
    tab = tabs[who]
    tab.click(["N1", "N9"][route])
    (back, forward) = steps[who][route]
    expect tab.is_disabled("Undo") == (back == 0) and tab.is_disabled("Redo") == (forward == 0)
    expect tab.count(css(".guide")) == Int(is_borrowed[route])
    if tab.is_disabled(button.label) or (button == :borrow and is_borrowed[route]) { continue }
    tab.click(button.label)
    wait(100ms)
    is_borrowed[route] = not is_borrowed[route]
    steps[1 - who][route] = (0, 0)
    steps[who][route] = match button {
      :undo => (back - 1, forward + 1)
      :redo => (back + 1, forward - 1)
      else => (back + 1, 0)
    }
  }
}

test "a saved plan that's over the allowance is ignored" {
  tab = open_tab("/")
  (count, drawn) = each((3, 3), (4, 0))
  specks = List.filled(count, `{"x":5,"y":5}`).join(",")
  tab.store(:local, "plans", `{"N1":{"guides":[],"specks":[` + specks + `]}}`)
  tab.reload()
  expect tab.count(css(".speck")) == drawn
}

const restore_label = "Restore my plan"

test "a plan that was borrowed over can be restored after a wipe and a reload" {
  tab = open_tab("/")
  drag(tab, (80.0, 100.0), (770.0, 350.0))
  expect not tab.is_visible(restore_label)
  tab.click("Borrow the Chief's plan")
  tab.click("Wipe")
  tab.reload()
  expect tab.is_visible(restore_label)
  tab.click("N9")
  expect not tab.is_visible(restore_label)
  tab.click("N1")
  tab.click(restore_label)
  expect only_guide(tab) == "80 100 to 770 350" and not tab.is_visible(restore_label)
  expect stocks(tab) == ["266 of 1000 mm left", "3 of 3 specks left"]
  if each(true, false) { tab.click("Undo") } else { tab.press("ctrl+z") }
  expect stocks(tab) == untouched and tab.is_visible(restore_label)
  tab.click("Run the night route")
  expect not tab.is_visible(restore_label)
}

test "Restore makes two plans of one's own change places" {
  tab = open_tab("/")
  drag(tab, (80.0, 100.0), (770.0, 350.0))
  tab.click("Wipe")
  drag(tab, (100.0, 200.0), (400.0, 300.0))
  tab.click(restore_label)
  expect only_guide(tab) == "80 100 to 770 350"
  tab.reload()
  tab.click(restore_label)
  expect only_guide(tab) == "100 200 to 400 300"
}

test "undoing a Restore puts the kept plan back, and Redo swaps them again" {
  tab = open_tab("/")
  drag(tab, (80.0, 100.0), (770.0, 350.0))
  tab.click("Wipe")
  drag(tab, (100.0, 200.0), (400.0, 300.0))
  tab.click(restore_label)
  tab.click("Undo")
  var guides = ["100 200 to 400 300", "80 100 to 770 350"]
  if each(false, true) {
    tab.click("Redo")
    guides.reverse()
  }

  tab.reload()
  expect only_guide(tab) == guides[0]
  tab.click(restore_label)
  expect only_guide(tab) == guides[1]
}

fn saved_plan(tab: BrowserTab, route: Str) -> Plan {
  text = tab.stored(:local, "plans") else return Plan {}
  json.decode<Map<Text, Plan>>(text).get(route) else Plan {}
}

type Deed = draw | reload | restore | click(Button)

const deeds: List<Deed> = [
  :draw, :draw, :reload, :restore, :restore, :click(:borrow), :click(:wipe), :click(:undo),
  :click(:redo),
]

test "whatever two tabs do, Restore brings back the last plan of one's own that was replaced" {
  set_time_limit(120s)
  var rng = random.new(u64(each(0..10)))
  tabs = [open_tab("/"), open_tab("/")]
  var kept = Map<Text, Plan>()

  // For each tab and route, the steps that are done and undone, each with the plan that it made.
  var done = Map<(Int, Text), List<(Deed, Plan)>>(), undone = copy done
  var has_undone_restore = Set<(Int, Text)>()
  for _ in 0..30 {
    who = rng.below(2)
    (tab, commission) = (tabs[who], commissions.all[rng.below(2)])
    (route, deed) = (commission.route, deeds[rng.below(deeds.size)])
    tab.click(route)
    before = saved_plan(tab, route)
    is_offered = kept.has(route) and kept.get(route) != before
    expect tab.is_visible(restore_label) == is_offered
    match deed {
      :draw => scratch_on(tab)
      :reload => tab.reload()
      :restore if is_offered => tab.click(restore_label)
      :click(button) if not tab.is_disabled(button.label) => tab.click(button.label)
      else => continue
    }

    wait(100ms)
    after = saved_plan(tab, route)
    expect tab.count(css(".guide")) == after.guides.size
    if deed == :restore { expect kept.get(route) == after }
    is_own = before != Plan {} and before != commission.chiefs_plan
    edit back = done.get_or_insert((who, route), [])
    edit forward = undone.get_or_insert((who, route), [])
    if deed == :click(:undo) {
      step = back.pop() else panic("there was a step to undo")
      if step.0 == :restore {
        kept[route] = step.1
        has_undone_restore.add((who, route))
      }

      forward.push(step)
    } else if deed == :click(:redo) {
      step = forward.pop() else panic("there was a step to redo")
      is_replayed = step.0 == :restore or (step.0 != :draw and has_undone_restore.has((who, route)))
      if is_replayed and is_own { kept[route] = before }
      back.push(step)
    } else if after != before {
      back.push((deed, after))
      _ = has_undone_restore.swap_remove((who, route))
    }

    if is_own and deed is :restore | :click(:borrow | :wipe) { kept[route] = before }
  }
}

test "Undo goes back through two Restores, and leaves the kept plan alone at a Wipe" {
  tab = open_tab("/")
  scratch_on(tab)
  tab.click("Wipe")
  scratch_on(tab)
  (first, second) = (saved_plan(tab, "N1 kept"), saved_plan(tab, "N1"))
  tab.click(restore_label)
  tab.click(restore_label)
  for expected in [(first, second), (second, first), (Plan {}, first), (first, first)] {
    tab.click("Undo")
    expect (saved_plan(tab, "N1"), saved_plan(tab, "N1 kept")) == expected
  }
}

test "undoing and redoing a Restore and a Wipe ends with the wiped plan kept, as it was" {
  tab = open_tab("/")
  scratch_on(tab)
  tab.click("Wipe")
  scratch_on(tab)
  tab.click(restore_label)
  tab.click(each("Wipe", "Borrow the Chief's plan"))
  before = tab.stored(:local, "plans")
  for button in ["Undo", "Undo", "Redo", "Redo"] { tab.click(button) }

  expect tab.stored(:local, "plans") == before
}

test "undoing a Restore loses no plan, in a tab that hasn't heard of a Wipe in another" {
  tab = open_tab("/")
  scratch_on(tab)
  tab.click("Wipe")
  scratch_on(tab)
  (wiped, second) = (saved_plan(tab, "N1 kept"), saved_plan(tab, "N1"))
  tab.click(restore_label)
  elsewhere = json.encode(Map.of_pairs([(Text("N1"), Plan {}), (Text("N1 kept"), wiped)]))
  tab.store(:local, "plans", elsewhere, is_heard: false)
  tab.click("Undo")
  expect (saved_plan(tab, "N1"), saved_plan(tab, "N1 kept")) == (second, wiped)
}

test "a kept plan that's over the allowance isn't offered" {
  tab = open_tab("/")
  count = each(3, 4)
  specks = List.filled(count, `{"x":5,"y":5}`).join(",")
  tab.store(:local, "plans", `{"N1 kept":{"guides":[],"specks":[` + specks + `]}}`)
  tab.reload()
  tab.click("Borrow the Chief's plan")
  expect tab.is_visible(restore_label) == (count == 3)
}

test "a Restore that can't be saved loses neither plan" {
  tab = open_tab("/")
  scratch_on(tab)
  tab.click("Wipe")
  scratch_on(tab)
  tab.set_storage_full(true)
  tab.click(restore_label)
  tab.reload()
  tab.set_storage_full(false)
  first = only_guide(tab)
  tab.click(restore_label)
  expect [first, only_guide(tab)].sorted() == ["100 100 to 100 130", "100 130 to 100 160"]
}

test "Borrow keeps what another tab has only just drawn" {
  (first, second) = (open_tab("/"), open_tab("/"))
  scratch_on(first)
  second.click("Borrow the Chief's plan")
  first.reload()
  first.click(restore_label)
  expect only_guide(first) == "100 100 to 100 130"
}
