import json
import random
import test_tabs { BrowserTab, css, open_tab, wait }
import ../helpers { drag, draw_maiden_viaduct, earn_plaque, only_guide, scratch_on, stocks, touch }
import ../rules/commissions

with test_tabs

const untouched: List<Text> = ["1000 of 1000 mm left", "3 of 3 specks left"]
const with_viaduct: List<Text> = ["260 of 1000 mm left", "1 of 3 specks left"]

test "marks are drawn where they're made, paid for, and kept after a reload" {
  tab = open_tab("/")
  expect stocks(tab) == untouched
  draw_maiden_viaduct(tab)
  tab.reload()
  expect stocks(tab) == with_viaduct and tab.texts(css(".length")) == ["740 mm"]
  expect tab.texts(css(".gradient")) == ["1 in 2.9"]
  guide = tab.attribute(css(".guide"), "d") else ""
  expect guide.starts_with("M70 110L") and guide.ends_with("L770 350")
  expect tab.attribute(css(".speck:last-child"), "transform") == "translate(595 290)"
}

test "a newcomer is shown the first stroke, and then reminded to dust it" {
  tab = open_tab("/")
  expect tab.is_visible("Drag to scratch a slope")
  touch(tab, (70.0, 110.0))
  expect stocks(tab) == untouched and tab.has_text(css(".toasts"), "Drag to scratch a guide")
  expect not tab.has_text(css(".hint"), "until it's dusted")
  drag(tab, (70.0, 110.0), (770.0, 350.0))
  expect not tab.is_visible("Drag to scratch a slope")
  expect tab.has_text(css(".hint"), "until it's dusted")
}

test "a speck on bare glass is marked as a decoy, and a fourth speck is refused" {
  tab = open_tab("/")
  draw_maiden_viaduct(tab)
  expect not tab.is_visible("Decoy")
  touch(tab, (300.0, 450.0))
  expect tab.is_visible("Decoy")
  touch(tab, (500.0, 450.0))
  expect tab.count(css(".speck")) == 3 and tab.has_text(css(".toasts"), "The dust is all spent")
}

test "erasing, wiping, undoing and redoing" {
  tab = open_tab("/")
  expect tab.is_disabled("Undo") and tab.is_disabled("Wipe")
  draw_maiden_viaduct(tab)
  tab.click("Erase")
  touch(tab, (420.0, 230.0))
  expect stocks(tab) == ["1000 of 1000 mm left", "1 of 3 specks left"]
  tab.click("Undo")
  tab.click("Wipe")
  expect stocks(tab) == untouched
  tab.click("Undo")
  expect stocks(tab) == with_viaduct
  tab.click("Redo")
  expect stocks(tab) == untouched and tab.is_disabled("Redo")
}

test "each commission keeps its own plan, and Undo doesn't cross between them" {
  tab = open_tab("/")
  draw_maiden_viaduct(tab)
  tab.click("N9")
  expect stocks(tab) == ["850 of 850 mm left", "2 of 2 specks left"] and tab.is_disabled("Undo")
  tab.click("N1")
  expect stocks(tab) == with_viaduct
}

test "a plan that the Chief's has replaced can be had back after a look at another commission" {
  tab = open_tab("/")
  drag(tab, (100.0, 100.0), (400.0, 100.0))
  tab.click("Borrow the Chief's plan")
  elsewhere = if each(true, false) { tab } else { open_tab("/") }
  elsewhere.click("N9")
  elsewhere.click("Borrow the Chief's plan")
  elsewhere.click("N1")
  wait(1s)
  tab.click("Undo")
  expect tab.texts(css(".length")) == ["300 mm"]
}

table Button | label: Str {
  borrow     | "Borrow the Chief's plan"
  wipe       | "Wipe"
  undo       | "Undo"
  redo       | "Redo"
}

// Every step swaps a blank plan for the Chief's or back, so the model only has to count them.
test "two tabs can each undo all their steps on a plan, until the other changes that plan" {
  set_time_limit(120s)
  var rng = random.new(u64(each(0..16)))
  tabs = [open_tab("/"), open_tab("/")]
  var is_borrowed = [false, false]
  var steps = [[(0, 0), (0, 0)], [(0, 0), (0, 0)]]
  for _ in 0..16 {
    (who, route, button) = (rng.below(2), rng.below(2), Button.all[rng.below(4)])
    tab = tabs[who]
    tab.click(["N1", "N9"][route])
    (back, forward) = steps[who][route]
    expect tab.is_disabled("Undo") == (back == 0) and tab.is_disabled("Redo") == (forward == 0)
    expect tab.count(css(".guide")) == Int(is_borrowed[route])
    if tab.is_disabled(button.label) or (button == :borrow and is_borrowed[route]) { continue }
    tab.click(button.label)
    wait(100ms)
    is_borrowed[route] = not is_borrowed[route]
    steps[1 - who][route] = (0, 0)
    steps[who][route] = match button {
      :undo => (back - 1, forward + 1)
      :redo => (back + 1, forward - 1)
      else => (back + 1, 0)
    }
  }
}

test "a stroke goes on while another tab works on another commission" {
  first = open_tab("/")
  second = open_tab("/")
  first.point_at(css("#glass"), 100.0, 400.0)
  first.pointer_down()
  first.point_at(css("#glass"), 200.0, 400.0)
  second.click("N9")
  second.click("Borrow the Chief's plan")
  wait(1s)
  first.pointer_up()
  expect first.texts(css(".length")) == ["100 mm"]
}

test "a saved plan that's over the allowance is ignored" {
  tab = open_tab("/")
  (count, drawn) = each((3, 3), (4, 0))
  specks = List.filled(count, `{"x":5,"y":5}`).join(",")
  tab.store(:local, "plans", `{"N1":{"guides":[],"specks":[` + specks + `]}}`)
  tab.reload()
  expect tab.count(css(".speck")) == drawn
}

test "a stroke in one tab doesn't overwrite what another tab draws meanwhile" {
  first = open_tab("/")
  second = open_tab("/")
  first.point_at(css("#glass"), 100.0, 400.0)
  first.pointer_down()
  first.point_at(css("#glass"), 200.0, 400.0)
  draw_maiden_viaduct(second)
  wait(1s)
  first.pointer_up()
  expect stocks(first) == with_viaduct and stocks(second) == with_viaduct
}

test "a second finger doesn't disturb a stroke" {
  tab = open_tab("/")
  tab.finger_down(css("#glass"), 100.0, 100.0)
  tab.finger_down(css("#glass"), 700.0, 300.0, finger: 2)
  tab.finger_move(css("#glass"), 800.0, 300.0, finger: 2)
  tab.finger_up(finger: 2)
  tab.finger_move(css("#glass"), 400.0, 100.0)
  tab.finger_up()
  expect tab.texts(css(".length")) == ["300 mm"]
}

test "a viaduct that's scratched from the bead starts at the intake, and delivers" {
  tab = open_tab("/")
  drag(tab, (100.0, 12.0), (770.0, 350.0))
  (ends, lengths) = (only_guide(tab), tab.texts(css(".length")))
  tab.click("Dust")
  touch(tab, (268.0, 112.0))
  touch(tab, (602.0, 270.0))
  expect earn_plaque(tab).starts_with("787 millimetres in one unbroken span")
  expect ends == "100 32 to 770 350" and lengths == ["742 mm"]
}

test "a viaduct that's scratched up to the bead ends at the intake, and delivers" {
  tab = open_tab("/")
  tab.click("N9")
  drag(tab, (180.0, 200.0), (855.0, 10.0))
  expect only_guide(tab) == "180 200 to 860 32" and tab.texts(css(".length")) == ["700 mm"]
  tab.click("Dust")
  touch(tab, (690.0, 74.0))
  touch(tab, (350.0, 158.0))
  expect earn_plaque(tab).starts_with("754 millimetres in one unbroken span")
}

test "an end shows at the intake for just as long as a finger is on the bead" {
  tab = open_tab("/")
  tab.finger_down(css("#glass"), 400.0, 200.0)
  tab.finger_move(css("#glass"), 105.0, 10.0)
  expect only_guide(tab) == "400 200 to 100 32"
  tab.finger_move(css("#glass"), 60.0, 10.0)
  expect only_guide(tab) == "400 200 to 60 10"
}

test "a saved plan with an end on the bead opens as it was, and has the same span" {
  tab = open_tab("/")
  guide = `{"start":{"x":100,"y":13},"end":{"x":770,"y":350},"bend_x":0,"bend_y":0}`
  specks = `[{"x":268,"y":97},{"x":602,"y":266}]`
  tab.store(:local, "plans", `{"N1":{"specks":` + specks + `,"guides":[` + guide + `]}}`)
  tab.reload()
  expect only_guide(tab) == "100 13 to 770 350"
  expect earn_plaque(tab).starts_with("778 millimetres in one unbroken span")
}

const restore_label = "Restore my plan"

test "a plan that was borrowed over can be restored after a wipe and a reload" {
  tab = open_tab("/")
  drag(tab, (80.0, 100.0), (770.0, 350.0))
  expect not tab.is_visible(restore_label)
  tab.click("Borrow the Chief's plan")
  tab.click("Wipe")
  tab.reload()
  expect tab.is_visible(restore_label)
  tab.click("N9")
  expect not tab.is_visible(restore_label)
  tab.click("N1")
  tab.click(restore_label)
  expect only_guide(tab) == "80 100 to 770 350" and not tab.is_visible(restore_label)
  expect stocks(tab) == ["266 of 1000 mm left", "3 of 3 specks left"]
  if each(true, false) { tab.click("Undo") } else { tab.press("ctrl+z") }
  expect stocks(tab) == untouched and tab.is_visible(restore_label)
  tab.click("Run the night route")
  expect not tab.is_visible(restore_label)
}

test "Restore makes two plans of one's own change places" {
  tab = open_tab("/")
  drag(tab, (80.0, 100.0), (770.0, 350.0))
  tab.click("Wipe")
  drag(tab, (100.0, 200.0), (400.0, 300.0))
  tab.click(restore_label)
  expect only_guide(tab) == "80 100 to 770 350"
  tab.reload()
  tab.click(restore_label)
  expect only_guide(tab) == "100 200 to 400 300"
}

test "undoing a Restore puts the kept plan back, and Redo swaps them again" {
  tab = open_tab("/")
  drag(tab, (80.0, 100.0), (770.0, 350.0))
  tab.click("Wipe")
  drag(tab, (100.0, 200.0), (400.0, 300.0))
  tab.click(restore_label)
  tab.click("Undo")
  var guides = ["100 200 to 400 300", "80 100 to 770 350"]
  if each(false, true) {
    tab.click("Redo")
    guides.reverse()
  }

  tab.reload()
  expect only_guide(tab) == guides[0]
  tab.click(restore_label)
  expect only_guide(tab) == guides[1]
}

fn saved_plan(tab: BrowserTab, route: Str) -> Plan {
  text = tab.stored(:local, "plans") else return Plan {}
  json.decode<Map<Text, Plan>>(text).get(route) else Plan {}
}

type Deed = draw | reload | restore | click(Button)

const deeds: List<Deed> = [
  :draw, :draw, :reload, :restore, :restore, :click(:borrow), :click(:wipe), :click(:undo),
  :click(:redo),
]

test "whatever two tabs do, Restore brings back the last plan of one's own that was replaced" {
  set_time_limit(120s)
  var rng = random.new(u64(each(0..10)))
  tabs = [open_tab("/"), open_tab("/")]
  var kept = Map<Text, Plan>()

  // For each tab and route, the steps that are done and undone, each with the plan that it made.
  var done = Map<(Int, Text), List<(Deed, Plan)>>(), undone = copy done
  var has_undone_restore = Set<(Int, Text)>()
  for _ in 0..30 {
    who = rng.below(2)
    (tab, commission) = (tabs[who], commissions.all[rng.below(2)])
    (route, deed) = (commission.route, deeds[rng.below(deeds.size)])
    tab.click(route)
    before = saved_plan(tab, route)
    is_offered = kept.has(route) and kept.get(route) != before
    expect tab.is_visible(restore_label) == is_offered
    match deed {
      :draw => scratch_on(tab)
      :reload => tab.reload()
      :restore if is_offered => tab.click(restore_label)
      :click(button) if not tab.is_disabled(button.label) => tab.click(button.label)
      else => continue
    }

    wait(100ms)
    after = saved_plan(tab, route)
    expect tab.count(css(".guide")) == after.guides.size
    if deed == :restore { expect kept.get(route) == after }
    is_own = before != Plan {} and before != commission.chiefs_plan
    edit back = done.get_or_insert((who, route), [])
    edit forward = undone.get_or_insert((who, route), [])
    if deed == :click(:undo) {
      step = back.pop() else panic("there was a step to undo")
      if step.0 == :restore {
        kept[route] = step.1
        has_undone_restore.add((who, route))
      }

      forward.push(step)
    } else if deed == :click(:redo) {
      step = forward.pop() else panic("there was a step to redo")
      is_replayed = step.0 == :restore or (step.0 != :draw and has_undone_restore.has((who, route)))
      if is_replayed and is_own { kept[route] = before }
      back.push(step)
    } else if after != before {
      back.push((deed, after))
      _ = has_undone_restore.swap_remove((who, route))
    }

    if is_own and deed is :restore | :click(:borrow | :wipe) { kept[route] = before }
  }
}

test "Undo goes back through two Restores, and leaves the kept plan alone at a Wipe" {
  tab = open_tab("/")
  scratch_on(tab)
  tab.click("Wipe")
  scratch_on(tab)
  (first, second) = (saved_plan(tab, "N1 kept"), saved_plan(tab, "N1"))
  tab.click(restore_label)
  tab.click(restore_label)
  for expected in [(first, second), (second, first), (Plan {}, first), (first, first)] {
    tab.click("Undo")
    expect (saved_plan(tab, "N1"), saved_plan(tab, "N1 kept")) == expected
  }
}

test "undoing and redoing a Restore and a Wipe ends with the wiped plan kept, as it was" {
  tab = open_tab("/")
  scratch_on(tab)
  tab.click("Wipe")
  scratch_on(tab)
  tab.click(restore_label)
  tab.click(each("Wipe", "Borrow the Chief's plan"))
  before = tab.stored(:local, "plans")
  for button in ["Undo", "Undo", "Redo", "Redo"] { tab.click(button) }

  expect tab.stored(:local, "plans") == before
}

test "undoing a Restore loses no plan, in a tab that hasn't heard of a Wipe in another" {
  tab = open_tab("/")
  scratch_on(tab)
  tab.click("Wipe")
  scratch_on(tab)
  (wiped, second) = (saved_plan(tab, "N1 kept"), saved_plan(tab, "N1"))
  tab.click(restore_label)
  elsewhere = json.encode(Map.of_pairs([(Text("N1"), Plan {}), (Text("N1 kept"), wiped)]))
  tab.store(:local, "plans", elsewhere, is_heard: false)
  tab.click("Undo")
  expect (saved_plan(tab, "N1"), saved_plan(tab, "N1 kept")) == (second, wiped)
}

test "a kept plan that's over the allowance isn't offered" {
  tab = open_tab("/")
  count = each(3, 4)
  specks = List.filled(count, `{"x":5,"y":5}`).join(",")
  tab.store(:local, "plans", `{"N1 kept":{"guides":[],"specks":[` + specks + `]}}`)
  tab.reload()
  tab.click("Borrow the Chief's plan")
  expect tab.is_visible(restore_label) == (count == 3)
}

test "a Restore that can't be saved loses neither plan" {
  tab = open_tab("/")
  scratch_on(tab)
  tab.click("Wipe")
  scratch_on(tab)
  tab.set_storage_full(true)
  tab.click(restore_label)
  tab.reload()
  tab.set_storage_full(false)
  first = only_guide(tab)
  tab.click(restore_label)
  expect [first, only_guide(tab)].sorted() == ["100 100 to 100 130", "100 130 to 100 160"]
}

test "Borrow keeps what another tab has only just drawn" {
  (first, second) = (open_tab("/"), open_tab("/"))
  scratch_on(first)
  second.click("Borrow the Chief's plan")
  first.reload()
  first.click(restore_label)
  expect only_guide(first) == "100 100 to 100 130"
}

test "a speck rides with its guide when the diamond is moved a millimetre, and back" {
  tab = open_tab("/")
  drag(tab, (70.0, 110.0), (770.0, 350.0))
  tab.click("Dust")
  touch(tab, (252.0, 172.0))
  tab.click("Move")
  drag(tab, (420.0, 230.0), (420.0, 229.0))

  // That part of the guide rises by 0.77 mm.
  expect tab.attribute(css(".speck"), "transform") == "translate(252 171)"
  drag(tab, (420.0, 229.0), (420.0, 230.0))
  expect tab.attribute(css(".speck"), "transform") == "translate(252 172)"
}
