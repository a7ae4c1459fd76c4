import json
import random
import test_tabs { BrowserTab, css, open_tab, wait }
import ../fixtures { changed, kevs_way, seven, short_way }
import ../helpers {
  earn_plaque, file_by_hand, last_toast, link_to, routes, scratch_on, stocks, strike_off,
}
import ../rules/draft { Draft }
import ../rules/geometry { Spot }
import ../rules/plan { Guide, Plan }
import ../rules/terms { Terms }
import ../rules/work { Work }

with test_tabs

test "an issued commission has Borrow, Restore and Undo, and lasts through a reload" {
  tab = open_tab("/")
  file_by_hand(tab, [short_way, kevs_way])
  tab.click("P2")
  scratch_on(tab)
  tab.click("Borrow the Chief's plan")
  expect stocks(tab) == ["621 of 1000 mm left", "1 of 3 specks left"]
  scratch_on(tab)
  tab.click("Restore my plan")
  tab.click("Undo")
  tab.reload()
  expect stocks(tab) == ["591 of 1000 mm left", "1 of 3 specks left"]
  tab.click("Restore my plan")
  expect stocks(tab) == ["970 of 1000 mm left", "3 of 3 specks left"]
  tab.click("P1")
  expect tab.count(css(".guide")) == 0 and not tab.is_visible("Restore my plan")
}

test "Withdraw asks first, and then takes the commission's plans and plaque, and no other's" {
  set_time_limit(120s)
  tab = open_tab("/")
  expect not tab.is_visible("Withdraw")
  file_by_hand(tab, [short_way, kevs_way])
  for number in ["P1", "P2"] {
    tab.click(number)
    tab.click("Borrow the Chief's plan")
    _ = earn_plaque(tab)
  }

  tab.click("P1")
  tab.click("Withdraw")
  tab.click("Keep it")
  expect routes(tab) == "{seven} P1 P2" and tab.count(css(".guide")) == 1
  strike_off(tab, "P1")
  expect tab.texts(css("h2")) == ["The Maiden Viaduct"]
  tab.reload()
  expect routes(tab) == "{seven} P2" and not (tab.stored(:local, "issued") else "").contains("P1")
  tab.click("P2")
  expect tab.count(css(".speck")) == 2
  tab.click("Plaques")
  expect tab.is_visible("1 of 8 Great Works")
}

test "a commission that was tampered with in storage can't be played, but can be withdrawn" {
  tampered = each(
    changed(short_way, it => it.terms.ladybird_x = 860),
    changed(short_way, it => it.terms.ladybird_x = 100),
    changed(short_way, it => it.terms.scratch = 378),
    changed(short_way, it => it.terms.passengers[0].x = -5),
    changed(short_way, it => it.chiefs_plan = Plan {}),
  )
  tab = open_tab("/")
  file_by_hand(tab, [short_way, kevs_way])
  tab.click("P1")
  expect tab.texts(css("h2")) == ["The Short Way"]
  file_by_hand(tab, [tampered, kevs_way])
  if each(true, false) { tab.reload() }
  expect tab.texts(css("h2")) == ["The Maiden Viaduct"]
  tab.click("Plaques")
  tab.click("Close")
  tab.click("P1")
  expect tab.has_text(css("dialog"), "tampered with")
  tab.click("Withdraw it")
  expect routes(tab) == "{seven} P2"
}

test "a commission that a blank plan solves by toppling off Kev's tip keeps its plaque, but is shut" {
  graffiti = Plan {
    specks: [Spot(100, 165), Spot(107, 70)],
    guides: [Guide(Spot(100, 100), Spot(100, 180)), Guide(Spot(107, 60), Spot(107, 120))],
  }

  // The Chief leads the drop round Kev's marks, where a blank plan used to be Stranded.
  bypass = Plan { specks: [Spot(100, 30)], guides: [Guide(Spot(110, 26), Spot(90, 34))] }
  terms = Terms { ..short_way.terms, ladybird_x: 60, graffiti }
  plaque = Work { spans: [], scratched: 21, specks: 1, honour: :borrowed }
  filed = json.fill(`{"P1": ?}`, Entry { charter: Charter { terms, chiefs_plan: bypass }, plaque })
  tab = open_tab("/")
  tab.store(:local, "issued", filed)
  tab.click("P1")
  expect tab.has_text(css("dialog"), "no longer pass the Board's trial")
  tab.click("Keep it")
  tab.click("Plaques")
  expect tab.is_visible("1 of 8 Great Works") and tab.stored(:local, "issued") == filed
}

test "a yes to withdrawing P1 doesn't withdraw the one that has taken its number meanwhile" {
  tab = open_tab("/")
  file_by_hand(tab, [short_way])
  tab.click("P1")
  tab.click("Withdraw")
  file_by_hand(tab, [kevs_way])
  wait(1s)
  tab.click("Withdraw it")
  expect routes(tab) == "{seven} P1" and last_toast(tab).contains("Another tab")
}

test "a draft can be made from an issued commission, and outlasts it" {
  tab = open_tab("/")
  file_by_hand(tab, [kevs_way])
  tab.click("P1")
  tab.click("Make my own")
  strike_off(tab, "P1")
  tab.click("Draft")
  expect tab.value("Ladybird") == "520" and tab.count(css(".graffiti path")) == 1
  expect tab.count(css(".guide")) == 0
}

test "a tab that's at work on P1 can't mark the next P1, or N1, whether or not it hears of it" {
  set_time_limit(120s)
  tab = open_tab(link_to(short_way))
  tab.set_frame_rate(4)
  tab.click("Borrow the Chief's plan")
  work = each("riding", "scratching", "undoing")
  if work == "riding" { tab.type("Time of night", "360") }
  if work == "scratching" {
    tab.click("Wipe")
    tab.focus(css("#glass"))
    for key in ["enter", "down", "down", "down"] { tab.press(key) }
  }

  // The newcomer differs only in its title, so the old plan would win its plaque.
  newcomer = Entry { charter: changed(short_way, it => it.terms.title = "Another Way") }
  elsewhere = each("\{}", `{"P1":` + json.encode(newcomer) + "}")
  tab.store(:local, "issued", elsewhere, is_heard: each(true, false))
  if work == "scratching" { tab.press("enter") }
  for _ in 0..2 { tab.press("ctrl+z") }

  wait(15s)
  expect json.decode<Map<Text, Entry>>(tab.stored(:local, "issued") else "")
    == json.decode<Map<Text, Entry>>(elsewhere)
  expect tab.stored(:local, "plans") is none and tab.stored(:local, "works") is none
  expect not tab.is_visible("Delivered") and tab.count(css(".guide")) == 0
}

// All that's saved, by the name on its tab.
fn holdings(tab: BrowserTab) -> Map<Text, Text> {
  var held = Map<Text, Text>()
  for key, plan in json.decode<Map<Text, Plan>>(tab.stored(:local, "plans") else "\{}") {
    held.get_or_insert(key.cut(' ').0, "").add(json.encode(plan))
  }

  for route, work in json.decode<Map<Text, Work>>(tab.stored(:local, "works") else "\{}") {
    held.get_or_insert(route, "").add(json.encode(work))
  }

  for number, filed in json.decode<Map<Text, Entry>>(tab.stored(:local, "issued") else "\{}") {
    held[number] = json.encode(filed)
  }

  if tab.stored(:local, "draft") is some(saved) { held["Draft"] = saved }
  held
}

type Business = scratch | wipe | undo | open_link | withdraw | make_draft | issue

test "whatever two tabs do to one commission, every other is left just as it was" {
  set_time_limit(120s)
  var rng = random.new(u64(each(0..6)))
  tabs = [open_tab(link_to(kevs_way)), open_tab("/")]
  tabs[0].store(
    :local,
    "works",
    `{"N1":{"spans":[760],"scratched":740,"specks":2,"honour":"sound"}}`,
  )
  var ready = Draft { terms: short_way.terms, witnessed: [short_way] }
  ready.plans.put(ready.commission(), short_way.chiefs_plan, :draw)
  tabs[0].store(:local, "draft", json.encode(ready))
  for _ in 0..16 {
    wait(100ms)
    tab = tabs[rng.below(2)]
    choices = ["N1"] + tab.texts(css(".masthead [role=tab]"))[7..]
    var touched = copy choices[rng.below(choices.size)]
    tab.click(touched)
    before = holdings(tab)
    match Business.all[rng.below(Business.all.size)] {
      :scratch => scratch_on(tab)
      :wipe if tab.is_visible("Wipe") and tab.is_enabled("Wipe") => tab.click("Wipe")
      :undo => tab.press("ctrl+z")
      :withdraw if touched.starts_with("P") => strike_off(tab, touched)
      :open_link => {
        tab.visit(link_to(changed(short_way, it => it.terms.specks = 1 + rng.below(3))))
        touched = ""
      }
      :issue => {
        tab.click("Draft")
        tab.click("Issue")
        touched = ""
      }
      :make_draft if touched != "Draft" => {
        tab.click("Make my own")
        tab.click("Replace it")
        touched = "Draft"
      }
      else => continue
    }

    after = holdings(tab)
    expect before.all((route, held) => route == touched or after.get(route) == held)

    // A newcomer has nothing of whatever had its number before.
    for route, held in after {
      if route != touched and not before.has(route) {
        filed = json.decode<Entry>(held)
        expect filed == Entry { charter: filed.charter }
      }
    }
  }
}
