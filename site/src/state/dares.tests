import json
import test_tabs { BrowserTab, css, open_blank_tab, open_tab, wait }
import ../fixtures { changed, seven, short_way }
import ../helpers {
  all_saved, copied_link, drag, earn_plaque, enter, file_by_hand, last_toast, routes,
  run_to_the_end, stocks, touch, unveil,
}
import ../rules/clerk
import ../rules/commissions
import ../rules/geometry { Spot }
import ../rules/plan { Guide, Plan }
import ../rules/register { Entry }
import ../rules/terms
import ../rules/work { Work }

with test_tabs

fn told(tab: BrowserTab) -> Text { tab.texts(css(".dare [role=status]")).join("") }

// Checks that the dialog tells of a dare for this allowance, and gives its link.
fn dare_on_show(tab: BrowserTab, allowance: Str) -> Text {
  expect told(tab) == "The dare is copied. It allows {allowance}."
  expect tab.value(css("dialog input")) == tab.copied()
  copied_link(tab)
}

// Dares from the only plaque on show, which mustn't change anything that's saved.
fn dare_at(tab: BrowserTab, allowance: Str) -> Text {
  before = all_saved(tab)
  tab.click("Dare a friend")
  expect all_saved(tab) == before and tab.count(css(".plaque")) == 1
  dare_on_show(tab, allowance)
}

fn borrow_and_unveil(tab: BrowserTab) {
  tab.click("Borrow the Chief's plan")
  unveil(tab)
}

fn back_to_the_board(tab: BrowserTab) {
  tab.click("Admire the Works")
  tab.click("Amend the plan")
}

fn draw_777(tab: BrowserTab) {
  drag(tab, (35.0, 98.0), (770.0, 350.0))
  tab.click("Dust")
  for speck in [(245.0, 170.0), (420.0, 230.0), (595.0, 290.0)] { touch(tab, speck) }
}

test "a friend is dared to do N1 for what I spent, and I gain no commission" {
  set_time_limit(120s)
  mine = open_tab("/")
  draw_777(mine)
  unveil(mine)
  expect mine.has_text(css(".cost"), "of 777 mm of scratch and 3 specks")
  tab = open_tab(dare_at(mine, "777 mm and 3 specks"), browser: "friend")
  expect routes(tab) == "{seven} P1" and tab.texts(css("h2")) == ["The Maiden Viaduct"]
  expect stocks(tab) == ["777 of 777 mm left", "3 of 3 specks left"]
  expect tab.has_text(css(".brief"), "A private Bill")
  draw_777(tab)
  expect earn_plaque(tab).starts_with("760 millimetres in one unbroken span")
  back_to_the_board(mine)
  expect routes(mine) == seven and stocks(mine)[0] == "223 of 1000 mm left"
}

test "the plaque that's unveiled and the gallery's each dare at their own cost" {
  set_time_limit(120s)
  mine = open_tab("/")
  draw_777(mine)
  unveil(mine)
  back_to_the_board(mine)
  borrow_and_unveil(mine)
  borrowed = dare_at(mine, "740 mm and 2 specks")
  back_to_the_board(mine)
  mine.click("Wipe")
  mine.reload()
  mine.click("N9")
  mine.click("Plaques")
  best = dare_at(mine, "777 mm and 3 specks")

  tab = open_tab(borrowed, browser: "friend")
  tab.visit(best)
  expect routes(tab) == "{seven} P1 P2"
  expect stocks(tab) == ["777 of 777 mm left", "3 of 3 specks left"]
  tab.click("P1")
  draw_777(tab)
  expect last_toast(tab).contains("The dust is all spent") and tab.count(css(".speck")) == 2
}

fn gallery_plaque(tab: BrowserTab) -> Text {
  tab.click("Plaques")
  words = tab.texts(css(".figure, .cost")).join(" ")
  tab.click("Close")
  words
}

test "doing it with fewer specks betters the gallery's plaque and its dare" {
  set_time_limit(120s)
  tab = open_tab("/")
  if each("N1", "P1") == "P1" {
    copied = terms.copied_from(commissions.all[0])
    file_by_hand(tab, [Charter { terms: copied, chiefs_plan: commissions.all[0].chiefs_plan }])
    tab.click("P1")
  }

  draw_777(tab)
  run_to_the_end(tab)
  tab.click("Amend the plan")
  tab.click("Erase")
  touch(tab, (420.0, 230.0))
  run_to_the_end(tab)
  best = "761 millimetres At a cost to the Nation of 777 mm of scratch and 2 specks of dust."
  expect gallery_plaque(tab) == best
  tab.click("Plaques")
  _ = dare_at(tab, "777 mm and 2 specks")
  tab.click("Close")
  tab.click("Amend the plan")
  tab.click("Undo")
  run_to_the_end(tab)
  expect gallery_plaque(tab) == best
  tab.click("Amend the plan")
  tab.click("Borrow the Chief's plan")
  tab.click("Dust")
  touch(tab, (420.0, 230.0))
  run_to_the_end(tab)
  expect gallery_plaque(tab).contains("of 740 mm of scratch and 3 specks")
}

fn scenery(tab: BrowserTab) -> (Text?, Text?, List<Text>) {
  kevs = tab.attribute(css(".graffiti path"), "d")
  labels = tab.texts(css(".notice text, .zone text, .riders li, .dimensions text"))
  (kevs, tab.attribute(css(".notice"), "transform"), labels)
}

test "a dare on N99 has Kev's marks, the notice and everyone aboard" {
  set_time_limit(120s)
  mine = open_tab("/")
  mine.click("N99")
  expected = scenery(mine)
  borrow_and_unveil(mine)
  tab = open_tab(dare_at(mine, "694 mm and 3 specks"), browser: "friend")
  expect tab.texts(css("h2")) == ["The Grand Union Aqueduct"] and scenery(tab) == expected
  expect stocks(tab) == ["694 of 694 mm left", "3 of 3 specks left"]
  tab.click("Borrow the Chief's plan")
  expect earn_plaque(tab).contains("in spans of 339 and 409 millimetres")
}

test "a cost below the smallest allowance is raised to it" {
  set_time_limit(120s)
  mine = open_tab("/")
  mine.click("Make my own")
  enter(mine, "Ladybird", "230")
  mine.click("Kev's marks")
  mine.click("Dust")
  touch(mine, (110.0, 115.0))
  mine.click("My plan")
  mine.click("Scratch")
  drag(mine, (80.0, 100.0), (140.0, 130.0))
  run_to_the_end(mine)
  mine.click("Issue")
  borrow_and_unveil(mine)
  expect mine.has_text(css(".cost"), "of 67 mm of scratch and 0 specks")
  tab = open_tab(dare_at(mine, "100 mm and 1 speck"), browser: "friend")
  expect stocks(tab) == ["100 of 100 mm left", "1 of 1 specks left"]
}

test "a dare that cuts nothing just opens the commission that I have" {
  set_time_limit(120s)
  tab = open_tab("/")
  tab.click("Make my own")
  for (field, figure) in [("Ladybird", "520"), ("Scratch, mm", "379"), ("Specks", "1")] {
    enter(tab, field, figure)
  }

  tab.click("My plan")
  drag(tab, (70.0, 110.0), (430.0, 230.0))
  tab.click("Dust")
  touch(tab, (250.0, 170.0))
  run_to_the_end(tab)
  tab.click("Issue")
  borrow_and_unveil(tab)
  before = all_saved(tab)
  tab.visit(dare_at(tab, "379 mm and 1 speck"))
  expect last_toast(tab).contains("already, as P1") and routes(tab) == "{seven} P1 Draft"
  expect all_saved(tab) == before
}

test "I can dare with twenty commissions, though I can't open it" {
  set_time_limit(120s)
  tab = open_tab("/")
  file_by_hand(tab, List.filled_by(20, i => changed(short_way, it => it.terms.title = "Work {i}")))
  borrow_and_unveil(tab)
  before = all_saved(tab)
  tab.visit(dare_at(tab, "740 mm and 2 specks"))
  expect last_toast(tab).contains("twenty") and all_saved(tab) == before
  tab.reload()
  tab.click("Plaques")
  expect tab.count(css(".vacancy")) == 26 and tab.count(css(".dare button")) == 1
}

// This does N1 in 718 mm, against the Chief's 740.
const frugal = Plan {
  specks: [Spot(245, 170), Spot(595, 290)],
  guides: [Guide(Spot(91, 117), Spot(770, 350))],
}

fn put_on_glass(tab: BrowserTab, plan: Plan) {
  tab.store(:local, "plans", json.fill(`{"N1": ?}`, plan))
}

// Opens a dare in a new browser, and checks that the Chief's plan there delivers at this cost.
fn expect_solved(address: Str, cost: Str) {
  tab = open_tab(address, browser: "solver")
  borrow_and_unveil(tab)
  expect tab.has_text(css(".cost"), cost)
}

test "a plaque that beat the Chief dares with its own plan, long after that has left the glass" {
  set_time_limit(120s)
  tab = open_tab("/")
  put_on_glass(tab, frugal)
  unveil(tab)
  unveiled = dare_at(tab, "718 mm and 2 specks")
  put_on_glass(tab, Plan {})
  tab.reload()
  tab.click("Plaques")
  expect dare_at(tab, "718 mm and 2 specks") == unveiled
  expect_solved(unveiled, "of 718 mm of scratch and 2 specks")
}

test "a friend who beats my dare can dare me back" {
  set_time_limit(120s)
  mine = open_tab("/")
  borrow_and_unveil(mine)
  tab = open_tab(dare_at(mine, "740 mm and 2 specks"), browser: "friend")
  drag(tab, (91.0, 117.0), (770.0, 350.0))
  tab.click("Dust")
  for speck in [(245.0, 170.0), (595.0, 290.0)] { touch(tab, speck) }

  unveil(tab)
  back_to_the_board(tab)
  tab.click("Erase")
  touch(tab, (245.0, 170.0))
  tab.click("N9")
  tab.click("Plaques")
  mine.visit(dare_at(tab, "718 mm and 2 specks"))
  expect routes(mine) == "{seven} P1" and stocks(mine)[0] == "718 of 718 mm left"
}

// Puts up N1's plaque as the page saved it before there were dares.
fn put_up_old_plaque(tab: BrowserTab, scratched: Int, honour: Str) {
  saved = json.fill(`{"N1":{"spans":[760],"scratched":?,"specks":2,"honour":?}}`, scratched, honour)
  tab.store(:local, "works", saved)
}

test "an old plaque needs no plan of its own if the Chief's fits" {
  tab = open_tab("/")
  put_up_old_plaque(tab, 840, "sound")
  tab.click("Plaques")
  expect_solved(dare_at(tab, "840 mm and 2 specks"), "of 740 mm")
}

test "an old plaque that beat the Chief dares with the plan on its glass, or the kept one" {
  set_time_limit(120s)
  tab = open_tab("/")
  put_up_old_plaque(tab, 718, "frugal")
  put_on_glass(tab, frugal)
  if each(false, true) { tab.click("Borrow the Chief's plan") }
  tab.click("N9")
  tab.click("Plaques")
  expect_solved(dare_at(tab, "718 mm and 2 specks"), "of 718 mm")
}

test "an old plaque on an issued commission looks among that commission's plans" {
  var filed = Entry { charter: short_way }
  filed.plaque = Work { spans: [401], scratched: 364, specks: 1, honour: :frugal }
  shorter = Plan { ..short_way.chiefs_plan, guides: [Guide(Spot(85, 115), Spot(430, 230))] }
  filed.plans.put(clerk.write_out("P1", short_way.terms, short_way.chiefs_plan), shorter, :draw)
  tab = open_tab("/")
  tab.store(:local, "issued", json.fill(`{"P1": ?}`, filed))
  tab.click("Plaques")
  expect_solved(dare_at(tab, "364 mm and 1 speck"), "of 364 mm")
}

test "an old plaque whose plan is lost makes no dare, until it has been matched" {
  set_time_limit(120s)
  tab = open_tab("/")
  put_up_old_plaque(tab, 718, "frugal")
  put_on_glass(tab, Plan { ..frugal, specks: [Spot(245, 170)] })
  tab.click("Plaques")
  before = all_saved(tab)
  tab.click("Dare a friend")
  expect told(tab).starts_with("Nothing is copied") and told(tab).contains("718 mm and 2 specks")
  expect tab.copied() is none and not tab.is_visible("The link") and all_saved(tab) == before
  tab.click("Close")
  put_on_glass(tab, frugal)
  run_to_the_end(tab)
  put_on_glass(tab, Plan {})
  tab.click("Plaques")
  expect_solved(dare_at(tab, "718 mm and 2 specks"), "of 718 mm")
}

test "a dare is made by keyboard, and Enter still closes a plaque that has just been unveiled" {
  tab = open_tab("/")
  borrow_and_unveil(tab)
  expect tab.is_focused("Admire the Works")
  tab.press("shift+tab")
  tab.press(each("enter", "space"))
  _ = dare_on_show(tab, "740 mm and 2 specks")
  expect tab.is_focused("Dare a friend")
  tab.press("tab")
  expect tab.is_focused("The link")
  tab.press("escape")
  tab.click("Unveil the plaque")
  expect told(tab) == "" and not tab.is_visible("The link")
  tab.press("enter")
  expect tab.count(css(".plaque")) == 0
}

// Without a pause, a tap in the same place as the last is ignored as a double press.
fn tap_in_turn(tab: BrowserTab, buttons: [Str]) {
  for button in buttons {
    wait(1s)
    tab.tap(button)
  }
}

fn expect_dare_on_screen(tab: BrowserTab) {
  frame = tab.bounding_box(css("dialog"))
  for part in [css(".dare p", showing: "allows"), "The link"] {
    box = tab.bounding_box(part)
    expect frame.y <= box.y and box.y + box.height <= frame.y + frame.height
  }

  expect not tab.overflows_horizontally(css("dialog"))
}

test "on a phone, the allowance and the link come into view under the plaque" {
  set_time_limit(120s)
  tab = open_blank_tab()
  tab.add_touch_screen()
  (width, height) = each((360, 560), (740, 360))
  tab.resize(width, height)
  tab.visit("/")
  borrow_and_unveil(tab)
  tap_in_turn(tab, ["Dare a friend"])
  expect_dare_on_screen(tab)
  tap_in_turn(tab, ["Admire the Works", "Plaques", "Dare a friend"])
  expect_dare_on_screen(tab)
  _ = dare_on_show(tab, "740 mm and 2 specks")
}

test "the gallery shows only the latest dare, and drops it when another tab betters that plaque" {
  set_time_limit(120s)
  (tab, other) = (open_tab("/"), open_tab("/"))
  for route in ["N1", "N99"] {
    other.click(route)
    other.click("Borrow the Chief's plan")
    run_to_the_end(other)
  }

  tab.click("Plaques")
  tab.click(css("#dare-N99 button"))
  _ = dare_on_show(tab, "694 mm and 3 specks")
  tab.click(css("#dare-N1 button"))
  _ = dare_on_show(tab, "740 mm and 2 specks")
  put_on_glass(tab, frugal)
  other.click("N1")
  run_to_the_end(other)
  expect told(tab) == "" and not tab.is_visible("The link")
  tab.click(css("#dare-N1 button"))
  _ = dare_on_show(tab, "718 mm and 2 specks")
}

// The test browser's clipboard can't be made to refuse, so this checks only the words.
test "the allowance is told even if the browser won't copy the link" {
  words = report("740 mm and 2 specks", false)
  expect words.contains("wouldn't copy") and words.contains("allows 740 mm and 2 specks")
}
