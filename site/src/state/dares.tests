import test_tabs { BrowserTab, css, open_tab }
import ../helpers {
  all_saved, drag, earn_plaque, enter, file_by_hand, last_toast, routes, run_to_the_end, stocks,
  touch,
}
import ../rules/charter { changed, short_way }

with test_tabs

const seven = "N1 N9 N14 N22 N38 N55 N99"

fn told(tab: BrowserTab) -> Text { tab.texts(css(".dare [role=status]")).join("") }

// Checks that a dare has been copied and shown, and gives its link without the site.
fn copied_dare(tab: BrowserTab, allowance: Str) -> Text {
  expect told(tab) == "The dare is copied. It allows {allowance}."
  address = tab.copied() else panic("the link was copied")
  expect address.starts_with("http") and tab.value(css("dialog input")) == address
  "/#{address.cut('#').1 else panic("a link has a fragment")}"
}

// Dares from the only plaque on show, which mustn't change anything that's saved.
fn dare_at(tab: BrowserTab, allowance: Str) -> Text {
  before = all_saved(tab)
  tab.click("Dare a friend")
  expect all_saved(tab) == before and tab.count(css(".plaque")) == 1
  copied_dare(tab, allowance)
}

fn unveil(tab: BrowserTab) {
  run_to_the_end(tab)
  tab.click("Unveil the plaque")
}

fn borrow_and_unveil(tab: BrowserTab) {
  tab.click("Borrow the Chief's plan")
  unveil(tab)
}

fn back_to_the_board(tab: BrowserTab) {
  tab.click("Admire the Works")
  tab.click("Amend the plan")
}

fn draw_777(tab: BrowserTab) {
  drag(tab, (35.0, 98.0), (770.0, 350.0))
  tab.click("Dust")
  for speck in [(245.0, 170.0), (420.0, 230.0), (595.0, 290.0)] { touch(tab, speck) }
}

test "a friend is dared to do N1 for what I spent, and I gain no commission" {
  set_time_limit(120s)
  mine = open_tab("/")
  draw_777(mine)
  unveil(mine)
  expect mine.has_text(css(".cost"), "of 777 mm of scratch and 3 specks")
  tab = open_tab(dare_at(mine, "777 mm and 3 specks"), browser: "friend")
  expect routes(tab) == "{seven} P1" and tab.texts(css("h2")) == ["The Maiden Viaduct"]
  expect stocks(tab) == ["777 of 777 mm left", "3 of 3 specks left"]
  expect tab.has_text(css(".brief"), "A private Bill")
  draw_777(tab)
  expect earn_plaque(tab).starts_with("760 millimetres in one unbroken span")
  back_to_the_board(mine)
  expect routes(mine) == seven and stocks(mine)[0] == "223 of 1000 mm left"
}

test "the plaque that's unveiled and the gallery's each dare at their own cost" {
  set_time_limit(120s)
  mine = open_tab("/")
  draw_777(mine)
  unveil(mine)
  back_to_the_board(mine)
  borrow_and_unveil(mine)
  borrowed = dare_at(mine, "740 mm and 2 specks")
  back_to_the_board(mine)
  mine.click("Wipe")
  mine.reload()
  mine.click("N9")
  mine.click("Plaques")
  best = dare_at(mine, "777 mm and 3 specks")

  tab = open_tab(borrowed, browser: "friend")
  tab.visit(best)
  expect routes(tab) == "{seven} P1 P2"
  expect stocks(tab) == ["777 of 777 mm left", "3 of 3 specks left"]
  tab.click("P1")
  draw_777(tab)
  expect last_toast(tab).contains("The dust is all spent") and tab.count(css(".speck")) == 2
}

fn scenery(tab: BrowserTab) -> (Text?, Text?, List<Text>) {
  kevs = tab.attribute(css(".graffiti path"), "d")
  labels = tab.texts(css(".notice text, .zone text, .riders li, .dimensions text"))
  (kevs, tab.attribute(css(".notice"), "transform"), labels)
}

test "a dare on N99 has Kev's marks, the notice and everyone aboard" {
  set_time_limit(120s)
  mine = open_tab("/")
  mine.click("N99")
  expected = scenery(mine)
  borrow_and_unveil(mine)
  tab = open_tab(dare_at(mine, "694 mm and 3 specks"), browser: "friend")
  expect tab.texts(css("h2")) == ["The Grand Union Aqueduct"] and scenery(tab) == expected
  expect stocks(tab) == ["694 of 694 mm left", "3 of 3 specks left"]
  tab.click("Borrow the Chief's plan")
  expect earn_plaque(tab).contains("in spans of 339 and 409 millimetres")
}

test "a cost below the smallest allowance is raised to it" {
  set_time_limit(120s)
  mine = open_tab("/")
  mine.click("Make my own")
  enter(mine, "Ladybird", "230")
  mine.click("Kev's marks")
  mine.click("Dust")
  touch(mine, (110.0, 115.0))
  mine.click("My plan")
  mine.click("Scratch")
  drag(mine, (80.0, 100.0), (140.0, 130.0))
  run_to_the_end(mine)
  mine.click("Issue")
  borrow_and_unveil(mine)
  expect mine.has_text(css(".cost"), "of 67 mm of scratch and 0 specks")
  tab = open_tab(dare_at(mine, "100 mm and 1 speck"), browser: "friend")
  expect stocks(tab) == ["100 of 100 mm left", "1 of 1 specks left"]
}

test "a dare that cuts nothing just opens the commission that I have" {
  set_time_limit(120s)
  tab = open_tab("/")
  tab.click("Make my own")
  for (field, figure) in [("Ladybird", "520"), ("Scratch, mm", "379"), ("Specks", "1")] {
    enter(tab, field, figure)
  }

  tab.click("My plan")
  drag(tab, (70.0, 110.0), (430.0, 230.0))
  tab.click("Dust")
  touch(tab, (250.0, 170.0))
  run_to_the_end(tab)
  tab.click("Issue")
  borrow_and_unveil(tab)
  before = all_saved(tab)
  tab.visit(dare_at(tab, "379 mm and 1 speck"))
  expect last_toast(tab).contains("already, as P1") and routes(tab) == "{seven} P1 Draft"
  expect all_saved(tab) == before
}

test "I can dare with twenty commissions, though I can't open it" {
  set_time_limit(120s)
  tab = open_tab("/")
  file_by_hand(tab, List.filled_by(20, i => changed(short_way, it => it.terms.title = "Work {i}")))
  borrow_and_unveil(tab)
  before = all_saved(tab)
  tab.visit(dare_at(tab, "740 mm and 2 specks"))
  expect last_toast(tab).contains("twenty") and all_saved(tab) == before
  tab.reload()
  tab.click("Plaques")
  expect tab.count(css(".vacancy")) == 26 and tab.count(css(".dare button")) == 1
}
