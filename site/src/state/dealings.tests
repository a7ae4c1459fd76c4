import test_tabs { BrowserTab, css, open_tab }
import ../helpers {
  draw_for_kev, earn_plaque, enter, last_toast, make_short_draft, only_guide, routes,
  run_to_the_end, stocks, touch, verdict,
}

with test_tabs

const seven = "N1 N9 N14 N22 N38 N55 N99"

// Runs the draft, and goes back to the drawing board.
fn try_out(tab: BrowserTab) -> Text {
  run_to_the_end(tab)
  finding = verdict(tab)
  tab.click("Amend the plan")
  finding
}

fn expect_not_issued(tab: BrowserTab, reason: Str) {
  before = routes(tab)
  tab.click("Issue")
  expect last_toast(tab).contains(reason) and routes(tab) == before
}

test "the Short Draft is issued once it has been run, and N1 is left as it was" {
  set_time_limit(120s)
  tab = open_tab("/")
  tab.click("Borrow the Chief's plan")
  _ = earn_plaque(tab)
  tab.click("Amend the plan")
  maiden = ["plans", "works"].map(key => tab.stored(:local, key))
  make_short_draft(tab)
  tab.reload()
  expect tab.texts(css("h2")) == ["The Short Way"] and tab.is_visible("Total run 420 mm")
  expect stocks(tab) == ["621 of 1000 mm left", "2 of 3 specks left"]
  expect_not_issued(tab, "must be run first")
  run_to_the_end(tab)
  expect verdict(tab).starts_with("Delivered") and not tab.is_visible("Unveil the plaque")
  tab.click("Issue")
  expect routes(tab) == "{seven} P1 Draft" and tab.is_visible("P1 to Corporation Baths")
  expect stocks(tab) == ["1000 of 1000 mm left", "3 of 3 specks left"]
  tab.click("Borrow the Chief's plan")
  expect earn_plaque(tab).starts_with("400 millimetres in one unbroken span")
  tab.click("Plaques")
  expect tab.is_visible("2 of 8 Great Works")
  tab.click("Close")
  tab.click("Draft")
  expect only_guide(tab) == "70 110 to 430 230"
  tab.click("N1")
  expect tab.is_visible("Total run 760 mm") and only_guide(tab) == "70 110 to 770 350"
  expect ["plans", "works"].map(key => tab.stored(:local, key)) == maiden
}

test "Issue goes by the draft as it now stands" {
  set_time_limit(120s)
  tab = open_tab("/")
  make_short_draft(tab)
  expect try_out(tab).starts_with("Delivered")
  tab.click("The journey")
  tab.click("Add a sleeper")
  for (field, text) in [
    ("Across", "340"), ("Down", "200"), ("Radius", "50"), ("From", "03:00"), ("Until", "06:30"),
  ] {
    enter(tab, "Sleeper 2: {field}", text)
  }

  expect_not_issued(tab, "must be run first")
  expect try_out(tab).starts_with("Spilled: The drop met the sill 124 mm out")
  expect_not_issued(tab, "Delivered on the draft as it now stands")
  enter(tab, "Sleeper 2: Until", "04:00")
  expect try_out(tab).starts_with("Delivered")
  tab.click("Issue")
  expect routes(tab) == "{seven} P1 Draft"
  tab.click("Draft")
  tab.click("Add a notice")
  for (field, text) in [("Left", "460"), ("Top", "400"), ("Width", "120"), ("Height", "40")] {
    enter(tab, "Notice 1: {field}", text)
  }

  expect try_out(tab).starts_with("Blotted")
  tab.click("P1")
  expect tab.count(css(".notice")) == 0 and tab.count(css(".zone")) == 2
}

test "a run counts only once its verdict has shown, and then through an Undo and a reload" {
  set_time_limit(120s)
  tab = open_tab("/")
  make_short_draft(tab)
  tab.type("Time of night", "360")
  tab.click("Amend the plan")
  expect_not_issued(tab, "must be run first")
  _ = try_out(tab)
  touch(tab, (800.0, 100.0))
  expect_not_issued(tab, "must be run first")
  tab.click("Undo")
  tab.reload()
  tab.click("Issue")
  tab.click("Draft")
  tab.click("Issue")
  expect routes(tab) == "{seven} P1 Draft" and last_toast(tab).contains("already, as P1")
}

test "a commission is issued with Kev's marks, and the decoy that beats them" {
  set_time_limit(120s)
  tab = open_tab("/")
  make_short_draft(tab)
  draw_for_kev(tab)
  tab.click("My plan")
  touch(tab, (520.0, 470.0))
  run_to_the_end(tab)
  tab.click("Issue")
  expect tab.count(css(".graffiti path")) == 1 and tab.count(css(".speck")) == 0
  tab.click("Borrow the Chief's plan")
  expect earn_plaque(tab).starts_with("400 millimetres in one unbroken span")
}

test "a draft isn't issued where a blank plan would do" {
  set_time_limit(120s)
  tab = open_tab("/")
  tab.click("Make my own")
  enter(tab, "Ladybird", "132")
  tab.click("My plan")
  tab.click("Dust")
  touch(tab, (600.0, 400.0))
  expect try_out(tab).starts_with("Delivered")
  expect_not_issued(tab, "A blank plan would do")
  tab.click("The journey")
  enter(tab, "Ladybird", "133")
  expect try_out(tab).starts_with("Spilled: The drop met the sill 1 mm out")
}
