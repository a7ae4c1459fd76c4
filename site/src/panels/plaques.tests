import test_tabs { css, open_tab }
import ../helpers { drag, run_to_the_end, touch, unveil }

with test_tabs

test "a failure earns no plaque" {
  tab = open_tab("/")
  run_to_the_end(tab)
  expect not tab.is_visible("Unveil the plaque")
  tab.click("Plaques")
  expect tab.is_visible("0 of 7 Great Works") and tab.count(css(".vacancy")) == 7
}

test "a plaque gives the spans and the cost, and leads on to the next commission" {
  tab = open_tab("/")
  tab.click("N55")
  tab.click("Borrow the Chief's plan")
  unveil(tab)

  // The guides are 177 and 536 mm. Each gains a spillway, and the drop lands some 25 mm along it.
  expect tab.has_text(css(".spans"), "in spans of 195 and 558 millimetres")
  expect tab.texts(css(".figure")) == ["753 millimetres"]
  expect tab.has_text(css(".cost"), "of 713 mm of scratch and 3 specks of dust")
  expect tab.has_text(css(".honour"), "to the Chief Engineer's plan")
  tab.click("Next commission")
  expect tab.texts(css("h2")) == ["The Grand Union Aqueduct"] and tab.count(css(".plaque")) == 0
}

test "the gallery keeps the best work, through a worse one and a reload" {
  tab = open_tab("/")
  drag(tab, (105.0, 122.0), (770.0, 350.0))
  tab.click("Move")
  drag(tab, (105.0, 122.0), (91.0, 117.0))
  tab.click("Dust")
  touch(tab, (245.0, 170.0))
  touch(tab, (595.0, 290.0))
  run_to_the_end(tab)
  tab.click("Amend the plan")
  tab.click("Borrow the Chief's plan")
  run_to_the_end(tab)
  tab.reload()
  expect tab.count(css("[role=tab] .finished")) == 1
  tab.click("Plaques")
  expect tab.is_visible("1 of 7 Great Works")

  // The guide is 679 across and 233 down, which makes 718 against the Chief's 740.
  expect tab.has_text(css(".honour"), "For saving 22 mm")
}

test "a costly work is told what to beat, and the next commission is one that isn't done" {
  tab = open_tab("/")
  tab.click("N9")
  tab.click("Borrow the Chief's plan")
  run_to_the_end(tab)
  tab.click("N1")
  tab.click("Borrow the Chief's plan")
  drag(tab, (100.0, 500.0), (200.0, 500.0))
  unveil(tab)
  expect tab.has_text(css(".cost"), "of 840 mm") and tab.has_text(css(".honour"), "under 740 mm")
  tab.click("Next commission")
  expect tab.texts(css("h2")) == ["The Sleepers' Bypass"]
}

test "no knighthood is promised where the Chief used no scratch" {
  sound = Work { spans: [], scratched: 0, specks: 1, honour: :sound }
  expect citation(sound, 0).contains("no knighthood")
    and citation(sound, 20).contains("under 20 mm")
}
