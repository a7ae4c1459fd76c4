// Whole sittings at the page, which cross between the seven, the draft and an issued commission.
import test_tabs { BrowserTab, css, open_tab }
import ./helpers {
  drag, draw_maiden_viaduct, earn_plaque, enter, last_toast, make_short_draft, run_to_the_end,
  touch, unveil,
}

with test_tabs

fn lengths(tab: BrowserTab) -> List<Text> { tab.texts(css(".length")) }

test "Next commission goes on from the seven to P1, and then passes over the draft" {
  set_time_limit(120s)
  tab = open_tab("/")
  make_short_draft(tab)
  run_to_the_end(tab)
  tab.click("Issue")
  tab.click("N99")
  for next in ["P1", "N1"] {
    tab.click("Borrow the Chief's plan")
    unveil(tab)
    tab.click("Next commission")
    expect tab.is_visible("{next} to Corporation Baths")
  }
}

test "the draft's kept plan and its Undo stay behind when it's issued" {
  set_time_limit(120s)
  tab = open_tab("/")
  make_short_draft(tab)
  tab.click("Wipe")
  tab.click("Scratch")
  drag(tab, (85.0, 115.0), (430.0, 230.0))
  tab.click("Dust")
  touch(tab, (250.0, 170.0))
  run_to_the_end(tab)
  tab.click("Issue")
  expect not tab.is_visible("Restore my plan") and tab.is_disabled("Undo")
  tab.click("Borrow the Chief's plan")
  expect lengths(tab) == ["364 mm"]
  tab.click("Draft")
  tab.click("Restore my plan")
  expect lengths(tab) == ["379 mm"]
  tab.click("Issue")
  expect last_toast(tab).starts_with("It must be run first")
  tab.click("P1")
  expect lengths(tab) == ["364 mm"]
}

test "the allowance of dust can be lowered once Undo has taken a speck away" {
  set_time_limit(120s)
  tab = open_tab("/")
  make_short_draft(tab)
  touch(tab, (800.0, 100.0))
  tab.click("The journey")
  enter(tab, "Specks", "1")
  expect last_toast(tab).contains("The allowance can't go below the 2 specks that your plan uses.")
  enter(tab, "Specks", "0")
  expect last_toast(tab).contains("The allowance must be 1 to 6 specks.")
  expect tab.value("Specks") == "3"
  tab.click("Undo")
  expect tab.count(css(".speck")) == 1 and tab.is_enabled("Redo")
  enter(tab, "Specks", "1")
  expect tab.value("Specks") == "1" and tab.is_disabled("Redo")
}

test "Wipe and Restore leave Kev's marks alone, but Undo goes back through both his and mine" {
  set_time_limit(120s)
  tab = open_tab("/")
  dome = css(".graffiti path")
  tab.click("N38")
  tab.click("Make my own")
  tab.click("My plan")
  drag(tab, (100.0, 100.0), (400.0, 100.0))
  tab.click("Wipe")
  expect tab.count(dome) == 1
  tab.click("Kev's marks")
  expect not tab.is_visible("Wipe") and not tab.is_visible("Restore my plan")
  tab.press("e")
  touch(tab, (740.0, 350.0))
  expect tab.count(dome) == 0
  tab.click("My plan")
  tab.click("Restore my plan")
  expect lengths(tab) == ["300 mm"] and tab.count(dome) == 0
  for _ in 0..2 { tab.click("Undo") }

  expect tab.count(css(".guide")) == 0 and tab.count(dome) == 1
  expect tab.is_visible("Restore my plan")
}

test "a draft keeps its survey while it's open, and its run counts again after an Undo" {
  set_time_limit(120s)
  tab = open_tab("/")
  make_short_draft(tab)
  run_to_the_end(tab)
  tab.click("Amend the plan")
  tab.click("The journey")
  enter(tab, "Bead", "300")
  tab.click("Issue")
  expect tab.count(css(".as-built")) == 1 and last_toast(tab).starts_with("It must be run first")
  tab.click("N1")
  tab.click("Draft")
  expect tab.count(css(".as-built")) == 0
  tab.click("Undo")
  tab.click("Issue")
  expect last_toast(tab).contains("Entered in the Board's register as P1.")
}

test "README.md's first drop runs as it's shown, borrowed and then drawn by hand" {
  set_time_limit(120s)
  tab = open_tab("/")
  expect tab.texts(css("h2")) == ["The Maiden Viaduct"]
  tab.click("Borrow the Chief's plan")
  expect lengths(tab) == ["740 mm"] and tab.count(css(".speck")) == 2
  expect earn_plaque(tab).starts_with("760 millimetres in one unbroken span")
  tab.click("Amend the plan")
  tab.click("Wipe")
  expect tab.is_visible("Drag to scratch a slope")
  draw_maiden_viaduct(tab)
  expect earn_plaque(tab).starts_with("760 millimetres in one unbroken span")
}
