import test_tabs { css, open_tab, wait }
import ../fixtures { seven }
import ../helpers {
  drag, enter, draw_for_kev, last_toast, make_short_draft, only_guide, touch, draw_maiden_viaduct,
  routes, run_to_the_end, scratch_on, stocks, verdict,
}

with test_tabs

test "Make my own copies the journey and the allowance, but no plan, and lasts through a reload" {
  tab = open_tab("/")
  tab.click("N99")
  tab.click("Borrow the Chief's plan")
  tab.click("Make my own")
  tab.click("My plan")
  expect stocks(tab) == ["720 of 720 mm left", "4 of 4 specks left"]
  scratch_on(tab)
  tab.reload()
  expect routes(tab) == "{seven} Draft"
  expect tab.texts(css("h2")) == ["An Untitled Work"] and tab.is_visible("Total run 790 mm")
  expect tab.texts(css(".zone text")) == ["The Poet Laureate", "Mr Bunce", "The heater"]
  expect tab.count(css(".notice")) == 1 and tab.count(css(".graffiti circle")) == 2
  expect stocks(tab) == ["690 of 720 mm left", "4 of 4 specks left"]
  tab.click("N99")
  expect tab.count(css(".guide")) == 2
}

test "a draft runs as usual, but has no Borrow and earns no plaque" {
  set_time_limit(120s)
  tab = open_tab("/")
  expect tab.is_visible("Borrow the Chief's plan")
  tab.click("Make my own")
  expect not tab.is_visible("Borrow the Chief's plan")
  tab.click("My plan")
  draw_maiden_viaduct(tab)
  run_to_the_end(tab)
  expect verdict(tab).starts_with("Delivered") and not tab.is_visible("Unveil the plaque")
  expect tab.stored(:local, "works") is none and tab.stored(:local, "plans") is none
  tab.click("Plaques")
  expect tab.is_visible("0 of 7 Great Works")
}

test "replacing the draft asks first, and leaves nothing of the old one to undo or restore" {
  tab = open_tab("/")
  tab.click("Make my own")
  tab.click("My plan")
  scratch_on(tab)
  tab.click("Wipe")
  tab.click("N9")
  tab.click("Make my own")
  tab.click("Keep it")
  tab.click("Draft")
  expect tab.is_visible("Restore my plan") and tab.is_enabled("Undo")
  tab.click(each("N1", "N9"))
  allowance = stocks(tab)
  tab.click("Make my own")
  tab.click("Replace it")
  tab.click("My plan")
  expect tab.texts(css("h2")) == ["An Untitled Work"] and stocks(tab) == allowance
  expect not tab.is_visible("Restore my plan") and tab.is_disabled("Undo")
}

test "Make my own on the draft itself starts it afresh, on the same journey" {
  tab = open_tab("/")
  tab.click("Make my own")
  enter(tab, "Ladybird", "520")
  tab.click("My plan")
  scratch_on(tab)
  tab.click("Run the night route")
  tab.click("Make my own")
  tab.click("Replace it")
  expect tab.value("Ladybird") == "520" and tab.count(css(".guide")) == 0
  expect tab.is_disabled("Undo")
}

test "a ride ends when another tab replaces its draft" {
  (first, second) = (open_tab("/"), open_tab("/"))
  first.click("Make my own")
  first.click("Run the night route")
  second.click("N9")
  second.click("Make my own")
  second.click("Replace it")
  wait(1s)
  first.click("My plan")
  expect stocks(first) == ["850 of 850 mm left", "2 of 2 specks left"]
}

test "a saved draft that breaks a limit isn't opened" {
  tab = open_tab("/")
  tab.click("Make my own")
  saved = tab.stored(:local, "draft") else panic("the draft was saved")
  tab.store(:local, "draft", saved.replace(`"bead_x":100`, `"bead_x":1000`))
  tab.reload()
  expect routes(tab) == seven
  expect tab.texts(css("h2")) == ["The Maiden Viaduct"]
}

test "Kev's marks are outside the allowance, and grow frost that carries the drop away" {
  set_time_limit(120s)
  tab = open_tab("/")
  make_short_draft(tab)
  draw_for_kev(tab)
  expect stocks(tab) == ["703 of 1000 mm left", "3 of 4 specks left"]
  tab.reload()
  expect stocks(tab) == ["621 of 1000 mm left", "2 of 3 specks left"]
  run_to_the_end(tab)
  expect verdict(tab).starts_with("Spilled: The drop met the sill 129 mm out")
}

test "the instruments touch only Kev's marks or only mine, and Undo takes back either" {
  set_time_limit(120s)
  tab = open_tab("/")
  make_short_draft(tab)
  draw_for_kev(tab)
  tab.click("Move")
  drag(tab, (420.0, 480.0), (300.0, 380.0))
  expect stocks(tab)[0] == "600 of 1000 mm left"
  tab.click("Erase")
  touch(tab, (160.0, 140.0))
  expect last_toast(tab).contains("nothing of Kev's") and only_guide(tab) == "70 110 to 430 230"
  touch(tab, (500.0, 380.0))
  expect tab.count(css(".graffiti path")) == 0
  tab.click("My plan")
  tab.click("Undo")
  touch(tab, (500.0, 380.0))
  expect last_toast(tab).contains("nothing of yours") and tab.count(css(".graffiti path")) == 1
}

test "Kev stops at four specks and 1,000 mm" {
  set_time_limit(120s)
  tab = open_tab("/")
  tab.click("Make my own")
  tab.click("Kev's marks")
  drag(tab, (10.0, 100.0), (910.0, 100.0))
  drag(tab, (10.0, 200.0), (910.0, 200.0))
  tab.click("Dust")
  for x in 1..=5 { touch(tab, (F64(x) * 100.0, 400.0)) }

  expect stocks(tab) == ["0 of 1000 mm left", "0 of 4 specks left"]
  expect last_toast(tab).contains("4 specks")
  tab.click("N9")
  expect stocks(tab) == ["850 of 850 mm left", "2 of 2 specks left"]
}
