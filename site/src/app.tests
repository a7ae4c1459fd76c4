import test_tabs { css, open_tab }
import ./fixtures { changed, kevs_way }
import ./helpers { file_by_hand }
import ./rules/commissions

with test_tabs

test "each commission has its own site, and a reload stays on it" {
  tab = open_tab("/")
  expect tab.texts(css("h2")) == ["The Maiden Viaduct"]
  expect tab.is_visible("Total run 760 mm") and tab.is_visible("Fall 528 mm")
  tab.click("N55")
  tab.reload()
  expect tab.texts(css("h2")) == ["The Bylaw Cascade"]
  expect tab.is_visible("Total run 340 mm")
  expect tab.texts(css(".zone text")) == ["Inspector Crake", "The heater"]
  heater = css(".zone.effect-heater circle")
  expect ["cx", "cy", "r"].map(name => tab.attribute(heater, name) else "") == ["860", "520", "150"]
  expect tab.count(css(".notice")) == 2
}

test "the handbook opens and closes" {
  tab = open_tab("/")
  tab.click("Handbook")
  expect tab.is_visible("The Young Engineer's Handbook")
  expect tab.has_text(css("dialog"), "A fall of 1 in 25 is enough.")
  expect tab.has_text(css("dialog"), "it goes to the intake, 20 mm straight below")
  expect tab.has_text(css("dialog"), "Its ring is a guide and no promise")
  expect tab.has_text(css("dialog"), "“Restore my plan” puts it back")
  for name in ["Make my own", "Issue", "Withdraw", "Copy link", "Dare a friend"] {
    expect tab.has_text(css("dialog"), "“{name}”")
  }

  tab.press("escape")
  expect not tab.is_visible("The Young Engineer's Handbook")
}

test "every commission fits a phone, before and during the ride" {
  tab = open_tab("/")
  tab.resize(360, 740)
  for route in commissions.routes {
    tab.click(route)
    expect not tab.overflows_horizontally(css("html"))
    tab.type("Time of night", "200")
    expect not tab.overflows_horizontally(css("html"))
  }
}

test "twenty commissions with the longest titles fit a phone, and so does each part of a draft" {
  set_time_limit(120s)
  tab = open_tab("/")
  tab.resize(360, 740)
  file_by_hand(tab, List.filled(20, changed(kevs_way, it => it.terms.title = "W".repeat(40))))
  for button in ["P20", "Copy link", "Make my own", "My plan", "Kev's marks", "P1", "Plaques"] {
    tab.click(button)
    expect not tab.overflows_horizontally(css("html"))
  }

  expect not tab.overflows_horizontally(css("dialog"))
}

test "the page survives a visitor who presses things at random" {
  set_time_limit(120s)
  tab = open_tab("/")
  tab.set_frame_rate(4)
  tab.run_random_steps(60)
}
