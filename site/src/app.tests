import test_tabs { css, open_tab }

with test_tabs

test "each commission has its own site, and a reload stays on it" {
  tab = open_tab("/")
  expect tab.texts(css("h2")) == ["The Maiden Viaduct"]
  expect tab.is_visible("Total run 760 mm") and tab.is_visible("Fall 528 mm")
  tab.click("N55")
  tab.reload()
  expect tab.texts(css("h2")) == ["The Bylaw Cascade"]
  expect tab.is_visible("Total run 340 mm")
  expect tab.texts(css(".zone text")) == ["Inspector Crake", "The heater"]
  heater = css(".zone.effect-heater circle")
  expect ["cx", "cy", "r"].map(name => tab.attribute(heater, name) else "") == ["860", "520", "150"]
  expect tab.count(css(".notice")) == 2
}
