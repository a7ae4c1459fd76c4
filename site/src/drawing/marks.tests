import test_tabs { css, open_tab }
import ../helpers { drag }

test "a bent guide gives its flattest gradient, or says that it's level in part" with test_tabs {
  tab = open_tab("/")
  tab.click("Borrow the Chief's plan")
  for (y, label) in [
    (165.0, "level in part"), (330.0, "level in part"), (210.0, "flattest 1 in 4.4"),
  ] {
    expect tab.texts(css(".gradient")) == ["1 in 2.9"]
    drag(tab, (420.0, 230.0), (420.0, y))
    expect tab.texts(css(".gradient")) == [label]
    tab.click("Undo")
  }

  tab.click("N9")
  tab.click("Borrow the Chief's plan")
  expect tab.texts(css(".gradient")) == ["flattest 1 in 11.8"]
}
