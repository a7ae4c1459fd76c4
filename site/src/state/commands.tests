import test_tabs { BrowserTab, css, open_tab }
import ../helpers { drag, only_guide, stocks }

with test_tabs

test "a plan can be drawn, undone and run by keyboard alone" {
  tab = open_tab("/")
  tab.focus(css("#glass"))
  for key in [
    "enter", "right", "right", "right", "right", "down", "down", "down", "enter", "d", "enter",
  ] {
    tab.press(key)
  }

  expect stocks(tab) == ["950 of 1000 mm left", "2 of 3 specks left"]
  expect tab.attribute(css(".speck"), "transform") == "translate(140 130)"
  tab.press("ctrl+z")
  expect stocks(tab) == ["950 of 1000 mm left", "3 of 3 specks left"]
  tab.press("r")
  expect tab.is_visible("Pause")
  tab.press("ctrl+z")
  tab.press("r")
  expect stocks(tab) == ["950 of 1000 mm left", "3 of 3 specks left"]
}

test "the fine step is a millimetre" {
  tab = open_tab("/")
  tab.focus(css("#glass"))
  for key in ["d", "shift+right", "enter"] { tab.press(key) }

  expect tab.attribute(css(".speck"), "transform") == "translate(101 100)"
}

test "Enter ends a stroke while Shift is still held from a fine step" {
  tab = open_tab("/")
  tab.focus(css("#glass"))
  for key in ["enter", "right", "right", "shift+right", "shift+enter", "d"] { tab.press(key) }

  expect tab.count(css(".guide")) == 1
}

fn steer(tab: BrowserTab, arrow: Str, millimetres: Int) {
  for _ in 0..millimetres / 10 { tab.press(arrow) }
  for _ in 0..millimetres % 10 { tab.press("shift+{arrow}") }
}

test "the keyboard scratches a guide to any millimetre, in any direction" {
  (arrow, right, down) = each(("left", -1, 0), ("right", 1, 0), ("up", 0, -1), ("down", 0, 1))
  (length, enter) = (each(20..30), each("enter", "shift+enter"))
  tab = open_tab("/")
  tab.focus(css("#glass"))
  tab.press(enter)
  steer(tab, arrow, length)
  tab.press(enter)
  tab.reload()
  expect tab.count(css(".guide")) == 1
  guide = tab.attribute(css(".guide"), "d") else ""
  expect guide.ends_with("L{100 + right * length} {100 + down * length}")
}

test "an end that's moved to 19 mm from the bead goes to the intake, and one at 20 mm stays" {
  tab = open_tab("/")
  tab.click("Borrow the Chief's plan")
  tab.click("Move")
  (x, start) = each((81, "100 32"), (80, "80 12"))
  if each("mouse", "keyboard") == "mouse" {
    drag(tab, (70.0, 110.0), (F64(x), 12.0))
  } else {
    tab.focus(css("#glass"))
    steer(tab, "left", 30)
    steer(tab, "down", 10)
    tab.press("enter")
    steer(tab, "up", 98)
    steer(tab, "right", x - 70)
    tab.press("enter")
  }

  expect only_guide(tab) == "{start} to 770 350"
  tab.click("Undo")
  expect only_guide(tab) == "70 110 to 770 350"
}

test "a stroke that's interrupted leaves nothing behind" {
  tab = open_tab("/")
  tab.point_at(css("#glass"), 100.0, 100.0)
  tab.pointer_down()
  tab.point_at(css("#glass"), 300.0, 100.0)
  expect stocks(tab)[0] == "800 of 1000 mm left"
  for key in each("escape", "d", "tab", "r r").split(' ') { tab.press(key) }

  tab.point_at(css("#glass"), 400.0, 100.0)
  tab.pointer_up()
  expect stocks(tab) == ["1000 of 1000 mm left", "3 of 3 specks left"] and tab.is_disabled("Undo")
}
