import test_tabs { css, open_tab, wait }
import ../fixtures { untouched, with_viaduct }
import ../helpers { drag, draw_maiden_viaduct, earn_plaque, only_guide, stocks, touch }

with test_tabs

test "marks are drawn where they're made, paid for, and kept after a reload" {
  tab = open_tab("/")
  expect stocks(tab) == untouched
  draw_maiden_viaduct(tab)
  tab.reload()
  expect stocks(tab) == with_viaduct and tab.texts(css(".length")) == ["740 mm"]
  expect tab.texts(css(".gradient")) == ["1 in 2.9"]
  guide = tab.attribute(css(".guide"), "d") else ""
  expect guide.starts_with("M70 110L") and guide.ends_with("L770 350")
  expect tab.attribute(css(".speck:last-child"), "transform") == "translate(595 290)"
}

test "a newcomer is shown the first stroke, and then reminded to dust it" {
  tab = open_tab("/")
  expect tab.is_visible("Drag to scratch a slope")
  touch(tab, (70.0, 110.0))
  expect stocks(tab) == untouched and tab.has_text(css(".toasts"), "Drag to scratch a guide")
  expect not tab.has_text(css(".hint"), "until it's dusted")
  drag(tab, (70.0, 110.0), (770.0, 350.0))
  expect not tab.is_visible("Drag to scratch a slope")
  expect tab.has_text(css(".hint"), "until it's dusted")
}

test "a speck on bare glass is marked as a decoy, and a fourth speck is refused" {
  tab = open_tab("/")
  draw_maiden_viaduct(tab)
  expect not tab.is_visible("Decoy")
  touch(tab, (300.0, 450.0))
  expect tab.is_visible("Decoy")
  touch(tab, (500.0, 450.0))
  expect tab.count(css(".speck")) == 3 and tab.has_text(css(".toasts"), "The dust is all spent")
}

test "a stroke goes on while another tab works on another commission" {
  first = open_tab("/")
  second = open_tab("/")
  first.point_at(css("#glass"), 100.0, 400.0)
  first.pointer_down()
  first.point_at(css("#glass"), 200.0, 400.0)
  second.click("N9")
  second.click("Borrow the Chief's plan")
  wait(1s)
  first.pointer_up()
  expect first.texts(css(".length")) == ["100 mm"]
}

test "a stroke in one tab doesn't overwrite what another tab draws meanwhile" {
  first = open_tab("/")
  second = open_tab("/")
  first.point_at(css("#glass"), 100.0, 400.0)
  first.pointer_down()
  first.point_at(css("#glass"), 200.0, 400.0)
  draw_maiden_viaduct(second)
  wait(1s)
  first.pointer_up()
  expect stocks(first) == with_viaduct and stocks(second) == with_viaduct
}

test "a second finger doesn't disturb a stroke" {
  tab = open_tab("/")
  tab.finger_down(css("#glass"), 100.0, 100.0)
  tab.finger_down(css("#glass"), 700.0, 300.0, finger: 2)
  tab.finger_move(css("#glass"), 800.0, 300.0, finger: 2)
  tab.finger_up(finger: 2)
  tab.finger_move(css("#glass"), 400.0, 100.0)
  tab.finger_up()
  expect tab.texts(css(".length")) == ["300 mm"]
}

test "a viaduct that's scratched from the bead starts at the intake, and delivers" {
  tab = open_tab("/")
  drag(tab, (100.0, 12.0), (770.0, 350.0))
  (ends, lengths) = (only_guide(tab), tab.texts(css(".length")))
  tab.click("Dust")
  touch(tab, (268.0, 112.0))
  touch(tab, (602.0, 270.0))
  expect earn_plaque(tab).starts_with("787 millimetres in one unbroken span")
  expect ends == "100 32 to 770 350" and lengths == ["742 mm"]
}

test "a viaduct that's scratched up to the bead ends at the intake, and delivers" {
  tab = open_tab("/")
  tab.click("N9")
  drag(tab, (180.0, 200.0), (855.0, 10.0))
  expect only_guide(tab) == "180 200 to 860 32" and tab.texts(css(".length")) == ["700 mm"]
  tab.click("Dust")
  touch(tab, (690.0, 74.0))
  touch(tab, (350.0, 158.0))
  expect earn_plaque(tab).starts_with("754 millimetres in one unbroken span")
}

test "an end shows at the intake for just as long as a finger is on the bead" {
  tab = open_tab("/")
  tab.finger_down(css("#glass"), 400.0, 200.0)
  tab.finger_move(css("#glass"), 105.0, 10.0)
  expect only_guide(tab) == "400 200 to 100 32"
  tab.finger_move(css("#glass"), 60.0, 10.0)
  expect only_guide(tab) == "400 200 to 60 10"
}

test "a saved plan with an end on the bead opens as it was, and has the same span" {
  tab = open_tab("/")
  guide = `{"start":{"x":100,"y":13},"end":{"x":770,"y":350},"bend_x":0,"bend_y":0}`
  specks = `[{"x":268,"y":97},{"x":602,"y":266}]`
  tab.store(:local, "plans", `{"N1":{"specks":` + specks + `,"guides":[` + guide + `]}}`)
  tab.reload()
  expect only_guide(tab) == "100 13 to 770 350"
  expect earn_plaque(tab).starts_with("778 millimetres in one unbroken span")
}

test "a speck rides with its guide when the diamond is moved a millimetre, and back" {
  tab = open_tab("/")
  drag(tab, (70.0, 110.0), (770.0, 350.0))
  tab.click("Dust")
  touch(tab, (252.0, 172.0))
  tab.click("Move")
  drag(tab, (420.0, 230.0), (420.0, 229.0))

  // That part of the guide rises by 0.77 mm.
  expect tab.attribute(css(".speck"), "transform") == "translate(252 171)"
  drag(tab, (420.0, 229.0), (420.0, 230.0))
  expect tab.attribute(css(".speck"), "transform") == "translate(252 172)"
}
