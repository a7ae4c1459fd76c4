import test_tabs { BoundingBox, BrowserTab, css, open_tab, wait }
import ../helpers { drag, enter, last_toast, make_short_draft, only_guide, scratch_on, stocks }

with test_tabs

fn open_draft() -> BrowserTab {
  tab = open_tab("/")
  tab.click("Make my own")
  tab
}

fn attributes(tab: BrowserTab, selector: Str, names: [Str]) -> Text {
  names.map(name => tab.attribute(css(selector), name) else "").join(" ")
}

test "each figure that's typed shows on the drawing, and lasts through a reload" {
  tab = open_draft()
  tab.click("Add a sleeper")
  tab.click("Add a notice")
  for (field, text) in [
    ("Title", "The Long Way"), ("Bead", "940"), ("Ladybird", "32"), ("Mist", "1,200"),
    ("Scratch, mm", "1500"), ("Specks", "6"), ("Sleeper 2: Name", "Aunt Maud"),
    ("Sleeper 2: Across", "340"), ("Sleeper 2: Down", "200"), ("Sleeper 2: Radius", "50"),
    ("Sleeper 2: From", "03:00"), ("Sleeper 2: Until", "400"), ("Notice 1: Left", "460"),
    ("Notice 1: Top", "400"), ("Notice 1: Width", "130"), ("Notice 1: Height", "40"),
  ] {
    enter(tab, field, text)
  }

  tab.click("Remove Breather 1")
  tab.reload()
  expect tab.texts(css("h2")) == ["The Long Way"] and tab.is_visible("Total run 908 mm")
  expect attributes(tab, ".bead", ["transform"]) == "translate(940 12)"
  expect stocks(tab) == ["1500 of 1500 mm left", "6 of 6 specks left"]
  expect attributes(tab, ".zone circle", ["cx", "cy", "r"]) == "340 200 50"
  expect tab.texts(css(".riders li")) == ["Aunt Maud sleeps, 03:00–04:00"]
  expect attributes(tab, ".notice", ["transform"]) == "translate(460 400)"
  expect attributes(tab, ".notice rect:first-child", ["width", "height"]) == "130 40"
  tab.click("The journey")
  expect tab.value("Mist") == "1200"
  tab.click("Remove Notice 1")
  expect tab.count(css(".notice")) == 0
}

test "a figure outside its limits is refused with the limit, and is no step to undo" {
  tab = open_draft()
  for (field, text, limit) in [
    ("Title", "", "1 to 40"),
    ("Bead", "19", "20 to 940"),
    ("Ladybird", "far", "32 to 928"),
    ("Mist", "1201", "200 to 1,200"),
    ("Specks", "0", "1 to 6"),
    ("Scratch, mm", "99999999999999999999", "100 to 1,500"),
    ("Breather 1: Name", " ", "1 to 24"),
    ("Breather 1: Down", "541", "0 to 540"),
    ("Breather 1: Radius", "301", "40 to 300"),
    ("Breather 1: From", "04:25", "before its end"),
    ("Breather 1: Until", "06:31", "to 06:30"),
    ("Breather 1: Until", "dawn", "to 06:30"),
  ] {
    before = tab.value(field)
    enter(tab, field, text)
    expect last_toast(tab).contains(limit) and tab.value(field) == before
    wait(6s)
  }

  expect tab.is_disabled("Undo")
  for _ in 0..4 { tab.click("Add a notice") }
  expect tab.count(css(".notice")) == 3 and last_toast(tab).contains("three notices")
}

test "a new heater and a new notice have their places, and only a time can be typed as one" {
  tab = open_draft()
  tab.click("Add a heater")
  tab.click("Add a notice")
  expect ["Name", "Across", "Down", "Radius", "From", "Until"]
      .map(field => tab.value("Heater 2: {field}"))
      .join(" ")
    == "The heater 300 400 80 00:30 06:30"
  expect ["Left", "Top", "Width", "Height"].map(field => tab.value("Notice 1: {field}")).join(" ")
    == "600 60 120 50"
  expect tab.texts(css(".notice text")) == ["KEEP", "DRY"]
  expect tab.is_visible("Aboard · 2 of 5") and tab.is_visible("Notices · 1 of 3")
  enter(tab, "Heater 2: From", "3.00")
  enter(tab, "Heater 2: Radius", "3.00")
  expect last_toast(tab).contains("A radius must be 40 to 300 mm.")
  enter(tab, "Heater 2: Until", "430")
  expect tab.texts(css(".riders li")).last() == "The heater is on, 03:00–04:30"
}

test "commas in a figure are ignored" {
  tab = open_draft()
  enter(tab, "Mist", "62,5")
  expect tab.value("Mist") == "625"
}

test "the allowance can't go below the plan, and Undo passes over what was refused" {
  set_time_limit(120s)
  tab = open_tab("/")
  make_short_draft(tab)
  tab.click("The journey")
  for kind in ["breather", "sleeper", "heater", "heater"] { tab.click("Add a {kind}") }

  enter(tab, "Scratch, mm", "378")
  expect last_toast(tab).contains("below the 379 mm") and tab.value("Scratch, mm") == "1000"
  enter(tab, "Scratch, mm", "379")
  expect tab.value("Scratch, mm") == "379"
  enter(tab, "Breather 1: Radius", "301")
  enter(tab, "Title", "")
  wait(6s)
  tab.click("Add a sleeper")
  expect last_toast(tab).contains("five") and tab.count(css(".zone")) == 5
  tab.click("Undo")
  expect tab.value("Scratch, mm") == "1000" and only_guide(tab) == "70 110 to 430 230"
  expect tab.attribute(css(".speck"), "transform") == "translate(250 170)"
}

test "Undo and Redo go through changes to the draft and its plan in the order they were made" {
  tab = open_draft()
  tab.click("My plan")
  scratch_on(tab)
  tab.click("The journey")
  enter(tab, "Bead", "300")
  tab.click("My plan")
  scratch_on(tab)
  for (button, guides, run) in [
    ("Undo", 1, 560), ("Undo", 1, 760), ("Undo", 0, 760), ("Redo", 1, 760), ("Redo", 1, 560),
    ("Redo", 2, 560),
  ] {
    tab.click(button)
    expect tab.count(css(".guide")) == guides and tab.is_visible("Total run {run} mm")
  }
}

test "Restore waits while the kept plan exceeds the allowance, and the plan isn't lost" {
  tab = open_draft()
  tab.click("My plan")
  for _ in 0..4 { scratch_on(tab) }

  tab.click("Wipe")
  for allowance in [119, 120] {
    tab.click("The journey")
    enter(tab, "Scratch, mm", "{allowance}")
    tab.reload()
    expect tab.is_disabled("Restore my plan") == (allowance == 119)
  }

  tab.click("Restore my plan")
  expect stocks(tab)[0] == "0 of 120 mm left"
}

test "a tab can't lower the allowance under a plan that another has only just drawn" {
  (first, second) = (open_draft(), open_tab("/"))
  second.click("Draft")
  second.click("The journey")
  first.click("My plan")
  for _ in 0..4 { scratch_on(first) }

  enter(second, "Scratch, mm", "100")
  wait(1s)
  expect stocks(first)[0] == "880 of 1000 mm left" and second.value("Scratch, mm") == "1000"
}

test "the bead, the ladybird, a ring and a notice can be dragged, and my marks stay put" {
  set_time_limit(120s)
  tab = open_tab("/")
  make_short_draft(tab)
  tab.click("The journey")
  tab.click("Add a notice")
  drag(tab, (100.0, 12.0), (0.0, 200.0))
  drag(tab, (520.0, 528.0), (300.0, 400.0))
  drag(tab, (400.0, 145.0), (250.0, 65.0))
  drag(tab, (610.0, 70.0), (900.0, 170.0))
  expect [
    "Bead", "Ladybird", "Breather 1: Across", "Breather 1: Down", "Notice 1: Left", "Notice 1: Top",
  ]
      .map(field => tab.value(field))
      .join(" ")
    == "20 300 250 170 840 160"
  expect only_guide(tab) == "70 110 to 430 230"
  expect tab.attribute(css(".speck"), "transform") == "translate(250 170)"
  tab.click("Undo")
  expect tab.value("Notice 1: Left") == "600" and tab.value("Breather 1: Across") == "250"
}

test "the keyboard drags too, whichever instrument was last in hand, and Escape lets go" {
  tab = open_draft()
  tab.focus(css("#glass"))
  tab.press("d")
  expect tab.is_visible("Wipe")
  tab.click("The journey")
  tab.focus(css("#glass"))
  for _ in 0..9 { tab.press("up") }

  for key in ["enter", "right", "shift+right"] { tab.press(key) }

  expect tab.value("Bead") == "111" and tab.is_visible("Total run 749 mm")
  (key, bead) = each(("enter", "111"), ("escape", "100"))
  tab.press(key)
  tab.reload()
  expect attributes(tab, ".bead", ["transform"]) == "translate({bead} 12)"
}

// Starts again from a saved draft, and types 900 for the Ladybird without leaving the field.
fn start_typing(tab: BrowserTab, draft: Str) {
  tab.store(:local, "draft", draft)
  tab.store(:session, "route", `"Draft"`)
  tab.reload()
  tab.click("The journey")
  tab.type("Ladybird", "900")
}

type Press = click | tap | swipe

fn press_on(tab: BrowserTab, control: BoundingBox, way: Press) {
  (x, y) = (control.x + control.width / 2.0, control.y + control.height / 2.0)
  if way == :click {
    tab.point_at(css("html"), x, y)
    tab.pointer_down()
    tab.pointer_up()
  } else {
    tab.finger_down(css("html"), x, y)
    if way == :swipe { tab.finger_move(css("html"), x + 40.0, y) }
    tab.finger_up()
  }
}

fn all_told(tab: BrowserTab) -> (Text?, List<Text>) {
  (tab.stored(:local, "draft"), tab.texts(css("h2, .toast, .dimensions text, .zone, .clock")))
}

// The controls are found on the page, so one that's added later is tried too.
test "leaving a field for any control, by mouse or finger, is like pressing Enter first" {
  set_time_limit(240s)
  way = each(Press.click, Press.tap, Press.swipe)
  tab = open_draft()
  tab.resize(1400, 1200)
  tab.set_frame_rate(1)
  draft = tab.stored(:local, "draft") else panic("the draft was saved")
  controls = tab.bounding_boxes(css("button, input, a, [tabindex='0']"))
  expect controls.size > 30
  var careless = List<Int>()
  for index, control in controls {
    start_typing(tab, draft)
    before = all_told(tab)
    press_on(tab, control, way)

    // A press that does nothing, such as a swipe over a button, needn't leave the field.
    told = all_told(tab)
    if told == before and tab.is_focused("Ladybird") and tab.value("Ladybird") == "900" { continue }
    start_typing(tab, draft)
    tab.press("enter")
    press_on(tab, control, way)
    if told != all_told(tab) { careless.push(index) }
  }

  expect careless.is_empty()
}

test "leaving a field by keyboard takes the figure" {
  tab = open_draft()
  tab.type("Ladybird", "900")
  match each("tab", "shift+tab", "Time of night") {
    "Time of night" => tab.press_in("Time of night", "right")
    key => tab.press(key)
  }

  expect tab.is_visible("Total run 800 mm")
}
