import test_tabs { css, open_tab, wait }
import ../helpers { last_toast, make_short_draft, verdict }

with test_tabs

test "the timetable gives each rider's hours, and draws them to scale" {
  tab = open_tab("/")
  tab.click("N14")
  expect tab.texts(css(".riders li"))
    == ["A student of law sleeps, 02:10–03:20", "Mr Bunce sleeps, 03:40–06:30"]
  whole = tab.bounding_box(css(".timetable"))
  bunce = tab.bounding_box(css(".riders li:last-child"))
  expect (bunce.x - whole.x - whole.width * 190.0 / 360.0).abs() < 1.0
  expect (bunce.width - whole.width * 170.0 / 360.0).abs() < 1.0
  eiderdown_road = tab.bounding_box(css(".stops li:nth-child(2)"))
  expect (eiderdown_road.x - whole.x - whole.width / 4.0).abs() < 1.0
}

test "the slider winds the night either way, and the log and the ice follow it" {
  tab = open_tab("/")
  tab.click("Borrow the Chief's plan")
  tab.type("Time of night", "100")
  newest_ice = tab.attribute(css(".ice path:last-child"), "d")
  expect tab.count(css(".zone.on")) == 0
  tab.type("Time of night", "200")
  expect tab.count(css(".zone.on")) == 1
  expect tab.attribute(css(".ice path:last-child"), "d") != newest_ice
  tab.type("Time of night", "100")
  wait(2s)
  expect tab.texts(css(".clock")) == ["02:10"]
  expect tab.attribute(css(".ice path:last-child"), "d") == newest_ice
  expect tab.texts(css(".log time")) == ["02:05", "01:00", "00:30"]
  expect tab.texts(css(".log span"))[0] == "Infirmary. The doors open, and the frost surges."
}

test "winding back from the end puts the bead back, and the night can be resumed" {
  tab = open_tab("/")
  tab.set_frame_rate(4)
  tab.type("Time of night", "360")
  wait(10s)
  expect tab.is_visible("Spilled")
  tab.type("Time of night", "350")
  expect not tab.is_visible("Spilled")
  expect tab.attribute(css(".bead"), "transform") == "translate(100 12)"
  tab.click("Resume")
  wait(10s)
  expect tab.is_visible("Spilled")
}

test "passengers show while they're aboard, and the caption names the stop" {
  tab = open_tab("/")
  tab.click("N22")
  for (minute, aboard) in [(24, 0), (25, 1), (229, 2), (230, 1)] {
    tab.type("Time of night", "{minute}")
    expect tab.count(css(".reflection.present")) == aboard
  }

  expect tab.texts(css(".caption")) == ["Doors open · The Bandstand"]
}

test "a figure that's left for the slider is taken or refused before the night runs" {
  set_time_limit(120s)
  (typed, ladybird, finding) =
    each(("900", "900", "Spilled: The drop met the sill 333 mm out"), ("929", "520", "Delivered"))
  tab = open_tab("/")
  tab.set_frame_rate(4)
  make_short_draft(tab)
  tab.click("The journey")
  tab.type("Ladybird", typed)
  slider = tab.bounding_box("Time of night")
  (far_end, middle) = (slider.width - 2.0, slider.height / 2.0)
  if each("mouse", "finger") == "mouse" {
    tab.point_at("Time of night", far_end, middle)
    tab.pointer_down()
    tab.pointer_up()
  } else {
    tab.finger_down("Time of night", 8.0, middle)
    tab.finger_move("Time of night", far_end, middle)
    tab.finger_up()
  }

  expect last_toast(tab).contains("32 to 928") == (typed == "929")
  wait(15s)
  expect verdict(tab).starts_with(finding)
  tab.reload()
  tab.click("The journey")
  expect tab.value("Ladybird") == ladybird
}
