import test_tabs { BrowserTab, css, open_tab, wait }
import ../helpers { drag, draw_maiden_viaduct, ice, run_to_the_end, stocks, touch, verdict }

with test_tabs

fn time_shown(tab: BrowserTab) -> Text { tab.texts(css(".clock")).join("") }

test "the night runs at a quarter of an hour a second, and can be paused" {
  tab = open_tab("/")
  tab.click("Run the night route")
  expect time_shown(tab) == "00:30"
  wait(4050ms)
  tab.click("Pause")
  wait(5s)
  expect time_shown(tab) == "01:30"
  tab.click("Resume")
  wait(2050ms)
  expect time_shown(tab) == "02:00"
}

test "the same ice grows whether the night is watched on a slow screen or skipped" {
  set_time_limit(120s)
  tab = open_tab("/")
  tab.click("Borrow the Chief's plan")
  tab.click("Run the night route")
  tab.click("Skip to sunrise")
  skipped = ice(tab)

  // The guide's 740 mm take 185 crystals, and its spillway takes 12.
  var stems = ""
  for index, path in skipped {
    if tab.count(css(".ice .stem:nth-child({index + 1})")) == 1 { stems.add(path else "") }
  }

  expect stems.bytes.count(byte => byte == 'M') == 197
  expect stems.contains("L70 110") and stems.contains("L770 350")
  tab.click("Amend the plan")
  tab.set_frame_rate(4)
  tab.click("Run the night route")
  wait(25s)
  expect time_shown(tab) == "06:30" and ice(tab) == skipped
}

test "choosing another commission ends the ride" {
  tab = open_tab("/")
  tab.click("Run the night route")
  wait(1s)
  expect tab.count(css("#glass")) == 0
  tab.click("N9")
  expect tab.count(css("#glass")) == 1 and stocks(tab)[0] == "850 of 850 mm left"
  tab.click("Run the night route")
  expect time_shown(tab) == "00:30"
}

test "with nothing built, the drop falls straight to the sill" {
  tab = open_tab("/")
  run_to_the_end(tab)

  // The run is 760 mm, and she reaches 32.
  expect verdict(tab).starts_with("Spilled: The drop met the sill 728 mm out of her reach.")
  expect (tab.attribute(css(".bead"), "transform") else "").starts_with("translate(100 53")
  expect tab.count(css(".refreshed")) == 0
}

test "a viaduct that's drawn by hand delivers the drop, and not before it arrives" {
  tab = open_tab("/")
  draw_maiden_viaduct(tab)
  tab.set_frame_rate(4)
  tab.click("Run the night route")
  tab.click("Skip to sunrise")
  wait(5s)
  expect verdict(tab) == "" and tab.count(css(".refreshed")) == 0
  wait(3s)
  expect verdict(tab).starts_with("Delivered") and tab.count(css(".refreshed")) == 1
}

test "a level guide strands the drop, and the survey shows where" {
  tab = open_tab("/")
  drag(tab, (40.0, 100.0), (200.0, 100.0))
  tab.click("Dust")
  touch(tab, (80.0, 100.0))
  run_to_the_end(tab)
  expect verdict(tab).starts_with("Stranded")
  tab.click("Amend the plan")
  expect (tab.attribute(css(".as-built .end"), "d") else "").starts_with("M100 93m")
  expect (tab.attribute(css(".as-built .stems"), "d") else "").bytes.count(it => it == 'M') == 40
  tab.click("N9")
  expect tab.count(css(".as-built")) == 0
}

// Where the survey says that the drop ended, such as "M100 93", or "" if there's no survey.
fn surveyed_end(tab: BrowserTab) -> Text {
  if tab.count(css(".as-built")) == 0 { return "" }
  cross = tab.attribute(css(".as-built .end"), "d") else ""
  cross.cut('m').0
}

test "the survey is of the latest run, even if the night was wound back before amending" {
  tab = open_tab("/")
  run_to_the_end(tab)
  tab.click("Amend the plan")
  drag(tab, (40.0, 100.0), (200.0, 100.0))
  tab.click("Dust")
  touch(tab, (80.0, 100.0))
  run_to_the_end(tab)
  tab.type("Time of night", "200")
  tab.click("Amend the plan")
  expect surveyed_end(tab) == "M100 93"
}

type Move = wind_to_sunrise | wind_to_night | change_plan

test "whatever is done, the survey is of the last plan that saw a sunrise" {
  set_time_limit(120s)
  tab = open_tab("/")
  var is_borrowed = false, expected = ""
  for _ in 0..4 {
    match each(Move.all) {
      :wind_to_sunrise => {
        tab.type("Time of night", "360")

        // A blank plan's drop falls straight down, and the Chief's lands by the ladybird.
        expected = if is_borrowed { "M8" } else { "M1" }
      }
      :wind_to_night => tab.type("Time of night", "5")
      :change_plan => {
        if tab.is_visible("Amend the plan") { tab.click("Amend the plan") }
        tab.click(if is_borrowed { "Wipe" } else { "Borrow the Chief's plan" })
        is_borrowed = not is_borrowed
      }
    }
  }

  if tab.is_visible("Amend the plan") { tab.click("Amend the plan") }
  expect surveyed_end(tab).first_bytes(2) == expected
}

test "a second run starts with the bead at the top" {
  tab = open_tab("/")
  tab.click("N55")
  run_to_the_end(tab)
  expect verdict(tab).starts_with("Blotted")
  tab.click("Amend the plan")
  tab.click("Run the night route")
  tab.click("Skip to sunrise")
  expect verdict(tab) == "" and tab.attribute(css(".bead"), "transform") == "translate(470 12)"
}

test "the Chief's plan meets every commission on the page itself" {
  set_time_limit(120s)
  tab = open_tab("/")
  tab.click(each("N1", "N9", "N14", "N22", "N38", "N55", "N99"))
  tab.click("Borrow the Chief's plan")
  run_to_the_end(tab)
  expect verdict(tab).starts_with("Delivered")
}

test "the Chief's plan for the N9 still delivers when it's arched higher" {
  tab = open_tab("/")
  tab.click("N9")
  tab.click("Borrow the Chief's plan")
  drag(tab, (535.0, 130.0), (535.0, 122.0))
  run_to_the_end(tab)
  expect verdict(tab).starts_with("Delivered")
}

// Skips to the sunrise over a guide that begins at a given depth, and falls 1 in 25.
fn run_gentle_viaduct(tab: BrowserTab, top: F64) {
  drag(tab, (70.0, top), (770.0, top + 28.0))
  tab.click("Dust")
  touch(tab, (245.0, top + 7.0))
  touch(tab, (595.0, top + 21.0))
  tab.click("Run the night route")
  tab.click("Skip to sunrise")
}

test "a slow roll is delivered within 20 seconds of sunrise, even on a slow screen" {
  set_time_limit(120s)
  tab = open_tab("/")
  tab.set_frame_rate(each(4, 1))

  // The higher guide is right under the bead, so the drop sets off from a standstill.
  run_gentle_viaduct(tab, each(110.0, 18.0))
  wait(8s)
  expect verdict(tab) == ""
  wait(12s)
  expect verdict(tab).starts_with("Delivered")
}

test "a pause holds the drop and its verdict" {
  tab = open_tab("/")
  tab.set_frame_rate(4)
  run_gentle_viaduct(tab, 110.0)
  wait(5s)
  tab.click("Pause")
  place = tab.attribute(css(".bead"), "transform")
  wait(30s)
  tab.click("Resume")
  expect tab.attribute(css(".bead"), "transform") == place
  wait(2s)
  expect verdict(tab) == ""
  wait(13s)
  expect verdict(tab).starts_with("Delivered")
}

test "the night waits while the tab is hidden, but the drop doesn't" {
  tab = open_tab("/")
  tab.click("Run the night route")
  wait(100ms)
  tab.hide()
  wait(30s)
  tab.show()
  wait(100ms)
  expect time_shown(tab).starts_with("00:3")
  tab.click("Skip to sunrise")
  wait(100ms)
  tab.hide()
  wait(19s)
  tab.show()
  wait(100ms)
  expect verdict(tab).starts_with("Spilled")
}
