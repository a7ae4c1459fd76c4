import test_tabs { BrowserTab, css, open_tab, wait }
import ../helpers { draw_maiden_viaduct, stocks }

with test_tabs

fn time_shown(tab: BrowserTab) -> Text { tab.texts(css(".clock")).join("") }

// Every path of the frost, with its class and its width.
fn ice(tab: BrowserTab) -> List<Text> {
  List.filled_by(tab.count(css(".ice path")), index => {
    path = css(".ice path:nth-child({index + 1})")
    ["class", "stroke-width", "d"].map(name => tab.attribute(path, name) else "").join(" ")
  })
}

test "the night runs at a quarter of an hour a second, and can be paused" {
  tab = open_tab("/")
  tab.click("Run the night route")
  expect time_shown(tab) == "00:30"
  wait(4050ms)
  tab.click("Pause")
  wait(5s)
  expect time_shown(tab) == "01:30"
  tab.click("Resume")
  wait(2050ms)
  expect time_shown(tab) == "02:00"
}

test "the same ice grows whether the night is watched on a slow screen or skipped" {
  tab = open_tab("/")
  draw_maiden_viaduct(tab)
  tab.click("Run the night route")
  tab.click("Skip to sunrise")
  skipped = ice(tab)

  // The guide's 740 mm take 185 crystals, and its spillway takes 12.
  stems = skipped.filter(path => path.starts_with("stem")).join(" ")
  expect stems.bytes.count(byte => byte == 'M') == 197
  expect stems.contains("L70 110") and stems.contains("L770 350")
  tab.click("Amend the plan")
  tab.set_frame_rate(4)
  tab.click("Run the night route")
  wait(25s)
  expect time_shown(tab) == "06:30" and ice(tab) == skipped
}

test "choosing another commission ends the ride" {
  tab = open_tab("/")
  tab.click("Run the night route")
  wait(1s)
  expect tab.count(css("#glass")) == 0
  tab.click("N9")
  expect tab.count(css("#glass")) == 1 and stocks(tab)[0] == "850 of 850 mm left"
  tab.click("Run the night route")
  expect time_shown(tab) == "00:30"
}
