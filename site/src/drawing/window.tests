import test_tabs { BrowserTab, css, open_tab }
import ../helpers { drag, enter, touch }

with test_tabs

test "the ladybird and the old marks are drawn where the journey has them" {
  tab = open_tab("/")
  tab.click("N38")
  expect tab.attribute(css("g:has(> .ladybird)"), "transform") == "translate(740 540) scale(1 1)"
  dome = tab.attribute(css(".graffiti path"), "d") else ""
  expect dome.starts_with("M560 535L") and dome.contains("L740 350L") and dome.ends_with("L920 535")
}

test "a speck on Kev's scratch would seed it, so it isn't called a decoy" {
  tab = open_tab("/")
  tab.click("N38")
  tab.click("Dust")
  touch(tab, (740.0, 360.0))
  expect not tab.is_visible("Decoy")
  touch(tab, (740.0, 335.0))
  expect tab.is_visible("Decoy")

  // One speck of the three is left.
  gauge = tab.bounding_box(css(".stock + .stock .gauge"))
  filled = tab.bounding_box(css(".stock + .stock .gauge div"))
  expect 0.31 < filled.width / gauge.width < 0.34
}

test "the spillway that's drawn is the one that grows, on a guide that was drawn from the right" {
  tab = open_tab("/")
  drag(tab, (401.0, 200.0), (275.0, 227.0))
  drag(tab, (338.0, 213.0), (338.0, 206.0))
  tab.click("Dust")
  touch(tab, (338.0, 206.0))
  dotted = tab.attribute(css(".spillway"), "d") else ""
  tab.type("Time of night", "360")
  tab.click("Amend the plan")
  stems = tab.attribute(css(".as-built .stems"), "d") else ""

  // The guide's 130 mm take 32 crystals, and a spillway takes one for each of its points.
  expect stems.bytes.count(it => it == 'M') == 32 + dotted.bytes.count(it => it is 'M' | 'L')
}

test "the mist that's drawn clears where the heater has dried the glass" {
  tab = open_tab("/")
  tab.click("N9")
  faintest = css(".misted path:first-child")
  expect (tab.attribute(faintest, "d") else "").ends_with("M0 532H960")
  tab.type("Time of night", "300")

  // Along the bottom row, the heater reaches from 112 to 688 mm.
  expect (tab.attribute(faintest, "d") else "").ends_with("M0 532H105M690 532H960")
}

test "the bead's label is clear of the bead, on a phone and on a desk" {
  tab = open_tab("/")
  (width, height) = each((360, 740), (1366, 768))
  tab.resize(width, height)
  for route in ["N1", "N9", "N55"] {
    tab.click(route)
    expect not tab.bounding_box(css(".bead-label")).overlaps(tab.bounding_box(css(".water")))
  }
}

test "wherever a draft puts things, their labels are clear of each other and on a phone's screen" {
  set_time_limit(120s)
  tab = open_tab("/")
  tab.resize(360, 740)
  tab.click("Make my own")
  enter(tab, "Breather 1: Name", "W".repeat(24))
  enter(tab, "Breather 1: From", "03:20")
  enter(tab, "Breather 1: Until", "03:30")
  for (bead, ladybird) in [(20, 32), (40, 32), (480, 480), (920, 928), (940, 520)] {
    for (field, x) in [("Bead", bead), ("Ladybird", ladybird), ("Breather 1: Across", bead)] {
      enter(tab, field, "{x}")
    }

    expect not tab.bounding_box(css(".bead-label")).overlaps(tab.bounding_box(css(".water")))
    expect not tab.bounding_box(css(".caption")).overlaps(tab.bounding_box(css(".goal-label")))
    sheet = tab.bounding_box(css("#glass"))
    expect tab.bounding_boxes(css(".dimensions text, .zone text, .riders li > span")).all(it => {
      it.x >= sheet.x - 1.0 and it.x + it.width <= sheet.x + sheet.width + 1.0
    })
  }
}

fn are_names_clear_of_arrows(tab: BrowserTab) -> Bool {
  arrows = tab.bounding_boxes(css(".grips path"))
  tab.bounding_boxes(css(".zone text")).all(name => not arrows.any(it => it.overlaps(name)))
}

test "a ring's arrows don't cover its name, however near the sill it is" {
  set_time_limit(120s)
  tab = open_tab("/")
  (width, height) = each((360, 740), (1366, 768))
  tab.resize(width, height)
  tab.click("N99")
  tab.click("Make my own")
  expect are_names_clear_of_arrows(tab)
  for down in [490, 491, 500, 540] {
    enter(tab, "Heater 3: Down", "{down}")
    expect are_names_clear_of_arrows(tab)
  }

  // Where there are no arrows, the name stays by the sill.
  tab.click("N99")
  expect tab.attribute(css(".zone.effect-heater text"), "y") == "526"
}
