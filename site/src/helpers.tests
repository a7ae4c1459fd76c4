// The steps on the page that tests share. Their shared commissions and plans are in fixtures.tests.
import json
import test_tabs { BrowserTab, css, wait }
import ./rules/charter { Charter }
import ./rules/link
import ./rules/register { Entry }

// These take millimetres on the pane.
pub fn drag(tab: BrowserTab, from: (F64, F64), to: (F64, F64)) {
  tab.point_at(css("#glass"), from.0, from.1)
  tab.pointer_down()
  tab.point_at(css("#glass"), to.0, to.1)
  tab.pointer_up()
}

pub fn touch(tab: BrowserTab, at: (F64, F64)) { drag(tab, at, at) }

pub fn stocks(tab: BrowserTab) -> List<Text> { tab.texts(css(".stock b")) }

// Scratches 740 mm and places two specks, which meets the first commission.
pub fn draw_maiden_viaduct(tab: BrowserTab) {
  tab.click("Scratch")
  drag(tab, (70.0, 110.0), (770.0, 350.0))
  tab.click("Dust")
  touch(tab, (245.0, 170.0))
  touch(tab, (595.0, 290.0))
}

pub fn run_to_the_end(tab: BrowserTab) {
  tab.set_frame_rate(4)
  tab.click("Run the night route")
  tab.click("Skip to sunrise")
  wait(15s)
}

// The ends of the only guide on the glass, as in "70 110 to 770 350".
pub fn only_guide(tab: BrowserTab) -> Text {
  expect tab.count(css(".guide")) == 1
  path = tab.attribute(css(".guide"), "d") else panic("a guide has a path")
  points = path[1..].split('L').list()
  "{points[0]} to {points[points.size - 1]}"
}

// Adds 30 mm of guide. It uses the keyboard, which needs no Chromium.
pub fn scratch_on(tab: BrowserTab) {
  tab.focus(css("#glass"))
  for key in ["enter", "down", "down", "down", "enter"] { tab.press(key) }
}

pub fn verdict(tab: BrowserTab) -> Text { tab.texts(css(".verdict > *")).join(": ") }

pub fn routes(tab: BrowserTab) -> Text { tab.texts(css(".masthead [role=tab]")).join(" ") }

pub fn enter(tab: BrowserTab, field: Str, text: Str) {
  tab.type(field, text)
  tab.press("enter")
}

// The newest is at the top.
pub fn last_toast(tab: BrowserTab) -> Text { tab.texts(css(".toast")).first() else "" }

// Draws up `fixtures.short_way` by hand, in a browser that has no draft yet.
pub fn make_short_draft(tab: BrowserTab) {
  tab.click("N1")
  tab.click("Make my own")
  enter(tab, "Title", "The Short Way")
  enter(tab, "Ladybird", "520")
  tab.click("My plan")
  tab.click("Scratch")
  drag(tab, (70.0, 110.0), (430.0, 230.0))
  tab.click("Dust")
  touch(tab, (250.0, 170.0))
}

// Adds the scratch and the grime that Kev has in `fixtures.kevs_way` to the draft.
pub fn draw_for_kev(tab: BrowserTab) {
  tab.click("Kev's marks")
  tab.click("Scratch")
  drag(tab, (700.0, 380.0), (420.0, 480.0))
  tab.click("Dust")
  touch(tab, (700.0, 380.0))
}

// Runs the open commission, which has to be Delivered, and leaves its plaque on show.
pub fn unveil(tab: BrowserTab) {
  run_to_the_end(tab)
  expect tab.texts(css(".verdict h3")) == ["Delivered"]
  tab.click("Unveil the plaque")
}

// Gives the spans and the citation on the open commission's plaque, and puts that away again.
pub fn earn_plaque(tab: BrowserTab) -> Text {
  unveil(tab)
  words = tab.texts(css(".figure, .spans, .honour")).join(" ")
  tab.click("Admire the Works")
  words
}

// Puts commissions in the register as P1, P2 and so on, as an edit by hand would.
pub fn file_by_hand(tab: BrowserTab, charters: [Charter]) {
  var filed = Map<Text, Entry>()
  for i, charter in charters { filed["P{i + 1}"] = Entry { charter } }

  tab.store(:local, "issued", json.encode(filed))
}

pub fn strike_off(tab: BrowserTab, number: Str) {
  tab.click(number)
  tab.click("Withdraw")
  tab.click("Withdraw it")
}

pub fn ice(tab: BrowserTab) -> List<Text?> {
  List.filled_by(tab.count(css(".ice path")), index => {
    tab.attribute(css(".ice path:nth-child({index + 1})"), "d")
  })
}

pub fn link_to(sent: Charter) -> Text { "/#{link.fragment_for(sent)}" }

// Checks that the link on show is the one on the clipboard, and gives it without its site.
pub fn copied_link(tab: BrowserTab) -> Text {
  address = tab.copied() else panic("the link was copied")
  expect address.starts_with("http") and address.contains("/#") and tab.value("The link") == address
  "/#{address.cut('#').1 else panic("a link has a fragment")}"
}

pub fn all_saved(tab: BrowserTab) -> List<(Text, Text?)> {
  tab.stored_keys(:local).map(key => (key, tab.stored(:local, key)))
    + [("route", tab.stored(:session, "route"))]
}
