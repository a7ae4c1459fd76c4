// What's in players' browsers has to go on opening, and the page has to go on saving it this way.
import test_tabs { css, open_tab, wait }
import ./helpers { drag, last_toast, make_short_draft, run_to_the_end, touch }

with test_tabs

fn guide(x1: Int, y1: Int, x2: Int, y2: Int) -> Text {
  `{"start":` + spot(x1, y1) + `,"end":` + spot(x2, y2) + `,"bend_x":0,"bend_y":0}`
}

fn spot(x: Int, y: Int) -> Text { `{"x":` + "{x}" + `,"y":` + "{y}}" }

fn plan(specks: Str, guides: Str) -> Text {
  `{"specks":[` + specks + `],"guides":[` + guides + "]}"
}

const blank = plan("", "")
const plan_734 = plan("", guide(80, 100, 770, 350))
const plan_740 = plan("{spot(245, 170)},{spot(595, 290)}", guide(70, 110, 770, 350))
const plan_379 = plan(spot(250, 170), guide(70, 110, 430, 230))
const plan_364 = plan(spot(250, 170), guide(85, 115, 430, 230))

const terms = `{"title":"The Short Way","line":"N1","bead_x":100,"ladybird_x":520,"mist":1000,`
  + `"specks":3,"scratch":1000,"passengers":[{"name":"Sister Okafor","effect":"breath","x":400,`
  + `"y":250,"radius":105,"start":105,"end":235}],"notices":[],"graffiti":`
  + blank
  + "}"

const charter = `{"terms":` + terms + `,"chiefs_plan":` + plan_379 + "}"

// It's written out by hand, so that a change to the saved types can't change it too.
const saved: List<(Text, Text)> = [
  (
    "draft",
    `{"terms":` + terms + `,"plans":{"Draft":` + plan_379 + `},"witnessed":[` + charter + "]}",
  ),
  (
    "issued",
    `{"P1":{"charter":`
      + charter
      + `,"plans":{"P1":`
      + blank
      + `,"P1 kept":`
      + plan_364
      + `},"plaque":{"spans":[401],"scratched":364,"specks":1,"honour":"frugal","plan":`
      + plan_364
      + "}}}",
  ),
  ("plans", `{"N1":` + plan_740 + `,"N1 kept":` + plan_734 + "}"),
  (
    "works",
    `{"N1":{"spans":[760],"scratched":740,"specks":2,"honour":"borrowed","plan":` + plan_740 + "}}",
  ),
]

test "plans, plaques, the draft and an issued commission are saved in just this form" {
  set_time_limit(120s)
  tab = open_tab("/")
  drag(tab, (80.0, 100.0), (770.0, 350.0))
  tab.click("Borrow the Chief's plan")
  run_to_the_end(tab)
  make_short_draft(tab)
  run_to_the_end(tab)
  tab.click("Issue")
  tab.click("Scratch")
  drag(tab, (85.0, 115.0), (430.0, 230.0))
  tab.click("Dust")
  touch(tab, (250.0, 170.0))
  run_to_the_end(tab)
  tab.click("Amend the plan")
  tab.click("Wipe")
  wait(1s)
  expect tab.stored_keys(:local).size == saved.size and tab.stored(:session, "route") == `"P1"`
  for (key, text) in saved { expect tab.stored(:local, key) == text }
}

test "all that was saved in this form opens" {
  set_time_limit(120s)
  tab = open_tab("/")
  for (key, text) in saved { tab.store(:local, key, text) }

  tab.reload()
  tab.click("Plaques")
  expect tab.is_visible("2 of 8 Great Works")
  expect tab.texts(css(".cost")) == [
    "At a cost to the Nation of 740 mm of scratch and 2 specks of dust.",
    "At a cost to the Nation of 364 mm of scratch and 1 speck of dust.",
  ]

  tab.click("Close")
  for (route, on_glass, kept) in [("P1", "", "364 mm"), ("N1", "740 mm", "734 mm")] {
    tab.click(route)
    expect tab.texts(css(".length")).join(" ") == on_glass
    tab.click("Restore my plan")
    expect tab.texts(css(".length")).join(" ") == kept
  }

  tab.click("Draft")
  tab.click("Issue")
  expect last_toast(tab).contains("You have this very commission already, as P1.")
}
