import json
import test_tabs { BrowserTab, css, open_tab }
import ../fixtures { changed, kevs_way, seven, short_way }
import ../helpers {
  all_saved, copied_link, drag, file_by_hand, ice, link_to, strike_off, draw_for_kev, earn_plaque,
  enter, last_toast, make_short_draft, only_guide, routes, run_to_the_end, stocks, touch, verdict,
}
import ../rules/geometry { Spot }
import ../rules/plan { Plan }
import ../rules/terms
import ../rules/commissions

with test_tabs

// Runs the draft, and goes back to the drawing board.
fn try_out(tab: BrowserTab) -> Text {
  run_to_the_end(tab)
  finding = verdict(tab)
  tab.click("Amend the plan")
  finding
}

fn expect_not_issued(tab: BrowserTab, reason: Str) {
  before = routes(tab)
  tab.click("Issue")
  expect last_toast(tab).contains(reason) and routes(tab) == before
}

test "the Short Draft is issued once it has been run, and N1 is left as it was" {
  set_time_limit(120s)
  tab = open_tab("/")
  tab.click("Borrow the Chief's plan")
  _ = earn_plaque(tab)
  tab.click("Amend the plan")
  maiden = ["plans", "works"].map(key => tab.stored(:local, key))
  make_short_draft(tab)
  tab.reload()
  expect tab.texts(css("h2")) == ["The Short Way"] and tab.is_visible("Total run 420 mm")
  expect stocks(tab) == ["621 of 1000 mm left", "2 of 3 specks left"]
  expect_not_issued(tab, "must be run first")
  run_to_the_end(tab)
  expect verdict(tab).starts_with("Delivered") and not tab.is_visible("Unveil the plaque")
  tab.click("Issue")
  expect routes(tab) == "{seven} P1 Draft" and tab.is_visible("P1 to Corporation Baths")
  expect stocks(tab) == ["1000 of 1000 mm left", "3 of 3 specks left"]
  tab.click("Borrow the Chief's plan")
  expect earn_plaque(tab).starts_with("400 millimetres in one unbroken span")
  tab.click("Plaques")
  expect tab.is_visible("2 of 8 Great Works")
  tab.click("Close")
  tab.click("Draft")
  expect only_guide(tab) == "70 110 to 430 230"
  tab.click("N1")
  expect tab.is_visible("Total run 760 mm") and only_guide(tab) == "70 110 to 770 350"
  expect ["plans", "works"].map(key => tab.stored(:local, key)) == maiden
}

test "Issue goes by the draft as it now stands" {
  set_time_limit(120s)
  tab = open_tab("/")
  make_short_draft(tab)
  expect try_out(tab).starts_with("Delivered")
  tab.click("The journey")
  tab.click("Add a sleeper")
  for (field, text) in [
    ("Across", "340"), ("Down", "200"), ("Radius", "50"), ("From", "03:00"), ("Until", "06:30"),
  ] {
    enter(tab, "Sleeper 2: {field}", text)
  }

  expect_not_issued(tab, "must be run first")
  expect try_out(tab).starts_with("Spilled: The drop met the sill 124 mm out")
  expect_not_issued(tab, "Delivered on the draft as it now stands")
  enter(tab, "Sleeper 2: Until", "04:00")
  expect try_out(tab).starts_with("Delivered")
  tab.click("Issue")
  expect routes(tab) == "{seven} P1 Draft"
  tab.click("Draft")
  tab.click("Add a notice")
  for (field, text) in [("Left", "460"), ("Top", "400"), ("Width", "120"), ("Height", "40")] {
    enter(tab, "Notice 1: {field}", text)
  }

  expect try_out(tab).starts_with("Blotted")
  tab.click("P1")
  expect tab.count(css(".notice")) == 0 and tab.count(css(".zone")) == 2
}

test "a run counts only once its verdict has shown, and then through an Undo and a reload" {
  set_time_limit(120s)
  tab = open_tab("/")
  make_short_draft(tab)
  tab.type("Time of night", "360")
  tab.click("Amend the plan")
  expect_not_issued(tab, "must be run first")
  _ = try_out(tab)
  touch(tab, (800.0, 100.0))
  expect_not_issued(tab, "must be run first")
  tab.click("Undo")
  tab.reload()
  tab.click("Issue")
  tab.click("Draft")
  tab.click("Issue")
  expect routes(tab) == "{seven} P1 Draft" and last_toast(tab).contains("already, as P1")
}

test "a commission is issued with Kev's marks, and the decoy that beats them" {
  set_time_limit(120s)
  tab = open_tab("/")
  make_short_draft(tab)
  draw_for_kev(tab)
  tab.click("My plan")
  touch(tab, (520.0, 470.0))
  run_to_the_end(tab)
  tab.click("Issue")
  expect tab.count(css(".graffiti path")) == 1 and tab.count(css(".speck")) == 0
  tab.click("Borrow the Chief's plan")
  expect earn_plaque(tab).starts_with("400 millimetres in one unbroken span")
}

test "a draft isn't issued where a blank plan would do" {
  set_time_limit(120s)
  tab = open_tab("/")
  tab.click("Make my own")
  enter(tab, "Ladybird", "132")
  tab.click("My plan")
  tab.click("Dust")
  touch(tab, (600.0, 400.0))
  expect try_out(tab).starts_with("Delivered")
  expect_not_issued(tab, "A blank plan would do")
  tab.click("The journey")
  enter(tab, "Ladybird", "133")
  expect try_out(tab).starts_with("Spilled: The drop met the sill 1 mm out")
}

fn share(tab: BrowserTab) -> Text {
  tab.click("Copy link")
  copied_link(tab)
}

test "a friend opens my link, beats my plan, and has the commission just once" {
  set_time_limit(120s)
  mine = open_tab("/")
  make_short_draft(mine)
  run_to_the_end(mine)
  mine.click("Issue")
  first_link = share(mine)

  tab = open_tab(first_link, browser: "friend")
  expect routes(tab) == "{seven} P1" and tab.texts(css("h2")) == ["The Short Way"]
  expect stocks(tab) == ["1000 of 1000 mm left", "3 of 3 specks left"]
  drag(tab, (85.0, 115.0), (430.0, 230.0))
  tab.click("Dust")
  touch(tab, (250.0, 170.0))
  plaque = earn_plaque(tab)
  expect plaque.starts_with("401 millimetres in one unbroken span")
  expect plaque.contains("For saving 15 mm") and plaque.contains("Knight")

  tab.click("N9")
  tab.visit(first_link)
  expect routes(tab) == "{seven} P1" and only_guide(tab) == "85 115 to 430 230"
  expect tab.count(css(".finished")) == 1
  tab.click("Wipe")
  expect tab.is_visible("Restore my plan")

  tab.visit(link_to(kevs_way))
  expect routes(tab) == "{seven} P1 P2" and tab.is_visible("P2 to Corporation Baths")
  tab.click("Borrow the Chief's plan")
  tab.visit(first_link)
  strike_off(tab, "P1")
  if each(true, false) { tab.reload() }
  expect routes(tab) == "{seven} P2"
  tab.click("P2")
  expect tab.count(css(".speck")) == 2 and tab.count(css(".graffiti path")) == 1

  tab.visit(first_link)
  expect routes(tab) == "{seven} P1 P2" and tab.is_visible("P1 to Corporation Baths")
  expect tab.count(css(".guide, .speck, .finished")) == 0
  expect not tab.is_visible("Restore my plan") and tab.is_disabled("Undo")
}

test "a forged link is refused with its reason, and nothing saved changes" {
  honest = link_to(short_way)
  idle = Charter { terms: terms.Terms { ..short_way.terms, ladybird_x: 100 }, chiefs_plan: Plan {} }
  (forged, charge, reason) = each(
    (
      link_to(changed(short_way, it => it.terms.ladybird_x = 860)),
      "couldn't have been issued",
      "doesn't deliver",
    ),
    (link_to(idle), "couldn't have been issued", "A blank plan would do"),
    (
      link_to(changed(short_way, it => it.terms.scratch = 378)),
      "couldn't have been issued",
      "exceeds the allowance",
    ),
    (
      link_to(changed(short_way, it => it.terms.passengers[0].radius = 301)),
      "breaks a limit",
      "40 to 300",
    ),
    (Text(honest[..honest.size / 2]), "unreadable", "cut short"),
  )
  tab = open_tab(link_to(kevs_way))
  tab.click("Borrow the Chief's plan")
  tab.click("N9")
  tab.click("Borrow the Chief's plan")
  before = all_saved(tab)
  tab.visit(forged)
  expect last_toast(tab).contains(charge) and last_toast(tab).contains(reason)
  expect all_saved(tab) == before and tab.address() == "/"
  expect tab.texts(css("h2")) == ["The Furnace Crossing"]
}

test "a title arrives just as it was typed" {
  set_time_limit(120s)
  title = "Zoë & <b>50%</b> #1?"
  mine = open_tab("/")
  make_short_draft(mine)
  mine.click("The journey")
  enter(mine, "Title", title)
  run_to_the_end(mine)
  mine.click("Issue")
  tab = open_tab(share(mine), browser: "friend")
  expect tab.texts(css("h2")) == [title] and tab.count(css("h2 b")) == 0
}

test "a twenty-first commission is refused, but a link to one of the twenty still opens" {
  twenty = List.filled_by(20, i => changed(short_way, it => it.terms.title = "Work {i + 1}"))
  tab = open_tab("/")
  file_by_hand(tab, twenty)
  before = all_saved(tab)
  tab.visit(link_to(short_way))
  expect last_toast(tab).contains("twenty") and all_saved(tab) == before
  tab.visit(link_to(twenty[19]))
  expect tab.texts(css("h2")) == ["Work 20"]
}

// Runs the route, and gives the ice and the drop's path.
fn night_seen(tab: BrowserTab) -> (List<Text?>, Text?) {
  run_to_the_end(tab)
  expect verdict(tab).starts_with("Delivered")
  (ice(tab), tab.attribute(css(".trail"), "d"))
}

test "an unchanged copy of each of the seven has its ice and path, as a draft, issued and sent" {
  set_time_limit(120s)
  original = commissions.all[each(0..7)]
  tab = open_tab("/")
  tab.click(original.route)
  tab.click("Borrow the Chief's plan")
  expected = night_seen(tab)
  tab.click("Make my own")
  var mine = json.decode<draft.Draft>(tab.stored(:local, "draft") else "")
  mine.plans.put(mine.commission(), original.chiefs_plan, :draw)
  tab.store(:local, "draft", json.encode(mine))
  expect night_seen(tab) == expected
  tab.click("Issue")
  for player in [tab, open_tab(share(tab), browser: "friend")] {
    player.click("Borrow the Chief's plan")
    expect player.has_text(css(".desk"), "P1 to") and night_seen(player) == expected
  }
}

fn in_millimetres(spot: Spot) -> (F64, F64) { (F64(spot.x), F64(spot.y)) }

test "the Chief's plans for N22 and N99, drawn by hand on a draft, give a friend their spans" {
  set_time_limit(120s)
  (index, spans) = each((3, "156, 158 and 135"), (6, "339 and 409"))
  original = commissions.all[index]
  mine = open_tab("/")
  mine.click(original.route)
  mine.click("Make my own")
  mine.click("My plan")
  for guide in original.chiefs_plan.guides {
    drag(mine, in_millimetres(guide.start), in_millimetres(guide.end))
    drag(mine, in_millimetres(guide.start.halfway_to(guide.end)), in_millimetres(guide.middle()))
  }

  mine.click("Dust")
  for speck in original.chiefs_plan.specks { touch(mine, in_millimetres(speck)) }

  run_to_the_end(mine)
  mine.click("Issue")
  tab = open_tab(share(mine), browser: "friend")
  tab.click("Borrow the Chief's plan")
  expect earn_plaque(tab).contains("in spans of {spans} millimetres")
}
