import test_tabs { css, open_tab, wait }
import ../helpers { earn_plaque, file_by_hand, last_toast, routes, scratch_on, stocks, strike_off }
import ../rules/charter { changed, kevs_way, short_way }
import ../rules/plan { Plan }

with test_tabs

const seven = "N1 N9 N14 N22 N38 N55 N99"

test "an issued commission has Borrow, Restore and Undo, and lasts through a reload" {
  tab = open_tab("/")
  file_by_hand(tab, [short_way, kevs_way])
  tab.click("P2")
  scratch_on(tab)
  tab.click("Borrow the Chief's plan")
  expect stocks(tab) == ["621 of 1000 mm left", "1 of 3 specks left"]
  scratch_on(tab)
  tab.click("Restore my plan")
  tab.click("Undo")
  tab.reload()
  expect stocks(tab) == ["591 of 1000 mm left", "1 of 3 specks left"]
  tab.click("Restore my plan")
  expect stocks(tab) == ["970 of 1000 mm left", "3 of 3 specks left"]
  tab.click("P1")
  expect tab.count(css(".guide")) == 0 and not tab.is_visible("Restore my plan")
}

test "Withdraw asks first, and then takes the commission's plans and plaque, and no other's" {
  set_time_limit(120s)
  tab = open_tab("/")
  expect not tab.is_visible("Withdraw")
  file_by_hand(tab, [short_way, kevs_way])
  for number in ["P1", "P2"] {
    tab.click(number)
    tab.click("Borrow the Chief's plan")
    _ = earn_plaque(tab)
  }

  tab.click("P1")
  tab.click("Withdraw")
  tab.click("Keep it")
  expect routes(tab) == "{seven} P1 P2" and tab.count(css(".guide")) == 1
  strike_off(tab, "P1")
  expect tab.texts(css("h2")) == ["The Maiden Viaduct"]
  tab.reload()
  expect routes(tab) == "{seven} P2" and not (tab.stored(:local, "issued") else "").contains("P1")
  tab.click("P2")
  expect tab.count(css(".speck")) == 2
  tab.click("Plaques")
  expect tab.is_visible("1 of 8 Great Works")
}

test "a commission that was tampered with in storage can't be played, but can be withdrawn" {
  tampered = each(
    changed(short_way, it => it.terms.ladybird_x = 860),
    changed(short_way, it => it.terms.ladybird_x = 100),
    changed(short_way, it => it.terms.scratch = 378),
    changed(short_way, it => it.terms.passengers[0].x = -5),
    changed(short_way, it => it.chiefs_plan = Plan {}),
  )
  tab = open_tab("/")
  file_by_hand(tab, [short_way, kevs_way])
  tab.click("P1")
  expect tab.texts(css("h2")) == ["The Short Way"]
  file_by_hand(tab, [tampered, kevs_way])
  if each(true, false) { tab.reload() }
  expect tab.texts(css("h2")) == ["The Maiden Viaduct"]
  tab.click("Plaques")
  tab.click("Close")
  tab.click("P1")
  expect tab.has_text(css("dialog"), "tampered with")
  tab.click("Withdraw it")
  expect routes(tab) == "{seven} P2"
}

test "a yes to withdrawing P1 doesn't withdraw the one that has taken its number meanwhile" {
  tab = open_tab("/")
  file_by_hand(tab, [short_way])
  tab.click("P1")
  tab.click("Withdraw")
  file_by_hand(tab, [kevs_way])
  wait(1s)
  tab.click("Withdraw it")
  expect routes(tab) == "{seven} P1" and last_toast(tab).contains("Another tab")
}

test "a draft can be made from an issued commission, and outlasts it" {
  tab = open_tab("/")
  file_by_hand(tab, [kevs_way])
  tab.click("P1")
  tab.click("Make my own")
  strike_off(tab, "P1")
  tab.click("Draft")
  expect tab.value("Ladybird") == "520" and tab.count(css(".graffiti path")) == 1
  expect tab.count(css(".guide")) == 0
}
