import ../fixtures { backward }
import ./commissions
import ./geometry { Spot }
import ./plan { Guide }

const maiden = commissions.all[0]

const mine = Plan {
  specks: [Spot(9, 9), Spot(5, 5)],
  guides: [Guide(Spot(300, 90), Spot(100, 13))],
}

// Wipes each of these off the glass in turn.
fn wiped(plans: [Plan]) -> Chest {
  var chest = Chest.empty()
  for plan in plans {
    chest.put(maiden, plan, :draw)
    chest.put(maiden, Plan {}, :borrow_or_wipe)
  }

  chest
}

fn offered(chest: Chest) -> Plan? { chest.plans_of("N1").restorable(maiden) }

test "a blank plan isn't kept, and nor is the Chief's, however it was drawn" {
  other = each(Plan {}, maiden.chiefs_plan, backward(maiden.chiefs_plan))
  expect offered(wiped([other])) is none
  expect offered(wiped([mine, other])) == mine
}

test "a lone speck is a plan of one's own, and so is the Chief's with a change" {
  latest = each(Plan { specks: [Spot(5, 5)] }, Plan { ..maiden.chiefs_plan, specks: [] })
  expect offered(wiped([mine, latest])) == latest
}

test "a kept plan isn't offered while its marks are on the glass" {
  var chest = wiped([mine])
  chest.put(maiden, each(mine, backward(mine)), :draw)
  expect offered(chest) is none
}

test "no two plans share a place in the chest" {
  keys = commissions.routes + commissions.routes.map(route => kept_key(route))
  expect Set.of(keys).size == 2 * commissions.all.size
}
