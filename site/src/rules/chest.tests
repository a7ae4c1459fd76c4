import ../fixtures { backward }
import ./commissions
import ./geometry { Spot }
import ./plan { Guide }

const maiden = commissions.all[0]

const mine = Plan {
  specks: [Spot(9, 9), Spot(5, 5)],
  guides: [Guide(Spot(300, 90), Spot(100, 13))],
}

// Wipes each of these off the glass in turn.
fn wiped(plans: [Plan]) -> Map<Text, Plan> {
  var chest = Map<Text, Plan>()
  for plan in plans {
    chest["N1"] = plan
    supersede(edit chest, maiden, Plan {})
  }

  chest
}

test "a blank plan isn't kept, and nor is the Chief's, however it was drawn" {
  other = each(Plan {}, maiden.chiefs_plan, backward(maiden.chiefs_plan))
  expect restorable(wiped([other]), maiden) is none
  expect restorable(wiped([mine, other]), maiden) == mine
}

test "a lone speck is a plan of one's own, and so is the Chief's with a change" {
  latest = each(Plan { specks: [Spot(5, 5)] }, Plan { ..maiden.chiefs_plan, specks: [] })
  expect restorable(wiped([mine, latest]), maiden) == latest
}

test "a kept plan isn't offered while its marks are on the glass" {
  var chest = wiped([mine])
  chest["N1"] = each(mine, backward(mine))
  expect restorable(chest, maiden) is none
}

test "no two plans share a place in the chest" {
  keys = commissions.routes + commissions.all.map(kept_key)
  expect Set.of(keys).size == 2 * commissions.all.size
}
