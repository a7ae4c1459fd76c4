import ./plan { Guide }

const maiden = copied_from(commissions.all[0])
const okafor = maiden.passengers[0]

fn with_passenger(take it: Passenger) -> Terms { Terms { ..maiden, passengers: [it] } }
fn with_notice(take it: Patch) -> Terms { Terms { ..maiden, notices: [it] } }
fn with_graffiti(take it: Plan) -> Terms { Terms { ..maiden, graffiti: it } }

// Tries each end of a range, and the number just beyond it.
fn expect_range(least: Int, most: Int, limit: Limit, terms_with: fn(Int) -> Terms) {
  for figure in [least, most] { expect terms_with(figure).breach() is none }
  for figure in [least - 1, most + 1] { expect terms_with(figure).breach() == limit }
}

test "a copy of any of the seven is within the limits" {
  expect copied_from(commissions.all[each(0..7)]).breach() is none
}

test "each figure is taken up to its limit, and refused beyond it under that limit's name" {
  expect_range(1, 40, :title, n => Terms { ..maiden, title: "ë".repeat(n) })
  expect_range(20, 940, :bead, bead_x => Terms { ..maiden, bead_x })
  expect_range(32, 928, :ladybird, ladybird_x => Terms { ..maiden, ladybird_x })
  expect_range(200, 1200, :mist, mist => Terms { ..maiden, mist })
  expect_range(1, 6, :specks, specks => Terms { ..maiden, specks })
  expect_range(100, 1500, :scratch, scratch => Terms { ..maiden, scratch })
  expect_range(1, 24, :naming, n => with_passenger(Passenger { ..okafor, name: "🐞".repeat(n) }))
  expect_range(0, 960, :center, x => with_passenger(Passenger { ..okafor, x }))
  expect_range(0, 540, :center, y => with_passenger(Passenger { ..okafor, y }))
  expect_range(40, 300, :radius, radius => with_passenger(Passenger { ..okafor, radius }))
  expect_range(0, 234, :hours, start => with_passenger(Passenger { ..okafor, start }))
  expect_range(106, 360, :hours, end => with_passenger(Passenger { ..okafor, end }))
  patch = Patch { x: 460, y: 400, width: 120, height: 40 }
  expect_range(0, 840, :patch, x => with_notice(Patch { ..patch, x }))
  expect_range(0, 500, :patch, y => with_notice(Patch { ..patch, y }))
  expect_range(40, 500, :patch, width => with_notice(Patch { ..patch, width }))
  expect_range(40, 140, :patch, height => with_notice(Patch { ..patch, height }))
  expect_range(20, 100, :graffiti, length => with_graffiti(Plan {
    guides: [Guide(Spot(0, 9), Spot(900, 9)), Guide(Spot(0, 99), Spot(length, 99))],
  }))
}

test "there's room for five passengers, three notices and four specks of grime" {
  extra = each(0, 1)
  patch = Patch { x: 0, y: 0, width: 40, height: 40 }
  breaches = [
    Terms { ..maiden, passengers: List.filled(5 + extra, okafor) },
    Terms { ..maiden, notices: List.filled(3 + extra, patch) },
    with_graffiti(Plan { specks: List.filled(4 + extra, Spot(5, 5)) }),
  ].filter_map(it => it.breach())
  expect breaches.map(it => it.name).join(" ") == ["", "passengers notices graffiti"][extra]
}

expect Terms { ..maiden, title: "  " }.breach() == :title
expect Terms { ..maiden, title: "One\nTwo" }.breach() == :title
expect Terms { ..maiden, line: "P1" }.breach() == :line

test "no figure is too wild to be judged" (patch: Patch, passenger: Passenger) {
  _ = with_notice(patch).breach()
  _ = with_passenger(passenger).breach()
}
