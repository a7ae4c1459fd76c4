import ./drop { Descent }
import ./frost

fn trial(commission: Commission, plan: Plan) -> Descent {
  drop.descend(commission.journey, frost.at_sunrise(commission.journey, plan).glass.crystals)
}

fn delivers(commission: Commission, plan: Plan) -> Bool {
  trial(commission, plan).outcome == :delivered
}

test "every commission has a working solution within its allowance" {
  commission = all[each(0..all.size)]
  expect commission.allowance.covers(commission.chiefs_plan)
  expect trial(commission, commission.chiefs_plan).outcome == :delivered
}

test "no commission is met by doing nothing" {
  expect not delivers(all[each(0..all.size)], Plan {})
}

test "a solution doesn't need a steady hand" {
  commission = all[each(0..all.size)]
  (right, down) = (each(-4, 4), each(-4, 4))
  chiefs = commission.chiefs_plan
  shaky = Plan {
    specks: chiefs.specks.map(it => Spot(it.x + down, it.y + right)),
    guides: chiefs.guides.map(it => Guide {
      ..it,
      start: Spot(it.start.x + right, it.start.y + down),
      end: Spot(it.end.x + right, it.end.y - down),
    }),
  }

  expect commission.allowance.covers(shaky) and delivers(commission, shaky)
}

test "Kev's roofs freeze shut without a decoy" {
  commission = each(vandals_oculus, grand_union)
  var plan = copy commission.chiefs_plan
  _ = plan.specks.pop()
  expect not delivers(commission, plan)
}

test "a slope through Mr Bunce would work, but for Mr Bunce" {
  plan = maiden_viaduct.chiefs_plan
  empty_bus = Journey { ..sleepers_bypass.journey, influences: [] }
  expect delivers(Commission { ..sleepers_bypass, journey: empty_bus }, plan)
  expect not delivers(sleepers_bypass, plan)
}

expect Set.of(routes).size == all.size
