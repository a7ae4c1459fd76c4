import ../fixtures { backward }

const slope = Guide(Spot(0, 0), Spot(300, 400))
const arch = Guide(Spot(100, 300), Spot(300, 300)).bent_through(Spot(200, 200))

expect slope.length() == 500
expect arch.middle() == Spot(200, 200) and arch.points().has(Spot(200, 200).vector())

// A parabola that's 200 wide and 100 high is 100 * (sqrt(5) + asinh(2) / 2), or 295.8, long.
expect arch.length() == 296

test "a guide stays on the pane, however it's bent" (guide: Guide) {
  points = guide.points()
  expect points.all(point => point.is_on_pane())
  expect points.first() == guide.start.vector() and points.last() == guide.end.vector()
}

test "an allowance covers a plan up to its last speck and millimetre" {
  plan = Plan { specks: [Spot(1, 1), Spot(2, 2)], guides: [slope, arch] }
  expect Allowance { specks: 2, scratch: 796 }.covers(plan)
  expect not Allowance { specks: 1, scratch: 796 }.covers(plan)
  expect not Allowance { specks: 2, scratch: 795 }.covers(plan)
}

test "a plan has one standard order, whichever way it was drawn" (plan: Plan) {
  expect backward(plan).in_standard_order() == plan.in_standard_order()
  expect backward(plan).in_standard_order().scratched() == plan.scratched()
}

test "a saved plan is ignored if it has a guide of under 20 mm" {
  allowance = Allowance { specks: 0, scratch: 999 }
  shortest = Plan { guides: [slope, Guide(Spot(0, 0), Spot(20, 0))] }
  expect allowance.usable(shortest) == shortest
  expect allowance.usable(Plan { guides: [slope, Guide(Spot(0, 0), Spot(19, 0))] }) == Plan {}
}
