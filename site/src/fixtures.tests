// The commissions and plans that tests share. Their shared steps on the page are in helpers.tests.
import random { Rng }
import ./rules/charter { Charter }
import ./rules/commissions
import ./rules/drop { Descent }
import ./rules/frost
import ./rules/geometry { Spot }
import ./rules/journey { Journey }
import ./rules/plan { Guide, Plan }
import ./rules/terms { Terms }

// The tabs of a browser that has no commissions of its own.
pub const seven = "N1 N9 N14 N22 N38 N55 N99"

// What N1 has left of its allowance at first, and after `helpers.draw_maiden_viaduct`.
pub const untouched: List<Text> = ["1000 of 1000 mm left", "3 of 3 specks left"]
pub const with_viaduct: List<Text> = ["260 of 1000 mm left", "1 of 3 specks left"]

// N1 with the ladybird brought nearer, which a plan of 379 mm and one speck solves.
pub const short_way = Charter {
  terms: Terms { ..terms.copied_from(commissions.all[0]), title: "The Short Way", ladybird_x: 520 },
  chiefs_plan: Plan { specks: [Spot(250, 170)], guides: [Guide(Spot(70, 110), Spot(430, 230))] },
}

// Here the drop goes on down Kev's scratch, unless a decoy starves it.
pub const kevs_way = Charter {
  terms: Terms {
    ..short_way.terms,
    graffiti: Plan { specks: [Spot(700, 380)], guides: [Guide(Spot(700, 380), Spot(420, 480))] },
  },
  chiefs_plan: Plan { ..short_way.chiefs_plan, specks: [Spot(250, 170), Spot(520, 470)] },
}

pub fn changed(take charter: Charter, change: fn(edit Charter)) -> Charter {
  change(edit charter)
  charter
}

// The same marks, made in the opposite order and from their other ends.
pub fn backward(plan: Plan) -> Plan {
  Plan { specks: plan.specks.reversed(), guides: plan.guides.reversed().map(turned_round) }
}

pub fn turned_round(guide: Guide) -> Guide { Guide { ..guide, start: guide.end, end: guide.start } }

// Grows the night's ice, and lets the drop go.
pub fn descent_on(journey: Journey, plan: Plan) -> Descent {
  drop.descend(journey, frost.at_sunrise(journey, plan).glass.crystals)
}

// The rest are generated, for the tests that need grown ice. An engineer could really draw them.

// One of the seven journeys, and a plan that's within its allowance.
pub fn attempt(seed: u64) -> (Journey, Plan) {
  var rng = random.new(seed)
  commission = commissions.all[rng.below(commissions.all.size)]
  loop {
    guides = if rng.below(3) == 0 {
      redrawn(edit rng, commission.chiefs_plan.guides)
    } else {
      tangle(edit rng, commission.journey.bead)
    }

    plan = Plan { specks: dust(edit rng, guides, commission.allowance.specks), guides }
    if commission.allowance.covers(plan) and not plan.has_stub() {
      return (commission.journey, plan)
    }
  }
}

// Up to four curves, joined end to end, which pass under the bead and fall 1 in 25 or more all the
// way. They run to the right if `side` is 1, and to the left if it's -1.
pub fn viaduct(seed: u64, bead: Spot, side: Int) -> Plan {
  var rng = random.new(seed)
  var guides = List<Guide>()
  var start = Spot(bead.x - side * (1 + rng.below(10)), rng.below([25, 200][rng.below(2)]))
  for _ in 0..=rng.below(4) {
    run = 25 * (1 + rng.below(3))
    spare = [0, 4, 60][rng.below(3)]
    extra = rng.below(spare + 1)
    end = Spot(start.x + side * run, start.y + run / 25 + extra)

    // A bend of 1 mm flattens one end as much as 4 mm less fall would.
    guides.push(Guide { start, end, bend_y: (rng.below(3) - 1) * (extra / 4) })
    start = end
  }

  Plan { specks: [guides[rng.below(guides.size)].middle()], guides }
}

// The slowest kind of way down. It spends the largest allowance on one or two slopes that are
// nearly level, with the second coming back under the end of the first.
pub fn dawdle(seed: u64, bead: Spot) -> Plan {
  var rng = random.new(seed)
  run = 400 + rng.below(540)
  out = gentle_slope(edit rng, Spot(bead.x - 5, 19 + rng.below(40)), run)
  var guides: List<Guide> = [out]
  if run < 800 {
    guides.push(gentle_slope(edit rng, Spot(out.end.x + 100, out.end.y + 60), run - 995))
  }

  Plan { specks: guides.map(it => it.middle()), guides }
}

// A bead beside the frame, on either side, and under it a steep curve that closes in on the frame.
pub fn chute(seed: u64) -> (Journey, Plan) {
  var rng = random.new(seed)
  (frame, inward) = [(0, 1), (960, -1)][rng.below(2)]
  guide = Guide {
    start: Spot(frame + inward * (20 + rng.below(60)), 30 + rng.below(100)),
    end: Spot(frame + inward * rng.below(16), 250 + rng.below(200)),
    bend_x: -inward * rng.below(10),
  }

  journey = Journey { mist: 1000, bead: Spot(frame + inward * 10, 12), ladybird_x: 480 }
  (journey, Plan { specks: [guide.middle()], guides: [guide] })
}

// An upright or slanting guide whose top is straight under the bead, and another close beside it.
pub fn pinnacle(seed: u64) -> (Journey, Plan) {
  var rng = random.new(seed)
  tip = Spot(480, 60 + rng.below(40))
  wall = Spot(tip.x + [-8, -7, 7, 8][rng.below(4)], tip.y - 40)
  guides: List<Guide> = [
    Guide(tip, near(edit rng, Spot(tip.x, tip.y + 80), [0, 100][rng.below(2)], 0)),
    Guide(wall, near(edit rng, Spot(wall.x, wall.y + 60), rng.below(2), 0)),
  ]

  journey = Journey { mist: 1000, bead: Spot(tip.x, 12), ladybird_x: 480 }
  (journey, Plan { specks: [guides[0].end, wall], guides })
}

// It falls between 1 in 30 and 1 in 70 overall, and may be slightly bent.
fn gentle_slope(edit rng: Rng, start: Spot, run: Int) -> Guide {
  end = Spot.nearest(start.x + run, start.y + run.abs() / (30 + rng.below(41)))
  Guide { start, end, bend_y: rng.below(3) - 1 }
}

pub fn near(edit rng: Rng, spot: Spot, across: Int, down: Int) -> Spot {
  Spot.nearest(spot.x - across + rng.below(2 * across + 1), spot.y - down + rng.below(2 * down + 1))
}

fn redrawn(edit rng: Rng, guides: [Guide]) -> List<Guide> {
  guides.map(guide => {
    Guide(near(edit rng, guide.start, 20, 20), near(edit rng, guide.end, 20, 20))
      .bent_through(near(edit rng, guide.middle(), 30, 30))
  })
}

// The first guide passes under the bead. Each of the others is joined to the last, or crowds it.
fn tangle(edit rng: Rng, bead: Spot) -> List<Guide> {
  var guides = List<Guide>()
  side = [-1, 1][rng.below(2)]
  var start = Spot.nearest(bead.x - side * rng.below(40), rng.below(160))
  var end =
    near(edit rng, Spot.nearest(bead.x + side * 100, start.y + 8), 100, [8, 90][rng.below(2)])
  for _ in 0..=rng.below(6) {
    bend = [0, 4, 20, 60][rng.below(4)]
    guide = Guide(start, end).bent_through(near(edit rng, start.halfway_to(end), bend, bend))
    guides.push(guide)
    start =
      [end, end, near(edit rng, end, 25, 25), near(edit rng, guide.middle(), 25, 25)][rng.below(4)]
    end = near(
      edit rng,
      Spot.nearest(start.x, start.y + 8),
      [30, 200][rng.below(2)],
      [8, 120][rng.below(2)],
    )
  }

  guides
}

// Most specks lie on a guide, and the rest may grow decoys.
fn dust(edit rng: Rng, guides: [Guide], count: Int) -> List<Spot> {
  List.filled_by(count, index => {
    points = guides[index % guides.size].points()
    stray = if rng.below(6) == 0 { 40 } else { 0 }
    near(edit rng, points[rng.below(points.size)].spot(), stray, stray)
  })
}

test "the attempts cover every route and every verdict" {
  set_time_limit(120s)
  attempts = List.filled_by(60, seed => attempt(u64(seed)))
  expect commissions.all.all(commission => attempts.any(it => it.0 == commission.journey))
  outcomes = attempts.map(((journey, plan)) => descent_on(journey, plan).outcome)
  expect outcomes.has(:delivered) and outcomes.has(:stranded) and outcomes.has(:blotted)
  expect outcomes.any(it => it is :spilled(_))
}
