import random
import ../fixtures { turned_round }
import ./geometry { Spot }
import ./journey { Effect, Influence, Notice, Stop }
import ./plan { Guide }

const quiet = Journey { mist: 1000, bead: Spot(0, 0), ladybird_x: 0 }
const level = Plan { specks: [Spot(100, 200)], guides: [Guide(Spot(100, 200), Spot(900, 200))] }

fn stem_ends(frost: Frost) -> List<Spot> {
  frost.glass.crystals.filter(it => it.rank == :stem and it.mass > 0).map(it => it.to.spot())
}

fn furthest(journey: Journey, plan: Plan = level) -> Int? {
  stem_ends(at_sunrise(journey, plan)).map(spot => spot.x).max()
}

fn patch(effect: Effect, start: Int, end: Int) -> Influence {
  Influence { name: "", effect, center: Spot(200, 200), radius: 50, start, end }
}

test "a stem grows 4 mm along its guide every five minutes" {
  expect furthest(quiet) == 100 + 360 / 5 * 4
}

test "it grows four times as fast while the doors are open" {
  expect furthest(Journey { ..quiet, stops: [Stop { name: "", minute: 50 }] }) == 100 + 390 / 5 * 4
}

test "nothing grows without dust, or without mist" {
  expect at_sunrise(quiet, Plan { ..level, specks: [] }).glass.crystals.is_empty()
  expect at_sunrise(Journey { ..quiet, mist: 0 }, level).glass.crystals.is_empty()
}

test "a speck that's off the guide grows only a soft fern" {
  expect furthest(quiet, plan: Plan { ..level, specks: [Spot(100, 212)] }) == 388
  frost = at_sunrise(quiet, Plan { ..level, specks: [Spot(100, 213)] })
  expect stem_ends(frost).is_empty() and frost.glass.crystals.size > 100
}

test "a stem spreads to a guide that it crosses" {
  plan = Plan { ..level, guides: level.guides + [Guide(Spot(200, 100), Spot(200, 300))] }
  ends = stem_ends(at_sunrise(quiet, plan))
  expect ends.has(Spot(200, 100)) and ends.has(Spot(200, 300))
}

test "stems from several specks meet without a gap or an overlap" {
  plan = Plan { ..level, specks: [Spot(300, 200), Spot(700, 200)] }
  expect stem_ends(at_sunrise(quiet, plan)).size == 800 / 4
}

test "a decoy starves a stem that comes after it" {
  reach = furthest(quiet, plan: Plan { ..level, specks: [Spot(100, 200), Spot(320, 220)] })
  expect reach is some(270..=320)
}

test "a notice stops a stem" {
  notice = Notice { words: [], corner: Spot(250, 150), width: 20, height: 100 }
  expect furthest(Journey { ..quiet, notices: [notice] }) == 248
}

test "on dry glass, a stem waits for a breath and goes as far as that reaches" {
  journey = Journey { ..quiet, mist: 0, influences: [patch(:breath, 100, 360)] }
  expect furthest(journey, plan: Plan { ..level, specks: [Spot(200, 200)] }) is some(250..=272)
}

test "a forehead's hole heals, and a heater's doesn't" {
  for (effect, heals) in [(Effect.forehead, true), (Effect.heater, false)] {
    var frost = Frost(Journey { ..quiet, influences: [patch(effect, 200, 250)] }, level)
    frost.advance_to(200)
    expect stem_ends(frost).has(Spot(200, 200))
    frost.advance_to(250)
    expect not stem_ends(frost).has(Spot(200, 200))
    frost.advance_to(360)
    expect stem_ends(frost).has(Spot(200, 200)) == heals
  }
}

test "a plan grows the same ice in any order and with any pauses" (
  specks: (Spot, Spot),
  guides: (Guide, Guide),
  pause: u8,
) {
  set_time_limit(120s)
  (one, other) = guides
  plan = Plan { specks: [specks.0, specks.1, one.middle()], guides: [one, other] }
  redrawn = Plan { specks: plan.specks.reversed(), guides: [other, turned_round(one)] }
  journey = Journey { ..quiet, influences: [patch(:breath, 20, 90), patch(:heater, 200, 250)] }
  var paused = Frost(journey, redrawn)
  paused.advance_to(pause)
  paused.advance_to(9999)
  expect paused == at_sunrise(journey, plan)
}

test "on the real routes, a shuffled plan has the same ice at every pause" (seed: u64) {
  set_time_limit(120s)
  var rng = random.new(seed)
  (journey, drawn) = fixtures.attempt(seed)

  // Some marks lie on top of Kev's, and two guides differ only in their bends.
  twin = Guide { ..drawn.guides[0], bend_y: 5 }
  plan = Plan {
    specks: drawn.specks + journey.old_marks.specks.filter(_ => rng.below(2) == 0),
    guides: drawn.guides + [twin] + journey.old_marks.guides.filter(_ => rng.below(2) == 0),
  }

  var redrawn = copy plan
  rng.shuffle(edit redrawn.specks)
  rng.shuffle(edit redrawn.guides)
  for edit guide in redrawn.guides {
    if rng.below(2) == 0 { guide = turned_round(guide) }
  }

  var watched = Frost(journey, redrawn), wound = Frost(journey, plan)
  for minute in 1..=360 {
    watched.advance_to(minute)
    if minute == 360 or rng.below(60) == 0 {
      wound.advance_to(minute)
      expect watched.minute == minute and watched == wound
    }
  }
}

test "on the real routes, stems keep to the guides and no tip is on a notice" (seed: u64) {
  set_time_limit(120s)
  (journey, plan) = fixtures.attempt(seed)
  scratches = (plan.guides + journey.old_marks.guides).map(guide => guide.points())
  for crystal in at_sunrise(journey, plan).glass.crystals {
    expect not journey.is_papered(crystal.to)
    if crystal.rank != :stem { continue }

    // A stem that's off every scratch has to be on a spillway. That has up to 12 steps of 4 mm, and
    // rounding can add 4 micrometres to each.
    expect scratches.any(points => {
      geometry.passes_within(points, mm / 10, crystal.to)
        or crystal.to.is_within(12 * 4004, points[0])
        or crystal.to.is_within(12 * 4004, points[points.size - 1])
    })
  }
}

test "ice retreats from the middle of a forehead, and creeps back from its root" {
  var frost = Frost(Journey { ..quiet, influences: [patch(:forehead, 200, 260)] }, level)
  frost.advance_to(212)
  expect not stem_ends(frost).has(Spot(200, 200)) and stem_ends(frost).has(Spot(156, 200))

  // The hole begins after 148 mm, and one crystal of 4 mm comes back every four minutes.
  frost.advance_to(300)
  expect stem_ends(frost).filter(it => it.x < 250).map(it => it.x).max() == 148 + 40
}

test "a hole heals four times as fast while the doors are open" {
  stops: List<Stop> = [Stop { name: "", minute: 260 }]
  var frost = Frost(Journey { ..quiet, stops, influences: [patch(:forehead, 200, 260)] }, level)
  frost.advance_to(270)
  expect stem_ends(frost).filter(it => it.x < 250).map(it => it.x).max() == 148 + 40
}
