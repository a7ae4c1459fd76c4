import ./commissions
import ./drop { Descent }
import ./geometry { Spot }
import ./plan { Guide }
import ./terms { Passenger, Patch }

pub const short_way = Charter {
  terms: Terms { ..terms.copied_from(commissions.all[0]), title: "The Short Way", ladybird_x: 520 },
  chiefs_plan: Plan { specks: [Spot(250, 170)], guides: [Guide(Spot(70, 110), Spot(430, 230))] },
}

// The ticket's third case, where the drop goes on down Kev's scratch unless a decoy starves it.
pub const kevs_way = Charter {
  terms: Terms {
    ..short_way.terms,
    graffiti: Plan { specks: [Spot(700, 380)], guides: [Guide(Spot(700, 380), Spot(420, 480))] },
  },
  chiefs_plan: Plan { ..short_way.chiefs_plan, specks: [Spot(250, 170), Spot(520, 470)] },
}

pub fn changed(take charter: Charter, change: fn(edit Charter)) -> Charter {
  change(edit charter)
  charter
}

fn trial(charter: Charter) -> Descent {
  night = clerk.journey_of(charter.terms)
  drop.descend(night, frost.at_sunrise(night, charter.chiefs_plan).glass.crystals)
}

test "the Short Way is approved, with or without Kev, and so is a copy of each of the seven" {
  for charter in [short_way, kevs_way] {
    expect charter.approve("P1").chiefs_plan == charter.chiefs_plan
    expect trial(charter).spans == [400]
  }

  for it in commissions.all {
    copied = Charter { terms: terms.copied_from(it), chiefs_plan: it.chiefs_plan }
    expect copied.approve("P1").title == it.title
  }
}

test "a charter is turned down for just what's wrong with it" {
  expect changed(short_way, it => it.terms.ladybird_x = 860).approve("P1") fails Fault.undelivered
  expect changed(short_way, it => it.terms.scratch = 378).approve("P1") fails Fault.overspent
  expect changed(kevs_way, it => it.terms.specks = 1).approve("P1") fails Fault.overspent
  expect changed(short_way, it => it.terms.passengers[0].radius = 301)
    .approve("P1") fails Fault.breaks(:radius)
  stub = Guide(Spot(900, 9), Spot(919, 9))
  expect changed(short_way, it => it.chiefs_plan.guides.push(stub))
    .approve("P1") fails Fault.has_stub
}

test "a blank plan mustn't do, even if it's Kev's ice that carries the drop" {
  idle = Charter { terms: Terms { ..short_way.terms, ladybird_x: 100 }, chiefs_plan: Plan {} }
  expect idle.approve("P1") fails Fault.needs_no_plan
  expect changed(short_way, it => it.terms.graffiti = short_way.chiefs_plan)
    .approve("P1") fails Fault.needs_no_plan
}

pub fn backward(plan: Plan) -> Plan {
  Plan {
    specks: plan.specks.reversed(),
    guides: plan.guides.reversed().map(it => Guide { ..it, start: it.end, end: it.start }),
  }
}

test "the order and direction of marks make no difference, to the commission or to its ice" {
  turned = changed(kevs_way, it => {
    it.chiefs_plan = backward(it.chiefs_plan)
    it.terms.graffiti = backward(it.terms.graffiti)
  })

  expect turned != kevs_way and turned.is_same_as(kevs_way) and trial(turned) == trial(kevs_way)
}

test "any other difference makes another commission" {
  others = [
    changed(kevs_way, it => it.terms.title = "The Short Way "),
    changed(kevs_way, it => it.terms.line = "N9"),
    changed(kevs_way, it => it.terms.specks = 4),
    changed(kevs_way, it => it.terms.passengers[0].name = "Sister Okafer"),
    changed(kevs_way, it => it.terms.graffiti.guides[0].bend_y = 1),
    changed(kevs_way, it => it.chiefs_plan.specks[0] = Spot(251, 170)),
    changed(kevs_way, it => it.terms.graffiti.specks.push(it.chiefs_plan.specks.remove(1))),
  ]

  expect not others.any(it => it.is_same_as(kevs_way))
}
