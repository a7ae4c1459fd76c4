import ../fixtures { backward, changed, descent_on, kevs_way, short_way }
import ./commissions
import ./drop { Descent }
import ./geometry { Spot }
import ./plan { Guide }

fn trial(charter: Charter) -> Descent {
  descent_on(clerk.journey_of(charter.terms), charter.chiefs_plan)
}

test "the Short Way is approved, with or without Kev, and so is a copy of each of the seven" {
  for charter in [short_way, kevs_way] {
    expect charter.approve("P1").chiefs_plan == charter.chiefs_plan
    expect trial(charter).spans == [400]
  }

  for it in commissions.all {
    copied = Charter { terms: terms.copied_from(it), chiefs_plan: it.chiefs_plan }
    expect copied.approve("P1").title == it.title
  }
}

test "a charter is turned down for just what's wrong with it" {
  expect changed(short_way, it => it.terms.ladybird_x = 860).approve("P1") fails Fault.undelivered
  expect changed(short_way, it => it.terms.scratch = 378).approve("P1") fails Fault.overspent
  expect changed(kevs_way, it => it.terms.specks = 1).approve("P1") fails Fault.overspent
  expect changed(short_way, it => it.terms.passengers[0].radius = 301)
    .approve("P1") fails Fault.breaks(:radius)
  stub = Guide(Spot(900, 9), Spot(919, 9))
  expect changed(short_way, it => it.chiefs_plan.guides.push(stub))
    .approve("P1") fails Fault.has_stub
}

test "a blank plan mustn't do, even if it's Kev's ice that carries the drop" {
  idle = Charter { terms: Terms { ..short_way.terms, ladybird_x: 100 }, chiefs_plan: Plan {} }
  expect idle.approve("P1") fails Fault.needs_no_plan
  expect changed(short_way, it => it.terms.graffiti = short_way.chiefs_plan)
    .approve("P1") fails Fault.needs_no_plan
}

test "the order and direction of marks make no difference, to the commission or to its ice" {
  turned = changed(kevs_way, it => {
    it.chiefs_plan = backward(it.chiefs_plan)
    it.terms.graffiti = backward(it.terms.graffiti)
  })

  expect turned != kevs_way and turned.is_same_as(kevs_way) and trial(turned) == trial(kevs_way)
}

test "any other difference makes another commission" {
  others = [
    changed(kevs_way, it => it.terms.title = "The Short Way "),
    changed(kevs_way, it => it.terms.line = "N9"),
    changed(kevs_way, it => it.terms.specks = 4),
    changed(kevs_way, it => it.terms.passengers[0].name = "Sister Okafer"),
    changed(kevs_way, it => it.terms.graffiti.guides[0].bend_y = 1),
    changed(kevs_way, it => it.chiefs_plan.specks[0] = Spot(251, 170)),
    changed(kevs_way, it => it.terms.graffiti.specks.push(it.chiefs_plan.specks.remove(1))),
  ]

  expect not others.any(it => it.is_same_as(kevs_way))
}
