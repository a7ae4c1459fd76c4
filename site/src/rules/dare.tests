import ../fixtures { changed, descent_on, short_way }
import ./commissions
import ./geometry { Spot }
import ./journey { Influence, Journey }
import ./plan { Guide }

// This is 364 mm, against the Chief's 379.
const shorter = Plan { specks: [Spot(250, 170)], guides: [Guide(Spot(85, 115), Spot(430, 230))] }

fn plaque_for(original: Charter, plan: Plan) -> Work {
  commission = clerk.write_out("P1", original.terms, original.chiefs_plan)
  descent = descent_on(commission.journey, plan)
  work.certify(commission, plan, descent) else panic("the plan delivers")
}

fn without_prose(night: Journey) -> Journey {
  Journey { ..night, influences: night.influences.map(it => Influence { ..it, remark: "" }) }
}

test "a dare on each of the seven has its title and its journey, at the plaque's cost" {
  original = commissions.all[each(0..7)]
  chiefs = original.chiefs_plan
  copied = Charter { terms: terms.copied_from(original), chiefs_plan: chiefs }
  sent = draw_up(copied, plaque_for(copied, chiefs), []) else panic("the Chief's plan fits")
  opened = sent.approve("P1")
  expect opened.title == original.title and opened.chiefs_plan == chiefs
  expect without_prose(opened.journey) == without_prose(original.journey)
  expect (sent.terms.scratch, sent.terms.specks) == (chiefs.scratched(), chiefs.specks.size)
}

test "only a cost below the smallest allowance is raised" {
  (cost, allowed) = each(((0, 0), (100, 1)), ((99, 2), (100, 2)), ((101, 0), (101, 1)))
  cut = cut_to(short_way.terms, Work {
    spans: [],
    scratched: cost.0,
    specks: cost.1,
    honour: :sound,
  })

  expect (cut.scratch, cut.specks) == allowed
}

test "the Chief keeps a plan that fits, so a dare that cuts nothing is the same commission" {
  tight = changed(short_way, it => (it.terms.scratch, it.terms.specks) = (379, 1))
  own = Plan { ..short_way.chiefs_plan, specks: [Spot(253, 171)] }
  expect draw_up(each(short_way, tight), plaque_for(short_way, own), [shorter]) == tight
}

test "a plan that uses less scratch than the Chief's, or less dust, takes its place" {
  dusty = changed(short_way, it => it.chiefs_plan.specks.push(Spot(900, 50)))
  longer = Plan { ..shorter, guides: [Guide(Spot(55, 105), Spot(430, 230))] }
  (original, own, scratch) = each((short_way, shorter, 364), (dusty, longer, 395))
  sent = draw_up(original, plaque_for(original, own), []) else panic("its own plan fits")
  expect sent.approve("P1").chiefs_plan == own
  expect (sent.terms.scratch, sent.terms.specks) == (scratch, 1)
}

test "a plaque with no plan needs one on file that both fits and delivers" {
  aged = Work { ..plaque_for(short_way, shorter), plan: none }
  useless = [Plan {}, Plan { ..shorter, specks: [Spot(900, 50)] }, short_way.chiefs_plan]
  expect draw_up(short_way, aged, useless) is none
  expect draw_up(short_way, aged, useless + [shorter])?.chiefs_plan == shorter
}

test "whatever is engraved, a dare is made only if it will open" (scratched: Int, specks: Int) {
  forged = Work { spans: [], scratched, specks, honour: :frugal, plan: shorter }
  sent = draw_up(short_way, forged, []) else return
  expect sent.approve("P1").allowance.covers(sent.chiefs_plan)
}
