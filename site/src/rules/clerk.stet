// Writes out terms as a whole commission. The prose has to be true of any journey, so none of it
// is copied, and none of it travels in a link.
import ./commission { Commission }
import ./commissions
import ./geometry { Spot }
import ./journey { Effect, Hat, Influence, Journey, Notice }
import ./plan { Allowance, Plan }
import ./terms { Passenger, Patch, Terms }

pub fn write_out(route: Str, chosen: Terms, chiefs_plan: Plan) -> Commission {
  claim result.route == route and result.title == chosen.title
  claim result.chiefs_plan == chiefs_plan and result.journey == journey_of(chosen)
  claim result.allowance.specks == chosen.specks and result.allowance.scratch == chosen.scratch

  Commission {
    route,
    title: chosen.title,
    terminus: line_of(chosen).terminus,
    patron: "A Ladybird of Independent Means",
    brief: "A private Bill has passed both Houses. It finds that there is a ladybird on the sill, and that something must be done.",
    advice: "It has been done within this allowance, and it won't do itself. See where the drop falls on bare glass, and who is aboard when, and amend from there.",
    dedication: "Proposed by one private citizen and endured by the Public, at no inconvenience to the Board.",
    motto: "Quod erat bibendum",
    journey: journey_of(chosen),
    allowance: Allowance { specks: chosen.specks, scratch: chosen.scratch },
    chiefs_plan,
  }
}

pub fn journey_of(chosen: Terms) -> Journey {
  claim result.mist == chosen.mist and result.old_marks == chosen.graffiti
  claim result.bead.x == chosen.bead_x and result.ladybird_x == chosen.ladybird_x

  original = line_of(chosen).journey
  Journey {
    mist: chosen.mist,
    bead: Spot(chosen.bead_x, original.bead.y),
    ladybird_x: chosen.ladybird_x,
    stops: original.stops,
    influences: chosen.passengers.map(influence_of),
    notices: chosen.notices.map(notice_on),
    old_marks: chosen.graffiti,
  }
}

fn line_of(chosen: Terms) -> Commission {
  commissions.all.first_where(it => it.route == chosen.line) else panic("lawful terms have a line")
}

fn influence_of(passenger: Passenger) -> Influence {
  Influence {
    name: passenger.name,
    effect: passenger.effect,
    center: Spot(passenger.x, passenger.y),
    radius: passenger.radius,
    start: passenger.start,
    end: passenger.end,
    remark: "{passenger.name} {conduct(passenger.effect)}",
    hat: hat_of(passenger.name),
  }
}

table conduct(effect: Effect) -> Str {
  :breath   => "begins to breathe on the Company's glass."
  :forehead => "falls asleep against the window, without a permit."
  :heater   => "is switched on, against the advice of the Board."
}

// A regular is known by name, and keeps their hat.
fn hat_of(name: Str) -> Hat {
  regulars = commissions.all.flat_map(it => it.journey.influences)
  regulars.first_where(it => it.name == name)?.hat else :bare
}

fn notice_on(patch: Patch) -> Notice {
  words = regulation(patch.width).split('\n').list().map(line => Text(line))
  Notice { words, corner: Spot(patch.x, patch.y), width: patch.width, height: patch.height }
}

// The Company says as much as there's room for.
table regulation(width: Int) -> Str {
  ..60     => "NO"
  60..130  => "KEEP\nDRY"
  130..240 => "NO STANDING\nWATER"
  240..410 => "EMERGENCY EXIT\nNOT FOR USE BY LIQUIDS"
  else     => "PASSENGERS MUST NOT SPEAK TO, LEAN UPON\nOR IRRIGATE THE DRIVER"
}
