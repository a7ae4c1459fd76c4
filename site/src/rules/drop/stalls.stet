// Whole numbers can leave the drop creeping down a gentle slope by a micrometre a step, or balanced
// on a stem's tip. Two things get it going again, and neither sends it at anything in its way.
// 1. It's helped downhill, at each step once it has run out of patience. That only pushes the way
//    that the stem under it slopes, which also takes it off most tips.
// 2. It's toppled, but only if it has begun to repeat itself in spite of that help, and is on a
//    tip. That tries each side that's clear, and is the last thing before it's called Stranded.
part of drop

// The steps that it may take to get 4 mm lower, before it's helped.
const patience = 240

// The speed at which it's helped along or toppled.
const helped_speed = 40

// It's helped on ice that falls 1 in this many, since it can creep on about 1 in 50.
const gentlest_slope = 55

// This never turns the drop round.
fn Drop.help_downhill(edit self, stems: [Crystal]) {
  claim self == Drop { ..old self, velocity: Vector(@velocity.x, old @velocity.y) }
  claim @velocity.x == old @velocity.x
    or (0 <= old @velocity.x < @velocity.x <= 40)
    or (-40 <= @velocity.x < old @velocity.x <= 0)

  sunk = @at.plus(gravity)
  for stem in stems {
    if not is_near(stem, sunk) { continue }
    line = stem.to.minus(stem.from)
    side = if line.x * line.y < 0 { -1 } else { 1 }
    is_on_slope = is_sloping(stem) and sunk.closest_on(stem.from, stem.to).is_within(radius, sunk)
    if is_on_slope and 0 <= @velocity.x * side < helped_speed and @has_way_down(side, stems) {
      @velocity.x = side * helped_speed
      return
    }
  }
}

// The drop as it sets off to each side that's clear, or nothing if it isn't on a tip.
fn Drop.topples(self, stems: [Crystal]) -> List<Drop> {
  claim every toppled in result { toppled.at == @at and @is_about_to_meet(stems) }

  if not @next(stems).is_borne or not stems.any(stem => @is_on_tip_of(stem)) { return [] }
  [-1, 1]
    .filter(side => @has_way_down(side, stems))
    .map(side => Drop { ..self, velocity: Vector(side * helped_speed, 0) })
}

// The end of flatter ice holds a drop as the rest of that ice does.
fn Drop.is_on_tip_of(self, stem: Crystal) -> Bool {
  tip = if stem.from.y < stem.to.y { stem.from } else { stem.to }
  is_sloping(stem) and tip.is_within(mm / 2, @at.plus(Vector(0, radius)))
}

fn is_sloping(stem: Crystal) -> Bool {
  (stem.to.y - stem.from.y).abs() * gentlest_slope >= (stem.to.x - stem.from.x).abs()
}

// Whether nothing would hold it back 1 mm to that side, and a shade lower. A low roof doesn't, and
// nor does ice that touches it from behind, as a slope does.
fn Drop.has_way_down(self, side: Int, stems: [Crystal]) -> Bool {
  ahead = @at.plus(Vector(side * mm, mm / 100))
  obstacle = deepest_contact(ahead, stems) else return true
  is_overhead = ahead.y - obstacle.y > radius - mm
  is_behind = (ahead.x - obstacle.x) * side > radius / 100
  is_overhead or is_behind
}
