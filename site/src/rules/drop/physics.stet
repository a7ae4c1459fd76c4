// How the drop moves in one step: it falls, and ice and the frame push it aside.
part of drop

// The drop's center stays this far from a stem. At its fastest it moves 4.2 mm in a step, so it
// can't pass through one.
const radius = 7 * mm
const gravity = Vector(0, 50)
const speed_kept_per_thousand = 988

type Drop {
  at: Vector,
  velocity: Vector = Vector(0, 0),
  is_borne: Bool = false,

  // The depth at which it last gained 4 mm, and the steps since then, counting up to `patience`.
  depth: Int,
  idle: Int = 0,
}

fn Drop.new(bead: Spot) -> Drop { Drop { at: bead.vector(), depth: bead.y * mm } }

fn Drop.next(self, stems: [Crystal]) -> Drop {
  // Nothing but ice holds it up.
  claim if result.is_borne { @is_about_to_meet(stems) } else { result.has_fallen_from(self) }
  claim result.at == @at or has_room(result.at, stems)

  var drop = self
  if @idle < patience { drop.idle += 1 } else { drop.help_downhill(stems) }
  drop.roll(stems)
  if drop.at.y >= @depth + 4 * mm { (drop.depth, drop.idle) = (drop.at.y, 0) }
  drop
}

fn Drop.roll(edit self, stems: [Crystal]) {
  spec x = (old @at.x + old @velocity.x * 988 / 1000).clamp(7000, 953_000)
  spec y = old @at.y + (old self).next_fall()
  claim if @is_borne {
    any stem in stems { is_alongside(stem, x, y, 7000) }
  } else {
    @has_fallen_from(old self) and @at.x == x
  }

  claim @at == old @at or has_room(@at, stems)

  start = @at
  @velocity = @velocity.plus(gravity).scaled(speed_kept_per_thousand, 1000)
  @at = @at.plus(@velocity)
  @is_borne = false

  // In a corner, being pushed off one stem can push it into another, or into the frame.
  for pushes in 0..4 {
    invariant @is_borne == (pushes > 0)
    invariant if @is_borne {
      any stem in stems { is_alongside(stem, x, y, 7000) }
    } else {
      @has_fallen_from(old self) and @at.x.clamp(7000, 953_000) == x
    }

    @keep_inside_frame()
    contact = deepest_contact(@at, stems) else return
    @push_off(contact)
  }

  // If there's no room for it here, it stays where it was, and doesn't squeeze through.
  @keep_inside_frame()
  if deepest_contact(@at, stems) is some(contact) and contact.is_within(radius - mm / 2, @at) {
    (@at, @velocity) = (start, Vector(0, 0))
  }
}

fn Drop.keep_inside_frame(edit self) {
  x = @at.x.clamp(radius, pane_width * mm - radius)
  if x != @at.x { (@at.x, @velocity.x) = (x, 0) }
}

// Water doesn't bounce, so the drop loses whatever speed it had toward the ice.
fn Drop.push_off(edit self, contact: Vector) {
  // It keeps its speed along the ice, but for a micrometre of rounding each way.
  claim (
    (@velocity.x - old @velocity.x) * (@at.y - contact.y)
      - (@velocity.y - old @velocity.y) * (@at.x - contact.x)
  ).abs() <= 2 * 7000

  outward = @at.minus(contact).with_length(radius)
  proof geometry.scaling_keeps_direction(outward, min(@velocity.dot(outward), 0), radius * radius)
  @at = contact.plus(outward)
  @velocity = @velocity.minus(outward.scaled(min(@velocity.dot(outward), 0), radius * radius))
  @is_borne = true
}

// A quick test, which rules out most of the ice that a drop at this place can't be touching.
fn is_near(stem: Crystal, place: Vector) -> Bool { (stem.to.x - place.x).abs() <= 2 * radius }

fn deepest_contact(place: Vector, stems: [Crystal]) -> Vector? {
  claim if result is not none {
    any stem in stems { is_alongside(stem, place.x, place.y, 7000) }
  }

  claim is_clear(place, stems, 6500)
    or (result is some(point) and point.square_distance(place) < 6500 * 6500)

  var deepest: Vector? = none
  var least = radius * radius
  for i, stem in stems {
    invariant least <= 7000 * 7000 and (least < 6500 * 6500 or is_clear(place, stems[..i], 6500))
    invariant if deepest is some(point) {
      least == point.square_distance(place)
        and any it in stems { is_alongside(it, place.x, place.y, 7000) }
    } else {
      least == 7000 * 7000
    }

    if not is_near(stem, place) { continue }
    point = place.closest_on(stem.from, stem.to)
    if point.square_distance(place) < least {
      (deepest, least) = (point, point.square_distance(place))
    }
  }

  deepest
}
