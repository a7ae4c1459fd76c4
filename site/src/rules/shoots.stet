// The soft parts of a fern: plumes, which sprout from stems, and the fronds that feather both.
import ./geometry { Vector, mm }
import ./glass { Rank }

const plume_step = 4500
const frond_step = 3800

// A stem carries an arch, and a plume above it, every this many steps.
const steps_per_arch = 22

// A growing tip. Its heading is also the length of its next step.
pub data Shoot {
  rank: Rank,
  at: Vector,
  heading: Vector,
  parent: Int?,
  steps_left: Int,

  // How much it turns, and how much it sags, at each step.
  curl: Int = 0,
  sag: Int = 0,
  longest_frond: Int = 0,
  vigor: Int = 0,
}

// None of the steps that it has left is over 7 mm. Rounding can add 4 micrometres to each.
pub spec fn Shoot.takes_short_steps(self) -> Bool {
  0 <= @steps_left <= 40
    and 0 <= @sag <= 700
    and @longest_frond >= 0
    and @heading.is_beside(7000, Vector(0, 0))
    and @heading.length() + 4 * @steps_left <= 7000
}

// Whether it's a shoot that can set out from this place, and from this crystal or else from dust.
pub spec fn Shoot.starts_from(self, at: Vector, parent: Int?) -> Bool {
  @at == at and @parent == parent and @rank != :stem and @steps_left > 0 and @takes_short_steps()
}

// Ferns look irregular, but nothing about them is random. This gives a number below `limit` that
// depends only on the place.
pub fn quirk(place: Vector, limit: Int) -> Int {
  claim if limit > 0 { 0 <= result < limit }

  (place.x * 7919 + place.y * 6271).floor_mod(10_007) % limit
}

// Moves on to the end of the crystal that it has just grown. It curls more tightly toward its end.
pub fn Shoot.advanced(self, crystal: Int) -> Shoot {
  claim if @takes_short_steps() and @steps_left > 0 { result.takes_short_steps() }
  claim result.at == @at.plus(@heading) and result.parent == crystal and result.rank == @rank

  turned = @heading.turned(@curl + @curl * 6 / (@steps_left + 1))
  Shoot {
    ..self,
    at: @at.plus(@heading),
    heading: turned.plus(Vector(0, @sag)).with_length(@heading.length()),
    parent: crystal,
    steps_left: @steps_left - 1,
    vigor: 0,
  }
}

// The frond that a plume puts out where it has got to.
pub fn Shoot.side_frond(self) -> Shoot? {
  claim if @takes_short_steps() and result is some(shoot) { shoot.starts_from(@at, @parent) }

  steps = min(@longest_frond, (@steps_left + 1) / 3)
  if steps == 0 { return none }
  frond(@at, @heading, @parent, side_of(@steps_left), steps)
}

// What a stem puts out when it reaches point number `step` of its track.
pub fn of_stem(at: Vector, heading: Vector, crystal: Int, step: Int) -> List<Shoot> {
  claim every shoot in result { shoot.starts_from(at, crystal) }

  upward = if heading.x > 0 { -1 } else { 1 }
  side = side_of(step)
  steps = if side == upward { 4 + quirk(at, 4) } else { 1 }
  var shoots: List<Shoot> = [frond(at, heading, crystal, side, steps)]
  if step % steps_per_arch == 0 { shoots.push(crest(at, heading, crystal, upward)) }
  if step % steps_per_arch == steps_per_arch / 2 {
    shoots.push(half_arch(at, heading, crystal))
    shoots.push(half_arch(at, heading.scaled(-1, 1), crystal))
  }

  shoots
}

// What a speck grows on bare glass: a thirsty whorl of plumes.
pub fn rosette(at: Vector) -> List<Shoot> {
  claim every shoot in result { shoot.starts_from(at, none) }

  var heading = Vector(0, -plume_step).turned(quirk(at, 1700))
  var shoots = List<Shoot>()
  curl = 45 * side_of(quirk(at, 2))
  for arm in 0..6 {
    invariant heading.is_beside(7000, Vector(0, 0))
      and heading.length() <= plume_step + 4 * (arm + 1)

    shoots.push(Shoot {
      rank: :whorl,
      at,
      heading,
      parent: none,
      steps_left: 12,
      curl,
      longest_frond: 5,
    })

    heading = heading.turned(1732)  // This is 60 degrees.
  }

  shoots
}

fn side_of(step: Int) -> Int {
  if step % 2 == 0 { 1 } else { -1 }
}

fn frond(at: Vector, along: Vector, parent: Int?, side: Int, steps_left: Int) -> Shoot {
  claim if 1 <= steps_left <= 40 { result.starts_from(at, parent) }

  heading = along.turned(1400 * side).with_length(frond_step)
  Shoot { rank: :frond, at, heading, parent, steps_left, curl: -22 * side, vigor: quirk(at, 6) }
}

fn crest(at: Vector, along: Vector, parent: Int, upward: Int) -> Shoot {
  claim result.starts_from(at, parent)

  Shoot {
    rank: :plume,
    at,
    heading: along.turned(1100 * upward).with_length(plume_step),
    parent,
    steps_left: 20 + quirk(at, 19),
    curl: (24 + quirk(at, 30)) * upward,
    longest_frond: 7,
  }
}

// It leaves along the stem and sags until it hangs straight down, where it meets its neighbor's.
fn half_arch(at: Vector, along: Vector, parent: Int) -> Shoot {
  claim result.starts_from(at, parent)

  heading = along.with_length(plume_step).plus(Vector(0, mm)).with_length(plume_step)
  Shoot { rank: :plume, at, heading, parent, steps_left: 40, sag: 700, longest_frond: 1 }
}
