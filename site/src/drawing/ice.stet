// The frost. There are thousands of crystals, so those that are drawn alike share a path.
import ../rules/geometry { Vector }
import ../rules/glass { Crystal }
import ./paths

// Crystals are drawn in sheaves, by age, so that a minute's growth only redraws the newest.
const sheaf_size = 96

pub view Ice(crystals: [Crystal]) {
  <g class="ice">
    for start in 0..crystals.size by sheaf_size {
      <Sheaf crystals={crystals[start..min(start + sheaf_size, crystals.size)]}/>
    }
  </g>
}

view Sheaf(crystals: List<Crystal>) {
  // A live value that comes out the same isn't passed on, so an unchanged sheaf costs little.
  live current = copy crystals
  live drawn = strokes(@current)

  for pen, path in @drawn {
    <path class={pen.part.name} stroke-width={F64(pen.tenths_wide) / 10.0} d={path}/>
  }
}

type Part = stem | feather | barb
type Pen { part: Part, tenths_wide: Int }

fn strokes(crystals: [Crystal]) -> Map<Pen, Text> {
  var drawn = Map<Pen, Text>()
  for crystal in crystals {
    if crystal.mass == 0 { continue }
    drawn.get_or_insert(Pen { part: :barb, tenths_wide: 5 }, "").add(barbs(crystal))
    drawn.get_or_insert(pen_for(crystal), "").add(paths.through([crystal.from, crystal.to]))
  }

  drawn
}

// The more water that a crystal holds, the wider it's drawn.
fn pen_for(crystal: Crystal) -> Pen {
  girth = crystal.mass.isqrt()
  match crystal.rank {
    :stem => Pen { part: :stem, tenths_wide: min(4 + girth / 2 * 4, 76) }
    :whorl | :plume => Pen { part: :feather, tenths_wide: min(7 + girth / 5 * 4, 23) }
    :frond => Pen { part: :feather, tenths_wide: min(5 + girth / 8 * 3, 14) }
  }
}

// A pair of whiskers, swept forward from the crystal's base.
fn barbs(crystal: Crystal) -> Text {
  length = min(1200 + crystal.mass.isqrt() * 330, 8000)
  along = crystal.to.minus(crystal.from).with_length(length)
  paths.through([
    crystal.from.plus(along.turned(900)),
    crystal.from,
    crystal.from.plus(along.turned(-900)),
  ])
}

test "a melted crystal isn't drawn, and a fat one is drawn wider" {
  stem = Crystal { from: Vector(0, 0), to: Vector(4000, 0), rank: :stem, parent: none }
  expect strokes([stem]).size == 0
  expect strokes([Crystal { ..stem, mass: 256 }]).get(Pen { part: :stem, tenths_wide: 36 })
    == "M0 0L4 0"
  expect pen_for(Crystal { ..stem, mass: 900 }).tenths_wide == 64
}
