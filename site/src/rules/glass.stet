// The water on the pane, as mist and as ice. No other file can make or feed a crystal, so the
// claims here cover all the frost that ever grows.
import ./geometry { Spot, Vector, mm, pane_height, pane_width }

// The mist is kept in square cells, this many millimetres wide.
pub const cell_size = 15
pub const columns = pane_width / cell_size
pub const rows = pane_height / cell_size
pub const cell_count = columns * rows

// Only a stem, which is rooted in a scratch, can bear the drop. A whorl is an arm of a decoy. Each
// time that a crystal drinks, it takes one part in `sip` of the mist near it, and it can't drink if
// there's less than `needs`.
pub table Rank | sip: Int | needs: Int {
  stem         | 28       | 3200
  whorl        | 16       | 900
  plume        | 64       | 2400
  frond        | 72       | 700
}

// A short needle of ice. One that has melted keeps its place, with a mass of zero.
pub data Crystal { from: Vector, to: Vector, rank: Rank, parent: Int?, mass: Int = 0 }

pub spec fn Crystal.is_short(self) -> Bool { @to.is_beside(7000, @from) }

pub type Glass {
  pub readonly dust: List<Spot>,
  pub readonly mist: List<Int>,
  pub readonly crystals: List<Crystal>,

  // What the air has left on the glass, less what it has taken back.
  pub readonly water: Int,
}
  claim @mist.size == cell_count
  claim every amount in @mist { amount >= 0 }
  claim every crystal in @crystals { crystal.mass >= 0 and crystal.to.is_on_pane() }
  claim @mist.sum() + @crystals.sum(mass_of) == @water

  // A crystal drinks at its tip, so these keep all of it near its moisture, and joined to a speck.
  claim every crystal in @crystals { crystal.is_short() }
  claim every i, crystal in @crystals {
    if crystal.parent is some(parent) {
      0 <= parent < i and crystal.from.is_beside(7000, @crystals[parent].to)
    } else {
      is_at_dust(crystal.from, @dust)
    }
  }

pub spec fn is_at_dust(place: Vector, dust: [Spot]) -> Bool {
  any speck in dust { place.is_beside(12_000, speck.vector()) }
}

// Whether a crystal may start here, at its parent's tip, or at a speck if it has no parent.
pub spec fn Glass.has_root(self, from: Vector, parent: Int?) -> Bool {
  index = parent else return is_at_dust(from, @dust)
  0 <= index < @crystals.size and from.is_beside(7000, @crystals[index].to)
}

pub spec fn Glass.has_melted(self, parent: Int?) -> Bool {
  parent is some(index) and 0 <= index < @crystals.size and @crystals[index].mass == 0
}

fn mass_of(crystal: Crystal) -> Int { crystal.mass }

// Whether these are the same crystals, apart from their masses.
pub spec fn are_in_same_places(now: [Crystal], before: [Crystal]) -> Bool {
  now.size == before.size and every i, crystal in before {
    now[i].from == crystal.from
      and now[i].to == crystal.to
      and now[i].rank == crystal.rank
      and now[i].parent == crystal.parent
  }
}

pub fn Glass.new(mist_per_cell: Size, take dust: List<Spot>) -> Glass {
  claim result.crystals.is_empty() and result.dust == dust

  mist: List<Int> = List.filled(cell_count, mist_per_cell)
  Glass { dust, water: mist.sum(), mist, crystals: [] }
}

pub fn center_of(cell: Int) -> Vector {
  Vector(cell % columns * 2 + 1, cell / columns * 2 + 1).scaled(cell_size * mm, 2)
}

// A cell is near a place if its center is no more than 22.5 mm away, both across and down.
pub spec fn is_near(cell: Int, place: Vector) -> Bool {
  -22_500 <= cell % columns * 15_000 + 7_500 - place.x <= 22_500
    and -22_500 <= cell / columns * 15_000 + 7_500 - place.y <= 22_500
}

// The cell that holds a place, and those that touch it.
fn cells_near(place: Vector) -> List<Int> {
  claim every cell in result { 0 <= cell < cell_count and is_near(cell, place) }
  claim result.is_empty() == not place.is_on_pane()

  var cells = List<Int>()
  if not place.is_on_pane() { return cells }
  (column, row) = (place.x / (cell_size * mm), place.y / (cell_size * mm))
  for y in max(row - 1, 0)..min(row + 2, rows) {
    for x in max(column - 1, 0)..min(column + 2, columns) { cells.push(y * columns + x) }
  }

  cells
}

// Takes a crystal's share of the mist near a place, and returns how much that came to.
fn drink(edit mist: List<Int>, place: Vector, rank: Rank) -> Int {
  proved require mist.size == cell_count and every amount in mist { amount >= 0 }
  claim mist.size == cell_count and result >= 0 and mist.sum() + result == old mist.sum()
  claim every cell in 0..cell_count { 0 <= mist[cell] <= (old mist)[cell] }
  claim every cell in 0..cell_count { is_near(cell, place) or mist[cell] == (old mist)[cell] }

  cells = cells_near(place)

  // There are fewer than nine cells at the edge of the pane, and the need is less to match.
  if cells.sum(cell => mist[cell]) * 9 < rank.needs * cells.size { return 0 }
  var drunk = 0
  for cell in cells {
    share = mist[cell] / rank.sip
    mist[cell] -= share
    drunk += share
  }

  drunk
}

// Grows a crystal from the mist near its far end. Returns false if there's too little.
pub fn Glass.freeze(edit self, from: Vector, to: Vector, rank: Rank, parent: Int?) -> Bool {
  proved require to.is_beside(7000, from) and @has_root(from, parent) and not @has_melted(parent)
  claim @dust == old @dust and @water == old @water
  claim every cell in 0..cell_count { is_near(cell, to) or @mist[cell] == (old @mist)[cell] }
  claim every cell in 0..cell_count { @mist[cell] <= (old @mist)[cell] }
  claim if result {
    @crystals.size == old @crystals.size + 1
      and @crystals[..old @crystals.size] == old @crystals
      and Crystal { ..@crystals[old @crystals.size], mass: 0 } == Crystal { from, to, rank, parent }
      and @crystals[old @crystals.size].mass == old @mist.sum() - @mist.sum()
      and @crystals[old @crystals.size].mass > 0
  } else {
    @crystals == old @crystals
  }

  mass = drink(edit @mist, to, rank)
  if mass == 0 { return false }
  @crystals.push(Crystal { from, to, rank, parent, mass })
  true
}

// Fattens a crystal, or freezes a melted one again, from the mist near it.
pub fn Glass.feed(edit self, index: Int) {
  require 0 <= index < @crystals.size
  proved require not @has_melted(index) or not @has_melted(@crystals[index].parent)
  claim @dust == old @dust and @water == old @water and are_in_same_places(@crystals, old @crystals)
  claim every i, crystal in old @crystals { i == index or @crystals[i] == crystal }
  claim @crystals[index].mass >= (old @crystals)[index].mass
  claim every cell in 0..cell_count { @mist[cell] <= (old @mist)[cell] }
  claim every cell in 0..cell_count {
    is_near(cell, @crystals[index].to) or @mist[cell] == (old @mist)[cell]
  }

  gained = drink(edit @mist, @crystals[index].to, @crystals[index].rank)
  @crystals[index].mass += gained
}

// Turns up to `amount` of a crystal back into mist, which is shared among the cells near it.
pub fn Glass.melt(edit self, index: Int, amount: Size) {
  require 0 <= index < @crystals.size
  claim @dust == old @dust and @water == old @water and are_in_same_places(@crystals, old @crystals)
  claim every i, crystal in old @crystals { i == index or @crystals[i] == crystal }
  claim @crystals[index].mass == max((old @crystals)[index].mass - amount, 0)
  claim every cell in 0..cell_count { @mist[cell] >= (old @mist)[cell] }
  claim every cell in 0..cell_count {
    is_near(cell, @crystals[index].to) or @mist[cell] == (old @mist)[cell]
  }

  cells = cells_near(@crystals[index].to)
  due = min(amount, @crystals[index].mass)
  var melted = 0
  for i, cell in cells {
    share = (due - melted) / (cells.size - i)
    @mist[cell] += share
    melted += share
  }

  @crystals[index].mass -= melted
}

pub fn Glass.dampen(edit self, cell: Int, amount: Size) {
  claim @dust == old @dust and @crystals == old @crystals
  claim @water == old @water + amount
  claim every other in 0..cell_count { other == cell or @mist[other] == (old @mist)[other] }

  @mist[cell] += amount
  @water += amount
}

pub fn Glass.dry(edit self, cell: Int, amount: Size) {
  claim @dust == old @dust and @crystals == old @crystals
  claim old @water - amount <= @water <= old @water
  claim every other in 0..cell_count { other == cell or @mist[other] == (old @mist)[other] }

  lost = min(amount, @mist[cell])
  @mist[cell] -= lost
  @water -= lost
}
