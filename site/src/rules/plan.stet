// What the engineer does to the window before the bus leaves.
import json { Json }
import ./geometry { Spot, Vector, mm, pane_height, pane_width, path_length }

// Anything shorter than this many millimetres is taken for a slip of the hand.
pub const shortest_guide = 20

const pieces_per_guide = 48

type Bend = Int where -pane_width <= it <= pane_width

// A scratch in the shape of a parabola. The bend says how far its middle is from where a straight
// line's would be.
pub data Guide { start: Spot, end: Spot, bend_x: Bend = 0, bend_y: Bend = 0 }
pub Guide is Json

pub fn Guide.new(start: Spot, end: Spot) -> Guide { Guide { start, end } }

pub fn Guide.bent_through(self, middle: Spot) -> Guide {
  Guide {
    ..self,
    bend_x: middle.x - (@start.x + @end.x) / 2,
    bend_y: middle.y - (@start.y + @end.y) / 2,
  }
}

pub fn Guide.middle(self) -> Spot {
  Spot.nearest((@start.x + @end.x) / 2 + @bend_x, (@start.y + @end.y) / 2 + @bend_y)
}

// A curve that would leave the pane runs along its edge instead.
fn Guide.point(self, done: Int) -> Vector {
  left = pieces_per_guide - done
  straight = @start.vector().scaled(left, 1).plus(@end.vector().scaled(done, 1))
  bulge = Vector(@bend_x, @bend_y).scaled(4 * done * left * mm, pieces_per_guide)
  point = straight.plus(bulge).scaled(1, pieces_per_guide)
  Vector(point.x.clamp(0, pane_width * mm), point.y.clamp(0, pane_height * mm))
}

pub fn Guide.points(self) -> List<Vector> {
  List.filled_by(pieces_per_guide + 1, done => @point(done))
}

// Exactly which way the guide is heading at both ends of each piece, wherever it's moving at all.
pub fn Guide.headings(self) -> List<Vector> {
  (points, chord) = (@points(), @end.vector().minus(@start.vector()))
  var headings = List<Vector>()
  for i in 1..points.size {
    for done in [i - 1, i] {
      turn = Vector(@bend_x, @bend_y).scaled(4 * (pieces_per_guide - 2 * done), 1)
      var heading = chord.scaled(pieces_per_guide, mm).plus(turn)

      // The pane's edge may hold a piece upright or level, or level it for part of its length.
      meets_edge = 0 < done < pieces_per_guide and not (0 < points[done].y < pane_height * mm)
      if points[i].x == points[i - 1].x { heading.x = 0 }
      if points[i].y == points[i - 1].y or meets_edge { heading.y = 0 }
      if heading != Vector(0, 0) { headings.push(heading) }
    }
  }

  headings
}

// In millimetres, to the nearest one.
pub fn Guide.length(self) -> Int { (path_length(@points()) + mm / 2) / mm }

pub fn Guide.left_to_right(self) -> Guide {
  claim result == self or result == Guide { ..self, start: @end, end: @start }
  claim (result.start.x, result.start.y) <= (result.end.x, result.end.y)

  if (@start.x, @start.y) <= (@end.x, @end.y) { return self }
  Guide { ..self, start: @end, end: @start }
}

pub data Plan { specks: List<Spot> = [], guides: List<Guide> = [] }
pub Plan is Json

pub fn Plan.scratched(self) -> Int { @guides.sum(guide => guide.length()) }
pub fn Plan.has_stub(self) -> Bool { @guides.any(guide => guide.length() < shortest_guide) }
pub fn Plan.is_blank(self) -> Bool { @specks.is_empty() and @guides.is_empty() }

// Ferns drink in turn, so the order of the marks would affect the ice. This puts them in one order,
// however they were drawn.
pub fn Plan.in_standard_order(self) -> Plan {
  claim is_permutation(result.specks, @specks)
  claim is_permutation(result.guides, @guides.map(it => it.left_to_right()))

  Plan {
    specks: @specks.sorted_by(speck => (speck.x, speck.y)),
    guides: @guides
      .map(guide => guide.left_to_right())
      .sorted_by(it => (it.start.x, it.start.y, it.end.x, it.end.y, it.bend_x, it.bend_y)),
  }
}

pub fn Plan.is_same_as(self, other: Plan) -> Bool {
  @in_standard_order() == other.in_standard_order()
}

// Whether the plans differ only in the order of their marks, and the ends that guides began from.
pub spec fn Plan.has_same_marks(self, other: Plan) -> Bool {
  is_permutation(@specks, other.specks)
    and is_permutation(
      @guides.map(it => it.left_to_right()),
      other.guides.map(it => it.left_to_right()),
    )
}

pub proof fn has_one_standard_order(one: Plan, other: Plan) {
  require one.has_same_marks(other)
  claim one.in_standard_order() == other.in_standard_order()
}

// How many specks of dust, and how many millimetres of scratch, a commission pays for.
pub data Allowance { specks: Size, scratch: Size }

pub fn Allowance.covers(self, plan: Plan) -> Bool {
  plan.specks.size <= @specks and plan.scratched() <= @scratch
}

// Saved text may have been edited by hand, which mustn't be a way round the allowance.
pub fn Allowance.usable(self, saved: Plan) -> Plan {
  claim result.specks.size <= @specks and result.scratched() <= @scratch
  claim result == saved or result == Plan {}
  claim if saved.specks.size <= @specks and saved.scratched() <= @scratch and not saved.has_stub() {
    result == saved
  }

  if @covers(saved) and not saved.has_stub() { saved } else { Plan {} }
}
