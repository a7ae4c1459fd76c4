// One drag of the bead, the ladybird, a ring or a notice. Like a gesture, it works on its own copy.
import ./geometry { Spot, pane_height, pane_width }
import ./limits
import ./terms { Terms }

// The middle of the ladybird's shell is this far down.
pub const ladybird_y = pane_height - 12

// She and the bead each have an arrow drawn this far off, which can be taken hold of too.
pub const arrow_distance = 28

type Piece = bead | ladybird | ring(Int) | notice(Int)

pub type Siting {
  pub readonly terms: Terms,
  piece: Piece,

  // How far the pointer is from the piece's own place, which is a notice's top left corner.
  grip_x: Int,
  grip_y: Int,
}

// The bead, the ladybird or a ring's center is taken first, and otherwise the smallest thing that's
// under the pointer, so that a large ring can't hide a small one.
pub fn take_hold(chosen: Terms, bead: Spot, spot: Spot, reach: Int) -> Siting? {
  claim if result is some(held) { held.terms == chosen }

  var points: List<(Piece, Spot, Int)> = [
    (:bead, bead, reach + arrow_distance),
    (:ladybird, Spot(chosen.ladybird_x, ladybird_y), reach + arrow_distance),
  ]
  var areas = List<(Piece, Spot, Int)>()
  for index, it in chosen.passengers {
    center = Spot(it.x, it.y)
    points.push((:ring(index), center, reach))
    if center.distance_to(spot) <= it.radius + reach {
      areas.push((:ring(index), center, 3 * it.radius * it.radius))
    }
  }

  for index, it in chosen.notices {
    if 0 <= spot.x - it.x <= it.width and 0 <= spot.y - it.y <= it.height {
      areas.push((:notice(index), Spot(it.x, it.y), it.width * it.height))
    }
  }

  point = points.filter(it => it.1.distance_to(spot) <= it.2).min_by(it => it.1.distance_to(spot))
  (piece, place, _) = point else try areas.min_by(it => it.2)
  Siting { terms: chosen, piece, grip_x: spot.x - place.x, grip_y: spot.y - place.y }
}

// Follows the pointer as far as the limits allow.
pub fn Siting.drag_to(edit self, spot: Spot) {
  claim if old @terms.are_lawful() { @terms.are_lawful() }
  claim @terms.graffiti == old @terms.graffiti

  (x, y) = (spot.x - @grip_x, spot.y - @grip_y)
  match @piece {
    :bead => @terms.bead_x = limits.bead.nearest(x)
    :ladybird => @terms.ladybird_x = limits.ladybird.nearest(x)
    :ring(index) => {
      edit ring = @terms.passengers[index]
      (ring.x, ring.y) = (limits.across.nearest(x), limits.down.nearest(y))
    }
    :notice(index) => {
      edit patch = @terms.notices[index]
      patch.x = x.clamp(0, pane_width - patch.width)
      patch.y = y.clamp(0, pane_height - patch.height)
    }
  }
}
