// What's said of a drop that has come to the sill or a notice. Only `follow` can tell that one is
// Stranded.
part of drop

// How far along the sill, in millimetres, the ladybird will reach for a drink.
pub const ladybird_reach = 32

pub type Outcome = delivered | spilled(missed_by: Int) | stranded | blotted

fn outcome_at(journey: Journey, place: Vector) -> Outcome? {
  claim if result is some(outcome) {
    outcome != :stranded and is_fair(outcome, journey, place)
  } else {
    is_on_clear_glass(journey, place)
  }

  if journey.is_papered(place) { return :blotted }
  if place.y < pane_height * mm - radius { return none }
  missed_by = (place.spot().x - journey.ladybird_x).abs() - ladybird_reach
  if missed_by <= 0 { :delivered } else { :spilled(missed_by) }
}
