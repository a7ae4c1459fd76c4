// What the passengers and the heater do to the glass in one minute.
import ./glass { Glass, are_in_same_places, cell_count, center_of }
import ./journey { Influence, Journey }

const mist_per_breath = 45
const mist_dried_per_minute = 40
const ice_melted_per_minute = 30

// Breath adds nothing to a cell that's already this wet.
const most_mist = 1900

pub fn pass_minute(edit glass: Glass, journey: Journey, minute: Int) {
  claim glass.dust == old glass.dust and are_in_same_places(glass.crystals, old glass.crystals)

  for influence in journey.influences {
    if not influence.is_on(minute) { continue }
    match influence.effect {
      :breath => breathe(edit glass, influence, minute)
      :forehead => thaw(edit glass, influence)
      :heater => {
        thaw(edit glass, influence)
        for cell in cells_under(influence) { glass.dry(cell, mist_dried_per_minute) }
      }
    }
  }
}

fn cells_under(influence: Influence) -> List<Int> {
  var cells = List<Int>()
  for cell in 0..cell_count {
    if influence.reaches(center_of(cell)) { cells.push(cell) }
  }

  cells
}

fn ice_under(glass: Glass, influence: Influence) -> List<Int> {
  claim every index in result {
    0 <= index < glass.crystals.size and glass.crystals[index].mass > 0
  }

  var indexes = List<Int>()
  for index, crystal in glass.crystals {
    if crystal.mass > 0 and influence.reaches(crystal.to) { indexes.push(index) }
  }

  indexes
}

// Old ice drinks only now and then, so that some of the breath is left for the growing tips.
fn breathe(edit glass: Glass, breath: Influence, minute: Int) {
  claim glass.dust == old glass.dust and are_in_same_places(glass.crystals, old glass.crystals)

  for cell in cells_under(breath) {
    if glass.mist[cell] < most_mist { glass.dampen(cell, mist_per_breath) }
  }

  for index in ice_under(glass, breath) {
    minutes_between = if glass.crystals[index].rank == :stem { 20 } else { 60 }
    if (index + minute) % minutes_between == 0 { glass.feed(index) }
  }
}

// The rim is a quarter as warm as the center, so the ice retreats outward.
fn thaw(edit glass: Glass, warmth: Influence) {
  claim glass.dust == old glass.dust and are_in_same_places(glass.crystals, old glass.crystals)

  for index in ice_under(glass, warmth) {
    distance = glass.crystals[index].to.spot().distance_to(warmth.center)
    cooling = ice_melted_per_minute * 3 * distance / (4 * warmth.radius)
    glass.melt(index, ice_melted_per_minute - cooling)
  }
}
