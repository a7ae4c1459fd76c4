// The moisture that's left on the glass, as washes of white that lie one over another.
import ../rules/glass { cell_size, columns, rows }

const wetness_of_washes = [150, 360, 500, 650, 850, 1200, 1600]

pub view Mist(cells: [Int]) {
  <g stroke="#6cb6ff" stroke-opacity="0.055" stroke-width={cell_size}>
    for wetness in wetness_of_washes { <path d={wash(cells, wetness)}/> }
  </g>
}

// A level line through each run of cells that are at least this wet.
fn wash(cells: [Int], wetness: Int) -> Text {
  var path = ""
  for row in 0..rows {
    var is_inside = false
    for column in 0..=columns {
      is_wet = column < columns and cells[row * columns + column] >= wetness
      if is_wet == is_inside { continue }
      x = column * cell_size
      path.add(if is_wet { "M{x} {row * cell_size + cell_size / 2}" } else { "H{x}" })
      is_inside = is_wet
    }
  }

  path
}

test "a wash covers just the cells that are wet enough" {
  var cells = List.filled(rows * columns, 99)
  for cell in [1, 2, 2 * columns - 1] { cells[cell] = 100 }

  expect wash(cells, 100) == "M15 7H45M945 22H960"
}
