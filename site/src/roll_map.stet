// Where each of the 7,776 rolls is drawn. There's a panel for each face of Red. In a panel, Blue
// and Gold choose the row, and Green and Violet choose the column.
import ./rules/dice { RollNumber, roll_count }

pub const panel_size = 36
const panel_pitch = panel_size + 2
const panels_across = 3

pub const width = panels_across * panel_pitch - 2
pub const height = 2 * panel_pitch - 2

pub data Cell { x: Int, y: Int }

pub fn cell_of(number: RollNumber) -> Cell {
  claim 0 <= result.x < width and 0 <= result.y < height

  panel = number / (panel_size * panel_size)
  Cell {
    x: panel % panels_across * panel_pitch + number % panel_size,
    y: panel / panels_across * panel_pitch + number / panel_size % panel_size,
  }
}

pub proof fn no_two_rolls_share_a_cell(one: RollNumber, other: RollNumber) {
  claim if one != other { cell_of(one) != cell_of(other) }
}

// An SVG path that covers the chosen rolls' cells, with one rectangle for each stretch of a row.
pub fn outline(is_chosen: fn(RollNumber) -> Bool) -> Text {
  var path = ""
  for row in 0..roll_count by panel_size {
    var length = 0
    for column in 0..=panel_size {
      if column < panel_size and is_chosen(row + column) {
        length += 1
      } else if length > 0 {
        start = cell_of(row + column - length)
        path.add("M{start.x} {start.y}h{length}v1h-{length}z")
        length = 0
      }
    }
  }

  path
}
