// Finds places for the discs that the drawing's numbers are on, so that one doesn't hide another.
import ./geometry { Both }

// A cell is as wide and high as a disc, so only the discs in the cells around one can touch it.
pub type Discs { diameter: Int, screen_width: Int, by_cell: Map<(Int, Int), Both<Int>> = Map() }

pub fn Discs.new(diameter: Int, screen_width: Int) -> Discs { Discs { diameter, screen_width } }

// Returns a center for one more disc. It moves sideways until it's free, and stays at `wanted` if
// that whole line of the screen is full.
pub fn Discs.add(edit self, wanted: Both<Int>) -> Both<Int> {
  for steps in 0..=@screen_width / @diameter {
    for x in [wanted.x - steps * @diameter, wanted.x + steps * @diameter] {
      center = Both { ..wanted, x }
      if 0 <= x <= @screen_width and not @has_one_near(center) {
        @by_cell[@cell_of(center)] = center
        return center
      }
    }
  }

  wanted
}

fn Discs.cell_of(self, center: Both<Int>) -> (Int, Int) {
  (center.x.floor_div(@diameter), center.y.floor_div(@diameter))
}

fn Discs.has_one_near(self, center: Both<Int>) -> Bool {
  (column, row) = @cell_of(center)
  for x in column - 1..=column + 1 {
    for y in row - 1..=row + 1 {
      other = @by_cell.get((x, y)) else continue
      if max((other.x - center.x).abs(), (other.y - center.y).abs()) < @diameter { return true }
    }
  }

  false
}
