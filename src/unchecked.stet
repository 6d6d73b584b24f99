// Finds the players whose names no checked scene shows. Each is a substitute or a slip, and only a
// person can tell which.
import ./checking { Checked }
import ./outlines { Outline }
import ./placing { Placed }
import ./roster { Roster }

// Their positions in the roster. There are none if nobody's name is shown.
pub spec fn left_out(roster: Roster, is_row_named: fn(Int) -> Bool) -> [Int] {
  if not any row: Int { is_row_named(row) } { return [] }
  range_list(0, roster.players.size).filter(row => not is_row_named(row))
}

pub spec fn is_named(row: Int, scenes: [Checked]) -> Bool {
  any checked in scenes { names(checked.screen.outline(), row) }
}

pub spec fn names(outline: Outline, row: Int) -> Bool {
  outline.named_rows.has(row)
    or (any child in outline.flow { names(child, row) })
    or (any child in outline.anchored { names(child, row) })
}

pub fn rows(roster: Roster, named: Set<Int>) -> List<Int> {
  claim result == left_out(roster, row => named.has(row))

  if named.is_empty() { return [] }
  List.filled_by(roster.players.size, row => row).filter(row => not named.has(row))
}

pub fn named_rows(scenes: [Checked]) -> Set<Int> {
  claim every row: Int { result.has(row) == is_named(row, scenes) }

  var named = Set<Int>()
  for checked in scenes { add_named(edit named, checked.screen) }

  named
}

fn add_named(edit named: Set<Int>, placed: Placed) {
  claim every row: Int {
    named.has(row) == ((old named).has(row) or names(placed.outline(), row))
  }

  if placed.text is some(text) and text.label.named_rows is some(shown) { named.extend(shown[..]) }
  add_all_named(edit named, placed.flow)
  add_all_named(edit named, placed.anchored)
}

fn add_all_named(edit named: Set<Int>, elements: [Placed]) {
  claim every row: Int {
    named.has(row)
      == ((old named).has(row)
        or any outline in elements.map(placed => placed.outline()) { names(outline, row) })
  }

  for placed in elements { add_named(edit named, placed) }
}
