// Finds the players whose names no checked scene shows. Each is a substitute or a slip, and only a
// person can tell which.
import ./checking { Checked }
import ./placing { Placed }
import ./roster { Roster }

// Returns their positions in the roster. There are none if the scenes show nobody's name.
pub fn rows(roster: Roster, scenes: [Checked]) -> List<Int> {
  named = Set.of(scenes.flat_map(checked => named_in(checked.screen)))
  if named.is_empty() { return [] }

  List.filled_by(roster.players.size, row => row).filter(row => not named.has(row))
}

fn named_in(placed: Placed) -> List<Int> {
  if placed.text is some(text) { return text.label.named_rows }
  placed.flow.flat_map(named_in) + placed.anchored.flat_map(named_in)
}
