// The roster: a CSV file with a row for each player. It needs the columns name and short_name, and
// a layout can use any others.
import csv
import unicode
import ./notation { Mistake }

// `line` is where the player's row begins in the file.
pub data Player { line: Int, cells: Map<Text, Text> }

pub data Roster { heading_line: Int, columns: List<Text>, players: List<Player> }

// What a repeat can ask of a player, such as side=blue.
pub data Filter { column: Text, value: Text }

// Whether anybody has the filter's value.
pub fn Roster.knows(self, filter: Filter) -> Bool {
  @columns.has(filter.column) and @players.any(player => player.cell(filter.column) == filter.value)
}

// The column has to be one of the roster's.
pub fn Player.cell(self, column: Str) -> Str { @cells[column] }

pub fn Player.name(self) -> Str { @cell("name") }

pub fn Player.short_name(self) -> Str? {
  short_name = @cell("short_name")
  if short_name.is_empty() { none } else { short_name }
}

pub fn read(text: Str) -> Roster {
  read_rows(text) catch csv.ParseError(e) {
    fail Mistake { line: e.line, message: "{e.kind.message()}" }
  }
}

// csv.named_reader would judge the headings and each row's length before they're tidied.
fn read_rows(text: Str) -> Roster {
  var reader = csv.reader(text, ',')
  columns = next_row(edit reader) else []
  heading_line = reader.line
  headings = columns.filter(column => not column.is_empty())
  if Set.of(headings).size < headings.size {
    fail csv.ParseError { line: reader.line, kind: :duplicate_column }
  }

  for column in ["name", "short_name"] {
    if not columns.has(column) {
      fail Mistake { line: reader.line, message: "the roster needs a column named {column}" }
    }
  }

  var players = List<Player>()
  while next_row(edit reader) is some(cells) {
    if cells.size != columns.size {
      fail csv.ParseError { line: reader.line, kind: :wrong_cell_count }
    }

    var player = Player { line: reader.line, cells: Map() }
    for at, column in columns { player.cells[column] = cells[at] }
    if player.name().is_empty() {
      fail Mistake { line: reader.line, message: "this player has no name" }
    }

    players.push(player)
  }

  if players.is_empty() {
    fail Mistake { line: 1, message: "the roster has no players" }
  }

  Roster { heading_line, columns, players }
}

// Skips blank rows, which spreadsheets leave.
fn next_row(edit reader: csv.Reader) -> List<Text>? {
  while reader.next() {
    cells = reader.row.map(cell => tidy(cell))
    if cells.any(cell => not cell.is_empty()) { return cells }
  }

  none
}

// Korean can be saved as syllables or as their separate letters, and widths are given by syllable.
pub fn tidy(cell: Str) -> Text { unicode.nfc(unicode.trim(cell)) }
