// The roster: a CSV file with a row for each player. It needs the columns name and short_name, and
// a layout can use any others.
import csv
import unicode
import ./notation { Mistake }

pub data Player { cells: Map<Text, Text> }

pub data Roster { columns: List<Text>, players: List<Player> }

// The column has to be one of the roster's.
pub fn Player.cell(self, column: Str) -> Str { @cells[column] }

pub fn Player.name(self) -> Str { @cell("name") }

pub fn Player.short_name(self) -> Str? {
  short_name = @cell("short_name")
  if short_name.is_empty() { none } else { short_name }
}

pub fn read(text: Str) -> Roster {
  read_rows(text) catch csv.ParseError(e) {
    fail Mistake { line: e.line, message: "{e.kind.message()}" }
  }
}

fn read_rows(text: Str) -> Roster {
  var reader = csv.named_reader(text, ',')
  reader.rename_columns(column => tidy(column))
  for column in ["name", "short_name"] {
    if not reader.names.has(column) {
      fail Mistake { line: reader.line, message: "the roster needs a column named {column}" }
    }
  }

  var players = List<Player>()
  while reader.next() {
    if reader.row.all(cell => tidy(cell).is_empty()) { continue }  // Spreadsheets leave such rows.

    var player = Player { cells: Map() }
    for at, column in reader.names { player.cells[column] = tidy(reader.row[at]) }
    if player.name().is_empty() {
      fail Mistake { line: reader.line, message: "this player has no name" }
    }

    players.push(player)
  }

  if players.is_empty() {
    fail Mistake { line: 1, message: "the roster has no players" }
  }

  Roster { columns: reader.names, players }
}

// Korean can be saved as syllables or as their separate letters, and widths are given by syllable.
fn tidy(cell: Str) -> Text { unicode.nfc(unicode.trim(cell)) }
