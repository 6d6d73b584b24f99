// A league: its teams, the lineups that they can field, and the matches between those. A match is
// known by its number, from 0, and is worked out only when it's asked for.
import ./notation { Mistake }
import ./roster { Filter, Player, Roster }

const max_matches = 1_000_000

pub type Sides { names: [Text; 2] }

// Reads text such as "blue,red". The names become cells, so they're tidied as those are.
pub fn Sides.read(text: Str) -> Sides? {
  [first, second] = text.split(',').map(side => roster.tidy(side)) else return none
  if first.is_empty() or second.is_empty() or first == second { return none }
  Sides { names: [first, second] }
}

// Each place in a team's lineup has the rows of the roster that can take it, the starter first.
data Team { name: Text, places: List<List<Int>>, lineup_count: Int }

// How many lineups the teams before some team have, and how many matches on the first side.
data Before { lineups: Int = 0, matches: Int = 0 }

pub type League {
  pub readonly roster: Roster,
  pub readonly match_count: Size,
  sides: Sides,
  teams: List<Team>,
  before: List<Before>,  // One for each team.
}

// A Mistake's line is in the roster.
pub fn League.new(take roster: Roster, take sides: Sides, one_per: Text?) -> League {
  if roster.columns.has("side") {
    fail Mistake {
      line: roster.heading_line,
      message: "--league fills in the sides, so the roster can't have a column named side",
    }
  }

  require_filled(roster, "team", "--league")
  if one_per is some(column) { require_filled(roster, column, "--one-per") }

  everyone = List.filled_by(roster.players.size, row => row)
  teams = grouped(roster, everyone, "team").map((name, rows) => {
    places = if one_per is some(column) {
      grouped(roster, rows, column).values()
    } else {
      rows.map(row => List.filled(1, row))
    }

    Team(name, places)
  })

  if teams.size < 2 {
    fail Mistake { line: 1, message: "a league needs at least two teams" }
  }

  all_lineups = teams.sum(team => team.lineup_count)
  var before = List<Before>(), total = Before {}
  for team in teams {
    before.push(total)
    total.lineups += team.lineup_count
    total.matches += team.lineup_count * (all_lineups - team.lineup_count)
    if total.matches > max_matches { fail too_many_matches() }
  }

  League { roster, match_count: total.matches, sides, teams, before }
}

fn require_filled(roster: Roster, column: Str, option: Str) {
  if column.is_empty() or not roster.columns.has(column) {
    fail Mistake {
      line: roster.heading_line,
      message: "the roster needs a column named \"{column}\" for {option}",
    }
  }

  if roster.players.first_where(player => player.cell(column).is_empty()) is some(player) {
    fail Mistake { line: player.line, message: "this player has no {column}" }
  }
}

fn grouped(roster: Roster, rows: [Int], column: Str) -> Map<Text, List<Int>> {
  rows.group_by(row => Text(roster.players[row].cell(column)))
}

// Every lineup plays, so counting stops at the limit on matches, long before it could overflow.
fn Team.new(name: Str, take places: List<List<Int>>) -> Team {
  var lineup_count = 1
  for rows in places {
    lineup_count *= rows.size
    if lineup_count > max_matches { fail too_many_matches() }
  }

  Team { name, places, lineup_count }
}

fn too_many_matches() -> Mistake {
  Mistake { line: 1, message: "this league has more than {max_matches.with_commas()} matches" }
}

pub fn League.team_count(self) -> Size { @teams.size }

// Every match has both sides, though the league's roster has neither.
pub fn League.side_filters(self) -> Set<Filter> {
  Set.of(@sides.names.map(side => Filter { column: "side", value: side }))
}

data Lineup { team: Str, rows: List<Int>, substitutes: List<Int> }

// The number has a digit for each place, so the last place changes fastest.
fn Team.lineup(self, number: Int) -> Lineup {
  var lineup = Lineup { team: @name, rows: [], substitutes: [] }, digit_value = @lineup_count
  for rows in @places {
    digit_value /= rows.size
    choice = number / digit_value % rows.size
    lineup.rows.push(rows[choice])
    if choice > 0 { lineup.substitutes.push(rows[choice]) }
  }

  lineup
}

// Matches go in order of the first team, the second, the first's lineup, and then the second's.
fn League.lineups_in(self, number: Int) -> [Lineup; 2] {
  require 0 <= number < @match_count

  first = @before.partition_point(before => before.matches <= number) - 1
  own_lineups = @teams[first].lineup_count

  // From the first team's first match, counted as if it met itself too.
  var offset = number - @before[first].matches
  if offset >= own_lineups * @before[first].lineups { offset += own_lineups * own_lineups }

  second = @before.partition_point(before => own_lineups * before.lineups <= offset) - 1
  other_lineups = @teams[second].lineup_count
  pairing = offset - own_lineups * @before[second].lineups
  [@teams[first].lineup(pairing / other_lineups), @teams[second].lineup(pairing % other_lineups)]
}

pub data Match {
  name: Text,
  roster: Roster,          // The first side's lineup and then the second's.
  league_rows: List<Int>,  // Where each of those players is in the league's roster.
}

pub fn League.match_at(self, number: Int) -> Match {
  lineups = @lineups_in(number)
  Match {
    name: lineups.map(lineup => @lineup_name(lineup)).join(" vs "),
    roster: @roster_of(lineups),
    league_rows: lineups[0].rows + lineups[1].rows,
  }
}

fn League.lineup_name(self, lineup: Lineup) -> Text {
  if lineup.substitutes.is_empty() { return lineup.team }
  "{lineup.team} (with {lineup.substitutes.map(row => @roster.players[row].name()).join(", ")})"
}

fn League.roster_of(self, lineups: [Lineup; 2]) -> Roster {
  var players = List<Player>()
  for side, lineup in lineups {
    for row in lineup.rows {
      var player = @roster.players[row]
      player.cells["side"] = @sides.names[side]
      players.push(player)
    }
  }

  columns = @roster.columns + ["side"]
  Roster { heading_line: @roster.heading_line, columns, players }
}
