import ./league_model { Sample }
import ./samples
import ./season

const headings = "team,role,name,short_name"

fn blue_and_red() -> Sides { Sides { names: ["blue", "red"] } }

fn league_of(rows: Str, one_per: Text? = "role") -> League {
  League(roster.read("{headings}\n{rows}"), blue_and_red(), one_per)
}

fn League.match_names(self) -> List<Text> {
  List.filled_by(@match_count, number => @match_at(number).name)
}

test "each team meets each other team on either side, as they first appear" {
  league = league_of("B,top,Ann,\nA,top,Bo,\nC,top,Cy,\nB,top,Di,", one_per: none)
  expect league.team_count() == 3
  expect league.match_names() == ["B vs A", "B vs C", "A vs B", "A vs C", "C vs B", "C vs A"]
}

test "substitutes are named in the lineup's order, and its last place changes fastest" {
  league = league_of("A,top,Ash,\nA,mid,Elm,\nB,mid,Echo,\nA,mid,Fern,\nA,top,Moss,")
  lineups = ["A", "A (with Fern)", "A (with Moss)", "A (with Moss, Fern)"]
  expect league.match_names()
    == lineups.map(lineup => "{lineup} vs B") + lineups.map(lineup => "B vs {lineup}")
}

test "the second side's lineup changes before the first's, and both before a team" {
  league = league_of("A,top,Ash,\nA,top,Moss,\nB,top,Echo,\nB,top,Fern,\nC,top,Lumi,")
  expect league.match_names()[..5] == [
    "A vs B",
    "A vs B (with Fern)",
    "A (with Moss) vs B",
    "A (with Moss) vs B (with Fern)",
    "A vs C",
  ]
}

test "a roster that isn't a league's is refused" {
  expect League(
    roster.read("\nside,team,name,short_name\nred,A,Ann,"),
    blue_and_red(),
    none,
  ) fails Mistake {
    line: 2,
    message: "--league fills in the sides, so the roster can't have a column named side",
  }

  expect League(roster.read("\nname,short_name\nAnn,"), blue_and_red(), none) fails Mistake {
    line: 2,
    message: `the roster needs a column named "team" for --league`,
  }

  expect league_of("A,top,Ann,\n ,top,Bo,") fails Mistake {
    line: 3,
    message: "this player has no team",
  }

  expect league_of("A,top,Ann,\nA,top,Bo,") fails Mistake {
    line: 1,
    message: "a league needs at least two teams",
  }
}

test "the column that lineups go by needs a heading, and no blank cell" {
  column = each("job", "side", "")
  unnamed = roster.read("team,,name,short_name\nA,x,Ann,\nB,x,Bo,")
  message = "the roster needs a column named \"{column}\" for --one-per"
  expect League(unnamed, blue_and_red(), column) fails Mistake { line: 1, message: said }
    and said == message

  expect league_of("A,top,Ann,\nB,,Bo,", one_per: none).match_count == 2
  expect league_of("A,top,Ann,\nB,,Bo,") fails Mistake {
    line: 3,
    message: "this player has no role",
  }
}

// A team with this many players for each of its roles.
fn team_rows(team: Str, role_sizes: [Int]) -> Text {
  List.filled_by(role_sizes.size, at => "{team},r{at},P,\n".repeat(role_sizes[at])).join("")
}

test "a league can have 1,000,000 matches and no more" {
  at_limit = team_rows("A", [10, 10, 10]) + team_rows("B", [10, 10, 5])
  expect league_of(at_limit).match_count == 1_000_000

  too_many = each(
    team_rows("A", [53, 53]) + team_rows("B", [2, 89]),  // 1,000,004
    team_rows("A", [1]) + team_rows("B", [2; 64]),
    List.filled_by(1001, team => team_rows("T{team}", [1])).join(""),
  )
  expect league_of(too_many) fails Mistake {
    line: 1,
    message: "this league has more than 1,000,000 matches",
  }
}

test "the sides are two different names, tidied like the roster's cells" {
  expect Sides.read(each("blue,red", " blue , red ")) == blue_and_red()
  expect Sides.read("\u{1112}\u{1161}\u{11ab},red")?.names[0] == "한"
  expect Sides.read(
    each("", "a", "a,", " ,b", "a,b,", "a,b,c", "a,a", "한,\u{1112}\u{1161}\u{11ab}")
  ) is none
}

const three_teams = "A,top,Ash,\nA,mid,Elm,\nB,mid,Echo,\nA,top,Moss,\nC,coach,Lumi,"

test "a match's roster has the first side and then the second, with substitutes in place" {
  league = league_of(three_teams)
  expect league.match_at(5).name == "B vs A (with Moss)"
  expect league.match_at(5).roster.players
      .map(each => "{each.cell("side")} {each.name()} {each.line}")
    == ["blue Echo 4", "red Moss 5", "red Elm 3"]
  expect league.match_at(5).league_rows == [2, 3, 1]
}

fn check_with_filter(filter: Str) {
  overlay = samples.layout_with("each player {filter} \{ name }")
  inputs = samples.inputs(overlay, roster_text: "{headings}\n{three_teams}")
  _ = season.check(inputs, league_of(three_teams), inputs.layout.scenes)
}

test "each match knows the values of the whole league" {
  for filter in ["role=coach", "name=Moss", "side=red"] { check_with_filter(filter) }
  for filter in ["role=Moss", "side=green"] {
    expect check_with_filter(filter) fails Mistake { line: 2, .. }
  }
}

test "any league has the model's matches, in its order" (sample: Sample) {
  one_per: Text? = if sample.has_one_per_role { "role" } else { none }
  league = League(roster.read(sample.roster()), blue_and_red(), one_per)
  expect league.match_names() == sample.matches().map(expected => expected.name)
  for number, expected in sample.matches() {
    (played, players) = (league.match_at(number), roster.read(expected.roster).players)
    expect played.roster.players.map(player => player.cells) == players.map(player => player.cells)
    expect played.league_rows.map(row => league.roster.players[row].name())
      == players.map(player => player.name())
  }
}
