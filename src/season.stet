// Checks every match of a league.
import ./checking { Checked, Inputs }
import ./layout { Scene }
import ./league { League, Match }
import ./roster { Player }
import ./tally { CheckedMatch, Tally }
import ./unchecked

pub data Season {
  team_count: Size,
  match_count: Size,
  tallies: List<Tally>,  // One for each scene.
  not_checked: List<Player>,
}

// Whether each scene's tally has every match, and those left out are the players that none names.
pub spec fn Season.is_result_for(self, inputs: Inputs, league: League, scenes: [Scene]) -> Bool {
  left_out = unchecked.left_out(league.roster, row => some_match_names(row, @tallies, league))
  @team_count == league.team_count()
    and @match_count == league.match_count
    and are_tallies_of(@tallies, league.match_count, inputs, league, scenes)
    and identical(@not_checked, left_out.map(row => league.roster.players[row]))
}

spec fn are_tallies_of(
  tallies: [Tally],
  match_count: Int,
  inputs: Inputs,
  league: League,
  scenes: [Scene],
) -> Bool {
  tallies.size == scenes.size and every at, tally in tallies {
    tally.scene == scenes[at].name
      and tally.added.size == match_count
      and every each in tally.added { is_as_alone(each, inputs, league, scenes[at]) }
  }
}

// Whether this is what the match gives when it's checked alone.
spec fn is_as_alone(added: CheckedMatch, inputs: Inputs, league: League, scene: Scene) -> Bool {
  played = league.match_at(added.number)
  known_filters = inputs.known_filters.union(league.side_filters())
  checking.check(inputs.with_roster(played.roster, known_filters), scene) returns alone
    and added.name == played.name
    and identical(added.checked, alone)
}

// Whether some scene of some match shows the name that's in this row of the league's roster.
spec fn some_match_names(league_row: Int, tallies: [Tally], league: League) -> Bool {
  opaque

  any tally in tallies {
    any each in tally.added {
      names_league_row(each.checked, league.match_at(each.number).league_rows, league_row)
    }
  }
}

spec fn names_league_row(checked: Checked, league_rows: [Int], league_row: Int) -> Bool {
  any row, each in league_rows {
    each == league_row and unchecked.names(checked.screen.outline(), row)
  }
}

// Each match's roster takes the place of the one in `inputs`. A Mistake's line is in the layout.
pub fn check(take inputs: Inputs, league: League, scenes: [Scene]) -> Season {
  claim if succeeds { result.is_result_for(old inputs, league, scenes) }

  // A filter's value has to occur somewhere in the league, but needn't in each match.
  inputs.known_filters = inputs.known_filters.union(league.side_filters())
  spec known_filters = inputs.known_filters

  var tallies = scenes.map(scene => Tally(scene.name)), named = Set<Int>()
  for number in 0..league.match_count {
    invariant identical(inputs, (old inputs).with_roster(inputs.roster, known_filters))
    invariant are_tallies_of(tallies, number, old inputs, league, scenes)
    invariant every row: Int { named.has(row) == some_match_names(row, tallies, league) }

    Match { name, roster, league_rows } = league.match_at(number)
    inputs.roster = roster
    results = scenes.map(scene => checking.check(inputs, scene))
    add_league_rows(edit named, results, league_rows)
    add_match(edit tallies, name, results)
  }

  not_checked = unchecked.rows(league.roster, named).map(row => league.roster.players[row])
  Season { team_count: league.team_count(), match_count: league.match_count, tallies, not_checked }
}

// Adds the league's row for each player whom one match's scenes name.
fn add_league_rows(edit named: Set<Int>, results: [Checked], league_rows: [Int]) {
  claim every row: Int {
    named.has(row)
      == ((old named).has(row)
        or any checked in results { names_league_row(checked, league_rows, row) })
  }

  named_here = unchecked.named_rows(results)
  for row, league_row in league_rows {
    if named_here.has(row) { named.add(league_row) }
  }
}

fn add_match(edit tallies: List<Tally>, name: Str, take results: List<Checked>) {
  proved require results.size == tallies.size
  claim tallies.size == results.size
    and every at, tally in tallies { tally.follows((old tallies)[at], name, results[at]) }

  for at, checked in take results { tallies[at].add(name, checked) }
}

pub spec fn Season.has_match_with_problem(self) -> Bool {
  any tally in @tallies {
    any each in tally.added { each.checked.problems.size > 0 }
  }
}

pub fn Season.has_problems(self) -> Bool {
  claim result == @has_match_with_problem()

  @tallies.any(tally => not tally.findings.is_empty())
}
