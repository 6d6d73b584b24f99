// Checks every match of a league.
import ./checking { Checked, Inputs }
import ./layout { Scene }
import ./league { League }
import ./roster { Player, Roster }
import ./tally { CheckedMatch, Tally }
import ./unchecked

pub data Season {
  team_count: Size,
  match_count: Size,
  tallies: List<Tally>,  // One for each scene.
  not_checked: List<Player>,
}

// Whether each scene's tally has every match, and those left out are the players that none names.
pub spec fn Season.is_result_for(self, inputs: Inputs, league: League, scenes: [Scene]) -> Bool {
  @team_count == league.team_count()
    and @match_count == league.match_count
    and are_tallies_of(@tallies, league.match_count, inputs, league, scenes)
    and identical(@not_checked, left_out(@tallies, league))
}

spec fn left_out(tallies: [Tally], league: League) -> [Player] {
  if not any line: Int { is_named(line, tallies, league) } { return [] }
  league.roster.players.filter(player => not is_named(player.line, tallies, league))
}

spec fn are_tallies_of(
  tallies: [Tally],
  match_count: Int,
  inputs: Inputs,
  league: League,
  scenes: [Scene],
) -> Bool {
  tallies.size == scenes.size and every at, tally in tallies {
    tally.scene == scenes[at].name
      and tally.added.size == match_count
      and every each in tally.added { is_as_alone(each, inputs, league, scenes[at]) }
  }
}

// Whether this is what the match gives when it's checked alone.
spec fn is_as_alone(added: CheckedMatch, inputs: Inputs, league: League, scene: Scene) -> Bool {
  roster = league.match_roster(added.number)
  checking.check(Inputs { ..inputs, roster }, scene) returns alone
    and added.name == league.match_name(added.number)
    and identical(added.checked, alone)
}

// Whether some scene of some match shows the name that's on this line of the league's roster.
spec fn is_named(line: Int, tallies: [Tally], league: League) -> Bool {
  opaque

  any tally in tallies {
    any each in tally.added { names(each.checked, league.match_roster(each.number), line) }
  }
}

spec fn names(checked: Checked, roster: Roster, line: Int) -> Bool {
  any row, player in roster.players {
    player.line == line and unchecked.names(checked.screen.outline(), row)
  }
}

// Each match's roster takes the place of the one in `inputs`. A Mistake's line is in the layout.
pub fn check(take inputs: Inputs, league: League, scenes: [Scene]) -> Season {
  claim if succeeds { result.is_result_for(old inputs, league, scenes) }

  var tallies = scenes.map(scene => Tally(scene.name)), named_lines = Set<Int>()
  for number in 0..league.match_count {
    invariant identical(inputs, Inputs { ..old inputs, roster: inputs.roster })
    invariant are_tallies_of(tallies, number, old inputs, league, scenes)
    invariant every line: Int { named_lines.has(line) == is_named(line, tallies, league) }

    inputs.roster = league.match_roster(number)
    results = scenes.map(scene => checking.check(inputs, scene))
    add_named_lines(edit named_lines, results, inputs.roster)
    add_match(edit tallies, league.match_name(number), results)
  }

  not_checked = players_outside(named_lines, league, proof_only(tallies))
  Season { team_count: league.team_count(), match_count: league.match_count, tallies, not_checked }
}

fn add_named_lines(edit lines: Set<Int>, results: [Checked], roster: Roster) {
  claim every line: Int {
    lines.has(line)
      == ((old lines).has(line) or any checked in results { names(checked, roster, line) })
  }

  for row in unchecked.named_rows(results) { lines.add(roster.players[row].line) }
}

fn add_match(edit tallies: List<Tally>, name: Str, take results: List<Checked>) {
  proved require results.size == tallies.size
  claim tallies.size == results.size
    and every at, tally in tallies { tally.follows((old tallies)[at], name, results[at]) }

  for at, checked in take results { tallies[at].add(name, checked) }
}

fn players_outside(
  named_lines: Set<Int>,
  league: League,
  tallies: ProofOnly<List<Tally>>,
) -> List<Player> {
  proved require every line: Int { named_lines.has(line) == is_named(line, tallies, league) }
  claim identical(result, left_out(tallies, league))

  if named_lines.is_empty() { return [] }
  league.roster.players.filter(player => not named_lines.has(player.line))
}

pub spec fn Season.has_match_with_problem(self) -> Bool {
  any tally in @tallies {
    any each in tally.added { each.checked.problems.size > 0 }
  }
}

pub fn Season.has_problems(self) -> Bool {
  claim result == @has_match_with_problem()

  @tallies.any(tally => not tally.findings.is_empty())
}
