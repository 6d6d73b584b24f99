// Checks every match of a league.
import ./checking { Inputs }
import ./layout { Scene }
import ./league { League }
import ./roster { Player }
import ./tally { Tally }
import ./unchecked

pub data Season {
  team_count: Int,
  match_count: Int,
  tallies: List<Tally>,  // One for each scene.
  not_checked: List<Player>,
}

// Each match's roster takes the place of the one in `inputs`. A Mistake's line is in the layout.
pub fn check(take inputs: Inputs, league: League, scenes: [Scene]) -> Season {
  var tallies = scenes.map(scene => Tally(scene.name)), named_lines = Set<Int>()
  for number in 0..league.match_count {
    inputs.roster = league.match_roster(number)
    results = scenes.map(scene => checking.check(inputs, scene))
    for row in unchecked.named_rows(results) { named_lines.add(inputs.roster.players[row].line) }

    name = league.match_name(number)
    for at, checked in take results { tallies[at].add(name, checked) }
  }

  not_checked = league.roster.players.filter(player => {
    not named_lines.is_empty() and not named_lines.has(player.line)
  })

  Season { team_count: league.team_count(), match_count: league.match_count, tallies, not_checked }
}

pub fn Season.has_problems(self) -> Bool { @tallies.any(tally => not tally.findings.is_empty()) }
