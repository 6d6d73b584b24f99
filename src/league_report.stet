// A league's list of problems, as a person reads it.
import ./league { League }
import ./report
import ./season { Season }
import ./tally { Finding, Tally }

pub fn text(season: Season) -> Text {
  sections = season.tallies.flat_map(tally => lines_of(tally, season.league))
  lines = [counts_line(season.league)] + sections + season.not_checked.map(report.describe_player)

  var text = ""
  report.add_lines(edit text, lines)
  text
}

fn counts_line(league: League) -> Text {
  "league: {league.team_count().with_commas()} teams, {matches(league.match_count)}"
}

fn lines_of(tally: Tally, league: League) -> List<Text> {
  var lines: List<Text> = [report.heading(tally.scene, tally.findings.size)]
  for at in 0..tally.findings.size {
    lines.append(finding_lines(at + 1, tally.findings.value_at(at), league))
  }

  lines + tally.short_name_lines.keys().map(line => "  {line}")
}

fn finding_lines(number: Int, finding: Finding, league: League) -> List<Text> {
  [
    "  {report.problem_line(number, finding.worst)}",
    "     in {matches(finding.match_count)}, worst in {league.match_name(finding.worst_match.number)}",
  ]
}

fn matches(count: Int) -> Text { count.with_noun("match", "matches") }
