// A league's list of problems, as a person reads it.
import ./report
import ./season { Season }
import ./tally { Finding, Tally }

pub fn text(season: Season) -> Text {
  sections = season.tallies.flat_map(lines_of)
  lines = [counts_line(season)] + sections + season.not_checked.map(report.describe_player)

  var text = ""
  report.add_lines(edit text, lines)
  text
}

fn counts_line(season: Season) -> Text {
  "league: {season.team_count.with_commas()} teams, {matches(season.match_count)}"
}

fn lines_of(tally: Tally) -> List<Text> {
  var lines: List<Text> = [report.heading(tally.scene, tally.findings.size)]
  for at in 0..tally.findings.size {
    lines.append(finding_lines(at + 1, tally.findings.value_at(at)))
  }

  lines + tally.short_name_lines.keys().map(line => "  {line}")
}

fn finding_lines(number: Int, finding: Finding) -> List<Text> {
  [
    "  {report.problem_line(number, finding.worst)}",
    "     in {matches(finding.match_count)}, worst in {finding.worst_match.name}",
  ]
}

fn matches(count: Int) -> Text { count.with_noun("match", "matches") }
