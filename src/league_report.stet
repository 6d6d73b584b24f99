// A league's list of problems, as a person reads it. Its specs are named as in report.stet.
import ./report
import ./season { Season }
import ./tally { Finding, Tally }

// Whether the output has the counts, each scene's section, in order, then a line for each player
// who was left out, and nothing else.
pub spec fn is_expected_text(output: [u8], season: Season) -> Bool {
  utf8_chars(output)
    == report.expected_printed_lines([expected_counts_line(season)])
      + expected_sections(season.tallies)
      + report.expected_printed_lines(
        season.not_checked.map(player => report.expected_player_line(player))
      )
}

spec fn expected_counts_line(season: Season) -> [u8] {
  "league: ".bytes
    + decimal_with_commas(season.team_count)
    + " teams, ".bytes
    + expected_matches_text(season.match_count)
}

spec fn expected_sections(tallies: [Tally]) -> [Int] {
  tallies.flat_map(tally => report.expected_printed_lines(expected_section(tally)))
}

// A heading, then two lines for each finding, and then the short names.
spec fn expected_section(tally: Tally) -> [[u8]] {
  [report.expected_heading(tally.scene, tally.findings.size)]
    + expected_numbered_lines(tally, tally.findings.size)
    + tally.short_name_lines.keys().map(line => "  ".bytes + line.bytes)
}

spec fn expected_numbered_lines(tally: Tally, count: Int) -> [[u8]] {
  require count <= tally.findings.size

  range_list(0, count).flat_map(at => expected_finding_lines(at + 1, tally.findings.value_at(at)))
}

spec fn expected_finding_lines(number: Int, finding: Finding) -> [[u8]] {
  [
    "  ".bytes + report.expected_problem_line(number, finding.worst),
    "     in ".bytes
      + expected_matches_text(finding.match_count)
      + ", worst in ".bytes
      + finding.worst_match.name.bytes,
  ]
}

spec fn expected_matches_text(match_count: Size) -> [u8] {
  if match_count == 1 {
    "1 match".bytes
  } else {
    decimal_with_commas(match_count) + " matches".bytes
  }
}

pub fn text(season: Season) -> Text {
  claim is_expected_text(result.bytes, season)

  var text = ""
  report.add_printed_lines(edit text, [counts_line(season)])
  for at, tally in season.tallies {
    invariant utf8_chars(text.bytes)
      == report.expected_printed_lines([expected_counts_line(season)])
        + expected_sections(season.tallies[..at])

    report.add_printed_lines(edit text, section(tally))
  }

  report.add_printed_lines(edit text, season.not_checked.map(report.player_line))

  text
}

fn counts_line(season: Season) -> Text {
  claim result.bytes == expected_counts_line(season)

  "league: {season.team_count.with_commas()} teams, {matches_text(season.match_count)}"
}

fn section(tally: Tally) -> List<Text> {
  claim result.map(line => line.bytes) == expected_section(tally)

  [report.heading(tally.scene, tally.findings.size)]
    + numbered_lines(tally)
    + tally.short_name_lines.keys().map(line => "  {line}")
}

fn numbered_lines(tally: Tally) -> List<Text> {
  claim result.map(line => line.bytes) == expected_numbered_lines(tally, tally.findings.size)

  var lines = List<Text>()
  for at in 0..tally.findings.size {
    invariant lines.map(line => line.bytes) == expected_numbered_lines(tally, at)

    lines.append(finding_lines(at + 1, tally.findings.value_at(at)))
  }

  lines
}

fn finding_lines(number: Int, finding: Finding) -> List<Text> {
  claim result.map(line => line.bytes) == expected_finding_lines(number, finding)

  [
    "  {report.problem_line(number, finding.worst)}",
    "     in {matches_text(finding.match_count)}, worst in {finding.worst_match.name}",
  ]
}

fn matches_text(count: Size) -> Text {
  claim result.bytes == expected_matches_text(count)

  count.with_noun("match", "matches")
}
