// A league's list of problems, as a person reads it.
import ./report
import ./season { Season }
import ./tally { Finding, Tally }

// Whether the output has the counts, each scene's section, in order, then a line for each player
// who was left out, and nothing else.
pub spec fn is_list_of(output: [u8], season: Season) -> Bool {
  utf8_chars(output)
    == report.printed([counts(season)])
      + sections(season.tallies)
      + report.printed(season.not_checked.map(player => report.player_entry(player)))
}

spec fn counts(season: Season) -> [u8] {
  "league: ".bytes
    + decimal_with_commas(season.team_count)
    + " teams, ".bytes
    + counted(season.match_count)
}

spec fn sections(tallies: [Tally]) -> [Int] {
  tallies.flat_map(tally => report.printed(section(tally)))
}

// A heading, then two lines for each finding, and then the short names.
spec fn section(tally: Tally) -> [[u8]] {
  [report.section_heading(tally.scene, tally.findings.size)]
    + entries(tally, tally.findings.size)
    + tally.short_name_lines.keys().map(line => "  ".bytes + line.bytes)
}

spec fn entries(tally: Tally, count: Int) -> [[u8]] {
  require count <= tally.findings.size

  range_list(0, count).flat_map(at => entry(at + 1, tally.findings.value_at(at)))
}

spec fn entry(number: Int, finding: Finding) -> [[u8]] {
  [
    "  ".bytes + signed_decimal(number) + ". ".bytes + report.entry(finding.worst),
    "     in ".bytes
      + counted(finding.match_count)
      + ", worst in ".bytes
      + finding.worst_match.name.bytes,
  ]
}

spec fn counted(match_count: Size) -> [u8] {
  if match_count == 1 {
    "1 match".bytes
  } else {
    decimal_with_commas(match_count) + " matches".bytes
  }
}

pub fn text(season: Season) -> Text {
  claim is_list_of(result.bytes, season)

  var text = ""
  report.add_lines(edit text, [counts_line(season)])
  for at, tally in season.tallies {
    invariant utf8_chars(text.bytes)
      == report.printed([counts(season)]) + sections(season.tallies[..at])

    report.add_lines(edit text, lines_of(tally))
  }

  report.add_lines(edit text, season.not_checked.map(report.describe_player))

  text
}

fn counts_line(season: Season) -> Text {
  claim result.bytes == counts(season)

  "league: {season.team_count.with_commas()} teams, {matches(season.match_count)}"
}

fn lines_of(tally: Tally) -> List<Text> {
  claim result.map(line => line.bytes) == section(tally)

  [report.heading(tally.scene, tally.findings.size)]
    + numbered_lines(tally)
    + tally.short_name_lines.keys().map(line => "  {line}")
}

fn numbered_lines(tally: Tally) -> List<Text> {
  claim result.map(line => line.bytes) == entries(tally, tally.findings.size)

  var lines = List<Text>()
  for at in 0..tally.findings.size {
    invariant lines.map(line => line.bytes) == entries(tally, at)

    lines.append(finding_lines(at + 1, tally.findings.value_at(at)))
  }

  lines
}

fn finding_lines(number: Int, finding: Finding) -> List<Text> {
  claim result.map(line => line.bytes) == entry(number, finding)

  [
    "  {report.problem_line(number, finding.worst)}",
    "     in {matches(finding.match_count)}, worst in {finding.worst_match.name}",
  ]
}

fn matches(count: Size) -> Text {
  claim result.bytes == counted(count)

  count.with_noun("match", "matches")
}
