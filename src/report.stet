// The list of problems, as a person reads it. A spec is named after the code that it checks, as
// `expected_section` is after `section`.
import printf
import ./checking { Checked, Problem }
import ./placing { Placed }
import ./roster { Player, Roster }
import ./unchecked

// Whether the output has each scene's section, in order, then a line for each player who was left
// out, and nothing else.
pub spec fn is_expected_text(output: [u8], scenes: [Checked], roster: Roster) -> Bool {
  utf8_chars(output)
    == scenes.flat_map(checked => expected_printed_lines(expected_section(checked)))
      + expected_printed_lines(expected_not_checked_lines(roster, scenes))
}

spec fn expected_not_checked_lines(roster: Roster, scenes: [Checked]) -> [[u8]] {
  unchecked
    .left_out(roster, row => unchecked.is_named(row, scenes))
    .map(row => expected_player_line(roster.players[row]))
}

pub spec fn expected_player_line(player: Player) -> [u8] {
  "not checked: \"".bytes
    + (player.cells.get("name") else "").bytes
    + "\", roster line ".bytes
    + signed_decimal(player.line)
}

// A heading, then a numbered line for each problem, and then a line for each short name.
spec fn expected_section(checked: Checked) -> [[u8]] {
  [expected_heading(checked.scene, checked.problems.size)]
    + (expected_problem_lines(checked.problems) + expected_short_name_lines(checked.screen)).map(
      line => "  ".bytes + line
    )
}

pub spec fn expected_heading(scene: Str, problem_count: Size) -> [u8] {
  count = match problem_count {
    0 => "no problems".bytes
    1 => "1 problem".bytes
    else => decimal_with_commas(problem_count) + " problems".bytes
  }

  scene.bytes + ": ".bytes + count
}

spec fn expected_problem_lines(problems: [Problem]) -> [[u8]] {
  range_list(0, problems.size).map(at => expected_problem_line(at + 1, problems[at]))
}

pub spec fn expected_problem_line(number: Int, problem: Problem) -> [u8] {
  signed_decimal(number) + ". ".bytes + expected_problem_text(problem)
}

spec fn expected_problem_text(problem: Problem) -> [u8] {
  kind = if problem.kind is :overflow { "overflow".bytes } else { "obstruction".bytes }
  kind + ", line {problem.origin.line}: {problem.origin.title} {problem.description}".bytes
}

pub spec fn expected_short_name_lines(placed: Placed) -> [[u8]] {
  if placed.text is some(text) and text.shown != text.label.full {
    (line, short, full) = (placed.origin.line, text.shown.text, text.label.full.text)
    return ["short name, line {line}: \"{short}\" for \"{full}\"".bytes]
  }

  placed.flow.flat_map(child => expected_short_name_lines(child))
    + placed.anchored.flat_map(child => expected_short_name_lines(child))
}

// The lines as code points. A control character is replaced, so no name can start a line of its
// own.
pub spec fn expected_printed_lines(lines: [[u8]]) -> [Int] {
  lines.flat_map(line => expected_printed_line(line))
}

spec fn expected_printed_line(line: [u8]) -> [Int] {
  utf8_chars(line).map(code => printed_code(code)) + [10]
}

spec fn printed_code(code: Int) -> Int {
  if 0 <= code <= 0x10ffff and Char.of(u32(code)) is some(char) and not char.is_unsafe_to_print() {
    code
  } else {
    0xfffd
  }
}

pub fn heading(scene: Str, count: Size) -> Text {
  claim result.bytes == expected_heading(scene, count)

  "{scene}: {if count == 0 { "no problems" } else { count.with_noun("problem", "problems") }}"
}

fn problem_lines(checked: Checked) -> List<Text> {
  claim result.map(line => line.bytes) == expected_problem_lines(checked.problems)

  List.filled_by(checked.problems.size, at => problem_line(at + 1, checked.problems[at]))
}

pub fn problem_line(number: Int, problem: Problem) -> Text {
  claim result.bytes == expected_problem_line(number, problem)

  "{number}. {problem_text(problem)}"
}

fn problem_text(problem: Problem) -> Text {
  claim result.bytes == expected_problem_text(problem)

  "{problem.kind.name}, line {problem.origin.line}: {problem.origin.title} {problem.description}"
}

// A short name isn't a problem, but a producer will want to know of it.
pub fn short_name_lines(placed: Placed) -> List<Text> {
  claim result.map(line => line.bytes) == expected_short_name_lines(placed)

  if placed.text is some(text) and text.is_short() {
    return [
      "short name, line {placed.origin.line}: \"{text.shown.text}\" for \"{text.label.full.text}\"",
    ]
  }

  placed.flow.flat_map(short_name_lines) + placed.anchored.flat_map(short_name_lines)
}

fn not_checked_lines(roster: Roster, scenes: [Checked]) -> List<Text> {
  claim result.map(line => line.bytes) == expected_not_checked_lines(roster, scenes)

  rows = unchecked.rows(roster, unchecked.named_rows(scenes))
  rows.map(row => player_line(roster.players[row]))
}

pub fn player_line(player: Player) -> Text {
  claim result.bytes == expected_player_line(player)

  "not checked: \"{player.name()}\", roster line {player.line}"
}

pub fn text(scenes: [Checked], roster: Roster) -> Text {
  claim is_expected_text(result.bytes, scenes, roster)

  var text = ""
  for checked in scenes { add_printed_lines(edit text, section(checked)) }
  add_printed_lines(edit text, not_checked_lines(roster, scenes))

  text
}

fn section(checked: Checked) -> List<Text> {
  claim result.map(line => line.bytes) == expected_section(checked)

  details = problem_lines(checked) + short_name_lines(checked.screen)
  [heading(checked.scene, checked.problems.size)] + details.map(line => "  {line}")
}

pub fn add_printed_lines(edit text: Text, lines: [Text]) {
  claim utf8_chars(text.bytes)
    == utf8_chars((old text).bytes) + expected_printed_lines(lines.map(line => line.bytes))

  for line in lines { add_printed_line(edit text, line) }
}

fn add_printed_line(edit text: Text, line: Str) {
  claim utf8_chars(text.bytes) == utf8_chars((old text).bytes) + expected_printed_line(line.bytes)

  safe = printf.replace_control_chars(line)
  prove utf8_chars(safe.bytes) == safe.char_list().map(char => Int(u32(char)))
  prove utf8_chars(line.bytes) == line.char_list().map(char => Int(u32(char)))
  text.add(safe)
  text.add("\n")
}
