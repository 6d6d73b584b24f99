// The list of problems, as a person reads it.
import printf
import ./checking { Checked, Problem }
import ./placing { Placed }
import ./roster { Player, Roster }
import ./unchecked

// Whether the output has each scene's section, in order, then a line for each player who was left
// out, and nothing else.
pub spec fn is_list_of(output: [u8], scenes: [Checked], roster: Roster) -> Bool {
  utf8_chars(output)
    == scenes.flat_map(checked => printed(section(checked))) + printed(not_checked(roster, scenes))
}

spec fn not_checked(roster: Roster, scenes: [Checked]) -> [[u8]] {
  unchecked
    .left_out(roster, row => unchecked.is_named(row, scenes))
    .map(row => player_entry(roster.players[row]))
}

pub spec fn player_entry(player: Player) -> [u8] {
  "not checked: \"".bytes
    + (player.cells.get("name") else "").bytes
    + "\", roster line ".bytes
    + signed_decimal(player.line)
}

// A heading, then a numbered line for each problem, and then a line for each short name.
spec fn section(checked: Checked) -> [[u8]] {
  [section_heading(checked.scene, checked.problems.size)]
    + (numbered(checked.problems) + short_names(checked.screen)).map(line => "  ".bytes + line)
}

pub spec fn section_heading(scene: Str, problem_count: Size) -> [u8] {
  count = match problem_count {
    0 => "no problems".bytes
    1 => "1 problem".bytes
    else => decimal_with_commas(problem_count) + " problems".bytes
  }

  scene.bytes + ": ".bytes + count
}

spec fn numbered(problems: [Problem]) -> [[u8]] {
  range_list(0, problems.size).map(at => signed_decimal(at + 1) + ". ".bytes + entry(problems[at]))
}

pub spec fn entry(problem: Problem) -> [u8] {
  kind = if problem.kind is :overflow { "overflow".bytes } else { "obstruction".bytes }
  kind + ", line {problem.origin.line}: {problem.origin.title} {problem.description}".bytes
}

pub spec fn short_names(placed: Placed) -> [[u8]] {
  if placed.text is some(text) and text.shown != text.label.full {
    (line, short, full) = (placed.origin.line, text.shown.text, text.label.full.text)
    return ["short name, line {line}: \"{short}\" for \"{full}\"".bytes]
  }

  placed.flow.flat_map(child => short_names(child))
    + placed.anchored.flat_map(child => short_names(child))
}

// The lines as code points. A control character is replaced, so no name can start a line of its
// own.
pub spec fn printed(lines: [[u8]]) -> [Int] { lines.flat_map(line => printed_line(line)) }

spec fn printed_line(line: [u8]) -> [Int] {
  utf8_chars(line).map(code => printed_code(code)) + [10]
}

spec fn printed_code(code: Int) -> Int {
  if 0 <= code <= 0x10ffff and Char.of(u32(code)) is some(char) and not char.is_unsafe_to_print() {
    code
  } else {
    0xfffd
  }
}

pub fn heading(scene: Str, count: Size) -> Text {
  claim result.bytes == section_heading(scene, count)

  "{scene}: {if count == 0 { "no problems" } else { count.with_noun("problem", "problems") }}"
}

fn problem_lines(checked: Checked) -> List<Text> {
  claim result.map(line => line.bytes) == numbered(checked.problems)

  List.filled_by(checked.problems.size, at => problem_line(at + 1, checked.problems[at]))
}

pub fn problem_line(number: Int, problem: Problem) -> Text {
  claim result.bytes == signed_decimal(number) + ". ".bytes + entry(problem)

  "{number}. {describe(problem)}"
}

fn describe(problem: Problem) -> Text {
  claim result.bytes == entry(problem)

  "{problem.kind.name}, line {problem.origin.line}: {problem.origin.title} {problem.description}"
}

// A short name isn't a problem, but a producer will want to know of it.
pub fn short_name_lines(placed: Placed) -> List<Text> {
  claim result.map(line => line.bytes) == short_names(placed)

  if placed.text is some(text) and text.is_short() {
    return [
      "short name, line {placed.origin.line}: \"{text.shown.text}\" for \"{text.label.full.text}\"",
    ]
  }

  placed.flow.flat_map(short_name_lines) + placed.anchored.flat_map(short_name_lines)
}

fn not_checked_lines(roster: Roster, scenes: [Checked]) -> List<Text> {
  claim result.map(line => line.bytes) == not_checked(roster, scenes)

  rows = unchecked.rows(roster, unchecked.named_rows(scenes))
  rows.map(row => describe_player(roster.players[row]))
}

pub fn describe_player(player: Player) -> Text {
  claim result.bytes == player_entry(player)

  "not checked: \"{player.name()}\", roster line {player.line}"
}

pub fn text(scenes: [Checked], roster: Roster) -> Text {
  claim is_list_of(result.bytes, scenes, roster)

  var text = ""
  for checked in scenes { add_lines(edit text, lines_of(checked)) }
  add_lines(edit text, not_checked_lines(roster, scenes))

  text
}

fn lines_of(checked: Checked) -> List<Text> {
  claim result.map(line => line.bytes) == section(checked)

  details = problem_lines(checked) + short_name_lines(checked.screen)
  [heading(checked.scene, checked.problems.size)] + details.map(line => "  {line}")
}

pub fn add_lines(edit text: Text, lines: [Text]) {
  claim utf8_chars(text.bytes)
    == utf8_chars((old text).bytes) + printed(lines.map(line => line.bytes))

  for line in lines { add_line(edit text, line) }
}

fn add_line(edit text: Text, line: Str) {
  claim utf8_chars(text.bytes) == utf8_chars((old text).bytes) + printed_line(line.bytes)

  safe = printf.replace_control_chars(line)
  prove utf8_chars(safe.bytes) == safe.char_list().map(char => Int(u32(char)))
  prove utf8_chars(line.bytes) == line.char_list().map(char => Int(u32(char)))
  text.add(safe)
  text.add("\n")
}
