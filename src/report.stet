// The list of problems, as a person reads it.
import printf
import ./checking { Checked, Problem }
import ./placing { Placed }

pub fn heading(checked: Checked) -> Text {
  count = checked.problems.size
  "{checked.scene}: {if count == 0 { "no problems" } else { count.with_noun("problem", "problems") }}"
}

pub fn problem_lines(checked: Checked) -> List<Text> {
  List.filled_by(checked.problems.size, at => "{at + 1}. {describe(checked.problems[at])}")
}

fn describe(problem: Problem) -> Text {
  "{problem.kind.name}, line {problem.origin.line}: {problem.origin.title} {problem.description}"
}

// A short name isn't a problem, but a producer will want to know of it.
fn short_name_lines(placed: Placed) -> List<Text> {
  if placed.text is some(text) and text.is_short() {
    return [
      "short name, line {placed.origin.line}: \"{text.shown.text}\" for \"{text.label.full.text}\"",
    ]
  }

  placed.flow.flat_map(short_name_lines) + placed.anchored.flat_map(short_name_lines)
}

pub fn text(scenes: [Checked]) -> Text {
  var lines = List<Text>()
  for checked in scenes {
    lines.push(heading(checked))
    for line in problem_lines(checked) + short_name_lines(checked.screen) { lines.push("  {line}") }
  }

  lines.map(line => "{printf.replace_control_chars(line)}\n").join("")
}
