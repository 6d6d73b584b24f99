// The list of problems, as a person reads it.
import printf
import ./checking { Checked, Problem }

pub fn heading(checked: Checked) -> Text {
  count = checked.problems.size
  "{checked.scene}: {if count == 0 { "no problems" } else { count.with_noun("problem", "problems") }}"
}

pub fn problem_lines(checked: Checked) -> List<Text> {
  List.filled_by(checked.problems.size, at => "{at + 1}. {describe(checked.problems[at])}")
}

fn describe(problem: Problem) -> Text {
  "{problem.kind.name}, line {problem.origin.line}: {problem.origin.title} {problem.description}"
}

pub fn text(scenes: [Checked]) -> Text {
  var lines = List<Text>()
  for checked in scenes {
    lines.push(heading(checked))
    for line in problem_lines(checked) { lines.push("  {line}") }
  }

  lines.map(line => "{printf.replace_control_chars(line)}\n").join("")
}
