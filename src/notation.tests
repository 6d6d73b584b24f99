fn Statement.outline(take self) -> Text {
  var parts: List<Text> = ["{@line}:{@keyword}"]
  while @take_argument() is some(argument) { parts.push("<{argument}>") }
  for key, value in @settings { parts.push("{key}=<{value}>") }
  if not @body.is_empty() {
    parts.push("({@body.map(inner => inner.outline()).join(", ")})")
  }

  parts.join(" ")
}

fn outline(text: Str) -> Text { parse(text).map(statement => statement.outline()).join(", ") }

test "statements end at a new line, a semicolon or a brace" {
  expect outline("\u{feff}# top\r\npanel a gap=4 \{ # why\r\n  box; row \{ box }\n}\nscene b")
    == "2:panel <a> gap=<4> (3:box, 3:row (3:box)), 5:scene <b>"
  expect outline(" \n# nothing") == ""
}

table LineEnd | text: Str {
  lf          | "\n"
  cr_lf       | "\r\n"
  cr          | "\r"
}

data SampleLine { has_statement: Bool, has_comment: Bool, end: LineEnd }

test "each line's statement is read, whatever its comment and its ending" (
  lines: List<SampleLine>,
) {
  var text = "", expected = List<Text>()
  for at, line in lines {
    // The space keeps one line's CR apart from the next one's LF.
    text.add(if line.has_statement { "box n={at}" } else { " " })
    if line.has_comment { text.add(` # a "note; {`) }
    text.add(line.end.text)
    if line.has_statement { expected.push("{at + 1}:box n=<{at}>") }
  }

  expect outline(text) == expected.join(", ")
}

// The ways that a line can end, before a #.
table Ending        | source: Str       | is_word: Bool {
  nothing           | ""                | false
  keyword           | "box"             | true
  argument          | "text 한"         | true
  value             | "box id=seed"     | true
  list              | "scene s hide=a," | true
  word_after_quotes | `text "a"b`       | true
  quoted_argument   | `text "a#"`       | false
  quoted_value      | `box id="a"`      | false
  space             | "box "            | false
  tab               | "box\t"           | false
  semicolon         | "box;"            | false
  brace             | `row {box}`       | false
  comment           | "box #a"          | false
}

test "a # that touches a word is refused on its line, and any other drops only its comment" (
  lines: List<(Ending, LineEnd)>,
  comment: Text,
) {
  rest = comment.replace("\n", "").replace("\r", "")
  text = lines.map(((ending, end)) => "{ending.source}#{rest}{end.text}").join("")
  if lines.find_where(((ending, _)) => ending.is_word) is some(at) {
    expect parse(text) fails Mistake { line: at + 1, .. }
  } else {
    expect outline(text) == outline(lines.map(((ending, _)) => ending.source).join("\n"))
  }
}

test "a quoted text can hold the notation's own marks" {
  expect outline(`text "#1 {a}; \"b\" \\" team="Gen G"`) == `1:text <#1 {a}; "b" \> team=<Gen G>`
}

test "Korean letters are joined into syllables" {
  expect outline("text \"\u{1112}\u{1161}\u{11ab}\"") == "1:text <한>"
  expect outline("_ _ _=_".replace("_", "\u{1100}\u{1161}")) == "1:가 <가> 가=<가>"
}

test "a mistake is reported with its line" {
  expect parse("a\nb \{\nc") fails Mistake {
    line: 2,
    message: `the { on this line is never closed`,
  }

  expect parse("a\n}") fails Mistake { line: 2, message: "this } closes nothing" }
  expect parse("a x=1 x=2") fails Mistake { line: 1, message: "x is set twice" }
  expect parse(each("a x=", "a x=#1", "a x = 1", "\{ a }")) fails Mistake {
    line: 1,
    message: "expected a word or a quoted text",
  }

  expect parse(each("a \"b\nc\"", `a "\n"`)) fails Mistake { line: 1, .. }
}

test "nesting is limited" {
  expect parse("a \{".repeat(200) + "}".repeat(200)).size == 1
  expect parse("a \{".repeat(201)) fails Mistake {
    message: "this is nested more than 200 deep",
    ..,
  }
}

test "whatever a reader doesn't take is refused" {
  var box = parse("box logo width=4 \{ row }").remove(0)
  expect box.finish() fails Mistake { message: `didn't expect "logo" in this box`, .. }
  expect box.take_argument() == "logo"
  expect box.finish() fails Mistake { message: "this box can't have width=", .. }
  expect box.need_pixels("width") == 4
  expect box.finish() fails Mistake { message: "box can't have anything inside it", .. }
  expect box.take_body().size == 1
  box.finish()
}

test "pixels are whole and in range" {
  var box =
    parse("box width={each("-1", "1.5", "1000001", "99999999999999999999", "wide")}").remove(0)
  expect box.take_pixels("width") fails Mistake { line: 1, .. }
}
