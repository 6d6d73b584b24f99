import ./notation { Mistake }

const sample = `
  font body height=24 {
    range a z 10.1
    chars "il" 4.5
    range U+AC00 힣 20
    chars " " 6
  }
  font small height=12 { range U+0000 U+FFFF 5 }
  `

fn width(text: Str) -> Int { read(sample)["body"].measure(text).x }

test "Korean and Latin text are measured by their own widths" {
  expect read(sample)["body"].measure("가 힣") == Both { x: 46, y: 24 }
  expect read(sample)["small"].measure("이a") == Both { x: 10, y: 12 }
  expect width("") == 0
}

test "a later entry overrides a range" { expect width("il") == 9 }

test "fractions are added exactly, and rounded up once" {
  expect width("a") == 11
  expect width("a".repeat(10)) == 101
  expect width("a".repeat(11)) == 112
}

test "a width that's missing isn't guessed" { expect width("aÉ") fails NoWidth { char: 'É' } }

test "a wrong entry is refused" {
  entry = each(
    "range z a 1",
    "range ab z 1",
    "range U+110000 a 1",
    "range a z",
    "chars a -1",
    "chars a 1px",
    "chars a 0.0000001",
    "chars a 1000001",
    "chars a 1 2",
    "letters a 1",
  )
  expect read("font f height=9 \{\n{entry}\n}") fails Mistake { line: 2, .. }
}

test "a wrong font is refused" {
  font = each("font f height=8", "font g", "font g height=0", "font height=8", "face g height=8")
  expect read("font f height=9\n{font}") fails Mistake { line: 2, .. }
}
