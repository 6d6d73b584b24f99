import unicode
import ./notation { Mistake }

const sample = `
  font body height=24 {
    range a z 10.1
    chars "il" 4.5
    range U+AC00 힣 20
    chars " " 6
  }
  font small height=12 { range U+0000 U+FFFF 5 }
  `

fn Font.size_of(self, text: Str, digits: Digits = :exact) -> Both<Pixels> {
  @measure([Run { text, digits }])
}

fn width(text: Str) -> Int { read(sample)["body"].size_of(text).x }

test "Korean and Latin text are measured by their own widths" {
  expect read(sample)["body"].size_of("가 힣") == Both { x: 46, y: 24 }
  expect read(sample)["small"].size_of("이a") == Both { x: 10, y: 12 }
  expect width("") == 0
}

test "a later entry overrides a range" { expect width("il") == 9 }

test "fractions are added exactly, and rounded up once" {
  expect width("a") == 11
  expect width("a".repeat(10)) == 101
  expect width("a".repeat(11)) == 112
}

test "a width that's missing isn't guessed" { expect width("aÉ") fails NoWidth { char: 'É' } }

fn font_with(entries: Str) -> Font { read("font f height=9 \{ {entries} }")["f"] }

test "at their widest, only the digits from 0 to 9 change, and the sum is rounded up once" {
  font = font_with(`range " " "~" 9; chars 0 10.4; chars "/:" 11; chars "１" 30; chars "²٣" 2`)
  expect font.size_of("111", :widest) == Both { x: 32, y: 9 }
  expect font.size_of("111", :exact).x == 27

  other = each("", "a", "/", ":", "１", "²", "٣")
  expect font.size_of(other, :widest) == font.size_of(other, :exact)
}

test "each run counts digits in its own way, and their sum is rounded up once" {
  font = font_with("range 0 9 10.3; chars 1 2.3")
  expect font.measure([Run { text: "1", digits: :exact }, Run { text: "1", digits: :widest }]).x
    == 13
}

test "a digit at its widest needs all ten, and the lowest that's missing is refused" {
  font = font_with("chars 01234568a 10")
  expect font.size_of(each("10", "9", "a1b"), :widest) fails NoWidth { char: '7' }
  expect font.size_of("b1", :widest) fails NoWidth { char: 'b' }
  expect font.size_of("a", :widest).x == 10
  expect font.size_of("10", :exact).x == 20
}

test "a wrong entry is refused" {
  entry = each(
    "range z a 1",
    "range ab z 1",
    "range U+110000 a 1",
    "range a z",
    "chars a -1",
    "chars a 1px",
    "chars a 0.0000001",
    "chars a 1000001",
    "chars a 1 2",
    "letters a 1",
  )
  expect read("font f height=9 \{\n{entry}\n}") fails Mistake { line: 2, .. }
}

test "a wrong font is refused" {
  font = each("font f height=8", "font g", "font g height=0", "font height=8", "face g height=8")
  expect read("font f height=9\n{font}") fails Mistake { line: 2, .. }
}

// Few letters, so that entries often overlap. The last two are neighbors in Unicode too.
const alphabet = ['a', 'b', 'c', '가', '각']

type Letter = Int where 0 <= it < alphabet.size
type Millionths = Int where 0 <= it <= 30_000_000

data Entry { is_range: Bool, ends: (Letter, Letter), width: Millionths }

fn Entry.source(self) -> Text {
  (first, last) = (alphabet[min(@ends.0, @ends.1)], alphabet[max(@ends.0, @ends.1)])
  letters = if @is_range { "range {first} U+{Int(last).hex(4)}" } else { "chars {first}{last}" }
  "{letters} {@width / 1_000_000}.{(@width % 1_000_000).zero_pad(6)}\n"
}

fn Entry.covers(self, letter: Letter) -> Bool {
  if @is_range {
    return min(@ends.0, @ends.1) <= letter <= max(@ends.0, @ends.1)
  }

  letter == @ends.0 or letter == @ends.1
}

test "each character has the width that the file gives it last" (
  entries: List<Entry>,
  letters: List<Letter>,
) {
  font = read("font f height=9 \{\n{entries.map(entry => entry.source()).join("")}}")["f"]
  var text = "", total = 0
  for letter in letters {
    added = alphabet[letter]
    text.push_char(added)
    entry = entries.last_where(each => each.covers(letter)) else {
      expect font.size_of(text) fails NoWidth { char: added }
      return
    }

    total += entry.width
    expect font.size_of(text).x == total.ceil_div(1_000_000)
  }
}

test "any score at its widest is just as wide as the widest score" (widths: [Millionths; 11]) {
  entries = List.filled_by(11, at => {
    "chars {"0123456789:"[at..at + 1]} {widths[at] / 1_000_000}.{(widths[at] % 1_000_000).zero_pad(6)}"
  })

  font = font_with(entries.join(";"))
  scores = List.filled_by(100, number => "{number / 10}:{number % 10}")
  widest = scores.map(score => font.size_of(score, :exact).x).max()
  for score in scores { expect font.size_of(score, :widest).x == widest }
}

fn changed_by(entry: Str) -> Set<Char> { Set.of(font_with(entry).advances.keys()) }

test "an entry for any character that has another spelling changes only that character" {
  set_time_limit(120s)
  for code in 0..=0x10ffff {
    char = Char.of(u32(code)) else continue
    if unicode.nfd("{char}") == "{char}" { continue }

    for word in ["{char}", "\"{char}\""] {
      expect changed_by("chars {word} 1") == Set.of([char])
      expect changed_by("range {word} {word} 1") == Set.of([char])
    }
  }
}

// One character, as it may be saved.
table Spelling         | saved: Str                 | meant: Char {
  letter               | "K"                        | 'K'
  kelvin_sign          | "\u{212a}"                 | '\u{212a}'
  greek_question_mark  | "\u{37e}"                  | '\u{37e}'
  hanja                | "\u{f900}"                 | '\u{f900}'
  split_by_normalizing | "\u{958}"                  | '\u{958}'
  tone_mark            | "\u{341}"                  | '\u{341}'
  syllable             | "가"                       | '가'
  separate_letters     | "\u{1100}\u{1175}\u{11b7}" | '김'
  letter_and_mark      | "e\u{301}"                 | '\u{e9}'
  letter_and_marks     | "e\u{302}\u{323}"          | '\u{1ec7}'
}

test "chars changes exactly the characters that it gives" (
  first: Spelling,
  others: List<Spelling>,
) {
  spellings = [first] + others
  word = spellings.map(spelling => spelling.saved).join("")
  for quote in ["", "\""] {
    expect changed_by("chars {quote}{word}{quote} 1")
      == Set.of(spellings.map(spelling => spelling.meant))
  }
}

test "a range changes exactly the characters between its ends" {
  (first, last) = (each(Spelling.all), each(Spelling.all))
  entry = "range {first.saved} \"{last.saved}\" 1"
  if first.meant > last.meant {
    expect changed_by(entry) fails Mistake { message: "this range ends before it starts", .. }
  } else {
    expect changed_by(entry)
      == changed_by("range U+{Int(first.meant).hex(4)} U+{Int(last.meant).hex(4)} 1")
  }
}

test "a font's name is normalized, as it is in the layout" {
  expect read("font \u{212a}\u{1100}\u{1161} height=9").keys() == ["K가"]
}
