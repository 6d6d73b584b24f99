// The widths file, which gives each font's line height and the width of each of its characters.
import ./geometry { Both, Pixels }
import ./notation { Statement, max_pixels }

type Advance = Decimal(6)
const units_per_pixel = 1_000_000

pub type Font { pub readonly height: Pixels, advances: Map<Char, Advance> }
  claim every _, advance in @advances { advance.units >= 0 }

pub data NoWidth { char: Char }

// Whether each digit has its own width, or counts as wide as the widest of the ten.
pub type Digits = exact | widest

const ten_digits = ['0', '1', '2', '3', '4', '5', '6', '7', '8', '9']

// A part of a text, with how its digits count.
pub data Run { text: Text, digits: Digits }

// The fewest whole pixels that hold all the characters, or none if one of them has no width.
pub spec fn Font.width_of(self, runs: [Run]) -> Int? {
  if not every run in runs { @has_widths_for(run) } { return none }
  runs.sum(run => @millionths(run.chars(), run.digits)).ceil_div(1_000_000)
}

pub spec fn Run.chars(self) -> [Char] { @text.chars.remaining() }

spec fn Font.has_widths_for(self, run: Run) -> Bool {
  every char in run.chars() { @counted(char, run.digits) is not none }
}

spec fn Font.millionths(self, chars: [Char], digits: Digits) -> Int {
  chars.sum(char => @counted(char, digits) else 0)
}

// How many millionths of a pixel a character counts for, or none if that would be a guess.
spec fn Font.counted(self, char: Char, digits: Digits) -> Int? {
  // No digit counts for more than some digit really needs.
  claim if char is '0'..='9' and result is not none {
    any digit, advance in @advances { digit is '0'..='9' and advance.units == result }
  }

  if digits is :exact or char is not '0'..='9' { return @advances.get(char)?.units }
  if not every digit in ten_digits { @advances.has(digit) } { return none }
  ten_digits.map(digit => @advances.get(digit)?.units else 0).max()
}

// The widths are added exactly and rounded up once, so that no part of a pixel is clipped.
pub fn Font.measure(self, runs: [Run]) -> Both<Pixels> {
  claim if succeeds { @width_of(runs) == result.x and result.y == @height }

  // A width is never guessed, and the character that's blamed is one that's needed and has none.
  claim fails == (@width_of(runs) is none)
  claim if fails NoWidth { char } {
    any run in runs { @lacks(char, run) }
  }

  var units: i128 = 0
  for run in runs { units += @run_units(run) }
  Both { x: Int((units + units_per_pixel - 1) / units_per_pixel), y: @height }
}

spec fn Font.lacks(self, char: Char, run: Run) -> Bool {
  if run.digits is :widest and char is '0'..='9' {
    @is_lowest_missing_digit(char) and any shown in run.chars() { shown is '0'..='9' }
  } else {
    run.chars().has(char) and not @advances.has(char)
  }
}

fn Font.run_units(self, run: Run) -> i128 {
  claim if succeeds {
    result == @millionths(run.chars(), run.digits) and result >= 0
  }

  claim succeeds == @has_widths_for(run)
  claim if fails NoWidth { char } { @lacks(char, run) }

  var units: i128 = 0
  spec var done: [Char] = []
  for char in run.text.chars {
    invariant run.chars() == done + _rest.chars.remaining()
    invariant units == @millionths(done, run.digits)
    invariant every each in done { @counted(each, run.digits) is not none }

    spec done += [char]
    units += if run.digits is :widest and char.is_digit() {
      @widest_digit_units()
    } else {
      @units(char)
    }
  }

  units
}

fn Font.units(self, char: Char) -> Int { @advances.get(char)?.units else fail NoWidth { char } }

fn Font.widest_digit_units(self) -> Int {
  claim if succeeds { @counted('0', :widest) == result }
  claim if fails NoWidth { char } { @is_lowest_missing_digit(char) }

  var widest = 0
  for digit in ten_digits { widest = max(widest, @units(digit)) }
  widest
}

spec fn Font.is_lowest_missing_digit(self, char: Char) -> Bool {
  char is '0'..='9' and not @advances.has(char) and every lower: Char {
    if '0' <= lower < char { @advances.has(lower) }
  }
}

// No score or clock on air can need more room than was measured for it.
pub proof fn widest_holds_any_digits(font: Font, written: [Run], on_air: [Run]) {
  require written.size == on_air.size
  require every at, run in written { run.can_become(on_air[at]) }

  claim if font.width_of(written) is some(measured) {
    font.width_of(on_air) is some(needed) and needed <= measured
  }

  prove every at, run in written { font.holds(run, on_air[at]) } by {
    run_holds_any_digits(font, run, on_air[at])
  }
}

proof fn run_holds_any_digits(font: Font, written: Run, on_air: Run) {
  require written.can_become(on_air)
  claim font.holds(written, on_air)
}

spec fn Font.holds(self, written: Run, on_air: Run) -> Bool {
  if not @has_widths_for(written) { return true }
  @has_widths_for(on_air)
    and @millionths(on_air.chars(), on_air.digits) <= @millionths(written.chars(), written.digits)
}

// On air, each digit has its own width, and those that were measured at their widest may change.
pub spec fn Run.can_become(self, on_air: Run) -> Bool {
  shown = on_air.chars()
  on_air.digits is :exact and shown.size == @chars().size and every at, char in @chars() {
    shown[at] == char or (@digits is :widest and char is '0'..='9' and shown[at] is '0'..='9')
  }
}

pub fn read(text: Str) -> Map<Text, Font> {
  var fonts = Map<Text, Font>(), statements = notation.parse(text)
  for edit statement in statements {
    if statement.keyword != "font" {
      fail statement.mistake("expected font, not \"{statement.keyword}\"")
    }

    name = statement.need_argument("a name")
    if fonts.has(name) {
      fail statement.mistake("there's already a font named \"{name}\"")
    }

    var font = Font { height: statement.need_pixels("height", least: 1), advances: Map() }
    for entry in statement.take_body() { font.add_entry(entry) }
    statement.finish()
    fonts[name] = font
  }

  fonts
}

// A later entry overrides an earlier one, so that a range can have exceptions.
fn Font.add_entry(edit self, take entry: Statement) {
  chars = match entry.keyword {
    "chars" => entry.need_characters("some characters and a width").char_list()
    "range" => read_range(edit entry)
    else => fail entry.mistake("expected chars or range, not \"{entry.keyword}\"")
  }

  advance = read_advance(edit entry)
  entry.finish()
  for char in chars { @advances[char] = advance }
}

fn read_range(edit entry: Statement) -> List<Char> {
  first = Int(read_char(edit entry))
  last = Int(read_char(edit entry))
  if first > last { fail entry.mistake("this range ends before it starts") }

  var chars = List<Char>()
  for code in first..=last {
    if Char.of(u32(code)) is some(char) { chars.push(char) }  // Surrogates aren't characters.
  }

  chars
}

fn read_char(edit entry: Statement) -> Char {
  word = entry.need_characters("a first character, a last one and a width")
  if word.char_list() is [only] { return only }
  from_code(word)
    else fail entry.mistake("expected one character or a code like U+AC00, not \"{word}\"")
}

fn from_code(word: Str) -> Char? {
  digits = try word.strip_prefix("U+")
  Char.of(try u32.of(try digits.parse_digits(16)))
}

fn read_advance(edit entry: Statement) -> Advance {
  word = entry.need_argument("a width")
  if Advance.read(word) is some(advance) and 0 <= advance.units <= max_pixels * units_per_pixel {
    return advance
  }

  fail entry.mistake(
    "expected a width from 0 to {max_pixels} with up to 6 decimals, not \"{word}\""
  )
}
