// The notation that the layout, the widths and the clear areas share. A statement is a keyword,
// then arguments and key=value settings, then perhaps more statements in braces:
//
//     panel score gap=4 { text "1 : 0"; box width=20 }  # a comment
//
// Words and texts are normalized, since Korean can be saved as syllables or as their separate
// letters.
import scan
import unicode

// Something that's wrong with an input file.
pub data Mistake { line: Int, message: Text }

pub type Statement {
  pub readonly line: Int,
  pub readonly keyword: Text,
  arguments: Deque<Text> = Deque(),  // As written. Each is normalized when it's taken.
  settings: Map<Text, Text> = Map(),
  body: List<Statement> = [],
}

// These are far beyond any real overlay. They keep sums from overflowing, and the stack too.
pub const max_pixels = 1_000_000
pub const max_nesting = 200

const blanks = ascii_set(" \t")
const word_ends = ascii_set(" \t\n\{};=#\"")

type Parser { input: scan.Scanner, line: Int = 1 }

pub fn parse(text: Str) -> List<Statement> {
  // A line may end in LF, CR LF or CR, and the parser sees only LF.
  plain = text.trim_prefix("\u{feff}").replace("\r\n", "\n").replace("\r", "\n")
  var parser = Parser { input: scan.new(plain) }
  statements = parser.statements(depth: 0)
  if not parser.input.is_at_end() { fail parser.mistake("this } closes nothing") }
  statements
}

fn Parser.mistake(self, message: Str) -> Mistake { Mistake { line: @line, message } }

// Reads up to a closing brace or the end of the text.
fn Parser.statements(edit self, depth: Int) -> List<Statement> {
  if depth > max_nesting { fail @mistake("this is nested more than {max_nesting} deep") }

  var statements = List<Statement>()
  loop {
    match @peek() {
      none | some('}') => return statements
      some('\n' | ';') => if @input.next() == '\n' { @line += 1 }
      some(_) => statements.push(@statement(depth))
    }
  }
}

fn Parser.statement(edit self, depth: Int) -> Statement {
  var statement = Statement { line: @line, keyword: unicode.nfc(@atom()) }
  while @peek() is some(next) and next is not ('\n' | ';' | '{' | '}') {
    word = @atom()
    if not @input.eat("=") {
      statement.arguments.push_back(word)
      continue
    }

    key = unicode.nfc(word)
    if statement.settings.has(key) { fail @mistake("{key} is set twice") }
    statement.settings[key] = unicode.nfc(@atom())
  }

  if @input.eat("\{") {
    statement.body = @statements(depth + 1)
    if not @input.eat("}") {
      fail statement.mistake("the \{ on this line is never closed")
    }
  }

  statement
}

// Skips blanks and a comment, and returns the byte after them.
fn Parser.peek(edit self) -> u8? {
  @input.skip_while(blanks)
  if @input.eat("#") { _ = @input.eat_until('\n') }
  @input.peek_byte()
}

// Reads a word or a quoted text, as it's written.
fn Parser.atom(edit self) -> Text {
  if @input.eat("\"") { return @rest_of_quoted() }

  word = @input.eat_until_one_of(word_ends)
  if word.is_empty() { fail @mistake("expected a word or a quoted text") }

  // As a comment, the # in id=seed#1 would drop the rest of its line unnoticed.
  if @input.peek_byte() == '#' {
    fail @mistake(
      "a # can't directly follow \"{word}\". Put the value in quotes, or a space before the comment"
    )
  }

  word
}

fn Parser.rest_of_quoted(edit self) -> Text {
  var text = ""
  loop {
    match @input.next() {
      none | some('\n') => fail @mistake("a quoted text has to end on the line where it starts")
      some('"') => return text
      some('\\') => match @input.next() {
        some(escaped) if escaped is '"' | '\\' => text.push_char(escaped)
        else => fail @mistake(`in a quoted text, \ has to be followed by " or \`)
      }
      some(other) => text.push_char(other)
    }
  }
}

// A reader takes the parts that it knows from a statement, and then calls `finish`, so that nothing
// that's misspelled can be ignored.

pub fn Statement.mistake(self, message: Str) -> Mistake { Mistake { line: @line, message } }

pub fn Statement.take_argument(edit self) -> Text? {
  @arguments.pop_front().map(word => unicode.nfc(word))
}

fn Statement.next_argument(self) -> Text? { @arguments.first().map(word => unicode.nfc(word)) }

pub fn Statement.need_argument(edit self, what: Str) -> Text {
  @take_argument() else fail @mistake("{@keyword} needs {what}")
}

// Takes an argument that lists characters. One that normalizing would replace even by itself, such
// as the Kelvin sign, keeps its own code, and only what's between those is normalized.
pub fn Statement.need_characters(edit self, what: Str) -> Text {
  written = @arguments.pop_front() else fail @mistake("{@keyword} needs {what}")
  var characters = "", between = ""
  for char in written.chars {
    if unicode.nfc("{char}") == "{char}" {
      between.push_char(char)
    } else {
      characters.add("{unicode.nfc(between)}{char}")
      between.clear()
    }
  }

  characters + unicode.nfc(between)
}

// Takes the next argument if it's this word.
pub fn Statement.take_word(edit self, word: Str) -> Bool {
  if @next_argument() != word { return false }
  _ = @take_argument()
  true
}

pub fn Statement.take_setting(edit self, key: Str) -> Text? { @settings.swap_remove(key) }

// Takes a setting such as `hide=score,clock`.
pub fn Statement.take_list(edit self, key: Str) -> List<Text>? {
  @take_setting(key).map(list => list.split(',').map(item => Text(item)))
}

pub fn Statement.take_settings(edit self) -> Map<Text, Text> { replace(edit @settings, Map()) }

pub fn Statement.take_body(edit self) -> List<Statement> { replace(edit @body, []) }

pub fn Statement.take_pixels(edit self, key: Str, least: Int = 0) -> Int? {
  value = try @take_setting(key)
  @pixels(key, value, least)
}

pub fn Statement.need_pixels(edit self, key: Str, least: Int = 0) -> Int {
  @take_pixels(key, least) else fail @mistake("{@keyword} needs {key}=")
}

pub fn Statement.pixels(self, key: Str, value: Str, least: Int = 0) -> Int {
  if value.to_int() is some(number) and least <= number <= max_pixels { return number }
  fail @mistake("{key} takes whole pixels from {least} to {max_pixels}, not \"{value}\"")
}

pub fn Statement.finish(self) {
  if @next_argument() is some(extra) {
    fail @mistake("didn't expect \"{extra}\" in this {@keyword}")
  }

  if @settings.keys().first() is some(key) { fail @mistake("this {@keyword} can't have {key}=") }
  if not @body.is_empty() { fail @mistake("{@keyword} can't have anything inside it") }
}
