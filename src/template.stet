// A text that has roster columns in it, such as "{team} · {role}".
import scan

const braces = ascii_set(`{}`)

pub type Piece = literal(Text) | column(Text)

// A doubled brace stands for the brace itself. Returns none if a brace is left unmatched.
pub fn parse(text: Str) -> List<Piece>? {
  var pieces = List<Piece>(), input = scan.new(text)
  while not input.is_at_end() {
    if input.eat(`{{`) {
      pieces.push(:literal(`{`))
    } else if input.eat(`}}`) {
      pieces.push(:literal(`}`))
    } else if input.eat(`{`) {
      column = input.eat_until_one_of(braces)
      if column.is_empty() or not input.eat(`}`) { return none }
      pieces.push(:column(column))
    } else if input.eat(`}`) {
      return none
    } else {
      pieces.push(:literal(input.eat_until_one_of(braces)))
    }
  }

  pieces
}

expect parse(`#{seed} {{}}`)
  == [:literal("#"), :column("seed"), :literal(" "), :literal(`{`), :literal(`}`)]

expect parse(each(`{a`, `a}`, `{}`, `{a{b}`)) is none
