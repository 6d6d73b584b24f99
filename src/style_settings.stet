// Reads an element's size, padding, alignment and anchor from its settings.
import ./anchors { Anchor, Edge, Pin }
import ./geometry { Axis, Both }
import ./notation { Statement, max_pixels }
import ./spacing { Align, Padding }
import ./style { Extent, Kind, Style }

table Position | x: Edge | y: Edge {
  top_left     | :start  | :start
  top          | :center | :start
  top_right    | :end    | :start
  left         | :start  | :center
  center       | :center | :center
  right        | :end    | :center
  bottom_left  | :start  | :end
  bottom       | :center | :end
  bottom_right | :end    | :end
}

pub fn take_style(edit statement: Statement, kind: Kind) -> Style {
  padding = take_padding(edit statement)
  x = take_extent(edit statement, kind, :x, padding.x)
  y = take_extent(edit statement, kind, :y, padding.y)
  gap = if kind.is_container { statement.take_pixels("gap") else 0 } else { 0 }
  Style { extents: Both { x, y }, gap, anchor: take_anchor(edit statement) }
}

// Padding has one, two or four values, in the order that CSS gives them.
fn take_padding(edit statement: Statement) -> Both<Padding> {
  var values = List<Int>()
  for word in statement.take_list("padding") else ["0"] {
    values.push(statement.pixels("padding", word))
  }

  (top, right, bottom, left) = match values {
    [all] => (all, all, all, all)
    [vertical, horizontal] => (vertical, horizontal, vertical, horizontal)
    [first, second, third, fourth] => (first, second, third, fourth)
    else => fail statement.mistake("padding takes one, two or four numbers")
  }

  Both { x: Padding { before: left, after: right }, y: Padding { before: top, after: bottom } }
}

// A size is `120`, `fill`, or a range such as `80..120`, `80..` or `..120`.
fn take_extent(edit statement: Statement, kind: Kind, axis: Axis, padding: Padding) -> Extent {
  extent = Extent { padding, align: take_align(edit statement, kind, axis) }
  key = axis.dimension
  size = statement.take_setting(key) else return extent
  if size == "fill" { return Extent { ..extent, fills: true } }

  (low, some(high)) = size.cut_text("..") else {
    exact = statement.pixels(key, size)
    return Extent { ..extent, least: exact, most: exact }
  }

  least = if low.is_empty() { 0 } else { statement.pixels(key, low) }
  if high.is_empty() { return Extent { ..extent, least } }
  Extent { ..extent, least, most: statement.pixels(key, high, least) }
}

fn take_align(edit statement: Statement, kind: Kind, axis: Axis) -> Align {
  key = "align-{axis.name}"
  word = statement.take_setting(key) else return :start
  if word == axis.start_side { return :start }
  if word == "center" { return :center }
  if word == axis.end_side { return :end }

  can_spread = kind.is_container and axis == kind.direction
  if word == "spread" and can_spread { return :spread }

  choices = [axis.start_side, "center", axis.end_side].join(", ")
    + if can_spread { ", spread" } else { "" }
  fail statement.mistake("{key} takes one of {choices} here, not \"{word}\"")
}

// An offset with no anchor is from the top left.
fn take_anchor(edit statement: Statement) -> Anchor? {
  word = statement.take_setting("anchor")
  x = statement.take_pixels("x", least: -max_pixels)
  y = statement.take_pixels("y", least: -max_pixels)
  if word is none and x is none and y is none { return none }

  position = if word is some(given) { read_position(statement, given) } else { Position.top_left }
  Both {
    x: Pin { edge: position.x, offset: x else 0 },
    y: Pin { edge: position.y, offset: y else 0 },
  }
}

fn Position.word(self) -> Text { @name.replace("_", "-") }

fn read_position(statement: Statement, word: Str) -> Position {
  if Position.all.first_where(position => position.word() == word) is some(found) { return found }

  choices = Position.all.map(position => position.word()).join(", ")
  fail statement.mistake("anchor takes one of {choices}, not \"{word}\"")
}
