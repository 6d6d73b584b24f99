// Generated layouts in which sizes and places matter, and how they're written in the notation.
// layout_model.tests says where everything in them should go.
import ./checking { Inputs }
import ./layout_writer { Blocks, Id, Switches, Writable, sources }
import ./samples

pub const screen_height = 400
pub const line_height = 2
pub const letter_width = 4  // The 1 that ends each name has this width too.
pub const widest_digit = 7

pub type Small = Int where 0 <= it <= 3
pub type Length = Int where 0 <= it <= 120
pub type Offset = Int where -3 <= it <= 3
pub type FullLetters = Int where 1 <= it <= 9
pub type ShortLetters = Int where 0 <= it <= 8  // 0 if there's no short name.
pub type Rule = contents | fill | exactly(Length) | at_least(Length) | at_most(Length)
pub type Side = start | center | end | spread
pub type Sort = panel | row | name
pub type Digits = exact | widest

// A Bool would hide or anchor half of the shapes, and leave few that are lined up. These are true
// less often. An array of Bools wouldn't do, since its items are often generated all alike.
pub data OneInFour { first: Bool, second: Bool }
pub data OneInEight { first: Bool, second: Bool, third: Bool }

// The settings for one axis. `edge` and `offset` count only if the shape is anchored.
pub data Along { rule: Rule, before: Small, after: Small, align: Side, edge: Side, offset: Offset }

pub data Shape {
  sort: Sort,
  along: [Along; 2],  // Horizontal and then vertical, as in each such array.
  gap: Small,
  anchored: OneInFour,
  hidden: OneInEight,
  full_letters: FullLetters,
  short_letters: ShortLetters,
  id: Id,
  digits: Digits?,
  wants_score: Bool,
  is_in_block: Bool,
  wants_panel: Bool,  // Or else a panel is written as a column, or as a box if it's empty.
  children: List<Shape>,
}

pub fn Shape.is_anchored(self) -> Bool { @anchored.first and @anchored.second }
pub fn Shape.is_hidden(self) -> Bool { @hidden.first and @hidden.second and @hidden.third }

pub fn Shape.set_anchored(edit self, is_anchored: Bool) {
  @anchored = OneInFour { first: is_anchored, second: is_anchored }
}

pub fn Shape.unhide(edit self) { @hidden.first = false }

// A name with no short form can be written as a text, with a score of 1 after it.
pub fn Shape.has_score(self) -> Bool { @sort is :name and @short_letters == 0 and @wants_score }

pub fn Shape.full_name(self) -> Text { name_of("f", @full_letters) }
pub fn Shape.short_name(self) -> Text { name_of("s", @short_letters) }

fn name_of(letter: Str, size: Int) -> Text {
  if size == 0 { "" } else { "{letter.repeat(size - 1)}1" }
}

pub fn Sort.main_axis(self) -> Int {
  if self is :row { 0 } else { 1 }
}

pub fn Shape.keyword(self) -> Str {
  if @has_score() { return `text "{name}1"` }
  if @sort is not :panel or @wants_panel { return @sort.name }
  if @children.is_empty() { "box" } else { "column" }
}

Shape is Writable {
  fn wants_block(self) -> Bool { @is_in_block }

  fn source(self, edit blocks: Blocks) -> Text {
    (x, y) = (@along[0], @along[1])
    var text = "{@keyword()} padding={y.before},{x.after},{y.after},{x.before}"
    for axis in 0..2 { text.add(@axis_source(axis)) }
    if @is_hidden() { text.add(" hidden") }
    if @id > 0 { text.add(" id=i{@id}") }
    if @digits is some(digits) { text.add(" digits={digits.name}") }
    if @is_anchored() {
      edges = [side_word(y.edge, 1), side_word(x.edge, 0)].filter(word => word != "center")
      text.add(
        " anchor={if edges.is_empty() { "center" } else { edges.join("-") }} x={x.offset} y={y.offset}"
      )
    }

    if @sort is :name {
      return "each player key={@full_letters}_{@short_letters} \{ {text} }"
    }

    if @keyword() == "box" { return text }
    "{text} gap={@gap} \{\n{sources(@children, edit blocks)}}"
  }
}

fn Shape.axis_source(self, axis: Int) -> Text {
  along = @along[axis]
  key = ["width", "height"][axis]
  size: Text = match along.rule {
    :contents => ""
    :fill => " {key}=fill"
    :exactly(length) => " {key}={length}"
    :at_least(length) => " {key}={length}.."
    :at_most(length) => " {key}=..{length}"
  }

  is_container = @sort is not :name and @keyword() != "box"
  spreads = along.align is :spread and is_container and axis == @sort.main_axis()
  "{size} align-{["x", "y"][axis]}={if spreads { "spread" } else { side_word(along.align, axis) }}"
}

fn side_word(side: Side, axis: Int) -> Text {
  match side {
    :start | :spread => ["left", "top"][axis]
    :center => "center"
    :end => ["right", "bottom"][axis]
  }
}

// The roster has a player for each pair of lengths.
fn every_player() -> Text {
  var text = "key,name,short_name\n"
  for full in 1..=9 {
    for short in 0..=8 {
      text.add("{full}_{short},{name_of("f", full)},{name_of("s", short)}\n")
    }
  }

  text
}

pub fn inputs_for(shapes: [Shape], width: Int, scenes: [Switches], clear: Str) -> Inputs {
  var blocks = Blocks {}
  body = sources(shapes, edit blocks)
  overlay = """
    {blocks.source()}
    screen width={width} height={screen_height} font=f \{
      {layout_writer.ids_for_nobody}
      {body}
    }
    {layout_writer.scene_sources(scenes)}
    """
  widths = "font f height={line_height} \{ range 0 z {letter_width}; chars 8 {widest_digit} }"
  samples.inputs(overlay, clear, every_player(), widths)
}
