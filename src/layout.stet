// The layout file: what's on the screen, and what each scene shows of it.
import ./fonts { Digits }
import ./geometry { Rect, rect }
import ./notation { Mistake, Statement }
import ./roster { Filter }
import ./style { Kind, Style }
import ./style_settings { take_style }
import ./template { Piece }

pub type Layout {
  pub readonly screen: Element,
  pub readonly blocks: Map<Text, List<Part>>,
  pub readonly scenes: List<Scene>,
  pub readonly filters: Set<Filter>,  // Those of all its repeats.
}

pub fn Layout.screen_rect(self) -> Rect {
  rect(0, 0, @screen.style.extents.x.least, @screen.style.extents.y.least)
}

pub fn Layout.has_scene(self, name: Str) -> Bool { @scenes.any(scene => scene.name == name) }

pub data Element {
  kind: Kind,
  line: Int,
  id: Text?,
  is_hidden: Bool,  // Unless a scene shows it.
  style: Style,
  font: Text?,
  digits: Digits?,
  text: List<Piece>,
  body: List<Part>,
}

pub type Part = element(Element) | repeat(Repeat) | use(block: Text, line: Int)

// `each player`, or `each` with a column's name, which repeats once for each of that column's
// values.
pub data Repeat {
  line: Int,
  column: Text?,
  filters: Map<Text, Text>,  // The values that a player's columns have to have.
  is_optional: Bool,         // Whether a filter's value may be absent from the roster.
  body: List<Part>,
}

pub data Scene { name: Text, line: Int, shows: List<Text>, hides: List<Text> }

pub fn Scene.is_showing(self, element: Element) -> Bool {
  id = element.id else return not element.is_hidden
  not @hides.has(id) and (@shows.has(id) or not element.is_hidden)
}

// What has been read so far.
type Reader {
  screen: Element? = none,
  blocks: Map<Text, List<Part>> = Map(),
  scenes: List<Scene> = [],
  ids: Set<Text> = Set(),
  filters: Set<Filter> = Set(),
}

pub fn read(text: Str) -> Layout {
  var reader = Reader {}
  for statement in notation.parse(text) {
    match statement.keyword {
      "screen" => reader.add_screen(statement)
      "block" => reader.add_block(statement)
      "scene" => reader.add_scene(statement)
      else => fail statement.mistake("expected screen, block or scene, not \"{statement.keyword}\"")
    }
  }

  screen = reader.screen else fail Mistake { line: 1, message: "the layout has no screen" }
  if reader.scenes.is_empty() { fail Mistake { line: 1, message: "the layout has no scene" } }

  layout = Layout { screen, blocks: reader.blocks, scenes: reader.scenes, filters: reader.filters }
  for scene in layout.scenes {
    for id in scene.shows + scene.hides {
      if not reader.ids.has(id) {
        fail Mistake { line: scene.line, message: "nothing has id={id}" }
      }
    }

    if layout.missing_id(scene) is some(id) {
      fail Mistake {
        line: scene.line,
        message: "this scene can't show {id}, which is only in a block that's never used or inside something hidden",
      }
    }
  }

  layout
}

// The first id that the scene asks to show and wouldn't have, even if every repeat found somebody.
fn Layout.missing_id(self, scene: Scene) -> Text? {
  if scene.shows.is_empty() { return none }

  var reached = Reached {}
  reached.add(@screen.body, scene)

  // A block is used only below its end, so going up the file finds each one's uses before it.
  for name in reverse @blocks.keys() {
    if reached.blocks.has(name) { reached.add(@blocks[name], scene) }
  }

  scene.shows.first_where(id => not reached.ids.has(id))
}

// The ids and the blocks that a scene has been found to have.
type Reached { ids: Set<Text> = Set(), blocks: Set<Text> = Set() }

fn Reached.add(edit self, body: [Part], scene: Scene) {
  for part in body {
    match part {
      :element(element) => if scene.is_showing(element) {
        if element.id is some(id) { @ids.add(id) }
        @add(element.body, scene)
      }
      :repeat(repeat) => @add(repeat.body, scene)
      :use(block, _) => @blocks.add(block)
    }
  }
}

fn Reader.add_screen(edit self, take statement: Statement) {
  if @screen is not none { fail statement.mistake("the layout already has a screen") }

  screen = @element(statement, :screen)
  for extent in [screen.style.extents.x, screen.style.extents.y] {
    if extent.least == 0 or extent.most != extent.least {
      fail Mistake {
        line: screen.line,
        message: "screen needs a size, such as width=1920 height=1080",
      }
    }
  }

  if screen.id is not none or screen.is_hidden or screen.style.anchor is not none {
    fail Mistake {
      line: screen.line,
      message: "screen can't have an id or an anchor, or be hidden",
    }
  }

  @screen = screen
}

fn Reader.add_block(edit self, take statement: Statement) {
  name = statement.need_argument("a name")
  if @blocks.has(name) {
    fail statement.mistake("there's already a block named \"{name}\"")
  }

  body = @body(edit statement)
  statement.finish()
  @blocks[name] = body
}

// A block has to be complete before it's used, so none can contain itself.
fn Reader.use(self, take statement: Statement) -> Part {
  name = statement.need_argument("a block's name")
  if not @blocks.has(name) {
    fail statement.mistake("no block named \"{name}\" ends above this line")
  }

  statement.finish()
  :use(name, statement.line)
}

fn Reader.add_scene(edit self, take statement: Statement) {
  name = statement.need_argument("a name")
  if @scenes.any(scene => scene.name == name) {
    fail statement.mistake("there's already a scene named \"{name}\"")
  }

  shows = statement.take_list("show") else []
  hides = statement.take_list("hide") else []
  if shows.first_where(id => hides.has(id)) is some(both) {
    fail statement.mistake("this scene both shows and hides {both}")
  }

  statement.finish()
  @scenes.push(Scene { name, line: statement.line, shows, hides })
}

fn Reader.element(edit self, take statement: Statement, kind: Kind) -> Element {
  text = if kind is :text { take_text(edit statement) } else { [] }
  is_hidden = statement.take_word("hidden")
  id = statement.take_setting("id")
  if id is some(known) { @ids.add(known) }

  font = statement.take_setting("font")
  digits = take_digits(edit statement)
  style = take_style(edit statement, kind)
  body = if kind.is_container { @body(edit statement) } else { [] }
  statement.finish()
  Element { kind, line: statement.line, id, is_hidden, style, font, digits, text, body }
}

fn take_digits(edit statement: Statement) -> Digits? {
  word = try statement.take_setting("digits")
  if Digits.from_name(word) is some(digits) { return digits }
  fail statement.mistake("digits takes exact or widest, not \"{word}\"")
}

fn take_text(edit statement: Statement) -> List<Piece> {
  template.parse(statement.need_argument("its text"))
    else fail statement.mistake(`write a column as {column}, and a brace as {{ or }}`)
}

fn Reader.repeat(edit self, take statement: Statement) -> Repeat {
  over = statement.need_argument("the word player, or a column of the roster")
  column: Text? = if over == "player" { none } else { over }
  filters = statement.take_settings()
  for filtered, value in filters { @filters.add(Filter { column: filtered, value }) }

  is_optional = statement.take_word("optional")
  body = @body(edit statement)
  statement.finish()
  Repeat { line: statement.line, column, filters, is_optional, body }
}

fn Reader.body(edit self, edit parent: Statement) -> List<Part> {
  var body = List<Part>()
  for statement in parent.take_body() { body.push(@part(statement)) }
  body
}

fn Reader.part(edit self, take statement: Statement) -> Part {
  if statement.keyword == "each" { return :repeat(@repeat(statement)) }
  if statement.keyword == "use" { return @use(statement) }
  if Kind.from_name(statement.keyword) is some(kind) and kind is not :screen {
    return :element(@element(statement, kind))
  }

  fail statement.mistake(
    "expected panel, row, column, box, text, name, each or use, not \"{statement.keyword}\""
  )
}
