// Works out what one scene shows: leaves out what's hidden, repeats blocks for the roster's
// players, and measures the text.
import ./fonts { Font, NoWidth }
import ./layout { Element, Layout, Part, Repeat, Scene }
import ./notation { Mistake, max_nesting }
import ./roster { Player, Roster }
import ./sizing { Label, Line, Node, Origin }

type Resolver {
  layout: read Layout,
  scene: read Scene,
  roster: read Roster,
  fonts: read Map<Text, Font>,
}

// What an element inherits from those around it.
data Scope {
  rows: Frozen<List<Int>>,  // Positions in the roster. An `each` narrows them, but never to none.
  path: List<Text> = [],
  font: Text? = none,
  depth: Int = 0,
}

// Returns the screen's node. A Mistake's line is in the layout.
pub fn resolve(layout: Layout, scene: Scene, roster: Roster, fonts: Map<Text, Font>) -> Node {
  everyone = Scope { rows: Frozen.of(List.filled_by(roster.players.size, row => row)) }
  Resolver { layout, scene, roster, fonts }.node(layout.screen, everyone)
}

fn Resolver.add(self, edit nodes: List<Node>, part: Part, scope: Scope) {
  // A hidden element isn't among its container's children, so it has neither a size nor a gap.
  claim if part is :element(element) and not @scene.is_showing(element) {
    succeeds and identical(nodes, old nodes)
  }

  match part {
    :element(element) => if @scene.is_showing(element) { nodes.push(@node(element, scope)) }
    :repeat(repeat) => for inner in @repetitions(repeat, scope) {
      @add_body(edit nodes, repeat.body, repeat.line, inner)
    }
    :use(block, line) => @add_body(edit nodes, @layout.blocks[block], line, scope)
  }
}

// The parser has limited how deep each block is, but not a chain of blocks that use each other.
fn Resolver.add_body(self, edit nodes: List<Node>, body: [Part], line: Int, take scope: Scope) {
  if scope.depth == max_nesting and not body.is_empty() {
    fail Mistake { line, message: "with its blocks, this is nested more than {max_nesting} deep" }
  }

  scope.depth += 1
  for part in body { @add(edit nodes, part, scope) }
}

fn Resolver.repetitions(self, repeat: Repeat, scope: Scope) -> List<Scope> {
  var rows = copy scope.rows[..]
  for column, value in repeat.filters {
    @require_column(column, repeat.line)
    if not repeat.is_optional and not @roster.players.any(player => player.cell(column) == value) {
      fail Mistake {
        line: repeat.line,
        message: "no player has {column}={value}. If that's expected, add the word optional",
      }
    }

    rows.retain(row => @player(row).cell(column) == value)
  }

  column = repeat.column else return rows.map(row => scope.narrowed(@player(row).name(), [row]))
  @require_column(column, repeat.line)

  var groups = Map<Text, List<Int>>()
  for row in rows {
    groups.get_or_insert(@player(row).cell(column), []).push(row)
  }

  groups.map((value, members) => scope.narrowed(value, members))
}

fn Resolver.player(self, row: Int) -> read Player { @roster.players[row] }

fn Scope.narrowed(self, title: Str, take rows: List<Int>) -> Scope {
  Scope { ..self, rows: Frozen.of(rows), path: @path + [Text(title)] }
}

fn Resolver.require_column(self, column: Str, line: Int) {
  if not @roster.columns.has(column) {
    fail Mistake { line, message: "the roster has no column named \"{column}\"" }
  }
}

fn Resolver.node(self, element: Element, take scope: Scope) -> Node {
  if element.font is some(font) {
    if not @fonts.has(font) {
      fail mistake(element, "the widths file has no font named \"{font}\"")
    }

    scope.font = font
  }

  // A title, such as "lineup > Faker > card > name", has the ids and repeats around the element.
  title = (scope.path + [element.id else element.kind.name]).join(" > ")
  if element.id is some(id) { scope.path.push(id) }

  var children = List<Node>()
  if element.kind.is_container { @add_body(edit children, element.body, element.line, scope) }

  origin = Origin { kind: element.kind, title, line: element.line }
  Node(origin, element.style, @label(element, scope), children)
}

fn Resolver.label(self, element: Element, scope: Scope) -> Label? {
  match element.kind {
    :text => Label { full: @measure(@filled_in(element, scope), element, scope) }
    :name => @name_label(element, scope)
    :screen | :panel | :row | :column | :box => none
  }
}

fn Resolver.name_label(self, element: Element, scope: Scope) -> Label {
  [row] = scope.rows[..] else fail mistake(element, "name has to be inside `each player`")
  player = @player(row)

  var label = Label { full: @measure(player.name(), element, scope) }
  if player.short_name() is some(short) { label.short = @measure(short, element, scope) }
  label
}

// A column can be shown wherever the players agree on it, as a team's do on its name.
fn Resolver.filled_in(self, element: Element, scope: Scope) -> Text {
  var text = ""
  for piece in element.text {
    match piece {
      :literal(literal) => text.add(literal)
      :column(column) => {
        @require_column(column, element.line)
        value = @player(scope.rows[0]).cell(column)
        if scope.rows.any(row => @player(row).cell(column) != value) {
          fail mistake(element, "the players here differ in {column}, so put this inside an each")
        }

        text.add(value)
      }
    }
  }

  text
}

fn Resolver.measure(self, text: Str, element: Element, scope: Scope) -> Line {
  font = scope.font
    else fail mistake(element, "this {element.kind.name} needs font=, on it or around it")
  size = @fonts[font].measure(text) catch NoWidth { char } {
    code = Int(char).hex(4).upper_ascii()
    fail mistake(element, "the font {font} has no width for \"{char}\" (U+{code}), in \"{text}\"")
  }

  Line { text, size }
}

fn mistake(element: Element, message: Str) -> Mistake { Mistake { line: element.line, message } }
