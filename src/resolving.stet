// Works out what one scene shows: leaves out what's hidden, repeats blocks for the roster's
// players, and measures the text.
import ./fonts { Digits, Font, NoWidth, Run }
import ./layout { Element, Layout, Part, Repeat, Scene }
import ./notation { Mistake, max_nesting }
import ./outlines { Outline }
import ./roster { Filter, Player, Roster }
import ./showing { Around, Showing }
import ./sizing { Label, Line, Node, Origin }
import ./template { Piece }
import ./trials { Trial }

type Resolver {
  layout: read Layout,
  scene: read Scene,
  roster: read Roster,
  known_filters: read Set<Filter>,
  fonts: read Map<Text, Font>,
}

// What an element inherits from those around it.
data Scope {
  rows: Frozen<List<Int>>,  // Positions in the roster. An `each` narrows them, but never to none.
  path: List<Text> = [],
  font: Text? = none,
  digits: Digits = :exact,
  trial: Trial,
  depth: Int = 0,
}

spec fn Resolver.showing(self) -> Showing {
  Showing { layout: @layout, scene: @scene, roster: @roster, fonts: @fonts }
}

spec fn Scope.around(self) -> Around {
  Around {
    rows: @rows[..],
    font: @font,
    digits: @digits,
    trial: @trial,
    levels_left: max_nesting - @depth,
  }
}

spec fn outlines(nodes: [Node]) -> [Outline] { nodes.map(node => node.outline()) }

// Returns the screen's node. A Mistake's line is in the layout.
pub fn resolve(
  layout: Layout,
  scene: Scene,
  roster: Roster,
  known_filters: Set<Filter>,
  fonts: Map<Text, Font>,
  trial: Trial,
) -> Node {
  claim if succeeds {
    result.outline() == Showing { layout, scene, roster, fonts }.screen(trial)
  }

  everyone = Scope { rows: Frozen.of(List.filled_by(roster.players.size, row => row)), trial }
  Resolver { layout, scene, roster, known_filters, fonts }.node(layout.screen, everyone)
}

fn Resolver.add(self, edit nodes: List<Node>, part: Part, scope: Scope) {
  // A hidden element isn't among its container's children, so it has neither a size nor a gap.
  claim if part is :element(element) and not @scene.is_showing(element) {
    succeeds and identical(nodes, old nodes)
  }

  claim if succeeds {
    outlines(nodes) == outlines(old nodes) + @showing().part(part, scope.around())
  }

  match part {
    :element(element) => if @scene.is_showing(element) { nodes.push(@node(element, scope)) }
    :repeat(repeat) => @add_repeat(edit nodes, repeat, scope)
    :use(block, line) => @add_body(edit nodes, @layout.blocks[block], line, scope)
  }
}

fn Resolver.add_repeat(self, edit nodes: List<Node>, repeat: Repeat, scope: Scope) {
  spec groups = @showing().groups(repeat, scope.rows[..])
  claim if succeeds {
    outlines(nodes)
      == outlines(old nodes) + @showing().repeated(repeat.body, groups, scope.around())
  }

  for at, inner in @repetitions(repeat, scope) {
    invariant outlines(nodes)
      == outlines(old nodes) + @showing().repeated(repeat.body, groups[..at], scope.around())

    @add_body(edit nodes, repeat.body, repeat.line, inner)
  }
}

// The parser has limited how deep each block is, but not a chain of blocks that use each other.
fn Resolver.add_body(self, edit nodes: List<Node>, body: [Part], line: Int, take scope: Scope) {
  claim if succeeds {
    outlines(nodes) == outlines(old nodes) + @showing().body(body, (old scope).around())
  }

  if scope.depth >= max_nesting and not body.is_empty() {
    fail Mistake { line, message: "with its blocks, this is nested more than {max_nesting} deep" }
  }

  scope.depth += 1
  for part in body { @add(edit nodes, part, scope) }
}

fn Resolver.repetitions(self, repeat: Repeat, scope: Scope) -> List<Scope> {
  claim if succeeds {
    result.map(inner => inner.around())
      == @showing().groups(repeat, scope.rows[..]).map(rows => Around { ..scope.around(), rows })
  }

  rows = @rows_for(repeat, scope)
  column = repeat.column else return rows.map(row => scope.narrowed(@player(row).name(), [row]))
  @require_column(column, repeat.line)
  @grouped(rows, column).map((value, members) => scope.narrowed(value, members))
}

// The rows in scope that pass the repeat's filters.
fn Resolver.rows_for(self, repeat: Repeat, scope: Scope) -> List<Int> {
  claim if succeeds {
    result == scope.rows[..].filter(row => @showing().passes(row, repeat.filters))
  }

  for column, value in repeat.filters {
    @require_column(column, repeat.line)
    if not repeat.is_optional and not @known_filters.has(Filter { column, value }) {
      fail Mistake {
        line: repeat.line,
        message: "no player has {column}={value}. If that's expected, add the word optional",
      }
    }
  }

  scope.rows[..].filter(row => @passes(row, repeat.filters))
}

fn Resolver.passes(self, row: Int, filters: Map<Text, Text>) -> Bool {
  claim result == @showing().passes(row, filters)

  filters.all((column, value) => @player(row).cell(column) == value)
}

fn Resolver.grouped(self, rows: [Int], column: Text) -> Map<Text, List<Int>> {
  claim result.values() == @showing().groups_by(column, rows)

  var groups = Map<Text, List<Int>>()
  for at, row in rows {
    invariant groups.keys() == @showing().values(column, rows[..at])
    invariant every each in rows[..at] { groups.has(@showing().cell(each, column)) }
    invariant every value, members in groups {
      members == rows[..at].filter(each => @showing().cell(each, column) == value)
    }

    groups.get_or_insert(@player(row).cell(column), []).push(row)
  }

  groups
}

fn Resolver.player(self, row: Int) -> read Player { @roster.players[row] }

fn Scope.narrowed(self, title: Str, take rows: List<Int>) -> Scope {
  Scope { ..self, rows: Frozen.of(rows), path: @path + [Text(title)] }
}

fn Resolver.require_column(self, column: Str, line: Int) {
  if not @roster.columns.has(column) {
    fail Mistake { line, message: "the roster has no column named \"{column}\"" }
  }
}

fn Resolver.node(self, element: Element, take scope: Scope) -> Node {
  claim if succeeds {
    result.outline() == @showing().element(element, (old scope).around())
  }

  if element.font is some(font) {
    if not @fonts.has(font) {
      fail mistake(element, "the widths file has no font named \"{font}\"")
    }

    scope.font = font
  }

  if scope.trial is :at_widest and element.digits is some(digits) { scope.digits = digits }

  // A title, such as "lineup > Faker > card > name", has the ids and repeats around the element.
  title = (scope.path + [element.id else element.kind.name]).join(" > ")
  if element.id is some(id) { scope.path.push(id) }

  var children = List<Node>()
  if element.kind.is_container { @add_body(edit children, element.body, element.line, scope) }

  origin = Origin { kind: element.kind, title, line: element.line }
  Node(origin, element.style, @label(element, scope), children)
}

fn Resolver.label(self, element: Element, scope: Scope) -> Label? {
  claim if succeeds {
    result?.full.measured() == @showing().full_text(element, scope.around())
  }

  claim if succeeds {
    result?.short?.measured()
      == if element.kind is :name { @showing().short_name(scope.around()) } else { none }
  }

  claim if succeeds {
    (result?.named() else []) == if showing.has_name(element) { scope.around().rows } else { [] }
  }

  match element.kind {
    :text => @text_label(element, scope)
    :name => @name_label(element, scope)
    :screen | :panel | :row | :column | :box => none
  }
}

fn Resolver.text_label(self, element: Element, scope: Scope) -> Label {
  runs = element.text.map(piece => @filled_in(piece, element, scope))
  var label = Label { full: @measure(runs, element, scope) }
  if element.text.has(:column("name")) { label.named_rows = scope.rows }
  label
}

fn Resolver.name_label(self, element: Element, scope: Scope) -> Label {
  [row] = scope.rows[..] else fail mistake(element, "name has to be inside `each player`")
  full = @measure([@cell_run(row, "name", scope)], element, scope)
  var label = Label { full, named_rows: scope.rows }
  if @player(row).short_name() is not none {
    label.short = @measure([@cell_run(row, "short_name", scope)], element, scope)
  }

  label
}

// A column can be shown wherever the players agree on it, as a team's do on its name.
fn Resolver.filled_in(self, piece: Piece, element: Element, scope: Scope) -> Run {
  claim if succeeds {
    @showing().is_agreed(piece, scope.rows[..])
      and result == @showing().filled_in(piece, scope.around())
  }

  match piece {
    :literal(text) => Run { text, digits: scope.digits }
    :column(column) => {
      @require_column(column, element.line)
      run = @cell_run(scope.rows[0], column, scope)
      if scope.rows.any(row => @player(row).cell(column) != run.text) {
        fail mistake(element, "the players here differ in {column}, so put this inside an each")
      }

      run
    }
  }
}

// A name's digits never change on air, so it's always measured as written.
fn Resolver.cell_run(self, row: Int, column: Str, scope: Scope) -> Run {
  is_name = column is "name" | "short_name"
  Run { text: @player(row).cell(column), digits: if is_name { :exact } else { scope.digits } }
}

fn Resolver.measure(self, runs: [Run], element: Element, scope: Scope) -> Line {
  claim if succeeds {
    result.measured() == @showing().measured(runs, scope.around())
  }

  text = joined(runs)
  font = scope.font
    else fail mistake(element, "this {element.kind.name} needs font=, on it or around it")
  size = @fonts[font].measure(runs) catch NoWidth { char } {
    code = Int(char).hex(4).upper_ascii()
    fail mistake(element, "the font {font} has no width for \"{char}\" (U+{code}), in \"{text}\"")
  }

  Line { text, size }
}

fn joined(runs: [Run]) -> Text {
  claim result.chars.remaining() == runs.flat_map(run => run.chars())

  var text = ""
  for run in runs { text.add(run.text) }
  text
}

fn mistake(element: Element, message: Str) -> Mistake { Mistake { line: element.line, message } }
