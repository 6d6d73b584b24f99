// What a scene has to show, in README.md's terms. This is only for claims, and shares no code with
// the resolver that it's compared with.
import ./fonts { Digits, Font, Run }
import ./layout { Element, Layout, Part, Repeat, Scene }
import ./outlines { Measured, Outline }
import ./roster { Roster }
import ./style { Style }
import ./template { Piece }
import ./trials { Trial }

pub spec data Showing { layout: Layout, scene: Scene, roster: Roster, fonts: Map<Text, Font> }

// The resolver has its own constant, so that the proof checks it against this one.
const max_levels = 200

// The roster's rows that are seen at some place in the layout, how text is measured there, and how
// much deeper things may be nested.
pub spec data Around {
  rows: List<Int>,
  font: Text?,
  digits: Digits,
  trial: Trial,
  levels_left: Int,
}

pub spec fn Showing.screen(self, trial: Trial) -> Outline {
  @element(@layout.screen, @around_screen(trial))
}

pub spec fn Showing.around_screen(self, trial: Trial) -> Around {
  everyone = range_list(0, @roster.players.size)
  Around { rows: everyone, font: none, digits: :exact, trial, levels_left: max_levels }
}

pub spec fn Showing.element(self, element: Element, outer: Around) -> Outline {
  decreases (max(outer.levels_left, 0), 1)

  around = Around {
    ..outer,
    font: element.font else outer.font,
    digits: if outer.trial is :as_typed { outer.digits } else { element.digits else outer.digits },
  }

  children = if element.kind.is_container { @body(element.body, around) } else { [] }
  Outline {
    kind: element.kind,
    line: element.line,
    style: element.style,
    full: @full_text(element, around),
    short: if element.kind is :name { @short_name(around) } else { none },
    named_rows: if has_name(element) { around.rows } else { [] },
    flow: children.filter(child => child.style.anchor is none),
    anchored: children.filter(child => child.style.anchor is not none),
  }
}

pub spec fn Showing.body(self, body: [Part], around: Around) -> [Outline] {
  decreases (max(around.levels_left, 0), 0)

  if around.levels_left <= 0 { return body.map(_ => too_deep()) }
  body.flat_map(part => @part(part, Around { ..around, levels_left: around.levels_left - 1 }))
}

pub spec fn Showing.part(self, part: Part, around: Around) -> [Outline] {
  decreases (max(around.levels_left, 0), 2)

  match part {
    :element(element) => if @shows(element) { [@element(element, around)] } else { [] }
    :repeat(repeat) => @repeated(repeat.body, @groups(repeat, around.rows), around)
    :use(block, _) => @body(@layout.blocks.get(block) else [], around)
  }
}

pub spec fn Showing.repeated(self, body: [Part], groups: [[Int]], around: Around) -> [Outline] {
  decreases (max(around.levels_left, 0), 1)

  groups.flat_map(rows => @body(body, Around { ..around, rows }))
}

// A scene has all that isn't hidden, with some ids added and taken away.
spec fn Showing.shows(self, element: Element) -> Bool {
  is_added = any id in @scene.shows { element.id == id }
  is_taken_away = any id in @scene.hides { element.id == id }
  (is_added or not element.is_hidden) and not is_taken_away
}

// The rows that are seen inside each repetition.
pub spec fn Showing.groups(self, repeat: Repeat, rows: [Int]) -> [[Int]] {
  kept = rows.filter(row => @passes(row, repeat.filters))
  column = repeat.column else return kept.map(row => [row])
  @groups_by(column, kept)
}

pub spec fn Showing.passes(self, row: Int, filters: Map<Text, Text>) -> Bool {
  every column, value in filters { @cell(row, column) == value }
}

pub spec fn Showing.groups_by(self, column: Text, rows: [Int]) -> [[Int]] {
  @values(column, rows).map(value => rows.filter(row => @cell(row, column) == value))
}

// Each of a column's values once, in the order that they first appear.
pub spec fn Showing.values(self, column: Text, rows: [Int]) -> [Text] {
  last = rows.last() else return []
  earlier = @values(column, rows[..rows.size - 1])
  if earlier.has(@cell(last, column)) { earlier } else { earlier + [@cell(last, column)] }
}

pub spec fn Showing.cell(self, row: Int, column: Text) -> Text {
  @roster.players.get(row)?.cells.get(column) else ""
}

pub spec fn Showing.full_text(self, element: Element, around: Around) -> Measured? {
  if element.kind is :name {
    [row] = around.rows else return refused()
    return @measured([@run(row, "name", around)], around)
  }

  if element.kind is not :text { return none }
  if not every piece in element.text { @is_agreed(piece, around.rows) } { return refused() }
  @measured(element.text.map(piece => @filled_in(piece, around)), around)
}

// Whether the element shows the name of the rows that are seen there.
pub spec fn has_name(element: Element) -> Bool {
  element.kind is :name
    or (element.kind is :text
      and any piece in element.text { piece is :column(column) and column == "name" })
}

pub spec fn Showing.short_name(self, around: Around) -> Measured? {
  short = @run(try around.rows.first(), "short_name", around)
  if short.text.is_empty() { none } else { @measured([short], around) }
}

pub spec fn Showing.is_agreed(self, piece: Piece, rows: [Int]) -> Bool {
  :column(column) = piece else return true
  rows.size > 0 and every row in rows { @cell(row, column) == @cell(rows[0], column) }
}

pub spec fn Showing.filled_in(self, piece: Piece, around: Around) -> Run {
  match piece {
    :literal(text) => Run { text, digits: around.digits }
    :column(column) => @run(around.rows.first() else 0, column, around)
  }
}

// A player's names are measured as they're written, wherever they're shown.
spec fn Showing.run(self, row: Int, column: Text, around: Around) -> Run {
  is_name = column == "name" or column == "short_name"
  Run { text: @cell(row, column), digits: if is_name { :exact } else { around.digits } }
}

pub spec fn Showing.measured(self, runs: [Run], around: Around) -> Measured {
  name = around.font else return refused()
  font = @fonts.get(name) else return refused()
  chars = runs.flat_map(run => run.chars())
  Measured { chars, width: font.width_of(runs), height: font.height }
}

// Every text that gets placed has a width, so no scene with one of these can be checked.
spec fn refused() -> Measured { Measured { chars: [], width: none, height: 0 } }

spec fn too_deep() -> Outline {
  Outline {
    kind: :text,
    line: 0,
    style: Style {},
    full: refused(),
    short: none,
    named_rows: [],
    flow: [],
    anchored: [],
  }
}
