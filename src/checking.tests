// Compares whole generated layouts with a slow model, which hands out one pixel at a time and
// shares no code with the program.
import ./fonts
import ./layout
import ./roster

type Small = Int where 0 <= it <= 3
type Letters = Int where 0 <= it <= 8
type Length = Int where 0 <= it <= 120
type Offset = Int where -3 <= it <= 3
type Rule = contents | fill | exactly(Length) | at_least(Length) | at_most(Length)
type Side = start | center | end | spread
type Sort = panel | row | name

data Along { rule: Rule, before: Small, after: Small, align: Side, edge: Side, offset: Offset }

// Each array has the horizontal value and then the vertical one.
data Shape {
  sort: Sort,
  along: [Along; 2],
  gap: Small,
  oddity: Small,
  full: Letters,
  short: Letters,  // 0 if there's no short name.
  shown: Letters,
  children: List<Shape>,
}

fn Shape.is_hidden(self) -> Bool { @oddity == 2 and @gap > 1 }
fn Shape.is_anchored(self) -> Bool { @oddity == 3 }

fn Shape.main_axis(self) -> Int {
  if @sort is :row { 0 } else { 1 }
}

fn Shape.flow(self) -> List<Shape> { @children.filter(child => not child.is_anchored()) }

const letter_width = 4
const line_height = 2

// Writing a shape in the notation

fn Shape.source(self) -> Text {
  (x, y) = (@along[0], @along[1])
  var text = "{@sort.name} padding={y.before},{x.after},{y.after},{x.before}"
  for axis in 0..2 { text.add(@axis_source(axis)) }
  if @is_hidden() { text.add(" hidden") }
  if @is_anchored() {
    edges = [side_word(y.edge, 1), side_word(x.edge, 0)].filter(word => word != "center")
    text.add(
      " anchor={if edges.is_empty() { "center" } else { edges.join("-") }} x={x.offset} y={y.offset}"
    )
  }

  if @sort is :name { return "each player key={@full}_{@short} \{ {text} }\n" }
  "{text} gap={@gap} \{\n{@children.map(child => child.source()).join("")}}\n"
}

fn Shape.axis_source(self, axis: Int) -> Text {
  along = @along[axis]
  key = ["width", "height"][axis]
  size: Text = match along.rule {
    :contents => ""
    :fill => " {key}=fill"
    :exactly(length) => " {key}={length}"
    :at_least(length) => " {key}={length}.."
    :at_most(length) => " {key}=..{length}"
  }

  spreads = along.align is :spread and @sort is not :name and axis == @main_axis()
  "{size} align-{["x", "y"][axis]}={if spreads { "spread" } else { side_word(along.align, axis) }}"
}

fn side_word(side: Side, axis: Int) -> Text {
  match side {
    :start | :spread => ["left", "top"][axis]
    :center => "center"
    :end => ["right", "bottom"][axis]
  }
}

// A full name has one letter more than its number, since it can't be empty.
fn every_player() -> Text {
  var text = "key,name,short_name\n"
  for full in 0..=8 {
    for short in 0..=8 {
      text.add("{full}_{short},{"f".repeat(full + 1)},{"s".repeat(short)}\n")
    }
  }

  text
}

// The model

// Deletes what's hidden, and puts anchored children last, as the program lists them.
fn visible(shapes: [Shape]) -> List<Shape> {
  shapes
    .filter(shape => not shape.is_hidden())
    .map(shape => Shape {
      ..shape,
      children: if shape.sort is :name { [] } else { visible(shape.children) },
    })
    .sorted_by(shape => shape.is_anchored())
}

// `shown` is 1 for a short name and 0 for a full one.
fn Shape.text_size(self, axis: Int) -> Int {
  if axis == 1 {
    line_height
  } else if @shown == 1 {
    @short * letter_width
  } else {
    (@full + 1) * letter_width
  }
}

fn Shape.needs(self, axis: Int) -> Int {
  sizes = @flow().map(child => child.size(axis))
  contents = if @sort is :name {
    @text_size(axis)
  } else if axis == @main_axis() {
    sizes.sum() + @gap * max(sizes.size - 1, 0)
  } else {
    sizes.max() else 0
  }

  @along[axis].before + contents + @along[axis].after
}

fn Shape.size(self, axis: Int) -> Int {
  match @along[axis].rule {
    :contents | :fill => @needs(axis)
    :exactly(length) => length
    :at_least(length) => max(@needs(axis), length)
    :at_most(length) => min(@needs(axis), length)
  }
}

// A start and a size.
type Run = (Int, Int)

fn Shape.lined_up(self, run: Run, axis: Int, children: [Shape]) -> List<Run> {
  along = @along[axis]
  var sizes = children.map(child => child.size(axis)), lead: Int = along.before
  var gaps = List.filled(max(children.size - 1, 0), Int(@gap))
  fillers =
    List.filled_by(children.size, at => at).filter(at => children[at].along[axis].rule is :fill)
  for pixel in 0..run.1 - lead - sizes.sum() - gaps.sum() - along.after {
    if fillers.min_by(at => sizes[at]) is some(smallest) {
      sizes[smallest] += 1
    } else if along.align is :spread and gaps.size > 0 {
      gaps[pixel % gaps.size] += 1
    } else if along.align is :end or (along.align is :center and pixel % 2 == 1) {
      lead += 1
    }
  }

  List.filled_by(sizes.size, at => (run.0 + lead + sizes[..at].sum() + gaps[..at].sum(), sizes[at]))
}

fn Shape.pinned_at(self, run: Run, axis: Int, size: Int) -> Int {
  along = @along[axis]
  match along.edge {
    :start | :spread => run.0 + along.offset
    :center => run.0 + (run.1 - size).floor_div(2) + along.offset
    :end => run.0 + run.1 - size - along.offset
  }
}

// One that fills grows until it would cross an edge that it isn't anchored to.
fn Shape.pinned(self, run: Run, axis: Int) -> Run {
  edge = @along[axis].edge
  var size = @size(axis)
  while @along[axis].rule is :fill {
    start = @pinned_at(run, axis, size + 1)
    if start < run.0 and edge is (:center | :end) { break }
    if start + size + 1 > run.0 + run.1 and edge is not :end { break }
    size += 1
  }

  (@pinned_at(run, axis, size), size)
}

data Outcome { runs: List<[Run; 2]> = [], overflows: Int = 0 }

fn Shape.lay_out(self, runs: [Run; 2], edit outcome: Outcome) {
  outcome.runs.push(runs)
  outcome.overflows += [0, 1].count(axis => @needs(axis) > runs[axis].1)

  line = @lined_up(runs[@main_axis()], @main_axis(), @flow())
  for at, child in @children {
    inner = [0, 1].map(axis => {
      if child.is_anchored() { return child.pinned(runs[axis], axis) }
      if axis == @main_axis() { line[at] } else { @lined_up(runs[axis], axis, [child])[0] }
    })

    is_out = [0, 1].any(axis => {
      inner[axis].0 < runs[axis].0 or inner[axis].0 + inner[axis].1 > runs[axis].0 + runs[axis].1
    })

    if child.is_anchored() and is_out { outcome.overflows += 1 }
    child.lay_out([inner[0], inner[1]], edit outcome)
  }
}

fn Shape.choose_names(edit self, is_short: [Bool], edit next: Int) {
  if @sort is :name {
    @shown = if is_short[next] { 1 } else { 0 }
    next += 1
  }

  for edit child in @children { child.choose_names(is_short, edit next) }
}

fn Shape.names(self) -> List<Shape> {
  if @sort is :name { [self] } else { @children.flat_map(child => child.names()) }
}

fn Shape.has_anchors(self) -> Bool {
  @children.any(child => child.is_anchored() or child.has_anchors())
}

const screen_height = 400

fn modeled(take screen: Shape, width: Int, is_short: [Bool]) -> Outcome {
  var outcome = Outcome {}, next = 0
  screen.choose_names(is_short, edit next)
  screen.lay_out([(0, width), (0, screen_height)], edit outcome)
  outcome
}

// The comparison

fn everything(placed: Placed) -> List<Placed> {
  [placed] + placed.flow.flat_map(everything) + placed.anchored.flat_map(everything)
}

fn checked_by_program(shapes: [Shape], width: Int) -> Checked {
  body = shapes.map(shape => shape.source()).join("")
  inputs = Inputs {
    layout: layout.read("screen width={width} height={screen_height} font=f \{\n{body}}\nscene s"),
    roster: roster.read(every_player()),
    fonts: fonts.read("font f height={line_height} \{ range a z {letter_width} }"),
    areas: [],
  }

  check(inputs, inputs.layout.scenes[0])
}

fn compare(shapes: [Shape], width: Int) {
  checked = checked_by_program(shapes, width)
  elements = everything(checked.screen)
  is_short = elements.filter_map(placed => placed.text.map(text => text.is_short()))

  plain = Along { rule: :contents, before: 0, after: 0, align: :start, edge: :start, offset: 0 }
  screen = Shape {
    sort: :panel,
    along: [plain, plain],
    gap: 0,
    oddity: 0,
    full: 0,
    short: 0,
    shown: 0,
    children: visible(shapes),
  }

  // With the names that the program chose, and with what's hidden deleted, it's all in its place.
  expected = modeled(screen, width, is_short)
  expect elements.map(
    placed => [placed.rect.x, placed.rect.y].map(span => (span.start, Int(span.size)))
  ) == expected.runs.map(runs => [runs[0], runs[1]].map(run => run))
  expect checked.problems.size == expected.overflows

  // Putting back any one full name would overflow.
  for at, was_short in is_short {
    var restored = copy is_short
    restored[at] = false
    if was_short { expect modeled(screen, width, restored).overflows > 0 }
  }

  // If short names can make it fit, it fits. Names don't give way to what's anchored in a
  // container.
  narrowest = screen.names().map(name => 0 < name.short <= name.full)
  if not screen.children.any(child => child.has_anchors())
      and modeled(screen, width, narrowest).overflows == 0 {
    expect checked.problems.is_empty()
  }
}

test "any layout matches the model" (shapes: List<Shape>, width: Length) {
  compare(shapes, width + 1)
}

// Generated layouts mostly overflow somewhere, which would excuse any short name. These ones have
// only one limit, which is tried at several widths below what the full names need.
fn loosened(shape: Shape) -> Shape {
  var loose = Shape { ..shape, oddity: 0, children: shape.children.map(loosened) }
  for edit along in loose.along {
    if along.rule is not :fill { along.rule = :contents }
  }

  loose
}

type Limit = screen | fixed_width | max_width | anchor

test "names give way as their room narrows" (limit: Limit, shape: Shape, more: List<Shape>) {
  set_time_limit(120s)
  var row = loosened(Shape { ..shape, sort: :row, children: shape.children + more.first_items(4) })
  var widest = copy visible([row])[0], next = 0
  widest.choose_names(widest.names().map(_ => false), edit next)
  natural = widest.size(0)
  for step in 0..6 {
    room = max(natural - step * step, 1)
    length = min(room, 120)
    match limit {
      :screen => {}
      :fixed_width => row.along[0].rule = :exactly(length)
      :max_width => row.along[0].rule = :at_most(length)
      :anchor => row.oddity = 3
    }

    compare([row], if limit is (:screen | :anchor) { room } else { natural + 9 })
  }
}
