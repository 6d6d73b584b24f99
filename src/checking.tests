// Compares whole generated layouts with a slow model, which hands out one pixel at a time and
// shares no code with the program.
import ./drawing
import ./layout_writer { Switch, Switches, list_setting }
import ./samples { everything }
import ./shapes {
  Along, Digits, FullLetters, Length, Offset, Shape, ShortLetters, Small, Sort, inputs_for,
  letter_width, line_height, screen_height, widest_digit,
}

// The model

// A shape as one scene has it.
data Element {
  sort: Sort,
  along: [Along; 2],
  gap: Int = 0,
  is_anchored: Bool = false,
  is_painted: Bool = false,
  full_name: Text = "",
  short_name: Text = "",
  is_short: Bool = false,  // Whether the short name is the one that's shown.
  score: Digits? = none,   // How the score after the name is measured, if there is one.
  children: List<Element> = [],
}

fn screen_of(shapes: [Shape], scene: Switches = Switches {}) -> Element {
  plain = Along { rule: :contents, before: 0, after: 0, align: :start, edge: :start, offset: 0 }
  Element { sort: :panel, along: [plain, plain], children: elements_of(shapes, scene, :exact) }
}

// Leaves out what's hidden, hands `digits` down, and puts anchored children last, as the program
// lists them.
fn elements_of(shapes: [Shape], scene: Switches, outer_digits: Digits) -> List<Element> {
  elements = shapes.filter(shape => shape.is_in(scene)).map(shape => {
    digits = shape.digits else outer_digits
    Element {
      sort: shape.sort,
      along: shape.along,
      gap: shape.gap,
      is_anchored: shape.is_anchored(),
      is_painted: shape.keyword() is "panel" | "box",
      full_name: shape.full_name(),
      short_name: shape.short_name(),
      score: if shape.has_score() { digits } else { none },
      children: if shape.sort is :name { [] } else { elements_of(shape.children, scene, digits) },
    }
  })

  elements.sorted_by(element => element.is_anchored)
}

fn Shape.is_in(self, scene: Switches) -> Bool {
  match if @id == 0 { Switch.leave } else { scene.by_id[@id - 1] } {
    :leave => not @is_hidden()
    :show => true
    :hide => false
  }
}

fn Element.as_typed(self) -> Element {
  score = @score.map(_ => Digits.exact)
  Element { ..self, score, children: @children.map(child => child.as_typed()) }
}

fn Element.flow(self) -> List<Element> { @children.filter(child => not child.is_anchored) }

fn Element.shown_name(self) -> Str {
  if @is_short { @short_name } else { @full_name }
}

fn Element.text_size(self, axis: Int) -> Int {
  if axis == 1 { return line_height }

  score_width = match @score {
    none => 0
    some(:exact) => letter_width
    some(:widest) => widest_digit
  }

  letter_width * @shown_name().size + score_width
}

fn Element.needs(self, axis: Int) -> Int {
  sizes = @flow().map(child => child.size(axis))
  contents = if @sort is :name {
    @text_size(axis)
  } else if axis == @sort.main_axis() {
    sizes.sum() + @gap * max(sizes.size - 1, 0)
  } else {
    sizes.max() else 0
  }

  @along[axis].before + contents + @along[axis].after
}

fn Element.size(self, axis: Int) -> Int {
  match @along[axis].rule {
    :contents | :fill => @needs(axis)
    :exactly(length) => length
    :at_least(length) => max(@needs(axis), length)
    :at_most(length) => min(@needs(axis), length)
  }
}

// A start and a size.
type Run = (Int, Int)

fn Element.lined_up(self, run: Run, axis: Int, children: [Element]) -> List<Run> {
  along = @along[axis]
  var sizes = children.map(child => child.size(axis)), lead: Int = along.before
  var gaps = List.filled(max(children.size - 1, 0), Int(@gap))
  fillers =
    List.filled_by(children.size, at => at).filter(at => children[at].along[axis].rule is :fill)
  for pixel in 0..run.1 - lead - sizes.sum() - gaps.sum() - along.after {
    if fillers.min_by(at => sizes[at]) is some(smallest) {
      sizes[smallest] += 1
    } else if along.align is :spread and gaps.size > 0 {
      gaps[pixel % gaps.size] += 1
    } else if along.align is :end or (along.align is :center and pixel % 2 == 1) {
      lead += 1
    }
  }

  List.filled_by(sizes.size, at => (run.0 + lead + sizes[..at].sum() + gaps[..at].sum(), sizes[at]))
}

fn Element.pinned_at(self, run: Run, axis: Int, size: Int) -> Int {
  along = @along[axis]
  match along.edge {
    :start | :spread => run.0 + along.offset
    :center => run.0 + (run.1 - size).floor_div(2) + along.offset
    :end => run.0 + run.1 - size - along.offset
  }
}

// One that fills grows until it would cross an edge that it isn't anchored to.
fn Element.pinned(self, run: Run, axis: Int) -> Run {
  edge = @along[axis].edge
  var size = @size(axis)
  while @along[axis].rule is :fill {
    start = @pinned_at(run, axis, size + 1)
    if start < run.0 and edge is (:center | :end) { break }
    if start + size + 1 > run.0 + run.1 and edge is not :end { break }
    size += 1
  }

  (@pinned_at(run, axis, size), size)
}

fn Element.child_runs(self, run: Run, axis: Int) -> List<Run> {
  flow = if axis == @sort.main_axis() {
    @lined_up(run, axis, @flow())
  } else {
    @flow().map(child => @lined_up(run, axis, [child])[0])
  }

  flow + @children[flow.size..].map(child => child.pinned(run, axis))
}

// Where a name's letters are in its element.
fn Element.ink(self, run: Run, axis: Int) -> Run {
  along = Along { ..@along[axis], rule: :exactly(@text_size(axis)) }
  @lined_up(run, axis, [Element { ..self, along: [along, along] }])[0]
}

data Outcome { runs: List<[Run; 2]> = [], painted: List<[Run; 2]> = [], overflows: Int = 0 }

fn Element.lay_out(self, runs: [Run; 2], edit outcome: Outcome) {
  outcome.runs.push(runs)
  if @is_painted { outcome.painted.push(runs) }
  if @sort is :name { outcome.painted.push([@ink(runs[0], 0), @ink(runs[1], 1)]) }
  outcome.overflows += [0, 1].count(axis => @needs(axis) > runs[axis].1)

  (xs, ys) = (@child_runs(runs[0], 0), @child_runs(runs[1], 1))
  for at, child in @children {
    inner = [xs[at], ys[at]]
    is_out = [0, 1].any(axis => {
      inner[axis].0 < runs[axis].0 or inner[axis].0 + inner[axis].1 > runs[axis].0 + runs[axis].1
    })

    if child.is_anchored and is_out { outcome.overflows += 1 }
    child.lay_out(inner, edit outcome)
  }
}

fn Element.choose_names(edit self, is_short: [Bool], edit next: Int) {
  if @sort is :name {
    @is_short = is_short[next]
    next += 1
  }

  for edit child in @children { child.choose_names(is_short, edit next) }
}

fn Element.names(self) -> List<Element> {
  if @sort is :name { [self] } else { @children.flat_map(child => child.names()) }
}

fn Element.has_anchors(self) -> Bool {
  @children.any(child => child.is_anchored or child.has_anchors())
}

fn modeled(screen: Element, width: Int, is_short: [Bool]) -> Outcome {
  var outcome = Outcome {}
  screen.with_names(is_short).lay_out([(0, width), (0, screen_height)], edit outcome)
  outcome
}

// The model of which names give way

fn Element.with_names(take self, is_short: [Bool]) -> Element {
  var next = 0
  @choose_names(is_short, edit next)
  self
}

fn Element.can_shorten(self) -> Bool { 0 < @short_name.size < @full_name.size }
fn Element.shortest(self) -> Element { @with_names(@names().map(name => name.can_shorten())) }

// How many of a run's pixels are in all of `bounds`.
fn pixels_inside(run: Run, bounds: [Run]) -> Int {
  List
    .filled_by(run.1, at => run.0 + at)
    .count(pixel => bounds.all(bound => bound.0 <= pixel < bound.0 + bound.1))
}

// How wide an element may be, and what cuts it off. Anywhere in a child of an overflowing row that
// crosses an edge, `anchored_limit` is how much of that child isn't cut off, and `contents_limit`
// is how much of that is within the child's padding, which what's anchored ignores.
data Room {
  width: Int,
  bounds: List<Run>,
  anchored_limit: Int? = none,
  contents_limit: Int? = none,
}

fn Element.within_padding(self, run: Run) -> Run {
  (run.0 + @along[0].before, max(run.1 - @along[0].before - @along[0].after, 0))
}

// Says for each name whether it has to be short, given the names before it as they're shown.
fn Element.must_be_short(self, run: Run, room: Room) -> List<Bool> {
  along = @along[0]
  allowed = match along.rule {
    :contents | :fill => room.width
    :exactly(length) => length
    :at_least(length) => max(room.width, length)
    :at_most(length) => min(room.width, length)
  }

  padding = along.before + along.after
  width = min(allowed, (room.contents_limit else allowed) + padding)
  if @sort is :name {
    own = if along.rule is :fill { run.1 } else { @shortest().size(0) }
    return [@can_shorten() and @with_names([false]).needs(0) > max(width, own)]
  }

  bounds = room.bounds + [(run.0 + along.before, run.1 - padding)]
  runs = @child_runs(run, 0)
  var spare = width - @shortest().needs(0), answers = List<Bool>()
  overflows = spare < 0
  for at, child in @children {
    least = child.shortest().size(0)
    inside = pixels_inside(runs[at], bounds)
    given = if child.is_anchored {
      child.anchored_room(run, room)
    } else if @sort is not :row {
      Room { ..room, width: width - padding, bounds }
    } else if overflows and inside < runs[at].1 {
      contents_limit = pixels_inside(child.within_padding(runs[at]), bounds)
      Room { width: runs[at].1, bounds, anchored_limit: inside, contents_limit }
    } else if overflows {
      Room { width: inside, bounds }
    } else {
      Room { ..room, width: least + spare, bounds }
    }

    answers.append(child.must_be_short(runs[at], given))
    spare -= child.size(0) - least
  }

  answers
}

// It has what it would take if it filled, or the part of it that's inside if that's more.
fn Element.anchored_room(self, container: Run, room: Room) -> Room {
  bounds = room.bounds + [container]
  filler = Along { ..@along[0], rule: :fill, before: 0, after: 0 }
  empty = Element { ..self, sort: :panel, along: [filler, filler], children: [] }
  width = max(empty.pinned(container, 0).1, pixels_inside(@pinned(container, 0), bounds))
  Room { ..room, width, bounds, contents_limit: room.anchored_limit }
}

// The harm, whatever the rule: a short name in a row's child that's wholly inside, though the full
// one would make nothing in that child overflow.
fn Element.expect_no_needless_short_name(self, run: Run, outer: [Run]) {
  along = @along[0]
  runs = @child_runs(run, 0)
  for at, child in @children {
    padded = (run.0 + along.before, run.1 - along.before - along.after)
    bounds = outer + [if child.is_anchored { run } else { padded }]
    child.expect_no_needless_short_name(runs[at], bounds)
    if @sort is not :row or pixels_inside(runs[at], bounds) < runs[at].1 { continue }

    is_short = child.names().map(name => name.is_short)
    for name, was_short in is_short {
      var restored = copy is_short
      restored[name] = false
      if was_short { expect child.with_names(restored).overflows_width(runs[at]) }
    }
  }
}

fn Element.overflows_width(self, run: Run) -> Bool {
  if @needs(0) > run.1 { return true }

  for at, inner in @child_runs(run, 0) {
    if pixels_inside(inner, [run]) < inner.1 or @children[at].overflows_width(inner) { return true }
  }

  false
}

// By how many pixels each element's contents are too wide for it.
fn Element.excess_widths(self, run: Run) -> List<Int> {
  var excess = List.filled(1, max(@needs(0) - run.1, 0))
  for at, inner in @child_runs(run, 0) { excess.append(@children[at].excess_widths(inner)) }
  excess
}

// The model of what the list says

fn Element.shown_text(self) -> Text {
  if @score is none { @shown_name() } else { "{@shown_name()}1" }
}

fn Element.placed_children(self, runs: [Run; 2]) -> List<(Element, [Run; 2])> {
  (xs, ys) = (@child_runs(runs[0], 0), @child_runs(runs[1], 1))
  List.filled_by(@children.size, at => (@children[at], [xs[at], ys[at]]))
}

// Every name in this shape, with where its letters are on one axis.
fn Element.letters(self, runs: [Run; 2], axis: Int) -> List<(Text, Run)> {
  if @sort is :name { return [(@shown_text(), @ink(runs[axis], axis))] }
  @placed_children(runs).flat_map(((child, inner)) => child.letters(inner, axis))
}

// An overflow clips each name that ends past the padding, apart from those in the element's own
// anchored children, which ignore that padding.
fn Element.clipped(self, runs: [Run; 2], axis: Int) -> List<Text> {
  end = runs[axis].0 + runs[axis].1 - @along[axis].after
  Element { ..self, children: @flow() }.letters(runs, axis)
    .filter(((_, ink)) => ink.0 + ink.1 > end)
    .map(((text, _)) => "\"{text}\"")
}

// What's said of each element that's too small.
fn Element.shortfalls(self, runs: [Run; 2]) -> List<Text> {
  own = [0, 1].filter(axis => @needs(axis) > runs[axis].1).map(axis => {
    names = @clipped(runs, axis)
    var line = "needs {@needs(axis)} px of {["width", "height"][axis]} but has {runs[axis].1}"
    if names.size > 0 { line.add(", which clips {names.first_items(5).join(", ")}") }
    if names.size > 5 { line.add(" and {names.size - 5} more") }
    line
  })

  own + @placed_children(runs).flat_map(((child, inner)) => child.shortfalls(inner))
}

// The comparison

fn Checked.which_are_short(self) -> List<Bool> {
  everything(@screen).filter_map(placed => placed.text.map(text => text.is_short()))
}

fn compare(shapes: [Shape], width: Int) {
  inputs = inputs_for(shapes, width, [Switches {}], "")
  checked = check_trial(inputs, inputs.layout.scenes[0], :at_widest)
  compare_scene(checked, screen_of(shapes), width)
}

fn compare_scene(checked: Checked, screen: Element, width: Int) {
  elements = everything(checked.screen)
  is_short = checked.which_are_short()

  // With the names that the program chose, and with what's hidden deleted, it's all in its place.
  expected = modeled(screen, width, is_short)
  expect elements.map(
    placed => [placed.rect.x, placed.rect.y].map(span => (span.start, Int(span.size)))
  ) == expected.runs.map(runs => [runs[0], runs[1]].map(run => run))
  expect checked.problems.size == expected.overflows

  // Putting back any one full name would overflow.
  for at, was_short in is_short {
    var restored = copy is_short
    restored[at] = false
    if was_short { expect modeled(screen, width, restored).overflows > 0 }
  }

  // Where there's an overflow, too, a name gives way exactly when it has to.
  chosen = screen.with_names(is_short)
  chosen.expect_no_needless_short_name((0, width), [])
  expect is_short == chosen.must_be_short((0, width), Room { width, bounds: [] })

  // Each element that's too small is listed with its sizes, and with all the names that it clips.
  expect checked.problems
      .map(problem => problem.description)
      .filter(description => description.starts_with("needs "))
    == chosen.shortfalls([(0, width), (0, screen_height)])

  // No full name causes an overflow, or adds to one.
  expect chosen.excess_widths((0, width)) == screen.shortest().excess_widths((0, width))

  // If short names can make it fit, it fits. Names don't give way to what's anchored in a
  // container.
  narrowest = screen.names().map(name => name.can_shorten())
  if not screen.children.any(child => child.has_anchors())
      and modeled(screen, width, narrowest).overflows == 0 {
    expect checked.problems.is_empty()
  }
}

test "any layout matches the model" (shapes: List<Shape>, width: Length) {
  compare(shapes, width + 1)
}

// Generated layouts mostly overflow somewhere, which would excuse any short name. These ones have
// only one bound, which is tried at several widths below what the full names need.
fn loosened(shape: Shape) -> Shape {
  var loose = Shape { ..shape, children: shape.children.map(loosened) }
  loose.set_anchored(false)
  loose.unhide()
  for edit along in loose.along {
    if along.rule is not :fill { along.rule = :contents }
  }

  loose
}

type Squeeze = screen | fixed_width | max_width | anchor

test "names give way as their room narrows" (squeeze: Squeeze, shape: Shape, more: List<Shape>) {
  set_time_limit(120s)
  var row = loosened(Shape { ..shape, sort: :row, children: shape.children + more.first_items(4) })
  natural = screen_of([row]).children[0].size(0)
  for step in 0..6 {
    room = max(natural - step * step, 1)
    length = min(room, 120)
    match squeeze {
      :screen => {}
      :fixed_width => row.along[0].rule = :exactly(length)
      :max_width => row.along[0].rule = :at_most(length)
      :anchor => row.set_anchored(true)
    }

    compare([row], if squeeze is (:screen | :anchor) { room } else { natural + 9 })
  }
}

// A lineup is a column of cards, each a row of names, beside a name that can't be shortened.
// Most of its names have room, so that it matters where it's cut off.
data Lineup { shape: Shape, cards: List<Card> }
data Card { shape: Shape, names: List<(FullLetters, ShortLetters)> }

fn Lineup.column(self, keeps_widths: Bool) -> Shape {
  blank = Shape { ..loosened(@shape), sort: :name, children: [] }
  cards = @cards.first_items(3).map(card => {
    var shape = if keeps_widths { card.shape } else { loosened(card.shape) }
    if shape.sort is :name { shape.sort = :row }
    shape.gap = @shape.gap % 2
    shape.unhide()
    shape.children = card.names.first_items(2).map(((full_letters, short_letters)) => {
      Shape { ..blank, full_letters, short_letters: 1 + short_letters % 3 }
    })

    shape
  })

  along = if keeps_widths { @shape.along } else { blank.along }
  Shape { ..blank, sort: :panel, along, children: cards + [Shape { ..blank, short_letters: 0 }] }
}

test "names in lineups that are cut off at either side" (
  squeeze: Squeeze,
  frame: Along,
  lineups: [Lineup; 3],
  keeps_widths: Bool,
) {
  set_time_limit(120s)
  columns = lineups.map(lineup => lineup.column(keeps_widths))
  row = Shape { ..loosened(lineups[0].shape), sort: :row, children: columns }
  var panel = Shape { ..row, sort: :panel, children: [row] }
  panel.along[0] = Along { ..frame, rule: :contents }
  least = screen_of([panel]).children[0].shortest().size(0)
  for step in 1..8 {
    room = max(least * step / 8, 1)
    length = min(room, 120)
    match squeeze {
      :screen => {}
      :fixed_width => panel.along[0].rule = :exactly(length)
      :max_width => panel.children[0].along[0].rule = :at_most(length)
      :anchor => panel.set_anchored(true)
    }

    compare([panel], if squeeze is (:screen | :anchor) { room } else { least + 9 })
  }
}

// Scenes and clear areas

type Position = Int where 1 <= it <= 9

// A small area near a corner of some element, so that it's often covered or only just clear.
data Zone {
  element: Position,
  at_end: [Bool; 2],
  offsets: [Offset; 2],
  sizes: [Small; 2],
  scenes: [Bool; 3],  // If it lists none, it applies to all.
}

fn Zone.runs(self, elements: [[Run; 2]], width: Int) -> [Run; 2] {
  near = elements[@element % elements.size]
  [@run(near[0], 0, width), @run(near[1], 1, screen_height)]
}

fn Zone.run(self, near: Run, axis: Int, screen: Int) -> Run {
  size = min(@sizes[axis] + 1, screen)
  corner = near.0 + if @at_end[axis] { near.1 } else { 0 }
  ((corner + @offsets[axis]).clamp(0, screen - size), size)
}

fn Zone.source(self, name: Str, runs: [Run; 2]) -> Text {
  listed = [0, 1, 2].filter(scene => @scenes[scene]).map(scene => "s{scene}")
  place = "x={runs[0].0} y={runs[1].0} width={runs[0].1} height={runs[1].1}"
  "area {name} {place}{list_setting("scenes", listed)}\n"
}

fn pixels_of(runs: [Run; 2]) -> List<(Int, Int)> {
  (xs, ys) = (runs[0], runs[1])
  List.filled_by(xs.1 * ys.1, at => (xs.0 + at % xs.1, ys.0 + at / xs.1))
}

fn holds_pixel(runs: [Run; 2], pixel: (Int, Int)) -> Bool {
  0 <= pixel.0 - runs[0].0 < runs[0].1 and 0 <= pixel.1 - runs[1].0 < runs[1].1
}

fn Checked.covered_pixels(self, area: Str) -> Set<(Int, Int)> {
  found = @problems.filter(problem => problem.description.contains(" px of {area}, at "))
  Set.of(found.flat_map(problem => {
    (x, y) = (problem.rect.x, problem.rect.y)
    pixels_of([(x.start, x.size), (y.start, y.size)])
  }))
}

test "each scene of a layout with blocks and clear areas matches the model" (
  first: Shape,
  others: List<Shape>,
  length: Length,
  scenes: [Switches; 3],
  zones: [Zone; 3],
) {
  set_time_limit(120s)
  width = length + 1
  twice = Shape { ..first, is_in_block: true }
  shapes = [twice] + others.first_items(3) + [twice]
  screens = scenes.map(scene => screen_of(shapes, scene))
  places = [0, 1, 2].map(at => {
    zones[at].runs(modeled(screens[at], width, screens[at].names().map(_ => false)).runs, width)
  })

  inputs = inputs_for(
    shapes,
    width,
    scenes,
    [0, 1, 2].map(at => zones[at].source("a{at}", places[at])).join(""),
  )
  for scene, screen in screens {
    widest = check_trial(inputs, inputs.layout.scenes[scene], :at_widest)
    typed = check_trial(inputs, inputs.layout.scenes[scene], :as_typed)
    expect check(inputs, inputs.layout.scenes[scene])
      == if widest.problems.size == 0 and typed.problems.size > 0 { typed } else { widest }

    for (checked, shape) in [(widest, screen), (typed, screen.as_typed())] {
      drawing.expect_all_drawn(checked)
      drawing.expect_tips(checked)
      overflowing = checked.problems.filter(problem => problem.kind is :overflow)
      compare_scene(Checked { ..checked, problems: overflowing }, shape, width)

      painted = modeled(shape, width, checked.which_are_short()).painted
      for at, zone in zones {
        applies = zone.scenes[scene] or not zone.scenes.has(true)
        covered =
          pixels_of(places[at]).filter(pixel => painted.any(runs => holds_pixel(runs, pixel)))
        expect checked.covered_pixels("a{at}") == if applies { Set.of(covered) } else { Set() }
      }
    }
  }
}
