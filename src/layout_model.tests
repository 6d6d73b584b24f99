// A slow model of where a generated layout's elements go, and which names give way. It hands out
// one pixel at a time, and shares no code with the program.
import ./layout_writer { Switch, Switches }
import ./shapes {
  Along, Digits, Shape, Sort, letter_width, line_height, screen_height, widest_digit,
}

// What a scene has

// A shape as one scene has it.
pub data Element {
  sort: Sort,
  along: [Along; 2],
  gap: Int = 0,
  is_anchored: Bool = false,
  is_painted: Bool = false,
  full_name: Text = "",
  short_name: Text = "",
  is_short: Bool = false,  // Whether the short name is the one that's shown.
  score: Digits? = none,   // How the score after the name is measured, if there is one.
  children: List<Element> = [],
}

pub fn screen_of(shapes: [Shape], scene: Switches = Switches {}) -> Element {
  plain = Along { rule: :contents, before: 0, after: 0, align: :start, edge: :start, offset: 0 }
  Element { sort: :panel, along: [plain, plain], children: elements_of(shapes, scene, :exact) }
}

// Leaves out what's hidden, hands `digits` down, and puts anchored children last, as the program
// lists them.
fn elements_of(shapes: [Shape], scene: Switches, outer_digits: Digits) -> List<Element> {
  elements = shapes.filter(shape => shape.is_in(scene)).map(shape => {
    digits = shape.digits else outer_digits
    Element {
      sort: shape.sort,
      along: shape.along,
      gap: shape.gap,
      is_anchored: shape.is_anchored(),
      is_painted: shape.keyword() is "panel" | "box",
      full_name: shape.full_name(),
      short_name: shape.short_name(),
      score: if shape.has_score() { digits } else { none },
      children: if shape.sort is :name { [] } else { elements_of(shape.children, scene, digits) },
    }
  })

  elements.sorted_by(element => element.is_anchored)
}

fn Shape.is_in(self, scene: Switches) -> Bool {
  match if @id == 0 { Switch.leave } else { scene.by_id[@id - 1] } {
    :leave => not @is_hidden()
    :show => true
    :hide => false
  }
}

pub fn Element.as_typed(self) -> Element {
  score = @score.map(_ => Digits.exact)
  Element { ..self, score, children: @children.map(child => child.as_typed()) }
}

fn Element.flow(self) -> List<Element> { @children.filter(child => not child.is_anchored) }

fn Element.shown_name(self) -> Str {
  if @is_short { @short_name } else { @full_name }
}

// Sizes and places

fn Element.text_size(self, axis: Int) -> Int {
  if axis == 1 { return line_height }

  score_width = match @score {
    none => 0
    some(:exact) => letter_width
    some(:widest) => widest_digit
  }

  letter_width * @shown_name().size + score_width
}

fn Element.needs(self, axis: Int) -> Int {
  sizes = @flow().map(child => child.size(axis))
  contents = if @sort is :name {
    @text_size(axis)
  } else if axis == @sort.main_axis() {
    sizes.sum() + @gap * max(sizes.size - 1, 0)
  } else {
    sizes.max() else 0
  }

  @along[axis].before + contents + @along[axis].after
}

pub fn Element.size(self, axis: Int) -> Int {
  match @along[axis].rule {
    :contents | :fill => @needs(axis)
    :exactly(length) => length
    :at_least(length) => max(@needs(axis), length)
    :at_most(length) => min(@needs(axis), length)
  }
}

// Some pixels in a line along one axis.
pub data Stretch { start: Int, size: Int }

fn Stretch.end(self) -> Int { @start + @size }
pub fn Stretch.has(self, pixel: Int) -> Bool { @start <= pixel < @end() }

pub type Place = [Stretch; 2]  // Horizontal and then vertical.

fn Element.lined_up(self, stretch: Stretch, axis: Int, children: [Element]) -> List<Stretch> {
  along = @along[axis]
  var sizes = children.map(child => child.size(axis)), lead: Int = along.before
  var gaps = List.filled(max(children.size - 1, 0), Int(@gap))
  fillers =
    List.filled_by(children.size, at => at).filter(at => children[at].along[axis].rule is :fill)
  for pixel in 0..stretch.size - lead - sizes.sum() - gaps.sum() - along.after {
    if fillers.min_by(at => sizes[at]) is some(smallest) {
      sizes[smallest] += 1
    } else if along.align is :spread and gaps.size > 0 {
      gaps[pixel % gaps.size] += 1
    } else if along.align is :end or (along.align is :center and pixel % 2 == 1) {
      lead += 1
    }
  }

  List.filled_by(sizes.size, at => {
    Stretch { start: stretch.start + lead + sizes[..at].sum() + gaps[..at].sum(), size: sizes[at] }
  })
}

fn Element.pinned_at(self, stretch: Stretch, axis: Int, size: Int) -> Int {
  along = @along[axis]
  match along.edge {
    :start | :spread => stretch.start + along.offset
    :center => stretch.start + (stretch.size - size).floor_div(2) + along.offset
    :end => stretch.end() - size - along.offset
  }
}

// One that fills grows until it would cross an edge that it isn't anchored to.
fn Element.pinned(self, stretch: Stretch, axis: Int) -> Stretch {
  edge = @along[axis].edge
  var size = @size(axis)
  while @along[axis].rule is :fill {
    start = @pinned_at(stretch, axis, size + 1)
    if start < stretch.start and edge is (:center | :end) { break }
    if start + size + 1 > stretch.end() and edge is not :end { break }
    size += 1
  }

  Stretch { start: @pinned_at(stretch, axis, size), size }
}

fn Element.child_stretches(self, stretch: Stretch, axis: Int) -> List<Stretch> {
  flow = if axis == @sort.main_axis() {
    @lined_up(stretch, axis, @flow())
  } else {
    @flow().map(child => @lined_up(stretch, axis, [child])[0])
  }

  flow + @children[flow.size..].map(child => child.pinned(stretch, axis))
}

// Where a name's letters are in its element.
fn Element.ink(self, stretch: Stretch, axis: Int) -> Stretch {
  along = Along { ..@along[axis], rule: :exactly(@text_size(axis)) }
  @lined_up(stretch, axis, [Element { ..self, along: [along, along] }])[0]
}

pub data Outcome { places: List<Place> = [], painted: List<Place> = [], overflows: Int = 0 }

fn Element.lay_out(self, place: Place, edit outcome: Outcome) {
  outcome.places.push(place)
  if @is_painted { outcome.painted.push(place) }
  if @sort is :name { outcome.painted.push([@ink(place[0], 0), @ink(place[1], 1)]) }
  outcome.overflows += [0, 1].count(axis => @needs(axis) > place[axis].size)

  (xs, ys) = (@child_stretches(place[0], 0), @child_stretches(place[1], 1))
  for at, child in @children {
    inner = [xs[at], ys[at]]
    is_out = [0, 1].any(axis => {
      inner[axis].start < place[axis].start or inner[axis].end() > place[axis].end()
    })

    if child.is_anchored and is_out { outcome.overflows += 1 }
    child.lay_out(inner, edit outcome)
  }
}

fn Element.choose_names(edit self, is_short: [Bool], edit next: Int) {
  if @sort is :name {
    @is_short = is_short[next]
    next += 1
  }

  for edit child in @children { child.choose_names(is_short, edit next) }
}

pub fn Element.names(self) -> List<Element> {
  if @sort is :name { [self] } else { @children.flat_map(child => child.names()) }
}

pub fn Element.has_anchors(self) -> Bool {
  @children.any(child => child.is_anchored or child.has_anchors())
}

pub fn screen_place(width: Int) -> Place {
  [Stretch { start: 0, size: width }, Stretch { start: 0, size: screen_height }]
}

pub fn modeled(screen: Element, width: Int, is_short: [Bool]) -> Outcome {
  var outcome = Outcome {}
  screen.with_names(is_short).lay_out(screen_place(width), edit outcome)
  outcome
}

// Which names give way

pub fn Element.with_names(take self, is_short: [Bool]) -> Element {
  var next = 0
  @choose_names(is_short, edit next)
  self
}

pub fn Element.can_shorten(self) -> Bool { 0 < @short_name.size < @full_name.size }
pub fn Element.shortest(self) -> Element { @with_names(@names().map(name => name.can_shorten())) }

// How many of a stretch's pixels are in all of `bounds`.
fn pixels_inside(stretch: Stretch, bounds: [Stretch]) -> Int {
  List
    .filled_by(stretch.size, at => stretch.start + at)
    .count(pixel => bounds.all(bound => bound.has(pixel)))
}

// How wide an element may be, and what cuts it off. Anywhere in a child of an overflowing row that
// crosses an edge, `anchored_limit` is how much of that child isn't cut off, and `contents_limit`
// is how much of that is within the child's padding, which what's anchored ignores.
pub data Room {
  width: Int,
  bounds: List<Stretch>,
  anchored_limit: Int? = none,
  contents_limit: Int? = none,
}

fn Element.within_padding(self, stretch: Stretch) -> Stretch {
  along = @along[0]
  Stretch {
    start: stretch.start + along.before,
    size: max(stretch.size - along.before - along.after, 0),
  }
}

// Says for each name whether it has to be short, given the names before it as they're shown.
pub fn Element.must_be_short(self, stretch: Stretch, room: Room) -> List<Bool> {
  along = @along[0]
  allowed = match along.rule {
    :contents | :fill => room.width
    :exactly(length) => length
    :at_least(length) => max(room.width, length)
    :at_most(length) => min(room.width, length)
  }

  padding = along.before + along.after
  width = min(allowed, (room.contents_limit else allowed) + padding)
  if @sort is :name {
    own = if along.rule is :fill { stretch.size } else { @shortest().size(0) }
    return [@can_shorten() and @with_names([false]).needs(0) > max(width, own)]
  }

  bounds = room.bounds + [@within_padding(stretch)]
  stretches = @child_stretches(stretch, 0)
  var spare = width - @shortest().needs(0), answers = List<Bool>()
  overflows = spare < 0
  for at, child in @children {
    least = child.shortest().size(0)
    inside = pixels_inside(stretches[at], bounds)
    given = if child.is_anchored {
      child.anchored_room(stretch, room)
    } else if @sort is not :row {
      Room { ..room, width: width - padding, bounds }
    } else if overflows and inside < stretches[at].size {
      contents_limit = pixels_inside(child.within_padding(stretches[at]), bounds)
      Room { width: stretches[at].size, bounds, anchored_limit: inside, contents_limit }
    } else if overflows {
      Room { width: inside, bounds }
    } else {
      Room { ..room, width: least + spare, bounds }
    }

    answers.append(child.must_be_short(stretches[at], given))
    spare -= child.size(0) - least
  }

  answers
}

// It has what it would take if it filled, or the part of it that's inside if that's more.
fn Element.anchored_room(self, container: Stretch, room: Room) -> Room {
  bounds = room.bounds + [container]
  filler = Along { ..@along[0], rule: :fill, before: 0, after: 0 }
  empty = Element { ..self, sort: :panel, along: [filler, filler], children: [] }
  width = max(empty.pinned(container, 0).size, pixels_inside(@pinned(container, 0), bounds))
  Room { ..room, width, bounds, contents_limit: room.anchored_limit }
}

// The harm, whatever the rule: a short name in a row's child that's wholly inside, though the full
// one would make nothing in that child overflow.
pub fn Element.expect_no_needless_short_name(self, stretch: Stretch, outer: [Stretch]) {
  stretches = @child_stretches(stretch, 0)
  for at, child in @children {
    bounds = outer + [if child.is_anchored { stretch } else { @within_padding(stretch) }]
    child.expect_no_needless_short_name(stretches[at], bounds)
    if @sort is not :row or pixels_inside(stretches[at], bounds) < stretches[at].size { continue }

    is_short = child.names().map(name => name.is_short)
    for name, was_short in is_short {
      var restored = copy is_short
      restored[name] = false
      if was_short {
        expect child.with_names(restored).overflows_width(stretches[at])
      }
    }
  }
}

fn Element.overflows_width(self, stretch: Stretch) -> Bool {
  if @needs(0) > stretch.size { return true }

  for at, inner in @child_stretches(stretch, 0) {
    if pixels_inside(inner, [stretch]) < inner.size or @children[at].overflows_width(inner) {
      return true
    }
  }

  false
}

// By how many pixels each element's contents are too wide for it.
pub fn Element.excess_widths(self, stretch: Stretch) -> List<Int> {
  var excess = List.filled(1, max(@needs(0) - stretch.size, 0))
  for at, inner in @child_stretches(stretch, 0) {
    excess.append(@children[at].excess_widths(inner))
  }

  excess
}

// What the list says

fn Element.shown_text(self) -> Text {
  if @score is none { @shown_name() } else { "{@shown_name()}1" }
}

fn Element.placed_children(self, place: Place) -> List<(Element, Place)> {
  (xs, ys) = (@child_stretches(place[0], 0), @child_stretches(place[1], 1))
  List.filled_by(@children.size, at => (@children[at], [xs[at], ys[at]]))
}

// Every name in this element, with where its letters are on one axis.
fn Element.letters(self, place: Place, axis: Int) -> List<(Text, Stretch)> {
  if @sort is :name { return [(@shown_text(), @ink(place[axis], axis))] }
  @placed_children(place).flat_map(((child, inner)) => child.letters(inner, axis))
}

// An overflow clips each name that ends past the padding, apart from those in the element's own
// anchored children, which ignore that padding.
fn Element.clipped(self, place: Place, axis: Int) -> List<Text> {
  end = place[axis].end() - @along[axis].after
  Element { ..self, children: @flow() }.letters(place, axis)
    .filter(((_, ink)) => ink.end() > end)
    .map(((text, _)) => "\"{text}\"")
}

// What's said of each element that's too small.
pub fn Element.shortfalls(self, place: Place) -> List<Text> {
  own = [0, 1].filter(axis => @needs(axis) > place[axis].size).map(axis => {
    names = @clipped(place, axis)
    var line = "needs {@needs(axis)} px of {["width", "height"][axis]} but has {place[axis].size}"
    if names.size > 0 { line.add(", which clips {names.first_items(5).join(", ")}") }
    if names.size > 5 { line.add(" and {names.size - 5} more") }
    line
  })

  own + @placed_children(place).flat_map(((child, inner)) => child.shortfalls(inner))
}
