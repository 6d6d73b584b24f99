// Compares whole generated layouts, from shapes.tests, with the slow model in layout_model.tests.
import ./drawing
import ./layout_model { Element, Place, Room, Stretch, modeled, screen_of, screen_place }
import ./layout_writer { Switches, list_setting }
import ./samples { everything }
import ./shapes {
  Along, FullLetters, Length, Offset, Shape, ShortLetters, Small, inputs_for, screen_height,
}

fn place_of(rect: Rect) -> Place {
  [
    Stretch { start: rect.x.start, size: rect.x.size },
    Stretch { start: rect.y.start, size: rect.y.size },
  ]
}

fn Checked.which_are_short(self) -> List<Bool> {
  everything(@screen).filter_map(placed => placed.text.map(text => text.is_short()))
}

fn compare(shapes: [Shape], width: Int) {
  inputs = inputs_for(shapes, width, [Switches {}], "")
  checked = check_trial(inputs, inputs.layout.scenes[0], :at_widest)
  compare_scene(checked, screen_of(shapes), width)
}

fn compare_scene(checked: Checked, screen: Element, width: Int) {
  elements = everything(checked.screen)
  is_short = checked.which_are_short()

  // With the names that the program chose, and with what's hidden deleted, it's all in its place.
  expected = modeled(screen, width, is_short)
  expect elements.map(placed => place_of(placed.rect)) == expected.places
  expect checked.problems.size == expected.overflows

  // Putting back any one full name would overflow.
  for at, was_short in is_short {
    var restored = copy is_short
    restored[at] = false
    if was_short { expect modeled(screen, width, restored).overflows > 0 }
  }

  // Where there's an overflow, too, a name gives way exactly when it has to.
  chosen = screen.with_names(is_short)
  across = screen_place(width)[0]
  chosen.expect_no_needless_short_name(across, [])
  expect is_short == chosen.must_be_short(across, Room { width, bounds: [] })

  // Each element that's too small is listed with its sizes, and with all the names that it clips.
  expect checked.problems
      .map(problem => problem.description)
      .filter(description => description.starts_with("needs "))
    == chosen.shortfalls(screen_place(width))

  // No full name causes an overflow, or adds to one.
  expect chosen.excess_widths(across) == screen.shortest().excess_widths(across)

  // If short names can make it fit, it fits. Names don't give way to what's anchored in a
  // container.
  narrowest = screen.names().map(name => name.can_shorten())
  if not screen.children.any(child => child.has_anchors())
      and modeled(screen, width, narrowest).overflows == 0 {
    expect checked.problems.is_empty()
  }
}

test "any layout matches the model" (shapes: List<Shape>, width: Length) {
  compare(shapes, width + 1)
}

// Generated layouts mostly overflow somewhere, which would excuse any short name. These ones have
// only one bound, which is tried at several widths below what the full names need.
fn loosened(shape: Shape) -> Shape {
  var loose = Shape { ..shape, children: shape.children.map(loosened) }
  loose.set_anchored(false)
  loose.unhide()
  for edit along in loose.along {
    if along.rule is not :fill { along.rule = :contents }
  }

  loose
}

type Squeeze = screen | fixed_width | max_width | anchor

test "names give way as their room narrows" (squeeze: Squeeze, shape: Shape, more: List<Shape>) {
  set_time_limit(120s)
  var row = loosened(Shape { ..shape, sort: :row, children: shape.children + more.first_items(4) })
  natural = screen_of([row]).children[0].size(0)
  for step in 0..6 {
    room = max(natural - step * step, 1)
    length = min(room, 120)
    match squeeze {
      :screen => {}
      :fixed_width => row.along[0].rule = :exactly(length)
      :max_width => row.along[0].rule = :at_most(length)
      :anchor => row.set_anchored(true)
    }

    compare([row], if squeeze is (:screen | :anchor) { room } else { natural + 9 })
  }
}

// A lineup is a column of cards, each a row of names, beside a name that can't be shortened.
// Most of its names have room, so that it matters where it's cut off.
data Lineup { shape: Shape, cards: List<Card> }
data Card { shape: Shape, names: List<(FullLetters, ShortLetters)> }

fn Lineup.column(self, keeps_widths: Bool) -> Shape {
  blank = Shape { ..loosened(@shape), sort: :name, children: [] }
  cards = @cards.first_items(3).map(card => {
    var shape = if keeps_widths { card.shape } else { loosened(card.shape) }
    if shape.sort is :name { shape.sort = :row }
    shape.gap = @shape.gap % 2
    shape.unhide()
    shape.children = card.names.first_items(2).map(((full_letters, short_letters)) => {
      Shape { ..blank, full_letters, short_letters: 1 + short_letters % 3 }
    })

    shape
  })

  along = if keeps_widths { @shape.along } else { blank.along }
  Shape { ..blank, sort: :panel, along, children: cards + [Shape { ..blank, short_letters: 0 }] }
}

test "names in lineups that are cut off at either side" (
  squeeze: Squeeze,
  frame: Along,
  lineups: [Lineup; 3],
  keeps_widths: Bool,
) {
  set_time_limit(120s)
  columns = lineups.map(lineup => lineup.column(keeps_widths))
  row = Shape { ..loosened(lineups[0].shape), sort: :row, children: columns }
  var panel = Shape { ..row, sort: :panel, children: [row] }
  panel.along[0] = Along { ..frame, rule: :contents }
  least = screen_of([panel]).children[0].shortest().size(0)
  for step in 1..8 {
    room = max(least * step / 8, 1)
    length = min(room, 120)
    match squeeze {
      :screen => {}
      :fixed_width => panel.along[0].rule = :exactly(length)
      :max_width => panel.children[0].along[0].rule = :at_most(length)
      :anchor => panel.set_anchored(true)
    }

    compare([panel], if squeeze is (:screen | :anchor) { room } else { least + 9 })
  }
}

// Scenes and clear areas

type Position = Int where 1 <= it <= 9

// A small area near a corner of some element, so that it's often covered or only just clear.
data Zone {
  element: Position,
  at_end: [Bool; 2],
  offsets: [Offset; 2],
  sizes: [Small; 2],
  scenes: [Bool; 3],  // If it lists none, it applies to all.
}

fn Zone.place(self, elements: [Place], width: Int) -> Place {
  near = elements[@element % elements.size]
  [@stretch(near[0], 0, width), @stretch(near[1], 1, screen_height)]
}

fn Zone.stretch(self, near: Stretch, axis: Int, screen: Int) -> Stretch {
  size = min(@sizes[axis] + 1, screen)
  corner = near.start + if @at_end[axis] { near.size } else { 0 }
  Stretch { start: (corner + @offsets[axis]).clamp(0, screen - size), size }
}

fn Zone.source(self, name: Str, place: Place) -> Text {
  listed = [0, 1, 2].filter(scene => @scenes[scene]).map(scene => "s{scene}")
  settings = "x={place[0].start} y={place[1].start} width={place[0].size} height={place[1].size}"
  "area {name} {settings}{list_setting("scenes", listed)}\n"
}

fn pixels_of(place: Place) -> List<(Int, Int)> {
  (xs, ys) = (place[0], place[1])
  List.filled_by(xs.size * ys.size, at => (xs.start + at % xs.size, ys.start + at / xs.size))
}

fn holds_pixel(place: Place, pixel: (Int, Int)) -> Bool {
  place[0].has(pixel.0) and place[1].has(pixel.1)
}

fn Checked.covered_pixels(self, area: Str) -> Set<(Int, Int)> {
  found = @problems.filter(problem => problem.description.contains(" px of {area}, at "))
  Set.of(found.flat_map(problem => pixels_of(place_of(problem.rect))))
}

test "each scene of a layout with blocks and clear areas matches the model" (
  first: Shape,
  others: List<Shape>,
  length: Length,
  scenes: [Switches; 3],
  zones: [Zone; 3],
) {
  set_time_limit(120s)
  width = length + 1
  twice = Shape { ..first, is_in_block: true }
  shapes = [twice] + others.first_items(3) + [twice]
  screens = scenes.map(scene => screen_of(shapes, scene))
  places = [0, 1, 2].map(at => {
    zones[at].place(modeled(screens[at], width, screens[at].names().map(_ => false)).places, width)
  })

  inputs = inputs_for(
    shapes,
    width,
    scenes,
    [0, 1, 2].map(at => zones[at].source("a{at}", places[at])).join(""),
  )
  for scene, screen in screens {
    widest = check_trial(inputs, inputs.layout.scenes[scene], :at_widest)
    typed = check_trial(inputs, inputs.layout.scenes[scene], :as_typed)
    expect check(inputs, inputs.layout.scenes[scene])
      == if widest.problems.size == 0 and typed.problems.size > 0 { typed } else { widest }

    for (checked, model) in [(widest, screen), (typed, screen.as_typed())] {
      drawing.expect_all_drawn(checked)
      drawing.expect_tips(checked)
      overflowing = checked.problems.filter(problem => problem.kind is :overflow)
      compare_scene(Checked { ..checked, problems: overflowing }, model, width)

      painted = modeled(model, width, checked.which_are_short()).painted
      for at, zone in zones {
        applies = zone.scenes[scene] or not zone.scenes.has(true)
        covered =
          pixels_of(places[at]).filter(pixel => painted.any(place => holds_pixel(place, pixel)))
        expect checked.covered_pixels("a{at}") == if applies { Set.of(covered) } else { Set() }
      }
    }
  }
}
