import ./anchors { Pin }
import ./geometry { rect }
import ./samples { screen_with }
import ./spacing { Padding }
import ./style { Extent, Kind }

fn node(kind: Kind, x: Extent, y: Extent, gap: Pixels = 0, children: [Node] = []) -> Node {
  Node(Origin { kind, title: "", line: 1 }, Style { extents: Both { x, y }, gap }, none, children)
}

fn exactly(size: Pixels) -> Extent { Extent { least: size, most: size } }
fn box(width: Pixels, height: Pixels) -> Node { node(:box, exactly(width), exactly(height)) }
fn placed_in(node: Node, rect: Rect) -> Placed { place(node, rect, View { inside: rect.x }) }
fn at_own_size(node: Node) -> Placed { placed_in(node, rect(0, 0, node.size.x, node.size.y)) }

const padded = Extent { padding: Padding { before: 2, after: 3 } }

test "nested containers are sized from their contents" {
  row = node(:row, padded, padded, 4, [box(10, 8), box(20, 6)])
  bar = node(:box, Extent { fills: true }, exactly(1))
  panel = at_own_size(node(:panel, padded, padded, 1, [row, bar]))
  expect panel.rect == rect(0, 0, 44, 20)
  expect panel.overflow == Both { x: 0, y: 0 }
  expect panel.flow.map(child => child.rect) == [rect(2, 2, 39, 13), rect(2, 16, 39, 1)]
  expect panel.flow[0].flow.map(child => child.rect) == [rect(4, 4, 10, 8), rect(18, 4, 20, 6)]
}

test "a container that's one pixel short overflows by one pixel" {
  children = [box(10, 8), box(20, 6)]
  expect at_own_size(node(:row, exactly(34), exactly(8), 4, children)).overflow
    == Both { x: 0, y: 0 }
  expect at_own_size(node(:row, exactly(33), exactly(8), 4, children)).overflow
    == Both { x: 1, y: 0 }
  expect at_own_size(node(:row, exactly(34), exactly(7), 4, children)).overflow
    == Both { x: 0, y: 1 }
}

test "padding alone can overflow" {
  expect at_own_size(node(:panel, Extent { ..padded, most: 4 }, padded)).overflow
    == Both { x: 1, y: 0 }
}

test "text is aligned in its element, or overflows it" {
  style = Style { extents: Both { x: Extent { ..padded, align: :end }, y: Extent {} } }
  line = Line { text: "Faker", size: Both { x: 50, y: 20 } }
  text = Node(Origin { kind: :text, title: "", line: 1 }, style, Label { full: line }, [])
  expect text.size == Both { x: 55, y: 20 }
  expect placed_in(text, rect(0, 0, 100, 20)).text?.rect == rect(47, 0, 50, 20)
  expect placed_in(text, rect(0, 0, 54, 18)).overflow == Both { x: 1, y: 2 }
}

test "an anchored child takes no room, and is placed from its container's outer edges" {
  anchor = Both { x: Pin { edge: :end, offset: 1 }, y: Pin { edge: :center } }
  style = Style { extents: Both { x: exactly(4), y: exactly(4) }, anchor }
  badge = Node(Origin { kind: :box, title: "", line: 1 }, style, none, [])
  row = at_own_size(node(:row, padded, padded, 4, [badge, box(10, 9)]))
  expect row.rect == rect(0, 0, 15, 14)
  expect row.anchored.map(child => child.rect) == [rect(10, 5, 4, 4)]
}

fn name(full: Pixels, short: Pixels, x: Extent = Extent {}) -> Node {
  label = Label {
    full: Line { text: "full", size: Both { x: full, y: 10 } },
    short: Line { text: "short", size: Both { x: short, y: 10 } },
  }

  Node(
    Origin { kind: :name, title: "", line: 1 },
    Style { extents: Both { x, y: Extent {} } },
    label,
    [],
  )
}

fn Placed.texts(self) -> List<Text> {
  if @text is some(text) { return [text.shown.text] }
  (@flow + @anchored).flat_map(child => child.texts())
}

fn shown(take node: Node, room: Int) -> Text {
  node.widen(room)
  at_own_size(node).texts().join(" ")
}

test "a full name is kept to the last pixel" {
  expect shown(name(50, 20), 50) == "full"
  expect shown(name(50, 20), 49) == "short"
  expect shown(name(50, 20, Extent { ..padded, most: 55 }), 999) == "full"
  expect shown(name(50, 20, Extent { ..padded, most: 54 }), 999) == "short"
}

test "a short name isn't used where it wouldn't help" {
  expect shown(name(50, each(50, 60)), 10) == "full"
  expect shown(name(50, 20, exactly(50)), 10) == "full"
}

test "names in a row share its room, and a later one may use what an earlier one can't" {
  row = node(:row, Extent {}, Extent {}, 0, [name(50, 20), name(30, 20)])
  expect shown(row, 80) == "full full"
  expect shown(row, 79) == "full short"
  expect shown(row, 69) == "short full"
  expect shown(row, 49) == "short short"
}

test "a column in a row takes only the room that its names can use" {
  column = node(:column, Extent {}, Extent {}, 0, [name(90, 20), name(30, 20)])
  expect shown(node(:row, exactly(70), Extent {}, 0, [column, name(40, 20)]), 999)
    == "short full full"
}

// The name is 45 px wide in full, and 20 px when it's short.
fn shown_on_screen(body: Str) -> Text {
  screen_with("each player name=Alexander \{ {body} }").texts().join(" ")
}

test "an element that's off center and sticks out has all of the part that's inside" {
  expect shown_on_screen("column anchor=top x=85 \{ box width=60; name }") == "Alexander"
  expect shown_on_screen("column anchor=top x=86 \{ box width=60; name }") == "Alex"
}

// A column of 50 px, which has room for the full name unless it's cut off.
const lineup = "column \{ box width=50; name }"

test "the names in a child of an overflowing row share its width, earliest first" {
  body = "row width=70 \{ column \{ box width=65; row \{ name; name } }; box width=50 }"
  expect shown_on_screen(body) == "Alexander Alex"
}

test "every container around a row can cut it off" {
  row = each("row width=100", "row x=0")
  expect shown_on_screen("panel width=45 \{ {row} \{ {lineup}; box width=60 } }") == "Alexander"
  expect shown_on_screen("panel width=44 \{ {row} \{ {lineup}; box width=60 } }") == "Alex"
}

test "a row in a row is cut off at the side that sticks out" {
  pair = "row \{ {lineup}; {lineup} }"
  expect shown_on_screen("row anchor=right \{ {pair}; box width=105 }") == "Alexander Alexander"
  expect shown_on_screen("row anchor=right \{ {pair}; box width=106 }") == "Alex Alexander"
  expect shown_on_screen("row \{ box width=106; {pair} }") == "Alexander Alex"
}

test "a child that crosses an edge doesn't need the padding that's cut off" {
  expect shown_on_screen("row width=47 \{ panel padding=2 \{ {lineup} } }") == "Alexander"
  expect shown_on_screen("row width=46 \{ panel padding=2 \{ {lineup} } }") == "Alex"
}

test "a child with a set width that crosses an edge needs the padding that isn't cut off" {
  card = "panel width=80 padding=10 \{ {each("name", "panel width=60 \{ name }")} }"
  expect shown_on_screen("row width=55 \{ {card} }") == "Alexander"
  expect shown_on_screen("row width=54 \{ {card} }") == "Alex"
}

test "a child that's cut off at the left needs its padding at the right" {
  card = "panel {each("", "width=80")} padding=0,3,0,20 \{ {lineup} }"
  expect shown_on_screen("row anchor=right \{ {card}; box width=152 }") == "Alexander"
  expect shown_on_screen("row anchor=right \{ {card}; box width=153 }") == "Alex"
}

test "padding further inside a child that crosses an edge counts whole, or not if its width is set" {
  sized = "panel padding=2 \{ panel padding=3 \{ {lineup} } }"
  expect shown_on_screen("row width=53 \{ {sized} }") == "Alexander"
  expect shown_on_screen("row width=52 \{ {sized} }") == "Alex"

  set = "panel padding=2 \{ panel width=80 padding=3 \{ name } }"
  expect shown_on_screen("row width=47 \{ {set} }") == "Alexander"
  expect shown_on_screen("row width=46 \{ {set} }") == "Alex"
}

test "what's anchored in a child that crosses an edge ignores that child's padding" {
  anchored = each("name anchor=left", "panel width=60 \{ name anchor=left }")
  card = "panel width=80 padding=10 \{ {anchored} }"
  expect shown_on_screen("row width=45 \{ {card} }") == "Alexander"
  expect shown_on_screen("row width=44 \{ {card} }") == "Alex"
}

type Margin = Int where 0 <= it <= 12
type Width = Int where 40 <= it <= 80

// The harm, whatever the rule: a name is shortened though it would be whole, or clipped needlessly.
test "a card in an overflowing row has its full name exactly if all of that would be seen" (
  lead: Margin,
  before: Margin,
  after: Margin,
  width: Width,
  is_set: Bool,
) {
  size: Text = if is_set { "width={width} \{" } else { "\{ box width={width};" }
  card = "panel padding=0,{after},0,{before} {size} name }"
  for room in 30..=100 {
    row = "row width={room} \{ box width={lead}; {card}; box width=100 }"
    panel = screen_with("each player name=Alexander \{ {row} }").flow[0].flow[1]
    text = panel.flow.last()?.text else panic("the card ends with its name")
    would_be_seen = text.rect.x.start + 45 <= min(room, panel.rect.x.end() - after)
    expect text.shown.text == if would_be_seen { "Alexander" } else { "Alex" }
  }
}

test "a name doesn't give way to what's anchored in a neighbor that fills" {
  neighbor = "panel width=fill \{ box anchor=left width=70 }"
  expect shown_on_screen("row width=100 \{ name; {neighbor} }") == "Alexander"
}

test "a child with a set width has only the part inside, for anchored names too" {
  child = each("panel width=60 \{ name }", "panel width=60 \{ name anchor=left }")
  expect shown_on_screen("row width=45 \{ {child} }") == "Alexander"
  expect shown_on_screen("row width=44 \{ {child} }") == "Alex"
}

test "a name that fits its own element stays whole, even where that's cut off" {
  child = each("name width=45", "column \{ box width=50; name width=fill }")
  expect shown_on_screen("row width=30 \{ {child} }") == "Alexander"
}
