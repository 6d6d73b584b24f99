// The elements that a scene shows, each with the size that its contents give it.
import ./geometry { Axis, Both, Pixels }
import ./spacing { Item }
import ./style { Kind, Style }

// Where an element came from, for a report.
pub data Origin { kind: Kind, title: Text, line: Int }

// One line of measured text.
pub data Line { text: Text, size: Both<Pixels> }

// What a text or a name can show. Only a player's name has a short form.
pub data Label { full: Line, short: Line? = none }

// The full form if it fits, and otherwise whichever form is narrower.
pub fn Label.shown_in(self, room: Int) -> read Line {
  if @full.size.x > room and @short is some(short) and short.size.x < @full.size.x { return short }
  @full
}

// A new node has the width that its short names need, and `widen` then restores the full ones.
pub type Node {
  pub readonly origin: Origin,
  pub readonly style: Style,
  pub readonly label: Label?,
  pub readonly flow: List<Node>,  // The children that are lined up.
  // Each is copied to be widened. Freezing keeps that from copying those nested in it as well.
  pub readonly anchored: List<Frozen<Node>>,
  pub readonly size: Both<Pixels> = Both { x: 0, y: 0 },
  // Whether `widen` found this to be a row that's too narrow even for its short names.
  pub readonly is_too_narrow: Bool = false,
}

pub fn Node.new(
  take origin: Origin,
  style: Style,
  take label: Label?,
  take children: List<Node>,
) -> Node {
  var node = Node { origin, style, label, flow: [], anchored: [] }
  for child in take children {
    if child.style.anchor is none {
      node.flow.push(child)
    } else {
      node.anchored.push(Frozen.of(child))
    }
  }

  node.size = Both { x: node.own_size(:x, room: 0), y: node.own_size(:y, room: 0) }
  node
}

pub fn Node.item(self, axis: Axis) -> Item {
  Item { size: @size.on(axis), fills: @style.extents.on(axis).fills }
}

// Hands over the children that are lined up, so that they can be widened without being copied.
pub fn Node.into_flow(take self) -> List<Node> { @flow }

// How much the children need, along the container's direction or across it.
pub fn Node.flow_size(self, axis: Axis) -> Pixels {
  if axis == @origin.kind.direction {
    spacing.length(@flow.map(child => child.item(axis)), @style.gap)
  } else {
    @flow.map(child => child.size.on(axis)).max() else 0
  }
}

// Makes room for each full name that fits, in the order that they're written, given that this node
// may be up to `room` wide. No contents grow beyond `limit`, even where a set width would let them.
// Anchored children wait until their container has its place. So do the children of a row that's
// too narrow, since their room depends on where the row is cut off.
pub fn Node.widen(edit self, room: Int, limit: Int? = none) {
  extent = @style.extents.x
  within_padding = extent.allowed(room) - extent.padding.total()
  inner = min(within_padding, limit else within_padding)
  if @origin.kind.direction is :x {
    var spare = inner - @flow_size(:x)
    @is_too_narrow = spare < 0
    if @is_too_narrow { return }

    for edit child in @flow {
      before = child.size.x
      child.widen(before + spare, limit)
      spare -= child.size.x - before
    }
  } else {
    for edit child in @flow { child.widen(inner, limit) }
  }

  @size.x = @own_size(:x, room: inner)
}

// `room` is the width that a label may take.
fn Node.own_size(self, axis: Axis, room: Int) -> Pixels {
  contents = if @label is some(label) {
    label.shown_in(room).size.on(axis)
  } else {
    @flow_size(axis)
  }

  extent = @style.extents.on(axis)
  extent.allowed(contents + extent.padding.total())
}
