// The elements that a scene shows, each with the size that its contents give it.
import ./geometry { Axis, Both, Pixels }
import ./spacing { Item, gap_count }
import ./style { Kind, Style }

// Where an element came from, for a report.
pub data Origin { kind: Kind, title: Text, line: Int }

// One line of measured text.
pub data Line { text: Text, size: Both<Pixels> }

// What a text or a name can show. Only a player's name has a short form.
pub data Label { full: Line, short: Line? = none }

// The full form if it fits, and otherwise whichever form is narrower.
pub fn Label.shown_in(self, room: Int) -> read Line {
  if @full.size.x > room and @short is some(short) and short.size.x < @full.size.x { return short }
  @full
}

// A new node has the width that its short names need, and `widen` then restores the full ones.
pub type Node {
  pub readonly origin: Origin,
  pub readonly style: Style,
  pub readonly label: Label?,
  pub readonly flow: List<Node>,  // The children that are lined up.
  // Each is copied to be widened. Freezing keeps that from copying those nested in it as well.
  pub readonly anchored: List<Frozen<Node>>,
  pub readonly size: Both<Pixels>,
  // Whether `widen` found this to be a row that's too narrow even for its short names.
  pub readonly is_too_narrow: Bool = false,
}
  // It's wide enough for its contents and padding, unless it's as wide as it may be.
  claim @size.x >= @style.extents.x.least
  claim if @label is some(label) {
    has_width_for(self, min(label.full.size.x, label.short?.size.x else label.full.size.x))
  } else if @origin.kind.direction is :x {
    has_width_for(self, @flow.sum(child => child.size.x) + @style.gap * gap_count(@flow.size))
  } else {
    has_width_for(self, 0) and every child in @flow { has_width_for(self, child.size.x) }
  }

spec fn has_width_for(node: Node, contents: Int) -> Bool {
  extent = node.style.extents.x
  needed = contents + extent.padding.before + extent.padding.after
  node.size.x >= min(needed, extent.most else needed)
}

pub fn Node.new(
  take origin: Origin,
  style: Style,
  take label: Label?,
  take children: List<Node>,
) -> Node {
  var flow = List<Node>(), anchored = List<Frozen<Node>>()
  for child in take children {
    if child.style.anchor is none { flow.push(child) } else { anchored.push(Frozen.of(child)) }
  }

  size = Both {
    x: own_size(origin.kind, style, label, flow, :x, room: 0),
    y: own_size(origin.kind, style, label, flow, :y, room: 0),
  }

  Node { origin, style, label, flow, anchored, size }
}

pub fn Node.item(self, axis: Axis) -> Item {
  Item { size: @size.on(axis), fills: @style.extents.on(axis).fills }
}

// Hands over the children that are lined up, so that they can be widened without being copied.
pub fn Node.into_flow(take self) -> List<Node> { @flow }

// How much the children need, along the container's direction or across it.
pub fn Node.flow_size(self, axis: Axis) -> Pixels {
  size_of_flow(@origin.kind, @style, @flow, axis)
}

fn size_of_flow(kind: Kind, style: Style, flow: [Node], axis: Axis) -> Pixels {
  if axis == kind.direction {
    spacing.length(flow.map(child => child.item(axis)), style.gap)
  } else {
    flow.map(child => child.size.on(axis)).max() else 0
  }
}

// Makes room for each full name that fits, in the order that they're written, given that this node
// may be up to `room` wide. No contents grow beyond `limit`, even where a set width would let them.
// Anchored children wait until their container has its place. So do the children of a row that's
// too narrow, since their room depends on where the row is cut off.
pub fn Node.widen(edit self, room: Int, limit: Int? = none) {
  // Full names never make it wider than its room, or any wider at all if it's already too wide.
  claim @size.x <= max(room, old @size.x)

  extent = @style.extents.x
  within_padding = extent.allowed(room) - extent.padding.total()
  inner = min(within_padding, limit else within_padding)
  if @origin.kind.direction is :x {
    var spare = inner - @flow_size(:x)
    @is_too_narrow = spare < 0
    if @is_too_narrow { return }

    spec total = @flow.sum(child => child.size.x) + spare
    for edit child in @flow {
      invariant spare >= 0 and @flow.sum(each => each.size.x) + spare == total

      before = child.size.x
      child.widen(before + spare, limit)
      spare -= child.size.x - before
    }
  } else {
    spec widest = max(inner, @flow_size(:x))
    for edit child in @flow {
      invariant every each in @flow { each.size.x <= widest }

      child.widen(inner, limit)
    }
  }

  @size.x = own_size(@origin.kind, @style, @label, @flow, :x, room: inner)
}

// `room` is the width that a label may take.
fn own_size(
  kind: Kind,
  style: Style,
  label: Label?,
  flow: [Node],
  axis: Axis,
  room: Int,
) -> Pixels {
  contents = if label is some(text) {
    text.shown_in(room).size.on(axis)
  } else {
    size_of_flow(kind, style, flow, axis)
  }

  extent = style.extents.on(axis)
  extent.allowed(contents + extent.padding.total())
}
