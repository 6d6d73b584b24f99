// The elements that a scene shows, each with the size that its contents give it.
import ./geometry { Axis, Both, Pixels }
import ./outlines { Measured, Outline }
import ./rooms { Room }
import ./spacing { Item }
import ./style { Kind, Style, joint_width }

// Where an element came from, for a report.
pub data Origin { kind: Kind, title: Text, line: Int }

// One line of measured text.
pub data Line { text: Text, size: Both<Pixels> }

pub spec fn Line.measured(self) -> Measured {
  Measured { chars: @text.chars.remaining(), width: @size.x, height: @size.y }
}

// What a text or a name can show. Only a player's name has a short form.
pub data Label {
  full: Line,
  short: Line? = none,
  named_rows: Frozen<List<Int>>? = none,  // The roster's rows whose name it shows, in either form.
}

pub spec fn Label.named(self) -> [Int] {
  if @named_rows is some(rows) { rows[..] } else { [] }
}

// The full form if it fits, and otherwise whichever form is narrower.
pub fn Label.shown_in(self, room: Int) -> read Line {
  if @full.size.x > room and @short is some(short) and short.size.x < @full.size.x { return short }
  @full
}

// A new node has the width that its short names need, and `widen` then restores the full ones.
pub type Node {
  pub readonly origin: Origin,
  pub readonly style: Style,
  pub readonly label: Label?,
  pub readonly flow: List<Node>,  // The children that are lined up.
  // Each is copied to be widened. Freezing keeps that from copying those nested in it as well.
  pub readonly anchored: List<Frozen<Node>>,
  pub readonly size: Both<Pixels>,
  // Whether `widen` found this to be a row that's too narrow even for its short names.
  pub readonly is_too_narrow: Bool = false,
}
  claim not @is_too_narrow or @origin.kind is :row
  claim @label is none or (@flow.is_empty() and @anchored.is_empty())
  claim @style.extents.x.permits(@size.x) and @style.extents.y.permits(@size.y)

  // Its width is that of its contents and padding, as far as its style allows.
  claim @size.x == @style.extents.x.around(contents_width(self))

pub spec fn contents_width(node: Node) -> Int {
  label = node.label else return joint_width(node.origin.kind, node.style.gap, widths(node.flow))
  short = label.short else label.full
  if has_width_for_full(node, label) {
    label.full.size.x
  } else {
    min(label.full.size.x, short.size.x)
  }
}

spec fn has_width_for_full(node: Node, label: Label) -> Bool {
  padding = node.style.extents.x.padding
  padding.before + label.full.size.x + padding.after <= node.size.x
}

pub spec fn widths(nodes: [Node]) -> [Int] { nodes.map(node => node.size.x) }

// Whether every full name that isn't anchored has its width, unless that's more than `room` leaves
// it. In a row, it could have whatever all the children together leave over.
pub spec fn Node.has_used(self, room: Room) -> Bool {
  inner = room.inside(@style.extents.x)
  if @label is some(label) {
    return label.full.size.x > inner or has_width_for_full(self, label)
  }

  if @origin.kind is not :row {
    return every child in @flow { child.has_used(Room { ..room, width: inner }) }
  }

  spare = inner - contents_width(self)
  if @is_too_narrow { return spare < 0 }
  every child in @flow {
    child.has_used(Room { ..room, width: child.size.x + max(spare, 0) })
  }
}

// A name that doesn't fit in some room doesn't fit in less.
pub proof fn has_used_less(node: Node, room: Room, less: Room) {
  about node.has_used(room), node.has_used(less)

  require node.has_used(room), less.is_at_most(room)

  claim node.has_used(less)

  (inner, less_inner) = (room.inside(node.style.extents.x), less.inside(node.style.extents.x))
  (spare, less_spare) =
    (max(inner - contents_width(node), 0), max(less_inner - contents_width(node), 0))
  if node.label is none and node.origin.kind is not :row {
    prove every child in node.flow { child.has_used(Room { ..less, width: less_inner }) } by {
      has_used_less(child, Room { ..room, width: inner }, Room { ..less, width: less_inner })
    }
  } else if node.label is none and not node.is_too_narrow {
    prove every child in node.flow {
      child.has_used(Room { ..less, width: child.size.x + less_spare })
    } by {
      has_used_less(
        child,
        Room { ..room, width: child.size.x + spare },
        Room { ..less, width: child.size.x + less_spare },
      )
    }
  }
}

pub spec fn Node.outline(self) -> Outline {
  Outline {
    kind: @origin.kind,
    line: @origin.line,
    style: @style,
    full: @label?.full.measured(),
    short: @label?.short?.measured(),
    named_rows: @label?.named() else [],
    flow: @flow.map(child => child.outline()),
    anchored: @anchored.map(child => child.outline()),
  }
}

pub fn Node.new(
  take origin: Origin,
  style: Style,
  take label: Label?,
  take children: List<Node>,
) -> Node {
  proved require label is none or children.is_empty()
  spec outlines = (old children).map(child => child.outline())
  claim result.origin == origin and result.style == style and result.label == label
  claim result.outline().flow == outlines.filter(child => child.style.anchor is none)
  claim result.outline().anchored == outlines.filter(child => child.style.anchor is not none)

  var flow = List<Node>(), anchored = List<Frozen<Node>>()
  for at, child in take children {
    invariant flow.map(each => each.outline())
      == outlines[..at].filter(each => each.style.anchor is none)
    invariant anchored.map(each => each.outline())
      == outlines[..at].filter(each => each.style.anchor is not none)

    if child.style.anchor is none { flow.push(child) } else { anchored.push(Frozen.of(child)) }
  }

  size = Both {
    x: own_size(origin.kind, style, label, flow, :x, room: 0),
    y: own_size(origin.kind, style, label, flow, :y, room: 0),
  }

  Node { origin, style, label, flow, anchored, size }
}

pub fn Node.item(self, axis: Axis) -> Item {
  Item { size: @size.on(axis), fills: @style.extents.on(axis).fills }
}

// Hands over the children that are lined up, so that they can be widened without being copied.
pub fn Node.into_flow(take self) -> List<Node> { @flow }

// How much the children need, along the container's direction or across it.
pub fn Node.flow_size(self, axis: Axis) -> Pixels {
  size_of_flow(@origin.kind, @style, @flow, axis)
}

fn size_of_flow(kind: Kind, style: Style, flow: [Node], axis: Axis) -> Pixels {
  claim if axis is :x { result == joint_width(kind, style.gap, widths(flow)) }

  if axis == kind.direction {
    spacing.length(flow.map(child => child.item(axis)), style.gap)
  } else {
    flow.map(child => child.size.on(axis)).max() else 0
  }
}

// Makes room for each full name that fits, in the order that they're written, given that this node
// may be up to `room` wide. No contents grow beyond `contents_limit`, even where a set width would
// let them. Anchored children wait until their container has its place. So do the children of a row
// that's too narrow, since their room depends on where the row is cut off.
pub fn Node.widen(edit self, room: Int, contents_limit: Int? = none) {
  // Full names never make it wider than its room, or any wider at all if it's already too wide.
  claim @size.x <= max(room, old @size.x)

  // Yet it takes the room for every full name that fits.
  claim @has_used(Room { width: room, contents_limit })

  claim @size.x >= old @size.x and @size.y == old @size.y
  claim @outline() == (old self).outline()

  extent = @style.extents.x
  within_padding = extent.allowed(room) - extent.padding.total()
  inner = min(within_padding, contents_limit else within_padding)
  if @origin.kind.direction is :x {
    spare = inner - @flow_size(:x)
    @is_too_narrow = spare < 0
    if @is_too_narrow { return }

    widen_side_by_side(edit @flow, spare, contents_limit)
  } else {
    widen_stacked(edit @flow, inner, contents_limit)
  }

  @size.x = max(@size.x, own_size(@origin.kind, @style, @label, @flow, :x, room: inner))
}

// Each child may take what those before it have left of the `spare` pixels.
fn widen_side_by_side(edit flow: List<Node>, spare: Pixels, contents_limit: Int?) {
  spec total = (old flow).sum(child => child.size.x) + spare
  claim flow.sum(child => child.size.x) <= total
  claim every at, child in flow { child.size.x >= (old flow)[at].size.x }
  claim every child in flow {
    child.has_used(Room {
      width: child.size.x + total - flow.sum(each => each.size.x),
      contents_limit,
    })
  }

  claim flow.map(child => child.outline()) == (old flow).map(child => child.outline())

  var left: Int = spare
  for at, edit child in flow {
    invariant left >= 0 and flow.sum(each => each.size.x) + left == total
    invariant every each in flow[..at] {
      every room: Room {
        if room.is_at_most(Room { width: each.size.x + left, contents_limit }) {
          each.has_used(room)
        }
      }
    }

    before = child.size.x
    child.widen(before + left, contents_limit)
    left -= child.size.x - before
  }
}

fn widen_stacked(edit flow: List<Node>, room: Int, contents_limit: Int?) {
  claim flow.map(child => child.outline()) == (old flow).map(child => child.outline())
  claim every at, child in flow {
    (old flow)[at].size.x <= child.size.x <= max(room, (old flow)[at].size.x)
  }

  claim every child in flow { child.has_used(Room { width: room, contents_limit }) }

  for edit child in flow { child.widen(room, contents_limit) }
}

// `room` is the width that a label may take.
fn own_size(
  kind: Kind,
  style: Style,
  label: Label?,
  flow: [Node],
  axis: Axis,
  room: Int,
) -> Pixels {
  contents = if label is some(text) {
    text.shown_in(room).size.on(axis)
  } else {
    size_of_flow(kind, style, flow, axis)
  }

  extent = style.extents.on(axis)
  extent.allowed(contents + extent.padding.total())
}
