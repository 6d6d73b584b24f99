// The elements that a scene shows, each with the size that its contents give it.
import ./geometry { Axis, Both, Pixels }
import ./spacing { Item }
import ./style { Kind, Style }

// Where an element came from, for a report.
pub data Origin { kind: Kind, title: Text, line: Int }

// One line of measured text.
pub data Line { text: Text, size: Both<Pixels> }

pub type Node {
  pub readonly origin: Origin,
  pub readonly style: Style,
  pub readonly text: Line?,
  pub readonly flow: List<Node>,  // The children that are lined up.
  pub readonly anchored: List<Node>,
  pub readonly size: Both<Pixels> = Both { x: 0, y: 0 },
}

pub fn Node.new(
  take origin: Origin,
  style: Style,
  take text: Line?,
  take children: List<Node>,
) -> Node {
  var node = Node { origin, style, text, flow: [], anchored: [] }
  for child in take children {
    if child.style.anchor is none { node.flow.push(child) } else { node.anchored.push(child) }
  }

  node.size = Both { x: node.own_size(:x), y: node.own_size(:y) }
  node
}

pub fn Node.item(self, axis: Axis) -> Item {
  Item { size: @size.on(axis), fills: @style.extents.on(axis).fills }
}

// How much the children need, along the container's direction or across it.
pub fn Node.flow_size(self, axis: Axis) -> Pixels {
  if axis == @origin.kind.direction {
    spacing.length(@flow.map(child => child.item(axis)), @style.gap)
  } else {
    @flow.map(child => child.size.on(axis)).max() else 0
  }
}

fn Node.own_size(self, axis: Axis) -> Pixels {
  contents = if @text is some(line) { line.size.on(axis) } else { @flow_size(axis) }
  extent = @style.extents.on(axis)
  extent.allowed(contents + extent.padding.total())
}
