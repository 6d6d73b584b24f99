// Why a placed scene keeps every full name that fits. Widening makes room for them, and placing
// shows each one that has its room.
part of placing

// Whether placing the node showed all the full names that widening it had made room for. What's
// anchored in it is widened only as it's placed, within `anchored_limit`.
spec fn shows_widened(placed: Placed, node: Node, anchored_limit: Int?, visible: Visible) -> Bool {
  shown_width(placed) >= node.size.x and every room: Room {
    if node.has_used(room) and is_as_tight(room.anchored_limit, anchored_limit) {
      keeps_full_names(placed, room, visible)
    }
  }
}

// Whether the full names in a child of a row that's too narrow have all of it that isn't cut off.
spec fn shares_part_inside(placed: Placed, node: Node, visible: Visible) -> Bool {
  most = cut_off(Room { width: node.size.x }, placed, visible)
  shown_width(placed) >= node.size.x and keeps_names_up_to(placed, most, visible)
}

spec fn shows_flow(flow: [Placed], node: Node, anchored_limit: Int?, visible: Visible) -> Bool {
  flow.size == node.flow.size and every at, placed in flow {
    if node.is_too_narrow {
      shares_part_inside(placed, node.flow[at], visible)
    } else {
      shows_widened(placed, node.flow[at], anchored_limit, visible)
    }
  }
}

spec fn shows_anchored(
  placed: Placed,
  container: Span,
  anchored_limit: Int?,
  visible: Visible,
) -> Bool {
  placed.style.anchor is not none
    and keeps_names_up_to(
      placed,
      anchored_room(placed, container, Room { width: 0, anchored_limit }, visible),
      visible,
    )
}

spec fn keeps_names_up_to(placed: Placed, most: Room, visible: Visible) -> Bool {
  every room: Room {
    if room.is_at_most(most) { keeps_full_names(placed, room, visible) }
  }
}

spec fn shows_children(placed: Placed, node: Node, anchored_limit: Int?, visible: Visible) -> Bool {
  node.label is none
    and placed.text is none
    and placed.outline() == node.outline()
    and shows_flow(placed.flow, node, anchored_limit, visible.within_padding(placed))
    and every child in placed.anchored {
      shows_anchored(child, placed.rect.x, anchored_limit, visible.within(placed.rect.x))
    }
}

proof fn container_shows_widened(
  placed: Placed,
  node: Node,
  anchored_limit: Int?,
  visible: Visible,
) {
  require shows_children(placed, node, anchored_limit, visible)
  claim shows_widened(placed, node, anchored_limit, visible)

  joint_width_grows(
    node.origin.kind,
    node.style.gap,
    widths(node.flow),
    placed.flow.map(child => shown_width(child)),
  )
  prove every room: Room {
    if node.has_used(room) and is_as_tight(room.anchored_limit, anchored_limit) {
      keeps_full_names(placed, room, visible)
    }
  } by {
    container_keeps_names(placed, node, anchored_limit, visible, room)
  }
}

proof fn container_keeps_names(
  placed: Placed,
  node: Node,
  anchored_limit: Int?,
  visible: Visible,
  room: Room,
) {
  require shows_children(placed, node, anchored_limit, visible),
    shown_contents(placed) >= contents_width(node)
  require node.has_used(room), is_as_tight(room.anchored_limit, anchored_limit)
  claim keeps_full_names(placed, room, visible)

  padded = visible.within_padding(placed)
  inner = Room { ..room, width: room.inside(placed.style.extents.x) }
  prove every at, child in placed.flow {
    keeps_full_names(child, lined_up_room(child, placed, inner, padded), padded)
  } by {
    child_keeps_names(placed, node, anchored_limit, padded, room, at)
  }
}

proof fn child_keeps_names(
  placed: Placed,
  node: Node,
  anchored_limit: Int?,
  padded: Visible,
  room: Room,
  at: Int,
) {
  require node.label is none, placed.text is none, placed.outline() == node.outline()
  require shows_flow(placed.flow, node, anchored_limit, padded), 0 <= at < placed.flow.size
  require shown_contents(placed) >= contents_width(node)
  require node.has_used(room), is_as_tight(room.anchored_limit, anchored_limit)

  spec inner = Room { ..room, width: room.inside(placed.style.extents.x) }
  spec given = lined_up_room(placed.flow[at], placed, inner, padded)
  claim keeps_full_names(placed.flow[at], given, padded)

  child = node.flow[at]
  prove placed.flow[at].outline() == child.outline()
  has_least_width(child)
  if node.origin.kind is :row and not node.is_too_narrow {
    prove shown_contents(placed) - contents_width(node)
      >= shown_width(placed.flow[at]) - child.size.x
    had = Room { ..room, width: child.size.x + max(inner.width - contents_width(node), 0) }
    prove given.is_at_most(had)

    // The placed row leaves the child no more room than it had when it was widened.
    has_used_less(child, had, given)
  }
}

proof fn has_least_width(node: Node) {
  claim least_width(node.outline()) <= node.size.x

  prove every child in node.flow { least_width(child.outline()) <= child.size.x } by {
    has_least_width(child)
  }

  joint_width_grows(
    node.origin.kind,
    node.style.gap,
    node.outline().flow.map(child => least_width(child)),
    widths(node.flow),
  )
}
