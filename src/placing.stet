// Gives every element of a scene its place on the screen.
part placing_proofs

import ./full_names {
  Visible, anchored_room, cut_off, keeps_full_names, least_width, lined_up_room, shown_contents,
  shown_width,
}
import ./geometry { Axis, Both, Pixels, Rect, Span }
import ./outlines { Outline }
import ./rooms { Room, is_as_tight }
import ./sizing { Label, Line, Node, Origin, contents_width, has_used_less, widths }
import ./spacing { Item }
import ./style { Style, joint_width_grows }

pub data PlacedText { label: Label, shown: Line, rect: Rect }

pub fn PlacedText.is_short(self) -> Bool { @shown != @label.full }

pub type Placed {
  pub readonly origin: Origin,
  pub readonly style: Style,
  pub readonly rect: Rect,
  pub readonly overflow: Both<Pixels>,  // How many more pixels the contents need.
  pub readonly text: PlacedText?,
  pub readonly flow: List<Placed>,
  pub readonly anchored: List<Placed>,
}
  claim @text is none or (@flow.is_empty() and @anchored.is_empty())

  // No element gets around an overflow by growing past the size that it was set to.
  claim @style.extents.x.permits(@rect.x.size) and @style.extents.y.permits(@rect.y.size)

  // A text's overflow is exactly what it and the padding add up to beyond its element.
  claim every axis: Axis {
    if @text is some(text) {
      padding = @style.extents.on(axis).padding
      @overflow.on(axis)
        == max(text.rect.on(axis).size + padding.before + padding.after - @rect.on(axis).size, 0)
    }
  }

  // An overflow is exactly what the children, gaps and padding add up to beyond the container.
  claim if @text is none {
    @overflow.on(@origin.kind.direction) == max(
      added_up(@flow, @style, @origin.kind.direction) - @rect.on(@origin.kind.direction).size,
      0,
    )
  }

  // Across its direction, it's exactly what the largest child and the padding need beyond it.
  claim every axis: Axis {
    if @text is none and axis != @origin.kind.direction {
      padding = @style.extents.on(axis).padding
      most = @rect.on(axis).size + @overflow.on(axis) - padding.before - padding.after
      most >= 0
        and (every child in @flow { child.rect.on(axis).size <= most })
        and (@overflow.on(axis) == 0
          or most == 0
          or any child in @flow { child.rect.on(axis).size == most })
    }
  }

  // If a child fills, no pixel is left over.
  claim if @flow.any(child => child.style.extents.on(@origin.kind.direction).fills) {
    added_up(@flow, @style, @origin.kind.direction) >= @rect.on(@origin.kind.direction).size
  }

  // Without an overflow, the children and the text are inside the padding.
  claim every axis: Axis {
    if @overflow.on(axis) == 0 {
      every child in @flow { is_within_padding(child.rect, @rect, @style, axis) }
    }
  }
  claim every axis: Axis {
    if @overflow.on(axis) == 0 and @text is some(text) {
      is_within_padding(text.rect, @rect, @style, axis)
    }
  }

  // No child is on top of the one before it, or in the gap after it.
  claim every at in 1..@flow.size {
    starts_after(@flow[at].rect, @flow[at - 1].rect, @style.gap, @origin.kind.direction)
  }

  // A short name is shown only where the full name would overflow its element, and it's narrower.
  claim if @text is some(text) and text.shown != text.label.full {
    text.label.short == text.shown
      and text.shown.size.x < text.label.full.size.x
      and text.label.full.size.x + @style.extents.x.padding.before + @style.extents.x.padding.after
        > @rect.x.size
  }
  claim if @text is some(text) {
    text.rect.x.size == text.shown.size.x and text.rect.y.size == text.shown.size.y
  }

pub spec fn Placed.outline(self) -> Outline {
  Outline {
    kind: @origin.kind,
    line: @origin.line,
    style: @style,
    full: @text?.label.full.measured(),
    short: @text?.label.short?.measured(),
    named_rows: @text?.label.named() else [],
    flow: @flow.map(child => child.outline()),
    anchored: @anchored.map(child => child.outline()),
  }
}

spec fn added_up(flow: [Placed], style: Style, axis: Axis) -> Int {
  padding = style.extents.on(axis).padding
  flow.sum(child => child.rect.on(axis).size)
    + style.gap * spacing.gap_count(flow.size)
    + padding.before
    + padding.after
}

spec fn is_within_padding(inner: Rect, outer: Rect, style: Style, axis: Axis) -> Bool {
  padding = style.extents.on(axis).padding
  inner.on(axis).start >= outer.on(axis).start + padding.before
    and inner.on(axis).start + inner.on(axis).size + padding.after
      <= outer.on(axis).start + outer.on(axis).size
}

spec fn starts_after(later: Rect, earlier: Rect, gap: Int, axis: Axis) -> Bool {
  later.on(axis).start >= earlier.on(axis).start + earlier.on(axis).size + gap
}

// Whether the rectangle has the node's size, or more where the node fills.
spec fn suits(rect: Rect, node: Node) -> Bool {
  suits_along(rect.x, node, :x) and suits_along(rect.y, node, :y)
}

spec fn suits_along(span: Span, node: Node, axis: Axis) -> Bool {
  span.size == node.size.on(axis)
    or (span.size > node.size.on(axis) and node.style.extents.on(axis).fills)
}

// What cuts an element off at the left and right.
data View {
  inside: Span,                 // What the screen and the containers around it leave.
  anchored_limit: Int? = none,  // As in a Room.
}

spec fn View.visible(self) -> Visible { Visible.of(@inside) }

fn View.cut_to(self, span: Span) -> View { View { ..self, inside: @inside.cut_to(span) } }

pub fn place_screen(take screen: Node) -> Placed {
  claim result.outline() == screen.outline()
  claim result.rect.x.start == 0 and result.rect.y.start == 0
  claim full_names.are_kept_on(result)

  screen.widen(screen.size.x)
  rect = geometry.rect(0, 0, screen.size.x, screen.size.y)
  place(screen, rect, View { inside: rect.x })
}

// Places a node in `rect`, and its contents inside that.
fn place(take node: Node, rect: Rect, view: View) -> Placed {
  proved require suits(rect, node)
  claim result.rect == rect and result.style == node.style
  claim result.outline() == node.outline()
  claim shows_widened(result, node, view.anchored_limit, view.visible())

  spec widened = node
  if node.label is some(label) { return place_text(node, label, rect) }

  xs = child_spans(node, rect, :x)
  ys = child_spans(node, rect, :y)
  contents = Both { x: node.flow_size(:x), y: node.flow_size(:y) }
  overflow = overflow_of(contents, node.style, rect)

  var anchored = List<Placed>()
  for child in node.anchored {
    anchored.push(place_anchored(child, rect, view.cut_to(rect.x)))
  }

  (origin, style) = (node.origin, node.style)
  flow = place_flow(node, xs, ys, view.cut_to(style.extents.x.padding.inside(rect.x)))

  // The children add up as their spans do.
  prove flow.sum(child => child.rect.x.size) == xs.sum(span => span.size)
  prove flow.sum(child => child.rect.y.size) == ys.sum(span => span.size)
  placed = Placed { origin, style, rect, overflow, text: none, flow, anchored }
  prove placed.outline() == widened.outline()
  prove shows_flow(placed.flow, widened, view.anchored_limit, view.visible().within_padding(placed))
  prove every child in placed.anchored {
    shows_anchored(child, rect.x, view.anchored_limit, view.visible().within(rect.x))
  }

  proof container_shows_widened(placed, widened, view.anchored_limit, view.visible())
  placed
}

// Places the children that are lined up, each at its spans.
fn place_flow(take node: Node, xs: [Span], ys: [Span], view: View) -> List<Placed> {
  proved require xs.size == node.flow.size and ys.size == node.flow.size
  proved require every at, child in node.flow {
    suits_along(xs[at], child, :x) and suits_along(ys[at], child, :y)
  }

  claim result.size == node.flow.size
  claim every at, placed in result {
    placed.rect.x == xs[at] and placed.rect.y == ys[at] and placed.style == node.flow[at].style
  }

  claim result.map(child => child.outline()) == node.outline().flow
  claim shows_flow(result, node, view.anchored_limit, view.visible())

  is_too_narrow = node.is_too_narrow
  var flow = List<Placed>()
  for at, child in take node.into_flow() {
    rect = Both { x: xs[at], y: ys[at] }
    if is_too_narrow {
      flow.push(place_in_narrow_row(child, rect, view.inside))
    } else {
      flow.push(place(child, rect, view))
    }
  }

  flow
}

// The child keeps its place, and its full names share the space within its padding that isn't cut
// off. Those that are anchored ignore that padding.
fn place_in_narrow_row(take node: Node, rect: Rect, inside: Span) -> Placed {
  proved require suits(rect, node)
  claim result.rect == rect and result.style == node.style
  claim result.outline() == node.outline()
  claim shares_part_inside(result, node, Visible.of(inside))

  whole = rect.x.cut_to(inside).size
  padded = node.style.extents.x.padding.inside(rect.x).cut_to(inside).size
  is_cut_off = whole < rect.x.size
  node.widen(rect.x.size, contents_limit: if is_cut_off { padded } else { none })
  place(node, rect, View { inside, anchored_limit: if is_cut_off { whole } else { none } })
}

fn place_anchored(take node: Node, container: Rect, view: View) -> Placed {
  claim result.outline() == node.outline()
  claim shows_anchored(result, container.x, view.anchored_limit, view.visible())

  anchor = node.style.anchor else panic("only an element with an anchor is kept as anchored")

  // If it's off center and sticks out, the part that's inside can be wider than its room.
  inside = anchor.x.place(container.x, node.item(:x)).cut_to(view.inside).size
  room = max(anchor.x.room(container.x), inside)

  // It ignores the padding of a cut-off child around it, and so do its contents.
  node.widen(room, contents_limit: view.anchored_limit)
  x = anchor.x.place(container.x, node.item(:x))
  y = anchor.y.place(container.y, node.item(:y))
  place(node, Both { x, y }, view)
}

fn place_text(node: Node, label: Label, rect: Rect) -> Placed {
  proved require suits(rect, node), node.label == label
  claim every anchored_limit: Int?, visible: Visible {
    shows_widened(result, node, anchored_limit, visible)
  }

  line = label.shown_in(rect.x.size - node.style.extents.x.padding.total())
  ink = Both {
    x: place_alone(node.style, rect, :x, Item { size: line.size.x }),
    y: place_alone(node.style, rect, :y, Item { size: line.size.y }),
  }

  Placed {
    origin: node.origin,
    style: node.style,
    rect,
    overflow: overflow_of(line.size, node.style, rect),
    text: PlacedText { label, shown: line, rect: ink },
    flow: [],
    anchored: [],
  }
}

fn child_spans(node: Node, rect: Rect, axis: Axis) -> List<Span> {
  items = node.flow.map(child => child.item(axis))
  if axis != node.origin.kind.direction {
    return items.map(item => place_alone(node.style, rect, axis, item))
  }

  extent = node.style.extents.on(axis)
  spacing.line_up(rect.on(axis), extent.padding, node.style.gap, extent.align, items)
}

fn place_alone(style: Style, rect: Rect, axis: Axis, item: Item) -> Span {
  extent = style.extents.on(axis)
  spacing.place_alone(rect.on(axis), extent.padding, extent.align, item)
}

fn overflow_of(contents: Both<Pixels>, style: Style, rect: Rect) -> Both<Pixels> {
  Both {
    x: max(contents.x + style.extents.x.padding.total() - rect.x.size, 0),
    y: max(contents.y + style.extents.y.padding.total() - rect.y.size, 0),
  }
}
