// The rule that a short name is used only when the full name doesn't fit, said of a placed scene.
// This is only for claims.
import ./geometry { Span }
import ./outlines { Outline }
import ./placing { Placed }
import ./rooms { Room }
import ./style { joint_width }

pub spec fn are_kept_on(screen: Placed) -> Bool {
  keeps_full_names(
    screen,
    Room { width: screen.rect.x.size, limit: none },
    Visible.of(screen.rect.x),
  )
}

// Whether every short name in this element stands for a full name that's wider than its room.
pub spec fn keeps_full_names(placed: Placed, room: Room, visible: Visible) -> Bool {
  inner = Room { ..room, width: room.inside(placed.style.extents.x) }
  if placed.text is some(text) {
    return text.shown == text.label.full or text.label.full.size.x > inner.width
  }

  (padded, whole) = (visible.within_padding(placed), visible.within(placed.rect.x))
  (every child in placed.flow {
    keeps_full_names(child, lined_up_room(child, placed, inner, padded), padded)
  })
    and every child in placed.anchored {
      keeps_full_names(child, anchored_room(child, placed.rect.x, room, whole), whole)
    }
}

// `inner` is the room inside the container's padding.
pub spec fn lined_up_room(child: Placed, container: Placed, inner: Room, visible: Visible) -> Room {
  if container.origin.kind is not :row { return inner }

  // In a row that fits, a child has its own width and all that's left over.
  spare = inner.width - shown_contents(container)
  if spare >= 0 { return Room { ..inner, width: shown_width(child) + spare } }

  // Otherwise it has the width that it needs with short names, as far as that isn't cut off.
  part = visible.part_of(child.rect.x)
  limit = if part < child.rect.x.size {
    some(min(part, inner.limit else part))
  } else {
    inner.limit
  }

  Room { width: min(part, least_width(child.outline())), limit }
}

// It has as much as would stay in its container, or else the part of it that isn't cut off.
pub spec fn anchored_room(child: Placed, container: Span, room: Room, visible: Visible) -> Room {
  anchor = child.style.anchor else return room
  Room { ..room, width: max(anchor.x.largest_in(container), visible.part_of(child.rect.x)) }
}

// The width that an element needs with the names that it shows.
pub spec fn shown_width(placed: Placed) -> Int {
  placed.style.extents.x.around(shown_contents(placed))
}

pub spec fn shown_contents(placed: Placed) -> Int {
  if placed.text is some(text) { return text.shown.size.x }
  joint_width(placed.origin.kind, placed.style.gap, placed.flow.map(child => shown_width(child)))
}

// The width that an element needs with the narrower form of each name.
pub spec fn least_width(outline: Outline) -> Int {
  contents = if outline.full?.width is some(full) {
    min(full, outline.short?.width else full)
  } else {
    joint_width(outline.kind, outline.style.gap, outline.flow.map(child => least_width(child)))
  }

  outline.style.extents.x.around(contents)
}

// The columns of pixels that the screen, and the containers around an element, don't cut off.
pub spec data Visible { left: Int, right: Int }

pub spec fn Visible.of(span: Span) -> Visible {
  Visible { left: span.start, right: span.start + span.size }
}

spec fn Visible.between(self, left: Int, right: Int) -> Visible {
  start = max(@left, left)
  Visible { left: start, right: max(min(@right, right), start) }
}

pub spec fn Visible.within(self, span: Span) -> Visible {
  @between(span.start, span.start + span.size)
}

pub spec fn Visible.within_padding(self, placed: Placed) -> Visible {
  (span, padding) = (placed.rect.x, placed.style.extents.x.padding)
  @between(span.start + padding.before, span.start + span.size - padding.after)
}

pub spec fn Visible.part_of(self, span: Span) -> Int { @within(span).right - @within(span).left }
