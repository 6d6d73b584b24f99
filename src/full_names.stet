// The rule that a short name is used only when the full name doesn't fit, said of a placed scene.
// This is only for claims.
import ./geometry { Span }
import ./outlines { Outline }
import ./placing { Placed }
import ./rooms { Room }
import ./style { joint_width, joint_width_grows }

pub spec fn are_kept_on(screen: Placed) -> Bool {
  keeps_full_names(screen, Room { width: screen.rect.x.size }, Visible.of(screen.rect.x))
}

// Whether every short name in this element stands for a full name that's wider than its room.
pub spec fn keeps_full_names(placed: Placed, room: Room, visible: Visible) -> Bool {
  inner = Room { ..room, width: room.inside(placed.style.extents.x) }
  if placed.text is some(text) {
    return text.shown == text.label.full or text.label.full.size.x > inner.width
  }

  (padded, whole) = (visible.within_padding(placed), visible.within(placed.rect.x))
  (every child in placed.flow {
    keeps_full_names(child, lined_up_room(child, placed, inner, padded), padded)
  })
    and every child in placed.anchored {
      keeps_full_names(child, anchored_room(child, placed.rect.x, room, whole), whole)
    }
}

// `inner` is the room inside the container's padding.
pub spec fn lined_up_room(child: Placed, container: Placed, inner: Room, visible: Visible) -> Room {
  if container.origin.kind is not :row { return inner }

  // In a row that fits, a child has its own width and all that's left over.
  spare = inner.width - shown_contents(container)
  if spare >= 0 { return Room { ..inner, width: shown_width(child) + spare } }

  // Otherwise it has the width that it needs with short names, as far as that isn't cut off.
  cut_off(Room { ..inner, width: least_width(child.outline()) }, child, visible)
}

// If the child crosses an edge, its contents have the part of the space within its padding that
// isn't cut off. What's anchored in it ignores that padding.
pub spec fn cut_off(room: Room, child: Placed, visible: Visible) -> Room {
  part = visible.part_of(child.rect.x)
  if part == child.rect.x.size { return room }

  padded = visible.within_padding(child).width()
  Room {
    ..room,
    contents_limit: min(padded, room.contents_limit else padded),
    anchored_limit: min(part, room.anchored_limit else part),
  }
}

// It has as much as would stay in its container, or else the part of it that isn't cut off.
pub spec fn anchored_room(child: Placed, container: Span, room: Room, visible: Visible) -> Room {
  anchor = child.style.anchor else return room
  width = max(anchor.x.largest_in(container), visible.part_of(child.rect.x))
  Room { ..room, width, contents_limit: room.anchored_limit }
}

// The width that an element needs with the names that it shows.
pub spec fn shown_width(placed: Placed) -> Int {
  placed.style.extents.x.around(shown_contents(placed))
}

pub spec fn shown_contents(placed: Placed) -> Int {
  if placed.text is some(text) { return text.shown.size.x }
  joint_width(placed.origin.kind, placed.style.gap, placed.flow.map(child => shown_width(child)))
}

// The width that an element needs with the narrower form of each name.
pub spec fn least_width(outline: Outline) -> Int {
  contents = if outline.full?.width is some(full) {
    min(full, outline.short?.width else full)
  } else {
    joint_width(outline.kind, outline.style.gap, outline.flow.map(child => least_width(child)))
  }

  outline.style.extents.x.around(contents)
}

// The columns of pixels that the screen, and the containers around an element, don't cut off.
pub spec data Visible { left: Int, right: Int }

pub spec fn Visible.of(span: Span) -> Visible {
  Visible { left: span.start, right: span.start + span.size }
}

spec fn Visible.between(self, left: Int, right: Int) -> Visible {
  start = max(@left, left)
  Visible { left: start, right: max(min(@right, right), start) }
}

pub spec fn Visible.within(self, span: Span) -> Visible {
  @between(span.start, span.start + span.size)
}

pub spec fn Visible.within_padding(self, placed: Placed) -> Visible {
  (span, padding) = (placed.rect.x, placed.style.extents.x.padding)
  @between(span.start + padding.before, span.start + span.size - padding.after)
}

spec fn Visible.width(self) -> Int { @right - @left }
spec fn Visible.part_of(self, span: Span) -> Int { @within(span).width() }

// The harm, whatever the rooms are: a scene that would fit with everyone's full name shortens one.
pub proof fn none_is_shortened_needlessly(screen: Placed) {
  require are_kept_on(screen), fits_in_full(screen), full_width(screen) <= screen.rect.x.size
  claim not has_short_name(screen)

  is_all_in_full(screen, screen.rect.x.size, Visible.of(screen.rect.x))
}

spec fn has_short_name(placed: Placed) -> Bool {
  (placed.text is some(text) and text.shown != text.label.full)
    or (any child in placed.flow { has_short_name(child) })
    or (any child in placed.anchored { has_short_name(child) })
}

// Whether, with full names, nothing is too wide for its set width or sticks out of its container.
spec fn fits_in_full(placed: Placed) -> Bool {
  padding = placed.style.extents.x.padding
  padding.before + full_contents(placed) + padding.after <= full_width(placed)
    and (every child in placed.flow { fits_in_full(child) })
    and every child in placed.anchored {
      fits_in_full(child)
        and child.style.anchor is some(anchor)
        and full_width(child) <= anchor.x.largest_in(placed.rect.x)
    }
}

spec fn full_width(placed: Placed) -> Int { placed.style.extents.x.around(full_contents(placed)) }

spec fn full_contents(placed: Placed) -> Int {
  if placed.text is some(text) { return text.label.full.size.x }
  joint_width(placed.origin.kind, placed.style.gap, placed.flow.map(child => full_width(child)))
}

proof fn is_all_in_full(placed: Placed, width: Int, visible: Visible) {
  require keeps_full_names(placed, Room { width }, visible)
  require fits_in_full(placed), full_width(placed) <= width
  claim not has_short_name(placed)

  room = Room { width }
  inner = Room { ..room, width: room.inside(placed.style.extents.x) }
  (padded, whole) = (visible.within_padding(placed), visible.within(placed.rect.x))
  prove full_contents(placed) <= inner.width
  is_no_wider_than_in_full(placed)
  prove every child in placed.flow { shown_width(child) <= full_width(child) } by {
    is_no_wider_than_in_full(child)
  }

  prove every child in placed.flow { not has_short_name(child) } by {
    given = lined_up_room(child, placed, inner, padded)
    prove given.contents_limit is none and full_width(child) <= given.width
    is_all_in_full(child, given.width, padded)
  }

  prove every child in placed.anchored { not has_short_name(child) } by {
    is_all_in_full(child, anchored_room(child, placed.rect.x, room, whole).width, whole)
  }
}

proof fn is_no_wider_than_in_full(placed: Placed) {
  claim shown_contents(placed) <= full_contents(placed)

  prove every child in placed.flow { shown_width(child) <= full_width(child) } by {
    is_no_wider_than_in_full(child)
  }

  joint_width_grows(
    placed.origin.kind,
    placed.style.gap,
    placed.flow.map(child => shown_width(child)),
    placed.flow.map(child => full_width(child)),
  )
}
