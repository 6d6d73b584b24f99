// Finds what doesn't fit in a scene that has been placed.
import ./geometry { Axis, Both, Pixels, Rect, is_inside }
import ./placing { Placed }
import ./sizing { Origin }

pub data Overflow { origin: Origin, rect: Rect, reason: Reason }

pub type Reason =
  | too_small(axis: Axis, missing: Pixels, clipped: List<Text>)
  | sticks_out(container: Text, container_rect: Rect)

// Whether all text is inside its element, and every element is inside its container.
pub spec fn is_contained(placed: Placed) -> Bool {
  (if placed.text is some(text) { is_within(text.rect, placed.rect) } else { true })
    and (every child in placed.flow { is_within(child.rect, placed.rect) and is_contained(child) })
    and (every child in placed.anchored {
      is_within(child.rect, placed.rect) and is_contained(child)
    })
}

spec fn is_within(inner: Rect, outer: Rect) -> Bool {
  outer.x.start <= inner.x.start
    and outer.y.start <= inner.y.start
    and inner.x.start + inner.x.size <= outer.x.start + outer.x.size
    and inner.y.start + inner.y.size <= outer.y.start + outer.y.size
}

// Whether no element overflows, and no anchored one sticks out.
pub spec fn all_fits(placed: Placed) -> Bool {
  placed.overflow.x == 0
    and placed.overflow.y == 0
    and (every child in placed.flow { all_fits(child) })
    and (every child in placed.anchored { is_within(child.rect, placed.rect) and all_fits(child) })
}

// An element is here once for each axis that it overflows on, and once more if it sticks out.
pub spec fn culprits(placed: Placed) -> [(Origin, Rect)] {
  own = [(placed.origin, placed.rect)]
  (if placed.overflow.x > 0 { own } else { [] })
    + (if placed.overflow.y > 0 { own } else { [] })
    + placed.flow.flat_map(child => culprits(child))
    + placed.anchored.flat_map(child => {
      (if is_within(child.rect, placed.rect) { [] } else { [(child.origin, child.rect)] })
        + culprits(child)
    })
}

pub fn find(placed: Placed) -> List<Overflow> {
  claim result.map(found => (found.origin, found.rect)) == culprits(placed)
  claim result.is_empty() == all_fits(placed)
  claim if result.is_empty() { is_contained(placed) }

  var found = List<Overflow>()
  if placed.overflow.x > 0 { found.push(too_small(placed, :x)) }
  if placed.overflow.y > 0 { found.push(too_small(placed, :y)) }
  for child in placed.flow { found.append(find(child)) }
  for child in placed.anchored {
    if not is_inside(child.rect, placed.rect) {
      reason = Reason.sticks_out(placed.origin.title, placed.rect)
      found.push(Overflow { origin: child.origin, rect: child.rect, reason })
    }

    found.append(find(child))
  }

  found
}

fn too_small(placed: Placed, axis: Axis) -> Overflow {
  edge = placed.rect.on(axis).end() - placed.style.extents.on(axis).padding.after

  // Its own anchored children are no part of what overflows, but those further in spill with it.
  clipped = own_text_past(placed, axis, edge) + texts_past(placed.flow, axis, edge)
  reason = Reason.too_small(axis, placed.overflow.on(axis), clipped)
  Overflow { origin: placed.origin, rect: placed.rect, reason }
}

fn texts_past(elements: [Placed], axis: Axis, edge: Int) -> List<Text> {
  elements.flat_map(placed => {
    own_text_past(placed, axis, edge)
      + texts_past(placed.flow, axis, edge)
      + texts_past(placed.anchored, axis, edge)
  })
}

// Contents that don't fit spill to the right or down, so only that side can clip them.
fn own_text_past(placed: Placed, axis: Axis, edge: Int) -> List<Text> {
  if placed.text is some(text)
      and not text.shown.text.is_empty()
      and text.rect.on(axis).end() > edge {
    return [text.shown.text]
  }

  []
}

// The pixels that are missing, or that stick out over all sides together.
pub fn Overflow.pixels(self) -> Int {
  match @reason {
    :too_small(_, missing, _) => missing
    :sticks_out(_, outer) => sides_past(@rect, outer).sum(((pixels, _)) => pixels)
  }
}

pub fn Overflow.description(self) -> Text { @worded(pixels => "{pixels}") }

// The description, with # for each number of pixels.
pub fn Overflow.pattern(self) -> Text { @worded(_ => "#") }

fn Overflow.worded(self, number: fn(Int) -> Text) -> Text {
  match @reason {
    :too_small(axis, missing, clipped) => {
      size = @rect.on(axis).size
      (needed, had) = (number(size + missing), number(size))
      "needs {needed} px of {axis.dimension} but has {had}{describe_clipped(clipped)}"
    }
    :sticks_out(container, outer) => {
      sides = sides_past(@rect, outer).map(((pixels, side)) => "{number(pixels)} px at the {side}")
      "sticks out of {container} by {sides.join(" and ")}"
    }
  }
}

const max_listed_texts = 5

fn describe_clipped(texts: [Text]) -> Text {
  if texts.is_empty() { return "" }

  listed = texts.first_items(max_listed_texts).map(text => "\"{text}\"").join(", ")
  more = if texts.size > max_listed_texts {
    " and {texts.size - max_listed_texts} more"
  } else {
    ""
  }

  ", which clips {listed}{more}"
}

fn sides_past(inner: Rect, outer: Rect) -> List<(Int, Str)> {
  [
    (outer.x.start - inner.x.start, Axis.x.start_side),
    (inner.x.end() - outer.x.end(), Axis.x.end_side),
    (outer.y.start - inner.y.start, Axis.y.start_side),
    (inner.y.end() - outer.y.end(), Axis.y.end_side),
  ].filter(((pixels, _)) => pixels > 0)
}
