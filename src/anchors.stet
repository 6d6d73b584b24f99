// Places an element against the edges of its container, or of the screen.
import ./geometry { Both, Span }
import ./spacing { Item }

pub type Edge = start | center | end

// `offset` moves the element inward from an edge, or right or down from the center.
pub data Pin { edge: Edge, offset: Int = 0 }

pub type Anchor = Both<Pin>

// The largest size at which the element stays inside the container, unless its offset is outward.
pub fn Pin.room(self, container: Span) -> Int {
  if @edge is not :center { return container.size - @offset }

  // Centering rounds to the left or up, which leaves a pixel more on the other side.
  container.size - if @offset > 0 { 2 * @offset - 1 } else { -2 * @offset }
}

// `room`, for claims.
pub spec fn Pin.largest_in(self, container: Span) -> Int {
  container.size - if @edge is :center { max(2 * @offset - 1, -2 * @offset) } else { @offset }
}

pub fn Pin.place(self, container: Span, item: Item) -> Span {
  claim result.size >= item.size and (item.fills or result.size == item.size)
  claim if @offset >= 0 or @edge is :center {
    container.contains(result) == (item.size <= @largest_in(container))
  }

  size = if item.fills { max(item.size, @room(container)) } else { item.size }
  start = match @edge {
    :start => container.start + @offset
    :center => container.start + (container.size - size).floor_div(2) + @offset
    :end => container.end() - size - @offset
  }

  Span { start, size }
}

test "an offset moves an element inward, or on from the center" {
  container = Span { start: 100, size: 51 }
  item = Item { size: 10 }
  expect Pin { edge: :start, offset: 4 }.place(container, item).start == 104
  expect Pin { edge: :end, offset: 4 }.place(container, item).start == 137
  expect Pin { edge: :center }.place(container, item).start == 120
  expect Pin { edge: :center, offset: -4 }.place(container, item).start == 116
}

test "an element that fills reaches the far edge" {
  span = Pin { edge: :end, offset: 4 }.place(
    Span { start: 100, size: 51 },
    Item { size: 10, fills: true },
  )
  expect span == Span { start: 100, size: 47 }
}
