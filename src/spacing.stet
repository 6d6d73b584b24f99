// Divides a container's pixels, along one axis, among its children, gaps and padding.
import ./geometry { Pixels, Span }

// Where spare pixels leave the children. `spread` puts them in the gaps.
pub type Align = start | center | end | spread

pub data Padding { before: Pixels = 0, after: Pixels = 0 }

pub fn Padding.total(self) -> Pixels { @before + @after }

// What the padding leaves of a container.
pub fn Padding.inside(self, container: Span) -> Span {
  Span { start: container.start + @before, size: max(container.size - @total(), 0) }
}

// A child's own size, and whether it grows into spare pixels.
pub data Item { size: Pixels, fills: Bool = false }

pub spec fn gap_count(children: Int) -> Int { max(children - 1, 0) }

// The size of the items side by side, with a gap between each two.
pub fn length(items: [Item], gap: Pixels) -> Pixels {
  claim result == items.sum(item => item.size) + gap * gap_count(items.size)

  items.sum(item => item.size) + gap * max(items.size - 1, 0)
}

// Places the items one after another. If they don't fit, they keep their sizes and gaps, and spill
// past the container's end.
pub fn line_up(
  container: Span,
  padding: Padding,
  gap: Pixels,
  align: Align,
  items: [Item],
) -> List<Span> {
  spec spare = container.size - padding.total() - length(items, gap)
  spec is_full = spare == 0 or (spare > 0 and items.any(item => item.fills))

  // No child is lost or squeezed, and only those that fill grow.
  claim result.size == items.size
  claim every at, item in items {
    result[at].size >= item.size and (item.fills or result[at].size == item.size)
  }

  // The gaps and the padding are kept.
  claim every at in 1..result.size { result[at].start >= result[at - 1].end() + gap }
  claim every span in result { span.start >= container.start + padding.before }
  claim if spare >= 0 {
    every span in result { span.end() <= container.end() - padding.after }
  }

  // Unless the alignment has pixels to hand out, it all adds up with the gaps as they were written.
  claim if is_full {
    result.sum(span => span.size) + gap * gap_count(items.size) + padding.total() == container.size
  }

  // It adds up to more than the container only by what the children themselves need.
  claim max(
    result.sum(span => span.size) + gap * gap_count(items.size) + padding.total() - container.size,
    0,
  ) == max(-spare, 0)

  room = container.size - padding.total() - gap * max(items.size - 1, 0)
  sizes = grow(items, room)
  left_over = max(room - sizes.sum(), 0)
  start = container.start + padding.before
  if align is :spread {
    space_out(sizes, start, gap, left_over)
  } else {
    space_out(sizes, start + lead(align, left_over), gap, 0)
  }
}

// Places an item that has the container to itself on this axis.
pub fn place_alone(container: Span, padding: Padding, align: Align, item: Item) -> Span {
  claim result.size >= item.size and (item.fills or result.size == item.size)
  claim result.start >= container.start + padding.before
  claim (result.end() <= container.end() - padding.after)
    == (item.size + padding.total() <= container.size)

  spare = max(container.size - padding.total() - item.size, 0)
  start = container.start + padding.before
  if item.fills { return Span { start, size: item.size + spare } }
  Span { start: start + lead(align, spare), size: item.size }
}

// How many of the spare pixels come before the children. An odd one goes after them.
table lead(align: Align, spare: Pixels) -> Pixels {
  :start or :spread | _ => 0
  :center           | _ => spare / 2
  :end              | _ => spare
}

// An item's size once those that fill have been brought up to `level`.
fn Item.size_at(self, level: Int) -> Pixels {
  if @fills { max(@size, level) } else { @size }
}

// Returns the items' sizes after those that fill have taken what's left of `room`. The smallest
// grow first, so that they come out as equal as they can, and the earliest get the odd pixels.
fn grow(items: [Item], room: Int) -> List<Pixels> {
  spec total = items.sum(item => item.size)
  claim result.size == items.size
  claim every at, item in items {
    result[at] >= item.size and (item.fills or result[at] == item.size)
  }

  claim result.sum() == if items.any(item => item.fills) { max(total, room) } else { total }

  if not items.any(item => item.fills) or items.sum(item => item.size) >= room {
    return items.map(item => item.size)
  }

  level = highest_level(items, room)
  var odd_pixels = room - items.sum(item => item.size_at(level)), sizes = List<Pixels>()
  for at, item in items {
    invariant odd_pixels >= 0 and sizes.size == at
    invariant sizes.sum() + odd_pixels + items[at..].sum(rest => rest.size_at(level)) == room
    invariant odd_pixels == 0
      or sizes.sum() + items[at..].sum(rest => rest.size_at(level + 1)) > room

    size = item.size_at(if odd_pixels > 0 { level + 1 } else { level })
    odd_pixels -= size - item.size_at(level)
    sizes.push(size)
  }

  sizes
}

// Searches for the highest level at which the items still fit in `room`.
fn highest_level(items: [Item], room: Int) -> Int {
  proved require items.any(item => item.fills), items.sum(item => item.size) <= room
  claim items.sum(item => item.size_at(result))
    <= room
    < items.sum(item => item.size_at(result + 1))

  var low = 0, high = room + 1
  while high - low > 1 {
    middle = low + (high - low) / 2
    if items.sum(item => item.size_at(middle)) <= room { low = middle } else { high = middle }
  }

  low
}

// Puts the sizes one after another from `start`, and shares `extra` among the gaps between them.
fn space_out(sizes: [Pixels], start: Int, gap: Pixels, extra: Pixels) -> List<Span> {
  claim result.size == sizes.size and every at, size in sizes { result[at].size == size }
  claim every at in 1..result.size { result[at].start >= result[at - 1].end() + gap }
  claim every span in result {
    start <= span.start and span.end() <= start + sizes.sum() + gap * gap_count(sizes.size) + extra
  }

  var spans = List<Span>(), next = start, unshared = extra
  for at, size in sizes {
    invariant 0 <= unshared <= extra and next >= start
    invariant next == start + sizes[..at].sum() + gap * at + extra - unshared
    invariant every span in spans { start <= span.start and span.end() + gap <= next }

    spans.push(Span { start: next, size })
    gaps_left = sizes.size - 1 - at
    share = if gaps_left > 0 { unshared.ceil_div(gaps_left) } else { 0 }
    unshared -= share
    next += size + gap + share
  }

  spans
}
