// What a layout says about one element's size and position.
import ./anchors { Anchor }
import ./geometry { Axis, Both, Pixels }
import ./spacing { Align, Padding }

// A panel or a box is a visible surface. Rows and columns only arrange their children.
pub table Kind | direction: Axis | is_container: Bool | is_painted: Bool {
  screen       | :y              | true               | false
  panel        | :y              | true               | true
  row          | :x              | true               | false
  column       | :y              | true               | false
  box          | :y              | false              | true
  text         | :y              | false              | false
  name         | :y              | false              | false
}

// The rules for one axis. A fixed size has the same `least` and `most`.
pub data Extent {
  least: Pixels = 0,
  most: Pixels? = none,
  fills: Bool = false,
  padding: Padding = Padding {},
  align: Align = :start,
}

// The size that's nearest to `wanted`, of those that the element may have.
pub fn Extent.allowed(self, wanted: Int) -> Pixels { max(min(wanted, @most else wanted), @least) }

// `allowed`, for claims.
pub spec fn Extent.nearest(self, size: Int) -> Int {
  if size < @least { return @least }
  if @most is some(most) and size > most { max(most, @least) } else { size }
}

// The size that an element takes, if it doesn't fill, around contents of this size.
pub spec fn Extent.around(self, contents: Int) -> Int {
  @nearest(@padding.before + contents + @padding.after)
}

// Whether a size is in the range that was set. Only an element that fills may go beyond its top.
pub spec fn Extent.permits(self, size: Int) -> Bool {
  size >= @least and (@fills or size <= max(@most else size, @least))
}

pub data Style {
  extents: Both<Extent> = Both { x: Extent {}, y: Extent {} },
  gap: Pixels = 0,
  // An anchored element isn't lined up, and adds nothing to its container's size.
  anchor: Anchor? = none,
}

// How wide children of these widths are together, in a container of this kind.
pub spec fn joint_width(kind: Kind, gap: Int, widths: [Int]) -> Int {
  if kind is :row { widths.sum() + gap * max(widths.size - 1, 0) } else { widest(widths) }
}

spec fn widest(widths: [Int]) -> Int {
  claim result >= 0 and every width in widths { width <= result }
  claim result == 0 or widths.has(result)

  last = widths.last() else return 0
  max(widest(widths[..widths.size - 1]), last)
}

pub proof fn joint_width_grows(kind: Kind, gap: Int, narrower: [Int], wider: [Int]) {
  require narrower.size == wider.size, every at, width in narrower { width <= wider[at] }
  claim joint_width(kind, gap, narrower) <= joint_width(kind, gap, wider)
}

expect Extent { least: 10, most: 20 }.allowed(-5) == 10
expect Extent { least: 10, most: 20 }.allowed(15) == 15
expect Extent { least: 10, most: 20 }.allowed(21) == 20
expect Extent {}.allowed(5000) == 5000
