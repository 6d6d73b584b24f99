// What a layout says about one element's size and position.
import ./anchors { Anchor }
import ./geometry { Axis, Both, Pixels }
import ./spacing { Align, Padding }

// A panel or a box is a visible surface. Rows and columns only arrange their children.
pub table Kind | direction: Axis | is_container: Bool | is_painted: Bool {
  screen       | :y              | true               | false
  panel        | :y              | true               | true
  row          | :x              | true               | false
  column       | :y              | true               | false
  box          | :y              | false              | true
  text         | :y              | false              | false
  name         | :y              | false              | false
}

// The rules for one axis. A fixed size has the same `least` and `most`.
pub data Extent {
  least: Pixels = 0,
  most: Pixels? = none,
  fills: Bool = false,
  padding: Padding = Padding {},
  align: Align = :start,
}

// The size that's nearest to `wanted`, of those that the element may have.
pub fn Extent.allowed(self, wanted: Int) -> Pixels { max(min(wanted, @most else wanted), @least) }

// Whether a size is in the range that was set. Only an element that fills may go beyond its top.
pub spec fn Extent.permits(self, size: Int) -> Bool {
  size >= @least and (@fills or size <= max(@most else size, @least))
}

pub data Style {
  extents: Both<Extent> = Both { x: Extent {}, y: Extent {} },
  gap: Pixels = 0,
  // An anchored element isn't lined up, and adds nothing to its container's size.
  anchor: Anchor? = none,
}

expect Extent { least: 10, most: 20 }.allowed(-5) == 10
expect Extent { least: 10, most: 20 }.allowed(15) == 15
expect Extent { least: 10, most: 20 }.allowed(21) == 20
expect Extent {}.allowed(5000) == 5000
