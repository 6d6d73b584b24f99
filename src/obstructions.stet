// Finds what covers an area that must stay clear.
import ./geometry { Rect, is_inside, overlap }
import ./placing { Placed }
import ./sizing { Origin }

// `rect` is the part of the area that's covered.
pub type Obstruction { pub readonly origin: Origin, pub readonly rect: Rect }
  claim has_pixel(@rect, @rect.x.start, @rect.y.start)  // It's never empty.

pub spec fn has_pixel(rect: Rect, x: Int, y: Int) -> Bool {
  rect.x.start <= x < rect.x.start + rect.x.size and rect.y.start <= y < rect.y.start + rect.y.size
}

// Whether a panel, a box or some text is drawn on this pixel.
pub spec fn paints(placed: Placed, x: Int, y: Int) -> Bool {
  (placed.origin.kind is (:panel | :box) and has_pixel(placed.rect, x, y))
    or (placed.text is some(text) and has_pixel(text.rect, x, y))
    or (any child in placed.flow { paints(child, x, y) })
    or (any child in placed.anchored { paints(child, x, y) })
}

pub spec fn is_clear(screen: Placed, area: Rect) -> Bool {
  every x: Int, y: Int { not (has_pixel(area, x, y) and paints(screen, x, y)) }
}

// Whether an element from `origin` is itself drawn on all of the rectangle.
pub spec fn is_to_blame(placed: Placed, origin: Origin, rect: Rect) -> Bool {
  (placed.origin == origin and placed.origin.kind is (:panel | :box) and covers(placed.rect, rect))
    or (placed.origin == origin and placed.text is some(text) and covers(text.rect, rect))
    or (any child in placed.flow { is_to_blame(child, origin, rect) })
    or (any child in placed.anchored { is_to_blame(child, origin, rect) })
}

spec fn covers(outer: Rect, inner: Rect) -> Bool {
  has_pixel(outer, inner.x.start, inner.y.start)
    and has_pixel(outer, inner.x.start + inner.x.size - 1, inner.y.start + inner.y.size - 1)
}

spec fn lists(found: [Obstruction], x: Int, y: Int) -> Bool {
  any obstruction in found { has_pixel(obstruction.rect, x, y) }
}

pub fn find(screen: Placed, area: Rect) -> List<Obstruction> {
  // The obstructions are exactly the pixels of the area that have something drawn on them.
  claim every x: Int, y: Int {
    lists(result, x, y) == (has_pixel(area, x, y) and paints(screen, x, y))
  }

  claim result.is_empty() == is_clear(screen, area)
  claim every each in result { is_to_blame(screen, each.origin, each.rect) }

  find_beyond(screen, area, geometry.rect(0, 0, 0, 0))
}

// `reported` has been listed for a panel around this element, and needn't be listed again for each
// thing in that panel.
fn find_beyond(placed: Placed, area: Rect, reported: Rect) -> List<Obstruction> {
  claim every x: Int, y: Int {
    if lists(result, x, y) { has_pixel(area, x, y) and paints(placed, x, y) }
  }

  claim every x: Int, y: Int {
    if has_pixel(area, x, y) and paints(placed, x, y) {
      lists(result, x, y) or has_pixel(reported, x, y)
    }
  }

  claim every each in result { is_to_blame(placed, each.origin, each.rect) }

  var found = List<Obstruction>(), latest = reported
  if placed.origin.kind.is_painted
      and overlap(placed.rect, area) is some(rect)
      and not is_inside(rect, latest) {
    found.push(Obstruction { origin: placed.origin, rect })
    latest = rect
  }

  if placed.text is some(text)
      and overlap(text.rect, area) is some(rect)
      and not is_inside(rect, latest) {
    found.push(Obstruction { origin: placed.origin, rect })
  }

  found + find_among(placed.flow, area, latest) + find_among(placed.anchored, area, latest)
}

fn find_among(children: [Placed], area: Rect, reported: Rect) -> List<Obstruction> {
  claim every x: Int, y: Int {
    if lists(result, x, y) {
      has_pixel(area, x, y) and any child in children { paints(child, x, y) }
    }
  }

  claim every child in children {
    every x: Int, y: Int {
      if has_pixel(area, x, y) and paints(child, x, y) {
        lists(result, x, y) or has_pixel(reported, x, y)
      }
    }
  }

  claim every each in result {
    any child in children { is_to_blame(child, each.origin, each.rect) }
  }

  var found = List<Obstruction>()
  for child in children { found.append(find_beyond(child, area, reported)) }
  found
}

pub fn Obstruction.pixels(self) -> Int { @rect.x.size * @rect.y.size }

pub fn Obstruction.description(self, area_name: Str) -> Text {
  @worded(area_name, pixels => "{pixels}")
}

// The description, with # for each size and position.
pub fn Obstruction.pattern(self, area_name: Str) -> Text { @worded(area_name, _ => "#") }

fn Obstruction.worded(self, area_name: Str, number: fn(Int) -> Text) -> Text {
  size = "{number(@rect.x.size)}x{number(@rect.y.size)}"
  "covers {size} px of {area_name}, at {number(@rect.x.start)},{number(@rect.y.start)}"
}
