// Whole-pixel geometry. The origin is the screen's top left corner.

pub type Pixels = Int where 0 <= it

pub table Axis | dimension: Str | start_side: Str | end_side: Str {
  x            | "width"        | "left"          | "right"
  y            | "height"       | "top"           | "bottom"
}

// One value for each axis, so that a rule can be written once for both.
pub data Both<T> { x: T, y: T }

pub fn Both.on(self, axis: Axis) -> read T {
  match axis {
    :x => @x
    :y => @y
  }
}

// The pixels from `start` up to, but not including, `end()`.
pub data Span { start: Int, size: Pixels }

pub fn Span.end(self) -> Int { @start + @size }

pub fn Span.contains(self, other: Span) -> Bool { @start <= other.start and other.end() <= @end() }

// The part of this span that's in `other`, which may be empty.
pub fn Span.cut_to(self, other: Span) -> Span {
  start = max(@start, other.start)
  Span { start, size: max(min(@end(), other.end()) - start, 0) }
}

pub type Rect = Both<Span>

pub fn rect(x: Int, y: Int, width: Pixels, height: Pixels) -> Rect {
  Both { x: Span { start: x, size: width }, y: Span { start: y, size: height } }
}

pub fn is_inside(inner: Rect, outer: Rect) -> Bool {
  outer.x.contains(inner.x) and outer.y.contains(inner.y)
}

// The pixels that are in both, if there are any.
pub fn overlap(a: Rect, b: Rect) -> Rect? {
  Both { x: try a.x.overlap(b.x), y: try a.y.overlap(b.y) }
}

fn Span.overlap(self, other: Span) -> Span? {
  shared = @cut_to(other)
  if shared.size > 0 { shared } else { none }
}

expect is_inside(rect(0, 0, 10, 10), rect(0, 0, 10, 10))
expect not is_inside(rect(1, 0, 10, 10), rect(0, 0, 10, 10))
expect not is_inside(rect(0, -1, 10, 10), rect(0, 0, 10, 10))
