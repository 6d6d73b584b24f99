// Lines the items up from pixel 100, with padding of 3 and 4 and gaps of 2.
fn placed(size: Pixels, align: Align, items: [Item]) -> List<(Int, Int)> {
  line_up(Span { start: 100, size }, Padding { before: 3, after: 4 }, 2, align, items)
    .map(span => (span.start, Int(span.size)))
}

fn fixed(size: Pixels) -> Item { Item { size } }
fn filling(size: Pixels) -> Item { Item { size, fills: true } }

test "an exact fit or an overflow leaves the alignment nothing to do" {
  expect placed(each(0, 38, 39), each(Align.all), [fixed(10), fixed(20)]) == [(103, 10), (115, 20)]
}

test "spare pixels go where the alignment says" {
  items = [fixed(10), fixed(10), fixed(10)]
  expect placed(46, :start, items) == [(103, 10), (115, 10), (127, 10)]
  expect placed(46, :center, items) == [(105, 10), (117, 10), (129, 10)]
  expect placed(46, :end, items) == [(108, 10), (120, 10), (132, 10)]
  expect placed(46, :spread, items) == [(103, 10), (118, 10), (132, 10)]
  expect placed(46, :spread, [fixed(10)]) == [(103, 10)]
  expect placed(46, :spread, []).is_empty()
}

test "children that fill come out equal, unless one is already larger" {
  expect placed(112, :end, [filling(5), fixed(20), filling(30)])
    == [(103, 41), (146, 20), (168, 40)]
  expect placed(112, :end, [filling(5), fixed(20), filling(70)])
    == [(103, 11), (116, 20), (138, 70)]
}

test "growing matches handing each pixel to the smallest child that fills" (
  children: List<(u8, Bool)>,
  spare: u8,
) {
  items = children.map(((size, fills)) => Item { size: Int(size), fills })
  var sizes = items.map(item => item.size)
  room = sizes.sum() + spare
  for _ in 0..spare {
    var smallest: Int? = none
    for at, item in items {
      if item.fills and (smallest.map(other => sizes[at] < sizes[other]) else true) {
        smallest = at
      }
    }

    if smallest is some(at) { sizes[at] += 1 }
  }

  expect grow(items, room) == sizes
}

test "an item on its own is aligned, stretched or left to spill" {
  container = Span { start: 100, size: 22 }
  padding = Padding { before: 3, after: 4 }
  expect place_alone(container, padding, :center, fixed(10)) == Span { start: 105, size: 10 }
  expect place_alone(container, padding, :end, fixed(10)) == Span { start: 108, size: 10 }
  expect place_alone(container, padding, :end, filling(10)) == Span { start: 103, size: 15 }
  expect place_alone(container, padding, :end, filling(30)) == Span { start: 103, size: 30 }
}
