import ./notation { Mistake }

fn style_of(settings: Str, kind: Kind = :row) -> Style {
  var statement = notation.parse("{kind.name} {settings}").remove(0)
  taken = take_style(edit statement, kind)
  statement.finish()
  taken
}

test "a size is fixed, a range, filling or left to the contents" {
  expect style_of("") == Style {}
  expect style_of("width=120").extents.x == Extent { least: 120, most: 120 }
  expect style_of("width=80..120").extents.x == Extent { least: 80, most: 120 }
  expect style_of("width=..120").extents.x == Extent { most: 120 }
  expect style_of("height=80..").extents.y == Extent { least: 80 }
  expect style_of("height=fill").extents.y == Extent { fills: true }
}

test "padding is in CSS's order" {
  expect style_of("padding=1,2,3,4").extents.x.padding == Padding { before: 4, after: 2 }
  expect style_of("padding=1,2,3,4").extents.y.padding == Padding { before: 1, after: 3 }
  expect style_of("padding=1,2") == style_of("padding=1,2,1,2")
  expect style_of("padding=1") == style_of("padding=1,1")
}

test "each axis has its own words for alignment" {
  expect style_of("align-x=left align-y=top") == Style {}
  expect style_of("align-x=right").extents.x.align == :end
  expect style_of("align-x=spread").extents.x.align == :spread
  expect style_of("align-y=center").extents.y.align == :center
  expect style_of("align-y=bottom").extents.y.align == :end
}

test "an anchor's name says its edges" {
  position = each(Position.all)
  anchor = style_of("anchor={position.word()} x=-3 y=4").anchor else panic("it has an anchor")
  expect (anchor.x.edge is :start) == position.name.ends_with("left")
  expect (anchor.x.edge is :end) == position.name.ends_with("right")
  expect (anchor.y.edge is :start) == position.name.starts_with("top")
  expect (anchor.y.edge is :end) == position.name.starts_with("bottom")
  expect (anchor.x.offset, anchor.y.offset) == (-3, 4)
  expect style_of("y=4") == style_of("anchor=top-left x=0 y=4")
}

test "a wrong setting is refused" {
  settings = each(
    "width=9..8",
    "width=-1",
    "padding=1,2,3",
    "padding=1,",
    "gap=-1",
    "anchor=up",
    "align-x=top",
    "align-y=spread",
  )
  expect style_of(settings) fails Mistake { line: 1, .. }
  expect style_of(each("gap=1", "align-y=spread"), :text) fails Mistake { line: 1, .. }
}
