import ./notation { Mistake }

fn areas_of(text: Str) -> List<Area> {
  read(text, layout.read("screen width=200 height=100; scene game; scene draft; scene pause"))
}

test "an area applies to the scenes that it lists, or else to all" {
  [map, logo] = areas_of(`
    area map x=150 y=60 width=50 height=40 scenes=game,pause
    area "channel logo" x=0 y=0 width=1 height=1
    `)
    else panic("there are two")
  expect map.rect == rect(150, 60, 50, 40)
  expect ["game", "draft", "pause"].map(scene => map.applies_to(scene)) == [true, false, true]
  expect logo.applies_to(each("game", "draft"))
}

test "an area that wouldn't protect what was meant is refused" {
  area = each(
    "area a x=151 y=0 width=50 height=1",
    "area a x=0 y=100 width=1 height=1",
    "area a x=0 y=0 width=0 height=1",
    "area a x=0 width=1 height=1",
    "area a x=0 y=0 width=1 height=1 scenes=gmae",
    `area a x=0 y=0 width=1 height=1 scenes=""`,
    "area a x=0 y=0 width=1 height=1 scene=game",
    "arae a x=0 y=0 width=1 height=1",
  )
  expect areas_of("\n{area}") fails Mistake { line: 2, .. }
}
