import ./samples { screen_with }

// The area is the bottom right corner, from 150,60.
fn found(body: Str) -> List<Text> {
  find(screen_with(body), geometry.rect(150, 60, 50, 40))
    .map(obstruction => "{obstruction.origin.title} {obstruction.description("map")}")
}

test "touching an area isn't covering it, but one pixel is" {
  expect found(each("panel width=150 height=100", "panel width=200 height=60")).is_empty()
  expect found("panel width=151 height=61") == ["panel covers 1x1 px of map, at 150,60"]
}

test "a panel is listed once, and not for each thing in it" {
  expect found("panel id=ad anchor=bottom-right \{ text Buy; box width=9 height=9 }")
    == ["ad covers 15x19 px of map, at 185,81"]
}

test "rows and columns are clear, and text covers only its own line" {
  expect found("row width=fill height=fill \{ text Hi width=fill height=fill }").is_empty()
  expect found("row anchor=bottom width=fill align-x=right \{ text Hi }")
    == ["text covers 10x10 px of map, at 190,90"]
}

test "what spills out of a panel covers an area too" {
  expect found("panel x=140 y=70 width=12 \{ text Faker }")
    == ["panel covers 2x10 px of map, at 150,70", "text covers 15x10 px of map, at 150,70"]
}

test "what has no size covers nothing" {
  expect found(`panel x=160 y=70 height=9; text "" x=160 y=70`).is_empty()
}

test "a pattern leaves out the size and the position" {
  covered = find(screen_with("panel width=153 height=64"), geometry.rect(150, 60, 50, 40))[0]
  expect covered.pattern("cam 2") == "covers #x# px of cam 2, at #,#"
  expect covered.pixels() == 12
}
