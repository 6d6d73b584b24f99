import ./samples { screen_with }

fn found(body: Str) -> List<Text> {
  find(screen_with(body)).map(overflow => "{overflow.origin.title} {overflow.description()}")
}

test "text that's clipped is named" {
  expect found(`text "이상혁" width=27`).is_empty()
  expect found(`text "이상혁" width=26`)
    == [`text needs 27 px of width but has 26, which clips "이상혁"`]
  expect found(`text Ann height=9`) == [`text needs 10 px of height but has 9, which clips "Ann"`]
}

test "a panel names the texts that it clips, however deep they are" {
  expect found(`panel id=card width=24 padding=2 { column { text Anna; text Bobby } }`)
    == [`card needs 29 px of width but has 24, which clips "Bobby"`]
  expect found("row width=0 \{ {"text a; ".repeat(7)} }")
    == [`row needs 35 px of width but has 0, which clips "a", "a", "a", "a", "a" and 2 more`]
}

test "a name that's anchored in a child is clipped along with that child" {
  card = "panel width=40 height=20 \{ name anchor=center }"
  expect found("row id=lineup width=90 \{ each player \{ {card} } }")
    == [`lineup needs 120 px of width but has 90, which clips "Bo"`]
  expect found("column id=lineup height=30 \{ each player \{ {card} } }")
    == [`lineup needs 60 px of height but has 30, which clips "이상혁", "Bo"`]
}

test "a container's overflow doesn't clip what's anchored in its own padding" {
  expect found("panel id=card width=30 padding=5 \{ box width=21; text A anchor=top-right }")
    == ["card needs 31 px of width but has 30"]
}

test "the screen can overflow too" {
  expect found("box height=60; box height=41") == ["screen needs 101 px of height but has 100"]
}

test "an anchored element is reported if it leaves its container" {
  expect found("box anchor=bottom-right width=200 height=100").is_empty()
  expect found("box anchor=bottom-right x=1 y=-2 width=200 height=9")
    == ["box sticks out of screen by 1 px at the left and 2 px at the bottom"]
  expect found("panel id=card width=9 height=9 \{ box x=5 y=-1 width=9 }")
    == ["card > box sticks out of card by 5 px at the right and 1 px at the top"]
}

fn patterns(body: Str) -> List<Text> {
  find(screen_with(body)).map(overflow => "{overflow.pixels()}: {overflow.pattern()}")
}

test "a pattern leaves out the pixels, but not the numbers in a text or a title" {
  expect patterns(`text "15 px" width=15`)
    == [`10: needs # px of width but has #, which clips "15 px"`]
  expect patterns("panel id=p5 width=9 height=9 \{ box x=5 y=-1 width=9 }")
    == ["6: sticks out of p5 by # px at the right and # px at the top"]
}
