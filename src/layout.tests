// The body starts on line 2, and the lines after it on line 4.
fn with_body(body: Str, after: Str = "scene game") -> Layout {
  read("screen width=100 height=50 \{\n{body}\n}\n{after}")
}

test "a scene hides what's shown, and shows what's hidden" {
  layout = with_body(
    "panel id=a; panel id=b hidden; panel hidden; panel",
    "scene usual; scene swapped hide=a show=b",
  )
  showing = layout.scenes.map(
    scene => layout.screen.body.map(part => part is :element(panel) and scene.is_showing(panel))
  )
  expect showing == [[true, false, false, true], [false, true, false, true]]
}

test "a misspelled element is refused" {
  body = each(
    "pannel",
    "panel hiden",
    "panel widht=3",
    "panel digits=Widest",
    `panel digits=""`,
    "panel hidden digits=wide",
    "text",
    "text two words",
    "box \{ box }",
    "screen",
    "each",
    "each player twice",
    `text "{team"`,
  )
  expect with_body(body) fails Mistake { line: 2, .. }
}

test "a wrong scene is refused" {
  expect with_body("panel id=a", "scene s hide=a,b") fails Mistake {
    line: 4,
    message: "nothing has id=b",
  }

  after =
    each("scene", "scene s show=b", "scene s; scene s", "scene s show=a hide=a", "scene s hid=a")
  expect with_body("panel id=a", after) fails Mistake { line: 4, .. }
  expect with_body("", "") fails Mistake { message: "the layout has no scene", .. }
}

test "a scene may show an id if any one element with it can appear" {
  inside = "panel id=outer hidden \{ box id=a hidden }"
  expect with_body(inside, "scene s show=a,outer").scenes.size == 1
  expect with_body("{inside}; box id=a hidden", "scene s show=a").scenes.size == 1
  expect with_body(
    inside.replace("outer hidden", "outer"),
    "scene s show=a hide=outer",
  ) fails Mistake { line: 4, .. }
}

test "an id is looked for in each block once, however often that's used" {
  blocks = List.filled_by(5000, at => "block b{at + 1} \{ use b{at}; use b{at} }\n").join("")
  text = "block b0 \{ box id=a }\n{blocks}screen width=9 height=9 \{ use b5000 }\nscene s show=a"
  expect read(text).scenes.size == 1
}

test "there's one screen, of a fixed size" {
  screen = each(
    "",
    "panel",
    "screen width=9",
    "screen width=9 height=0",
    "screen width=9.. height=9",
    "screen width=9 height=9 x=1",
    "screen width=9 height=9 hidden",
    "screen width=9 height=9; screen width=9 height=9",
  )
  expect read("{screen}\nscene s") fails Mistake { line: 1, .. }
}

test "a block is defined once, before it's used" {
  blocks =
    each("block a \{ use a }", "block a \{ use b }; block b", "block a; block a", "block a gap=1")
  expect with_body("", "{blocks}\nscene game") fails Mistake { line: 4, .. }
}
