import ./geometry { Both }
import ./samples

const widths = `
  font body height=10 { range " " "~" 5; range 가 힣 9 }
  font large height=20 { range " " "~" 8 }
  `

fn screen_of(overlay: Str) -> Node {
  samples.resolved(samples.inputs(overlay, widths_text: widths))
}

// Returns the screen's first child. The body is on line 2.
fn resolved(body: Str, scene: Str = "", screen: Str = "font=body") -> Node {
  screen_of("screen width=900 height=900 {screen} \{\n{body}\n}\nscene s {scene}").flow[0]
}

test "a font is inherited from the nearest element that has one" {
  row = resolved(`row { text "a가"; column font=large { text ab; text ab font=body } }`)
  expect row.flow[0].size == Both { x: 14, y: 10 }
  expect row.flow[1].flow.map(text => text.size) == [Both { x: 16, y: 20 }, Both { x: 10, y: 10 }]
}

test "a hidden panel takes no space, and no gap" {
  body = `row gap=7 { box width=1; panel id=ad padding=50; box width=2 }`
  expect resolved(body).size == Both { x: 117, y: 100 }
  expect resolved(body, "hide=ad").size == Both { x: 10, y: 0 }
}

test "what's inside a hidden panel stays hidden" {
  body = `row { panel hidden { box id=logo width=5 } }; box id=logo`
  expect resolved(body, "show=logo").size.x == 0
}

test "text that can't be measured is refused" {
  expect resolved(`text "Zoë"`) fails Mistake {
    line: 2,
    message: `the font body has no width for "ë" (U+00EB), in "Zoë"`,
  }

  expect resolved(`row font=bold`) fails Mistake {
    line: 2,
    message: `the widths file has no font named "bold"`,
  }

  expect resolved(`text a`, screen: "") fails Mistake { line: 2, .. }
}

fn texts(body: Str) -> Text {
  resolved("row \{ {body} }").flow.filter_map(node => node.label?.full.text).join("|")
}

test "a block is repeated for each player, in the roster's order" {
  expect texts(`each player { name }`) == "Alexander|이상혁|Bo"
  expect texts(`each player team=T1 { text "{role}:"; name }`) == "top:|Alexander|mid:|이상혁"
  expect texts(`each player team=T1 role=mid { name }`) == "이상혁"
}

test "a block is repeated for each value of a column, and an inner one sees only those players" {
  expect texts(`each role { text "{role}"; each player { name } }`) == "top|Alexander|Bo|mid|이상혁"
  expect texts(`each team { text "{team}"; each player role=mid { name } }`) == "T1|이상혁|GEN"
}

test "a title says whose element it is" {
  lineup = resolved(`row id=lineup { each player team=GEN { panel id=card { name } } }`)
  expect lineup.flow[0].flow[0].origin.title == "lineup > Bo > card > name"
}

test "a filter that finds nobody is refused, unless it's optional" {
  expect texts(`each player team=T2 { name }`) fails Mistake { line: 2, .. }
  expect texts(`each player team=T2 optional { name }`) == ""
}

test "a column or a name that can't be filled in is refused" {
  body = each(`name`, `text "{team}"`, `text "{tema}"`, `each tema`, `each player tema=T1 optional`)
  expect texts(body) fails Mistake { line: 2, .. }
}

test "a block takes its player and its font from where it's used" {
  screen = screen_of(`
    block card { name; box id=photo width=7 }
    screen width=900 height=900 font=body {
      each player role=mid { use card }
      row font=large { each player team=GEN { use card } }
    }
    scene s hide=photo
    `)
  expect screen.flow.map(node => Int(node.size.x)) == [18, 16]
}

fn chain_of_blocks(count: Int) -> Text {
  blocks = List.filled_by(count - 1, at => "block b{at + 2} \{ use b{at + 1} }\n").join("")
  "block b1 \{ box }\n{blocks}screen width=9 height=9 \{ use b{count} }\nscene s"
}

test "a chain of blocks can't be nested too deep" {
  expect screen_of(chain_of_blocks(199)).flow.size == 1
  expect screen_of(chain_of_blocks(200)) fails Mistake { line: 2, .. }
}
