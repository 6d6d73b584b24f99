import ./geometry { rect }
import ./samples { screen_with }

fn drawn(body: Str, areas: [Area] = [], problems: [Problem] = []) -> Text {
  screen = screen_with(body)
  svg(screen.rect, [Checked { scene: "game", screen, areas, problems }])
}

test "an element is drawn where it was placed" {
  expect drawn("panel id=score anchor=top y=4 padding=2 \{ text Hi }").contains(
    `<rect x="93" y="4" width="14" height="14"><title>score: 14x14 at 93,4</title></rect>`
  )
}

test "text is drawn at its measured width, and can't be taken for markup" {
  picture = drawn(`text "<a&b>"`)
  expect picture.contains(`textLength="25"`) and picture.contains(">&lt;a&amp;b&gt;</text>")
}

test "a short name stands out" {
  expect drawn("each player \{ name width=20 }").count("#ffd166") == 2
  expect drawn("each player \{ name }").count("#ffd166") == 0
}

test "areas and problems are drawn and named" {
  area = Area { name: "map", rect: rect(150, 60, 50, 40), scenes: none }
  origin = screen_with("").origin
  problem = Problem { kind: :obstruction, origin, rect: rect(150, 60, 3, 4), description: "covers" }
  picture = drawn("", [area], [problem])
  expect picture.contains(`<rect x="150" y="60" width="50" height="40"><title>map</title>`)
  expect picture.contains(`<rect x="150" y="60" width="3" height="4"><title>covers</title>`)
  expect picture.contains(">1. obstruction, line 1: screen covers</text>")
}
