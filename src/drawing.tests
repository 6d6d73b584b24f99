import ./checking { ProblemKind }
import ./geometry { rect }
import ./samples { everything, screen_with }
import ./svg_reader

fn drawn(body: Str, areas: [Area] = [], problems: [Problem] = []) -> Text {
  screen = screen_with(body)
  svg(screen.rect, [Checked { scene: "game", screen, areas, problems }])
}

fn problem_at(kind: ProblemKind, place: Rect, description: Str) -> Problem {
  Problem { kind, origin: screen_with("").origin, rect: place, description, pattern: "", pixels: 1 }
}

test "an element is drawn where it was placed" {
  expect drawn("panel id=score anchor=top y=4 padding=2 \{ text Hi }").contains(
    `<rect x="93" y="4" width="14" height="14"><title>score: 14x14 at 93,4</title></rect>`
  )
}

test "text is drawn at its measured width, and can't be taken for markup" {
  picture = drawn(`text "<a&b>"`)
  expect picture.contains(`textLength="25"`) and picture.contains(">&lt;a&amp;b&gt;</text>")
}

test "a short name stands out" {
  expect drawn("each player \{ name width=20 }").count("#ffd166") == 2
  expect drawn("each player \{ name }").count("#ffd166") == 0
}

test "areas and problems are drawn and named" {
  area = Area { name: "map", rect: rect(150, 60, 50, 40), scenes: none }
  picture = drawn("", [area], [problem_at(:obstruction, rect(150, 60, 3, 4), "covers")])
  expect picture.contains(`<rect x="150" y="60" width="50" height="40"><title>map</title>`)
  expect picture.contains(`<rect x="150" y="60" width="3" height="4"><title>covers</title>`)
  expect picture.contains(">1. obstruction, line 1: screen covers</text>")
}

data Disc { x: Int, y: Int, radius: Int }

fn attribute(tag: Str, name: Str) -> Int {
  tag.cut_text(" {name}=\"").1?.cut('"').0.to_int() else panic("a circle has {name}")
}

// The discs that the numbers are on, for overflows or obstructions at these places.
fn number_discs(places: [(ProblemKind, Rect)]) -> List<Disc> {
  problems = places.map(((kind, rect)) => problem_at(kind, rect, ""))
  drawn("", [], problems).lines().filter(line => line.starts_with("<circle")).map(tag => {
    Disc { x: attribute(tag, "cx"), y: attribute(tag, "cy"), radius: attribute(tag, "r") }
  })
}

fn Disc.is_apart_from(self, other: Disc) -> Bool {
  (@x - other.x).pow(2) + (@y - other.y).pow(2) >= (@radius + other.radius).pow(2)
}

test "a panel that's too narrow and too low shows both of its numbers" {
  panel = rect(50, 50, 10, 10)
  discs = number_discs([(:overflow, panel), (:overflow, panel)])
  expect discs[0].is_apart_from(discs[1])
}

// The screen is 200 by 100, so some of these are off it, and many are close together.
type Across = Int where -20 <= it <= 220
type Down = Int where -20 <= it <= 30

test "every number is on the screen, and no other hides it" (
  corners: [(ProblemKind, Across, Down); 8],
) {
  discs = number_discs(corners.map(((kind, x, y)) => (kind, rect(x, y, 0, 0))))
  expect discs.size == corners.size
  for at, disc in discs {
    expect 0 <= disc.x <= 200 and 0 <= disc.y <= 100
    expect discs[..at].all(earlier => disc.is_apart_from(earlier))
  }
}

test "numbers that have room stay at their problems' corners" {
  discs = number_discs([(:overflow, rect(50, 50, 30, 12)), (:overflow, rect(50, 62, 30, 12))])
  expect discs.map(disc => (disc.x, disc.y)) == [(47, 47), (47, 59)]
}

test "a number is still drawn when its line of the screen is full" {
  expect number_discs(List.filled(40, (ProblemKind.overflow, rect(0, 0, 5, 5)))).size == 40
}

// checking.tests runs these two checks on every generated scene.

// After its background, the drawing has each element and its text, each area and each problem.
pub fn expect_all_drawn(checked: Checked) {
  elements = everything(checked.screen).flat_map(placed => {
    if placed.text is some(text) { [placed.rect, text.rect] } else { [placed.rect] }
  })

  rects =
    elements + checked.areas.map(area => area.rect) + checked.problems.map(problem => problem.rect)
  tags = svg(checked.screen.rect, [checked]).split_text("<rect ").map(tag => Text(tag.cut('>').0))
  expect tags[2..] == rects.map(rect => {
    "x=\"{rect.x.start}\" y=\"{rect.y.start}\" width=\"{rect.x.size}\" height=\"{rect.y.size}\""
  })
}

// Whichever of an element's shapes the pointer is on, it gives that element's size and position.
// A text has three, which are its outline, its shading and its letters.
pub fn expect_tips(checked: Checked) {
  expected = everything(checked.screen).flat_map(placed => {
    (x, y) = (placed.rect.x, placed.rect.y)
    tip = "{placed.origin.title}: {x.size}x{y.size} at {x.start},{y.start}"
    if placed.text is some(text) {
      List.filled(3, "{tip}, \"{text.label.full.text}\"")
    } else {
      [tip]
    }
  })

  // The background and the heading come first.
  expect svg_reader.tips_in(svg(checked.screen.rect, [checked]))[2..].first_items(expected.size)
    == expected
}
