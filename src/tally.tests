import ./samples

// Each body is what the screen has in one match. The top left 50 by 50 px must stay clear.
fn tally_of(bodies: [Str]) -> Tally {
  var tally = Tally("game")
  for body in bodies {
    tally.add("A vs B", samples.checked(body, "area map x=0 y=0 width=50 height=50"))
  }

  tally
}

fn found(bodies: [Str]) -> List<(Text, Int, Int)> {
  tally_of(bodies).findings.map((_, finding) => {
    (finding.worst.description, finding.match_count, finding.worst_match.number)
  })
}

test "the worst line has the most pixels missing, and a tie goes to the earliest" {
  rows = [(90, 95), (10, 20), (20, 20), (30, 40)].map(((has, needs)) => {
    "row x=60 width={has} \{ box width={needs} }"
  })

  expect found(rows.map(row => row[..])) == [("needs 20 px of width but has 10", 3, 1)]
}

test "a problem that a match has twice counts once, and its worse line is shown" {
  expect found(["box width=40 height=1; box width=7 height=7; box width=1 height=49", ""])
    == [("covers 7x7 px of map, at 0,1", 1, 0)]
}

test "what sticks out is added over its sides, and other sides make another problem" {
  expect found([
    "box anchor=bottom-right x=-9 y=-1",
    "box anchor=bottom-right x=-20",
    "box anchor=bottom-right x=-6 y=-6",
  ])
    == [
      ("sticks out of screen by 6 px at the right and 6 px at the bottom", 2, 2),
      ("sticks out of screen by 20 px at the right", 1, 1),
    ]
}

test "lines that differ in their line number, title or clipped text are different problems" {
  other = each("\ntext P1 x=60 width=5", "text P1 id=t x=60 width=5", "text P2 x=60 width=5")
  expect found(["text P1 x=60 width=5", other]).size == 2
}

test "each short-name line is kept once, as it's first met" {
  tally = tally_of(["each player role=mid \{ name width=20 }", "each player \{ name width=20 }"])
  expect tally.short_name_lines.keys()
    == [`short name, line 2: "상혁" for "이상혁"`, `short name, line 2: "Alex" for "Alexander"`]
}

test "the matches that are named are drawn once each and in order, or else the first is" {
  tally = tally_of([
    "box id=a width=1 height=1",
    "box id=b width=1 height=1; box id=c width=1 height=1",
    "box id=c width=1 height=1; box id=a width=2 height=1",
  ])
  drawn = tally.matches_to_draw()
  expect drawn.map(each => each.number) == [1, 2]
  expect drawn[1].checked.problems.map(problem => tally.number_of(problem)) == [3, 1]
  expect tally_of(["", ""]).matches_to_draw().map(each => each.number) == [0]
}
