import ./league { League, Sides }
import ./samples

fn list_for(body: Str) -> List<Text> {
  inputs = samples.inputs(samples.layout_with(body))
  sides = Sides.read("blue,red") else panic("they're two sides")
  text(season.check(inputs, League(inputs.roster, sides, none), inputs.layout.scenes))
    .lines()
    .map(line => Text(line))
}

test "a league's list has its counts, each scene's section, and who wasn't checked" {
  expect list_for("each player side=red role=top \{ name width=15 }") == [
    "league: 2 teams, 2 matches",
    "game: 1 problem",
    `  1. overflow, line 2: Alexander > name needs 20 px of width but has 15, which clips "Alex"`,
    "     in 1 match, worst in GEN vs T1",
    `  short name, line 2: "Alex" for "Alexander"`,
    `not checked: "이상혁", roster line 3`,
  ]
}

test "nobody is listed as not checked if no match shows a name" {
  expect list_for(`each team { text "{team}" }`)
    == ["league: 2 teams, 2 matches", "game: no problems"]
}
