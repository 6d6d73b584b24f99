// The players whose names no checked scene shows.
import server/scenarios { read_file }
import ../layout_writer { Switches }
import ../main { as_league, listed, refused, run_on, with_tool }
import ../sketches { Row, Sketch }

test "a player that no repeat picks is listed as not checked" with scenarios {
  layout = `
    screen width=1920 height=1080 font=body {
      column id=blue_lineup anchor=left width=140 { each player side=blue { name } }
      column id=red_lineup anchor=right width=140 { each player side=red { name } }
    }
    scene gameplay
    `
  roster = """
    side,name,short_name
    blue,MidnightMarauder,Marauder
    blue,김하늘,하늘
    red,Echo,
    Red,WanderingWombat,
    """
  with_tool(() => {
    expect run_on(layout, roster) == listed(0, [
      "gameplay: no problems",
      `  short name, line 2: "Marauder" for "MidnightMarauder"`,
      `not checked: "WanderingWombat", roster line 5`,
    ])
  })
}

test "a row is listed unless a scene of this run shows its name" with scenarios {
  layout = `
    screen width=1920 height=1080 font=body {
      column id=blue_lineup hidden anchor=left width=140 { each player side=blue { name } }
      column id=red_lineup hidden anchor=right { each player side=red { text "#{name}" } }
      row anchor=bottom { each player { box width=40 height=40; name id=tag hidden } }
      panel id=sponsor hidden anchor=top { text "Hanbit Telecom" }
      each player side=coach optional { name id=coach hidden }
    }
    scene blue_intro show=blue_lineup
    scene red_intro show=red_lineup
    scene sponsor show=sponsor,coach
    `
  roster = """
    side,name,short_name
    blue,WanderingWombat,
    sub,Andrés,

    red,Echo,
    blue,김하늘,하늘
    red,최서연,서연
    sub,Echo,
    """
  overflow = `  1. overflow, line 2: blue_lineup needs 150 px of width but has 140, which clips "WanderingWombat"`
  with_tool(() => {
    expect run_on(layout, roster) == listed(1, [
      "blue_intro: 1 problem",
      overflow,
      "red_intro: no problems",
      "sponsor: no problems",
      `not checked: "Andrés", roster line 3`,
      `not checked: "Echo", roster line 8`,
    ])

    expect run_on(layout, roster, " --scene blue_intro") == listed(1, [
      "blue_intro: 1 problem",
      overflow,
      `not checked: "Andrés", roster line 3`,
      `not checked: "Echo", roster line 5`,
      `not checked: "최서연", roster line 7`,
      `not checked: "Echo", roster line 8`,
    ])

    expect read_file("out.svg")?.contains("not checked") == false
    expect run_on(layout, roster, " --scene sponsor") == listed(0, ["sponsor: no problems"])
  })
}

test "a name that isn't checked can't add a line to the list" with scenarios {
  layout = "screen width=99 height=99 font=body \{ each player name=A \{ name } }; scene game"
  with_tool(() => {
    expect run_on(layout, "name,short_name\n\"B\npause: no problems\",\nA,") == listed(0, [
      "game: no problems",
      "not checked: \"B\u{fffd}pause: no problems\", roster line 2",
    ])
  })
}

test "each row of any roster is either shown by name or listed, and never both" (
  body: List<Sketch>,
  scenes: [Switches; 2],
  is_asked: [Bool; 2],
  rows: [Row; 4],
  is_from_windows: Bool,
) with scenarios {
  asked = [0, 1].filter(at => is_asked[at])
  checked = [0, 1].filter(at => asked.is_empty() or is_asked[at])
  left_out = [0, 1, 2, 3].filter(at => {
    not checked.any(scene => body.any(sketch => sketch.shows_name(rows[at], scenes[scene])))
  })

  expected = left_out.filter(_ => left_out.size < rows.size).map(at => {
    "not checked: \"Player{rows[at].name}\", roster line {sketches.line_of(rows, at)}"
  })

  with_tool(() => {
    ran = run_on(
      sketches.layout_source(body, scenes, extra: layout_writer.ids_for_nobody),
      sketches.roster_source(rows, if is_from_windows { "\r\n" } else { "\n" }),
      asked.map(at => " --scene s{at}").join(""),
    )
    lines = ran.stdout.lines().map(line => Text(line))
    sections = lines.filter(line => line.starts_with("s") or line.starts_with("  "))
    expect lines == sections + expected
    expect ran.exit_code == if sections.any(line => line.starts_with("  1. ")) { 1 } else { 0 }
  })
}

test "a league lists rows that aren't checked, even if another row has the same name"
    with scenarios {
  layout = `
    screen width=1920 height=1080 font=body {
      each player side=blue job=player { name }
      each player side=red job=coach { text "{short_name}" }
    }
    scene gameplay
    `
  roster = """
    team,job,name,short_name
    Tigers,coach,Echo,E
    Tigers,player,Ash,

    Waves,player,Echo,
    Waves,coach,Lumi,L
    """
  with_tool(() => {
    expect run_on(layout, roster, as_league) == listed(0, [
      "league: 2 teams, 2 matches",
      "gameplay: no problems",
      `not checked: "Echo", roster line 2`,
      `not checked: "Lumi", roster line 6`,
    ])

    // A value that nobody in the league has is refused.
    expect run_on(layout.replace("job=player", "job=Player"), roster, as_league)
      == refused("layout:2: no player has job=Player. If that's expected, add the word optional")
  })
}
