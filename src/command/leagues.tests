// Checking every match of a league, by --league and --one-per.
import server/scenarios { CommandResult }
import ../league_model { Alone, Section }
import ../main { as_league, by_role, listed, run_on, saved_drawing, with_tool }
import ../svg_reader

test "a league lists each problem once, with its worst match" with scenarios {
  layout = `
    screen width=1920 height=1080 font=body {
      panel id=score anchor=top width=300 {
        row { each team side=blue { text "{team}" }; box width=150 height=20; each team side=red { text "{team}" } }
      }
      column id=blue_lineup anchor=left width=140 { each player side=blue { name } }
      column id=red_lineup anchor=right width=150 { each player side=red { name } }
    }
    scene gameplay
    scene pause hide=score,blue_lineup
    `
  roster = """
    team,name,short_name
    Tigers,MidnightMarauder,Marauder
    부산 파도,김하늘,하늘
    Night Owls,WanderingWombat,
    Tigers,Lumi,
    """
  with_tool(() => {
    expect run_on(layout, roster, as_league) == listed(1, [
      "league: 3 teams, 6 matches",
      "gameplay: 4 problems",
      `  1. overflow, line 2: score needs 340 px of width but has 300, which clips "Night Owls"`,
      "     in 2 matches, worst in 부산 파도 vs Night Owls",
      `  2. overflow, line 2: score needs 310 px of width but has 300, which clips "Tigers"`,
      "     in 1 match, worst in Night Owls vs Tigers",
      `  3. overflow, line 5: blue_lineup needs 150 px of width but has 140, which clips "WanderingWombat"`,
      "     in 2 matches, worst in Night Owls vs Tigers",
      `  4. overflow, line 2: score needs 340 px of width but has 300, which clips "부산 파도"`,
      "     in 1 match, worst in Night Owls vs 부산 파도",
      `  short name, line 5: "Marauder" for "MidnightMarauder"`,
      `  short name, line 6: "Marauder" for "MidnightMarauder"`,
      "pause: no problems",
      `  short name, line 6: "Marauder" for "MidnightMarauder"`,
    ])
  })
}

test "a substitute is checked in the starter's place" with scenarios {
  layout = `
    screen width=1920 height=1080 font=body {
      column id=blue_lineup anchor=top-left { each player side=blue { name } }
      column id=red_lineup anchor=top-right width=100 { each player side=red { name } }
    }
    scene gameplay
    `
  roster = """
    team,role,name,short_name
    Tigers,top,Granite,
    Tigers,mid,Nightingale,Night
    Waves,top,Echo,
    Waves,mid,Lumi,
    Tigers,mid,Fern,
    Tigers,top,MossyBoulder,
    """
  clear = `area "kill feed" x=100 y=0 width=300 height=20`
  with_tool(() => {
    expect run_on(layout, roster, by_role, clear) == listed(1, [
      "league: 2 teams, 8 matches",
      "gameplay: 2 problems",
      "  1. obstruction, line 2: blue_lineup > MossyBoulder > name covers 20x20 px of kill feed, at 100,0",
      "     in 2 matches, worst in Tigers (with MossyBoulder) vs Waves",
      `  2. overflow, line 3: red_lineup needs 120 px of width but has 100, which clips "MossyBoulder"`,
      "     in 2 matches, worst in Waves vs Tigers (with MossyBoulder)",
      `  short name, line 3: "Night" for "Nightingale"`,
    ])
  })
}

test "the worst match has the most sticking out, or the most covered" with scenarios {
  layout = `
    screen width=400 height=300 font=body {
      panel id=banner anchor=top-left { row { each player side=blue { name } } }
      panel id=tag anchor=bottom-right width=60 height=40 {
        row id=strip anchor=center { each player side=red { name } }
      }
      row anchor=left { box width=10 height=10; box width=30 height=10 }
    }
    scene gameplay
    `
  roster = """
    team,role,name,short_name
    Tigers,top,Ash,
    Tigers,mid,Elm,
    Tigers,mid,Willow,
    Tigers,top,Birch,
    Waves,top,Echo,
    Waves,mid,Lumi,
    """
  clear = `area clock x=70 y=0 width=200 height=50; area chat x=0 y=100 width=100 height=100`
  with_tool(() => {
    expect run_on(layout, roster, by_role, clear) == listed(1, [
      "league: 2 teams, 8 matches",
      "gameplay: 3 problems",
      "  1. overflow, line 4: tag > strip sticks out of tag by 25 px at the left and 25 px at the right",
      "     in 7 matches, worst in Waves vs Tigers (with Birch, Willow)",
      "  2. obstruction, line 6: box covers 30x10 px of chat, at 10,145",
      "     in 8 matches, worst in Tigers vs Waves",
      "  3. obstruction, line 2: banner covers 40x20 px of clock, at 70,0",
      "     in 7 matches, worst in Tigers (with Birch, Willow) vs Waves",
    ])
  })
}

test "a filter's value needn't be in each match, and a row that none shows is listed"
    with scenarios {
  layout = `
    screen width=1920 height=1080 font=body {
      column anchor=left width=200 { each player side=home job=player { name } }
      column anchor=right width=200 { each player side=away job=coach { name } }
      column id=staff hidden anchor=bottom width=20 { each player job=manager { name } }
    }
    scene intro
    scene credits show=staff
    `
  roster = """
    team,job,name,short_name
    Tigers,player,Granite,
    Waves,player,Echo,

    Owls,player,Lumi,
    Owls,manager,Paperwork,
    Owls,coach,Whistle,
    """
  with_tool(() => {
    expect run_on(layout, roster, " --league home,away --scene intro") == listed(0, [
      "league: 3 teams, 6 matches",
      "intro: no problems",
      `not checked: "Paperwork", roster line 6`,
    ])
  })
}

pub const blue_lineup = `
  screen width=1920 height=1080 font=body {
    column id=lineup anchor=left width=60 { each player side=blue { name } }
  }
  scene gameplay
  `

pub const two_teams = "team,role,name,short_name\nTigers,top,Ash,\nWaves,top,Echo,\n"

test "numbers in names don't make two problems one" with scenarios {
  rows =
    List.filled_by(40, at => at + 1).map(n => "T{n},{if n is 7 | 23 { "Player" } else { "P" }}{n},")
  with_tool(() => {
    expect run_on(blue_lineup, "team,name,short_name\n{rows.join("\n")}", as_league) == listed(1, [
      "league: 40 teams, 1,560 matches",
      "gameplay: 2 problems",
      `  1. overflow, line 2: lineup needs 70 px of width but has 60, which clips "Player7"`,
      "     in 39 matches, worst in T7 vs T1",
      `  2. overflow, line 2: lineup needs 80 px of width but has 60, which clips "Player23"`,
      "     in 39 matches, worst in T23 vs T1",
    ])
  })
}

test "a Korean side and column are found, however they're saved" with scenarios {
  spellings = ["한", "\u{1112}\u{1161}\u{11ab}"]
  (written, asked) = (each(spellings), each(spellings))
  with_tool(() => {
    (layout, roster) = (blue_lineup.replace("blue", written), two_teams.replace("role", written))
    expect run_on(layout, roster, " --league {asked},red --one-per {asked}")
      == listed(0, ["league: 2 teams, 2 matches", "gameplay: no problems"])
  })
}

test "a team's name can't add a line to the list, or markup to the drawing" with scenarios {
  roster = "team,name,short_name\n\"<A>\u{1}\nB\",Granite,\nWaves,Echo,"
  with_tool(() => {
    expect run_on(blue_lineup, roster, as_league).stdout.lines().last()
      == "     in 1 match, worst in <A>\u{fffd}\u{fffd}B vs Waves"
    drawing = saved_drawing()
    expect drawing.contains(">gameplay: &lt;A&gt;") and not drawing.contains("\u{1}")
  })
}

test "any league's list and drawing are what its matches give alone" (sample: league_model.Sample)
    with scenarios {
  with_tool(() => {
    sections = ["game", "pause"].map(scene => {
      matches = sample.matches().map(one => {
        list = run_on(sample.layout(), one.roster, " --scene {scene}", sample.clear()).stdout
        Alone { name: one.name, list, drawing: saved_drawing() }
      })

      Section { scene, matches }
    })

    options = if sample.has_one_per_role { by_role } else { as_league }
    stdout = sample.list(sections)
    exit_code: u8 = if stdout.contains("\n  1. ") { 1 } else { 0 }
    expect run_on(sample.layout(), sample.roster(), options, sample.clear())
      == CommandResult { exit_code, stdout }
    expect svg_reader.pictures_in(saved_drawing())
      == sections.flat_map(section => section.pictures())
  })
}

test "a slip in a team's name makes another team" with scenarios {
  layout = `
    screen width=1920 height=1080 font=body {
      each team { text "{team}" width=60 }
    }
    scene gameplay
    `
  roster = """
    team,name,short_name
    Waves,Echo,
    waves,Lumi,
    Tigers,Ash,
    """
  with_tool(() => {
    expect run_on(layout, roster, as_league)
      == listed(0, ["league: 3 teams, 6 matches", "gameplay: no problems"])
  })
}
