// These tests run the real main on a simulated machine.
import server/scenarios { CommandResult, read_file, run_command, start_command, write_file }
import ./samples
import ./sketches { Row, Sketch }
import ./svg_reader

pub const sample_layout = `
  screen width=200 height=100 font=body {
    panel id=score anchor=top padding=2 { text "1 : 0" }
    panel id=banner hidden anchor=bottom width=30 { text "일시 정지" }
    panel id=lineup anchor=left width=30 { each player { name } }
  }
  scene game
  scene pause show=banner
  `

const sample_areas = `
  area map x=150 y=60 width=50 height=40
  area caster x=0 y=0 width=90 height=20 scenes=pause
  `

pub const one_player = "name,short_name\nNightingale,Night"

const even_widths = `font body height=20 { range " " "~" 10; range 가 힣 20 }`

pub const uneven_digits =
  `font body height=20 { range " " "~" 10; chars "1" 6; chars "4" 12; range 가 힣 20 }`

pub const inputs = "layout --roster roster --widths widths --clear clear --drawing out.svg"
pub const as_league = " --league blue,red"
pub const by_role = " --league blue,red --one-per role"

// Starts a machine that has the sample files.
pub fn with_tool(scene: fn()) {
  scenarios.run(
    main,
    autostart: false,
    files: [
      ("layout", sample_layout),
      ("roster", samples.players),
      ("widths", samples.widths),
      ("clear", sample_areas),
    ],
    scene,
  )
}

// Replaces those files, and runs the tool on them.
pub fn run_on(
  layout: Str,
  roster: Str,
  options: Str = "",
  clear: Str = "",
  widths: Str = even_widths,
) -> CommandResult {
  write_file("layout", layout)
  write_file("roster", roster)
  write_file("widths", widths)
  write_file("clear", clear)
  run_command("{inputs}{options}")
}

pub fn listed(exit_code: u8, lines: [Str]) -> CommandResult {
  CommandResult { exit_code, stdout: "{lines.join("\n")}\n" }
}

pub fn refused(message: Str) -> CommandResult {
  CommandResult { exit_code: 2, stderr: "overlay-check: {message}\n" }
}

pub fn saved_drawing() -> Text { read_file("out.svg") else panic("no drawing was saved") }

test "each scene's problems are listed" with scenarios {
  with_tool(() => {
    stdout = """
      game: no problems
        short name, line 4: "Alex" for "Alexander"
      pause: 2 problems
        1. overflow, line 3: banner needs 41 px of width but has 30, which clips "일시 정지"
        2. obstruction, line 2: score covers 5x14 px of caster, at 85,0
        short name, line 4: "Alex" for "Alexander"

      """
    expect run_command(inputs) == CommandResult { exit_code: 1, stdout }
  })
}

test "a scene can be chosen" with scenarios {
  with_tool(() => {
    stdout = "game: no problems\n  short name, line 4: \"Alex\" for \"Alexander\"\n"
    expect run_command("{inputs} --scene game") == CommandResult { stdout }
    expect run_command("{inputs} --scene gmae") == refused(`the layout has no scene named "gmae"`)
  })
}

test "a Korean scene can be chosen, however its name is saved" with scenarios {
  spellings = ["한", "\u{1112}\u{1161}\u{11ab}"]
  (written, asked) = (each(spellings), each(spellings))
  with_tool(() => {
    write_file("layout", "screen width=9 height=9; scene {written}; scene other")
    write_file("clear", "")
    expect run_command("{inputs} --scene {asked}") == CommandResult { stdout: "한: no problems\n" }
  })
}

test "one scene with a problem sets the exit code, if it's among those checked" with scenarios {
  names = ["a", "b", "c"]
  covered = each(names)
  chosen = names.filter(_ => each(false, true))
  checked = if chosen.is_empty() { copy names[..] } else { copy chosen }
  with_tool(() => {
    write_file(
      "layout",
      "screen width=9 height=9 \{ box width=2 height=2 }; scene a; scene b; scene c",
    )
    write_file("clear", "area map x=1 y=1 width=5 height=5 scenes={covered}")

    // The list follows the layout's order, and has each scene once.
    options = (chosen.reversed() + chosen).map(name => " --scene {name}").join("")
    problem = "1 problem\n  1. obstruction, line 1: box covers 1x1 px of map, at 1,1"
    stdout = checked
      .map(name => "{name}: {if name == covered { problem } else { "no problems" }}\n")
      .join("")
    exit_code: u8 = if checked.has(covered) { 1 } else { 0 }
    expect run_command("{inputs}{options}") == CommandResult { exit_code, stdout }
  })
}

test "a name can't add a line to the list" with scenarios {
  with_tool(() => {
    write_file("widths", "font body height=10 \{ range U+0000 U+007E 5 }")
    write_file("roster", "name,short_name\n\"A\npause: no problems\",A")
    stdout = "game: no problems\n  short name, line 4: \"A\" for \"A\u{fffd}pause: no problems\"\n"
    expect run_command("{inputs} --scene game") == CommandResult { stdout }
  })
}

test "a comment doesn't swallow the areas after it, if lines end in CR alone" with scenarios {
  with_tool(() => {
    write_file("layout", "screen width=9 height=9 \{ box width=2 height=2 }; scene game")
    write_file("clear", "# Keep these clear.\rarea map x=1 y=1 width=5 height=5\r")
    stdout = "game: 1 problem\n  1. obstruction, line 1: box covers 1x1 px of map, at 1,1\n"
    expect run_command(inputs) == CommandResult { exit_code: 1, stdout }
  })
}

test "any other # is part of a quoted text or of the roster, or starts a comment" with scenarios {
  layout = `
    # the final
    screen width=1920 height=1080 font=body {# all of it
      panel id="seed#1" width=10 { each player { name } }# narrow
      text "#1"# the seed
      box width=5 height=5 #a#logo
      box width=5 height=5;# another
    }
    scene gameplay
    `
  with_tool(() => {
    expect run_on(layout, "name,short_name\nAsh#KR1,", widths: uneven_digits) == listed(1, [
      "gameplay: 1 problem",
      `  1. overflow, line 3: seed#1 needs 66 px of width but has 10, which clips "Ash#KR1"`,
    ])
  })
}

test "the drawing has each scene that was checked" with scenarios {
  with_tool(() => {
    _ = run_command(inputs)
    both = saved_drawing()
    expect both.contains("game: no problems") and both.contains("pause: 2 problems")

    _ = run_command("{inputs} --scene game")
    expect read_file("out.svg")?.contains("pause") == false
  })
}

test "a drawing that can't be written is a failure" with scenarios {
  with_tool(() => {
    stderr = "overlay-check: no/out.svg: no such file or folder\n"
    expect run_command(inputs.replace("out.svg", "no/out.svg"))
      == CommandResult { exit_code: 3, stderr }
  })
}

test "a reader that goes away ends the tool with 141" with scenarios {
  with_tool(() => {
    process = start_command(inputs)
    process.close_output()
    expect process.wait_for_exit(1m) == 141
  })
}

const example_layout: [u8] = embed "../example/final.layout"
const example_roster: [u8] = embed "../example/roster.csv"
const example_league: [u8] = embed "../example/league.csv"
const example_widths: [u8] = embed "../example/fonts.widths"
const example_areas: [u8] = embed "../example/game.areas"

fn with_example(roster: [u8], scene: fn()) {
  files = [
    ("layout", example_layout),
    ("roster", roster),
    ("widths", example_widths),
    ("clear", example_areas),
  ]
  scenarios.run(main, autostart: false, files: files, scene)
}

test "the example's two faults are found" with scenarios {
  with_example(example_roster, () => {
    stdout = """
      gameplay: 1 problem
        1. overflow, line 35: red_lineup needs 251 px of width but has 220, which clips "WanderingWombat"
        short name, line 8: "Marauder" for "MidnightMarauder"
        short name, line 8: "박지훈" for "철벽수문장박지훈"
      draft: no problems
      replay: 1 problem
        1. obstruction, line 50: sponsor covers 40x88 px of minimap, at 1620,968

      """
    expect run_command(inputs) == CommandResult { exit_code: 1, stdout }
  })
}

test "the tip over a name in the example gives its size and position" with scenarios {
  with_example(example_roster, () => {
    _ = run_command("{inputs} --scene gameplay")
    drawing = saved_drawing()
    tip = `red_lineup > WanderingWombat > card > name: 183x28 at 1746,517, "WanderingWombat"`
    expect svg_reader.unescaped(drawing).contains("<title>{tip}</title>")
    expect not drawing.contains("<title>WanderingWombat</title>")
  })
}

test "the example's league overflows the scoreboard where two long names meet" with scenarios {
  with_example(example_league, () => {
    stdout = """
      league: 4 teams, 26 matches
      gameplay: 4 problems
        1. overflow, line 35: red_lineup needs 251 px of width but has 220, which clips "WanderingWombat"
           in 4 matches, worst in 서울 타이거즈 vs Busan Waves (with WanderingWombat)
        2. overflow, line 31: blue_lineup needs 251 px of width but has 220, which clips "WanderingWombat"
           in 4 matches, worst in Busan Waves (with WanderingWombat) vs 서울 타이거즈
        3. overflow, line 23: scoreboard needs 971 px of width but has 960, which clips "Incheon Midnight Wolves"
           in 1 match, worst in Gwangju Thunderhawks vs Incheon Midnight Wolves
        4. overflow, line 23: scoreboard needs 971 px of width but has 960, which clips "Gwangju Thunderhawks"
           in 1 match, worst in Incheon Midnight Wolves vs Gwangju Thunderhawks
        short name, line 8: "Marauder" for "MidnightMarauder"
        short name, line 8: "박지훈" for "철벽수문장박지훈"
      draft: no problems
      replay: 3 problems
        1. obstruction, line 50: sponsor covers 40x88 px of minimap, at 1620,968
           in 26 matches, worst in 서울 타이거즈 vs Busan Waves
        2. overflow, line 23: scoreboard needs 971 px of width but has 960, which clips "Incheon Midnight Wolves"
           in 1 match, worst in Gwangju Thunderhawks vs Incheon Midnight Wolves
        3. overflow, line 23: scoreboard needs 971 px of width but has 960, which clips "Gwangju Thunderhawks"
           in 1 match, worst in Incheon Midnight Wolves vs Gwangju Thunderhawks

      """
    expect run_command("{inputs}{by_role}") == CommandResult { exit_code: 1, stdout }
  })
}

const versus_roster = """
  side,name,short_name
  blue,WanderingWombat,
  blue,김하늘,하늘
  blue,Nightingale,Night
  red,GraniteGolem,
  red,바람의나그네,바람
  red,Pixel요정,Pixel
  """

// Two lineups side by side in a panel. With short names, they're 150 and 120 px wide.
data Versus {
  panel: Text,
  screen_width: Int = 1920,
  card: Text = "name",
  logo: Text = "box width=100 height=60",
  roster: Text = versus_roster,
}

fn Versus.expect_list(self, exit_code: u8, lines: [Str]) {
  layout = """
    screen width={@screen_width} height=1080 font=body \{
      panel id=versus {@panel} \{
        row gap=40 \{
          column \{ each player side=blue \{ {@card} } }
          column \{ each player side=red \{ {@card} } }
          {@logo}
        }
      }
    }
    scene intro
    """
  expect run_on(layout, @roster) == listed(exit_code, lines)

  // The drawing shows the same names as the list.
  drawing = saved_drawing()
  for player in @roster.lines()[1..] {
    [_, full, short] = player.split(',').list() else panic("the roster has three columns")
    is_short = lines.any(line => line.ends_with("for \"{full}\""))
    expect drawing.contains(">{full}</text>") == not is_short
    if is_short { expect drawing.contains(">{short}</text>") }
  }
}

test "names that fit stay whole when their row overflows" with scenarios {
  with_tool(() => {
    Versus { panel: "anchor=center width=400" }.expect_list(1, [
      "intro: 1 problem",
      "  1. overflow, line 2: versus needs 450 px of width but has 400",
    ])

    card = "row gap=6 \{ box width=24 height=20; name }"
    Versus { panel: "anchor=center width=..420", card }.expect_list(1, [
      "intro: 1 problem",
      "  1. overflow, line 2: versus needs 510 px of width but has 420",
    ])
  })
}

test "a lineup that crosses an edge has only the part inside" with scenarios {
  with_tool(() => {
    Versus { panel: "anchor=center width=260", logo: "" }.expect_list(1, [
      "intro: 1 problem",
      `  1. overflow, line 2: versus needs 310 px of width but has 260, which clips "GraniteGolem"`,
      `  short name, line 5: "바람" for "바람의나그네"`,
      `  short name, line 5: "Pixel" for "Pixel요정"`,
    ])

    Versus { panel: "anchor=right", screen_width: 260, logo: "" }.expect_list(1, [
      "intro: 1 problem",
      "  1. overflow, line 2: versus sticks out of screen by 50 px at the left",
      `  short name, line 4: "Night" for "Nightingale"`,
    ])
  })
}

test "padding cuts a lineup off, and an exact fit counts" with scenarios {
  with_tool(() => {
    Versus { panel: "anchor=center width=300 padding=10" }.expect_list(1, [
      "intro: 1 problem",
      `  1. overflow, line 2: versus needs 470 px of width but has 300, which clips "GraniteGolem"`,
      `  short name, line 5: "바람" for "바람의나그네"`,
    ])

    Versus { panel: "anchor=center width=299 padding=10" }.expect_list(1, [
      "intro: 1 problem",
      `  1. overflow, line 2: versus needs 470 px of width but has 299, which clips "GraniteGolem"`,
      `  short name, line 5: "바람" for "바람의나그네"`,
      `  short name, line 5: "Pixel" for "Pixel요정"`,
    ])
  })
}

test "a full name doesn't widen a row beyond its room, or one that overflows" with scenarios {
  roster = "{versus_roster}\nblue,MidnightMarauder,Marauder"
  with_tool(() => {
    Versus { panel: "anchor=center width=400", roster }.expect_list(1, [
      "intro: 1 problem",
      "  1. overflow, line 2: versus needs 450 px of width but has 400",
      `  short name, line 4: "Marauder" for "MidnightMarauder"`,
    ])

    Versus { panel: "anchor=center width=459", roster }.expect_list(0, [
      "intro: no problems",
      `  short name, line 4: "Marauder" for "MidnightMarauder"`,
    ])
  })
}

test "a player that no repeat picks is listed as not checked" with scenarios {
  layout = `
    screen width=1920 height=1080 font=body {
      column id=blue_lineup anchor=left width=140 { each player side=blue { name } }
      column id=red_lineup anchor=right width=140 { each player side=red { name } }
    }
    scene gameplay
    `
  roster = """
    side,name,short_name
    blue,MidnightMarauder,Marauder
    blue,김하늘,하늘
    red,Echo,
    Red,WanderingWombat,
    """
  with_tool(() => {
    expect run_on(layout, roster) == listed(0, [
      "gameplay: no problems",
      `  short name, line 2: "Marauder" for "MidnightMarauder"`,
      `not checked: "WanderingWombat", roster line 5`,
    ])
  })
}

test "a row is listed unless a scene of this run shows its name" with scenarios {
  layout = `
    screen width=1920 height=1080 font=body {
      column id=blue_lineup hidden anchor=left width=140 { each player side=blue { name } }
      column id=red_lineup hidden anchor=right { each player side=red { text "#{name}" } }
      row anchor=bottom { each player { box width=40 height=40; name id=tag hidden } }
      panel id=sponsor hidden anchor=top { text "Hanbit Telecom" }
      each player side=coach optional { name id=coach hidden }
    }
    scene blue_intro show=blue_lineup
    scene red_intro show=red_lineup
    scene sponsor show=sponsor,coach
    `
  roster = """
    side,name,short_name
    blue,WanderingWombat,
    sub,Andrés,

    red,Echo,
    blue,김하늘,하늘
    red,최서연,서연
    sub,Echo,
    """
  overflow = `  1. overflow, line 2: blue_lineup needs 150 px of width but has 140, which clips "WanderingWombat"`
  with_tool(() => {
    expect run_on(layout, roster) == listed(1, [
      "blue_intro: 1 problem",
      overflow,
      "red_intro: no problems",
      "sponsor: no problems",
      `not checked: "Andrés", roster line 3`,
      `not checked: "Echo", roster line 8`,
    ])

    expect run_on(layout, roster, " --scene blue_intro") == listed(1, [
      "blue_intro: 1 problem",
      overflow,
      `not checked: "Andrés", roster line 3`,
      `not checked: "Echo", roster line 5`,
      `not checked: "최서연", roster line 7`,
      `not checked: "Echo", roster line 8`,
    ])

    expect read_file("out.svg")?.contains("not checked") == false
    expect run_on(layout, roster, " --scene sponsor") == listed(0, ["sponsor: no problems"])
  })
}

test "a name that isn't checked can't add a line to the list" with scenarios {
  layout = "screen width=99 height=99 font=body \{ each player name=A \{ name } }; scene game"
  with_tool(() => {
    expect run_on(layout, "name,short_name\n\"B\npause: no problems\",\nA,") == listed(0, [
      "game: no problems",
      "not checked: \"B\u{fffd}pause: no problems\", roster line 2",
    ])
  })
}

test "each row of any roster is either shown by name or listed, and never both" (
  body: List<Sketch>,
  scenes: [sketches.Scene; 2],
  is_asked: [Bool; 2],
  rows: [Row; 4],
  is_from_windows: Bool,
) with scenarios {
  asked = [0, 1].filter(at => is_asked[at])
  checked = [0, 1].filter(at => asked.is_empty() or is_asked[at])
  left_out = [0, 1, 2, 3].filter(at => {
    not checked.any(scene => body.any(sketch => sketch.shows_name(rows[at], scenes[scene])))
  })

  expected = left_out.filter(_ => left_out.size < rows.size).map(at => {
    "not checked: \"Player{rows[at].name}\", roster line {sketches.line_of(rows, at)}"
  })

  with_tool(() => {
    ran = run_on(
      sketches.layout_source(body, scenes, extra: sketches.ids_for_nobody),
      sketches.roster_source(rows, if is_from_windows { "\r\n" } else { "\n" }),
      asked.map(at => " --scene s{at}").join(""),
    )
    lines = ran.stdout.lines().map(line => Text(line))
    sections = lines.filter(line => line.starts_with("s") or line.starts_with("  "))
    expect lines == sections + expected
    expect ran.exit_code == if sections.any(line => line.starts_with("  1. ")) { 1 } else { 0 }
  })
}

test "a child that crosses an edge has the space within its padding that isn't cut off"
    with scenarios {
  card = each(
    "panel padding=10 \{ box width=200 height=60; each player \{ name } }",
    "panel width=220 padding=10 \{ each player \{ name } }",
  )
  layout = """
    screen width=1920 height=1080 font=body \{
      row id=exact width=120 \{ {card} }
      row id=tight width=119 \{ {card} }
    }
    scene intro
    """
  with_tool(() => {
    expect run_on(layout, one_player) == listed(1, [
      "intro: 2 problems",
      "  1. overflow, line 2: exact needs 220 px of width but has 120",
      "  2. overflow, line 3: tight needs 220 px of width but has 119",
      `  short name, line 3: "Night" for "Nightingale"`,
    ])
  })
}

test "widths for compatibility hanja and the Kelvin sign leave Hangul and K alone" with scenarios {
  layout = `
    screen width=1920 height=1080 font=body {
      each player { name width=50 }
    }
    scene gameplay
    `
  widths = """
    font body height=20 \{
      range \u{1100}\u{1161} \u{1112}\u{1175}\u{11c2} 20
      chars K 14
      chars "\u{212a}\u{1100}\u{1175}\u{11b7}" 21
      range \u{f900} \u{faff} 16
      range "\u{f900}" "\u{fa0b}" 16
    }
    """
  with_tool(() => {
    expect run_on(layout, "name,short_name\n김하늘,\nKKK\u{212a},", widths: widths) == listed(1, [
      "gameplay: 2 problems",
      `  1. overflow, line 2: 김하늘 > name needs 61 px of width but has 50, which clips "김하늘"`,
      `  2. overflow, line 2: KKKK > name needs 56 px of width but has 50, which clips "KKKK"`,
    ])
  })
}
