// These tests run the real main on a simulated machine.
import server/scenarios { CommandResult, read_file, run_command, start_command, write_file }
import ./samples
import ./sketches { Row, Sketch }

const sample_layout = `
  screen width=200 height=100 font=body {
    panel id=score anchor=top padding=2 { text "1 : 0" }
    panel id=banner hidden anchor=bottom width=30 { text "일시 정지" }
    panel id=lineup anchor=left width=30 { each player { name } }
  }
  scene game
  scene pause show=banner
  `

const sample_areas = `
  area map x=150 y=60 width=50 height=40
  area caster x=0 y=0 width=90 height=20 scenes=pause
  `

const inputs = "layout --roster roster --widths widths --clear clear --drawing out.svg"

fn with_tool(scene: fn()) {
  scenarios.run(
    main,
    autostart: false,
    files: [
      ("layout", sample_layout),
      ("roster", samples.players),
      ("widths", samples.widths),
      ("clear", sample_areas),
    ],
    scene,
  )
}

fn refused(message: Str) -> CommandResult {
  CommandResult { exit_code: 2, stderr: "overlay-check: {message}\n" }
}

test "each scene's problems are listed" with scenarios {
  with_tool(() => {
    stdout = """
      game: no problems
        short name, line 4: "Alex" for "Alexander"
      pause: 2 problems
        1. overflow, line 3: banner needs 41 px of width but has 30, which clips "일시 정지"
        2. obstruction, line 2: score covers 5x14 px of caster, at 85,0
        short name, line 4: "Alex" for "Alexander"

      """
    expect run_command(inputs) == CommandResult { exit_code: 1, stdout }
  })
}

test "a scene can be chosen" with scenarios {
  with_tool(() => {
    stdout = "game: no problems\n  short name, line 4: \"Alex\" for \"Alexander\"\n"
    expect run_command("{inputs} --scene game") == CommandResult { stdout }
    expect run_command("{inputs} --scene gmae") == refused(`the layout has no scene named "gmae"`)
  })
}

test "a Korean scene can be chosen, however its name is saved" with scenarios {
  spellings = ["한", "\u{1112}\u{1161}\u{11ab}"]
  (written, asked) = (each(spellings), each(spellings))
  with_tool(() => {
    write_file("layout", "screen width=9 height=9; scene {written}; scene other")
    write_file("clear", "")
    expect run_command("{inputs} --scene {asked}") == CommandResult { stdout: "한: no problems\n" }
  })
}

test "one scene with a problem sets the exit code, if it's among those checked" with scenarios {
  names = ["a", "b", "c"]
  covered = each(names)
  chosen = names.filter(_ => each(false, true))
  checked = if chosen.is_empty() { copy names[..] } else { copy chosen }
  with_tool(() => {
    write_file(
      "layout",
      "screen width=9 height=9 \{ box width=2 height=2 }; scene a; scene b; scene c",
    )
    write_file("clear", "area map x=1 y=1 width=5 height=5 scenes={covered}")

    // The list follows the layout's order, and has each scene once.
    options = (chosen.reversed() + chosen).map(name => " --scene {name}").join("")
    problem = "1 problem\n  1. obstruction, line 1: box covers 1x1 px of map, at 1,1"
    stdout = checked
      .map(name => "{name}: {if name == covered { problem } else { "no problems" }}\n")
      .join("")
    exit_code: u8 = if checked.has(covered) { 1 } else { 0 }
    expect run_command("{inputs}{options}") == CommandResult { exit_code, stdout }
  })
}

test "a name can't add a line to the list" with scenarios {
  with_tool(() => {
    write_file("widths", "font body height=10 \{ range U+0000 U+007E 5 }")
    write_file("roster", "name,short_name\n\"A\npause: no problems\",A")
    stdout = "game: no problems\n  short name, line 4: \"A\" for \"A\u{fffd}pause: no problems\"\n"
    expect run_command("{inputs} --scene game") == CommandResult { stdout }
  })
}

test "wrong input in a later scene prints no list, and leaves the earlier drawing" with scenarios {
  with_tool(() => {
    write_file("out.svg", "earlier")
    write_file("layout", sample_layout.replace("일시 정지", "Pausé"))
    expect run_command(inputs)
      == refused(`layout:3: the font body has no width for "é" (U+00E9), in "Pausé"`)
    expect read_file("out.svg") == "earlier"
  })
}

test "a second file of the same kind doesn't silently replace the first" with scenarios {
  option = each("--clear", "--roster", "--widths", "--drawing")
  with_tool(() => {
    write_file("empty", "")
    expect run_command("{inputs} {option} empty")
      == refused("{option} was given twice (see --help)")
  })
}

test "a comment doesn't swallow the areas after it, if lines end in CR alone" with scenarios {
  with_tool(() => {
    write_file("layout", "screen width=9 height=9 \{ box width=2 height=2 }; scene game")
    write_file("clear", "# Keep these clear.\rarea map x=1 y=1 width=5 height=5\r")
    stdout = "game: 1 problem\n  1. obstruction, line 1: box covers 1x1 px of map, at 1,1\n"
    expect run_command(inputs) == CommandResult { exit_code: 1, stdout }
  })
}

test "a mistake is reported with its file and line" with scenarios {
  with_tool(() => {
    expect run_command(inputs.replace("layout", "x")) == refused("x: no such file or folder")

    write_file("widths", `font body height=10 { range " " "~" 5 }`)
    expect run_command(inputs)
      == refused(`layout:4: the font body has no width for "이" (U+C774), in "이상혁"`)

    write_file("clear", "area map")
    expect run_command(inputs) == refused("clear:1: area needs x=")

    write_file("widths", "\nfont body")
    expect run_command(inputs) == refused("widths:2: font needs height=")

    write_file("roster", "name,short_name\n,A")
    expect run_command(inputs) == refused("roster:2: this player has no name")
  })
}

test "the drawing has each scene that was checked" with scenarios {
  with_tool(() => {
    _ = run_command(inputs)
    both = read_file("out.svg") else panic("it was written")
    expect both.contains("game: no problems") and both.contains("pause: 2 problems")

    _ = run_command("{inputs} --scene game")
    expect read_file("out.svg")?.contains("pause") == false
  })
}

test "the drawing never replaces an input" with scenarios {
  input = each("layout", "roster", "widths", "clear")
  with_tool(() => {
    before = read_file(input)
    expect run_command(inputs.replace("out.svg", "./{input}"))
      == refused("the drawing would replace {input}")
    expect read_file(input) == before
  })
}

test "a drawing that can't be written is a failure" with scenarios {
  with_tool(() => {
    stderr = "overlay-check: no/out.svg: no such file or folder\n"
    expect run_command(inputs.replace("out.svg", "no/out.svg"))
      == CommandResult { exit_code: 3, stderr }
  })
}

test "a reader that goes away ends the tool with 141" with scenarios {
  with_tool(() => {
    process = start_command(inputs)
    process.close_output()
    expect process.wait_for_exit(1m) == 141
  })
}

const example_layout: [u8] = embed "../example/final.layout"
const example_roster: [u8] = embed "../example/roster.csv"
const example_widths: [u8] = embed "../example/fonts.widths"
const example_areas: [u8] = embed "../example/game.areas"

test "the example's two faults are found" with scenarios {
  files = [
    ("layout", example_layout),
    ("roster", example_roster),
    ("widths", example_widths),
    ("clear", example_areas),
  ]
  scenarios.run(main, autostart: false, files: files, () => {
    stdout = """
      gameplay: 1 problem
        1. overflow, line 35: red_lineup needs 251 px of width but has 220, which clips "WanderingWombat"
        short name, line 8: "Marauder" for "MidnightMarauder"
        short name, line 8: "박지훈" for "철벽수문장박지훈"
      draft: no problems
      replay: 1 problem
        1. obstruction, line 50: sponsor covers 40x88 px of minimap, at 1620,968

      """
    expect run_command(inputs) == CommandResult { exit_code: 1, stdout }
  })
}

const versus_roster = """
  side,name,short_name
  blue,WanderingWombat,
  blue,김하늘,하늘
  blue,Nightingale,Night
  red,GraniteGolem,
  red,바람의나그네,바람
  red,Pixel요정,Pixel
  """

// Two lineups side by side in a panel. With short names, they're 150 and 120 px wide.
data Versus {
  panel: Text,
  screen_width: Int = 1920,
  card: Text = "name",
  logo: Text = "box width=100 height=60",
  roster: Text = versus_roster,
}

fn Versus.expect_list(self, exit_code: u8, lines: [Str]) {
  layout = """
    screen width={@screen_width} height=1080 font=body \{
      panel id=versus {@panel} \{
        row gap=40 \{
          column \{ each player side=blue \{ {@card} } }
          column \{ each player side=red \{ {@card} } }
          {@logo}
        }
      }
    }
    scene intro
    """
  write_file("layout", layout)
  write_file("roster", @roster)
  write_file("widths", `font body height=20 { range " " "~" 10; range 가 힣 20 }`)
  write_file("clear", "")
  expect run_command(inputs) == CommandResult { exit_code, stdout: "{lines.join("\n  ")}\n" }

  // The drawing shows the same names as the list.
  drawing = read_file("out.svg") else panic("it was written")
  for player in @roster.lines()[1..] {
    [_, full, short] = player.split(',').list() else panic("the roster has three columns")
    is_short = lines.any(line => line.ends_with("for \"{full}\""))
    expect drawing.contains(">{full}</text>") == not is_short
    if is_short { expect drawing.contains(">{short}</text>") }
  }
}

test "names that fit stay whole when their row overflows" with scenarios {
  with_tool(() => {
    Versus { panel: "anchor=center width=400" }.expect_list(1, [
      "intro: 1 problem",
      "1. overflow, line 2: versus needs 450 px of width but has 400",
    ])

    card = "row gap=6 \{ box width=24 height=20; name }"
    Versus { panel: "anchor=center width=..420", card }.expect_list(1, [
      "intro: 1 problem",
      "1. overflow, line 2: versus needs 510 px of width but has 420",
    ])
  })
}

test "a lineup that crosses an edge has only the part inside" with scenarios {
  with_tool(() => {
    Versus { panel: "anchor=center width=260", logo: "" }.expect_list(1, [
      "intro: 1 problem",
      `1. overflow, line 2: versus needs 310 px of width but has 260, which clips "GraniteGolem"`,
      `short name, line 5: "바람" for "바람의나그네"`,
      `short name, line 5: "Pixel" for "Pixel요정"`,
    ])

    Versus { panel: "anchor=right", screen_width: 260, logo: "" }.expect_list(1, [
      "intro: 1 problem",
      "1. overflow, line 2: versus sticks out of screen by 50 px at the left",
      `short name, line 4: "Night" for "Nightingale"`,
    ])
  })
}

test "padding cuts a lineup off, and an exact fit counts" with scenarios {
  with_tool(() => {
    Versus { panel: "anchor=center width=300 padding=10" }.expect_list(1, [
      "intro: 1 problem",
      `1. overflow, line 2: versus needs 470 px of width but has 300, which clips "GraniteGolem"`,
      `short name, line 5: "바람" for "바람의나그네"`,
    ])

    Versus { panel: "anchor=center width=299 padding=10" }.expect_list(1, [
      "intro: 1 problem",
      `1. overflow, line 2: versus needs 470 px of width but has 299, which clips "GraniteGolem"`,
      `short name, line 5: "바람" for "바람의나그네"`,
      `short name, line 5: "Pixel" for "Pixel요정"`,
    ])
  })
}

test "a full name doesn't widen a row beyond its room, or one that overflows" with scenarios {
  roster = "{versus_roster}\nblue,MidnightMarauder,Marauder"
  with_tool(() => {
    Versus { panel: "anchor=center width=400", roster }.expect_list(1, [
      "intro: 1 problem",
      "1. overflow, line 2: versus needs 450 px of width but has 400",
      `short name, line 4: "Marauder" for "MidnightMarauder"`,
    ])

    Versus { panel: "anchor=center width=459", roster }.expect_list(0, [
      "intro: no problems",
      `short name, line 4: "Marauder" for "MidnightMarauder"`,
    ])
  })
}

// Runs the tool with no clear areas. Latin characters are 10 px wide, and Korean ones 20.
fn run_on(layout: Str, roster: Str, options: Str = "") -> CommandResult {
  write_file("layout", layout)
  write_file("roster", roster)
  write_file("widths", `font body height=20 { range " " "~" 10; range 가 힣 20 }`)
  write_file("clear", "")
  run_command("{inputs}{options}")
}

fn listed(exit_code: u8, lines: [Str]) -> CommandResult {
  CommandResult { exit_code, stdout: "{lines.join("\n")}\n" }
}

test "a player that no repeat picks is listed as not checked" with scenarios {
  layout = `
    screen width=1920 height=1080 font=body {
      column id=blue_lineup anchor=left width=140 { each player side=blue { name } }
      column id=red_lineup anchor=right width=140 { each player side=red { name } }
    }
    scene gameplay
    `
  roster = """
    side,name,short_name
    blue,MidnightMarauder,Marauder
    blue,김하늘,하늘
    red,Echo,
    Red,WanderingWombat,
    """
  with_tool(() => {
    expect run_on(layout, roster) == listed(0, [
      "gameplay: no problems",
      `  short name, line 2: "Marauder" for "MidnightMarauder"`,
      `not checked: "WanderingWombat", roster line 5`,
    ])
  })
}

test "a row is listed unless a scene of this run shows its name" with scenarios {
  layout = `
    screen width=1920 height=1080 font=body {
      column id=blue_lineup hidden anchor=left width=140 { each player side=blue { name } }
      column id=red_lineup hidden anchor=right { each player side=red { text "#{name}" } }
      row anchor=bottom { each player { box width=40 height=40; name id=tag hidden } }
      panel id=sponsor hidden anchor=top { text "Hanbit Telecom" }
      each player side=coach optional { name id=coach hidden }
    }
    scene blue_intro show=blue_lineup
    scene red_intro show=red_lineup
    scene sponsor show=sponsor,coach
    `
  roster = """
    side,name,short_name
    blue,WanderingWombat,
    sub,Andrés,

    red,Echo,
    blue,김하늘,하늘
    red,최서연,서연
    sub,Echo,
    """
  overflow = `  1. overflow, line 2: blue_lineup needs 150 px of width but has 140, which clips "WanderingWombat"`
  with_tool(() => {
    expect run_on(layout, roster) == listed(1, [
      "blue_intro: 1 problem",
      overflow,
      "red_intro: no problems",
      "sponsor: no problems",
      `not checked: "Andrés", roster line 3`,
      `not checked: "Echo", roster line 8`,
    ])

    expect run_on(layout, roster, " --scene blue_intro") == listed(1, [
      "blue_intro: 1 problem",
      overflow,
      `not checked: "Andrés", roster line 3`,
      `not checked: "Echo", roster line 5`,
      `not checked: "최서연", roster line 7`,
      `not checked: "Echo", roster line 8`,
    ])

    expect read_file("out.svg")?.contains("not checked") == false
    expect run_on(layout, roster, " --scene sponsor") == listed(0, ["sponsor: no problems"])
  })
}

test "a name that isn't checked can't add a line to the list" with scenarios {
  layout = "screen width=99 height=99 font=body \{ each player name=A \{ name } }; scene game"
  with_tool(() => {
    expect run_on(layout, "name,short_name\n\"B\npause: no problems\",\nA,") == listed(0, [
      "game: no problems",
      "not checked: \"B\u{fffd}pause: no problems\", roster line 2",
    ])
  })
}

test "each row of any roster is either shown by name or listed, and never both" (
  body: List<Sketch>,
  scenes: [sketches.Scene; 2],
  is_asked: [Bool; 2],
  rows: [Row; 4],
  is_from_windows: Bool,
) with scenarios {
  asked = [0, 1].filter(at => is_asked[at])
  checked = [0, 1].filter(at => asked.is_empty() or is_asked[at])
  left_out = [0, 1, 2, 3].filter(at => {
    not checked.any(scene => body.any(sketch => sketch.shows_name(rows[at], scenes[scene])))
  })

  expected = left_out.filter(_ => left_out.size < rows.size).map(at => {
    "not checked: \"Player{rows[at].name}\", roster line {sketches.line_of(rows, at)}"
  })

  with_tool(() => {
    ran = run_on(
      sketches.layout_source(body, scenes, extra: sketches.ids_for_nobody),
      sketches.roster_source(rows, if is_from_windows { "\r\n" } else { "\n" }),
      asked.map(at => " --scene s{at}").join(""),
    )
    lines = ran.stdout.lines().map(line => Text(line))
    sections = lines.filter(line => line.starts_with("s") or line.starts_with("  "))
    expect lines == sections + expected
    expect ran.exit_code == if sections.any(line => line.starts_with("  1. ")) { 1 } else { 0 }
  })
}

fn cannot_show(line: Int, id: Str) -> CommandResult {
  refused(
    "layout:{line}: this scene can't show {id}, which is only in a block that's never used or inside something hidden"
  )
}

const one_player = "name,short_name\nNightingale,Night"

test "a scene can't show what's inside something hidden, even if it isn't checked" with scenarios {
  layout = `
    screen width=1920 height=1080 font=body {
      panel id=sponsor hidden anchor=top { box id=badge hidden width=3000 height=40 }
    }
    scene gameplay
    scene replay show=badge
    `
  options = each("", " --scene gameplay")
  with_tool(() => {
    expect run_on(layout, one_player, options) == cannot_show(5, "badge")
  })
}

test "a scene can't show what's in a block that the screen never uses" with scenarios {
  layout = `
    block promo { box id=badge hidden width=3000 height=40 }
    block corner { use promo }
    screen width=1920 height=1080 font=body { text "12 : 9" }
    scene replay show=badge
    `
  with_tool(() => {
    expect run_on(layout, one_player) == cannot_show(4, "badge")
    expect run_on(layout.replace("show=", "hide="), one_player)
      == listed(0, ["replay: no problems"])
  })
}

test "a scene of any layout is refused, or has each id that it shows unless a repeat found nobody" (
  body: List<Sketch>,
  unused: List<Sketch>,
  scenes: [sketches.Scene; 2],
  is_second_asked: Bool,
  rows: [Row; 2],
) with scenarios {
  asked = if is_second_asked { 1 } else { 0 }
  missing =
    [0, 1].flat_map(at => scenes[at].missing_ids(body).map(id => cannot_show(at + 1, "i{id}")))
  possible = scenes.map(scene => scene.without_missing_ids(body))
  with_tool(() => {
    (roster, options) = (sketches.roster_source(rows, "\n"), " --scene s{asked}")
    if missing.first() is some(refusal) {
      expect run_on(sketches.layout_source(body, scenes, unused), roster, options) == refusal
      expect read_file("out.svg") is none
    }

    _ = run_on(sketches.layout_source(body, possible, unused), roster, options)
    drawing = read_file("out.svg") else panic("it's accepted without the missing ids")
    for id in possible[asked].ids(:show) {
      expect drawing.contains("i{id}: ")
        == body.any(sketch => sketch.has_id(id, possible[asked], copy rows[..]))
    }
  })
}

test "a child that crosses an edge has the space within its padding that isn't cut off"
    with scenarios {
  card = each(
    "panel padding=10 \{ box width=200 height=60; each player \{ name } }",
    "panel width=220 padding=10 \{ each player \{ name } }",
  )
  layout = """
    screen width=1920 height=1080 font=body \{
      row id=exact width=120 \{ {card} }
      row id=tight width=119 \{ {card} }
    }
    scene intro
    """
  with_tool(() => {
    expect run_on(layout, one_player) == listed(1, [
      "intro: 2 problems",
      "  1. overflow, line 2: exact needs 220 px of width but has 120",
      "  2. overflow, line 3: tight needs 220 px of width but has 119",
      `  short name, line 3: "Night" for "Nightingale"`,
    ])
  })
}
