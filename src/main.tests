// These tests run the real main on a simulated machine.
import server/scenarios { CommandResult, read_file, run_command, start_command, write_file }
import ./samples
import ./svg_reader

pub const sample_layout = `
  screen width=200 height=100 font=body {
    panel id=score anchor=top padding=2 { text "1 : 0" }
    panel id=banner hidden anchor=bottom width=30 { text "일시 정지" }
    panel id=lineup anchor=left width=30 { each player { name } }
  }
  scene game
  scene pause show=banner
  `

const sample_areas = `
  area map x=150 y=60 width=50 height=40
  area caster x=0 y=0 width=90 height=20 scenes=pause
  `

pub const one_player = "name,short_name\nNightingale,Night"

const even_widths = `font body height=20 { range " " "~" 10; range 가 힣 20 }`

pub const uneven_digits =
  `font body height=20 { range " " "~" 10; chars "1" 6; chars "4" 12; range 가 힣 20 }`

pub const inputs = "layout --roster roster --widths widths --clear clear --drawing out.svg"
pub const as_league = " --league blue,red"
pub const by_role = " --league blue,red --one-per role"

// Starts a machine that has the sample files.
pub fn with_tool(scene: fn()) {
  scenarios.run(
    main,
    autostart: false,
    files: [
      ("layout", sample_layout),
      ("roster", samples.players),
      ("widths", samples.widths),
      ("clear", sample_areas),
    ],
    scene,
  )
}

// Replaces those files, and runs the tool on them.
pub fn run_on(
  layout: Str,
  roster: Str,
  options: Str = "",
  clear: Str = "",
  widths: Str = even_widths,
) -> CommandResult {
  write_file("layout", layout)
  write_file("roster", roster)
  write_file("widths", widths)
  write_file("clear", clear)
  run_command("{inputs}{options}")
}

pub fn listed(exit_code: u8, lines: [Str]) -> CommandResult {
  CommandResult { exit_code, stdout: "{lines.join("\n")}\n" }
}

pub fn refused(message: Str) -> CommandResult {
  CommandResult { exit_code: 2, stderr: "overlay-check: {message}\n" }
}

pub fn saved_drawing() -> Text { read_file("out.svg") else panic("no drawing was saved") }

test "each scene's problems are listed" with scenarios {
  with_tool(() => {
    stdout = """
      game: no problems
        short name, line 4: "Alex" for "Alexander"
      pause: 2 problems
        1. overflow, line 3: banner needs 41 px of width but has 30, which clips "일시 정지"
        2. obstruction, line 2: score covers 5x14 px of caster, at 85,0
        short name, line 4: "Alex" for "Alexander"

      """
    expect run_command(inputs) == CommandResult { exit_code: 1, stdout }
  })
}

test "a scene can be chosen" with scenarios {
  with_tool(() => {
    stdout = "game: no problems\n  short name, line 4: \"Alex\" for \"Alexander\"\n"
    expect run_command("{inputs} --scene game") == CommandResult { stdout }
    expect run_command("{inputs} --scene gmae") == refused(`the layout has no scene named "gmae"`)
  })
}

test "a Korean scene can be chosen, however its name is saved" with scenarios {
  spellings = ["한", "\u{1112}\u{1161}\u{11ab}"]
  (written, asked) = (each(spellings), each(spellings))
  with_tool(() => {
    write_file("layout", "screen width=9 height=9; scene {written}; scene other")
    write_file("clear", "")
    expect run_command("{inputs} --scene {asked}") == CommandResult { stdout: "한: no problems\n" }
  })
}

test "one scene with a problem sets the exit code, if it's among those checked" with scenarios {
  names = ["a", "b", "c"]
  covered = each(names)
  chosen = names.filter(_ => each(false, true))
  checked = if chosen.is_empty() { copy names[..] } else { copy chosen }
  with_tool(() => {
    write_file(
      "layout",
      "screen width=9 height=9 \{ box width=2 height=2 }; scene a; scene b; scene c",
    )
    write_file("clear", "area map x=1 y=1 width=5 height=5 scenes={covered}")

    // The list follows the layout's order, and has each scene once.
    options = (chosen.reversed() + chosen).map(name => " --scene {name}").join("")
    problem = "1 problem\n  1. obstruction, line 1: box covers 1x1 px of map, at 1,1"
    stdout = checked
      .map(name => "{name}: {if name == covered { problem } else { "no problems" }}\n")
      .join("")
    exit_code: u8 = if checked.has(covered) { 1 } else { 0 }
    expect run_command("{inputs}{options}") == CommandResult { exit_code, stdout }
  })
}

test "a name can't add a line to the list" with scenarios {
  with_tool(() => {
    write_file("widths", "font body height=10 \{ range U+0000 U+007E 5 }")
    write_file("roster", "name,short_name\n\"A\npause: no problems\",A")
    stdout = "game: no problems\n  short name, line 4: \"A\" for \"A\u{fffd}pause: no problems\"\n"
    expect run_command("{inputs} --scene game") == CommandResult { stdout }
  })
}

test "a comment doesn't swallow the areas after it, if lines end in CR alone" with scenarios {
  with_tool(() => {
    write_file("layout", "screen width=9 height=9 \{ box width=2 height=2 }; scene game")
    write_file("clear", "# Keep these clear.\rarea map x=1 y=1 width=5 height=5\r")
    stdout = "game: 1 problem\n  1. obstruction, line 1: box covers 1x1 px of map, at 1,1\n"
    expect run_command(inputs) == CommandResult { exit_code: 1, stdout }
  })
}

test "any other # is part of a quoted text or of the roster, or starts a comment" with scenarios {
  layout = `
    # the final
    screen width=1920 height=1080 font=body {# all of it
      panel id="seed#1" width=10 { each player { name } }# narrow
      text "#1"# the seed
      box width=5 height=5 #a#logo
      box width=5 height=5;# another
    }
    scene gameplay
    `
  with_tool(() => {
    expect run_on(layout, "name,short_name\nAsh#KR1,", widths: uneven_digits) == listed(1, [
      "gameplay: 1 problem",
      `  1. overflow, line 3: seed#1 needs 66 px of width but has 10, which clips "Ash#KR1"`,
    ])
  })
}

test "the drawing has each scene that was checked" with scenarios {
  with_tool(() => {
    _ = run_command(inputs)
    both = saved_drawing()
    expect both.contains("game: no problems") and both.contains("pause: 2 problems")

    _ = run_command("{inputs} --scene game")
    expect read_file("out.svg")?.contains("pause") == false
  })
}

test "a drawing that can't be written is a failure" with scenarios {
  with_tool(() => {
    stderr = "overlay-check: no/out.svg: no such file or folder\n"
    expect run_command(inputs.replace("out.svg", "no/out.svg"))
      == CommandResult { exit_code: 3, stderr }
  })
}

test "a reader that goes away ends the tool with 141" with scenarios {
  with_tool(() => {
    process = start_command(inputs)
    process.close_output()
    expect process.wait_for_exit(1m) == 141
  })
}

const example_layout: [u8] = embed "../example/final.layout"
const example_roster: [u8] = embed "../example/roster.csv"
const example_league: [u8] = embed "../example/league.csv"
const example_widths: [u8] = embed "../example/fonts.widths"
const example_areas: [u8] = embed "../example/game.areas"

fn with_example(roster: [u8], scene: fn()) {
  files = [
    ("layout", example_layout),
    ("roster", roster),
    ("widths", example_widths),
    ("clear", example_areas),
  ]
  scenarios.run(main, autostart: false, files: files, scene)
}

test "the example's two faults are found" with scenarios {
  with_example(example_roster, () => {
    stdout = """
      gameplay: 1 problem
        1. overflow, line 35: red_lineup needs 251 px of width but has 220, which clips "WanderingWombat"
        short name, line 8: "Marauder" for "MidnightMarauder"
        short name, line 8: "박지훈" for "철벽수문장박지훈"
      draft: no problems
      replay: 1 problem
        1. obstruction, line 50: sponsor covers 40x88 px of minimap, at 1620,968

      """
    expect run_command(inputs) == CommandResult { exit_code: 1, stdout }
  })
}

test "the tip over a name in the example gives its size and position" with scenarios {
  with_example(example_roster, () => {
    _ = run_command("{inputs} --scene gameplay")
    drawing = saved_drawing()
    tip = `red_lineup > WanderingWombat > card > name: 183x28 at 1746,517, "WanderingWombat"`
    expect svg_reader.unescaped(drawing).contains("<title>{tip}</title>")
    expect not drawing.contains("<title>WanderingWombat</title>")
  })
}

test "the example's league overflows the scoreboard where two long names meet" with scenarios {
  with_example(example_league, () => {
    stdout = """
      league: 4 teams, 26 matches
      gameplay: 4 problems
        1. overflow, line 35: red_lineup needs 251 px of width but has 220, which clips "WanderingWombat"
           in 4 matches, worst in 서울 타이거즈 vs Busan Waves (with WanderingWombat)
        2. overflow, line 31: blue_lineup needs 251 px of width but has 220, which clips "WanderingWombat"
           in 4 matches, worst in Busan Waves (with WanderingWombat) vs 서울 타이거즈
        3. overflow, line 23: scoreboard needs 971 px of width but has 960, which clips "Incheon Midnight Wolves"
           in 1 match, worst in Gwangju Thunderhawks vs Incheon Midnight Wolves
        4. overflow, line 23: scoreboard needs 971 px of width but has 960, which clips "Gwangju Thunderhawks"
           in 1 match, worst in Incheon Midnight Wolves vs Gwangju Thunderhawks
        short name, line 8: "Marauder" for "MidnightMarauder"
        short name, line 8: "박지훈" for "철벽수문장박지훈"
      draft: no problems
      replay: 3 problems
        1. obstruction, line 50: sponsor covers 40x88 px of minimap, at 1620,968
           in 26 matches, worst in 서울 타이거즈 vs Busan Waves
        2. overflow, line 23: scoreboard needs 971 px of width but has 960, which clips "Incheon Midnight Wolves"
           in 1 match, worst in Gwangju Thunderhawks vs Incheon Midnight Wolves
        3. overflow, line 23: scoreboard needs 971 px of width but has 960, which clips "Gwangju Thunderhawks"
           in 1 match, worst in Incheon Midnight Wolves vs Gwangju Thunderhawks

      """
    expect run_command("{inputs}{by_role}") == CommandResult { exit_code: 1, stdout }
  })
}

test "widths for compatibility hanja and the Kelvin sign leave Hangul and K alone" with scenarios {
  layout = `
    screen width=1920 height=1080 font=body {
      each player { name width=50 }
    }
    scene gameplay
    `
  widths = """
    font body height=20 \{
      range \u{1100}\u{1161} \u{1112}\u{1175}\u{11c2} 20
      chars K 14
      chars "\u{212a}\u{1100}\u{1175}\u{11b7}" 21
      range \u{f900} \u{faff} 16
      range "\u{f900}" "\u{fa0b}" 16
    }
    """
  with_tool(() => {
    expect run_on(layout, "name,short_name\n김하늘,\nKKK\u{212a},", widths: widths) == listed(1, [
      "gameplay: 2 problems",
      `  1. overflow, line 2: 김하늘 > name needs 61 px of width but has 50, which clips "김하늘"`,
      `  2. overflow, line 2: KKKK > name needs 56 px of width but has 50, which clips "KKKK"`,
    ])
  })
}
