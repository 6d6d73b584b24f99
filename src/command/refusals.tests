// Wrong input, which ends the run with exit code 2.
import server/scenarios { CommandResult, read_file, run_command, write_file }
import ./leagues { blue_lineup, two_teams }
import ../layout_writer { Switches }
import ../main {
  as_league, by_role, inputs, listed, one_player, refused, run_on, sample_layout, saved_drawing,
  with_tool,
}
import ../sketches { Row, Sketch }

test "a mistake is reported with its file and line" with scenarios {
  with_tool(() => {
    expect run_command(inputs.replace("layout", "x")) == refused("x: no such file or folder")

    write_file("widths", `font body height=10 { range " " "~" 5 }`)
    expect run_command(inputs)
      == refused(`layout:4: the font body has no width for "이" (U+C774), in "이상혁"`)

    write_file("clear", "area map")
    expect run_command(inputs) == refused("clear:1: area needs x=")

    write_file("widths", "\nfont body")
    expect run_command(inputs) == refused("widths:2: font needs height=")

    write_file("roster", "name,short_name\n,A")
    expect run_command(inputs) == refused("roster:2: this player has no name")
  })
}

test "wrong input in a later scene prints no list, and leaves the earlier drawing" with scenarios {
  with_tool(() => {
    write_file("out.svg", "earlier")
    write_file("layout", sample_layout.replace("일시 정지", "Pausé"))
    expect run_command(inputs)
      == refused(`layout:3: the font body has no width for "é" (U+00E9), in "Pausé"`)
    expect read_file("out.svg") == "earlier"
  })
}

test "a second file of the same kind doesn't silently replace the first" with scenarios {
  option = each("--clear", "--roster", "--widths", "--drawing")
  with_tool(() => {
    write_file("empty", "")
    expect run_command("{inputs} {option} empty")
      == refused("{option} was given twice (see --help)")
  })
}

test "the drawing never replaces an input" with scenarios {
  input = each("layout", "roster", "widths", "clear")
  with_tool(() => {
    before = read_file(input)
    expect run_command(inputs.replace("out.svg", "./{input}"))
      == refused("the drawing would replace {input}")
    expect read_file(input) == before
  })
}

fn hash_after(word: Str, place: Str) -> CommandResult {
  refused(
    "{place}: a # can't directly follow \"{word}\". Put the value in quotes, or a space before the comment"
  )
}

test "a # inside a word is refused, in the layout, the widths and the areas" with scenarios {
  layout = `
    screen width=1920 height=1080 font=body {
      panel id=seed#1 width=10 { each player { name } }
    }
    scene gameplay
    `
  with_tool(() => {
    expect run_on(layout, one_player) == hash_after("seed", "layout:2")
    expect run_on(sample_layout, one_player, widths: "font body height=9 \{\n\nchars C# 5\n}")
      == hash_after("C", "widths:3")
    expect run_on(sample_layout, one_player, clear: "area map x=0 y=0 width=9 height=9# the map")
      == hash_after("9", "clear:1")
  })
}

test "a wrong setting for digits is refused, and so is a font that lacks one" with scenarios {
  layout = `
    screen width=1920 height=1080 font=body digits=widest {
      text "10"
    }
    scene gameplay
    `
  with_tool(() => {
    expect run_on(layout.replace("widest", "wide"), one_player)
      == refused(`layout:1: digits takes exact or widest, not "wide"`)
    expect run_on(layout, one_player, widths: `font body height=20 { chars "01234568" 10 }`)
      == refused(`layout:2: the font body has no width for "7" (U+0037), in "10"`)
  })
}

fn cannot_show(line: Int, id: Str) -> CommandResult {
  refused(
    "layout:{line}: this scene can't show {id}, which is only in a block that's never used or inside something hidden"
  )
}

test "a scene can't show what's inside something hidden, even if it isn't checked" with scenarios {
  layout = `
    screen width=1920 height=1080 font=body {
      panel id=sponsor hidden anchor=top { box id=badge hidden width=3000 height=40 }
    }
    scene gameplay
    scene replay show=badge
    `
  options = each("", " --scene gameplay")
  with_tool(() => {
    expect run_on(layout, one_player, options) == cannot_show(5, "badge")
  })
}

test "a scene can't show what's in a block that the screen never uses" with scenarios {
  layout = `
    block promo { box id=badge hidden width=3000 height=40 }
    block corner { use promo }
    screen width=1920 height=1080 font=body { text "12 : 9" }
    scene replay show=badge
    `
  with_tool(() => {
    expect run_on(layout, one_player) == cannot_show(4, "badge")
    expect run_on(layout.replace("show=", "hide="), one_player)
      == listed(0, ["replay: no problems"])
  })
}

test "a scene of any layout is refused, or has each id that it shows unless a repeat found nobody" (
  body: List<Sketch>,
  unused: List<Sketch>,
  scenes: [Switches; 2],
  is_second_asked: Bool,
  rows: [Row; 2],
) with scenarios {
  asked = if is_second_asked { 1 } else { 0 }
  missing = [0, 1].flat_map(
    at => sketches.missing_ids(scenes[at], body).map(id => cannot_show(at + 1, "i{id}"))
  )
  possible = scenes.map(scene => sketches.without_missing_ids(scene, body))
  with_tool(() => {
    (roster, options) = (sketches.roster_source(rows, "\n"), " --scene s{asked}")
    if missing.first() is some(refusal) {
      expect run_on(sketches.layout_source(body, scenes, unused), roster, options) == refusal
      expect read_file("out.svg") is none
    }

    _ = run_on(sketches.layout_source(body, possible, unused), roster, options)
    drawing = saved_drawing()
    for id in possible[asked].ids(:show) {
      expect drawing.contains("i{id}: ")
        == body.any(sketch => sketch.has_id(id, possible[asked], copy rows[..]))
    }
  })
}

test "wrong input anywhere in a league writes neither the list nor the drawing" with scenarios {
  with_tool(() => {
    expect run_on(
      blue_lineup,
      "side,team,name,short_name\nblue,Tigers,Ash,\nred,Waves,Echo,",
      as_league,
    )
      == refused(
        "roster:1: --league fills in the sides, so the roster can't have a column named side"
      )
    expect run_on(blue_lineup, "{two_teams}Owls,top,Lumi,\nOwls,top,Zoë,", by_role)
      == refused(`layout:2: the font body has no width for "ë" (U+00EB), in "Zoë"`)
    expect run_on(blue_lineup, two_teams, " --league home,away")
      == refused("layout:2: no player has side=blue. If that's expected, add the word optional")
    expect run_on(blue_lineup, two_teams, "{as_league} --scene intro")
      == refused(`the layout has no scene named "intro"`)

    rows = ["A", "B"].flat_map(team => {
      List.filled_by(35, n => "{team},r{n},{team}{n}x,\n{team},r{n},{team}{n}y,\n")
    })

    expect run_on(blue_lineup, "team,role,name,short_name\n{rows.join("")}", by_role)
      == refused("roster:1: this league has more than 1,000,000 matches")
    expect read_file("out.svg") is none
  })
}

test "a league's options are refused if they're wrong, alone or repeated" with scenarios {
  (options, message) = each(
    ("--league blue,blue", "--league needs two different sides, such as blue,red"),
    ("--league=", "--league needs two different sides, such as blue,red"),
    ("--one-per role", "--one-per needs --league (see --help)"),
    ("--league blue,red --league blue,red", "--league was given twice (see --help)"),
    ("--league blue,red --one-per role --one-per role", "--one-per was given twice (see --help)"),
  )
  with_tool(() => {
    expect run_on(blue_lineup, two_teams, " {options}") == refused(message)
  })
}
