// Which names give way in a row that's too narrow.
import server/scenarios
import ../main { listed, one_player, run_on, saved_drawing, with_tool }

const versus_roster = """
  side,name,short_name
  blue,WanderingWombat,
  blue,김하늘,하늘
  blue,Nightingale,Night
  red,GraniteGolem,
  red,바람의나그네,바람
  red,Pixel요정,Pixel
  """

// Two lineups side by side in a panel. With short names, they're 150 and 120 px wide.
data Versus {
  panel: Text,
  screen_width: Int = 1920,
  card: Text = "name",
  logo: Text = "box width=100 height=60",
  roster: Text = versus_roster,
}

fn Versus.expect_list(self, exit_code: u8, lines: [Str]) {
  layout = """
    screen width={@screen_width} height=1080 font=body \{
      panel id=versus {@panel} \{
        row gap=40 \{
          column \{ each player side=blue \{ {@card} } }
          column \{ each player side=red \{ {@card} } }
          {@logo}
        }
      }
    }
    scene intro
    """
  expect run_on(layout, @roster) == listed(exit_code, lines)

  // The drawing shows the same names as the list.
  drawing = saved_drawing()
  for player in @roster.lines()[1..] {
    [_, full, short] = player.split(',').list() else panic("the roster has three columns")
    is_short = lines.any(line => line.ends_with("for \"{full}\""))
    expect drawing.contains(">{full}</text>") == not is_short
    if is_short { expect drawing.contains(">{short}</text>") }
  }
}

test "names that fit stay whole when their row overflows" with scenarios {
  with_tool(() => {
    Versus { panel: "anchor=center width=400" }.expect_list(1, [
      "intro: 1 problem",
      "  1. overflow, line 2: versus needs 450 px of width but has 400",
    ])

    card = "row gap=6 \{ box width=24 height=20; name }"
    Versus { panel: "anchor=center width=..420", card }.expect_list(1, [
      "intro: 1 problem",
      "  1. overflow, line 2: versus needs 510 px of width but has 420",
    ])
  })
}

test "a lineup that crosses an edge has only the part inside" with scenarios {
  with_tool(() => {
    Versus { panel: "anchor=center width=260", logo: "" }.expect_list(1, [
      "intro: 1 problem",
      `  1. overflow, line 2: versus needs 310 px of width but has 260, which clips "GraniteGolem"`,
      `  short name, line 5: "바람" for "바람의나그네"`,
      `  short name, line 5: "Pixel" for "Pixel요정"`,
    ])

    Versus { panel: "anchor=right", screen_width: 260, logo: "" }.expect_list(1, [
      "intro: 1 problem",
      "  1. overflow, line 2: versus sticks out of screen by 50 px at the left",
      `  short name, line 4: "Night" for "Nightingale"`,
    ])
  })
}

test "padding cuts a lineup off, and an exact fit counts" with scenarios {
  with_tool(() => {
    Versus { panel: "anchor=center width=300 padding=10" }.expect_list(1, [
      "intro: 1 problem",
      `  1. overflow, line 2: versus needs 470 px of width but has 300, which clips "GraniteGolem"`,
      `  short name, line 5: "바람" for "바람의나그네"`,
    ])

    Versus { panel: "anchor=center width=299 padding=10" }.expect_list(1, [
      "intro: 1 problem",
      `  1. overflow, line 2: versus needs 470 px of width but has 299, which clips "GraniteGolem"`,
      `  short name, line 5: "바람" for "바람의나그네"`,
      `  short name, line 5: "Pixel" for "Pixel요정"`,
    ])
  })
}

test "a full name doesn't widen a row beyond its room, or one that overflows" with scenarios {
  roster = "{versus_roster}\nblue,MidnightMarauder,Marauder"
  with_tool(() => {
    Versus { panel: "anchor=center width=400", roster }.expect_list(1, [
      "intro: 1 problem",
      "  1. overflow, line 2: versus needs 450 px of width but has 400",
      `  short name, line 4: "Marauder" for "MidnightMarauder"`,
    ])

    Versus { panel: "anchor=center width=459", roster }.expect_list(0, [
      "intro: no problems",
      `  short name, line 4: "Marauder" for "MidnightMarauder"`,
    ])
  })
}

test "a child that crosses an edge has the space within its padding that isn't cut off"
    with scenarios {
  card = each(
    "panel padding=10 \{ box width=200 height=60; each player \{ name } }",
    "panel width=220 padding=10 \{ each player \{ name } }",
  )
  layout = """
    screen width=1920 height=1080 font=body \{
      row id=exact width=120 \{ {card} }
      row id=tight width=119 \{ {card} }
    }
    scene intro
    """
  with_tool(() => {
    expect run_on(layout, one_player) == listed(1, [
      "intro: 2 problems",
      "  1. overflow, line 2: exact needs 220 px of width but has 120",
      "  2. overflow, line 3: tight needs 220 px of width but has 119",
      `  short name, line 3: "Night" for "Nightingale"`,
    ])
  })
}

test "in a child that's cut off, an anchored name has the padding too" with scenarios {
  layout = `
    screen width=1920 height=1080 font=body {
      row id=lined width=110 { panel width=220 height=60 padding=10 { each player { name } } }
      row id=exact width=110 { panel width=220 height=60 padding=10 { each player { name anchor=left } } }
      row id=tight width=109 { panel width=220 height=60 padding=10 { each player { name anchor=left } } }
    }
    scene gameplay
    `
  with_tool(() => {
    expect run_on(layout, one_player) == listed(1, [
      "gameplay: 3 problems",
      "  1. overflow, line 2: lined needs 220 px of width but has 110",
      "  2. overflow, line 3: exact needs 220 px of width but has 110",
      "  3. overflow, line 4: tight needs 220 px of width but has 109",
      `  short name, line 2: "Night" for "Nightingale"`,
      `  short name, line 4: "Night" for "Nightingale"`,
    ])
  })
}

test "a row shortens only the names that it has to, and lists five of the texts that it clips"
    with scenarios {
  layout = `
    screen width=1920 height=1080 font=body {
      row id=lineup width=190 { each player { name } }
      row id=ticker width=10 { text a; text b; text c; text d; text e; text f; text g; text h }
    }
    scene gameplay
    `
  roster = """
    name,short_name
    Nightingale,Night
    Wanderlust,Wand
    Ash,Ashley
    """
  with_tool(() => {
    expect run_on(layout, roster) == listed(1, [
      "gameplay: 1 problem",
      `  1. overflow, line 3: ticker needs 80 px of width but has 10, which clips "b", "c", "d", "e", "f" and 2 more`,
      `  short name, line 2: "Wand" for "Wanderlust"`,
    ])
  })
}
