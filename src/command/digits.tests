// Scores and clocks that are checked at their widest digits.
import server/scenarios { CommandResult, read_file }
import ../main { as_league, listed, one_player, run_on, saved_drawing, uneven_digits, with_tool }

test "a score is checked at its widest digits, and shown as it was written" with scenarios {
  layout = `
    screen width=1920 height=1080 font=body {
      text "11 : 11" id=typed width=60
      text "11 : 11" id=score width=60 digits=widest
      text "11 : 11" id=roomy width=78 digits=widest
    }
    scene gameplay
    `
  with_tool(() => {
    expect run_on(layout, one_player, widths: uneven_digits) == listed(1, [
      "gameplay: 1 problem",
      `  1. overflow, line 3: score needs 78 px of width but has 60, which clips "11 : 11"`,
    ])

    drawing = saved_drawing()
    expect drawing.count(`textLength="54" lengthAdjust="spacingAndGlyphs">11 : 11<`) == 1
    expect drawing.count(`textLength="78" lengthAdjust="spacingAndGlyphs">11 : 11<`) == 2
  })
}

test "the nearest setting for digits wins, and each font has its own widest" with scenarios {
  layout = `
    block clock { text "10:15" id=clock width=20 font=small }
    screen width=1920 height=1080 font=body digits=widest {
      use clock
      column digits=exact {
        text "2011" id=year width=20
        text "2011" id=gold width=20 digits=widest
      }
    }
    scene gameplay
    `
  small = `font small height=12 { range " " "~" 5; chars "9" 7 }`
  with_tool(() => {
    expect run_on(layout, one_player, widths: "{uneven_digits}\n{small}") == listed(1, [
      "gameplay: 3 problems",
      `  1. overflow, line 1: clock needs 33 px of width but has 20, which clips "10:15"`,
      `  2. overflow, line 5: year needs 32 px of width but has 20, which clips "2011"`,
      `  3. overflow, line 6: gold needs 48 px of width but has 20, which clips "2011"`,
    ])
  })
}

test "other characters keep their widths, and a font that shows no digits needs none"
    with scenarios {
  layout = `
    screen width=1920 height=1080 font=body digits=widest {
      text "111킬" id=tight width=51
      text "111킬" id=enough width=52
      text "１" id=wide width=25
      text "LIVE" id=live width=40 font=letters
    }
    scene gameplay
    `
  widths = `
    font body height=20 { range " " "~" 9; chars "0" 10.4; chars "１" 30; range 가 힣 20 }
    font letters height=20 { range A Z 10 }
    `
  with_tool(() => {
    expect run_on(layout, one_player, widths: widths) == listed(1, [
      "gameplay: 2 problems",
      `  1. overflow, line 2: tight needs 52 px of width but has 51, which clips "111킬"`,
      `  2. overflow, line 4: wide needs 30 px of width but has 25, which clips "１"`,
    ])
  })
}

test "on a repeat, digits= is a filter" with scenarios {
  layout =
    "screen width=16 height=20 font=body \{ each player digits=widest \{ name } }; scene game"
  with_tool(() => {
    expect run_on(layout, "name,short_name,digits\nA1,,widest\nB1,,2", widths: uneven_digits)
      == listed(0, ["game: no problems", `not checked: "B1", roster line 3`])
  })
}

test "a clock at its widest can cover an area" with scenarios {
  layout = `
    screen width=1920 height=1080 font=body digits=widest {
      panel id=clock anchor=top-right padding=5 { text "11:11" }
    }
    scene gameplay
    scene draft hide=clock
    `
  clear = "area feed x=1670 y=0 width=200 height=100"
  with_tool(() => {
    expect run_on(layout, one_player, "", clear, uneven_digits) == listed(1, [
      "gameplay: 1 problem",
      "  1. obstruction, line 2: clock covers 18x30 px of feed, at 1852,0",
      "draft: no problems",
    ])
  })
}

test "a roster's number at its widest leaves less room for a name" with scenarios {
  layout = `
    screen width=1920 height=1080 font=body {
      each player {
        row id=card width=100 gap=4 { name; text "{kills}" digits=widest }
      }
    }
    scene gameplay
    `
  roster = "name,short_name,kills\nMarauder,Mara,11\nWanderer,Wan,1"
  with_tool(() => {
    expect run_on(layout, roster, widths: uneven_digits)
      == listed(0, ["gameplay: no problems", `  short name, line 3: "Mara" for "Marauder"`])
  })
}

test "the digits in both of a player's names count as written" with scenarios {
  layout = `
    screen width=1920 height=1080 font=body digits=widest {
      each player { name width=42 }
      each player { name width=41 }
      each player { name width=15 }
    }
    scene gameplay
    `
  with_tool(() => {
    expect run_on(layout, "name,short_name\nAsh11,A1", widths: uneven_digits) == listed(1, [
      "gameplay: 1 problem",
      `  1. overflow, line 4: Ash11 > name needs 16 px of width but has 15, which clips "A1"`,
      `  short name, line 3: "A1" for "Ash11"`,
      `  short name, line 4: "A1" for "Ash11"`,
    ])
  })
}

test "a name with a digit is kept whole if it fits as written" with scenarios {
  layout = `
    screen width=1920 height=1080 font=body digits=widest {
      each player {
        name width=56
        row width=84 gap=4 { name; text "11" }
        name width=55
        row width=83 gap=4 { name; text "11" }
      }
    }
    scene gameplay
    `
  roster = "name,short_name\nKn1ght,Nite\nMidnightOwl,Owl111"
  with_tool(() => {
    expect run_on(layout, roster, widths: uneven_digits) == listed(0, [
      "gameplay: no problems",
      `  short name, line 5: "Nite" for "Kn1ght"`,
      `  short name, line 6: "Nite" for "Kn1ght"`,
      `  short name, line 3: "Owl111" for "MidnightOwl"`,
      `  short name, line 4: "Owl111" for "MidnightOwl"`,
      `  short name, line 5: "Owl111" for "MidnightOwl"`,
      `  short name, line 6: "Owl111" for "MidnightOwl"`,
    ])
  })
}

test "a name in a text is measured as written, and needs only its own digits" with scenarios {
  layout = `
    screen width=1920 height=1080 font=body digits=widest {
      each player {
        text "{name} {kills}" id=full width=89
        text "{short_name} 1" id=brief width=57
        name id=plate font=few width=52
        text "{name}" id=label font=few width=53
      }
    }
    scene gameplay
    `
  roster = "name,short_name,kills\nKn1ght,N1te,11"
  few = `font few height=20 { range A z 10; chars "1" 2.5 }`
  with_tool(() => {
    expect run_on(layout, roster, widths: "{uneven_digits}\n{few}") == listed(1, [
      "gameplay: 2 problems",
      `  1. overflow, line 3: Kn1ght > full needs 90 px of width but has 89, which clips "Kn1ght 11"`,
      `  2. overflow, line 4: Kn1ght > brief needs 58 px of width but has 57, which clips "N1te 1"`,
      `  short name, line 5: "N1te" for "Kn1ght"`,
    ])
  })
}

const minimap = "area minimap x=0 y=20 width=24 height=20"

test "an obstruction as typed is listed once there's no problem at the widest" with scenarios {
  layout = `
    screen width=1920 height=1080 font=body digits=widest {
      row { text "11"; box id=logo width=10 height=40 }
      text "11" id=clock hidden width=20
    }
    scene gameplay
    scene replay show=clock
    `
  with_tool(() => {
    expect run_on(layout, one_player, "", minimap, uneven_digits) == listed(1, [
      "gameplay: 1 problem",
      "  1. obstruction, line 2: logo covers 10x20 px of minimap, at 12,20",
      "replay: 1 problem",
      `  1. overflow, line 3: clock needs 24 px of width but has 20, which clips "11"`,
    ])
  })
}

test "a scene's short names are those of the layout that's reported" with scenarios {
  layout = `
    screen width=1920 height=1080 font=body digits=widest {
      panel id=card width=..110 { row { each player { name }; text "11" } }
    }
    scene gameplay
    scene draft
    `
  clear = "area feed x=90 y=0 width=50 height=50 scenes=gameplay"
  with_tool(() => {
    expect run_on(layout, "name,short_name\nAlexander,Alex", "", clear, uneven_digits)
      == listed(1, [
        "gameplay: 1 problem",
        "  1. obstruction, line 2: card covers 12x20 px of feed, at 90,0",
        "draft: no problems",
        `  short name, line 2: "Alex" for "Alexander"`,
      ])
  })
}

test "a league is checked at its widest digits" with scenarios {
  layout = `
    screen width=1920 height=1080 font=body digits=widest {
      row id=score anchor=top width=160 gap=5 { each team { text "{team} {wins}" } }
    }
    scene gameplay
    `
  roster = "team,wins,name,short_name\nTigers,11,Ash,\nWaves,1,Echo,\nOwl,7,Lumi,"
  with_tool(() => {
    expect run_on(layout, roster, as_league, widths: uneven_digits) == listed(1, [
      "league: 3 teams, 6 matches",
      "gameplay: 2 problems",
      `  1. overflow, line 2: score needs 171 px of width but has 160, which clips "Waves 1"`,
      "     in 1 match, worst in Tigers vs Waves",
      `  2. overflow, line 2: score needs 171 px of width but has 160, which clips "Tigers 11"`,
      "     in 1 match, worst in Waves vs Tigers",
    ])
  })
}

test "each match of a league is checked as typed too" with scenarios {
  layout = `
    screen width=1920 height=1080 font=body digits=widest {
      row { each team side=blue { text "{wins}" }; box id=logo width=10 height=40 }
    }
    scene gameplay
    `
  roster = "team,wins,name,short_name\nTigers,17,Ash,\nWaves,11,Echo,\nOwls,44,Lumi,"
  with_tool(() => {
    expect run_on(layout, roster, as_league, minimap, uneven_digits) == listed(1, [
      "league: 3 teams, 6 matches",
      "gameplay: 1 problem",
      "  1. obstruction, line 2: logo covers 10x20 px of minimap, at 12,20",
      "     in 4 matches, worst in Waves vs Tigers",
    ])
  })
}

type Score = Int where 0 <= it <= 199
type Slack = Int where 0 <= it <= 60
type Edge = left | center | right
type Frame = panel | column
type Holder = screen | frame | repeat | block

// Its score moves the box and the frame's edges, and decides whether the full name fits.
data Scoreboard { score: Score, slack: Slack, frame: Frame, anchor: Edge, holder: Holder }

// The setting goes on one of the elements around the score.
fn Scoreboard.layout(self, setting: Str) -> Text {
  on = Map.of(Holder.all, holder => (holder, if holder == @holder { Text(setting) } else { "" }))
  """
    block score \{ text {@score} {on[:block]} }
    screen width=200 height=40 font=body {on[:screen]} \{
      {@frame.name} anchor={@anchor.name} width=..{60 + 2 * @slack} {on[:frame]} \{
        each player \{ row {on[:repeat]} \{ name; use score; box width=4 height=40 } }
      }
    }
    scene game
    """
}

fn list_and_drawing(layout: Str, clear: Str, widths: Str) -> (CommandResult, Text?) {
  (run_on(layout, one_player, "", clear, widths), read_file("out.svg"))
}

test "any scoreboard is reported as typed if it has problems only then" (board: Scoreboard)
    with scenarios {
  set_time_limit(120s)

  // With no setting, this font gives what the other one has at its widest.
  wide_digits = `font body height=20 { range " " "~" 10; range 0 9 12 }`
  with_tool(() => {
    for x in 0..200 by 10 {
      clear = "area map x={x} y=30 width=10 height=10"
      typed = list_and_drawing(board.layout(""), clear, uneven_digits)
      widest = list_and_drawing(board.layout(""), clear, wide_digits)
      expect typed.0.stderr == ""
      expect list_and_drawing(board.layout("digits=widest"), clear, uneven_digits)
        == if widest.0.exit_code == 0 and typed.0.exit_code == 1 { typed } else { widest }
    }
  })
}
