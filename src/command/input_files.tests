// What the files can have in them.
import server/scenarios { CommandResult, run_command, write_file }
import ../main { inputs, listed, one_player, run_on, uneven_digits, with_tool }

test "a comment doesn't swallow the areas after it, if lines end in CR alone" with scenarios {
  with_tool(() => {
    write_file("layout", "screen width=9 height=9 \{ box width=2 height=2 }; scene game")
    write_file("clear", "# Keep these clear.\rarea map x=1 y=1 width=5 height=5\r")
    stdout = "game: 1 problem\n  1. obstruction, line 1: box covers 1x1 px of map, at 1,1\n"
    expect run_command(inputs) == CommandResult { exit_code: 1, stdout }
  })
}

test "any other # is part of a quoted text or of the roster, or starts a comment" with scenarios {
  layout = `
    # the final
    screen width=1920 height=1080 font=body {# all of it
      panel id="seed#1" width=10 { each player { name } }# narrow
      text "#1"# the seed
      box width=5 height=5 #a#logo
      box width=5 height=5;# another
    }
    scene gameplay
    `
  with_tool(() => {
    expect run_on(layout, "name,short_name\nAsh#KR1,", widths: uneven_digits) == listed(1, [
      "gameplay: 1 problem",
      `  1. overflow, line 3: seed#1 needs 66 px of width but has 10, which clips "Ash#KR1"`,
    ])
  })
}

test "widths for compatibility hanja and the Kelvin sign leave Hangul and K alone" with scenarios {
  layout = `
    screen width=1920 height=1080 font=body {
      each player { name width=50 }
    }
    scene gameplay
    `
  widths = """
    font body height=20 \{
      range \u{1100}\u{1161} \u{1112}\u{1175}\u{11c2} 20
      chars K 14
      chars "\u{212a}\u{1100}\u{1175}\u{11b7}" 21
      range \u{f900} \u{faff} 16
      range "\u{f900}" "\u{fa0b}" 16
    }
    """
  with_tool(() => {
    expect run_on(layout, "name,short_name\n김하늘,\nKKK\u{212a},", widths: widths) == listed(1, [
      "gameplay: 2 problems",
      `  1. overflow, line 2: 김하늘 > name needs 61 px of width but has 50, which clips "김하늘"`,
      `  2. overflow, line 2: KKKK > name needs 56 px of width but has 50, which clips "KKKK"`,
    ])
  })
}

test "chars takes A-Z as three characters" with scenarios {
  layout = `
    screen width=1920 height=1080 font=body {
      text WOLF width=39
      text "A-Z" width=44
    }
    scene gameplay
    `
  widths = `font body height=20 { range " " "~" 10; chars A-Z 15 }`
  with_tool(() => {
    expect run_on(layout, one_player, widths: widths) == listed(1, [
      "gameplay: 2 problems",
      `  1. overflow, line 2: text needs 40 px of width but has 39, which clips "WOLF"`,
      `  2. overflow, line 3: text needs 45 px of width but has 44, which clips "A-Z"`,
    ])
  })
}
