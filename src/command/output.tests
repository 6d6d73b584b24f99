// The list, the drawing and the exit code, for the scenes that were asked for.
import server/scenarios { CommandResult, read_file, run_command, start_command, write_file }
import ../main { inputs, listed, one_player, refused, run_on, saved_drawing, with_tool }

test "each scene's problems are listed" with scenarios {
  with_tool(() => {
    stdout = """
      game: no problems
        short name, line 4: "Alex" for "Alexander"
      pause: 2 problems
        1. overflow, line 3: banner needs 41 px of width but has 30, which clips "일시 정지"
        2. obstruction, line 2: score covers 5x14 px of caster, at 85,0
        short name, line 4: "Alex" for "Alexander"

      """
    expect run_command(inputs) == CommandResult { exit_code: 1, stdout }
  })
}

test "a scene can be chosen" with scenarios {
  with_tool(() => {
    stdout = "game: no problems\n  short name, line 4: \"Alex\" for \"Alexander\"\n"
    expect run_command("{inputs} --scene game") == CommandResult { stdout }
    expect run_command("{inputs} --scene gmae") == refused(`the layout has no scene named "gmae"`)
  })
}

test "a Korean scene can be chosen, however its name is saved" with scenarios {
  spellings = ["한", "\u{1112}\u{1161}\u{11ab}"]
  (written, asked) = (each(spellings), each(spellings))
  with_tool(() => {
    write_file("layout", "screen width=9 height=9; scene {written}; scene other")
    write_file("clear", "")
    expect run_command("{inputs} --scene {asked}") == CommandResult { stdout: "한: no problems\n" }
  })
}

test "one scene with a problem sets the exit code, if it's among those checked" with scenarios {
  names = ["a", "b", "c"]
  covered = each(names)
  chosen = names.filter(_ => each(false, true))
  checked = if chosen.is_empty() { copy names[..] } else { copy chosen }
  with_tool(() => {
    write_file(
      "layout",
      "screen width=9 height=9 \{ box width=2 height=2 }; scene a; scene b; scene c",
    )
    write_file("clear", "area map x=1 y=1 width=5 height=5 scenes={covered}")

    // The list follows the layout's order, and has each scene once.
    options = (chosen.reversed() + chosen).map(name => " --scene {name}").join("")
    problem = "1 problem\n  1. obstruction, line 1: box covers 1x1 px of map, at 1,1"
    stdout = checked
      .map(name => "{name}: {if name == covered { problem } else { "no problems" }}\n")
      .join("")
    exit_code: u8 = if checked.has(covered) { 1 } else { 0 }
    expect run_command("{inputs}{options}") == CommandResult { exit_code, stdout }
  })
}

test "a name can't add a line to the list" with scenarios {
  with_tool(() => {
    write_file("widths", "font body height=10 \{ range U+0000 U+007E 5 }")
    write_file("roster", "name,short_name\n\"A\npause: no problems\",A")
    stdout = "game: no problems\n  short name, line 4: \"A\" for \"A\u{fffd}pause: no problems\"\n"
    expect run_command("{inputs} --scene game") == CommandResult { stdout }
  })
}

test "the drawing has each scene that was checked" with scenarios {
  with_tool(() => {
    _ = run_command(inputs)
    both = saved_drawing()
    expect both.contains("game: no problems") and both.contains("pause: 2 problems")

    _ = run_command("{inputs} --scene game")
    expect read_file("out.svg")?.contains("pause") == false
  })
}

test "a drawing that can't be written is a failure" with scenarios {
  with_tool(() => {
    stderr = "overlay-check: no/out.svg: no such file or folder\n"
    expect run_command(inputs.replace("out.svg", "no/out.svg"))
      == CommandResult { exit_code: 3, stderr }
  })
}

test "a reader that goes away ends the tool with 141" with scenarios {
  with_tool(() => {
    process = start_command(inputs)
    process.close_output()
    expect process.wait_for_exit(1m) == 141
  })
}

test "the list has odd pixels in the earliest child or gap, and centering rounded left"
    with scenarios {
  layout = `
    screen width=101 height=60 font=body {
      row width=fill { box id=first width=fill height=10; box id=second width=fill height=10 }
      row width=fill align-x=spread { box width=10 height=10; box id=middle width=10 height=10; box width=10 height=10 }
      box id=centered anchor=bottom width=10 height=10
    }
    scene gameplay
    `
  clear = "area lane x=40 y=0 width=20 height=60"
  with_tool(() => {
    expect run_on(layout, one_player, clear: clear) == listed(1, [
      "gameplay: 4 problems",
      "  1. obstruction, line 2: first covers 11x10 px of lane, at 40,0",
      "  2. obstruction, line 2: second covers 9x10 px of lane, at 51,0",
      "  3. obstruction, line 3: middle covers 10x10 px of lane, at 46,10",
      "  4. obstruction, line 4: centered covers 10x10 px of lane, at 45,50",
    ])
  })
}

test "overlaps, panels that never appear and blank short names aren't listed" with scenarios {
  layout = `
    screen width=1920 height=1080 font=body {
      each player { panel { name; box anchor=right width=20 height=20 } }
      each player side=red role=mid { panel id=mvp hidden width=1 { name } }
      panel id=spare hidden width=10 font=nope { text "{nmae}" }
      each player side=red { text "{short_name}" width=0 }
    }
    scene gameplay show=mvp
    `
  roster = """
    side,role,name,short_name
    blue,mid,Nightingale,Night
    red,Mid,Echo,
    """
  with_tool(() => {
    expect run_on(layout, roster) == listed(0, ["gameplay: no problems"])
  })
}
