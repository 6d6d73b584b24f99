// The runs that README.md shows, on the files in example/.
import server/scenarios { CommandResult, run_command, write_file }
import ../main { by_role, inputs, saved_drawing, with_tool }
import ../svg_reader

const example_layout: [u8] = embed "../../example/final.layout"
const example_roster: [u8] = embed "../../example/roster.csv"
const example_league: [u8] = embed "../../example/league.csv"
const example_widths: [u8] = embed "../../example/fonts.widths"
const example_areas: [u8] = embed "../../example/game.areas"

fn with_example(roster: [u8], scene: fn()) {
  with_tool(() => {
    write_file("layout", example_layout)
    write_file("roster", roster)
    write_file("widths", example_widths)
    write_file("clear", example_areas)
    scene()
  })
}

test "the example's two faults are found" with scenarios {
  with_example(example_roster, () => {
    stdout = """
      gameplay: 1 problem
        1. overflow, line 35: red_lineup needs 251 px of width but has 220, which clips "WanderingWombat"
        short name, line 8: "Marauder" for "MidnightMarauder"
        short name, line 8: "박지훈" for "철벽수문장박지훈"
      draft: no problems
      replay: 1 problem
        1. obstruction, line 50: sponsor covers 40x88 px of minimap, at 1620,968

      """
    expect run_command(inputs) == CommandResult { exit_code: 1, stdout }
  })
}

test "the tip over a name in the example gives its size and position" with scenarios {
  with_example(example_roster, () => {
    _ = run_command("{inputs} --scene gameplay")
    drawing = saved_drawing()
    tip = `red_lineup > WanderingWombat > card > name: 183x28 at 1746,517, "WanderingWombat"`
    expect svg_reader.unescaped(drawing).contains("<title>{tip}</title>")
    expect not drawing.contains("<title>WanderingWombat</title>")
  })
}

test "the example's league overflows the scoreboard where two long names meet" with scenarios {
  with_example(example_league, () => {
    stdout = """
      league: 4 teams, 26 matches
      gameplay: 4 problems
        1. overflow, line 35: red_lineup needs 251 px of width but has 220, which clips "WanderingWombat"
           in 4 matches, worst in 서울 타이거즈 vs Busan Waves (with WanderingWombat)
        2. overflow, line 31: blue_lineup needs 251 px of width but has 220, which clips "WanderingWombat"
           in 4 matches, worst in Busan Waves (with WanderingWombat) vs 서울 타이거즈
        3. overflow, line 23: scoreboard needs 971 px of width but has 960, which clips "Incheon Midnight Wolves"
           in 1 match, worst in Gwangju Thunderhawks vs Incheon Midnight Wolves
        4. overflow, line 23: scoreboard needs 971 px of width but has 960, which clips "Gwangju Thunderhawks"
           in 1 match, worst in Incheon Midnight Wolves vs Gwangju Thunderhawks
        short name, line 8: "Marauder" for "MidnightMarauder"
        short name, line 8: "박지훈" for "철벽수문장박지훈"
      draft: no problems
      replay: 3 problems
        1. obstruction, line 50: sponsor covers 40x88 px of minimap, at 1620,968
           in 26 matches, worst in 서울 타이거즈 vs Busan Waves
        2. overflow, line 23: scoreboard needs 971 px of width but has 960, which clips "Incheon Midnight Wolves"
           in 1 match, worst in Gwangju Thunderhawks vs Incheon Midnight Wolves
        3. overflow, line 23: scoreboard needs 971 px of width but has 960, which clips "Gwangju Thunderhawks"
           in 1 match, worst in Incheon Midnight Wolves vs Gwangju Thunderhawks

      """
    expect run_command("{inputs}{by_role}") == CommandResult { exit_code: 1, stdout }
  })
}
