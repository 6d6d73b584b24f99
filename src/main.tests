// Runs the real main on a simulated machine. The tests that do so are in command/, by subject.
import server/scenarios { CommandResult, read_file, run_command, write_file }
import ./samples

pub const sample_layout = `
  screen width=200 height=100 font=body {
    panel id=score anchor=top padding=2 { text "1 : 0" }
    panel id=banner hidden anchor=bottom width=30 { text "일시 정지" }
    panel id=lineup anchor=left width=30 { each player { name } }
  }
  scene game
  scene pause show=banner
  `

const sample_areas = `
  area map x=150 y=60 width=50 height=40
  area caster x=0 y=0 width=90 height=20 scenes=pause
  `

pub const one_player = "name,short_name\nNightingale,Night"

const even_widths = `font body height=20 { range " " "~" 10; range 가 힣 20 }`

pub const uneven_digits =
  `font body height=20 { range " " "~" 10; chars "1" 6; chars "4" 12; range 가 힣 20 }`

pub const inputs = "layout --roster roster --widths widths --clear clear --drawing out.svg"
pub const as_league = " --league blue,red"
pub const by_role = " --league blue,red --one-per role"

// Starts a machine that has the sample files.
pub fn with_tool(scene: fn()) {
  scenarios.run(
    main,
    autostart: false,
    files: [
      ("layout", sample_layout),
      ("roster", samples.players),
      ("widths", samples.widths),
      ("clear", sample_areas),
    ],
    scene,
  )
}

// Replaces those files, and runs the tool on them.
pub fn run_on(
  layout: Str,
  roster: Str,
  options: Str = "",
  clear: Str = "",
  widths: Str = even_widths,
) -> CommandResult {
  write_file("layout", layout)
  write_file("roster", roster)
  write_file("widths", widths)
  write_file("clear", clear)
  run_command("{inputs}{options}")
}

pub fn listed(exit_code: u8, lines: [Str]) -> CommandResult {
  CommandResult { exit_code, stdout: "{lines.join("\n")}\n" }
}

pub fn refused(message: Str) -> CommandResult {
  CommandResult { exit_code: 2, stderr: "overlay-check: {message}\n" }
}

pub fn saved_drawing() -> Text { read_file("out.svg") else panic("no drawing was saved") }
