// The command: reads the files, checks each scene, and writes what it found.
import cli
import io
import system
import ./areas
import ./checking { Inputs }
import ./drawing
import ./fonts
import ./layout { Layout, Scene }
import ./notation { Mistake }
import ./report
import ./roster

// Lays out each scene of a broadcast overlay, and lists its overflows and obstructions.
// Exits with 0 if there are none, 1 if there are some, 2 for wrong input, or 3 if it can't write.
data Options {
  layout: cli.File,
  roster: cli.File,    // the players, as CSV
  widths: cli.File,    // the fonts' character widths
  clear: cli.File,     // the screen areas that must stay clear
  drawing: cli.File,   // where to write the wireframe, as SVG
  scenes: List<Text>,  // check only this scene
}

Options is cli.Cli { layout as "LAYOUT", scenes as "--scene NAME" }

// The ways that a run can fail. Each one holds the message for the user.
type Failure = wrong_input(Text) | write_failed(Text)

fn located(file: cli.File, mistake: Mistake) -> Failure {
  :wrong_input("{file.path()}:{mistake.line}: {mistake.message}")
}

fn load<T: Owned>(file: cli.File, parse: fn(Str) -> T fails Mistake) -> T {
  text = io.read_text(file.path()) catch e { fail Failure.wrong_input(e.unquoted()) }
  parse(text) catch mistake { fail located(file, mistake) }
}

fn chosen_scenes(layout: Layout, names: [Text]) -> List<Scene> {
  for name in names {
    if not layout.has_scene(name) {
      fail Failure.wrong_input("the layout has no scene named \"{name}\"")
    }
  }

  layout.scenes.filter(scene => names.is_empty() or names.has(scene.name))
}

fn load_inputs(options: Options) -> Inputs {
  overlay = load(options.layout, layout.read)
  Inputs {
    layout: overlay,
    roster: load(options.roster, roster.read),
    fonts: load(options.widths, fonts.read),
    areas: load(options.clear, text => areas.read(text, overlay)),
  }
}

fn save_drawing(options: Options, svg: Str) {
  path = options.drawing.path()
  for input in [options.layout, options.roster, options.widths, options.clear] {
    if io.is_same_file(path, input.path()) {
      fail Failure.wrong_input("the drawing would replace {input.path()}")
    }
  }

  io.save_or_print(path, add => add(svg))
}

fn run(options: Options) -> u8 {
  inputs = load_inputs(options)
  scenes = chosen_scenes(inputs.layout, options.scenes).map(scene => {
    checking.check(inputs, scene) catch mistake { fail located(options.layout, mistake) }
  })

  save_drawing(options, drawing.svg(inputs.layout.screen_rect(), scenes)) catch io.Error(e) {
    fail Failure.write_failed(e.unquoted())
  }

  io.with_stdout(add => add(report.text(scenes))) catch e {
    fail Failure.write_failed("the list is incomplete: {e.text()}")
  }

  if scenes.all(checked => checked.problems.is_empty()) { 0 } else { 1 }
}

fn main() -> u8 {
  options = cli.read<Options>("overlay-check") catch e { return cli.report(e) }
  run(options) catch failure {
    match failure {
      :wrong_input(message) => report_error(2, message)
      :write_failed(message) => report_error(3, message)
    }
  }
}

fn report_error(exit_code: u8, message: Str) -> u8 {
  io.report(exit_code, "overlay-check: {system.unquoted_line(message)}")
}
