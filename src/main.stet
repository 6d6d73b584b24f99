// The command: reads the files, checks each scene, and writes what it found.
import cli
import io
import system
import unicode
import ./areas
import ./checking { Checked, Inputs }
import ./drawing
import ./fonts
import ./layout { Layout, Scene }
import ./league { League, Sides }
import ./league_report
import ./notation { Mistake }
import ./report
import ./roster { Roster }
import ./season { Season }

// Lays out each scene of a broadcast overlay, and lists its overflows and obstructions.
// Exits with 0 if there are none, 1 if there are some, 2 for wrong input, or 3 if it can't write.
data Options {
  layout: cli.File,
  roster: cli.File,    // the players, as CSV
  widths: cli.File,    // the fonts' character widths
  clear: cli.File,     // the screen areas that must stay clear
  drawing: cli.File,   // where to write the wireframe, as SVG
  scenes: List<Text>,  // check only this scene
  sides: Text?,        // check every match of the roster's teams, on sides such as blue,red
  one_per: Text?,      // check every lineup with one player for each value of this column
} where one_per is none or sides is not none, "--one-per needs --league"

Options is cli.Cli {
  layout as "LAYOUT",
  scenes as "--scene NAME",
  sides as "--league SIDES",
  one_per as "--one-per COLUMN"
}

// The layout's names are normalized, so these have to be too.
fn Options.scene_names(self) -> List<Text> { @scenes.map(name => unicode.nfc(name)) }

// The ways that a run can fail. Each one holds the message for the user.
type Failure = wrong_input(Text) | write_failed(Text)

fn located(file: cli.File, mistake: Mistake) -> Failure {
  :wrong_input("{file.path()}:{mistake.line}: {mistake.message}")
}

fn load<T: Owned>(file: cli.File, parse: fn(Str) -> T fails Mistake) -> T {
  text = io.read_text(file.path()) catch e { fail Failure.wrong_input(e.unquoted()) }
  parse(text) catch mistake { fail located(file, mistake) }
}

fn chosen_scenes(layout: Layout, names: [Text]) -> List<Scene> {
  claim if succeeds {
    identical(result, asked_scenes(layout, names)) and has_each_name(result, names)
  }

  for name in names {
    if not layout.has_scene(name) {
      fail Failure.wrong_input("the layout has no scene named \"{name}\"")
    }
  }

  layout.scenes.filter(scene => names.is_empty() or names.has(scene.name))
}

// Each scene that was named, or them all if none was, in order.
spec fn asked_scenes(layout: Layout, names: [Text]) -> [Scene] {
  layout.scenes.filter(scene => names.size == 0 or names.has(scene.name))
}

spec fn has_each_name(scenes: [Scene], names: [Text]) -> Bool {
  every name in names {
    any scene in scenes { scene.name == name }
  }
}

spec fn are_results_for(results: [Checked], inputs: Inputs, names: [Text]) -> Bool {
  opaque

  asked = asked_scenes(inputs.layout, names)
  has_each_name(asked, names)
    and results.size == asked.size
    and every at, checked in results { checked.is_result_for(inputs, asked[at]) }
}

fn check_scenes(inputs: Inputs, options: Options) -> List<Checked> {
  claim if succeeds { are_results_for(result, inputs, options.scene_names()) }

  chosen_scenes(inputs.layout, options.scene_names()).map(scene => {
    checking.check(inputs, scene) catch mistake { fail located(options.layout, mistake) }
  })
}

fn chosen_league(players: Roster, side_names: Str, options: Options) -> League {
  sides = Sides.read(side_names)
    else fail Failure.wrong_input("--league needs two different sides, such as blue,red")
  one_per = options.one_per.map(column => unicode.nfc(column))
  League(players, sides, one_per) catch mistake { fail located(options.roster, mistake) }
}

spec fn is_season_for(checked: Season, inputs: Inputs, side_names: Str, options: Options) -> Bool {
  opaque

  asked = asked_scenes(inputs.layout, options.scene_names())
  has_each_name(asked, options.scene_names())
    and chosen_league(inputs.roster, side_names, options) returns teams
    and checked.is_result_for(inputs, teams, asked)
}

fn check_league(inputs: Inputs, side_names: Str, options: Options) -> Season {
  claim if succeeds { is_season_for(result, inputs, side_names, options) }

  teams = chosen_league(inputs.roster, side_names, options)
  scenes = chosen_scenes(inputs.layout, options.scene_names())
  season.check(inputs, teams, scenes) catch mistake { fail located(options.layout, mistake) }
}

fn load_inputs(options: Options) -> Inputs {
  overlay = load(options.layout, layout.read)
  players = load(options.roster, roster.read)
  widths = load(options.widths, fonts.read)
  clear = load(options.clear, text => areas.read(text, overlay))
  Inputs(overlay, players, widths, clear)
}

fn save_drawing(options: Options, svg: Str) {
  // The drawing is saved only after it has been found to be none of the four inputs.
  claim before io.save_or_print(out, _) {
    out is some(saved)
      and every input in [options.layout, options.roster, options.widths, options.clear] {
        io.is_same_file(saved, input.path()) returned false
      }
  }

  // It writes in no other way.
  claim never uses files except [files.read, io.save_or_print]
  claim never uses Stdout except [io.save_or_print]

  path = options.drawing.path()
  {
    for input in [options.layout, options.roster, options.widths, options.clear] {
      if io.is_same_file(path, input.path()) {
        fail Failure.wrong_input("the drawing would replace {input.path()}")
      }
    }

    io.save_or_print(path, add => add(svg))
  } catch io.Error(e) {
    fail Failure.write_failed(e.unquoted())
  }
}

fn print_list(scenes: [Checked], players: Roster) {
  claim if succeeds {
    io.printed() is some(output) and report.is_expected_text(output, scenes, players)
  }

  print(report.text(scenes, players))
}

fn print_league_list(checked: Season) {
  claim if succeeds {
    io.printed() is some(output) and league_report.is_expected_text(output, checked)
  }

  print(league_report.text(checked))
}

fn print(list: Str) {
  io.with_stdout(add => add(list)) catch e {
    fail Failure.write_failed("the list is incomplete: {e.text()}")
  }
}

// Whether the scenes that were asked for have been checked and listed, and this is their exit code.
spec fn has_listed(options: Options, exit_code: u8) -> Bool {
  any load_inputs(loaded) returned inputs {
    identical(loaded, options) and match options.sides {
      none => has_listed_match(inputs, options, exit_code)
      some(side_names) => has_listed_league(inputs, side_names, options, exit_code)
    }
  }
}

spec fn has_listed_match(inputs: Inputs, options: Options, exit_code: u8) -> Bool {
  any print_list(scenes, players) returned _ {
    are_results_for(scenes, inputs, options.scene_names())
      and identical(players, inputs.roster)
      and exit_code == if any checked in scenes { checked.problems.size > 0 } { 1 } else { 0 }
  }
}

spec fn has_listed_league(
  inputs: Inputs,
  side_names: Str,
  options: Options,
  exit_code: u8,
) -> Bool {
  any print_league_list(checked) returned _ {
    is_season_for(checked, inputs, side_names, options)
      and exit_code == if checked.has_match_with_problem() { 1 } else { 0 }
  }
}

fn run(options: Options) -> u8 {
  claim if succeeds { has_listed(options, result) }

  // The list is printed once, and wrong input stops the run before it or the drawing is written.
  claim print_list.calls.size + print_league_list.calls.size <= 1
  claim if fails Failure.wrong_input(_) {
    print_list never called and print_league_list never called and io.save_or_print never called
  }

  inputs = load_inputs(options)
  match options.sides {
    none => run_match(inputs, options)
    some(side_names) => run_league(inputs, side_names, options)
  }
}

fn run_match(inputs: Inputs, options: Options) -> u8 {
  claim if succeeds { has_listed_match(inputs, options, result) }

  scenes = check_scenes(inputs, options)
  save_drawing(options, drawing.svg(inputs.layout.screen_rect(), scenes))
  print_list(scenes, inputs.roster)
  if scenes.all(checked => checked.problems.is_empty()) { 0 } else { 1 }
}

fn run_league(inputs: Inputs, side_names: Str, options: Options) -> u8 {
  claim if succeeds { has_listed_league(inputs, side_names, options, result) }

  checked = check_league(inputs, side_names, options)
  save_drawing(options, drawing.league_svg(inputs.layout.screen_rect(), checked))
  print_league_list(checked)
  if checked.has_problems() { 1 } else { 0 }
}

fn main() -> u8 {
  // Apart from --help, the exit code is 0 or 1 only if the whole list was printed.
  claim result is (2 | 3)
    or cli.read<Options> failed cli.Error { reason: :help, .. }
    or any cli.read<Options>(_, _, _, _, _) returned options { has_listed(options, result) }
  claim never uses Stdout except [print_list, print_league_list, save_drawing, cli.read, cli.report]
  claim never uses files except [files.read, save_drawing]

  // With a second --clear, the first one's areas would otherwise go unchecked.
  options = cli.read<Options>("overlay-check", reject_repeats: true) catch e {
    return cli.report(e)
  }

  run(options) catch failure {
    match failure {
      :wrong_input(message) => report_error(2, message)
      :write_failed(message) => report_error(3, message)
    }
  }
}

fn report_error(exit_code: u8, message: Str) -> u8 {
  io.report(exit_code, "overlay-check: {system.unquoted_line(message)}")
}
