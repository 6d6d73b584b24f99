// Checks one scene from start to finish.
import ./areas { Area }
import ./fonts { Font }
import ./full_names
import ./geometry { Rect }
import ./layout { Layout, Scene }
import ./obstructions { has_pixel, is_to_blame, paints }
import ./overflows
import ./placing { Placed }
import ./resolving
import ./roster { Filter, Roster }
import ./showing { Showing }
import ./sizing { Origin }
import ./trials { Trial }

pub type Inputs {
  pub readonly layout: Layout,
  pub roster: Roster,
  pub readonly fonts: Map<Text, Font>,
  pub readonly areas: List<Area>,
  pub known_filters: Set<Filter>,  // Any other is taken for a slip, unless its repeat is optional.
  needs_both_trials: Bool,
}
  claim @needs_both_trials == trials.can_differ(@layout)

pub fn Inputs.new(
  take layout: Layout,
  take roster: Roster,
  take fonts: Map<Text, Font>,
  take areas: List<Area>,
) -> Inputs {
  known_filters = Set.of(layout.filters.keys().filter(filter => roster.knows(filter)))
  needs_both_trials = trials.are_both_needed(layout)
  Inputs { layout, roster, fonts, areas, known_filters, needs_both_trials }
}

pub spec fn Inputs.with_roster(self, roster: Roster, known_filters: Set<Filter>) -> Inputs {
  Inputs { ..self, roster, known_filters }
}

pub type ProblemKind = overflow | obstruction

pub data Problem {
  kind: ProblemKind,
  origin: Origin,
  rect: Rect,
  description: Text,
  pattern: Text,  // The description without its pixel sizes and positions.
  pixels: Int,    // How many are missing, stick out or are covered.
}

// All that a problem's line says, apart from pixels. In a league, problems with one key are one.
pub data ProblemKey { line: Int, title: Text, pattern: Text }

pub fn Problem.key(self) -> ProblemKey {
  ProblemKey { line: @origin.line, title: @origin.title, pattern: @pattern }
}

pub data Checked { scene: Text, screen: Placed, areas: List<Area>, problems: List<Problem> }

spec fn Inputs.showing(self, scene: Scene) -> Showing {
  Showing { layout: @layout, scene, roster: @roster, fonts: @fonts }
}

// Whether this is what checking the scene has to give. It passes only at its widest digits.
pub spec fn Checked.is_result_for(self, inputs: Inputs, scene: Scene) -> Bool {
  @is_trial_of(inputs, scene, :at_widest)
    or (@problems.size > 0 and @is_trial_of(inputs, scene, :as_typed))
}

spec fn Checked.is_trial_of(self, inputs: Inputs, scene: Scene, trial: Trial) -> Bool {
  @scene == scene.name
    and @screen.outline() == inputs.showing(scene).screen(trial)
    and @screen.rect.x.start == 0
    and @screen.rect.y.start == 0
    and full_names.are_kept_on(@screen)
    and @areas == inputs.areas.filter(area => area.scenes?.has(scene.name) else true)
    and are_problems_of(@problems, @screen, @areas)
}

// Whether these are the overflows, and the covered pixels of the areas, with none missing or added.
spec fn are_problems_of(problems: [Problem], screen: Placed, areas: [Area]) -> Bool {
  problems.filter(each => each.kind is :overflow).map(each => (each.origin, each.rect))
      == overflows.culprits(screen)
    and reports_covered_pixels(problems, screen, areas)
    and blames_what_covers(problems, screen)
}

spec fn blames_what_covers(problems: [Problem], screen: Placed) -> Bool {
  every problem in problems {
    if problem.kind is :obstruction { is_to_blame(screen, problem.origin, problem.rect) }
  }
}

spec fn reports_covered_pixels(problems: [Problem], screen: Placed, areas: [Area]) -> Bool {
  every x: Int, y: Int {
    is_reported(problems, x, y)
      == (paints(screen, x, y) and any area in areas { has_pixel(area.rect, x, y) })
  }
}

spec fn is_reported(problems: [Problem], x: Int, y: Int) -> Bool {
  any problem in problems {
    problem.kind is :obstruction and has_pixel(problem.rect, x, y)
  }
}

// A Mistake's line is in the layout.
pub fn check(inputs: Inputs, scene: Scene) -> Checked {
  claim if succeeds { result.is_result_for(inputs, scene) }

  // A scene never passes with something drawn on an area that's meant for it.
  claim if succeeds and result.problems.is_empty() {
    every area in inputs.areas {
      (area.scenes is some(names) and not names.has(scene.name))
        or obstructions.is_clear(result.screen, area.rect)
    }
  }

  // Nor does it pass if it has a problem without digits=widest.
  claim if succeeds and result.problems.is_empty() {
    check_trial(inputs, scene, :as_typed) returns typed and typed.problems.is_empty()
  }

  // This is only to save time. With no digits=widest, the code below would give the same answer.
  if not inputs.needs_both_trials {
    proof trials.show_the_same(inputs.showing(scene))
    return check_trial(inputs, scene, :as_typed)
  }

  widest = check_trial(inputs, scene, :at_widest)
  if not widest.problems.is_empty() { return widest }

  // Narrower digits can move a neighbor, or bring back a full name.
  typed = check_trial(inputs, scene, :as_typed)
  if typed.problems.is_empty() { widest } else { typed }
}

fn check_trial(inputs: Inputs, scene: Scene, trial: Trial) -> Checked {
  claim if succeeds { result.is_trial_of(inputs, scene, trial) }

  screen = placing.place_screen(
    resolving.resolve(
      inputs.layout, scene, inputs.roster, inputs.known_filters, inputs.fonts, trial,
    )
  )
  areas = inputs.areas.filter(area => area.applies_to(scene.name))
  Checked { scene: scene.name, screen, areas, problems: problems_in(screen, areas) }
}

fn problems_in(screen: Placed, areas: [Area]) -> List<Problem> {
  claim are_problems_of(result, screen, areas)
  claim result.is_empty()
    == (overflows.all_fits(screen)
      and every area in areas { obstructions.is_clear(screen, area.rect) })
  claim if result.is_empty() { overflows.is_contained(screen) }

  overflows_in(screen) + obstructions_in(screen, areas)
}

fn overflows_in(screen: Placed) -> List<Problem> {
  claim every problem in result { problem.kind is :overflow }
  claim result.map(each => (each.origin, each.rect)) == overflows.culprits(screen)

  overflows.find(screen).map(found => {
    Problem {
      kind: :overflow,
      origin: found.origin,
      rect: found.rect,
      description: found.description(),
      pattern: found.pattern(),
      pixels: found.pixels(),
    }
  })
}

fn obstructions_in(screen: Placed, areas: [Area]) -> List<Problem> {
  claim every problem in result { problem.kind is :obstruction }
  claim reports_covered_pixels(result, screen, areas) and blames_what_covers(result, screen)
  claim result.is_empty() == every area in areas { obstructions.is_clear(screen, area.rect) }

  var problems = List<Problem>()
  for area in areas { problems.append(obstructions_of(screen, area)) }

  problems
}

fn obstructions_of(screen: Placed, area: Area) -> List<Problem> {
  claim every problem in result { problem.kind is :obstruction }
  claim every x: Int, y: Int {
    is_reported(result, x, y) == (paints(screen, x, y) and has_pixel(area.rect, x, y))
  }

  claim result.is_empty() == obstructions.is_clear(screen, area.rect)
  claim blames_what_covers(result, screen)

  obstructions.find(screen, area.rect).map(found => {
    Problem {
      kind: :obstruction,
      origin: found.origin,
      rect: found.rect,
      description: found.description(area.name),
      pattern: found.pattern(area.name),
      pixels: found.pixels(),
    }
  })
}
