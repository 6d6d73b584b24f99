// Checks one scene from start to finish.
import ./areas { Area }
import ./fonts { Font }
import ./geometry { Rect }
import ./layout { Layout, Scene }
import ./obstructions
import ./overflows
import ./placing { Placed }
import ./resolving
import ./roster { Roster }
import ./sizing { Origin }

pub data Inputs { layout: Layout, roster: Roster, fonts: Map<Text, Font>, areas: List<Area> }

pub type ProblemKind = overflow | obstruction

pub data Problem { kind: ProblemKind, origin: Origin, rect: Rect, description: Text }

pub data Checked { scene: Text, screen: Placed, areas: List<Area>, problems: List<Problem> }

// A Mistake's line is in the layout.
pub fn check(inputs: Inputs, scene: Scene) -> Checked {
  screen =
    placing.place_screen(resolving.resolve(inputs.layout, scene, inputs.roster, inputs.fonts))
  areas = inputs.areas.filter(area => area.applies_to(scene.name))
  Checked { scene: scene.name, screen, areas, problems: problems_in(screen, areas) }
}

fn problems_in(screen: Placed, areas: [Area]) -> List<Problem> {
  claim result.is_empty()
    == (overflows.all_fits(screen)
      and every area in areas { obstructions.is_clear(screen, area.rect) })
  claim if result.is_empty() { overflows.is_contained(screen) }

  var problems = List<Problem>()
  for found in overflows.find(screen) {
    description = found.description()
    problems.push(Problem { kind: :overflow, origin: found.origin, rect: found.rect, description })
  }

  for area in areas {
    for found in obstructions.find(screen, area.rect) {
      description = found.description(area.name)
      problems.push(Problem {
        kind: :obstruction,
        origin: found.origin,
        rect: found.rect,
        description,
      })
    }
  }

  problems
}
