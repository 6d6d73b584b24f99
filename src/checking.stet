// Checks one scene from start to finish.
import ./fonts { Font }
import ./geometry { Rect }
import ./layout { Layout, Scene }
import ./overflows
import ./placing { Placed }
import ./resolving
import ./roster { Roster }
import ./sizing { Origin }

pub data Inputs { layout: Layout, roster: Roster, fonts: Map<Text, Font> }

pub type ProblemKind = overflow

pub data Problem { kind: ProblemKind, origin: Origin, rect: Rect, description: Text }

pub data Checked { scene: Text, screen: Placed, problems: List<Problem> }

// A Mistake's line is in the layout.
pub fn check(inputs: Inputs, scene: Scene) -> Checked {
  screen =
    placing.place_screen(resolving.resolve(inputs.layout, scene, inputs.roster, inputs.fonts))
  problems = overflows.find(screen).map(found => Problem {
    kind: :overflow,
    origin: found.origin,
    rect: found.rect,
    description: found.description(),
  })

  Checked { scene: scene.name, screen, problems }
}
