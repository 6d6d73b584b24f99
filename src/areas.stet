// The file of screen areas that must stay clear.
import ./geometry { Rect, is_inside, rect }
import ./layout { Layout }
import ./notation { Statement }

// An area with no list of scenes applies to them all.
pub data Area { name: Text, rect: Rect, scenes: List<Text>? }

pub fn Area.applies_to(self, scene: Str) -> Bool {
  scenes = @scenes else return true
  scenes.has(scene)
}

pub fn read(text: Str, layout: Layout) -> List<Area> {
  notation.parse(text).map(statement => read_area(statement, layout))
}

fn read_area(take statement: Statement, layout: Layout) -> Area {
  if statement.keyword != "area" {
    fail statement.mistake("expected area, not \"{statement.keyword}\"")
  }

  name = statement.need_argument("a name")
  x = statement.need_pixels("x")
  y = statement.need_pixels("y")
  width = statement.need_pixels("width", least: 1)
  height = statement.need_pixels("height", least: 1)
  area = Area { name, rect: rect(x, y, width, height), scenes: statement.take_list("scenes") }
  statement.finish()

  // Either of these mistakes would leave the area unprotected, with nothing to show for it.
  for scene in area.scenes else [] {
    if not layout.has_scene(scene) {
      fail statement.mistake("the layout has no scene named \"{scene}\"")
    }
  }

  screen = layout.screen_rect()
  if not is_inside(area.rect, screen) {
    fail statement.mistake(
      "{name} isn't all on the screen, which is {screen.x.size}x{screen.y.size}"
    )
  }

  area
}
