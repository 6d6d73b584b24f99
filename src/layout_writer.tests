// Writes the scenes and the blocks of a generated layout, for shapes.tests and sketches.tests.

// An element's id, from i1 to i3, or 0 if it has none.
pub type Id = Int where 0 <= it <= 3

// Any scene may show these, though they never appear.
pub const ids_for_nobody = "each player name=nobody optional \{ box id=i1; box id=i2; box id=i3 }"

// What a scene does with each id.
pub type Switch = leave | show | hide
pub data Switches { by_id: [Switch; 3] = [:leave; 3] }

pub fn Switches.ids(self, switch: Switch) -> List<Int> {
  [1, 2, 3].filter(id => @by_id[id - 1] == switch)
}

fn Switches.source(self, name: Str) -> Text {
  lists = [Switch.show, :hide].map(switch => {
    list_setting(switch.name, @ids(switch).map(id => "i{id}"))
  })

  "scene {name}{lists.join("")}\n"
}

// The scenes are s0, s1 and so on, a line each.
pub fn scene_sources(scenes: [Switches]) -> Text {
  List.filled_by(scenes.size, at => scenes[at].source("s{at}")).join("")
}

pub fn list_setting(key: Str, items: [Text]) -> Text {
  if items.is_empty() { "" } else { " {key}={items.join(",")}" }
}

// The bodies of the blocks b0, b1 and so on.
pub data Blocks { bodies: List<Text> = [] }

pub fn Blocks.source(self) -> Text {
  List.filled_by(@bodies.size, at => "block b{at} \{ {@bodies[at]} }\n").join("")
}

pub trait Writable {
  source(self, edit blocks: Blocks) -> Text
  wants_block(self) -> Bool
}

// An item that wants a block is added to `blocks`, unless the same one is there already.
pub fn sources<T: Writable>(items: [T], edit blocks: Blocks) -> Text {
  var text = ""
  for item in items {
    source = item.source(edit blocks)
    if item.wants_block() { blocks.bodies.push_unique(source) }
    text.add(if blocks.bodies.find(source) is some(at) { "use b{at}\n" } else { "{source}\n" })
  }

  text
}
