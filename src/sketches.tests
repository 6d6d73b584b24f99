// Generated layouts and rosters, with a model of what a scene leaves out. Sizes don't matter here.
// The model shares no code with the program.

type Few = Int where 0 <= it <= 2
type Id = Int where 0 <= it <= 3  // 0 if there's none.
type Side = blue | red
type Over = player | name | side

// `gap` is how many blank lines are above the row, and `breaks` how many line breaks are in it.
pub data Row { name: Few, side: Side, gap: Few, breaks: Few }

pub fn roster_source(rows: [Row], line_end: Str) -> Text {
  var text = "notes,side,name,short_name\n"
  for row in rows {
    text.add("\n".repeat(row.gap))
    text.add("\"{"\n".repeat(row.breaks)}\",{row.side.name},Player{row.name},P\n")
  }

  text.replace("\n", line_end)
}

pub fn line_of(rows: [Row], at: Int) -> Int {
  2 + rows[..at].sum(row => row.gap + 1 + row.breaks) + rows[at].gap
}

type Sort = panel | repeat | name | name_in_text | other_text

// A name or a text is written in a repeat of its own. One that `is_narrow` is shortened or clipped.
pub data Sketch {
  sort: Sort,
  over: Over,
  only: Side?,
  id: Id,
  is_hidden: Bool,
  is_anchored: Bool,
  is_narrow: Bool,
  is_in_block: Bool,
  children: List<Sketch>,
}

// What a scene does with each id, from i1 to i3.
pub type Switch = leave | show | hide
pub data Scene { switches: [Switch; 3] }

pub fn Scene.ids(self, switch: Switch) -> List<Int> {
  [1, 2, 3].filter(id => @switches[id - 1] == switch)
}

fn Scene.source(self, name: Str) -> Text {
  var text = "scene {name}"
  for switch in [Switch.show, :hide] {
    ids = @ids(switch).map(id => "i{id}")
    if ids.size > 0 { text.add(" {switch.name}={ids.join(",")}") }
  }

  "{text}\n"
}

// Any scene may show these, though they never appear.
pub const ids_for_nobody = "each player side=nobody optional \{ box id=i1; box id=i2; box id=i3 }"

// The scenes are s0, s1 and so on, from line 1. Each id is at least in a block that's never used.
pub fn layout_source(
  sketches: [Sketch],
  scenes: [Scene],
  unused: [Sketch] = [],
  extra: Str = "",
) -> Text {
  var blocks = List<Text>()
  (body, unused_body) = (sources(sketches, edit blocks), sources(unused, edit blocks))
  """
    {List.filled_by(scenes.size, at => scenes[at].source("s{at}")).join("")}
    {List.filled_by(blocks.size, at => "block b{at} \{ {blocks[at]} }\n").join("")}
    block unused \{ box id=i1; box id=i2; box id=i3; {unused_body} }
    screen width=1920 height=1080 font=body \{ {extra}; {body} }
    """
}

// A sketch that's in a block is added to `blocks`, unless the same one is there already.
fn sources(sketches: [Sketch], edit blocks: List<Text>) -> Text {
  var text = ""
  for sketch in sketches {
    source = sketch.source(edit blocks)
    if sketch.is_in_block { blocks.push_unique(source) }
    text.add(if blocks.find(source) is some(at) { "use b{at}\n" } else { "{source}\n" })
  }

  text
}

fn Sketch.source(self, edit blocks: List<Text>) -> Text {
  var settings = ""
  if @is_hidden { settings.add(" hidden") }
  if @id > 0 { settings.add(" id=i{@id}") }
  if @is_anchored { settings.add(" anchor=top") }
  if @is_narrow { settings.add(" width=30") }

  filter: Text = if @only is some(side) { "side={side.name} optional" } else { "" }
  named = if @over is :name { "name" } else { "player" }
  match @sort {
    :panel => "panel{settings} \{ {sources(@children, edit blocks)} }"
    :repeat => "each {@over.name} {filter} \{ {sources(@children, edit blocks)} }"
    :name => "each player {filter} \{ name{settings} }"
    :name_in_text => "each {named} {filter} \{ text \"#\{name}\"{settings} }"
    :other_text => "each {named} {filter} \{ text \"name \{\{name}} \{short_name}\"{settings} }"
  }
}

// The model

// A repeat isn't an element, so it has no id and can't be hidden.
fn Sketch.is_in(self, scene: Scene) -> Bool {
  if @sort is :repeat { return true }
  not scene.ids(:hide).has(@id) and (scene.ids(:show).has(@id) or not @is_hidden)
}

fn Sketch.picks(self, row: Row) -> Bool { @sort is :panel or @only is none or @only == row.side }

// With `rows`, a repeat has to find one of them. Without, it's judged from the layout alone.
pub fn Sketch.has_id(self, id: Int, scene: Scene, rows: List<Row>? = none) -> Bool {
  picked = rows.map(seen => seen.filter(row => @picks(row)))
  if not @is_in(scene) or picked?.size == 0 { return false }
  if @sort is not :repeat and @id == id { return true }
  @sort is (:panel | :repeat) and @children.any(child => child.has_id(id, scene, picked))
}

pub fn Scene.missing_ids(self, body: [Sketch]) -> List<Int> {
  @ids(:show).filter(id => not body.any(sketch => sketch.has_id(id, self)))
}

pub fn Scene.without_missing_ids(take self, body: [Sketch]) -> Scene {
  for id in @missing_ids(body) { @switches[id - 1] = :leave }
  self
}

pub fn Sketch.shows_name(self, row: Row, scene: Scene) -> Bool {
  @is_in(scene) and @picks(row) and match @sort {
    :panel | :repeat => @children.any(child => child.shows_name(row, scene))
    :name | :name_in_text => true
    :other_text => false
  }
}
