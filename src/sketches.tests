// Generated layouts and rosters, with a model of what a scene leaves out. Sizes don't matter here.
// The model shares no code with the program.
import ./layout_writer { Blocks, Id, Switches, Writable, scene_sources, sources }

type Few = Int where 0 <= it <= 2
type Side = blue | red
type Over = player | name | side

// `gap` is how many blank lines are above the row, and `breaks` how many line breaks are in it.
pub data Row { name: Few, side: Side, gap: Few, breaks: Few }

pub fn roster_source(rows: [Row], line_end: Str) -> Text {
  var text = "notes,side,name,short_name\n"
  for row in rows {
    text.add("\n".repeat(row.gap))
    text.add("\"{"\n".repeat(row.breaks)}\",{row.side.name},Player{row.name},P\n")
  }

  text.replace("\n", line_end)
}

pub fn line_of(rows: [Row], at: Int) -> Int {
  2 + rows[..at].sum(row => row.gap + 1 + row.breaks) + rows[at].gap
}

type Sort = panel | repeat | name | name_in_text | other_text

// A name or a text is written in a repeat of its own. One that `is_narrow` is shortened or clipped.
pub data Sketch {
  sort: Sort,
  over: Over,
  only: Side?,
  id: Id,
  is_hidden: Bool,
  is_anchored: Bool,
  is_narrow: Bool,
  is_in_block: Bool,
  children: List<Sketch>,
}

// The scenes are s0, s1 and so on, from line 1. Each id is at least in a block that's never used.
pub fn layout_source(
  sketches: [Sketch],
  scenes: [Switches],
  unused: [Sketch] = [],
  extra: Str = "",
) -> Text {
  var blocks = Blocks {}
  (body, unused_body) = (sources(sketches, edit blocks), sources(unused, edit blocks))
  """
    {scene_sources(scenes)}
    {blocks.source()}
    block unused \{ box id=i1; box id=i2; box id=i3; {unused_body} }
    screen width=1920 height=1080 font=body \{ {extra}; {body} }
    """
}

Sketch is Writable {
  fn wants_block(self) -> Bool { @is_in_block }

  fn source(self, edit blocks: Blocks) -> Text {
    var settings = ""
    if @is_hidden { settings.add(" hidden") }
    if @id > 0 { settings.add(" id=i{@id}") }
    if @is_anchored { settings.add(" anchor=top") }
    if @is_narrow { settings.add(" width=30") }

    filter: Text = if @only is some(side) { "side={side.name} optional" } else { "" }
    named = if @over is :name { "name" } else { "player" }
    match @sort {
      :panel => "panel{settings} \{ {sources(@children, edit blocks)} }"
      :repeat => "each {@over.name} {filter} \{ {sources(@children, edit blocks)} }"
      :name => "each player {filter} \{ name{settings} }"
      :name_in_text => "each {named} {filter} \{ text \"#\{name}\"{settings} }"
      :other_text => "each {named} {filter} \{ text \"name \{\{name}} \{short_name}\"{settings} }"
    }
  }
}

// The model

// A repeat isn't an element, so it has no id and can't be hidden.
fn Sketch.is_in(self, scene: Switches) -> Bool {
  if @sort is :repeat { return true }
  not scene.ids(:hide).has(@id) and (scene.ids(:show).has(@id) or not @is_hidden)
}

fn Sketch.picks(self, row: Row) -> Bool { @sort is :panel or @only is none or @only == row.side }

// With `rows`, a repeat has to find one of them. Without, it's judged from the layout alone.
pub fn Sketch.has_id(self, id: Int, scene: Switches, rows: List<Row>? = none) -> Bool {
  picked = rows.map(seen => seen.filter(row => @picks(row)))
  if not @is_in(scene) or picked?.size == 0 { return false }
  if @sort is not :repeat and @id == id { return true }
  @sort is (:panel | :repeat) and @children.any(child => child.has_id(id, scene, picked))
}

pub fn missing_ids(scene: Switches, body: [Sketch]) -> List<Int> {
  scene.ids(:show).filter(id => not body.any(sketch => sketch.has_id(id, scene)))
}

pub fn without_missing_ids(take scene: Switches, body: [Sketch]) -> Switches {
  for id in missing_ids(scene, body) { scene.by_id[id - 1] = :leave }
  scene
}

pub fn Sketch.shows_name(self, row: Row, scene: Switches) -> Bool {
  @is_in(scene) and @picks(row) and match @sort {
    :panel | :repeat => @children.any(child => child.shows_name(row, scene))
    :name | :name_in_text => true
    :other_text => false
  }
}
