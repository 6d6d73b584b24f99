// Helpers that several modules' tests share.
import ./areas
import ./checking { Checked, Inputs }
import ./fonts
import ./layout
import ./placing { Placed }
import ./resolving
import ./roster
import ./sizing { Node }

// Latin characters are 5 px wide, and Korean ones 9.
pub const widths = `font body height=10 { range " " "~" 5; range 가 힣 9 }`

pub const players = """
  team,role,name,short_name
  T1,top,Alexander,Alex
  T1,mid,이상혁,상혁
  GEN,top,Bo,
  """

// Reads the four files from their texts.
pub fn inputs(
  overlay: Str,
  clear: Str = "",
  roster_text: Str = players,
  widths_text: Str = widths,
) -> Inputs {
  read = layout.read(overlay)
  Inputs(read, roster.read(roster_text), fonts.read(widths_text), areas.read(clear, read))
}

// Returns the screen of the first scene.
pub fn resolved(given: Inputs) -> Node {
  scene = given.layout.scenes[0]
  resolving.resolve(given.layout, scene, given.roster, given.known_filters, given.fonts, :at_widest)
}

// Has these elements, from line 2, on a screen of 200 by 100.
pub fn layout_with(body: Str) -> Text {
  "screen width=200 height=100 font=body \{\n{body}\n}\nscene game"
}

pub fn screen_with(body: Str) -> Placed {
  placing.place_screen(resolved(inputs(layout_with(body))))
}

// Checks that screen against the areas in `clear`.
pub fn checked(body: Str, clear: Str) -> Checked {
  given = inputs(layout_with(body), clear)
  checking.check(given, given.layout.scenes[0])
}

// This element and all those inside it, in the order that they're drawn.
pub fn everything(placed: Placed) -> List<Placed> {
  [placed] + placed.flow.flat_map(everything) + placed.anchored.flat_map(everything)
}
