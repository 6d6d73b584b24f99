// Helpers that several modules' tests share.
import ./areas
import ./checking { Checked, Inputs }
import ./fonts
import ./layout { Layout }
import ./placing { Placed }
import ./resolving
import ./roster

// Latin characters are 5 px wide, and Korean ones 9.
pub const widths = `font body height=10 { range " " "~" 5; range 가 힣 9 }`

pub const players = """
  team,role,name,short_name
  T1,top,Alexander,Alex
  T1,mid,이상혁,상혁
  GEN,top,Bo,
  """

fn layout_with(body: Str) -> Layout {
  layout.read("screen width=200 height=100 font=body \{\n{body}\n}\nscene game")
}

// Places these elements on a screen of 200 by 100.
pub fn screen_with(body: Str) -> Placed {
  read = layout_with(body)
  placing.place_screen(
    resolving.resolve(read, read.scenes[0], roster.read(players), fonts.read(widths), :at_widest)
  )
}

// Checks that screen against the areas in `clear`.
pub fn checked(body: Str, clear: Str) -> Checked {
  read = layout_with(body)
  inputs = Inputs {
    layout: read,
    roster: roster.read(players),
    fonts: fonts.read(widths),
    areas: areas.read(clear, read),
  }

  checking.check(inputs, read.scenes[0])
}
