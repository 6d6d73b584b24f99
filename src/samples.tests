// Helpers that several modules' tests share.
import ./fonts
import ./layout
import ./placing { Placed }
import ./resolving
import ./roster

// Latin characters are 5 px wide, and Korean ones 9.
pub const widths = `font body height=10 { range " " "~" 5; range 가 힣 9 }`

pub const players = """
  team,role,name,short_name
  T1,top,Alexander,Alex
  T1,mid,이상혁,상혁
  GEN,top,Bo,
  """

// Places these elements on a screen of 200 by 100.
pub fn screen_with(body: Str) -> Placed {
  read = layout.read("screen width=200 height=100 font=body \{\n{body}\n}\nscene game")
  placing.place_screen(
    resolving.resolve(read, read.scenes[0], roster.read(players), fonts.read(widths))
  )
}
