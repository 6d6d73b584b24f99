// Helpers that several modules' tests share.
import ./fonts
import ./layout
import ./placing { Placed }
import ./resolving

// Latin characters are 5 px wide, and Korean ones 9.
pub const widths = `font body height=10 { range " " "~" 5; range 가 힣 9 }`

// Places these elements on a screen of 200 by 100.
pub fn screen_with(body: Str) -> Placed {
  read = layout.read("screen width=200 height=100 font=body \{\n{body}\n}\nscene game")
  placing.place_screen(resolving.resolve(read, read.scenes[0], fonts.read(widths)))
}
