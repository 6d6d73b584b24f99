# Reviews

Nothing below is open. The drawing's bug and questions 1 to 3 have been fixed, and the owner has settled 4 to 11 as they stand.

## 2027-01-07, at 5e632e8: no bug found

### What was tried
- 12,325 random layouts, against a separate model written from README.md and NOTES.md. Every size, place and exit code agreed. No name was shortened where the scene's widths would all have fitted with it in full, and no element was left too narrow where short names would have made all the widths fit.
- 115 random leagues with substitutes, against each of their matches run alone. The lines, counts, worst matches and order agreed. With the example's layout, a league of 92,160 matches took 4 s and 14 MB.
- Rosters with a byte-order mark, CR LF, quotes, line breaks, markup, control characters, UTF-16 and CP949. Odd numbers, a comment at the very end, and nesting of 200 and 201 levels.
- A drawing that's an input by a link, a hard link or standard input. Pipes as inputs, a missing folder, and a full or closed output.
- The drawings of the random runs were well-formed XML, and the layouts' sizes were read back from them. Nobody has looked at one, since there's no SVG renderer here.

### For the owner to decide
Each of these follows README.md or NOTES.md as written, but could hurt a user. Unless it says otherwise, the screen is `screen width=200 height=100 font=b`, every character is 5 px wide and 10 high, and the one player is Alexander, or Alex for short.

1. **`digits=widest` can hide a real obstruction.** Only the widest case is laid out, and things move when the digits are narrower. With 10 px digits and a 2 px `1`, each of these reports an obstruction as typed, but has no problems and exits with 0 once the screen has `digits=widest`. Should the digits be checked as typed too?
   - `row { text "11"; box width=10 height=40 }`, with an area at `x=0 y=20 width=20 height=50`. At 11 the box is on the area.
   - `panel width=..60 { row { each player { name }; text "11" } }`, with an area at `x=45 y=0 width=50 height=50`. The wide score shortens the name, so the panel shrinks. At 11 the full name is back, and the panel covers 4x10 px.
   - `panel width=..30 { each player { name } }` for Ash11, or Ash, with an area at `x=16 y=0 width=50 height=50`. A name's digits never change, so on air the panel always covers 3x10 px.
2. **A `#` inside a word starts a comment.** The line `panel id=seed#1 width=10 { each player { name } }` is read as an empty panel, and the run exits with 0. With `seed1` it reports a clipped name. Should a `#` with no space before it be refused?
3. **Normalizing the widths file can overwrite other characters' widths.** Should single characters and the ends of a range be taken as they're written?
   - After `range 가 힣 20`, add a range of 16 px for the compatibility hanja, with U+F900 and U+FAFF typed as characters. Its start becomes U+8C48, so it takes in all of Hangul. 김하늘 needs 60 px, but passes in `name width=50`. Typed up to U+FA0B, the range is refused as ending before it starts. `U+` codes avoid both.
   - After `chars K 14`, a width of 12 for the Kelvin sign lets KKKK, which needs 56 px, pass in 50.
4. **With `optional`, a slip can leave a scene unchecked with no sign.** Where the roster says `red`, `each player side=Red optional { name id=n hidden width=1 }` and `scene s show=n` print just `s: no problems`. Nobody is listed as not checked, since no name is shown. Nor is the player listed if some other element shows the name.
5. **A name that's covered by another element passes.** In `panel { each player { name }; box anchor=right width=20 height=10 }`, the box is on 20 of the name's 45 px, and there are no problems.
6. **One fault can fill a league's list and drawing,** since lines that clip different names are different problems. Take 10 teams with two players for each of five roles, and `--one-per role`. Add `row anchor=bottom width=500 gap=20 { each player { text "{name}" } }` to the example's screen. The list goes from 41 problems to 15,453, the drawing from under 1 MB to 254 MB, and memory to about 1 GB. Should the drawing have a limit on its matches?

## 2027-01-07, at 669af8f: one small bug, in the drawing

### Bug: the pointer can't get the size and position of a name or a text
- **Input:** README.md's first command. In gameplay, the element under the pointer is WanderingWombat's name, anywhere inside it.
- **Right answer:** `red_lineup > WanderingWombat > card > name: 183x28 at 1746,517`. README.md says "rest the pointer on an element to see its size and position", and the list gives the size of neither this name nor any that fits.
- **What it did:** The topmost rectangle there, which is filled and covers all 183x28 px, has only the tip `WanderingWombat`. The size is left on the outer half pixel of the outline. All 23 names and texts of that scene are the same, as is any that's sized by its contents and has no padding.

This was read from the SVG's shapes and their order. There's no browser here to rest a pointer in.

### What was tried
All of it ran on a release build. The lists and exit codes showed no bug.
- The example's drawing, its league's, and one with nine crowded or off-screen problems, rendered with librsvg and looked at. They agree with their lists. A later problem's outline can cross an earlier number and make it hard to read. There's no Korean font here, so Hangul wasn't seen.
- The example's four files, cut short at each of their 2,754 bytes, and 12,000 random edits of them, some as leagues. Nothing panicked, each refusal was one line with no list or drawing, and each drawing was well-formed.
- 1,000 rosters with blank rows and cells of several lines, alone and as leagues. Each `not checked` line had the right line of the file.
- Options in any order, dangling links, eight runs saving one drawing at once, and a save that fails partway, which kept the earlier drawing.
- 2,000 scenes with 200 areas and 101 large fonts, which took under a second.

### For the owner to decide
These are besides the six above, and use the same screen and font. Each follows the documents as written, and exits with 0 where something would be clipped.

7. **`chars` takes a code or a span as its separate characters.** `range` accepts `U+` codes, so it's natural to give an invisible character as `chars U+200B 0`. That makes U, +, 2, 0 and B 0 px wide, and BUBU20, which needs 30 px, passes in `name width=20`. After `chars A-Z 9`, WOLF keeps its earlier widths, and passes in 30 px where `range A Z 9` needs 36. Should these forms be refused?
8. **In a league, a slip in a team's name splits the team, and its real lineup is never checked.** Take `each team { row width=80 { each player { name } } }`, with Alexander and Alexandra in Waves, no short names, and a second team. That overflows by 10 px. With `waves` in her row there are no problems, nobody is listed as not checked, and the only sign is `3 teams`. Should the list give each team and its size?
9. **A hidden panel that no scene shows is never checked, and nothing says so.** `panel id=mvp hidden width=10 font=nope { text "{nmae}" }` with only `scene s` prints `s: no problems`. Should such ids be listed as not checked, as players are?
10. **Two filters can drop what a scene asks to show, even without `optional`.** Take `each player { name }` and `each player side=red role=mid { panel id=mvp hidden width=1 { name } }`, with `scene s show=mvp`. If blue's row says `mid` and red's says `Mid`, it prints only `s: no problems`. Should a scene say when an id that it shows came out empty?
11. **A blank `{short_name}` is measured as nothing.** For a player with no short name, `text "{short_name}" width=10` passes. If the broadcast shows the full name there, it's clipped. Should it be measured as the full name?
