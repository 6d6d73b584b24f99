# Notes

## Open questions
None.

## Rules that must always hold
1. Children, gaps and padding add up to their container's size in whole pixels, or an overflow is reported.
2. If nothing is reported, no name is clipped, and nothing is outside its container or off the screen.
3. Nothing covers an area that must stay clear without being reported.
4. Hidden panels take no space.
5. A player's short name is used only when the full name, as written, doesn't fit, also in a scene that has an overflow.
6. Showing a name in full never makes a row wider than its room, or an overflowing row wider than it was.
7. A width is never guessed, and a misspelled keyword, setting, id, scene, font or column is refused, and not skipped.
8. If a run shows anybody's name, each roster row is either shown by name or listed as not checked, and never both.
9. A scene that's checked has every id that it shows, unless a repeat found nobody.
10. A league's list counts each problem that any match has when checked alone. The line shown for it is at least as bad, and is a real problem of the match named under it.
11. Memory doesn't grow with matches that bring nothing new to the list.
12. With `digits=widest`, a scene passes only if it has no problems as typed, and none with each score or clock at least as wide as any other digits in the same places would make it.
13. A widths entry changes only the characters that it gives.

Rules 1 to 6 hold of whichever layout of a scene is reported, at its widest digits or as typed.

## Other rules
- A character's width has up to 6 decimals. There's no kerning or wrapping.
- A text is refused at its first character that can't be measured. For a digit at its widest, the lowest one that's missing is named.
- On `each`, `digits=` is a filter on a column of that name, as `font=` is.
- Text is normalized to NFC, so Korean that's saved as separate letters is measured as syllables, and matches in any file and in `--scene`. Roster cells are trimmed, and blank rows of any length are skipped, above the headings too.
- In the widths file, a character that keeps its own code joins nothing on either side. So the Kelvin sign with an accent after it is two characters, and so is `e` with the tone mark U+0341.
- In all but the roster, a line may end in LF, CR LF or CR. The roster refuses a CR by itself.
- Nothing is squeezed. Contents that don't fit keep their sizes, and spill right or down whatever the alignment. Text that reaches into the padding counts as clipped.
- An overflow names the texts that it clips, also those that are anchored inside its lined-up children. An element that sticks out is listed with the pixels at each side, and without its texts.
- What spills still counts as covering a clear area. Touching an area's edge doesn't.
- A panel that covers an area is listed once, and its contents only where they reach beyond it.
- Spare pixels aren't reported. They go first to full names, earlier ones before later ones. The rest go to children that fill, which come out as equal as their contents allow, or else to the padding or the gaps, as the alignment says. Odd pixels go to the earliest children or gaps, and centering rounds left and up.
- A full name that fits doesn't give way to avoid a problem elsewhere, such as a neighbor left too narrow for what's anchored in it, or a panel widened into a clear area. That problem is reported.
- In a row that's too narrow even for short names, each child keeps the width that it needs with them, and its full names share the part of that width that isn't cut off by a container's padding or edge, or by the screen. Only the amount counts, and not where in the child a name sits. An exact fit counts. If the child crosses an edge:
  - Its contents have the part of the space within its padding that isn't cut off, whether its width is set or not. What's anchored in it has all of the child that isn't cut off, padding included.
  - A container further inside needs all of its padding out of that part if it's sized by its contents. One with a set width needs none, unless it's such a child itself.
  - A container's set width doesn't keep a name whole, but a name's own width or `width=fill` does.
- Outside such a child, a row that fits in a container with a set width has that room, even if the container sticks out.
- If neither of a player's names fits, the narrower is shown and the overflow is reported. `{name}` in a text is always the full name.
- An anchor ignores its container's padding, and adds nothing to its size. An anchored element that leaves its container is an overflow.
- What's inside a hidden element stays hidden, even if the scene shows its id for another element. A container whose children are all hidden keeps its own padding and gap.
- Fonts, columns and widths are looked up only for what a checked scene shows. Both of a player's names have to be measurable.
- Players are listed as not checked by rows, so of two rows with one name, just one may be. A `{name}` shows every row that's seen where it stands, such as both of them inside `each name`. `{short_name}` shows none.
- A clear area has to be wholly on the screen. The file may be empty.
- In the drawing, a problem's number moves sideways if it would hide an earlier one, unless that line of the screen is full.
- Only `--scene` can be given more than once, and its scenes are listed once each, in the layout's order.
- Wrong input stops the run at its first mistake, which in a league is in the earliest match that has one. It leaves an earlier drawing as it was. The drawing never replaces an input.
- The sides of `--league` are normalized and trimmed, like the roster cells that they become. The column of `--one-per` is only normalized, and can't be one with no heading.
- A league's problems are compared by what their lines say. So sticking out at different sides makes different problems, two areas with one name count as one, and clipped texts after the fifth matter only by their number.
- In a league's drawing, a match's problems keep that match's order, and those that are one problem in the list share its number.
