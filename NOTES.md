# Notes

## Open questions
- **Where do spare pixels go?** SPEC.md says that children, gaps and padding add up to the container, but a container of a fixed size can be larger than its contents. That isn't reported. The spare pixels go to children that fill, or else to the padding or the gaps, as the alignment says.
- **Who gives way when several names share too little room?** Earlier names keep their full form first.
- **Is one panel on top of another an obstruction?** It's taken to be deliberate. Only the areas that must stay clear are checked.

## Rules that must always hold
1. Children, gaps and padding add up to their container's size in whole pixels, or an overflow is reported.
2. If nothing is reported, no name is clipped, and nothing is outside its container or off the screen.
3. Nothing covers an area that must stay clear without being reported.
4. Hidden panels take no space.
5. A player's short name is used only when the full name doesn't fit.
6. A width is never guessed, and a misspelled name never makes a check pass.
