# overlay-check

overlay-check is a command that finds faults in an esports broadcast's on-screen graphics before they go on air. You describe the scoreboards and lineups as nested rows, columns and panels. It lays out each scene with a real roster, and finds the panels that clip names or cover important parts of the game. It prints a list of those problems, and draws every scene in one SVG wireframe.

## Checking a match
The command reads [four files](#the-four-files): the layout, the roster, the widths of the fonts' characters, and the areas of the screen that must stay clear. From the top of this project, these commands build it and run it on the files in example/:

    stet release -o out/overlay-check
    out/overlay-check example/final.layout --roster example/roster.csv \
      --widths example/fonts.widths --clear example/game.areas --drawing out/final.svg

It saves the drawing as out/final.svg, prints this list, and exits with 1:

    gameplay: 1 problem
      1. overflow, line 35: red_lineup needs 251 px of width but has 220, which clips "WanderingWombat"
      short name, line 8: "Marauder" for "MidnightMarauder"
      short name, line 8: "박지훈" for "철벽수문장박지훈"
    draft: no problems
    replay: 1 problem
      1. obstruction, line 50: sponsor covers 40x88 px of minimap, at 1620,968

Each scene has its own section, and the line numbers are the layout's. An *overflow* is an element that's too small for its contents, or that sticks out of its container. An *obstruction* is an element that covers an area that must stay clear. A player's *short name* is shown only where the full name doesn't fit, and isn't a problem. Add `--scene NAME` to check only that scene.

### Exit codes
| Code | Meaning |
|-|-|
| 0 | No problems were found. [Limits](#limits) says what that can miss. |
| 1 | There are problems. |
| 2 | The input is wrong. |
| 3 | The drawing or the list can't be written. |
| 141 | The list went to a pipe that was closed, as with `\| head`. |

### Players who weren't checked
After the last scene comes a line for each roster row whose name no checked scene shows, by `name` or by `{name}` in a text, clipped or not. With `Red` for `red` in WanderingWombat's row, gameplay has no problems, and the list ends with

    not checked: "WanderingWombat", roster line 9

That may be a slip or a substitute, so it isn't a problem. If the checked scenes show nobody's name, there are no such lines.

### The drawing
Panels are blue, clear areas green, short names yellow, and problems red and numbered. In a browser, rest the pointer on an element to see its size and position. A name or a text gives its text too, which for a short name is the full name. A row or a column gives them only on its outline, and an obstruction's red patch has a tip of its own.

## The four files
All four files are UTF-8. In all but the roster, a statement ends at a new line or `;`, a comment starts with `#`, and a value with spaces or a `#` goes in quotes. A `#` directly after a character of an unquoted word, as in `id=seed#1`, is refused.

### The layout
The layout has one screen, with the elements on it, and the scenes that show or hide some of them.

    block card {
      panel width=fill padding=6 { name; text "{role}" font=small }
    }

    screen width=1920 height=1080 font=body {
      column id=lineup anchor=left x=16 width=220 gap=6 {
        each player side=blue { use card }
      }
      panel id=paused hidden anchor=top padding=20 { text "일시 정지" }
    }

    scene gameplay
    scene draft hide=lineup
    scene replay show=paused

| Statement | Meaning |
|-|-|
| `screen { … }` | The whole picture, of a fixed size. Children with no anchor go top to bottom. |
| `panel { … }` | A visible surface, with its children top to bottom. |
| `row { … }`, `column { … }` | See-through, with their children left to right, or top to bottom. |
| `box` | A visible placeholder, such as a logo. |
| `text "…"` | One line. `{column}` is filled in from the roster, and `{{` and `}}` are braces. |
| `name` | The player's name, or the short name if the full one doesn't fit. |
| `each player { … }` | Repeats for each player, in the roster's order. |
| `each COLUMN { … }` | Repeats for each value of a column, such as `team`. Inside, only those players are seen. |
| `each … side=blue` | Keeps only the players with these values. A value that nobody has is refused, unless you add `optional`. |
| `block NAME { … }`, `use NAME` | Defines some elements once, above where they're used. |
| `scene NAME show=a,b hide=c` | A scene to check. It has all that isn't `hidden`, with these ids added and taken away. It's refused, whatever `--scene` says, if an id that it shows is only in blocks that the screen never uses, or inside what the scene hides or leaves hidden. |

| Setting | Meaning |
|-|-|
| `width=`, `height=` | `120`, a range such as `80..120`, `80..` or `..120`, or `fill` to grow into spare room. Without one, the contents decide. |
| `padding=` | `8`, or `4,8` for vertical and horizontal, or `1,2,3,4` clockwise from the top. |
| `gap=` | The pixels between children. |
| `align-x=`, `align-y=` | Where the contents go: `left` or `top` (the default), `center`, `right` or `bottom`, or `spread` along the container's direction. |
| `anchor=` | `top-left`, `top`, `top-right`, `left`, `center`, `right`, `bottom-left`, `bottom` or `bottom-right` of the container. An anchored element takes no room among its siblings. |
| `x=`, `y=` | Moves it inward from its anchor's edge, or right and down from the center. With no anchor, it's from the top left. |
| `font=` | Applies to everything inside too. |
| `digits=` | `exact` (the default), or `widest` for scores and clocks that change on air. Then each digit from 0 to 9, also from the roster, counts as wide as the widest of the ten, and the font needs widths for them all. They're still shown as written. Players' full and short names, by `name`, `{name}` or `{short_name}`, are always measured as written. Like a font, it applies to everything inside too, and the nearest one wins. |
| `id=`, `hidden` | For scenes and reports. Several elements may share an id. |

With `digits=widest`, a scene that has no problems at its widest digits is checked with all digits as typed too, since narrower digits can move a neighbor or bring back a full name. If it then has any, its problems, short names and drawing are those that it has without `digits=widest`. Otherwise they're those at the widest. In a league, that goes for each scene of each match.

### The roster
The roster is a CSV file with the columns `name` and `short_name`, which may be blank, and any others that the layout uses.

    side,role,name,short_name
    blue,미드,MidnightMarauder,Marauder

### The widths
Each font has a line height, and widths in pixels. A later entry overrides an earlier one. A character with no width is refused.

    font body height=28 {
      range " " "~" 11.8
      chars "iIl" 5.6
      range 가 힣 20
    }
    font small height=18 { range U+0020 U+007E 7.6; range U+AC00 U+D7A3 13 }

In `chars` and at a range's ends, Korean saved as separate letters is joined, and so is a letter with its combining mark. A character that Unicode's normalizing would replace even by itself, such as the Kelvin sign or a compatibility hanja, keeps its own code. Shown text is normalized, so a name with the Kelvin sign is measured with K's width.

### The clear areas
An area applies to every scene, unless it lists some.

    area minimap x=1620 y=780 width=300 height=300 scenes=gameplay,replay

## Checking a whole league
With `--league`, the roster holds every team, and the command checks each match that they could play:

    out/overlay-check example/final.layout --roster example/league.csv \
      --widths example/fonts.widths --clear example/game.areas --drawing out/league.svg \
      --league blue,red --one-per role

It lists each problem once, with the match in which it's worst:

    league: 4 teams, 26 matches
    gameplay: 4 problems
      1. overflow, line 35: red_lineup needs 251 px of width but has 220, which clips "WanderingWombat"
         in 4 matches, worst in 서울 타이거즈 vs Busan Waves (with WanderingWombat)
      2. overflow, line 31: blue_lineup needs 251 px of width but has 220, which clips "WanderingWombat"
         in 4 matches, worst in Busan Waves (with WanderingWombat) vs 서울 타이거즈
      3. overflow, line 23: scoreboard needs 971 px of width but has 960, which clips "Incheon Midnight Wolves"
         in 1 match, worst in Gwangju Thunderhawks vs Incheon Midnight Wolves
      4. overflow, line 23: scoreboard needs 971 px of width but has 960, which clips "Gwangju Thunderhawks"
         in 1 match, worst in Incheon Midnight Wolves vs Gwangju Thunderhawks
      short name, line 8: "Marauder" for "MidnightMarauder"
      short name, line 8: "박지훈" for "철벽수문장박지훈"
    draft: no problems
    replay: 3 problems
      1. obstruction, line 50: sponsor covers 40x88 px of minimap, at 1620,968
         in 26 matches, worst in 서울 타이거즈 vs Busan Waves
      2. overflow, line 23: scoreboard needs 971 px of width but has 960, which clips "Incheon Midnight Wolves"
         in 1 match, worst in Gwangju Thunderhawks vs Incheon Midnight Wolves
      3. overflow, line 23: scoreboard needs 971 px of width but has 960, which clips "Gwangju Thunderhawks"
         in 1 match, worst in Incheon Midnight Wolves vs Gwangju Thunderhawks

**Matches.** `--league` names two different sides. The roster needs a `team` column, with no blank cell and at least two teams, and can't have `side`. Each team meets each other team, once on either side. A match is checked as a roster of the first side's lineup and then the second's, with `side` filled in. A filter's value has to occur somewhere in the league, but needn't in each match. Any other wrong input in any match stops the run.

**Lineups.** A lineup is all of a team's rows, in order. With `--one-per COLUMN`, a team fields one row for each value that it has in that column, which can have no blank cell, and every such lineup is checked. A value's first row is the starter, and the others are substitutes, who take the starter's place in the order. Matches go in order of the first side's team, the second's, the first's lineup and the second's. Teams and players go as they first appear, and a lineup's last place changes fastest.

**The list.** A scene's problems whose lines differ only in their numbers of pixels are one problem. The list shows its worst line: the most pixels missing, sticking out over all sides together, or covered, and the earliest of a tie. Problems, and then short names, come once each in the order that they're first met. A row is listed as not checked if no checked scene of any match shows its name, unless they show nobody's. `--scene` and the exit codes are the same.

**The drawing** has, for each scene, the matches that its section names, or the first match if it has no problems. All of a match's problems are marked, with their own sizes and their numbers in the list.

## Limits
A run with no problems can still miss a fault, in these ways:
- **Other digits aren't laid out.** A scene is checked only as typed and, with `digits=widest`, at its widest, so another score could still cause a problem. Problems as typed are listed only once there are none at the widest.
- **Exit code 0 says nothing of players whose names no checked scene shows.** Look for `not checked` at the end of the list.
- **A repeat that finds nobody can leave out what a scene shows, with no sign.** That can happen with `optional`, or with two filters that no one player passes.
- **A hidden panel that no scene shows is never checked.**
- **One element over another isn't a problem,** even if it's over a name.
- **A blank `{short_name}` is measured as nothing,** even if the broadcast would show the full name there.
- **`chars` takes `A-Z` or `U+200B` as its separate characters.** Use `range` for a span or a code.
- **In a league, a slip in a team's name makes another team,** so the real lineup is never checked. Look at the count of teams in the list's first line.

There are limits of size too:
- Numbers go up to 1,000,000 px, and nesting to 200 levels. A scene has no limit on its elements.
- A league of more than 1,000,000 matches is refused.
- In a league, lines that clip different names are different problems. So one overflowing row of names can give thousands of them, with a huge drawing and the memory to match.

## What's proved and what's tested
Stet's prover checks these rules for every input:
- A scene passes only if nothing overflows or sticks out, and nothing covers an area that must stay clear.
- Children, gaps and padding fit in their container, in whole pixels, or an overflow is reported.
- Hidden elements take no space.
- A short name is shown only where the full name doesn't fit its room.
- The list and the exit code account for every problem that was found, in one match or in all of a league's.

Reading the files, sizing elements from their contents, aligning and anchoring them, working out a league's matches, a problem's wording and the drawing are only tested. So are two corners of a name's room in a row that's too narrow. The rest of this page gives the details.

### What's proved
The proofs start from the four files as they were read, and cover every run that gets as far as its list. They judge each element where the program put it. That alignment and anchors put it in the right place, and that its contents give it the right size, is only tested.

**What a scene has**
- It has exactly the elements that it should show, with those that are lined up in their order: all that isn't hidden, with its ids added and taken away, its blocks put in, and each repeat made for the right players. So a hidden element has neither a size nor a gap.
- Each text is what the layout and the roster say, in the nearest font around it. Its width is the sum of its characters' widths, rounded up once. A digit counts as wide as the widest of the ten where the nearest `digits=` is `widest`, unless it's in a player's full or short name or the scene is reported as typed. Any other has its own width. Measuring refuses a text if, and only if, one of its characters has no width, or it has a digit at its widest and one of the ten has none.
- At its widest digits, a text is measured at least as wide as it would be with any other digits in the same places, outside its names. That's about the text alone, and not where other digits would put its neighbors.
- It's checked against exactly the clear areas that list it or list no scene.

**Widest digits**
- A scene passes only if it has no problems at its widest digits, and none when every `digits=` is ignored.
- What's reported is wholly one of those two layouts, and the other rules here hold of it. A scene that passes is reported at its widest. That problems at the widest come before those as typed is only tested.

**What fits**
- No element is smaller than its set size or range. Only one that fills can be larger.
- In the direction that a container lines its children up, its overflow is exactly what they, the gaps and the padding add up to beyond its size. Each child starts at least the gap after the one before. If one fills and they fit, they add up to the size exactly.
- In the other direction, its overflow is exactly what its largest child and its padding need beyond its size.
- A text's overflow is exactly what it and its padding add up to beyond its element.
- A scene has no problems if, and only if, no element overflows, no anchored one sticks out, and its areas are clear. Then all text is inside its element, and every element is inside its container, up to the screen.
- Each element that overflows or sticks out is among the problems. The obstructions are exactly the pixels of the scene's areas that a panel, a box or some text is on, and each gives the line of an element that's on all of its pixels.

**Short names**
- A short name is shown only if it's narrower, and the full name is too wide both for its element and for the room that it could have had:
  - In a row that fits, a child has its own width and all that the row leaves over.
  - In a row that doesn't, a child has the width that it needs with short names. If it crosses an edge, its contents have only the space within its padding that isn't cut off.
  - An anchored element has as much as would stay in its container, or the part of it that's inside if that's more.
- A scene has no short name if everyone's full name would fit: nothing would be too wide for its set width or the screen, and each anchored element would stay in its container, at the size that the container has now.
- Full names never widen an element beyond the room that it's given, or at all if it's already too wide. That it's given the right room, so that a full name never makes a container overflow, is only tested. A full name can still leave too little room for what's anchored in a neighbor that fills, and that's reported.

**The list and the exit code**
- Without `--league`, the list has each scene that was asked for, or all of them, in the layout's order. Each has a heading with its count, a numbered line for each problem and a line for each short name. After them come the players who weren't checked, and there's nothing else.
- If those scenes show anybody's name, by `name` or `{name}`, the players listed are exactly the roster's other rows, in order. Otherwise none is. That each has the right line of the file is only tested.
- Apart from `--help`, the exit code is 0 or 1 only once that list is printed, and it's 1 exactly when one of those scenes has a problem, in a league in any of its matches.
- Wrong input writes neither the list nor the drawing. The drawing is saved only after it's found to be none of the four inputs.

**A league**
- Each scene that was asked for is checked in each match that the list counts, just as it would be with that match's roster alone. Which matches a league has, and their rosters and names, is only tested.
- Each problem of each match is counted under a line that's at least as bad, and a line's count is exactly the matches that have its problem. Telling which problems are one, and how bad each is, is only tested.
- Each line shown is a real problem of the match named under it.
- The list has the counts, then each scene's heading, its problems and exactly the short-name lines that some match has, once each. Then come exactly the players whose names no match shows, unless none shows any, and there's nothing else. Which row of the league's roster each player of a match comes from is only tested.

### What's only tested
- The four files and the command line are read rightly, so that anything misspelled is refused, and valid input isn't. A widths entry changes only the characters that it gives.
- A scene is refused exactly when it shows an id that can't appear. An id in a repeat that finds nobody is accepted.
- Earlier names get room before later ones.
- A full name does give way where it's cut off and the short one would help.
- In two corners of a row that doesn't fit, the program gives names more room than the proof asks: in a child that has grown by filling, and in a row that's itself in a child that's cut off.
- After its line number, a problem's line has the right title, sizes, clipped texts and area's name.
- A league's matches, problems and short names come in the right order, a tie goes to the earliest, and the limit on matches is kept.
- Wrong input exits with 2, and a failed write with 3.
- The drawing shows what was laid out and found.

Generated layouts, with blocks, widest digits, several scenes and clear areas, are compared with a slow model for every element's place, every choice of name, the sizes and clipped names of each element that's too small, and every pixel of each area. Generated scoreboards' lists and drawings with `digits=widest` are compared with those without it. Generated leagues' lists and drawings are compared with what each of their matches gives alone.

Memory is only measured by hand. With the example's layout and five players a team, 870 matches and 999,000 both take 13 MB.

Arithmetic and indexes that aren't proved safe are checked at run time.
