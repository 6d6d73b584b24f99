// Generated leagues, with a slow model of their list and drawing. It writes out each match's
// roster, and merges what the tool says of each one alone, going by the text of its lines.
import ./svg_reader { Picture, pictures_in }

type Few = Int where 0 <= it <= 2
type Length = Int where 1 <= it <= 4
type Tens = Int where 0 <= it <= 9

data Row { team: Few, role: Few, name_length: Length, has_short_name: Bool }

pub data Sample { rows: [Row; 6], has_one_per_role: Bool, sizes: [Tens; 7] }

pub fn Sample.layout(self) -> Text {
  """
    screen width=200 height=200 font=body \{
      row id=score width={@sizes[0] * 10} \{ each team \{ text "\{team}" } }
      panel id=blue \{ row \{ each player side=blue role=r0 optional \{ name width=..{@sizes[1] * 5} } } }
      row \{ each player side=red \{ box width=30 height=9 }; box width=20 height=5; box width=9 height=20 }
      panel id=tag x=100 y=100 width={@sizes[2] * 10} height={@sizes[3] * 10} \{
        row anchor=center x={@sizes[4]} \{ each player role=r1 optional \{ name } }
      }
    }
    scene game
    scene pause hide=score,tag
    """
}

pub fn Sample.clear(self) -> Text {
  "area map x={@sizes[5] * 10} y=0 width={1 + @sizes[6] * 10} height=90"
}

// The first two rows' teams differ, since a league needs two.
fn Sample.team(self, row: Int) -> Text {
  is_moved = row == 1 and @rows[1].team == @rows[0].team
  ["Owl", "Waves", "Tigr"][(@rows[row].team + if is_moved { 1 } else { 0 }) % 3]
}

fn Sample.name(self, row: Int) -> Text { "ABCDEF"[row..row + 1].repeat(@rows[row].name_length) }

fn Sample.row_source(self, row: Int) -> Text {
  short_name = if @rows[row].has_short_name { "s" } else { "" }
  "{@team(row)},r{@rows[row].role},{@name(row)},{short_name}\n"
}

const all_rows = [0, 1, 2, 3, 4, 5]

pub fn Sample.roster(self) -> Text {
  "team,role,name,short_name\n{all_rows.map(row => @row_source(row)).join("")}"
}

fn distinct_items<T: Equal + Copy>(items: [T]) -> List<T> {
  var kept = List<T>()
  for item in items { kept.push_unique(item) }
  kept
}

// The rows that can take this row's place, itself included.
fn Sample.rivals(self, row: Int) -> List<Int> {
  if not @has_one_per_role { return [row] }
  all_rows.filter(other => @team(other) == @team(row) and @rows[other].role == @rows[row].role)
}

fn Sample.is_starter(self, row: Int) -> Bool { @rivals(row)[0] == row }

fn Sample.lineups(self, team: Str) -> List<List<Int>> {
  var lineups: List<List<Int>> = [[]]
  for starter in all_rows.filter(row => @team(row) == team and @is_starter(row)) {
    lineups = lineups.flat_map(lineup => @rivals(starter).map(row => lineup + [row]))
  }

  lineups
}

fn Sample.lineup_name(self, lineup: [Int]) -> Text {
  substitutes = lineup.filter(row => not @is_starter(row)).map(row => @name(row))
  "{@team(lineup[0])} (with {substitutes.join(", ")})".replace(" (with )", "")
}

pub data Match { name: Text, roster: Text }

pub fn Sample.matches(self) -> List<Match> {
  var matches = List<Match>()
  for first in @teams() {
    for second in @teams().filter(team => team != first) {
      for blue in @lineups(first) {
        for red in @lineups(second) {
          rows =
            blue.map(row => "blue,{@row_source(row)}") + red.map(row => "red,{@row_source(row)}")
          matches.push(Match {
            name: "{@lineup_name(blue)} vs {@lineup_name(red)}",
            roster: "side,team,role,name,short_name\n{rows.join("")}",
          })
        }
      }
    }
  }

  matches
}

fn Sample.teams(self) -> List<Text> { distinct_items(all_rows.map(row => @team(row))) }

// What the tool printed and drew for one scene of one match.
pub data Alone { name: Text, list: Text, drawing: Text }

fn Alone.problems(self) -> List<Text> {
  @list.lines().filter_map(line => line.cut_text(". ").1.map(problem => Text(problem)))
}

fn Alone.short_names(self) -> List<Text> {
  @list.lines().filter(line => line.starts_with("  short name")).map(line => Text(line))
}

// No name here has a digit, so all numbers after the line's own are pixels.
fn without_pixels(problem: Str) -> Text {
  (start, some(rest)) = problem.cut(':') else panic("a colon follows the line number")
  "{start}:{rest.bytes.filter(byte => not byte.is_digit()).utf8_lossy()}"
}

fn pixels(problem: Str) -> Int {
  numbers = problem.bytes.split_where(byte => not byte.is_digit()).filter_map(run => run.to_int())
  if problem.contains(" needs ") { return numbers[1] - numbers[2] }
  if problem.contains(" covers ") { numbers[1] * numbers[2] } else { numbers[1..].sum() }
}

// One scene, with each of the league's matches.
pub data Section { scene: Text, matches: List<Alone> }

fn Section.kinds(self) -> List<Text> {
  distinct_items(@matches.flat_map(alone => alone.problems()).map(line => without_pixels(line)))
}

// Each line of this kind, with the position of its match.
fn Section.cases(self, kind: Str) -> List<(Int, Text)> {
  List.filled_by(@matches.size, at => at).flat_map(at => {
    @matches[at].problems().filter(line => without_pixels(line) == kind).map(line => (at, line))
  })
}

fn Section.worst(self, kind: Str) -> (Int, Text) {
  @cases(kind).sorted_by(((_, line)) => -pixels(line))[0]
}

fn Section.lines(self) -> List<Text> {
  kinds = @kinds()
  count: Text = if kinds.is_empty() {
    "no problems"
  } else {
    kinds.size.with_noun("problem", "problems")
  }

  var lines: List<Text> = ["{@scene}: {count}"]
  for at, kind in kinds {
    (worst, line) = @worst(kind)
    having = distinct_items(@cases(kind).map(each => each.0)).size.with_noun("match", "matches")
    lines += ["  {at + 1}. {line}", "     in {having}, worst in {@matches[worst].name}"]
  }

  lines + distinct_items(@matches.flat_map(alone => alone.short_names()))
}

pub fn Sample.list(self, sections: [Section]) -> Text {
  left_out = all_rows.filter(row => {
    tip = ", &quot;{@name(row)}&quot;</title>"
    not sections.any(section => section.matches.any(alone => alone.drawing.contains(tip)))
  })

  lines = ["league: {@teams().size} teams, {@matches().size} matches"]
    + sections.flat_map(section => section.lines())
    + left_out
      .filter(_ => left_out.size < all_rows.size)
      .map(row => { "not checked: \"{@name(row)}\", roster line {row + 2}" })
  "{lines.join("\n")}\n"
}

pub fn Section.pictures(self) -> List<Picture> {
  kinds = @kinds()
  var named = distinct_items(kinds.map(kind => @worst(kind).0)).sorted()
  if named.is_empty() { named.push(0) }

  named.map(at => {
    alone = @matches[at]
    shapes = pictures_in(alone.drawing)[0].shapes
    var picture = Picture { heading: "{@scene}: {alone.name}", shapes }
    for line in alone.problems() {
      number = 1 + (kinds.find(without_pixels(line)) else panic("each line has its kind"))
      picture.marks.push("{number}")
      picture.captions.push("{number}. {line}")
    }

    picture
  })
}
