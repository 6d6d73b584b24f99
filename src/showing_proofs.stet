// The induction behind `trials_agree`, with a lemma for each step of working out a scene.
part of showing

proof fn element_agrees(typed: Showing, element: Element, outer: Around) {
  require not typed.layout.has_widest_digits, not element.mentions_widest(), outer.digits is :exact
  claim typed.element(element, outer) == typed.at_widest().element(element, outer)
  decreases (max(outer.levels_left, 0), 1, 0)

  body_agrees(typed, element.body, Around { ..outer, font: element.font else outer.font })
}

proof fn body_agrees(typed: Showing, body: [Part], around: Around) {
  require not typed.layout.has_widest_digits,
    not layout.mentions_widest(body),
    around.digits is :exact
  claim typed.body(body, around) == typed.at_widest().body(body, around)
  decreases (max(around.levels_left, 0), 0, 0)

  if around.levels_left <= 0 { return }
  inner = Around { ..around, levels_left: around.levels_left - 1 }
  prove every part in body {
    typed.part(part, inner) == typed.at_widest().part(part, inner)
  } by {
    part_agrees(typed, part, inner)
  }
}

proof fn part_agrees(typed: Showing, part: Part, around: Around) {
  require not typed.layout.has_widest_digits, not part.mentions_widest(), around.digits is :exact
  claim typed.part(part, around) == typed.at_widest().part(part, around)
  decreases (max(around.levels_left, 0), 2, 0)

  match part {
    :element(element) => element_agrees(typed, element, around)
    :repeat(repeat) => {
      groups_agree(typed, repeat, around.rows)
      repeated_agrees(typed, repeat.body, typed.groups(repeat, around.rows), around)
    }
    :use(block, _) => body_agrees(typed, typed.layout.blocks.get(block) else [], around)
  }
}

proof fn repeated_agrees(typed: Showing, body: [Part], groups: [[Int]], around: Around) {
  require not typed.layout.has_widest_digits,
    not layout.mentions_widest(body),
    around.digits is :exact
  claim typed.repeated(body, groups, around) == typed.at_widest().repeated(body, groups, around)
  decreases (max(around.levels_left, 0), 1, groups.size)

  rows = groups.last() else return
  body_agrees(typed, body, Around { ..around, rows })
  repeated_agrees(typed, body, groups[..groups.size - 1], around)
}

proof fn groups_agree(typed: Showing, repeat: Repeat, rows: [Int]) {
  claim typed.groups(repeat, rows) == typed.at_widest().groups(repeat, rows)

  kept = rows.filter(row => typed.passes(row, repeat.filters))
  prove kept == rows.filter(row => typed.at_widest().passes(row, repeat.filters))
  if repeat.column is some(column) { values_agree(typed, column, kept) }
}

proof fn values_agree(typed: Showing, column: Text, rows: [Int]) {
  claim typed.values(column, rows) == typed.at_widest().values(column, rows)

  if rows.size > 0 { values_agree(typed, column, rows[..rows.size - 1]) }
}
