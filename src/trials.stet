// The two ways to lay out a scene, and when one of them is enough.
//
// All but Trial is here only to save time. A layout with no digits=widest comes out the same both
// ways, so laying it out twice would double the work for nothing.
import ./layout { Element, Layout, Part }
import ./showing { Around, Showing }

// As typed, every `digits=` is ignored.
pub type Trial = at_widest | as_typed

pub spec fn can_differ(layout: Layout) -> Bool {
  mentions_widest([:element(layout.screen)])
    or any _, body in layout.blocks { mentions_widest(body) }
}

spec fn mentions_widest(body: [Part]) -> Bool {
  any part in body {
    match part {
      :element(element) => element.digits is some(:widest) or mentions_widest(element.body)
      :repeat(repeat) => mentions_widest(repeat.body)
      :use(_, _) => false
    }
  }
}

pub fn are_both_needed(layout: Layout) -> Bool {
  claim result == can_differ(layout)

  layout.screen.digits is some(:widest)
    or has_widest(layout.screen.body)
    or layout.blocks.any((_, body) => has_widest(body))
}

fn has_widest(body: [Part]) -> Bool {
  claim result == mentions_widest(body)

  body.any(part => match part {
    :element(element) => element.digits is some(:widest) or has_widest(element.body)
    :repeat(repeat) => has_widest(repeat.body)
    :use(_, _) => false
  })
}

// This goes by induction, with a lemma below for each step of working out a scene.
pub proof fn show_the_same(showing: Showing) {
  require not can_differ(showing.layout)
  claim showing.screen(:as_typed) == showing.screen(:at_widest)

  element_agrees(showing, showing.layout.screen, showing.around_screen(:as_typed))
}

spec fn at_widest(around: Around) -> Around { Around { ..around, trial: :at_widest } }

proof fn element_agrees(showing: Showing, element: Element, outer: Around) {
  require not can_differ(showing.layout), outer.digits is :exact
  require not mentions_widest([:element(element)])
  claim showing.element(element, outer) == showing.element(element, at_widest(outer))
  decreases (max(outer.levels_left, 0), 1, 0)

  body_agrees(showing, element.body, Around { ..outer, font: element.font else outer.font })
}

proof fn body_agrees(showing: Showing, body: [Part], around: Around) {
  require not can_differ(showing.layout), around.digits is :exact, not mentions_widest(body)
  claim showing.body(body, around) == showing.body(body, at_widest(around))
  decreases (max(around.levels_left, 0), 0, 0)

  if around.levels_left <= 0 { return }
  inner = Around { ..around, levels_left: around.levels_left - 1 }
  prove every part in body {
    showing.part(part, inner) == showing.part(part, at_widest(inner))
  } by {
    part_agrees(showing, part, inner)
  }
}

proof fn part_agrees(showing: Showing, part: Part, around: Around) {
  require not can_differ(showing.layout), around.digits is :exact, not mentions_widest([part])
  claim showing.part(part, around) == showing.part(part, at_widest(around))
  decreases (max(around.levels_left, 0), 2, 0)

  match part {
    :element(element) => element_agrees(showing, element, around)
    :repeat(repeat) =>
      repeated_agrees(showing, repeat.body, showing.groups(repeat, around.rows), around)
    :use(block, _) => body_agrees(showing, showing.layout.blocks.get(block) else [], around)
  }
}

proof fn repeated_agrees(showing: Showing, body: [Part], groups: [[Int]], around: Around) {
  require not can_differ(showing.layout), around.digits is :exact, not mentions_widest(body)
  claim showing.repeated(body, groups, around) == showing.repeated(body, groups, at_widest(around))
  decreases (max(around.levels_left, 0), 1, groups.size)

  rows = groups.last() else return
  body_agrees(showing, body, Around { ..around, rows })
  repeated_agrees(showing, body, groups[..groups.size - 1], around)
}
