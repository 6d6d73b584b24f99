// Draws the scenes as one SVG wireframe, one below another, each with its problems under it.
// A unit of the drawing is a pixel of the screen.
import markup
import unicode
import ./areas { Area }
import ./checking { Checked, Problem }
import ./discs { Discs }
import ./geometry { Both, Rect }
import ./placing { Placed, PlacedText }
import ./report
import ./season { Season }

// `em` is the size of the drawing's own captions, which grows with the screen.
data Sheet { screen: Rect, em: Int }

fn Sheet.margin(self) -> Int { 2 * @em }
fn Sheet.line_height(self) -> Int { @em * 3 / 2 }
fn Sheet.disc_radius(self) -> Int { @em * 2 / 3 }

pub fn svg(screen: Rect, scenes: [Checked]) -> Text {
  var drawing = Drawing(screen)
  for checked in scenes {
    numbers = List.filled_by(checked.problems.size, at => at + 1)
    drawing.add(report.heading(checked.scene, checked.problems.size), checked, numbers)
  }

  drawing.finish()
}

pub fn league_svg(screen: Rect, season: Season) -> Text {
  var drawing = Drawing(screen)
  for tally in season.tallies {
    for drawn in tally.matches_to_draw() {
      numbers = drawn.checked.problems.map(problem => tally.number_of(problem))
      drawing.add("{tally.scene}: {drawn.name}", drawn.checked, numbers)
    }
  }

  drawing.finish()
}

// What has been drawn so far. The width is without the margins.
type Drawing { sheet: Sheet, width: Int, height: Int = 0, parts: List<Html> = [] }

fn Drawing.new(screen: Rect) -> Drawing {
  Drawing { sheet: Sheet { screen, em: max(screen.x.size / 96, 10) }, width: screen.x.size }
}

// `numbers` has each problem's number in the list.
fn Drawing.add(edit self, heading: Str, checked: Checked, numbers: [Int]) {
  margin = @sheet.margin()
  @height += margin
  @parts.push("<text x='{margin}' y='{@height}' font-weight='bold'>{heading}</text>\n")
  @widen_for(heading)
  @parts.push(@sheet.scene(checked, numbers, @height))
  @height += @sheet.screen.y.size + 2 * margin

  for at, problem in checked.problems {
    line = report.problem_line(numbers[at], problem)
    @parts.push("<text x='{margin}' y='{@height}' fill='#ff8a8a'>{line}</text>\n")
    @widen_for(line)
    @height += @sheet.line_height()
  }
}

// A column of the captions' font is under two thirds of an em.
fn Drawing.widen_for(edit self, caption: Str) {
  @width = max(@width, unicode.display_width(caption) * @sheet.em * 2 / 3)
}

fn Drawing.finish(take self) -> Text {
  width = @width + 2 * @sheet.margin()
  parts = take @parts  // So that they're freed before the page is copied.
  page: Html = """
    <svg xmlns="http://www.w3.org/2000/svg" viewBox="0 0 {width} {@height}" font-family="sans-serif" font-size="{@sheet.em}" fill="#e8edf4">
    <rect width="{width}" height="{@height}" fill="#0d1117"></rect>
    {parts}</svg>

    """
  page.xml()
}

// The inner svg shows a margin around the screen, and keeps what's further out off the other
// scenes.
fn Sheet.scene(self, checked: Checked, numbers: [Int], top: Int) -> Html {
  var parts = List<Html>()
  draw_element(edit parts, checked.screen)
  for area in checked.areas { parts.push(@area(area)) }

  var discs = Discs(2 * @disc_radius(), @screen.x.size)
  for at, problem in checked.problems { parts.push(@problem(problem, numbers[at], edit discs)) }

  width = @screen.x.size + 2 * @margin()
  height = @screen.y.size + 2 * @em
  """
    <svg y="{top}" width="{width}" height="{height}" viewBox="{-@margin()} {-@em} {width} {height}">
    {parts}</svg>

    """
}

fn draw_element(edit parts: List<Html>, placed: Placed) {
  tip = element_tip(placed)
  shape = outline(placed.rect, tip)
  parts.push(match placed.origin.kind {
    :screen => "<g fill='#1a212c' stroke='#5b6778'>{shape}</g>\n"
    :panel => "<g fill='#2c5d94' fill-opacity='0.45' stroke='#7db7ff'>{shape}</g>\n"
    :box => "<g fill='#8b98ab' fill-opacity='0.45' stroke='#aab6c8'>{shape}</g>\n"
    :row | :column => "<g fill='none' stroke='#5b6778' stroke-dasharray='3'>{shape}</g>\n"
    :text | :name => "<g fill-opacity='0' stroke='#46566d'>{shape}</g>\n"
  })

  if placed.text is some(text) { parts.push(draw_text(text, tip)) }
  for child in placed.flow { draw_element(edit parts, child) }
  for child in placed.anchored { draw_element(edit parts, child) }
}

fn element_tip(placed: Placed) -> Text {
  rect = placed.rect
  var tip = "{placed.origin.title}: {rect.x.size}x{rect.y.size} at {rect.x.start},{rect.y.start}"
  if placed.text is some(text) { tip.add(", \"{text.label.full.text}\"") }
  tip
}

// The viewer won't have the broadcast's font, so the text is stretched to its measured width.
// Not every viewer can do that, so the width is shaded too. Both cover their element, so they have
// its tip.
fn draw_text(text: PlacedText, tip: Str) -> Html {
  rect = text.rect
  size = rect.y.size * 3 / 4
  baseline = rect.y.start + size
  shape: Html = """
    <text x="{rect.x.start}" y="{baseline}" font-size="{size}" textLength="{rect.x.size}" lengthAdjust="spacingAndGlyphs">{text.shown.text}</text>
    """
  marked: Html = "<g fill-opacity='0.12'>{outline(rect, tip)}</g><g><title>{tip}</title>{shape}</g>"
  if text.is_short() { "<g fill='#ffd166'>{marked}</g>\n" } else { "{marked}\n" }
}

fn Sheet.area(self, area: Area) -> Html {
  """
    <g fill="none" stroke="#4cd9a0" stroke-width="2" stroke-dasharray="8">{outline(area.rect, area.name)}</g>
    <text x="{area.rect.x.start + @em / 2}" y="{area.rect.y.end() - @em / 2}" fill="#4cd9a0">{area.name}</text>

    """
}

// The number is kept on the screen, even if the problem isn't. Each kind has its own corner, since
// one panel often has both.
fn Sheet.problem(self, problem: Problem, number: Int, edit discs: Discs) -> Html {
  shape = outline(problem.rect, problem.description)
  marked: Html = match problem.kind {
    :overflow => "<g fill='none' stroke='#ff5252' stroke-width='2'>{shape}</g>"
    :obstruction => "<g fill='#ff5252' fill-opacity='0.4' stroke='#ff5252'>{shape}</g>"
  }

  radius = @disc_radius()
  beside = if problem.kind is :overflow {
    problem.rect.x.start - radius / 2
  } else {
    problem.rect.x.end() + radius / 2
  }

  above = problem.rect.y.start - radius / 2
  corner = Both { x: beside.clamp(0, @screen.x.size), y: above.clamp(0, @screen.y.size) }
  Both { x, y } = discs.add(corner)
  """
    {marked}
    <circle cx="{x}" cy="{y}" r="{radius}" fill="#d92d2d"></circle>
    <text x="{x}" y="{y + @em / 4}" font-size="{@em * 3 / 4}" text-anchor="middle">{number}</text>

    """
}

// A viewer shows the tip when the pointer rests on the rectangle.
fn outline(rect: Rect, tip: Str) -> Html {
  """
    <rect x="{rect.x.start}" y="{rect.y.start}" width="{rect.x.size}" height="{rect.y.size}"><title>{tip}</title></rect>
    """
}
