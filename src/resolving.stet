// Works out what one scene shows: leaves out what's hidden, and measures the text.
import ./fonts { Font, NoWidth }
import ./layout { Element, Layout, Scene }
import ./notation { Mistake }
import ./sizing { Label, Line, Node, Origin }

type Resolver { scene: read Scene, fonts: read Map<Text, Font> }

// What an element inherits from those around it.
data Scope { path: List<Text> = [], font: Text? = none }

// Returns the screen's node. A Mistake's line is in the layout.
pub fn resolve(layout: Layout, scene: Scene, fonts: Map<Text, Font>) -> Node {
  Resolver { scene, fonts }.node(layout.screen, Scope {})
}

fn Resolver.add(self, edit nodes: List<Node>, element: Element, scope: Scope) {
  // A hidden element isn't among its container's children, so it has neither a size nor a gap.
  claim if not @scene.is_showing(element) { succeeds and identical(nodes, old nodes) }

  if @scene.is_showing(element) { nodes.push(@node(element, scope)) }
}

fn Resolver.node(self, element: Element, take scope: Scope) -> Node {
  if element.font is some(font) {
    if not @fonts.has(font) {
      fail mistake(element, "the widths file has no font named \"{font}\"")
    }

    scope.font = font
  }

  // A title, such as "lineup > card > name", names the element and the ids around it.
  title = (scope.path + [element.id else element.kind.name]).join(" > ")
  if element.id is some(id) { scope.path.push(id) }

  var children = List<Node>()
  for child in element.body { @add(edit children, child, scope) }

  origin = Origin { kind: element.kind, title, line: element.line }
  Node(origin, element.style, @label(element, scope), children)
}

fn Resolver.label(self, element: Element, scope: Scope) -> Label? {
  if element.kind is not :text { return none }
  Label { full: @measure(element.text, element, scope) }
}

fn Resolver.measure(self, text: Str, element: Element, scope: Scope) -> Line {
  font = scope.font
    else fail mistake(element, "this {element.kind.name} needs font=, on it or around it")
  size = @fonts[font].measure(text) catch NoWidth { char } {
    code = Int(char).hex(4).upper_ascii()
    fail mistake(element, "the font {font} has no width for \"{char}\" (U+{code}), in \"{text}\"")
  }

  Line { text, size }
}

fn mistake(element: Element, message: Str) -> Mistake { Mistake { line: element.line, message } }
