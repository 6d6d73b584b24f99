// Reads a drawing back, for tests.

pub fn unescaped(svg: Str) -> Text { svg.replace("&gt;", ">").replace("&quot;", "\"") }

// What the pointer gives on each rectangle and text, which is the nearest title on it or around it.
pub fn tips_in(svg: Str) -> List<Text> {
  var tips = List<Text>(), open: List<Text> = [""]
  for part in svg.split('<') {
    (tag, some(contents)) = part.cut('>') else continue
    if tag.starts_with("/") {
      tip = open.pop() else panic("each tag that's closed was opened")
      if tag is "/rect" | "/text" { tips.push(tip) }
      continue
    }

    if tag == "title" { open[open.size - 1] = unescaped(contents) }

    open.push(open[open.size - 1])
  }

  tips
}

// One screen of a drawing. `marks` are the numbers on its discs.
pub data Picture {
  heading: Text,
  shapes: List<Text> = [],
  marks: List<Text> = [],
  captions: List<Text> = [],
}

pub fn pictures_in(drawing: Str) -> List<Picture> {
  var pictures = List<Picture>()
  for line in drawing.lines() {
    words = line.trim_suffix("</text>").cut_last('>').1 else ""
    if line.contains("bold") {
      pictures.push(Picture { heading: words })
      continue
    }

    edit picture = pictures.last() else continue
    if line.contains("text-anchor") {
      picture.marks.push(words)
    } else if line.contains("#ff8a8a") {
      picture.captions.push(unescaped(words))
    } else if not line.contains("svg") {
      picture.shapes.push(line)
    }
  }

  pictures
}
