// What a scene is made of, apart from any size or place. Each stage claims to keep a scene's
// outline, so that no element or text can be lost, added or changed on its way to the screen.
import ./style { Kind, Style }

pub spec data Outline {
  kind: Kind,
  line: Int,
  style: Style,
  full: Measured?,
  short: Measured?,
  named_rows: List<Int>,  // The roster's rows whose name it shows.
  flow: List<Outline>,
  anchored: List<Outline>,
}

pub spec data Measured { chars: List<Char>, width: Int?, height: Int }
