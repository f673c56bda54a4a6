// Small pieces of SVG. Points have y upward, as everywhere else, and are flipped as they're
// written.
import markup
import unicode
import vectors { vec2 }
import ./geometry { Vec }

pub const ink = "#22303c"

pub fn number(value: F64) -> Text { "{(value * 10.0).round() / 10.0 + 0.0}" }

pub fn xy(point: Vec) -> Text { "{number(point.x)} {number(-point.y)}" }

pub fn circle(center: Vec, radius: F64, fill: Str) -> Html {
  "<circle cx='{number(center.x)}' cy='{number(-center.y)}' r='{radius}' fill='{fill}'/>"
}

// A closed path that stays `margin` outside a counterclockwise ring of points.
pub fn path_around(ring: [Vec], margin: F64) -> Text {
  var steps = List<Text>()
  for at, corner in ring {
    before = outward(ring[(at + ring.size - 1) % ring.size], corner)
    after = outward(corner, ring[(at + 1) % ring.size])

    // An inside corner is mitered, unless it's so sharp that the miter would be a long spike.
    steps.push(
      if before.cross(after) < 0.0 and before.dot(after) > -0.9 {
        xy(corner + (before + after) * (margin / (1.0 + before.dot(after))))
      } else {
        "{xy(corner + before * margin)}A{margin} {margin} 0 0 0 {xy(corner + after * margin)}"
      }
    )
  }

  "M{steps.join("L")}Z"
}

fn outward(from: Vec, to: Vec) -> Vec { -(to - from).normalize_or_zero().perpendicular() }

// The slanting strokes below a level line that mark it as fixed.
pub fn hatching(left: Vec, width: F64) -> Html {
  var path = "", along = 10.0
  while along <= width {
    path += "M{xy(left + vec2(along, 0.0))}l-10 10"
    along += 10.0
  }

  "<path d='{path}' stroke-width='1'/>"
}

// An estimate for Helvetica, on the wide side, since the viewer chooses the font.
pub fn text_width(text: Str, font_size: F64) -> F64 {
  font_size * text.char_list().sum(c => ems(c))
}

fn ems(c: Char) -> F64 {
  match c {
    ' ' | ',' | '.' | '\'' | '(' | ')' | '[' | ']' | 'f' | 'i' | 'j' | 'l' | 'r' | 't' | 'I' => 0.34
    'm' | 'w' | 'M' | 'W' | '@' | '%' => 0.96
    'a'..='z' | '0'..='9' => 0.58
    else => 0.74 * F64(unicode.char_width(c))
  }
}
