// Reads a sheet back as a viewer would show it. It shares no code with the drawing, and keeps SVG's
// own coordinates, with y downward.
import vectors { Vec2, vec2 }

pub type Spot = Vec2<F64>

// Each stroke of a path is a list of corners, with arcs cut into short sides.
pub data DrawnLink { fill: Text, paths: List<List<List<Spot>>>, is_dashed: Bool }
pub data DrawnPin { center: Spot, radius: F64, is_pivot: Bool }
pub data Row { heading: Text, swatch: Text? = none, detail: Text = "" }

pub data Reading {
  links: Map<Int, DrawnLink> = Map(),  // in the order that they're painted
  rams: List<DrawnLink> = [],          // Each has its barrel's fill, and that's its last path.
  pins: List<DrawnPin> = [],
  labels: Map<Text, Spot> = Map(),
  rows: List<Row> = [],
}

pub fn read_sheet(document: Str) -> Reading {
  var reading = Reading {}
  for line in document.lines() {
    if between(line, "<g id='link-", "'")?.to_int() is some(number) {
      expect not reading.links.has(number - 1) and reading.rams.is_empty()  // Rams are on top.
      reading.links[number - 1] = drawn_link(line, attribute(line, "fill"))
    } else if line.starts_with("<g id='ram-{reading.rams.size + 1}'") {
      fills = line.split_text("<path").list()[1..].map(path => attribute(path, "fill"))
      reading.rams.push(drawn_link(line, fills[fills.size - 1]))
    } else if line.starts_with("<g id='pin-{reading.pins.size + 1}'") {
      reading.pins.push(DrawnPin {
        center: vec2(float(attribute(line, "cx")), float(attribute(line, "cy"))),
        radius: float(attribute(line, "r")),
        is_pivot: line.count("<circle") == 2,
      })
    } else if between(line, "<text transform='translate(", ")") is some(place) {
      [x, y] = place.words().map(float) else panic("a label has an x and a y")
      reading.labels[content(line)] = vec2(x, y)
    } else if line.contains("font-size='14' font-weight='bold'") {
      reading.rows.push(Row { heading: content(line) })
    } else if line.starts_with("<rect x=") {
      reading.rows[reading.rows.size - 1].swatch = attribute(line, "fill")
    } else if line.contains("font-size='14' font-weight='normal'") {
      edit row = reading.rows[reading.rows.size - 1]
      row.detail = "{row.detail} {content(line)}".trim()
    }
  }

  reading
}

// All of the file but the values of its fills.
pub fn without_fills(document: Str) -> List<Text> {
  var parts = List<Text>()
  for part in document.split_text(" fill='") {
    parts.push(if parts.is_empty() { part } else { part.cut('\'').1 else panic("a fill ends") })
  }

  parts
}

fn drawn_link(line: Str, fill: Str) -> DrawnLink {
  DrawnLink {
    fill,
    paths: line.split_text("<path").list()[1..].map(path => strokes_of(attribute(path, "d"))),
    is_dashed: line.contains("stroke-dasharray"),
  }
}

pub fn Reading.detail(self, heading: Str) -> Text? {
  @rows.first_where(row => row.heading == heading)?.detail
}

fn between(text: Str, start: Str, end: Str) -> Text? {
  (_, rest) = text.cut_text(start)
  (try rest).cut_text(end).0
}

fn attribute(element: Str, name: Str) -> Text {
  between(element, " {name}='", "'") else panic("an attribute is missing")
}

fn content(line: Str) -> Text {
  (line.cut_text("</text>").0.cut_last('>').1 else "").replace("&#39;", "'").replace("&quot;", `"`)
}

fn float(text: Str) -> F64 { text.to_float() else panic("expected a number") }

fn strokes_of(path: Str) -> List<List<Spot>> {
  var spaced: Text = path, strokes = List<List<Spot>>(), here = vec2(0.0, 0.0)
  for letter in "MLAlhvZ".chars { spaced = spaced.replace("{letter}", ";{letter} ") }
  for step in spaced.split(';').list()[1..] {
    if step[0] == 'M' { strokes.push([]) }
    edit stroke = strokes[strokes.size - 1]
    match (step[0], step[1..].words().map(float)) {
      ('M' | 'L', [x, y]) => stroke.push(vec2(x, y))
      ('l', [x, y]) => stroke.push(here + vec2(x, y))
      ('h', [x]) => stroke.push(here + vec2(x, 0.0))
      ('v', [y]) => stroke.push(here + vec2(0.0, y))
      ('A', [radius, _, _, large, sweep, x, y]) if large == 0.0 =>
        stroke += short_arc(here, vec2(x, y), radius, if sweep == 0.0 { 1.0 } else { -1.0 })
      ('Z', []) => {}
      else => panic("an unknown step in a path")
    }

    here = stroke[stroke.size - 1]
  }

  strokes
}

// The corners after `from`. It halves the arc until it's nearly straight.
fn short_arc(from: Spot, to: Spot, radius: F64, side: F64) -> List<Spot> {
  chord = to - from
  if chord.length() < 6.0 { return [to] }
  bulge = radius - max(radius * radius - chord.length_squared() / 4.0, 0.0).sqrt()
  middle = from.mix(to, 0.5) + chord.normalize_or_zero().perpendicular() * (side * bulge)
  short_arc(from, middle, radius, side) + short_arc(middle, to, radius, side)
}

fn sides_of(corners: [Spot]) -> List<(Spot, Spot)> {
  List.filled_by(corners.size, at => (corners[at], corners[(at + 1) % corners.size]))
}

pub fn DrawnLink.is_gray(self) -> Bool {
  [least, _, most] = [1, 3, 5]
      .map(at => @fill[at..at + 2].parse_digits(16) else panic("a link's fill is in hex"))
      .sorted()
    else panic("there are three channels")
  most - least < 40
}

// Whether the spot is filled, by SVG's nonzero rule.
pub fn DrawnLink.covers(self, spot: Spot) -> Bool {
  @paths.any(strokes => {
    winding = strokes.flat_map(sides_of).sum(((a, b)) => {
      turn = (b - a).cross(spot - a)
      Int(a.y <= spot.y < b.y and turn > 0.0) - Int(b.y <= spot.y < a.y and turn < 0.0)
    })

    winding != 0
  })
}

// How far the spot is from any of the link's ink.
pub fn DrawnLink.distance_to(self, spot: Spot) -> F64 {
  if @covers(spot) { return 0.0 }
  @paths
      .flat_map(strokes => strokes.flat_map(sides_of))
      .map(((a, b)) => {
        along = (spot - a).dot(b - a) / max((b - a).length_squared(), 1e-9)
        (spot - a.mix(b, along.clamp(0.0, 1.0))).length()
      })
      .min()
    else F64.infinity()
}

// Whether all that's painted after the link stays more than `gap` away from the spot.
pub fn Reading.is_open(self, link: Int, spot: Spot, gap: F64) -> Bool {
  var is_later = false
  for index, drawn in @links {
    if is_later and drawn.distance_to(spot) <= gap { return false }
    if index == link { is_later = true }
  }

  @rams.all(ram => ram.distance_to(spot) > gap)
    and @pins.all(pin => (pin.center - spot).length() - pin.radius > gap)
}

// Whether the link's fill shows at some spot of a grid, with `gap` to spare.
pub fn Reading.shows_fill(self, link: Int, spacing: F64, gap: F64) -> Bool {
  drawn = @links[link]
  corners = drawn.paths.join([]).join([])
  var low = corners[0], high = corners[0]
  for corner in corners { (low, high) = (low.min(corner), high.max(corner)) }

  var spot = low
  while spot.y <= high.y {
    if drawn.covers(spot) and @is_open(link, spot, gap) { return true }
    spot = if spot.x < high.x {
      vec2(spot.x + spacing, spot.y)
    } else {
      vec2(low.x, spot.y + spacing)
    }
  }

  false
}

// How many pixels of the link's outline show.
fn Reading.outline_shown(self, link: Int) -> F64 {
  @links[link].paths.join([]).flat_map(sides_of).sum(((a, b)) => {
    spots = List.filled_by(10, step => a.mix(b, (F64(step) + 0.5) / 10.0))
    (b - a).length() * F64(spots.count(spot => @is_open(link, spot, 2.0))) / 10.0
  })
}

// The link shows its own fill and outline, and its name is on a part that shows.
pub fn Reading.expect_plainly_seen(self, link: Int, name: Str) {
  expect @shows_fill(link, spacing: 8.0, gap: 15.0)
  expect @outline_shown(link) >= 60.0
  expect @links[link].covers(@labels[name]) and @is_open(link, @labels[name], 4.0)
}
