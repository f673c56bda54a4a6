// Draws the mechanism itself.
import colors { Color }
import markup
import vectors { vec2 }
import ./figure { PinForm, Shape }
import ./geometry { Vec }
import ./labels
import ./mechanism { Mechanism }
import ./ram_shape { RamShape }
import ./rigidity { Rigidity }
import ./scene { outline_width, pedestal_under }
import ./sketch { Sketch }
import ./svg { ink, xy }

const surplus_red = "#c1272d"
const beam_depth = 26.0
const beam_overhang = 70.0

// `low` and `high` are the corners of a box that holds all of it.
pub data Drawing { body: Html, low: Vec, high: Vec }

pub fn Drawing.of(mechanism: Mechanism, found: Rigidity, sketch: Sketch) -> Drawing {
  scene = sketch.scene
  (low, high) = scene.bounds()
  beam_left = vec2(low.x - beam_overhang, scene.ground_level())
  beam_width = high.x - low.x + 2.0 * beam_overhang
  var layers: List<Html> = [fixed_link(mechanism, sketch, beam_left, beam_width)]

  for link in scene.figure.stack {
    outline = link_outline(scene.figure.shapes[link], scene.positions, found.surplus.has(link))
    layers.push(shaded(link, sketch.shades[link], outline))
  }

  for index, shape in scene.figure.rams {
    layers.push("<g id='ram-{index + 1}'>{ram(shape, scene.positions)}</g>\n")
  }

  for pin, form in scene.figure.pins {
    layers.push("<g id='pin-{pin + 1}'>{pin_symbol(form, scene.positions[pin])}</g>\n")
  }

  beam = [0.0, beam_width].map(along => beam_left + vec2(along, -beam_depth / 2.0))
  names = labels.place(mechanism, scene, beam)
  (first, last) = geometry.bounds(beam + [low, high] + names.flat_map(label => label.ends()))
  Drawing {
    body: "{inked(Html.join(layers))}{names.map(label => label.svg())}",
    low: first - vec2(0.0, 24.0),
    high: last + vec2(0.0, 20.0),
  }
}

// Gives symbols their outlines.
pub fn inked(symbols: Html) -> Html {
  "<g stroke='{ink}' stroke-width='{outline_width}' stroke-linejoin='round'>\n{symbols}</g>\n"
}

fn shaded(link: Size, shade: Color, shape: Html) -> Html {
  "<g id='link-{link + 1}' fill='{shade}'>{shape}</g>\n"
}

fn fixed_link(mechanism: Mechanism, sketch: Sketch, left: Vec, width: F64) -> Html {
  pedestals =
    mechanism.links[mechanism.fixed].pins.map(pin => pedestal(sketch.scene.positions[pin], left.y))
  hatching = svg.hatching(left - vec2(0.0, beam_depth), width)
  beam: Html = "<path d='M{xy(left)}h{svg.number(width)}v{beam_depth}h{svg.number(-width)}Z'/>"
  shaded(mechanism.fixed, sketch.shades[mechanism.fixed], "{pedestals}{beam}{hatching}")
}

pub fn pedestal(pin: Vec, level: F64) -> Html {
  "<path d='M{pedestal_under(pin, level).map(xy).join("L")}Z'/>"
}

pub fn link_outline(shape: Shape, positions: [Vec], is_surplus: Bool) -> Html {
  points = shape.nodes.map(node => positions[node])
  ring = if shape.form is :plate {
    geometry.convex_hull(points)
  } else {
    points + points[1..points.size - 1].reversed()
  }

  path = svg.path_around(ring, shape.form.margin)
  if not is_surplus { return "<path d='{path}'/>" }
  "<path d='{path}' stroke='{surplus_red}' stroke-width='2.5' stroke-dasharray='8 5'/>"
}

// Neither white nor ink is ever a link's shade.
pub fn ram(shape: RamShape, positions: [Vec]) -> Html {
  rods = shape.rods(positions).map(rod => polygon(rod, ink))
  "{rods}{polygon(shape.barrel(positions), "white")}"
}

fn polygon(corners: [Vec], fill: Str) -> Html {
  "<path d='M{corners.map(xy).join("L")}Z' fill='{fill}'/>"
}

pub fn pin_symbol(form: PinForm, at: Vec) -> Html {
  ring = svg.circle(at, form.radius, "white")
  match form {
    :pivot => "{ring}{svg.circle(at, 2.0, ink)}"
    :hole => ring
  }
}
