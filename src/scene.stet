// A figure whose nodes have been placed, and what each of its links and rams then covers.
import vectors { vec2 }
import ./figure { Figure }
import ./geometry { Vec }
import ./mechanism { Mechanism }
import ./visibility { Patch, Pile }

pub const outline_width = 1.6

pub data Scene { figure: Figure, positions: List<Vec> }

// The corners of the box around the nodes and the rams, which may stand out beyond their pins.
// They're on whole pixels, so that the beam meets its hatching.
pub fn Scene.bounds(self) -> (Vec, Vec) {
  corners = @figure.rams.flat_map(ram => ram.outlines(@positions).join([]))
  geometry.bounds(@positions + corners.map(corner => vec2(corner.x.round(), corner.y.round())))
}

// The top of the beam that stands for the fixed link.
pub fn Scene.ground_level(self) -> F64 { @bounds().0.y - 56.0 }

// The lines and polygons that a link's steel surrounds. The fixed link's are its pedestals' axes.
pub fn Scene.outlines(self, link: Size) -> List<List<Vec>> {
  shape = @figure.shapes[link]
  if shape.form is not :ground { return shape.outlines(@positions) }
  level = @ground_level()
  shape.nodes.map(pin => [@positions[pin], vec2(@positions[pin].x, level)])
}

// The triangle from a fixed pin down to the beam, counterclockwise.
pub fn pedestal_under(pin: Vec, level: F64) -> List<Vec> {
  half_width = min((pin.y - level) * 0.6, 26.0)
  [pin, vec2(pin.x - half_width, level), vec2(pin.x + half_width, level)]
}

// A link as it's drawn: some convex outlines, and how far the steel reaches beyond them. The rams
// are numbered after the links.
fn Scene.steel_of(self, link: Size) -> (List<List<Vec>>, F64) {
  shape = @figure.shapes.get(link)
    else return (@figure.rams[link - @figure.shapes.size].outlines(@positions), 0.0)
  if shape.form is not :ground { return (shape.outlines(@positions), shape.form.margin) }
  level = @ground_level()
  (shape.nodes.map(pin => pedestal_under(@positions[pin], level)), 0.0)
}

pub fn Scene.patches_of(self, link: Size) -> List<Patch> {
  (outlines, margin) = @steel_of(link)
  outlines.map(outline => Patch(outline, margin))
}

// All that's painted, but for the beam and the lettering.
pub fn Scene.pile(self, mechanism: Mechanism) -> Pile {
  var pile = Pile { links: Map(), on_top: [], edge: outline_width / 2.0 }
  for link in [mechanism.fixed] + @figure.stack { pile.links[link] = @patches_of(link) }
  for ram in 0..mechanism.rams.size { pile.on_top += @patches_of(mechanism.links.size + ram) }
  for pin, form in @figure.pins { pile.on_top.push(Patch([@positions[pin]], form.radius)) }
  pile
}

// The links that are wholly behind others. Nothing reaches the fixed link's beam.
pub fn Scene.hidden_links(self, mechanism: Mechanism) -> List<Size> {
  pile = @pile(mechanism)
  @figure.stack.filter(link => pile.view_of(link).is_hidden()).sorted()
}

// The pins that are drawn over a link or a ram, but aren't among its own.
pub fn Scene.pins_over(self, link: Size, own_pins: [Size]) -> List<Size> {
  (outlines, margin) = @steel_of(link)
  var pins = List<Size>()
  for pin, form in @figure.pins {
    if own_pins.has(pin) { continue }
    reach = margin + form.radius + outline_width
    if outlines.any(outline => geometry.clearance(outline, @positions[pin]) < reach) {
      pins.push(pin)
    }
  }

  pins
}
