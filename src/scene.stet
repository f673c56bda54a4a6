// A figure whose nodes have been placed, and what each of its links and rams then covers.
import vectors { vec2 }
import ./figure { Figure }
import ./geometry { Vec }
import ./mechanism { Mechanism }
import ./report { Finding }
import ./visibility { Patch, Pile }

pub const pivot_radius = 7.5
pub const hole_radius = 4.5
pub const outline_width = 1.6

pub data Scene { figure: Figure, positions: List<Vec> }

// The corners of the box around the nodes and the rams, which may stand out beyond their pins.
// They're on whole pixels, so that the beam meets its hatching.
pub fn Scene.bounds(self) -> (Vec, Vec) {
  corners = @figure.rams.flat_map(ram => ram.outlines(@positions).join([]))
  geometry.bounds(@positions + corners.map(corner => vec2(corner.x.round(), corner.y.round())))
}

// The top of the beam that stands for the fixed link.
pub fn Scene.ground_level(self) -> F64 { @bounds().0.y - 56.0 }

// The lines and polygons that a link's steel surrounds. The fixed link's are its pedestals' axes.
pub fn Scene.outlines(self, link: Size) -> List<List<Vec>> {
  shape = @figure.shapes[link]
  if shape.form is not :ground { return shape.outlines(@positions) }
  level = @ground_level()
  shape.nodes.map(pin => [@positions[pin], vec2(@positions[pin].x, level)])
}

// The triangle from a fixed pin down to the beam, counterclockwise.
pub fn pedestal_under(pin: Vec, level: F64) -> List<Vec> {
  half_width = min((pin.y - level) * 0.6, 26.0)
  [pin, vec2(pin.x - half_width, level), vec2(pin.x + half_width, level)]
}

// A link as it's drawn: some convex outlines, and how far the steel reaches beyond them. The rams
// are numbered after the links.
fn Scene.steel_of(self, link: Size) -> (List<List<Vec>>, F64) {
  shape = @figure.shapes.get(link)
    else return (@figure.rams[link - @figure.shapes.size].outlines(@positions), 0.0)
  if shape.form is not :ground { return (shape.outlines(@positions), shape.form.margin) }
  level = @ground_level()
  (shape.nodes.map(pin => pedestal_under(@positions[pin], level)), 0.0)
}

fn pin_radii(mechanism: Mechanism) -> List<F64> {
  links_at = mechanism.with_rams_held().links_by_pin()
  links_at.map(links => if links.size > 1 { pivot_radius } else { hole_radius })
}

pub fn Scene.patches_of(self, link: Size) -> List<Patch> {
  (outlines, margin) = @steel_of(link)
  outlines.map(outline => Patch(outline, margin))
}

// All that's painted, but for the beam and the lettering.
pub fn Scene.pile(self, mechanism: Mechanism) -> Pile {
  var pile = Pile { links: Map(), on_top: [], edge: outline_width / 2.0 }
  for link in [mechanism.fixed] + @figure.stack { pile.links[link] = @patches_of(link) }
  for ram in 0..mechanism.rams.size { pile.on_top += @patches_of(mechanism.links.size + ram) }
  for pin, radius in pin_radii(mechanism) { pile.on_top.push(Patch([@positions[pin]], radius)) }
  pile
}

// A crowded sketch may hide a link altogether. Nothing reaches the fixed link's beam.
pub fn Scene.hidden_links(self, mechanism: Mechanism) -> Finding? {
  pile = @pile(mechanism)
  hidden = @figure.stack.filter(link => pile.view_of(link).is_hidden()).sorted()
  if hidden.is_empty() { return none }
  names = report.names_of(mechanism, hidden)
  Finding { heading: "Hidden", detail: "{names} (behind other parts in the sketch)" }
}

// In a crowded sketch, a pin may be drawn over a link or a ram that it doesn't join, and look like
// a joint.
pub fn Scene.overlaps(self, mechanism: Mechanism) -> Finding? {
  held = mechanism.with_rams_held()
  radii = pin_radii(mechanism)
  var notes = List<Text>()
  for index, link in held.links {
    (outlines, margin) = @steel_of(index)
    for pin, name in mechanism.pin_names {
      if link.pins.has(pin) { continue }
      reach = margin + radii[pin] + outline_width
      if outlines.any(outline => geometry.clearance(outline, @positions[pin]) < reach) {
        notes.push("{name} over {report.name_of(link)}")
      }
    }
  }

  if notes.is_empty() { return none }
  Finding { heading: "Not joints", detail: "{notes.join(", ")} (these only overlap in the sketch)" }
}
