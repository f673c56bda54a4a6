// All that's decided about a picture before it's drawn.
import colors { Color }
import vectors { vec2 }
import ./figure { Figure }
import ./geometry { Vec }
import ./layout
import ./mechanism { Mechanism }
import ./report { Finding }
import ./rigidity { Rigidity }
import ./shades
import ./svg

pub const lettering_size = 14.0
pub const pivot_radius = 7.5

pub data Sketch { figure: Figure, positions: List<Vec>, shades: List<Color> }

pub fn Sketch.of(mechanism: Mechanism, found: Rigidity, seed: Int) -> Sketch {
  figure = Figure.of(mechanism)
  points = layout.arrange(mechanism, figure, found.motions, bar_length(mechanism), seed)
  Sketch {
    figure,
    positions: points.map(layout.position_of),
    shades: shades.of_links(found.pieces, mechanism.links.size),
  }
}

// Long names get longer bars, up to a point. Beyond it, they get smaller letters.
fn bar_length(mechanism: Mechanism) -> F64 {
  var length = 170.0
  for link in mechanism.links {
    length = max(length, svg.text_width(link.name, lettering_size) + 70.0)
  }

  min(length, 320.0)
}

// The top of the beam that stands for the fixed link.
pub fn Sketch.ground_level(self) -> F64 { geometry.bounds(@positions).0.y - 56.0 }

// The lines and polygons that a link's steel surrounds. The fixed link's are its pedestals.
pub fn Sketch.outlines(self, link: Size) -> List<List<Vec>> {
  shape = @figure.shapes[link]
  if shape.form is not :ground { return shape.outlines(@positions) }
  level = @ground_level()
  shape.nodes.map(pin => [@positions[pin], vec2(@positions[pin].x, level)])
}

// In a crowded sketch, a pin may be drawn over a link that it doesn't join, and look like a joint.
pub fn Sketch.overlaps(self, mechanism: Mechanism) -> Finding? {
  var notes = List<Text>()
  for index, link in mechanism.links {
    outlines = @outlines(index)
    margin = @figure.shapes[index].form.margin
    for pin, name in mechanism.pin_names {
      if link.pins.has(pin) { continue }
      if outlines.any(
        outline => geometry.clearance(outline, @positions[pin]) < margin + pivot_radius
      ) {
        notes.push("{name} over {link.name}")
      }
    }
  }

  if notes.is_empty() { return none }
  Finding { heading: "Not joints", detail: "{notes.join(", ")} (these only overlap in the sketch)" }
}
