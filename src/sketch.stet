// All that's decided about a picture before it's drawn.
import colors { Color }
import ./figure { Figure }
import ./geometry { Vec }
import ./layout
import ./mechanism { Mechanism }
import ./rigidity { Rigidity }
import ./shades
import ./svg

pub const lettering_size = 14.0

pub data Sketch { figure: Figure, positions: List<Vec>, shades: List<Color> }

pub fn Sketch.of(mechanism: Mechanism, found: Rigidity, seed: Int) -> Sketch {
  figure = Figure.of(mechanism)
  points = layout.arrange(mechanism, figure, found.motions, bar_length(mechanism), seed)
  Sketch {
    figure,
    positions: points.map(layout.position_of),
    shades: shades.of_links(found.pieces, mechanism.links.size),
  }
}

// Long names get longer bars, up to a point. Beyond it, they get smaller letters.
fn bar_length(mechanism: Mechanism) -> F64 {
  var length = 170.0
  for link in mechanism.links {
    length = max(length, svg.text_width(link.name, lettering_size) + 70.0)
  }

  min(length, 320.0)
}

// The top of the beam that stands for the fixed link.
pub fn Sketch.ground_level(self) -> F64 { geometry.bounds(@positions).0.y - 56.0 }
