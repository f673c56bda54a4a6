// All that's decided about a picture before it's drawn.
import colors { Color }
import ./figure { Figure }
import ./geometry { Vec }
import ./layout
import ./mechanism { Mechanism }
import ./rigidity { Rigidity }
import ./shades

pub data Sketch { figure: Figure, positions: List<Vec>, shades: List<Color> }

pub fn Sketch.of(mechanism: Mechanism, found: Rigidity, seed: Int) -> Sketch {
  figure = Figure.of(mechanism)
  points = layout.arrange(mechanism, figure, found.motions, 170.0, seed)
  Sketch {
    figure,
    positions: points.map(layout.position_of),
    shades: shades.of_links(found.pieces, mechanism.links.size),
  }
}

// The top of the beam that stands for the fixed link.
pub fn Sketch.ground_level(self) -> F64 { geometry.bounds(@positions).0.y - 56.0 }
