// All that's decided about a picture before it's drawn.
import colors { Color }
import ./buried
import ./figure { Figure }
import ./layout
import ./mechanism { Mechanism }
import ./rigidity { Rigidity }
import ./scene { Scene }
import ./shades
import ./svg

pub const lettering_size = 14.0

pub data Sketch { scene: Scene, shades: List<Color> }

pub fn Sketch.of(mechanism: Mechanism, found: Rigidity, seed: Int) -> Sketch {
  proved require found.skeleton.stands_for(mechanism) and found.has_frame_first(mechanism)
  proved require shades.can_follow(mechanism.colorings, found.pieces)
  claim result.shades.size == mechanism.links.size

  claim every coloring in mechanism.colorings {
    result.shades[coloring.link] == coloring.paint.fill
  }

  // Two links have the same shade just when they're locked together.
  claim every a, first in found.skeleton.bodies {
    every b, second in found.skeleton.bodies {
      (result.shades[a] == result.shades[b]) == found.basis.locks(first + second)
    }
  }

  // Only the links that are locked to the frame can be gray.
  claim every link, body in found.skeleton.bodies {
    if shades.is_gray(result.shades[link]) {
      found.basis.locks(found.skeleton.bodies[mechanism.fixed] + body)
    }
  }

  figure = Figure.of(mechanism)
  points = layout.arrange(mechanism, figure, found, bar_length(mechanism), seed)
  var scene = Scene(figure, points.map(layout.position_of))
  buried.uncover_plates(edit scene, bar_length(mechanism))
  Sketch { scene, shades: shades.of_links(found.pieces, mechanism.links.size, mechanism.colorings) }
}

// Long names get longer bars, up to a point. Beyond it, they get smaller letters.
fn bar_length(mechanism: Mechanism) -> F64 {
  var length = 170.0
  for link in mechanism.links + mechanism.rams {
    length = max(length, svg.text_width(link.name, lettering_size) + 70.0)
  }

  min(length, 320.0)
}
