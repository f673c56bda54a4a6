// What the pebble game says about a mechanism whose pins are in general positions.
import ./mechanism { Mechanism }
import ./pebbles { Game }
import ./skeleton { Skeleton }

pub data Rigidity {
  motions: Int,  // with the fixed link held still
  redundant_constraints: Int,
  // Each piece lists links that can't move relative to one another, and every link is in just one.
  // The fixed link's piece is first.
  pieces: List<List<Size>>,
}

pub fn analyze(mechanism: Mechanism) -> Rigidity {
  skeleton = Skeleton.of(mechanism)
  var game = skeleton.play()
  motions = game.free_pebbles() - pebbles.freedoms_of_a_body
  Rigidity {
    motions,
    redundant_constraints: motions - mechanism.gruebler_count(),
    pieces: rigid_pieces(skeleton, edit game, mechanism.fixed),
  }
}

// The pieces that have more than one link.
pub fn Rigidity.clusters(self) -> List<List<Size>> { @pieces.filter(piece => piece.size > 1) }

fn rigid_pieces(skeleton: Skeleton, edit game: Game, fixed: Size) -> List<List<Size>> {
  var pieces = List<List<Size>>(), is_placed = List.filled(skeleton.bodies.size, false)
  var next: Size? = fixed
  while next is some(held) {
    is_moving = game.moving_against(skeleton.bodies[held][0], skeleton.bodies[held][1])
    var piece = List<Size>()
    for link, body in skeleton.bodies {
      if body.any(point => is_moving[point]) { continue }
      piece.push(link)
      is_placed[link] = true
    }

    pieces.push(piece)
    next = is_placed.find(false)
  }

  pieces
}
