// What the pebble game says about a mechanism whose pins are in general positions.
import ./mechanism { Mechanism }
import ./pebbles { Game }
import ./skeleton { Skeleton }

pub data Rigidity {
  motions: Int,                 // with the fixed link held still
  redundant_constraints: Size,  // the distances that the game refused
  // Each piece lists links that can't move relative to one another, and every link is in just one.
  // The fixed link's piece is first.
  pieces: List<List<Size>>,
  dispensable: List<Size>,  // Any one of these links could be left out.
  surplus: List<Size>,      // Any or all of these could be left out.
}

// Gruebler's count of the motions is too low by one for each redundant constraint.
pub spec fn Rigidity.adds_up(self, mechanism: Mechanism) -> Bool {
  @motions == 3 * (mechanism.links.size - 1) - 2 * mechanism.all_joints() + @redundant_constraints
}

pub fn analyze(mechanism: Mechanism) -> Rigidity {
  claim Skeleton.of(mechanism).has_motions(result.motions, [])
  claim result.adds_up(mechanism)

  skeleton = Skeleton.of(mechanism)
  var game = skeleton.play()
  motions = motions_left(game)
  pieces = rigid_pieces(skeleton, edit game, mechanism.fixed)

  // A link that's locked to no other is all that holds its pins apart.
  locked = pieces.filter(piece => piece.size > 1).flat_map(piece => piece).sorted()
  dispensable = locked.filter(
    link => link != mechanism.fixed and motions_left(skeleton.play(Set.of([link]))) == motions
  )
  Rigidity {
    motions,
    redundant_constraints: game.refused,
    pieces,
    dispensable,
    surplus: surplus_among(dispensable, skeleton, motions),
  }
}

// The pieces that have more than one link.
pub fn Rigidity.clusters(self) -> List<List<Size>> { @pieces.filter(piece => piece.size > 1) }

fn motions_left(game: Game) -> Int { game.free_pebbles() - pebbles.freedoms_of_a_body }

fn rigid_pieces(skeleton: Skeleton, edit game: Game, fixed: Size) -> List<List<Size>> {
  var pieces = List<List<Size>>(), is_placed = List.filled(skeleton.bodies.size, false)
  var next: Size? = fixed
  while next is some(held) {
    is_moving = game.moving_against(skeleton.bodies[held][0], skeleton.bodies[held][1])
    var piece = List<Size>()
    for link, body in skeleton.bodies {
      if body.any(point => is_moving[point]) { continue }
      piece.push(link)
      is_placed[link] = true
    }

    pieces.push(piece)
    next = is_placed.find(false)
  }

  pieces
}

// Leaves out links while that frees nothing. It starts from the last, since a brace is usually
// listed after what it braces.
fn surplus_among(dispensable: [Size], skeleton: Skeleton, motions: Int) -> List<Size> {
  var left_out = Set<Size>()
  for link in reverse dispensable {
    left_out.add(link)
    if motions_left(skeleton.play(left_out)) != motions { _ = left_out.swap_remove(link) }
  }

  left_out.keys().sorted()
}
