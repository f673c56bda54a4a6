// What the pebble game says about a mechanism whose pins are in general positions.
import ./laman { Framework }
import ./mechanism { Mechanism }
import ./pebbles { Game }
import ./rams { Held }
import ./skeleton { Skeleton, no_pin_is_lost }

// The rams float, in all but `held`.
pub type Rigidity {
  pub readonly motions: Int,                 // with the fixed link held still
  pub readonly redundant_constraints: Size,  // the distances that the game refused
  // Each piece lists links that can't move relative to one another, and every link is in just one.
  // The fixed link's piece is first.
  pub readonly pieces: List<List<Size>>,
  pub readonly dispensable: List<Size>,  // Any one of these links could be left out.
  pub readonly surplus: List<Size>,      // Any or all of these could be left out.
  pub readonly held: Held?,              // none if there are no rams
  // What the game was played on, and the distances that it kept.
  pub readonly skeleton: ProofOnly<Skeleton>,
  pub readonly basis: ProofOnly<Framework>,
}
  claim @skeleton.has_motions(@motions, []) and @skeleton.has_basis(@basis, [])
  claim are_pieces(@pieces, @skeleton, @basis) and are_disjoint(@pieces)
  claim every link in @dispensable { @skeleton.has_motions(@motions, [link]) }
  claim can_spare(@surplus, @skeleton, @motions)

// Each link in the piece is locked to just the links in it.
pub spec fn is_piece(piece: [Size], skeleton: Skeleton, basis: Framework) -> Bool {
  every link in piece {
    link < skeleton.bodies.size and every other, body in skeleton.bodies {
      piece.has(other) == basis.locks(skeleton.bodies[link] + body)
    }
  }
}

pub spec fn are_pieces(pieces: [List<Size>], skeleton: Skeleton, basis: Framework) -> Bool {
  every piece in pieces { is_piece(piece, skeleton, basis) }
    and every link in 0..skeleton.bodies.size {
      any piece in pieces { piece.has(link) }
    }
}

pub spec fn are_disjoint(pieces: [List<Size>]) -> Bool {
  every at, piece in pieces {
    every earlier in 0..at {
      every link in piece { not pieces[earlier].has(link) }
    }
  }
}

// Leaving out any or all of these links leaves the motions as they are.
pub spec fn can_spare(links: [Size], skeleton: Skeleton, motions: Int) -> Bool {
  every left_out: List<Size> {
    if every link in left_out { links.has(link) } { skeleton.has_motions(motions, left_out) }
  }
}

// Gruebler's count of the motions is too low by one for each redundant constraint.
pub spec fn Rigidity.adds_up(self, mechanism: Mechanism) -> Bool {
  @motions == 3 * (mechanism.links.size - 1) - 2 * mechanism.all_joints() + @redundant_constraints
}

pub spec fn Rigidity.has_frame_first(self, mechanism: Mechanism) -> Bool {
  @pieces.size > 0 and @pieces[0].has(mechanism.fixed)
}

pub fn analyze(mechanism: Mechanism) -> Rigidity {
  claim result.skeleton.stands_for(mechanism) and result.has_frame_first(mechanism)
  claim result.adds_up(mechanism)
  claim not result.dispensable.has(mechanism.fixed) and not result.surplus.has(mechanism.fixed)
  claim mechanism.keeps_every_pin(result.surplus)
  claim every link in result.dispensable { mechanism.keeps_every_pin([link]) }
  claim mechanism.keeps_every_ram_pinned(result.surplus)
  claim every link in result.dispensable { mechanism.keeps_every_ram_pinned([link]) }
  claim (result.held is none) == mechanism.rams.is_empty()
  claim if result.held is some(held) { held.is_true_of(mechanism) }

  skeleton = Skeleton.of(mechanism)
  var game = skeleton.play()
  motions = game.motions()
  pieces = rigid_pieces(skeleton, edit game, mechanism.fixed)

  // A link that's locked to no other is all that holds its pins apart.
  locked = pieces.filter(piece => piece.size > 1).flat_map(piece => piece).sorted()
  links_at = mechanism.links_by_pin()
  var dispensable = List<Size>()
  for link in locked {
    // An unshared pin, such as a tool's tip, would go with its link, and the game wouldn't notice.
    has_unshared_pin = mechanism.links[link].pins.any(pin => links_at[pin].size == 1)
    if link == mechanism.fixed or has_unshared_pin { continue }
    if frees_nothing(Set.of([link]), skeleton, motions) { dispensable.push(link) }
  }

  surplus = surplus_among(dispensable, skeleton, motions)
  proof no_pin_is_lost(mechanism, skeleton, motions, surplus)

  Rigidity {
    motions,
    redundant_constraints: game.refused,
    pieces,
    dispensable,
    surplus,
    held: rams.hold(mechanism),
    skeleton: proof_only(skeleton),
    basis: proof_only(game.kept),
  }
}

// The pieces that have more than one link.
pub fn Rigidity.clusters(self) -> List<List<Size>> { @pieces.filter(piece => piece.size > 1) }

fn rigid_pieces(skeleton: Skeleton, edit game: Game, fixed: Size) -> List<List<Size>> {
  proved require game.kept.point_count == skeleton.point_count
  proved require every body in skeleton.bodies { game.kept.locks(body) }
  claim game.kept == old game.kept and game.refused == old game.refused
  claim are_pieces(result, skeleton, game.kept) and are_disjoint(result)
  claim result.size > 0 and result[0].has(fixed)

  var pieces = List<List<Size>>(), is_placed = List.filled(skeleton.bodies.size, false)
  var next: Size? = fixed
  while next is some(held) {
    // The pieces so far are whole, so a link that isn't placed yet starts a new one.
    invariant are_disjoint(pieces)
    invariant every link, flag in is_placed {
      flag == any piece in pieces { piece.has(link) }
    }

    invariant if pieces.is_empty() {
      next == fixed
    } else {
      pieces[0].has(fixed) and next == is_placed.find(false)
    }

    piece = piece_of(held, skeleton, edit game)
    spec was_placed = is_placed
    for at, link in piece {
      invariant every other, flag in is_placed {
        flag == (was_placed[other] or piece[..at].has(other))
      }

      is_placed[link] = true
    }

    pieces.push(piece)
    next = is_placed.find(false)
  }

  pieces
}

fn piece_of(held: Size, skeleton: Skeleton, edit game: Game) -> List<Size> {
  proved require game.kept.point_count == skeleton.point_count
  proved require every body in skeleton.bodies { game.kept.locks(body) }
  claim game.kept == old game.kept and game.refused == old game.refused
  claim result.has(held) and is_piece(result, skeleton, game.kept)

  (a, b) = (skeleton.bodies[held][0], skeleton.bodies[held][1])
  is_moving = game.moving_against(a, b)
  spec still = laman.unflagged(is_moving)
  var piece = List<Size>()
  for link, body in skeleton.bodies {
    invariant every placed in piece { placed < link }
    invariant every done in 0..link { piece.has(done) == still.has_all(skeleton.bodies[done]) }

    if not body.any(point => is_moving[point]) { piece.push(link) }
  }

  prove every link in piece {
    every other, body in skeleton.bodies {
      piece.has(other) == game.kept.locks(skeleton.bodies[link] + body)
    }
  } by {
    laman.locked_just_to_largest(game.kept, still, a, b, skeleton.bodies[link], body)
  }

  piece
}

// Leaves out links while that frees nothing. It starts from the last, since a brace is usually
// listed after what it braces.
fn surplus_among(dispensable: [Size], skeleton: Skeleton, motions: Int) -> List<Size> {
  proved require skeleton.has_motions(motions, [])
  claim can_spare(result, skeleton, motions)
  claim every link in result { dispensable.has(link) }

  var left_out = Set<Size>()
  for link in reverse dispensable {
    invariant can_spare(left_out.keys(), skeleton, motions)
    invariant every spare in left_out { dispensable.has(spare) }

    left_out.add(link)
    if not frees_nothing(left_out, skeleton, motions) { _ = left_out.swap_remove(link) }
  }

  left_out.keys().sorted()
}

fn frees_nothing(left_out: Set<Size>, skeleton: Skeleton, motions: Int) -> Bool {
  proved require skeleton.has_motions(motions, [])
  claim if result { can_spare(left_out.keys(), skeleton, motions) }

  game = skeleton.play(left_out)
  prove if game.motions() == motions { can_spare(left_out.keys(), skeleton, motions) } by {
    // The distances that were kept are still there if fewer links are left out.
    prove every fewer: List<Size> {
      if every link in fewer { left_out.keys().has(link) } { skeleton.has_basis(game.kept, fewer) }
    }
  }

  game.motions() == motions
}
