// What the pebble game says about a mechanism once its rams are held, like bars.
import ./laman { Framework }
import ./mechanism { Mechanism }
import ./pebbles { Game }
import ./skeleton { Skeleton }

// A working ram is one that takes away a further motion, as they're held in the order listed.
pub type Role =
  | moves(links: List<Size>)  // It's working, and these come free of the frame if it alone floats.
  | cannot_stroke             // The links alone keep its pins apart.
  | fights(rams: List<Size>)  // Its length is free if any one of these working rams floats.

pub type Held {
  pub readonly motions: Int,
  pub readonly roles: List<Role>,       // one for each ram
  pub readonly still_free: List<Size>,  // the links that aren't locked to the frame
  // What the game was played on, and the distances that it kept.
  pub readonly skeleton: ProofOnly<Skeleton>,
  pub readonly basis: ProofOnly<Framework>,
}
  claim @skeleton.has_motions(@motions, []) and @skeleton.has_basis(@basis, [])
  // With no motions left, nothing can flop.
  claim if @motions == 0 { @basis.locks_every_point() }

pub spec fn Held.is_true_of(self, mechanism: Mechanism) -> Bool {
  @skeleton.stands_for(mechanism.with_rams_held())
    and are_free_links(@still_free, mechanism, @skeleton, @basis)
    and if @motions == 0 { @still_free.size == 0 }
}

pub spec fn are_free_links(
  free: [Size],
  mechanism: Mechanism,
  skeleton: Skeleton,
  basis: Framework,
) -> Bool {
  mechanism.links.size <= skeleton.bodies.size
    and every link in free { link < mechanism.links.size }
    and every link in 0..mechanism.links.size {
      free.has(link) == not basis.locks(skeleton.bodies[mechanism.fixed] + skeleton.bodies[link])
    }
}

pub fn hold(mechanism: Mechanism) -> Held? {
  claim (result is none) == mechanism.rams.is_empty()
  claim if result is some(held) { held.is_true_of(mechanism) }

  if mechanism.rams.is_empty() { return none }

  // This isn't the links' own skeleton, which has no point for a pin that only a ram shares.
  skeleton = Skeleton.of(mechanism.with_rams_held())
  var game = skeleton.play()
  still_free = free_links(mechanism, skeleton, edit game)
  proof laman.full_count_locks_every_point(game.kept, skeleton.point_count)
  prove if game.kept.locks_every_point() {
    every body in skeleton.bodies { game.kept.locks(skeleton.bodies[mechanism.fixed] + body) }
  }

  prove if still_free.size > 0 { still_free.has(still_free[0]) }

  Held {
    motions: game.motions(),
    roles: roles_of(mechanism, skeleton, still_free),
    still_free,
    skeleton: proof_only(skeleton),
    basis: proof_only(game.kept),
  }
}

// How the rams divide as they're held one by one. Each list is in the order that they were listed.
data Lineup { working: List<Size> = [], stuck: List<Size> = [], fighting: List<Size> = [] }

// What comes free if one working ram floats, while the others are held.
data Release { ram: Size, links: List<Size>, fighting_rams: Set<Size> }

fn roles_of(mechanism: Mechanism, skeleton: Skeleton, still_free: [Size]) -> List<Role> {
  proved require mechanism.links.size <= skeleton.bodies.size

  lineup = line_up(mechanism, skeleton)
  was_free = Set.of(still_free)
  releases = lineup.working.map(ram => release(ram, lineup, mechanism, skeleton, was_free))
  List.filled_by(mechanism.rams.size, ram => {
    if lineup.working.find(ram) is some(at) {
      :moves(releases[at].links)
    } else if lineup.stuck.has(ram) {
      :cannot_stroke
    } else {
      :fights(rivals_of(ram, releases))
    }
  })
}

fn line_up(mechanism: Mechanism, skeleton: Skeleton) -> Lineup {
  proved require mechanism.links.size <= skeleton.bodies.size

  rams: List<Size> = List.filled_by(mechanism.rams.size, ram => ram)
  ends = rams.map(ram => ends_of(ram, mechanism, skeleton))
  var game = play_with_floating(rams, mechanism, skeleton)
  is_stuck = ends.map(((a, b)) => game.is_held_apart(a, b))

  var lineup = Lineup {}
  for ram, (a, b) in ends {
    if is_stuck[ram] {
      lineup.stuck.push(ram)
    } else if game.hold_apart(a, b) {
      lineup.working.push(ram)
    } else {
      lineup.fighting.push(ram)
    }
  }

  lineup
}

// `was_free` has the links that are free with every ram held. The other rams add nothing to the
// working ones, so those alone leave the same links free.
fn release(
  ram: Size,
  lineup: Lineup,
  mechanism: Mechanism,
  skeleton: Skeleton,
  was_free: Set<Size>,
) -> Release {
  proved require mechanism.links.size <= skeleton.bodies.size

  var game = play_with_floating(lineup.stuck + lineup.fighting + [ram], mechanism, skeleton)
  links = free_links(mechanism, skeleton, edit game).filter(link => not was_free.has(link))
  freed = lineup.fighting.filter(other => {
    (a, b) = ends_of(other, mechanism, skeleton)
    not game.is_held_apart(a, b)
  })

  Release { ram, links, fighting_rams: Set.of(freed) }
}

fn rivals_of(fighting: Size, releases: [Release]) -> List<Size> {
  releases.filter_map(freed => if freed.fighting_rams.has(fighting) { freed.ram } else { none })
}

// In the skeleton of a mechanism whose rams are held, their bodies come after the links'.
fn body_of(ram: Size, mechanism: Mechanism) -> Size { mechanism.links.size + ram }

fn ends_of(ram: Size, mechanism: Mechanism, skeleton: Skeleton) -> (Size, Size) {
  body = skeleton.bodies[body_of(ram, mechanism)]
  (body[0], body[1])
}

fn play_with_floating(rams: [Size], mechanism: Mechanism, skeleton: Skeleton) -> Game {
  proved require mechanism.links.size <= skeleton.bodies.size
  claim result.kept.point_count == skeleton.point_count
  claim result.kept.locks(skeleton.bodies[mechanism.fixed])

  skeleton.play(Set.of(rams.map(ram => body_of(ram, mechanism))))
}

// The links that aren't locked to the frame.
fn free_links(mechanism: Mechanism, skeleton: Skeleton, edit game: Game) -> List<Size> {
  proved require game.kept.point_count == skeleton.point_count
  proved require mechanism.links.size <= skeleton.bodies.size
  proved require game.kept.locks(skeleton.bodies[mechanism.fixed])
  claim game.kept == old game.kept
  claim are_free_links(result, mechanism, skeleton, game.kept)

  frame = skeleton.bodies[mechanism.fixed]
  is_moving = game.moving_against(frame[0], frame[1])
  spec still = laman.unflagged(is_moving)
  var free = List<Size>()
  for link in 0..mechanism.links.size {
    invariant link <= skeleton.bodies.size and every found in free { found < link }
    invariant every done in 0..link { free.has(done) == not still.has_all(skeleton.bodies[done]) }

    if skeleton.bodies[link].any(point => is_moving[point]) { free.push(link) }
  }

  prove every link in 0..mechanism.links.size {
    free.has(link) == not game.kept.locks(frame + skeleton.bodies[link])
  } by {
    laman.locked_just_to_largest(game.kept, still, frame[0], frame[1], frame, skeleton.bodies[link])
  }

  free
}
