// A mechanism as points and distances, which is what the pebble game is played on.
//
// The points are the pins, and not the links. A game on the links would treat the two joints of a
// three-link pin as if they were in different places, and so find locks that aren't there.
import ./laman { Distance, Framework }
import ./mechanism { Mechanism }
import ./pebbles { Game }

part skeleton_proofs

// `bodies` has the points of each link.
pub type Skeleton { pub readonly point_count: Size, pub readonly bodies: List<List<Size>> }
  claim every body in @bodies { body.size >= 2 and are_distinct_points(body, @point_count) }

pub spec fn are_distinct_points(body: [Size], point_count: Int) -> Bool {
  every at, point in body { point < point_count and not body[..at].has(point) }
}

pub spec fn shared_pins(mechanism: Mechanism, end: Int) -> List<Int> {
  range_list(0, end).filter(pin => mechanism.links_on(pin) >= 2)
}

// The first points are the shared pins, each on just the links that the maker listed it on. Each
// other point is on one link, which has only two.
pub spec fn Skeleton.stands_for(self, mechanism: Mechanism) -> Bool {
  pins = shared_pins(mechanism, mechanism.pin_names.size)
  @bodies.size == mechanism.links.size
    and pins.size <= @point_count
    and has_pins(@bodies, mechanism, pins)
    and has_own_points(@bodies, pins.size, @point_count)
}

spec fn has_pins(bodies: [List<Size>], mechanism: Mechanism, pins: [Int]) -> Bool {
  bodies.size == mechanism.links.size and every link, body in bodies {
    every point, pin in pins { body.has(point) == mechanism.links[link].is_on(pin) }
  }
}

spec fn has_own_points(bodies: [List<Size>], first: Int, end: Int) -> Bool {
  every point in first..end {
    any link, body in bodies {
      body.has(point)
        and body.size <= 2
        and every other in 0..bodies.size { other == link or not bodies[other].has(point) }
    }
  }
}

// Only shared pins become points. A link with fewer than two gets points of its own, so that it has
// a direction to turn.
pub fn Skeleton.of(mechanism: Mechanism) -> Skeleton {
  claim result.stands_for(mechanism)
  claim result.bodies.sum(body => body.size) - result.point_count == mechanism.all_joints()

  var bodies = List.filled(mechanism.links.size, List<Size>()), point_count: Size = 0
  for pin, links in mechanism.links_by_pin() {
    invariant point_count == shared_pins(mechanism, pin).size
    invariant has_pins(bodies, mechanism, shared_pins(mechanism, pin))
    invariant every body in bodies { are_distinct_points(body, point_count) }
    invariant bodies.sum(body => body.size) - point_count == mechanism.joints_below(pin)

    if links.size < 2 { continue }
    add_point(edit bodies, links, point_count)
    point_count += 1
  }

  spec pins = shared_pins(mechanism, mechanism.pin_names.size)
  for link in 0..bodies.size {
    invariant has_pins(bodies, mechanism, pins) and pins.size <= point_count
    invariant has_own_points(bodies, pins.size, point_count)
    invariant every body in bodies { are_distinct_points(body, point_count) }
    invariant bodies.sum(body => body.size) - point_count == mechanism.all_joints()
    invariant every earlier in 0..link { bodies[earlier].size >= 2 }

    while bodies[link].size < 2 {
      invariant has_pins(bodies, mechanism, pins) and pins.size <= point_count
      invariant has_own_points(bodies, pins.size, point_count)
      invariant every body in bodies { are_distinct_points(body, point_count) }
      invariant bodies.sum(body => body.size) - point_count == mechanism.all_joints()
      invariant every earlier in 0..link { bodies[earlier].size >= 2 }

      bodies[link].push(point_count)
      point_count += 1
    }
  }

  Skeleton { point_count, bodies }
}

fn add_point(edit bodies: List<List<Size>>, links: [Size], point: Size) {
  proved require every at, link in links { not links[..at].has(link) }
  claim bodies.size == (old bodies).size
  claim every link, body in bodies {
    body == if links.has(link) { (old bodies)[link] + [point] } else { (old bodies)[link] }
  }

  claim bodies.sum(body => body.size) == (old bodies).sum(body => body.size) + links.size

  for link in links { bodies[link].push(point) }
}

// Whether these are independent distances, each between two points of a link that isn't left out.
pub spec fn Skeleton.can_hold(self, chosen: Framework, left_out: [Size]) -> Bool {
  chosen.point_count == @point_count
    and chosen.is_independent()
    and every distance in chosen.distances {
      any link, body in @bodies { not left_out.has(link) and is_across(body, distance) }
    }
}

pub spec fn is_across(body: [Size], distance: Distance) -> Bool {
  (any point in body { point == distance.a }) and (any point in body { point == distance.b })
}

// Whether, besides, no other choice has more of them.
pub spec fn Skeleton.has_basis(self, basis: Framework, left_out: [Size]) -> Bool {
  @can_hold(basis, left_out) and every rival: Framework {
    if @can_hold(rival, left_out) { rival.distances.size <= basis.distances.size }
  }
}

// Laman's count of the motions: two for each point, less the most independent distances that the
// links can hold, less three for holding one link still.
pub spec fn Skeleton.has_motions(self, motions: Int, left_out: [Size]) -> Bool {
  any basis: Framework {
    @has_basis(basis, left_out) and motions == 2 * @point_count - basis.distances.size - 3
  }
}

// The points of the links that are left out stay in the game.
pub fn Skeleton.play(self, left_out: Set<Size> = Set()) -> Game {
  claim @has_basis(result.kept, left_out.keys())
  claim every link, body in @bodies { left_out.has(link) or result.kept.locks(body) }
  claim if left_out.is_empty() {
    result.offered() == 2 * @bodies.sum(body => body.size) - 3 * @bodies.size
  }

  var game = Game(@point_count)
  for link, body in @bodies {
    invariant @can_hold(game.kept, left_out.keys())
    invariant every done in 0..link { left_out.has(done) or game.kept.locks(@bodies[done]) }

    invariant if left_out.is_empty() {
      game.offered() == 2 * @bodies[..link].sum(done => done.size) - 3 * link
    }

    if not left_out.has(link) { make_rigid(edit game, body) }
  }

  prove every rival: Framework {
    if @can_hold(rival, left_out.keys()) { rival.distances.size <= game.kept.distances.size }
  } by {
    prove every distance in rival.distances { game.kept.holds_apart(distance.a, distance.b) }
    laman.no_rival_is_larger(game.kept, rival)
  }

  game
}

// Offers just enough distances to make a body's points rigid: each is tied to the first two.
fn make_rigid(edit game: Game, body: [Size]) {
  require body.size >= 2
  claim game.kept.locks(body) and game.kept.extends(old game.kept)
  claim game.offered() == (old game).offered() + 2 * body.size - 3
  claim every distance in game.kept.distances {
    (old game.kept).distances.has(distance) or is_across(body, distance)
  }

  for at, point in body {
    for tied, anchor in body[..min(at, 2)] {
      invariant game.offered() == (old game).offered() + max(2 * at - 3, 0) + tied

      invariant every done in 0..at { game.kept.ties(body[done], body[..min(done, 2)]) }
      invariant game.kept.ties(point, body[..tied])

      _ = game.hold_apart(point, anchor)
    }
  }

  proof laman.tied_points_are_locked(game.kept, body)
}
