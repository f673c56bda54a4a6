// A mechanism as points and distances, which is what the pebble game is played on.
//
// The points are the pins, and not the links. A game on the links would treat the two joints of a
// three-link pin as if they were in different places, and so find locks that aren't there.
import ./mechanism { Mechanism }
import ./pebbles { Game }

// `bodies` has the points of each link.
pub data Skeleton { point_count: Size, bodies: List<List<Size>> }

// Only shared pins become points. A link with fewer than two gets points of its own, so that it has
// a direction to turn.
pub fn Skeleton.of(mechanism: Mechanism) -> Skeleton {
  var bodies = List.filled(mechanism.links.size, List<Size>()), point_count: Size = 0
  for links in mechanism.links_by_pin() {
    if links.size < 2 { continue }
    for link in links { bodies[link].push(point_count) }
    point_count += 1
  }

  for edit body in bodies {
    while body.size < 2 {
      body.push(point_count)
      point_count += 1
    }
  }

  Skeleton { point_count, bodies }
}

// Just enough distances to make a body's points rigid: each is tied to the first two.
pub fn distances_in(body: [Size]) -> List<(Size, Size)> {
  var distances = List<(Size, Size)>()
  for at, point in body {
    for anchor in body[..min(at, 2)] { distances.push((point, anchor)) }
  }

  distances
}

// The points of the links that are left out stay in the game.
pub fn Skeleton.play(self, left_out: Set<Size> = Set()) -> Game {
  var game = Game(@point_count)
  for link, body in @bodies {
    if left_out.has(link) { continue }
    for (a, b) in distances_in(body) { _ = game.hold_apart(a, b) }
  }

  game
}
