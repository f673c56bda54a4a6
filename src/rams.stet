// What the pebble game says about a mechanism once its rams are held, like bars.
import ./mechanism { Mechanism }
import ./pebbles { Game }
import ./rigidity { motions_left }
import ./skeleton { Skeleton }

// A working ram is one that takes away a further motion, as they're held in the order listed.
pub type Role =
  | moves(links: List<Size>)  // It's working, and these come free of the frame if it alone floats.
  | cannot_stroke             // The links alone keep its pins apart.
  | fights(rams: List<Size>)  // Its length is free if any one of these working rams floats.

pub type Held {
  pub readonly motions: Int,
  pub readonly roles: List<Role>,       // one for each ram
  pub readonly still_free: List<Size>,  // the links that aren't locked to the frame
}

pub fn hold(mechanism: Mechanism) -> Held? {
  if mechanism.rams.is_empty() { return none }

  // This isn't the links' own skeleton, which has no point for a pin that only a ram shares.
  skeleton = Skeleton.of(mechanism.with_rams_held())
  var game = skeleton.play()
  still_free = free_links(mechanism, skeleton, edit game)
  Held { motions: motions_left(game), roles: roles_of(mechanism, skeleton, still_free), still_free }
}

fn roles_of(mechanism: Mechanism, skeleton: Skeleton, still_free: [Size]) -> List<Role> {
  first = mechanism.links.size
  ends = skeleton.bodies[first..].map(body => (body[0], body[1]))
  var floating = Set<Size>.of(List.filled_by(ends.size, ram => first + ram))
  var game = skeleton.play(floating)
  var roles: List<Role> =
    ends.map(((a, b)) => if game.is_held_apart(a, b) { :cannot_stroke } else { :fights([]) })

  var working = List<Size>(), fighting = List<Size>()
  for ram, (a, b) in ends {
    if game.hold_apart(a, b) {
      working.push(ram)
      _ = floating.swap_remove(first + ram)
    } else if roles[ram] is :fights(_) {
      fighting.push(ram)
    }
  }

  // The other rams add nothing to the working ones, so those alone leave the same links free.
  was_free = Set.of(still_free)
  for ram in working {
    floating.add(first + ram)
    game = skeleton.play(floating)
    _ = floating.swap_remove(first + ram)

    free = free_links(mechanism, skeleton, edit game)
    roles[ram] = :moves(free.filter(link => not was_free.has(link)))
    for other in fighting {
      if game.is_held_apart(ends[other].0, ends[other].1) { continue }
      if edit roles[other] is :fights(rivals) { rivals.push(ram) }
    }
  }

  roles
}

// The links that aren't locked to the frame.
fn free_links(mechanism: Mechanism, skeleton: Skeleton, edit game: Game) -> List<Size> {
  frame = skeleton.bodies[mechanism.fixed]
  is_moving = game.moving_against(frame[0], frame[1])
  var free = List<Size>()
  for link in 0..mechanism.links.size {
    if skeleton.bodies[link].any(point => is_moving[point]) { free.push(link) }
  }

  free
}
