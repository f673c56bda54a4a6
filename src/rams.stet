// What the pebble game says about a mechanism once its rams are held, like bars.
import ./mechanism { Mechanism }
import ./pebbles { Game }
import ./rigidity { motions_left }
import ./skeleton { Skeleton }

pub type Held {
  pub readonly motions: Int,
  pub readonly still_free: List<Size>,  // the links that aren't locked to the frame
}

pub fn hold(mechanism: Mechanism) -> Held? {
  if mechanism.rams.is_empty() { return none }

  // This isn't the links' own skeleton, which has no point for a pin that only a ram shares.
  skeleton = Skeleton.of(mechanism.with_rams_held())
  var game = skeleton.play()
  still_free = free_links(mechanism, skeleton, edit game)
  Held { motions: motions_left(game), still_free }
}

// The links that aren't locked to the frame.
fn free_links(mechanism: Mechanism, skeleton: Skeleton, edit game: Game) -> List<Size> {
  frame = skeleton.bodies[mechanism.fixed]
  is_moving = game.moving_against(frame[0], frame[1])
  var free = List<Size>()
  for link in 0..mechanism.links.size {
    if skeleton.bodies[link].any(point => is_moving[point]) { free.push(link) }
  }

  free
}
