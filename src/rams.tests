import ./mechanism { Link }
import ./samples { large_mechanism, pinned, random_mechanism, with_random_rams }
import ./velocity_model as model

fn held_of(mechanism: Mechanism) -> Held { hold(mechanism) else panic("it has rams") }

fn sample(seed: Int) -> Mechanism {
  with_random_rams(if seed < 12 { large_mechanism(seed) } else { random_mechanism(seed) }, seed)
}

// The links that move against the frame in a random motion, with just these rams held.
fn model_free_links(mechanism: Mechanism, held: [Link]) -> List<Size> {
  velocities = model.random_motion(mechanism.links + held)
  links: List<Size> = List.filled_by(mechanism.links.size, link => link)
  links.filter(link => velocities[link] != velocities[mechanism.fixed])
}

test "rams that fight don't hide a motion elsewhere" {
  held = held_of(pinned("AMZ AN Z M-N N-M"))
  expect held.motions == 1 and held.still_free == [2]
}

test "a ram doesn't stop a link from spinning on its only pin" {
  held = held_of(pinned("AM AN N M-N"))
  expect held.motions == 1 and held.still_free == [2]
}

test "the motions and the free links with the rams held match the velocity equations" {
  mechanism = sample(each(0..1000))
  held = held_of(mechanism)
  expect held.motions == model.motions(mechanism.links + mechanism.rams)
  expect held.still_free == model_free_links(mechanism, mechanism.rams)
  expect held.still_free.is_empty() == (held.motions == 0)
}
