import ./mechanism { Link }
import ./samples { large_mechanism, pinned, random_mechanism, with_random_rams }
import ./velocity_model as model

fn held_of(mechanism: Mechanism) -> Held { hold(mechanism) else panic("it has rams") }

fn sample(seed: Int) -> Mechanism {
  with_random_rams(if seed < 12 { large_mechanism(seed) } else { random_mechanism(seed) }, seed)
}

// The links that move against the frame in a random motion, with just these rams held.
fn model_free_links(mechanism: Mechanism, held: [Link]) -> List<Size> {
  velocities = model.random_motion(mechanism.links + held)
  links: List<Size> = List.filled_by(mechanism.links.size, link => link)
  links.filter(link => velocities[link] != velocities[mechanism.fixed])
}

test "rams that fight don't hide a motion elsewhere" {
  held = held_of(pinned("AMZ AN Z M-N N-M"))
  expect held.motions == 1 and held.still_free == [2]
}

test "a ram doesn't stop a link from spinning on its only pin" {
  held = held_of(pinned("AM AN N M-N"))
  expect held.motions == 1 and held.still_free == [2]
}

test "the motions and the free links with the rams held match the velocity equations" {
  mechanism = sample(each(0..1000))
  held = held_of(mechanism)
  expect held.motions == model.motions(mechanism.links + mechanism.rams)
  expect held.still_free == model_free_links(mechanism, mechanism.rams)
  expect held.still_free.is_empty() == (held.motions == 0)
}

// The rules on rams in README.md, worked out by the velocity equations.
fn model_roles(mechanism: Mechanism) -> List<Role> {
  (links, rams) = (mechanism.links, mechanism.rams)
  var working = List<Link>()
  for at, ram in rams {
    if model.motions(links + rams[..at + 1]) < model.motions(links + rams[..at]) {
      working.push(ram)
    }
  }

  rams.map(ram => {
    if working.has(ram) {
      still_free = model_free_links(mechanism, working)
      freed = model_free_links(mechanism, working.filter(other => other != ram))
      return :moves(freed.filter(link => not still_free.has(link)))
    }

    if not model_can_stroke(ram, links) { return :cannot_stroke }
    rivals = working.filter(
      floating => model_can_stroke(ram, links + working.filter(other => other != floating))
    )
    :fights(rivals.filter_map(rival => rams.find(rival)))
  })
}

fn model_can_stroke(ram: Link, bars: [Link]) -> Bool {
  model.motions(bars + [ram]) < model.motions(bars)
}

test "what each ram moves or fights matches the velocity equations" {
  mechanism = sample(each(0..1000))
  expect held_of(mechanism).roles == model_roles(mechanism)
}

test "the samples have every kind of role" {
  roles = List.filled_by(1000, seed => held_of(sample(seed))).flat_map(held => held.roles)
  expect roles.count(role => role is :moves([])) >= 50
  expect roles.count(role => role is :moves([_, _, ..])) >= 50
  expect roles.count(role => role is :cannot_stroke) >= 50
  expect roles.count(role => role is :fights([_, _, ..])) >= 50
  expect not roles.has(:fights([]))
}

test "a ram can't stroke across one link, even a loose one, and its twin doesn't fight it" {
  expect held_of(pinned("AM CD A-M C-D D-C")).roles == List.filled(3, Role.cannot_stroke)
}
