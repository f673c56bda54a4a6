import ./samples { random_colorings, random_mechanism }
import ./velocity_model as model

test "color lines clash just when the model says that their colors would mislead" {
  seed = each(0..500)
  mechanism = random_mechanism(seed)
  colorings = random_colorings(mechanism, seed)
  velocities = model.random_motion(mechanism.links)
  var expected = List<Clash>()
  for at, later in colorings {
    for earlier in colorings[..at] {
      is_locked = velocities[earlier.link] == velocities[later.link]
      if is_locked != (earlier.paint == later.paint) { expected.push(Clash { earlier, later }) }
    }
  }

  expect first_clash(rigidity.analyze(mechanism).pieces, colorings) == expected.first()
}
