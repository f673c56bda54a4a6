import ./samples { random_colorings, random_mechanism }
import ./velocity_model as model

test "the links of a piece share its shade" {
  expect of_links([[1], [0, 3], [2]], 4) == [palette[1], palette[0], palette[2], palette[1]]
}

test "forty shades can be told apart by eye, and not only by their codes" {
  looks = distinct_shades(40).map(shade => shade.to_oklab())
  for at, (l, a, b) in looks {
    for other in looks[..at] {
      expect ((other.0 - l).powi(2) + (other.1 - a).powi(2) + (other.2 - b).powi(2)).sqrt() > 0.04
    }
  }
}

test "the shades don't run out" {
  expect Set.of(distinct_shades(300).map(shade => shade.rgba)).size == 300
}

test "color lines clash just when the model says that their colors would mislead" {
  seed = each(0..500)
  mechanism = random_mechanism(seed)
  colorings = random_colorings(mechanism, seed)
  velocities = model.random_motion(mechanism.links)
  var expected = List<Clash>()
  for at, later in colorings {
    for earlier in colorings[..at] {
      is_locked = velocities[earlier.link] == velocities[later.link]
      if is_locked != (earlier.paint == later.paint) { expected.push(Clash { earlier, later }) }
    }
  }

  expect first_clash(rigidity.analyze(mechanism).pieces, colorings) == expected.first()
}
