import ./samples { pinned, random_mechanism, with_random_rams }
import ./velocity_model as model

fn points_at(pairs: [(Int, Int)]) -> List<Point> { pairs.map(((x, y)) => Point { x, y }) }

test "a clear pose is kept as it is" {
  wanted = points_at([(0, 0), (200, 0), (20, 100), (170, 140)])
  var rng = random.new(1)
  mechanism = pinned(samples.four_bar)
  expect choose(mechanism, rigidity.analyze(mechanism), wanted, edit rng) == wanted
}

test "a plate on three parallel bars can move, so that pose is changed" {
  mechanism = pinned("ABC DEF AD BE CF")
  parallel = points_at([(0, 0), (100, 30), (200, 0), (10, 100), (110, 130), (210, 100)])
  expect rigidity.analyze(mechanism).motions == 0
  expect motions_at(mechanism, parallel) == 1

  var rng = random.new(1)
  expect motions_at(mechanism, choose(mechanism, rigidity.analyze(mechanism), parallel, edit rng))
    == 0
}

test "a pose that's only special once its rams are held is changed" {
  mechanism = pinned("ABC DEF AD BE C-F")
  parallel = points_at([(0, 0), (100, 30), (200, 0), (10, 100), (110, 130), (210, 100)])
  expect model_motions(mechanism, parallel) == (1, 1)

  var rng = random.new(1)
  chosen = choose(mechanism, rigidity.analyze(mechanism), parallel, edit rng)
  expect model_motions(mechanism, chosen) == (1, 0)
}

// With the rams floating, and then held.
fn model_motions(mechanism: Mechanism, points: [Point]) -> (Int, Int) {
  places = points.map(point => (point.x, point.y))
  (
    model.motions_at(mechanism.links, places),
    model.motions_at(mechanism.links + mechanism.rams, places),
  )
}

test "a flat triangle can start to move, and a proper one can't" {
  expect motions_at(pinned("AB BC CA"), points_at([(0, 0), (200, 0), (100, 0)])) == 1
  expect motions_at(pinned("AB BC CA"), points_at([(0, 0), (200, 0), (100, 1)])) == 0
}

test "a pose is found even if all the pins start in one place, or in one line" {
  seed = each(0..200)
  mechanism = each(random_mechanism(seed), with_random_rams(random_mechanism(seed), seed))
  step = each(0, 50)
  wanted = List.filled_by(mechanism.pin_names.size, pin => Point { x: step * pin, y: 0 })
  var rng = random.new(1)
  expect choose(mechanism, rigidity.analyze(mechanism), wanted, edit rng).size == wanted.size
}

test "a pose's motions match the model's, even with pins in line or on top of each other" {
  seed = each(0..500)
  mechanism = random_mechanism(seed)
  var rng = random.new(seed)
  grid = each(2, 4)
  places = List.filled_by(mechanism.pin_names.size, _ => (rng.below(grid), rng.below(grid)))
  expect motions_at(mechanism, points_at(places)) == model.motions_at(mechanism.links, places)
}
