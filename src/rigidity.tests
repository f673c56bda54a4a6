import random
import ./mechanism { Link }
import ./samples { large_mechanism, pinned, random_mechanism }
import ./velocity_model as model

fn motions_of(words: Str) -> Int { analyze(pinned(words)).motions }

test "the textbook linkages have one motion" {
  expect motions_of(
    each(
      samples.four_bar, samples.watt_six_bar, samples.stephenson_six_bar, samples.peaucellier,
      samples.jansen_leg,
    )
  ) == 1
}

test "a triangle is locked, and a five-bar has two motions" {
  expect motions_of("AB BC CA") == 0
  expect motions_of("AB BC CD DE EA") == 2
}

test "a frame alone is still, a link on one pin swings, and a loose one has three motions" {
  expect motions_of("A") == 0
  expect motions_of("A A") == 1
  expect motions_of("A A A") == 2
  expect motions_of("AB CD") == 3
}

test "an overbraced part doesn't hide a motion elsewhere" {
  doubled_coupler = pinned("AD AB BC BC CD")
  expect 3 * (doubled_coupler.links.size - 1) - 2 * doubled_coupler.joint_count() == 0
  expect analyze(doubled_coupler).motions == 1
  expect analyze(doubled_coupler).redundant_constraints == 1
}

test "two joints on one pin don't brace each other" {
  // If P's two joints were in different places, these three links would be a locked triangle.
  expect motions_of("PQ P PQ") == 1
  expect motions_of("A ABC AB AC") == 1
}

test "motions and redundant constraints match the velocity equations" {
  mechanism = random_mechanism(each(0..1500))
  found = analyze(mechanism)
  expect found.motions == model.motions(mechanism.links)
  expect found.redundant_constraints == model.redundant_constraints(mechanism.links)
}

test "a braced coupler is one piece, and the fixed link's piece comes first" {
  expect analyze(pinned("AD AB BC BE CE CD")).pieces == [[0], [1], [2, 3, 4], [5]]
  expect analyze(Mechanism { ..pinned(samples.four_bar), fixed: 2 }).pieces == [[2], [0], [1], [3]]
}

test "two triangles that share one pin are two clusters" {
  expect analyze(pinned("AB BC CA CD DE EC")).clusters() == [[0, 1, 2], [3, 4, 5]]
}

test "a cluster needn't have a triangle in it" {
  expect analyze(pinned("AX AY AZ BX BY BZ CX CY CZ")).pieces.size == 1
  expect analyze(pinned("AX AY AZ BX BY BZ CX CY")).pieces.size == 8
}

test "two links are in one piece just when welding them together would take no motion away" {
  mechanism = random_mechanism(each(0..500))
  pieces = analyze(mechanism).pieces
  unwelded = model.motions(mechanism.links)
  for a in 0..mechanism.links.size {
    expect pieces.count(piece => piece.has(a)) == 1
    for b in 0..a {
      is_locked = model.motions(mechanism.links, [(a, b)]) == unwelded
      expect pieces.any(piece => piece.has(a) and piece.has(b)) == is_locked
    }
  }
}

test "the last diagonal of a square is surplus, though any bar but the fixed one could go" {
  found = analyze(pinned("AB BC CD DA AC BD"))
  expect found.surplus == [5]
  expect found.dispensable == [1, 2, 3, 4, 5]
}

test "a bar that's needed for a lock isn't surplus, even beside one that is" {
  expect analyze(pinned("AB BC CA")).dispensable.is_empty()
  expect analyze(pinned("AB BC BC CA")).dispensable == [1, 2]
}

test "a whole plate can be surplus, and plates can be overbraced with none to spare" {
  expect analyze(pinned("ABC ABC")).surplus == [1]

  three_bolts = analyze(pinned("ABC ABCD DE"))
  expect three_bolts.redundant_constraints == 3
  expect three_bolts.surplus.is_empty()
}

fn subsets_of(links: [Size]) -> List<List<Size>> {
  var subsets: List<List<Size>> = [[]]
  for link in links { subsets += subsets.map(subset => subset + [link]) }
  subsets
}

test "leaving out one dispensable link, or any choice of the surplus ones, changes no motion" {
  mechanism = random_mechanism(each(0..500))
  found = analyze(mechanism)
  expect not found.dispensable.has(mechanism.fixed)
  for link in found.dispensable {
    expect model.motions(model.links_without(mechanism, [link])) == found.motions
  }

  for left_out in subsets_of(found.surplus) {
    expect model.motions(model.links_without(mechanism, left_out)) == found.motions
  }
}

test "once the surplus is left out, each link that remains holds a motion or is the last on a pin" {
  mechanism = random_mechanism(each(0..500))
  found = analyze(mechanism)
  for link in 0..mechanism.links.size {
    if link == mechanism.fixed or found.surplus.has(link) { continue }
    left_out = found.surplus + [link]
    expect mechanism.links_by_pin().any(links => links.all(other => left_out.has(other)))
      or model.motions(model.links_without(mechanism, left_out)) != found.motions
  }
}

// Some of the links get a pin of their own, as for a tool's tip.
fn with_tips(take mechanism: Mechanism, seed: Int) -> Mechanism {
  var rng = random.new(seed), pin_names = mechanism.pin_names, links = mechanism.links
  for edit link in links {
    if not rng.chance(0.25) { continue }
    link = Link { ..link, pins: link.pins + [pin_names.size] }
    pin_names.push("tip of {link.name}")
  }

  Mechanism { ..mechanism, pin_names, links }
}

test "the links that can go, from the last to the first, are those that lose no pin and free nothing" {
  seed = each(0..500)
  mechanism = each(random_mechanism(seed), with_tips(random_mechanism(seed), seed))
  links: List<Size> = List.filled_by(mechanism.links.size, link => link)
  var surplus = List<Size>()
  for link in reverse links {
    if model.can_spare(mechanism, surplus + [link]) { surplus.insert(0, link) }
  }

  found = analyze(mechanism)
  expect found.surplus == surplus
  expect found.dispensable == links.filter(link => model.can_spare(mechanism, [link]))
}

test "a large mechanism's motions, redundant constraints and pieces match the velocity equations" {
  mechanism = large_mechanism(each(0..100))
  found = analyze(mechanism)
  expect found.motions == model.motions(mechanism.links)
  expect found.redundant_constraints == model.redundant_constraints(mechanism.links)

  velocities = model.random_motion(mechanism.links)
  links: List<Size> = List.filled_by(mechanism.links.size, link => link)
  expect found.pieces.sorted() == links.group_by(link => copy velocities[link]).values().sorted()
}

test "a large mechanism can lose all of its surplus, a random part of it, or one dispensable link" {
  seed = each(0..40)
  mechanism = large_mechanism(seed)
  found = analyze(mechanism)
  var rng = random.new(seed)
  for left_out in [
    found.surplus,
    rng.sample(found.surplus, found.surplus.size / 2),
    rng.sample(found.dispensable, min(found.dispensable.size, 1)),
  ] {
    expect model.motions(model.links_without(mechanism, left_out)) == found.motions
  }
}

test "the large samples have several clusters and some surplus, and aren't all locked or all loose" {
  results = List.filled_by(40, seed => analyze(large_mechanism(seed)))
  expect results.count(found => found.clusters().size >= 3) >= 10
  expect results.count(found => found.surplus.size >= 4 and found.motions > 0) >= 10
  expect results.count(found => found.pieces.any(piece => piece.size >= 30)) >= 5
}
