import ./samples { pinned, random_mechanism }
import ./velocity_model as model

fn motions_of(words: Str) -> Int { analyze(pinned(words)).motions }

test "the textbook linkages have one motion" {
  expect motions_of(
    each(
      samples.four_bar, samples.watt_six_bar, samples.stephenson_six_bar, samples.peaucellier,
      samples.jansen_leg,
    )
  ) == 1
}

test "a triangle is locked, and a five-bar has two motions" {
  expect motions_of("AB BC CA") == 0
  expect motions_of("AB BC CD DE EA") == 2
}

test "a frame alone is still, a link on one pin swings, and a loose one has three motions" {
  expect motions_of("A") == 0
  expect motions_of("A A") == 1
  expect motions_of("A A A") == 2
  expect motions_of("AB CD") == 3
}

test "an overbraced part doesn't hide a motion elsewhere" {
  doubled_coupler = pinned("AD AB BC BC CD")
  expect doubled_coupler.gruebler_count() == 0
  expect analyze(doubled_coupler).motions == 1
  expect analyze(doubled_coupler).redundant_constraints == 1
}

test "two joints on one pin don't brace each other" {
  // Two sides of a triangle hang from the frame's pin A. On two separate pins they'd be locked.
  expect motions_of("A ABC AB AC") == 1
}

test "motions and redundant constraints match the velocity equations" {
  mechanism = random_mechanism(each(0..1500))
  found = analyze(mechanism)
  expect found.motions == model.motions(mechanism.links)
  expect found.redundant_constraints == model.redundant_constraints(mechanism.links)
}
