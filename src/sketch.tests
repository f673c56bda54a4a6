import ./listing
import ./samples

test "a loader's plates all show, so none gets another corner" {
  mechanism = listing.parse(samples.loader)
  expect Sketch.of(mechanism, rigidity.analyze(mechanism), each(1..=3)).scene.figure
    == Figure.of(mechanism)
}
