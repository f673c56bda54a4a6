import ./samples { pinned }

// A four-bar whose pin B has been put somewhere by hand.
fn overlaps_with_b_at(x: F64, y: F64) -> Text? {
  mechanism = pinned(samples.four_bar)
  positions: List<Vec> = [vec2(0.0, 0.0), vec2(300.0, 100.0), vec2(x, y), vec2(300.0, 300.0)]
  Sketch { figure: Figure.of(mechanism), positions, shades: [] }.overlaps(mechanism)?.detail
}

test "a pin that's drawn over another bar or a pedestal is pointed out" {
  expect overlaps_with_b_at(50.0, 200.0) is none
  expect overlaps_with_b_at(290.0, 200.0) == "B over cd (these only overlap in the sketch)"
  expect overlaps_with_b_at(290.0, 20.0)
    == "B over ad, D over bc (these only overlap in the sketch)"
}
