import vectors { vec2 }
import ./figure { Figure }
import ./geometry { Vec }
import ./samples { pinned }

// A four-bar whose pin B has been put somewhere by hand.
fn overlaps_with_b_at(x: F64, y: F64) -> Text? {
  mechanism = pinned(samples.four_bar)
  positions: List<Vec> = [vec2(0.0, 0.0), vec2(300.0, 100.0), vec2(x, y), vec2(300.0, 300.0)]
  not_joints(mechanism, Scene(Figure.of(mechanism), positions))?.detail
}

test "a pin that's drawn over another bar or a pedestal is pointed out" {
  expect overlaps_with_b_at(50.0, 200.0) is none
  expect overlaps_with_b_at(290.0, 200.0) == "B over cd (these only overlap in the sketch)"
  expect overlaps_with_b_at(290.0, 20.0)
    == "B over ad, D over bc (these only overlap in the sketch)"
}

test "a pin is over a tall pedestal at its wide foot, but not at the same offset from its tip" {
  mechanism = pinned("A B BC")
  for (height, expected) in [
    (0.0, "B over a (these only overlap in the sketch)"),
    (520.0, "none"),
  ] {
    positions: List<Vec> = [
      vec2(0.0, 600.0),
      vec2(27.0, height),
      vec2(300.0, 0.0),
      vec2(300.0, 300.0),
    ]
    scene = Scene(Figure.of(mechanism), positions)
    expect (not_joints(mechanism, scene)?.detail else "none") == expected
  }
}
