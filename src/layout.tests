import ./rigidity
import ./samples { pinned }

fn positions_for(words: Str, seed: Int) -> List<Vec> {
  mechanism = pinned(words)
  arrange(mechanism, Figure.of(mechanism), rigidity.analyze(mechanism), 150.0, seed)
    .map(position_of)
}

test "in the usual linkages no links cross, and each pin is clear of the ground and of other links" {
  words = each(
    samples.four_bar,
    samples.watt_six_bar,
    samples.stephenson_six_bar,
    "AD AB BC BC CD",
    "ADEHZ AB BC CD EF FG GH XY",
  )
  positions = positions_for(words, each(1..=3))
  shapes = Figure.of(pinned(words)).shapes
  outlines = shapes.flat_map(shape => shape.outlines(positions))
  expect outlines.all(a => outlines.all(b => not geometry.sides_cross(a, b)))
  for node, position in positions {
    expect position.y >= 40.0
    for shape in shapes.filter(shape => not shape.nodes.has(node)) {
      expect shape.outlines(positions).all(outline => geometry.clearance(outline, position) >= 40.0)
    }
  }
}

test "no two moving bars of a four-bar look parallel" {
  [a, d, b, c] = positions_for(samples.four_bar, each(1..=8)) else panic("it has four pins")
  bars = [b - a, c - b, d - c].map(bar => bar.normalize_or_zero())
  for at in 0..3 { expect bars[at].cross(bars[(at + 1) % 3]).abs() > 0.1 }
  expect a.x < d.x
}

test "a seed gives the same picture each time, and another seed gives another" {
  expect positions_for(samples.four_bar, 1) == positions_for(samples.four_bar, 1)
  expect positions_for(samples.four_bar, 1) != positions_for(samples.four_bar, 2)
}

test "a frame alone has a layout" { expect positions_for("ABC", 1).size == 3 }

test "a loose link doesn't drift up the sheet" {
  expect positions_for("A XY", each(1..=3)).all(position => position.y < 300.0)
}
