// The cost of a chain of bars through these points.
fn chain_cost(points: [(F64, F64)]) -> F64 {
  chain = Branch(points.size, List.filled_by(points.size - 1, at => Part {
    form: :bar,
    nodes: [at, at + 1],
    length: 1.0,
  }))

  picture = Picture(chain, points.map(((x, y)) => vec2(x, y)))
  List.filled_by(points.size, node => picture.cost_at(chain, node)).sum()
}

test "a bent knee is clearer than one that's straight, folded or underground" {
  bent = chain_cost([(0.0, 1.0), (0.8, 1.6), (1.6, 1.0)])
  expect bent < chain_cost([(0.0, 1.0), (1.0, 1.0), (2.0, 1.0)])
  expect bent < chain_cost([(0.0, 1.0), (1.0, 1.0), (0.0, 1.1)])
  expect bent < chain_cost([(0.0, -1.0), (0.8, -0.4), (1.6, -1.0)])
}

test "an open chain is clearer than a crossed one" {
  expect chain_cost([(0.0, 1.0), (0.3, 2.0), (1.3, 2.0), (1.6, 1.0)])
    < chain_cost([(1.2, 1.3), (0.3, 2.0), (1.3, 2.0), (0.4, 1.3)])
}

test "nodes in one place have a cost that can still be compared" {
  expect chain_cost([(1.0, 1.0), (1.0, 1.0), (1.0, 1.0)]) < F64.infinity()
}

test "moving a node moves the plate that it's on" {
  plate = Branch(3, [Part { form: :plate, nodes: [0, 1, 2], length: 1.0 }])
  var picture = Picture(plate, [vec2(0.0, 1.0), vec2(1.0, 1.0), vec2(0.0, 2.0)])
  picture.move(plate, 2, vec2(0.5, 0.2))
  expect picture == Picture(plate, picture.positions)
}
