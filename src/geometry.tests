fn at(x: Int, y: Int) -> Vec { vec2(F64(x), F64(y)) }

test "a hull leaves out the points inside it and along its sides" {
  expect convex_hull([at(4, 4), at(1, 1), at(0, 4), at(2, 0), at(0, 0), at(4, 0)])
    == [at(0, 0), at(4, 0), at(4, 4), at(0, 4)]
}

test "no point is outside the hull" (pairs: List<(u8, u8)>) {
  points = pairs.map(((x, y)) => at(x, y)) + [at(7, 7), at(9, 3)]
  expect points.all(point => clearance(convex_hull(points), point) < 1e-9)
}

test "clearance is measured to the nearest side or corner" {
  triangle = [at(0, 0), at(8, 0), at(0, 8)]
  expect clearance(triangle, at(2, 1)) == -1.0
  expect clearance(triangle, at(-3, -4)) == 5.0
  expect clearance([at(0, 0), at(8, 0)], at(4, 2)) == 2.0
  expect clearance([at(0, 0), at(0, 0)], at(0, 2)) == 2.0
}

test "bars that share a pin don't cross" {
  expect sides_cross([at(0, 0), at(2, 2)], [at(0, 2), at(2, 0)])
  expect not sides_cross([at(0, 0), at(2, 2)], [at(2, 2), at(2, 0)])
}
