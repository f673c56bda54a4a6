// Plane geometry. An outline is a convex polygon's corners in counterclockwise order, with y
// upward, or a segment's two ends.
import vectors { Vec2, vec2 }

pub type Vec = Vec2<F64>

pub fn direction(angle: F64) -> Vec { vec2(angle.cos(), angle.sin()) }

// The unit vector along this one or against it, whichever doesn't point left.
pub fn rightward(along: Vec) -> Vec {
  (if along.x < 0.0 { -along } else { along }).normalize_or_zero()
}

// The lowest and the highest corner of the box around some points.
pub fn bounds(points: [Vec]) -> (Vec, Vec) {
  var low = points[0], high = points[0]
  for point in points {
    low = low.min(point)
    high = high.max(point)
  }

  (low, high)
}

pub fn middle_of(points: [Vec]) -> Vec {
  vec2(points.sum(point => point.x), points.sum(point => point.y)) / F64(points.size)
}

// Positive if going from a through b to c is a left turn.
pub fn turn(a: Vec, b: Vec, c: Vec) -> F64 { (b - a).cross(c - a) }

// Andrew's monotone chain.
pub fn convex_hull(points: [Vec]) -> List<Vec> {
  in_order = points.sorted_by(point => (point.x, point.y))
  left_turns(in_order) + left_turns(in_order.reversed())
}

// Half of a hull, without its last point, which begins the other half.
fn left_turns(points: [Vec]) -> List<Vec> {
  var chain = List<Vec>()
  for point in points {
    while chain.size >= 2 and turn(chain[chain.size - 2], chain[chain.size - 1], point) <= 0.0 {
      _ = chain.pop()
    }

    chain.push(point)
  }

  _ = chain.pop()
  chain
}

pub fn side_count(outline: [Vec]) -> Int {
  if outline.size == 2 { 1 } else { outline.size }
}

pub fn side(outline: [Vec], at: Int) -> (Vec, Vec) {
  (outline[at], outline[if at + 1 == outline.size { 0 } else { at + 1 }])
}

// The distance from a point to an outline, which is negative inside it.
pub fn clearance(outline: [Vec], point: Vec) -> F64 {
  var nearest = F64.infinity(), is_inside = outline.size > 2
  for at in 0..side_count(outline) {
    (a, b) = side(outline, at)
    along = if a == b { 0.0 } else { (point - a).dot(b - a) / (b - a).length_squared() }
    nearest = min(nearest, (point - a.mix(b, along.clamp(0.0, 1.0))).length_squared())
    if turn(a, b, point) < 0.0 { is_inside = false }
  }

  if is_inside { -nearest.sqrt() } else { nearest.sqrt() }
}

// Sides that only meet at an end don't count.
pub fn sides_cross(first: [Vec], second: [Vec]) -> Bool {
  for i in 0..side_count(first) {
    (a, b) = side(first, i)
    for j in 0..side_count(second) {
      (c, d) = side(second, j)
      if turn(a, b, c) * turn(a, b, d) < 0.0 and turn(c, d, a) * turn(c, d, b) < 0.0 { return true }
    }
  }

  false
}
