// Turns rough positions into exact ones that are in no way special. They're whole numbers, so that
// this is decided without rounding, about the very positions that are drawn.
import random { Rng }
import ./mechanism { Mechanism }
import ./rigidity { Rigidity }

const min_gap = 40
const prime = 2_147_483_647

// A shaken pose is special only by a rare chance, so this many in a row mean that the count is
// wrong.
const max_attempts = 30

pub data Point { x: Int, y: Int }

pub spec fn are_apart(a: Point, b: Point) -> Bool {
  (a.x - b.x) * (a.x - b.x) + (a.y - b.y) * (a.y - b.y) >= 40 * 40
}

pub spec fn are_in_line(a: Point, b: Point, c: Point) -> Bool {
  (a.x - c.x) * (b.y - c.y) == (a.y - c.y) * (b.x - c.x)
}

pub spec fn is_nondegenerate(points: [Point]) -> Bool {
  every k in 0..points.size {
    every j in 0..k {
      are_apart(points[j], points[k])
        and every i in 0..j { not are_in_line(points[i], points[j], points[k]) }
    }
  }
}

// `wanted` begins with a position for each pin. Any further points are kept clear in the same way.
pub fn choose(
  mechanism: Mechanism,
  found: Rigidity,
  wanted: [Point],
  edit rng: Rng,
) -> List<Point> {
  claim result.size == wanted.size and is_nondegenerate(result)
  claim motions_at(mechanism, result) == found.motions
  claim if found.held is some(held) {
    motions_at(mechanism.with_rams_held(), result) == held.motions
  }

  for shake in 0..max_attempts {
    points = settle(wanted, shake, edit rng)
    if motions_at(mechanism, points) != found.motions { continue }
    held = found.held else return points
    if motions_at(mechanism.with_rams_held(), points) == held.motions { return points }
  }

  panic("no pose has the motions that the pebble game counted")
}

// Places the points in turn, each as near to where it's wanted as the earlier ones allow.
fn settle(wanted: [Point], shake: Int, edit rng: Rng) -> List<Point> {
  claim result.size == wanted.size and is_nondegenerate(result)

  var placed = List<Point>()
  for target in wanted {
    placed.push(free_point_near(target, placed, shake, edit rng))
  }

  placed
}

fn free_point_near(target: Point, placed: [Point], shake: Int, edit rng: Rng) -> Point {
  var reach = shake
  loop {
    point = Point {
      x: target.x + rng.between(-reach, reach),
      y: target.y + rng.between(-reach, reach),
    }

    if fits_among(placed, point) { return point }

    // A row of pixels holds only two pins, so hundreds of pedestals need a reach that grows
    // quickly.
    reach += 1 + reach / 4
  }
}

fn fits_among(placed: [Point], point: Point) -> Bool {
  claim result == every j in 0..placed.size {
    are_apart(placed[j], point) and every i in 0..j { not are_in_line(placed[i], placed[j], point) }
  }

  // The quick test comes first, since it's the one that fails in a crowd.
  for other in placed {
    (dx, dy) = (other.x - point.x, other.y - point.y)
    if dx * dx + dy * dy < min_gap * min_gap { return false }
  }

  for at, other in placed {
    (dx, dy) = (other.x - point.x, other.y - point.y)
    if placed[..at].any(third => (third.x - point.x) * dy == (third.y - point.y) * dx) {
      return false
    }
  }

  true
}

// The ways that the mechanism can start to move from just this pose, by the rank of its velocity
// equations. Like a special pose, working modulo a prime can only add motions. So a pose that has
// the general count here has it in exact arithmetic too.
//
// This checks the pebble game, so it mustn't share the skeleton's way of making a link rigid.
pub fn motions_at(mechanism: Mechanism, points: [Point]) -> Int {
  // The unknowns are the two parts of each pin's velocity, and then the spin of one link at a time.
  spin = 2 * mechanism.pin_names.size
  var rows_by_lead = Map<Int, List<u32>>(), free_spins = 0
  for link in mechanism.links {
    first = link.pins[0]
    for pin in link.pins[1..] {
      // This pin moves with the first, plus the spin times the arm between them, turned square.
      for axis, lever in [points[first].y - points[pin].y, points[pin].x - points[first].x] {
        var row = List.filled(spin + 1, u32(0))
        row[2 * pin + axis] = residue(-1)
        row[2 * first + axis] = 1
        row[spin] = residue(lever)
        add_if_independent(edit rows_by_lead, row)
      }
    }

    // At most one row still has the spin in it, and that only says what the spin is.
    if rows_by_lead.swap_remove(spin) is none { free_spins += 1 }
  }

  2 * mechanism.pin_names.size - rows_by_lead.size + free_spins - 3
}

fn residue(number: Int) -> u32 { u32(number.floor_mod(prime)) }

// Gaussian elimination. Each row that's kept is filed by its last column that isn't zero. Links are
// tied back to earlier pins, so that leaves far less to eliminate than the first would.
fn add_if_independent(edit rows_by_lead: Map<Int, List<u32>>, take row: List<u32>) {
  for lead in reverse 0..row.size {
    factor = Int(row[lead])
    if factor == 0 { continue }
    pivot = rows_by_lead.get(lead) else {
      rows_by_lead[lead] = row
      return
    }

    scale = Int(pivot[lead])
    for column in 0..=lead {
      row[column] = residue(scale * row[column] - factor * pivot[column])
    }
  }
}
