// A slow model that shares nothing with the pebble game. It puts the pins in random places, gives
// each link a velocity and a spin, and counts the solutions of "links agree at their shared pins".
// It works modulo a large prime, so there's no rounding.
import random
import ./mechanism { Link, Mechanism }

const prime = 1_000_000_007

// The motions of the links relative to one another, once each pair in `welds` is welded together.
pub fn motions(links: [Link], welds: List<(Int, Int)> = []) -> Int {
  var equations = joint_equations(links)
  for (a, b) in welds {
    for part in 0..3 {
      equations.push(equation(links, [(3 * a + part, 1), (3 * b + part, -1)]))
    }
  }

  3 * links.size - pivots(equations).size - 3
}

// The motions from just one pose, which may be special. `places` has an x and a y for each pin.
pub fn motions_at(links: [Link], places: [(Int, Int)]) -> Int {
  3 * links.size - pivots(equations_at(links, pin => places[pin])).size - 3
}

pub fn redundant_constraints(links: [Link]) -> Int {
  joint_equations(links).size - pivots(joint_equations(links)).size
}

// Whether these links can all be left out, with the fixed link, every pin and the motions kept.
pub fn can_spare(mechanism: Mechanism, left_out: [Size]) -> Bool {
  kept = links_without(mechanism, left_out)
  not left_out.has(mechanism.fixed)
    and Set.of(kept.flat_map(link => link.pins)).size == mechanism.pin_names.size
    and motions(kept) == motions(mechanism.links)
}

pub fn links_without(mechanism: Mechanism, left_out: [Size]) -> List<Link> {
  var kept = List<Link>()
  for index, link in mechanism.links {
    if not left_out.has(index) { kept.push(link) }
  }

  kept
}

// Each link's velocity and spin in one random motion. Two links that can move relative to one
// another get the same only by a chance of one in a billion.
pub fn random_motion(links: [Link]) -> List<List<Int>> {
  var rng = random.new(-1)
  var unknowns = List.filled_by(3 * links.size, _ => rng.below(prime))
  for (column, row) in reverse pivots(joint_equations(links)) {
    unknowns[column] = 0
    rest = List.filled_by(row.size, at => row[at] * unknowns[at] % prime).sum() % prime

    // Scaling all the others by the pivot saves dividing by it.
    for edit unknown in unknowns { unknown = unknown * row[column] % prime }
    unknowns[column] = (-rest).floor_mod(prime)
  }

  List.filled_by(links.size, link => copy unknowns[3 * link..3 * link + 3])
}

fn joint_equations(links: [Link]) -> List<List<Int>> {
  equations_at(links, pin => {
    var rng = random.new(pin)
    (rng.below(prime), rng.below(prime))
  })
}

fn equations_at(links: [Link], place_of: fn(Size) -> (Int, Int)) -> List<List<Int>> {
  var equations = List<List<Int>>()
  for b, link in links {
    for pin in link.pins {
      a = links[..b].find_where(earlier => earlier.pins.has(pin)) else continue
      (x, y) = place_of(pin)
      equations.push(equation(links, [(3 * a, 1), (3 * a + 2, -y), (3 * b, -1), (3 * b + 2, y)]))
      equations.push(equation(links, [
        (3 * a + 1, 1),
        (3 * a + 2, x),
        (3 * b + 1, -1),
        (3 * b + 2, -x),
      ]))
    }
  }

  equations
}

fn equation(links: [Link], terms: [(Int, Int)]) -> List<Int> {
  var row = List.filled(3 * links.size, 0)
  for (column, factor) in terms { row[column] = factor.floor_mod(prime) }
  row
}

// Independent rows that have the same solutions, each with a column that's zero in all later ones.
fn pivots(take rows: List<List<Int>>) -> List<(Int, List<Int>)> {
  var found = List<(Int, List<Int>)>()
  while rows.pop() is some(pivot) {
    column = pivot.find_where(factor => factor != 0) else continue
    found.push((column, pivot))
    for edit row in rows {
      factor = row[column]
      if factor == 0 { continue }
      for at in 0..row.size {
        row[at] = (row[at] * pivot[column] - pivot[at] * factor).floor_mod(prime)
      }
    }
  }

  found
}
