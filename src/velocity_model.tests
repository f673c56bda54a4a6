// A slow model that shares nothing with the pebble game. It puts the pins in random places, gives
// each link a velocity and a spin, and counts the solutions of "links agree at their shared pins".
// It works modulo a large prime, so there's no rounding.
import random
import ./mechanism { Link }

const prime = 1_000_000_007

// The motions of the links relative to one another, once each pair in `welds` is welded together.
pub fn motions(links: [Link], welds: List<(Int, Int)> = []) -> Int {
  var equations = joint_equations(links)
  for (a, b) in welds {
    for part in 0..3 {
      equations.push(equation(links, [(3 * a + part, 1), (3 * b + part, -1)]))
    }
  }

  3 * links.size - rank(equations) - 3
}

pub fn redundant_constraints(links: [Link]) -> Int {
  joint_equations(links).size - rank(joint_equations(links))
}

fn joint_equations(links: [Link]) -> List<List<Int>> {
  var equations = List<List<Int>>()
  for b, link in links {
    for pin in link.pins {
      a = links[..b].find_where(earlier => earlier.pins.has(pin)) else continue
      var rng = random.new(pin)
      (x, y) = (rng.below(prime), rng.below(prime))
      equations.push(equation(links, [(3 * a, 1), (3 * a + 2, -y), (3 * b, -1), (3 * b + 2, y)]))
      equations.push(equation(links, [
        (3 * a + 1, 1),
        (3 * a + 2, x),
        (3 * b + 1, -1),
        (3 * b + 2, -x),
      ]))
    }
  }

  equations
}

fn equation(links: [Link], terms: [(Int, Int)]) -> List<Int> {
  var row = List.filled(3 * links.size, 0)
  for (column, factor) in terms { row[column] = factor.floor_mod(prime) }
  row
}

fn rank(take rows: List<List<Int>>) -> Int {
  var found = 0
  while rows.pop() is some(pivot) {
    column = pivot.find_where(factor => factor != 0) else continue
    found += 1
    for edit row in rows {
      factor = row[column]
      if factor == 0 { continue }
      for at in 0..row.size {
        row[at] = (row[at] * pivot[column] - pivot[at] * factor).floor_mod(prime)
      }
    }
  }

  found
}
