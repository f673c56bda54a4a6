// What the pebble game says about a mechanism whose pins are in general positions.
import ./mechanism { Mechanism }
import ./pebbles
import ./skeleton { Skeleton }

pub data Rigidity {
  motions: Int,  // with the fixed link held still
  redundant_constraints: Int,
}

pub fn analyze(mechanism: Mechanism) -> Rigidity {
  motions = Skeleton.of(mechanism).play().free_pebbles() - pebbles.freedoms_of_a_body
  Rigidity { motions, redundant_constraints: motions - mechanism.gruebler_count() }
}
