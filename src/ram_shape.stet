// What a ram looks like: a barrel at its first pin, and a rod from there to its second.
import ./geometry { Vec }
import ./mechanism { Mechanism }

const barrel_half_width = 11.0
const rod_half_width = 2.5
const lane_width = 30.0
const barrel_gap = 12.0    // from the pin
const barrel_reach = 0.68  // of the way to the other pin

// Lane 0 runs straight between the pins. A ram in any other is alongside, on two brackets.
pub data RamShape { from: Size, to: Size, lane: Int }

// Rams with the same pins take lanes 0, 1, -1, 2 and so on, but they leave lane 0 to a bar.
pub fn shapes_of(mechanism: Mechanism) -> List<RamShape> {
  var lanes_taken = Map<List<Size>, Int>(), shapes = List<RamShape>()
  for index, link in mechanism.links {
    if index != mechanism.fixed and link.pins.size == 2 { lanes_taken[link.pins.sorted()] = 1 }
  }

  for ram in mechanism.rams {
    edit taken = lanes_taken.get_or_insert(ram.pins.sorted(), 0)
    lane = if taken % 2 == 0 { -taken / 2 } else { (taken + 1) / 2 }
    shapes.push(RamShape { from: ram.pins[0], to: ram.pins[1], lane })
    taken += 1
  }

  shapes
}

// The ends of its center line. Lanes count upward, whichever way round the pins were listed.
fn RamShape.ends(self, positions: [Vec]) -> (Vec, Vec) {
  along = positions[max(@from, @to)] - positions[min(@from, @to)]
  shift = geometry.rightward(along).perpendicular() * (lane_width * F64(@lane))
  (positions[@from] + shift, positions[@to] + shift)
}

// The ends of the barrel's center line.
pub fn RamShape.barrel_ends(self, positions: [Vec]) -> (Vec, Vec) {
  (start, end) = @ends(positions)
  (start + (end - start).normalize_or_zero() * barrel_gap, start.mix(end, barrel_reach))
}

pub fn RamShape.barrel(self, positions: [Vec]) -> List<Vec> {
  (start, end) = @barrel_ends(positions)
  strip(start, end, barrel_half_width)
}

// The outlines of the rod, which runs on behind the barrel to the first pin, and of any brackets.
pub fn RamShape.rods(self, positions: [Vec]) -> List<List<Vec>> {
  (start, end) = @ends(positions)
  overhang = (end - start).normalize_or_zero() * rod_half_width
  var rods: List<List<Vec>> = [strip(start - overhang, end + overhang, rod_half_width)]
  if @lane != 0 {
    rods.push(strip(positions[@from], start, rod_half_width))
    rods.push(strip(positions[@to], end, rod_half_width))
  }

  rods
}

pub fn RamShape.outlines(self, positions: [Vec]) -> List<List<Vec>> {
  @rods(positions) + [@barrel(positions)]
}

fn strip(start: Vec, end: Vec, half_width: F64) -> List<Vec> {
  left = (end - start).normalize_or_zero().perpendicular() * half_width
  [start - left, end - left, end + left, start + left]
}
