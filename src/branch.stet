// One connected group of links while it's being laid out, and what makes a picture of it unclear.
// A typical bar is 1 long, and the ground is at y = 0, with y upward.
import vectors { vec2 }
import ./figure { Form }
import ./geometry { Vec }

pub const pedestal_height = 0.42

const node_spacing = 0.7
const link_clearance = 0.4
const narrow_cosine = 0.75  // of about 40 degrees
const straight_sine = 0.57  // of about 35 degrees
const parallel_sine = 0.2   // of about 12 degrees

// How much each fault counts against a picture.
table Fault        | weight: F64 {
  stretch          | 3.0
  side_length      | 4.0
  crowding         | 60.0
  node_near_link   | 150.0
  crossed_bars     | 3.0
  crossed_plate    | 5.0
  pin_inside_plate | 5.0
  narrow_angle     | 50.0
  straight_angle   | 20.0
  parallel_bars    | 20.0
  below_pedestals  | 40.0
  tall_pedestal    | 3.0
}

// A straight stretch of a bar, a plate, or the pedestal under one of the fixed link's pins.
// `length` is the best length for a side.
pub data Part { form: Form, nodes: List<Size>, length: F64 }

pub type Branch {
  pub readonly parts: List<Part>,
  // How far apart two nodes should be, which is mostly their distance along the links.
  pub readonly reach: List<List<F64>>,
  parts_at: List<List<Size>>,
}

pub fn Branch.new(node_count: Size, take parts: List<Part>) -> Branch {
  var parts_at = List.filled(node_count, List<Size>())
  for index, part in parts {
    for node in part.nodes { parts_at[node].push(index) }
  }

  var reach = List.filled_by(node_count, node => reach_from(node, parts, parts_at))

  // Pedestals stand closer than the links could stretch, so that a linkage arches between them.
  grounded = parts.filter(part => part.form is :ground).map(part => part.nodes[0])
  for a in grounded {
    for b in grounded { reach[a][b] = min(reach[a][b], 0.6 + 0.4 * reach[a][b]) }
  }

  Branch { parts, reach, parts_at }
}

fn reach_from(start: Size, parts: [Part], parts_at: [List<Size>]) -> List<F64> {
  var reach = List.filled(parts_at.size, F64.infinity()), waiting = Deque<Size>()
  reach[start] = 0.0
  waiting.push_back(start)
  while waiting.pop_front() is some(node) {
    for index in parts_at[node] {
      part = parts[index]

      // A plate with many pins needs an area to match.
      across = reach[node] + part.length * max(1.0, F64(part.nodes.size).sqrt() / 2.0)
      for next in part.nodes {
        if reach[next] <= across { continue }
        reach[next] = across
        waiting.push_back(next)
      }
    }
  }

  reach
}

// Roughly the steps that it takes to find the cost at every node.
pub fn Branch.work_per_sweep(self) -> Int {
  corners = @parts.sum(part => part.nodes.size)
  corners * @parts.sum(part => part.nodes.size.pow(2)) + @parts_at.sum(parts => parts.size.pow(3))
}

pub type Picture { pub readonly positions: List<Vec>, outlines: List<List<Vec>> }

pub fn Picture.new(branch: Branch, take positions: List<Vec>) -> Picture {
  outlines = branch.parts.map(part => part.outline(positions))
  Picture { positions, outlines }
}

fn Part.outline(self, positions: [Vec]) -> List<Vec> {
  points = @nodes.map(node => positions[node])
  match @form {
    :ground => [points[0], vec2(points[0].x, 0.0)]
    :bar => points
    :plate => geometry.convex_hull(points)
  }
}

pub fn Picture.move(edit self, branch: Branch, node: Size, to: Vec) {
  @positions[node] = to
  for index in branch.parts_at[node] { @outlines[index] = branch.parts[index].outline(@positions) }
}

// Adds up the faults that moving this node could change.
pub fn Picture.cost_at(self, branch: Branch, node: Size) -> F64 {
  here = @positions[node]
  var cost = penalty(:below_pedestals, pedestal_height - here.y)
  for other, there in @positions {
    if other == node { continue }
    distance = (there - here).length()
    cost += penalty(:crowding, node_spacing - distance)
    cost += penalty(:stretch, (distance / branch.reach[node][other] - 1.0).abs())
      / F64(@positions.size).sqrt()
  }

  for index, part in branch.parts {
    cost += if part.nodes.has(node) {
      @shape_cost(branch, index) + @overlap_cost(branch, index)
    } else {
      nearness_cost(@outlines[index], here)
    }
  }

  cost
}

fn penalty(fault: Fault, excess: F64) -> F64 {
  if excess > 0.0 { fault.weight * excess * excess } else { 0.0 }
}

fn nearness_cost(outline: [Vec], point: Vec) -> F64 {
  penalty(:node_near_link, link_clearance - geometry.clearance(outline, point))
}

fn Picture.shape_cost(self, branch: Branch, index: Size) -> F64 {
  part = branch.parts[index]
  outline = @outlines[index]
  var cost = part.nodes.sum(node => @angle_cost(branch, node))
  if part.form is :ground {
    return cost + penalty(:tall_pedestal, outline[0].y - part.length)
  }

  for at in 0..geometry.side_count(outline) {
    (a, b) = geometry.side(outline, at)
    cost += penalty(:side_length, ((b - a).length() - part.length).abs())
  }

  cost + Fault.pin_inside_plate.weight * F64(part.nodes.size - outline.size)
}

fn Picture.overlap_cost(self, branch: Branch, index: Size) -> F64 {
  part = branch.parts[index]
  outline = @outlines[index]
  var cost = 0.0
  for node, position in @positions {
    if not part.nodes.has(node) { cost += nearness_cost(outline, position) }
  }

  for other_index, other in @outlines {
    if other_index == index { continue }
    if geometry.sides_cross(outline, other) {
      fault: Fault = if outline.size > 2 or other.size > 2 { :crossed_plate } else { :crossed_bars }
      cost += fault.weight
    }

    if part.form is :bar and branch.parts[other_index].form is :bar {
      cost += parallel_cost(outline, other)
    }
  }

  cost
}

// Neighboring bars that look parallel would suggest a special dimension.
fn parallel_cost(first: [Vec], second: [Vec]) -> F64 {
  if (first[0].mix(first[1], 0.5) - second[0].mix(second[1], 0.5)).length() > 2.5 { return 0.0 }
  sine =
    (first[1] - first[0]).normalize_or_zero().cross((second[1] - second[0]).normalize_or_zero())
  penalty(:parallel_bars, parallel_sine - sine.abs())
}

// Sides that meet at a node should look neither folded shut nor pulled straight.
fn Picture.angle_cost(self, branch: Branch, node: Size) -> F64 {
  here = @positions[node]
  var spokes = List<Vec>(), cost = 0.0
  for index in branch.parts_at[node] {
    outline = @outlines[index]
    at = outline.find(here) else continue
    for step in [1, outline.size - 1] {
      spokes.push_unique((outline[(at + step) % outline.size] - here).normalize_or_zero())
    }
  }

  for at, spoke in spokes {
    for other in spokes[..at] {
      cost += if spoke.dot(other) > 0.0 {
        penalty(:narrow_angle, spoke.dot(other) - narrow_cosine)
      } else {
        penalty(:straight_angle, straight_sine - spoke.cross(other).abs())
      }
    }
  }

  cost
}
