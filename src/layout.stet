// Chooses where each node of a figure goes, in pixels, with the ground at y = 0 and y upward.
import random { Rng }
import vectors { vec2 }
import ./branch { Branch, Part, pedestal_height }
import ./figure { Figure }
import ./geometry { Vec }
import ./mechanism { Mechanism }
import ./pose { Point }
import ./rigidity { Rigidity }
import ./search

const branch_spacing = 0.9
const ram_length = 1.35

// `bar_length` is the typical distance between a link's pins.
pub fn arrange(
  mechanism: Mechanism,
  figure: Figure,
  found: Rigidity,
  bar_length: F64,
  seed: Int,
) -> List<Point> {
  claim result.size == figure.node_count and pose.is_nondegenerate(result)
  claim pose.motions_at(mechanism, result) == found.motions
  claim if found.held is some(held) {
    pose.motions_at(mechanism.with_rams_held(), result) == held.motions
  }

  var rng = random.new(seed)
  wanted =
    side_by_side(mechanism, figure, edit rng).map(position => nearest_point(position * bar_length))
  pose.choose(mechanism, found, wanted, edit rng)
}

fn nearest_point(position: Vec) -> Point {
  Point {
    x: position.x.round().to_int() else panic("positions are finite"),
    y: position.y.round().to_int() else panic("positions are finite"),
  }
}

// Branches only meet through the fixed link, so each gets its own stretch of the ground. A ram is
// laid out as a long bar.
fn side_by_side(mechanism: Mechanism, figure: Figure, edit rng: Rng) -> List<Vec> {
  claim result.size == figure.node_count

  held = mechanism.with_rams_held()
  var positions = List.filled(figure.node_count, vec2(0.0, 0.0)), left = 0.0
  for members in held.branches() {
    links = members.filter(member => member < mechanism.links.size)
    rams = members[links.size..].map(member => held.links[member].pins)
    nodes =
      Set.of(links.flat_map(link => figure.shapes[link].nodes) + rams.flat_map(pins => pins)).keys()
    grounded: List<Size> = mechanism.links[mechanism.fixed].pins.filter_map(pin => nodes.find(pin))
    pedestals = grounded.map(node => Part { form: :ground, nodes: [node], length: pedestal_height })
    ram_parts =
      rams.map(pins => Part { form: :bar, nodes: places_in(nodes, pins), length: ram_length })
    parts = parts_of(figure, links, nodes, edit rng) + ram_parts + pedestals
    found =
      in_reading_order(search.clearest_positions(Branch(nodes.size, parts), edit rng), grounded)
    (low, high) = geometry.bounds(found)
    for at, node in nodes { positions[node] = found[at] + vec2(left - low.x, 0.0) }
    left += high.x - low.x + branch_spacing
  }

  for pin, links in held.links_by_pin() {
    if links != [mechanism.fixed] { continue }
    positions[pin] = vec2(left, pedestal_height)
    left += branch_spacing
  }

  positions
}

// A branch numbers its nodes by their places in `nodes`.
fn places_in(nodes: [Size], wanted: [Size]) -> List<Size> {
  wanted.map(node => nodes.find(node) else panic("a branch has its links' and rams' nodes"))
}

// Lengths vary, since equal ones would suggest a special dimension.
fn parts_of(figure: Figure, links: [Size], nodes: [Size], edit rng: Rng) -> List<Part> {
  var parts = List<Part>()
  for link in links {
    shape = figure.shapes[link]
    local = places_in(nodes, shape.nodes)
    is_bent = shape.form is :bar and local.size > 2
    length = if is_bent { 0.75 } else { 0.9 + 0.45 * rng.float() }
    if shape.form is :plate {
      parts.push(Part { form: :plate, nodes: local, length })
    } else {
      for at in 1..local.size {
        parts.push(Part { form: :bar, nodes: [local[at - 1], local[at]], length })
      }
    }
  }

  parts
}

// Mirrors a picture if that puts the fixed link's first pin to the left of its last.
fn in_reading_order(take positions: List<Vec>, grounded: [Size]) -> List<Vec> {
  if grounded.size < 2 or positions[grounded[0]].x < positions[grounded[grounded.size - 1]].x {
    return positions
  }

  positions.map(position => vec2(-position.x, position.y))
}

pub fn position_of(point: Point) -> Vec { vec2(F64(point.x), F64(point.y)) }
