// What each link, ram and pin looks like, apart from where it is.
//
// A link that would leave nothing to see gets a corner, which is a node with no pin. `Figure.of`
// adds those that the list alone calls for. buried.stet adds those that depend on the positions.
import ./geometry { Vec }
import ./mechanism { Mechanism }
import ./ram_shape { RamShape }

// `margin` is how many pixels the steel reaches beyond the nodes.
pub table Form | margin: F64 {
  ground       | 16.0
  bar          | 13.0
  plate        | 18.0
}

// A pin is a pivot if it joins anything, even just a ram to a link.
pub table PinForm | radius: F64 {
  pivot           | 7.5
  hole            | 4.5
}

// A bar runs through its nodes in order, and a plate surrounds them.
pub data Shape { form: Form, nodes: List<Size> }

// The convex outlines that a moving link is drawn around.
pub fn Shape.outlines(self, positions: [Vec]) -> List<List<Vec>> {
  points = @nodes.map(node => positions[node])
  match @form {
    :ground => []
    :bar => List.filled_by(points.size - 1, at => copy points[at..at + 2])
    :plate => [geometry.convex_hull(points)]
  }
}

// The nodes are the pins, followed by the corners. There's a shape for each link, and `stack` has
// the moving links in the order that they're painted.
pub type Figure {
  pub readonly node_count: Size,
  pub readonly shapes: List<Shape>,
  pub readonly fixed: Size,
  pub readonly stack: List<Size>,
  pub readonly rams: List<RamShape>,
  pub readonly pins: List<PinForm>,
}

pub fn Figure.of(mechanism: Mechanism) -> Figure {
  var figure = Figure {
    node_count: mechanism.pin_names.size,
    shapes: List.filled_by(mechanism.links.size, link => plain_shape(mechanism, link)),
    fixed: mechanism.fixed,
    stack: [],
    rams: ram_shape.shapes_of(mechanism),
    pins: pin_forms(mechanism),
  }

  for index, link in mechanism.links {
    if index == mechanism.fixed { continue }
    if link.pins.size == 1 or is_within_another(mechanism, index) { figure.add_corner(index) }
    figure.stack.push(index)
  }

  // Large plates go underneath, where they hide the least.
  shapes = figure.shapes
  figure.stack.sort_by(link => (shapes[link].form is :bar, -shapes[link].nodes.size))
  figure
}

// The corner is the free end of a bar with one pin, the bend in a bar with two, or a point that a
// plate stretches out to.
pub fn Figure.add_corner(edit self, link: Size) {
  claim @node_count == old @node_count + 1

  edit shape = @shapes[link]
  shape.nodes.insert(if shape.form is :bar { 1 } else { shape.nodes.size }, @node_count)
  @node_count += 1
}

fn pin_forms(mechanism: Mechanism) -> List<PinForm> {
  mechanism.with_rams_held()
    .links_by_pin()
    .map(links => if links.size > 1 { :pivot } else { :hole })
}

// A link's shape with no corners.
fn plain_shape(mechanism: Mechanism, link: Size) -> Shape {
  pins = mechanism.links[link].pins
  form: Form = if link == mechanism.fixed {
    :ground
  } else if pins.size <= 2 {
    :bar
  } else {
    :plate
  }

  Shape { form, nodes: pins }
}

// Whether a larger link, or an earlier twin, has all of this link's pins.
fn is_within_another(mechanism: Mechanism, link: Size) -> Bool {
  pins = mechanism.links[link].pins
  for index, other in mechanism.links {
    if index == mechanism.fixed or (index >= link and other.pins.size == pins.size) { continue }
    if pins.all(pin => other.pins.has(pin)) { return true }
  }

  false
}
