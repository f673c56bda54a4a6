// Decides what each link, ram and pin looks like, before anything has a position.
import ./geometry { Vec }
import ./mechanism { Mechanism }
import ./ram_shape { RamShape }

// `margin` is how many pixels the steel reaches beyond the nodes.
pub table Form | margin: F64 {
  ground       | 16.0
  bar          | 13.0
  plate        | 18.0
}

// A pin is a pivot if it joins anything, even just a ram to a link.
pub table PinForm | radius: F64 {
  pivot           | 7.5
  hole            | 4.5
}

// A bar runs through its nodes in order, and a plate surrounds them.
pub data Shape { form: Form, nodes: List<Size> }

// The convex outlines that a moving link is drawn around.
pub fn Shape.outlines(self, positions: [Vec]) -> List<List<Vec>> {
  points = @nodes.map(node => positions[node])
  match @form {
    :ground => []
    :bar => List.filled_by(points.size - 1, at => copy points[at..at + 2])
    :plate => [geometry.convex_hull(points)]
  }
}

// The nodes are the pins, followed by the corners that only the drawing has. There's a shape for
// each link, and `stack` has the moving links in the order that they're painted.
pub data Figure {
  node_count: Size,
  shapes: List<Shape>,
  fixed: Size,
  stack: List<Size>,
  rams: List<RamShape>,
  pins: List<PinForm>,
}

pub fn Figure.of(mechanism: Mechanism) -> Figure {
  var figure = Figure {
    node_count: mechanism.pin_names.size,
    shapes: [],
    fixed: mechanism.fixed,
    stack: [],
    rams: ram_shape.shapes_of(mechanism),
    pins: pin_forms(mechanism),
  }

  for index, link in mechanism.links {
    shape = shape_of(mechanism, index, figure.node_count)
    figure.node_count += shape.nodes.size - link.pins.size
    figure.shapes.push(shape)
    if index != mechanism.fixed { figure.stack.push(index) }
  }

  // Large plates go underneath, where they hide the least.
  shapes = figure.shapes
  figure.stack.sort_by(link => (shapes[link].form is :bar, -shapes[link].nodes.size))
  figure
}

fn pin_forms(mechanism: Mechanism) -> List<PinForm> {
  mechanism.with_rams_held()
    .links_by_pin()
    .map(links => if links.size > 1 { :pivot } else { :hole })
}

// A link gets an extra corner if its pins alone would leave nothing to see.
fn shape_of(mechanism: Mechanism, link: Size, corner: Size) -> Shape {
  pins = mechanism.links[link].pins
  if link == mechanism.fixed { return Shape { form: :ground, nodes: pins } }

  is_hidden = is_covered(mechanism, link)
  match pins {
    [only] => Shape { form: :bar, nodes: [only, corner] }
    [a, b] if is_hidden => Shape { form: :bar, nodes: [a, corner, b] }
    [_, _] => Shape { form: :bar, nodes: pins }
    _ if is_hidden => Shape { form: :plate, nodes: pins + [corner] }
    else => Shape { form: :plate, nodes: pins }
  }
}

// Whether a larger link, or an earlier twin, has all of this link's pins.
fn is_covered(mechanism: Mechanism, link: Size) -> Bool {
  pins = mechanism.links[link].pins
  for index, other in mechanism.links {
    if index == mechanism.fixed or (index >= link and other.pins.size == pins.size) { continue }
    if pins.all(pin => other.pins.has(pin)) { return true }
  }

  false
}
