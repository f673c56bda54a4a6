// A figure whose nodes have been placed, and what each of its links and rams then covers.
import vectors { vec2 }
import ./figure { Figure }
import ./geometry { Vec }
import ./mechanism { Member }
import ./visibility { Patch, Pile }

pub const outline_width = 1.6

pub type Scene { pub readonly figure: Figure, pub readonly positions: List<Vec> }
  claim @positions.size == @figure.node_count

pub fn Scene.new(take figure: Figure, take positions: List<Vec>) -> Scene {
  require positions.size == figure.node_count

  Scene { figure, positions }
}

pub fn Scene.add_corner(edit self, link: Size, at: Vec) {
  claim identical(@positions, old @positions + [at])

  @figure.add_corner(link)
  @positions.push(at)
}

// The corners of the box around the nodes and the rams, which may stand out beyond their pins.
// They're on whole pixels, so that the beam meets its hatching.
pub fn Scene.bounds(self) -> (Vec, Vec) {
  corners = @figure.rams.flat_map(ram => ram.outlines(@positions).join([]))
  geometry.bounds(@positions + corners.map(corner => vec2(corner.x.round(), corner.y.round())))
}

// The top of the beam that stands for the fixed link.
pub fn Scene.ground_level(self) -> F64 { @bounds().0.y - 56.0 }

// The triangle from a fixed pin down to the beam, counterclockwise.
pub fn pedestal_under(pin: Vec, level: F64) -> List<Vec> {
  half_width = min((pin.y - level) * 0.6, 26.0)
  [pin, vec2(pin.x - half_width, level), vec2(pin.x + half_width, level)]
}

// All that a link or a ram covers as it's drawn. For the fixed link, that's its pedestals.
pub fn Scene.patches_of(self, member: Member) -> List<Patch> {
  match member {
    :link(link) if link == @figure.fixed => {
      level = @ground_level()
      @figure.shapes[link].nodes.map(pin => Patch(pedestal_under(@positions[pin], level), 0.0))
    }
    :link(link) => {
      shape = @figure.shapes[link]
      shape.outlines(@positions).map(outline => Patch(outline, shape.form.margin))
    }
    :ram(ram) => @figure.rams[ram].outlines(@positions).map(outline => Patch(outline, 0.0))
  }
}

// All that's painted, but for the beam and the lettering.
pub fn Scene.pile(self) -> Pile {
  var pile = Pile { links: Map(), on_top: [], edge: outline_width / 2.0 }
  for link in [@figure.fixed] + @figure.stack { pile.links[link] = @patches_of(:link(link)) }
  for ram in 0..@figure.rams.size { pile.on_top += @patches_of(:ram(ram)) }
  for pin, form in @figure.pins { pile.on_top.push(Patch([@positions[pin]], form.radius)) }
  pile
}

// The links that are wholly behind others. Nothing reaches the fixed link's beam.
pub fn Scene.hidden_links(self) -> List<Size> {
  pile = @pile()
  @figure.stack.filter(link => pile.view_of(link).is_hidden()).sorted()
}

// The pins that are drawn over a link or a ram, other than its own. It's enough that their outlines
// touch.
pub fn Scene.pins_over(self, member: Member, own_pins: [Size]) -> List<Size> {
  patches = @patches_of(member)
  var pins = List<Size>()
  for pin, form in @figure.pins {
    if own_pins.has(pin) { continue }
    is_over = patches.any(patch => {
      geometry.clearance(patch.outline, @positions[pin])
        < patch.margin + form.radius + outline_width
    })

    if is_over { pins.push(pin) }
  }

  pins
}
