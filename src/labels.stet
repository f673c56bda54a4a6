// Letters the drawing. Each name takes whichever of a few places has the least in its way.
import markup
import math { tau }
import vectors { vec2 }
import ./figure { Form }
import ./geometry { Vec }
import ./mechanism { Mechanism, Member }
import ./scene { Scene }
import ./sketch { lettering_size }
import ./svg { number }
import ./visibility { Patch, View }

const pivot_clearance = 16.0
const steel_clearance = 8.0
const barrel_padding = 4.0
const window_padding = 2.0

// `axis` is the direction of the writing. `drawback` counts against a place even if it's clear.
pub data Label { text: Text, center: Vec, axis: Vec, size: F64, is_pin: Bool, drawback: F64 }

// Something that a label should stay `margin` away from. It isn't in the way of its `owner`'s name.
data Obstacle { outline: List<Vec>, margin: F64, weight: F64, owner: Member? = none }

// There's a label for each link, then one for each ram, and then one for each pin.
pub fn place(mechanism: Mechanism, scene: Scene, beam: [Vec]) -> List<Label> {
  pile = scene.pile()
  var labels = List<Label>(), obstacles = obstacles_in(mechanism, scene)
  for index, link in mechanism.links {
    places = match scene.figure.shapes[index].form {
      :ground => places_on(beam, link.name)
      :bar => places_over(pile.links[index], link.name)
      :plate => places_in_view(places_over(pile.links[index], link.name), pile.view_of(index))
    }

    labels.push(take_clearest(places, :link(index), edit obstacles))
  }

  for index, ram in mechanism.rams {
    // A name keeps clear of the pivots at a bar's ends, and a barrel has none.
    (start, end) = scene.figure.rams[index].barrel_ends(scene.positions)
    spare = (end - start).normalize_or_zero() * (pivot_clearance - barrel_padding)
    places = places_on([start - spare, end + spare], ram.name)
    labels.push(take_clearest(places, :ram(index), edit obstacles))
  }

  for pin, name in mechanism.pin_names {
    labels.push(take_clearest(places_around(scene.positions[pin], name), none, edit obstacles))
  }

  labels
}

fn obstacles_in(mechanism: Mechanism, scene: Scene) -> List<Obstacle> {
  var obstacles = List<Obstacle>()
  for (owner, _) in mechanism.members() {
    weight = if owner is :ram(_) { 3.0 } else { 1.0 }
    for patch in patches_to_avoid(owner, scene) {
      margin = patch.margin + steel_clearance
      obstacles.push(Obstacle { outline: patch.outline, margin, weight, owner })
    }
  }

  for at in scene.positions[..mechanism.pin_names.size] {
    obstacles.push(Obstacle { outline: [at], margin: pivot_clearance, weight: 6.0 })
  }

  obstacles
}

// These are what a link or a ram covers, except that a pedestal counts as an upright post. So it's
// as wide beside its pin, where that pin's name might go, as at its foot.
fn patches_to_avoid(member: Member, scene: Scene) -> List<Patch> {
  if member != :link(scene.figure.fixed) { return scene.patches_of(member) }
  level = scene.ground_level()
  tips = scene.figure.shapes[scene.figure.fixed].nodes.map(pin => scene.positions[pin])
  tips.map(tip => Patch([tip, vec2(tip.x, level)], Form.ground.margin))
}

// The label that's chosen becomes an obstacle to later ones.
fn take_clearest(places: [Label], named: Member?, edit obstacles: List<Obstacle>) -> Label {
  (low, high) = geometry.bounds(places.flat_map(label => label.ends()))
  nearby = obstacles.filter(
    obstacle => (named is none or obstacle.owner != named)
      and geometry.clearance(obstacle.outline, low.mix(high, 0.5))
        < obstacle.margin + (high - low).length() / 2.0
  )
  best = places.min_by(label => label.drawback + nearby.sum(obstacle => label.overlap(obstacle)))
    else panic("each name has places to go")
  obstacles.push(Obstacle { outline: best.ends(), margin: best.size + 3.0, weight: 6.0 })
  best
}

fn Label.overlap(self, obstacle: Obstacle) -> F64 {
  ends = @ends()
  obstacle.weight * [0.0, 0.17, 0.33, 0.5, 0.67, 0.83, 1.0].sum(along => {
    max(obstacle.margin - geometry.clearance(obstacle.outline, ends[0].mix(ends[1], along)), 0.0)
  })
}

fn places_over(patches: [Patch], text: Str) -> List<Label> {
  patches.flat_map(patch => places_on(patch.outline, text))
}

// A link's name goes along a bar or level across a plate, and shrinks if there's no room.
fn places_on(outline: [Vec], text: Str) -> List<Label> {
  middle = geometry.middle_of(outline)
  is_bar = outline.size == 2
  room = if is_bar {
    (outline[1] - outline[0]).length() - 2.0 * pivot_clearance
  } else {
    2.0 * (Form.plate.margin - geometry.clearance(outline, middle))
  }

  axis = if is_bar { geometry.rightward(outline[1] - outline[0]) } else { vec2(1.0, 0.0) }
  largest = min(lettering_size, room / svg.text_width(text, 1.0))

  var places = List<Label>()
  for shrink in [0.0, 0.12, 0.24] {
    size = largest * (1.0 - shrink)
    slack = (room - svg.text_width(text, size)) / 2.0
    for shift in [0.0, 0.25, 0.5, 0.75, 1.0] {
      for corner in outline {
        places.push(Label {
          text,
          center: middle + (corner - middle).normalize_or_zero() * (shift * slack),
          axis,
          size,
          is_pin: false,
          drawback: 60.0 * shrink + 4.0 * shift,
        })
      }
    }
  }

  places
}

// The places on a plate that nothing covers. Failing those, its name goes on the widest part that
// shows. If that's only a scrap, the name runs over it and doesn't shrink to nothing.
fn places_in_view(places: [Label], view: View) -> List<Label> {
  uncovered = places.filter(label => label.is_uncovered(view))
  if not uncovered.is_empty() { return uncovered }

  window = view.window() else return places
  room = 2.0 * (max(window.radius, visibility.plain_radius) - window_padding)
  size = min(lettering_size, room / svg.text_width(places[0].text, 1.0))
  [Label { ..places[0], center: window.center, size }]
}

fn Label.is_uncovered(self, view: View) -> Bool {
  ends = @ends()
  for step in 0..=16 {
    if not view.is_open_at(ends[0].mix(ends[1], F64(step) / 16.0), @size / 2.0) { return false }
  }

  true
}

// Above the pin and close to it is best.
fn places_around(pin: Vec, text: Str) -> List<Label> {
  half_width = svg.text_width(text, lettering_size) / 2.0
  var places = List<Label>()
  for radius in [24.0, 30.0, 38.0] {
    for step in 0..24 {
      toward = geometry.direction(tau * F64(step) / 24.0)
      places.push(Label {
        text,
        center: pin + toward * vec2(radius + half_width, radius),
        axis: vec2(1.0, 0.0),
        size: lettering_size,
        is_pin: true,
        drawback: radius / 2.0 - toward.y,
      })
    }
  }

  places
}

pub fn Label.ends(self) -> List<Vec> {
  half = @axis * (svg.text_width(@text, @size) / 2.0)
  [@center - half, @center + half]
}

pub fn Label.svg(self) -> Html {
  placement = "translate({svg.xy(@center)}) rotate({number(-@axis.y.atan2(@axis.x).to_degrees())})"
  text: Html = "<text transform='{placement}' y='{number(0.35 * @size)}' font-size='{number(@size)}' text-anchor='middle'>{@text}</text>"
  if not @is_pin { return "{text}\n" }
  "<g font-weight='bold' stroke='white' stroke-width='3' stroke-linejoin='round' paint-order='stroke'>{text}</g>\n"
}
