// Gives one more corner to each plate that others would cover between them. `Figure.of` can only
// tell when one link has all the pins of another. This depends on where they are, so it comes after
// the layout, and moves nothing that's already placed.
import math { tau }
import ./geometry { Vec }
import ./scene { Scene }
import ./visibility { Patch, Pile }

// A corner stays as far from all that's painted as the pins do from each other, in pixels.
const corner_clearance = 40.0

// How far beyond the plate's edge a corner is tried, in bar lengths. A short reach keeps the plate
// compact, and a long one gets it out from under a heap.
const corner_reaches = [0.6, 0.9, 1.2, 1.6]

// At each reach it's tried every 15 degrees, so that it can find a gap between other links.
const corner_directions = 24

pub fn uncover_plates(edit scene: Scene, bar_length: F64) {
  spec placed = (old scene).positions
  claim scene.positions.size >= placed.size
    and identical(scene.positions[..placed.size], placed[..])

  var pile = scene.pile()

  // A plate that grows can only hide those beneath it, so they come later.
  for link in scene.figure.stack.reversed() {
    if scene.figure.shapes[link].form is not :plate or pile.view_of(link).is_plain() { continue }

    [plate] = pile.links[link] else panic("a plate is one patch")
    places = free_corners(plate.outline, scene.positions, pile, bar_length)
    corner = places.first_where(place => {
      pile.view_as(link, [Patch(stretched(plate.outline, place), plate.margin)]).is_plain()
    }) else continue

    scene.add_corner(link, corner)
    pile.links[link] = scene.patches_of(:link(link))
  }
}

fn stretched(hull: [Vec], corner: Vec) -> List<Vec> { geometry.convex_hull(hull + [corner]) }

// Places around a plate that are clear of the rest, and of the ground. Those that would take it
// under the fewest nodes come first, and then the nearest.
fn free_corners(hull: [Vec], nodes: [Vec], pile: Pile, bar_length: F64) -> List<Vec> {
  middle = geometry.middle_of(hull)
  lowest = geometry.bounds(nodes).0.y
  var places = List<Vec>()
  for reach in corner_reaches {
    for step in 0..corner_directions {
      toward = geometry.direction(tau * F64(step) / F64(corner_directions))
      edge =
        hull.map(corner => (corner - middle).dot(toward)).max() else panic("a plate has corners")
      place = (middle + toward * (edge + reach * bar_length)).map(pixels => pixels.round())
      if place.y >= lowest and pile.is_clear_at(place, corner_clearance) { places.push(place) }
    }
  }

  places.sorted_by(place => {
    outline = stretched(hull, place)
    nodes.count(node => geometry.clearance(outline, node) < corner_clearance)
  })
}
