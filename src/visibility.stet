// Measures what's left to see of a link, once the rest of the drawing is painted over it.
import vectors { vec2 }
import ./geometry { Vec }

// A window's radius is found to within this many pixels.
const precision = 0.25

// A gap that's narrower than two pixels only looks like a thick line.
const sliver_radius = 1.0

// A plate is plainly seen through a window this wide, if this much of its outline shows too.
pub const plain_radius = 34.0
const plain_outline = 100.0

// Each side of an outline is cut into this many stretches, and each is judged by its middle. That's
// rough, but the total is only compared with `plain_outline`.
const stretches_per_side = 10

// An outline shows where it's this many pixels clear of what's over it. Any closer, and the two
// lines would look like one.
const outline_gap = 4.0

// All that's within `margin` of a convex outline. `low` and `high` are the corners of its box.
pub type Patch { pub readonly outline: List<Vec>, pub readonly margin: F64, low: Vec, high: Vec }

pub fn Patch.new(take outline: List<Vec>, margin: F64) -> Patch {
  (low, high) = geometry.bounds(outline)
  Patch { outline, margin, low: low - vec2(margin, margin), high: high + vec2(margin, margin) }
}

// This is negative inside it.
fn Patch.distance_to(self, point: Vec) -> F64 { geometry.clearance(@outline, point) - @margin }

fn Patch.may_reach(self, low: Vec, high: Vec) -> Bool {
  @low.x <= high.x and low.x <= @high.x and @low.y <= high.y and low.y <= @high.y
}

// `links` are in the order that they're painted, and the rams and pins are on top. Each patch is
// edged with a line, which hides `edge` pixels beyond it.
pub data Pile { links: Map<Size, List<Patch>>, on_top: List<Patch>, edge: F64 }

pub fn Pile.is_clear_at(self, point: Vec, gap: F64) -> Bool {
  @links.all((_, patches) => not any_near(patches, point, gap))
    and not any_near(@on_top, point, gap)
}

fn any_near(patches: [Patch], point: Vec, gap: F64) -> Bool {
  (low, high) = (point - vec2(gap, gap), point + vec2(gap, gap))
  patches.any(patch => patch.may_reach(low, high) and patch.distance_to(point) < gap)
}

// A link's own patches, and the later ones that may cover them.
pub type View { own: List<Patch>, covers: List<Patch> }

pub fn Pile.view_of(self, link: Size) -> View { @view_as(link, @links[link]) }

// The view that there would be if these were the link's patches.
pub fn Pile.view_as(self, link: Size, take own: List<Patch>) -> View {
  (low, high) = box_around(own)
  var covers = @on_top.filter(patch => patch.may_reach(low, high)), is_later = false
  for other, patches in @links {
    if is_later {
      covers += patches.filter(patch => patch.may_reach(low, high))
    }

    if other == link { is_later = true }
  }

  View { own, covers: covers.map(patch => Patch(patch.outline, patch.margin + @edge)) }
}

fn box_around(patches: [Patch]) -> (Vec, Vec) {
  geometry.bounds(patches.flat_map(patch => [patch.low, patch.high]))
}

pub fn View.is_open_at(self, point: Vec, gap: F64) -> Bool { not any_near(@covers, point, gap) }

// How far the link shows on all sides of a point. This is negative if it doesn't show there.
fn View.room_at(self, point: Vec) -> F64 {
  var room = -F64.infinity()
  for patch in @own { room = max(room, -patch.distance_to(point)) }
  for patch in @covers { room = min(room, patch.distance_to(point)) }
  room
}

// A circle in which nothing covers the link.
pub data Window { center: Vec, radius: F64 }

// The widest window, or any whose radius is `enough`. It's none if only slivers show.
pub fn View.window(self, enough: F64 = F64.infinity()) -> Window? {
  (low, high) = box_around(@own)
  var best = Window { center: low, radius: sliver_radius }
  @search_square(low.mix(high, 0.5), (high - low).max_abs_component() / 2.0, enough, edit best)
  if best.radius > sliver_radius { best } else { none }
}

// Branch and bound: a point can't have more room than another has, plus the distance between them.
fn View.search_square(self, center: Vec, half_side: F64, enough: F64, edit best: Window) {
  if best.radius > enough { return }
  (radius, reach) = (@room_at(center), half_side * 2.0.sqrt())
  if radius > best.radius { best = Window { center, radius } }
  if radius + reach <= best.radius + precision { return }

  covers = @covers.filter(patch => patch.distance_to(center) < radius + 2.0 * reach)
  nearby = View { own: @own, covers }
  for toward in [vec2(-0.5, -0.5), vec2(0.5, -0.5), vec2(-0.5, 0.5), vec2(0.5, 0.5)] {
    nearby.search_square(center + toward * half_side, half_side / 2.0, enough, edit best)
  }
}

pub fn View.is_hidden(self) -> Bool { @window(enough: sliver_radius) is none }

// A plate that's narrow anyway only needs a window of half its width.
pub fn View.is_plain(self) -> Bool {
  widest = @window(enough: plain_radius) else return false
  uncovered = View { own: @own, covers: [] }
  is_wide = widest.radius > plain_radius
    or (uncovered.window() is some(whole) and widest.radius > whole.radius / 2.0)
  is_wide and @own.sum(patch => @outline_shown(patch)) >= plain_outline
}

// Roughly how many pixels of a patch's straight sides show.
fn View.outline_shown(self, patch: Patch) -> F64 {
  var length = 0.0
  for at in 0..patch.outline.size {
    (a, b) = geometry.side(patch.outline, at)
    outward = (a - b).normalize_or_zero().perpendicular() * patch.margin
    for stretch in 0..stretches_per_side {
      middle = a.mix(b, (F64(stretch) + 0.5) / F64(stretches_per_side)) + outward
      if @is_open_at(middle, outline_gap) { length += (b - a).length() / F64(stretches_per_side) }
    }
  }

  length
}
