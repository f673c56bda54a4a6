import math { tau }
import random
import ./figure { Figure }
import ./paints { Coloring, Paint }
import ./pose { Point }
import ./samples { large_mechanism, pinned, random_colorings, random_mechanism, with_random_rams }
import ./scene { Scene }
import ./sheet_reader { DrawnLink, Reading, read_sheet, without_fills }
import ./velocity_model as model
import ./layout

test "text wraps at its spaces, and a word that can't wrap isn't cut off" {
  var page = Page { width: 200.0 }
  page.add_text("tine ".repeat(30), :body)
  expect page.width == 200.0 and page.body.size > 1

  page.add_text("軸".repeat(30), :body)
  expect page.width >= 30.0 * Style.body.size
}

// A sheet whose pins are thrown down at random. That's much quicker than the real layout, and it
// has the sharp bends, tall pedestals and overlaps that the real one only has in a crowd.
fn scattered_sheet(mechanism: Mechanism, seed: Int) -> Text {
  found = rigidity.analyze(mechanism)
  figure = Figure.of(mechanism)
  var rng = random.new(seed)
  side = rng.between(150, 700)
  wanted = List.filled_by(figure.node_count, _ => Point { x: rng.below(side), y: rng.below(side) })
  positions = pose.choose(mechanism, found, wanted, edit rng).map(layout.position_of)
  compose(mechanism, found, Sketch {
    scene: Scene(figure, positions),
    shades: shades.of_links(found.pieces, mechanism.links.size, mechanism.colorings),
  })
}

fn expect_true_sheet(mechanism: Mechanism, document: Str) {
  sheet = read_sheet(document)
  expect sheet.links.size == mechanism.links.size and sheet.pins.size == mechanism.pin_names.size
  expect_true_shades(mechanism, sheet)
  expect_colors_as_given(mechanism, sheet)
  expect_safe_surplus(mechanism, sheet)
  expect_links_on_their_pins(mechanism, sheet)
  expect_rams_between_their_pins(mechanism, sheet)
  expect_ground_symbols(mechanism, sheet)
  expect_general_pose(mechanism, sheet)
  expect_overlaps_named(mechanism, sheet)
  expect_hidden_named(mechanism, sheet)
  expect document.contains(">Special dimensions, such as parallel bars, may behave differently.<")
}

fn expect_true_shades(mechanism: Mechanism, sheet: Reading) {
  velocities = model.random_motion(mechanism.links)
  var names_by_fill = Map<Text, List<Text>>()
  for a, link in mechanism.links {
    names_by_fill.get_or_insert(sheet.links[a].fill, []).push(link.name)
    expect not sheet.links[a].is_gray() or velocities[a] == velocities[mechanism.fixed]
    for b in 0..a {
      expect (sheet.links[a].fill == sheet.links[b].fill) == (velocities[a] == velocities[b])
    }
  }

  // Each shade that's shared has one row, with a swatch and the names of just those links.
  var expected = List<(Text, Text)>()
  for fill, names in names_by_fill {
    if names.size < 2 { continue }
    is_still = fill == sheet.links[mechanism.fixed].fill
    state = if is_still { "locked to the frame" } else { "moving as one piece" }
    expected.push((fill, "{names.join(", ")} ({state})"))
  }

  expect sheet.rows.filter_map(row => (try row.swatch, row.detail)).sorted() == expected.sorted()
}

// As the owner gave them.
table fill_of(paint: Paint) -> Str {
  :yellow => "#f6c550"
  :blue   => "#7fbde9"
  :green  => "#93d08f"
  :red    => "#f39a83"
  :purple => "#c6a8e6"
  :teal   => "#7fdcd2"
  :pink   => "#f7b9d6"
  :brown  => "#c9a577"
}

fn expect_colors_as_given(mechanism: Mechanism, sheet: Reading) {
  for coloring in mechanism.colorings {
    expect sheet.links[coloring.link].fill == fill_of(coloring.paint)
  }
}

// The bars that are dashed are the ones that are named, and taking the sheet's advice frees
// nothing and loses no pin.
fn expect_safe_surplus(mechanism: Mechanism, sheet: Reading) {
  dashed = sheet.links.keys().filter(link => sheet.links[link].is_dashed).sorted()
  names = dashed.map(link => mechanism.links[link].name).join(", ")
  detail = sheet.detail("Surplus bars") else panic("a sheet has this row")
  expect detail.starts_with(if dashed.is_empty() { "none" } else { "{names} (" })
  expect model.can_spare(mechanism, dashed.map(link => Size(link)))

  advice = sheet.detail("Or instead") else return
  for name in advice.trim_prefix("leave out ").trim_prefix("just one of ").split_text(", ") {
    other = mechanism.links.find_where(link => link.name == name) else panic("it names a link")
    expect model.can_spare(mechanism, [other])
  }
}

fn expect_links_on_their_pins(mechanism: Mechanism, sheet: Reading) {
  for pin, drawn in sheet.pins {
    expect drawn.is_pivot
      == (mechanism.links.count(link => link.pins.has(pin)) > 1
        or mechanism.rams.any(ram => ram.pins.has(pin)))
  }

  for index, link in mechanism.links {
    drawn = sheet.links[index]
    expect drawn.covers(sheet.labels[link.name])
    if index == mechanism.fixed { continue }
    for pin in link.pins.map(pin => sheet.pins[pin]) {
      for step in 0..8 {
        expect drawn.covers(pin.center + vec2(pin.radius, 0.0).rotate(turned(F64(step) / 8.0)))
      }
    }
  }
}

fn expect_rams_between_their_pins(mechanism: Mechanism, sheet: Reading) {
  expect sheet.rams.size == mechanism.rams.size
  for index, ram in mechanism.rams {
    drawn = sheet.rams[index]
    expect drawn.paths.size >= 2 and sheet.links.all((_, link) => link.fill != drawn.fill)
    expect ram.pins.all(pin => drawn.distance_to(sheet.pins[pin].center) < 1.0)

    // Its name is on its barrel, and the barrel is clear of a twin and of a straight bar.
    barrel = drawn.paths[drawn.paths.size - 1]
    expect DrawnLink { ..drawn, paths: [barrel] }.covers(sheet.labels[ram.name])
    spots = barrel[0] + [sheet.labels[ram.name]]
    for other, twin in mechanism.rams {
      if other == index or twin.pins.sorted() != ram.pins.sorted() { continue }
      expect spots.all(spot => sheet.rams[other].distance_to(spot) > 3.0)
    }

    for other, bar in mechanism.links {
      if other == mechanism.fixed or bar.pins.sorted() != ram.pins.sorted() { continue }
      middle = sheet.pins[bar.pins[0]].center.mix(sheet.pins[bar.pins[1]].center, 0.5)
      expect drawn.distance_to(middle) > 16.0
    }
  }
}

fn turned(turns: F64) -> sheet_reader.Spot { vec2((tau * turns).cos(), (tau * turns).sin()) }

// A hatched beam is below all the pins and rams, and carries a triangle up to each fixed pin and no
// other.
fn expect_ground_symbols(mechanism: Mechanism, sheet: Reading) {
  paths = sheet.links[mechanism.fixed].paths
  [[[left, right, _, bottom]], hatching] = paths[paths.size - 2..] else panic("there's no beam")
  expect sheet.pins.all(pin => pin.center.y + pin.radius < left.y)
  for ram in sheet.rams {
    expect ram.paths.all(path => path[0].all(spot => left.x < spot.x < right.x and spot.y < left.y))
  }

  expect hatching.size >= 10
  expect hatching.all(stroke => stroke[0].y == bottom.y and stroke[1].y > bottom.y)

  tips = paths[..paths.size - 2].map(pedestal => {
    [[tip, a, b]] = pedestal else panic("a pedestal is a triangle")
    expect a.y == left.y and b.y == left.y and left.x < a.x < tip.x < b.x < right.x
    tip
  })

  expect tips == mechanism.links[mechanism.fixed].pins.map(pin => sheet.pins[pin].center)
}

// A pin that's drawn over a link or a ram is named unless it joins it, and one that's clear isn't
// named.
fn expect_overlaps_named(mechanism: Mechanism, sheet: Reading) {
  detail = sheet.detail("Not joints")
  var named = Set<Text>()
  if detail is some(text) {
    for note in text.trim_suffix(" (these only overlap in the sketch)").split_text(", ") {
      named.add(note)
    }
  }

  for index, link in mechanism.links + mechanism.rams {
    steel = sheet.links.get(index) else sheet.rams[index - mechanism.links.size]
    for pin, drawn in sheet.pins {
      if link.pins.has(pin) { continue }
      is_named = named.swap_remove("{mechanism.pin_names[pin]} over {link.name}")
      gap = steel.distance_to(drawn.center) - drawn.radius
      expect gap >= 0.0 or is_named
      expect gap <= 3.0 or not is_named
    }
  }

  expect named.is_empty()
}

// Each link can be seen, or else is named as hidden, and no more than a sliver shows of one that
// is.
fn expect_hidden_named(mechanism: Mechanism, sheet: Reading) {
  var named = Set<Text>()
  if sheet.detail("Hidden") is some(text) {
    for name in text.trim_suffix(" (behind other parts in the sketch)").split_text(", ") {
      named.add(name)
    }
  }

  for index, link in mechanism.links {
    if named.swap_remove(link.name) {
      expect not sheet.shows_fill(index, spacing: 4.0, gap: 4.0)
    } else {
      expect [16.0, 4.0, 1.0].any(spacing => sheet.shows_fill(index, spacing, gap: 0.8))
    }
  }

  expect named.is_empty()
}

fn expect_general_pose(mechanism: Mechanism, sheet: Reading) {
  centers = sheet.pins.map(pin => pin.center)
  for k, c in centers {
    for j, b in centers[..k] {
      expect (c - b).length() >= 40.0
      expect centers[..j].all(a => (b - a).cross(c - a) != 0.0)
    }
  }

  places = centers.map(center => (whole(center.x), whole(center.y)))
  expect model.motions_at(mechanism.links, places) == model.motions(mechanism.links)

  bars = mechanism.links + mechanism.rams
  expect model.motions_at(bars, places) == model.motions(bars)
}

fn whole(pixels: F64) -> Int {
  expect pixels == pixels.round()
  pixels.to_int() else panic("a position is finite")
}

test "a sheet shows the model's pieces, each link on its pins, and the ground under the fixed ones" {
  seed = each(0..300)
  mechanism = random_mechanism(seed)
  expect_true_sheet(mechanism, scattered_sheet(mechanism, seed))
}

test "a large mechanism's sheet is true to the model, with more shades than the palette has" {
  seed = each(0..6)
  mechanism = large_mechanism(seed)
  expect_true_sheet(mechanism, scattered_sheet(mechanism, seed))
}

test "a sheet with the real layout is true to the model" {
  mechanism = each(pinned("AD AB BC BE CE CD"), random_mechanism(each(0..8)))
  expect_true_sheet(mechanism, render(mechanism, rigidity.analyze(mechanism), 1))
}

test "a sheet with rams is true to the model, and shows each between its pins" {
  seed = each(0..200)
  mechanism = with_random_rams(random_mechanism(seed), seed)
  expect_true_sheet(mechanism, scattered_sheet(mechanism, seed))
}

test "the real layout's sheet is true to the model, wherever its rams are and however many are twins" {
  mechanism = each(
    pinned("AB A-B"),
    pinned("AB CD EF D-E"),
    pinned("AB AC BC B-C C-B B-C"),
    pinned("AB {"A-B B-A ".repeat(4)}"),
    with_random_rams(random_mechanism(each(0..4)), 1),
  )
  expect_true_sheet(mechanism, render(mechanism, rigidity.analyze(mechanism), 1))
}

test "however a few plates are stacked, each is plainly seen" {
  seed = each(0..24)
  mechanism = samples.stacked_plates(seed)
  document = render(mechanism, rigidity.analyze(mechanism), seed)
  expect_true_sheet(mechanism, document)
  sheet = read_sheet(document)
  for index, link in mechanism.links {
    if link.pins.size > 2 { sheet.expect_plainly_seen(index, link.name) }
  }
}

// Leaves out each random color line that the model says would clash with an earlier one.
fn with_random_colors(take mechanism: Mechanism, seed: Int) -> Mechanism {
  velocities = model.random_motion(mechanism.links)
  for next in random_colorings(mechanism, seed) {
    agrees = mechanism.colorings.all(
      earlier => (earlier.paint == next.paint)
        == (velocities[earlier.link] == velocities[next.link])
    )
    if agrees { mechanism.colorings.push(next) }
  }

  mechanism
}

fn expect_only_fills_change(plain: Mechanism, seed: Int) {
  colored = with_random_colors(plain, seed)
  document = scattered_sheet(colored, seed)
  expect_true_sheet(colored, document)
  expect without_fills(document) == without_fills(scattered_sheet(plain, seed))
}

test "a sheet with colors is true to the model, and they change nothing but its fills" {
  seed = each(0..60)
  mechanism = random_mechanism(seed)
  expect_only_fills_change(each(mechanism, with_random_rams(mechanism, seed)), seed)
}

test "a large sheet with colors is true to the model, and they change nothing but its fills" {
  seed = each(0..3)
  expect_only_fills_change(large_mechanism(seed), seed)
}

test "a sheet has the report's verdicts and rows, and a ram in its key just if there is one" {
  seed = each(0..20)
  mechanism = each(random_mechanism(seed), with_random_rams(random_mechanism(seed), seed))
  document = scattered_sheet(mechanism, seed)
  has_rams = not mechanism.rams.is_empty()
  motions = model.motions(mechanism.links + mechanism.rams)
  expect document.contains(">With the rams held, {motions} motion") == has_rams
  expect document.contains(">Ram<") == has_rams

  rows = read_sheet(document).rows.filter(row => row.heading is not "Not joints" | "Hidden")
  findings = Report.of(mechanism, rigidity.analyze(mechanism)).findings
  expect rows.map(row => (row.heading, row.detail))
    == findings.map(row => (row.heading, row.detail))
}

// The rows of a sheet on which each link and ram is named by `pattern`, with its number in place of
// the N.
fn rows_with_names(take mechanism: Mechanism, seed: Int, pattern: Str) -> List<Text> {
  for index, edit link in mechanism.links { link.name = pattern.replace("N", "{index}") }
  for index, edit ram in mechanism.rams { ram.name = pattern.replace("N", "r{index}") }
  read_sheet(scattered_sheet(mechanism, seed)).rows.map(row => row.detail)
}

test "in every row, a name is quoted if it could be taken for more or less than one link" {
  seed = each(0..40)
  mechanism = each(random_mechanism(seed), with_random_rams(random_mechanism(seed), seed))
  (name, shown) = each(
    (`stay N, spare`, `"stay N, spare"`),
    (`6" stay N, spare`, `"6"" stay N, spare"`),
    (`"stay N`, `"""stay N"`),
    (`6" stay N`, `6" stay N`),
  )
  [before, after] = shown.split('N').list() else panic("a pattern has one N")
  expect rows_with_names(mechanism, seed, name) == rows_with_names(mechanism, seed, "«N»")
    .map(row => row.replace("«", before).replace("»", after))
}
