// Gives each rigid piece a shade of its own. They're all light, so that dark lettering shows on
// them.
import colors { Color }
import random { Rng }
import ./paints { Coloring, Paint }
import ./rigidity { are_disjoint }

// The first shades to be handed out. A piece gives its shade up if the maker asks for that color.
const palette: List<Color> = [
  colors.rgb(0xb8, 0xc0, 0xc8),  // steel gray, for the fixed link's piece
  Paint.yellow.fill,
  Paint.blue.fill,
  Paint.green.fill,
  Paint.red.fill,
  Paint.purple.fill,
  Paint.teal.fill,
  Paint.pink.fill,
  colors.rgb(0xd9, 0xe8, 0x76),  // lime
  Paint.brown.fill,
  colors.rgb(0xfb, 0xe9, 0xc0),  // cream
  colors.rgb(0xd3, 0xe2, 0xff),  // pale blue
]

pub spec fn is_gray(shade: Color) -> Bool {
  (red, green, blue) = (shade.red(), shade.green(), shade.blue())
  max(red, max(green, blue)) - min(red, min(green, blue)) < 40
}

// Two links have the same shade just when they're in one piece.
pub spec fn show_pieces(shades: [Color], pieces: [List<Size>]) -> Bool {
  every a in 0..shades.size {
    every b in 0..shades.size {
      (shades[a] == shades[b]) == any piece in pieces { piece.has(a) and piece.has(b) }
    }
  }
}

// Two colored links have the same color just when they're in one piece.
pub spec fn can_follow(colorings: [Coloring], pieces: [List<Size>]) -> Bool {
  every a in colorings {
    every b in colorings {
      (a.paint.fill == b.paint.fill)
        == any piece in pieces { piece.has(a.link) and piece.has(b.link) }
    }
  }
}

pub fn place_of(link: Size, pieces: [List<Size>]) -> Size {
  pieces.find_where(piece => piece.has(link)) else panic("each link is in a piece")
}

// The shade of each link. A link's color goes to its whole piece.
pub fn of_links(pieces: [List<Size>], link_count: Size, colorings: [Coloring]) -> List<Color> {
  proved require are_disjoint(pieces) and can_follow(colorings, pieces)
  proved require every coloring in colorings { coloring.link < link_count }
  claim result.size == link_count and show_pieces(result, pieces)
  claim every coloring in colorings { result[coloring.link] == coloring.paint.fill }
  claim every link, shade in result {
    if is_gray(shade) { pieces[0].has(link) }
  }

  shades = of_pieces(
    pieces.map(piece => colorings.first_where(coloring => piece.has(coloring.link))?.paint.fill)
  )
  List.filled_by(link_count, link => shades[place_of(link, pieces)])
}

// A piece with no color keeps its usual shade, unless that was given to another.
fn of_pieces(given: [Color?]) -> List<Color> {
  proved require every j in 0..given.size {
    every i in 0..j { given[i] is none or given[i] != given[j] }
  }

  claim result.size == given.size and are_distinct(result)
  claim every at, fill in given { fill is none or fill == result[at] }
  claim every at in 1..given.size {
    if given[at] is none { not is_gray(result[at]) }
  }

  usual = distinct_shades(given.size)
  fills = given.filter_map(fill => fill)
  var shades = List<Color>(), taken = usual + fills, rng = random.new(0)
  for at, shade in usual {
    invariant every kept in usual + fills + shades { taken.has(kept) }
    invariant every done, chosen in shades {
      if given[done] is some(fill) {
        chosen == fill
      } else {
        not fills.has(chosen)
          and (chosen == usual[done] or not (usual.has(chosen) or is_gray(chosen)))
      }
    }

    shades.push(
      given[at] else if fills.has(shade) { take_another(edit taken, edit rng) } else { shade }
    )
  }

  shades
}

spec fn are_distinct(shades: [Color]) -> Bool {
  every j in 0..shades.size {
    every i in 0..j { shades[i] != shades[j] }
  }
}

fn distinct_shades(count: Size) -> List<Color> {
  claim result.size == count and are_distinct(result)
  claim count == 0 or result[0] == palette[0]
  claim every at in 1..count { not is_gray(result[at]) }

  var shades = List<Color>(), rng = random.new(0)
  while shades.size < count {
    invariant shades.is_empty() or shades[0] == palette[0]

    _ = take_another(edit shades, edit rng)
  }

  shades
}

// Adds a shade to those that are taken, and returns it.
fn take_another(edit taken: List<Color>, edit rng: Rng) -> Color {
  claim not (old taken).has(result) and taken == old taken + [result]
  claim if (old taken).has(palette[0]) { not is_gray(result) } else { result == palette[0] }

  shade = palette.first_where(color => not taken.has(color)) else new_shade(taken, edit rng)
  taken.push(shade)
  shade
}

// For when the palette is used up. It tries again if each candidate was gray or already taken.
fn new_shade(taken: [Color], edit rng: Rng) -> Color {
  claim not taken.has(result) and not is_gray(result)

  loop {
    if unlike(taken, edit rng) is some(shade) and not taken.has(shade) { return shade }
  }
}

// Of some random light colors that aren't gray, the one that looks least like any that's taken.
fn unlike(taken: [Color], edit rng: Rng) -> Color? {
  looks = taken.map(color => color.to_oklab())
  candidates =
    List.filled_by(64, _ => colors.rgb(light(edit rng), light(edit rng), light(edit rng)))
  candidates.filter(has_hue).max_by(color => {
    (l, a, b) = color.to_oklab()
    looks.map(look => (look.0 - l).powi(2) + (look.1 - a).powi(2) + (look.2 - b).powi(2)).min()
      else F64.infinity()
  })
}

fn has_hue(color: Color) -> Bool {
  channels = [color.red(), color.green(), color.blue()]
  channels.any(strong => channels.any(weak => Int(strong) - weak >= 40))
}

fn light(edit rng: Rng) -> u8 { u8(rng.between(135, 250)) }
