// Refuses color lines that would make the shades mislead. These are the only mistakes in a list
// that can't be found until the rigid pieces are known.
import ./mechanism { Mechanism }
import ./mistakes { Mistake }
import ./paints { ColorLine, Coloring }
import ./rigidity
import ./shades

pub fn check_colors(mechanism: Mechanism, pieces: [List<Size>]) {
  proved require rigidity.are_disjoint(pieces)
  claim succeeds == shades.can_follow(mechanism.colorings, pieces)

  clash = first_clash(pieces, mechanism.colorings) else return
  (earlier, later) = (clash.earlier, clash.later)
  name = mechanism.links[later.link].name
  other = ColorLine {
    name: mechanism.links[earlier.link].name,
    paint: earlier.paint,
    line: earlier.line,
  }

  fail Mistake {
    line: later.line,
    problem: if later.paint == earlier.paint {
      :moves_against(name, other)
    } else {
      :locked_to(name, other)
    },
  }
}

// Two color lines that can't both be followed if shades are to show the pieces. They give one color
// to two pieces, or two colors to one.
data Clash { earlier: Coloring, later: Coloring }

fn first_clash(pieces: [List<Size>], colorings: [Coloring]) -> Clash? {
  proved require rigidity.are_disjoint(pieces)
  claim (result is none) == shades.can_follow(colorings, pieces)

  places = colorings.map(coloring => shades.place_of(coloring.link, pieces))

  for j, later in colorings {
    invariant every b in 0..j {
      every a in 0..b {
        (colorings[a].paint.fill == colorings[b].paint.fill) == (places[a] == places[b])
      }
    }

    for i, earlier in colorings[..j] {
      if (earlier.paint.fill == later.paint.fill) != (places[i] == places[j]) {
        return Clash { earlier, later }
      }
    }
  }

  none
}
