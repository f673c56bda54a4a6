test "the links of a piece share its shade" {
  expect of_links([[1], [0, 3], [2]], 4, []) == [palette[1], palette[0], palette[2], palette[1]]
}

test "a color goes to its link's whole piece, and only a piece that had it gets a new shade" {
  colorings = [Coloring { link: 3, paint: :blue, line: 1 }]
  expect of_links([[1], [0, 3], [2], [4]], 5, colorings)
    == [palette[2], palette[0], palette[4], palette[2], palette[3]]
}

test "gray isn't handed on when the frame is colored" {
  colorings = [Coloring { link: 0, paint: :yellow, line: 1 }]
  expect of_links([[0], [1]], 2, colorings) == [palette[1], palette[2]]
}

test "forty shades can be told apart by eye, and not only by their codes" {
  colorings = List.filled_by(each(0..=8), at => Coloring {
    link: 39 - at,
    paint: Paint.all[at],
    line: at + 1,
  })

  shades = of_links(List.filled_by(40, link => [link]), 40, colorings)
  looks = shades.map(shade => shade.to_oklab())
  for at, (l, a, b) in looks {
    for other in looks[..at] {
      expect ((other.0 - l).powi(2) + (other.1 - a).powi(2) + (other.2 - b).powi(2)).sqrt() > 0.04
    }
  }
}

test "the shades don't run out" {
  expect Set.of(distinct_shades(300).map(shade => shade.rgba)).size == 300
}
