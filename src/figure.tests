import ./samples { pinned }

test "two pins make a bar, more make a plate, and one makes a bar with a free end" {
  figure = Figure.of(pinned("AB AB BCD D"))
  expect figure.shapes.map(shape => shape.form) == [:ground, :bar, :plate, :bar]
  expect figure.shapes.map(shape => shape.nodes) == [[0, 1], [0, 1], [1, 2, 3], [3, 4]]
  expect figure.node_count == 5
}

test "a link that another would hide bends or sticks out" {
  expect Figure.of(pinned("A AB BA")).shapes[1..].map(shape => shape.nodes) == [[0, 1], [1, 2, 0]]
  expect Figure.of(pinned("A AB ABC ABC")).shapes[1..].map(shape => shape.nodes)
    == [[0, 3, 1], [0, 1, 2], [0, 1, 2, 4]]
}

test "a pin is a pivot if a second link or a ram is on it, and is otherwise a hole" {
  expect Figure.of(pinned("AM ANT M-N")).pins == [:pivot, :pivot, :pivot, :hole]
}
