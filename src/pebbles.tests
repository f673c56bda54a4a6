fn square() -> Game {
  var game = Game(4)
  for corner in 0..4 { expect game.hold_apart(corner, (corner + 1) % 4) }
  game
}

test "a square sways" {
  var game = square()
  expect game.free_pebbles() == 4
  expect game.moving_against(0, 1) == [false, false, true, true]
}

test "one diagonal locks a square, and the other adds nothing" {
  var game = square()
  expect game.hold_apart(0, 2)
  expect not game.hold_apart(1, 3)
  expect game.free_pebbles() == 3
  expect game.moving_against(1, 3) == [false, false, false, false]
}

test "the same distance can't be fixed twice" {
  var game = square()
  expect not game.hold_apart(1, 0)
  expect game.free_pebbles() == 4
}

test "n points take 2n - 3 distances, however many are offered" {
  count = each(2..12)
  var game = Game(count), taken = 0
  for a in 0..count {
    for b in 0..a {
      if game.hold_apart(a, b) { taken += 1 }
    }
  }

  expect taken == 2 * count - 3
}
