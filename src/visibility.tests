fn slab(left: F64, right: F64, bottom: F64 = 0.0, top: F64 = 200.0) -> Patch {
  Patch([vec2(left, bottom), vec2(right, bottom), vec2(right, top), vec2(left, top)], 10.0)
}

// The view of a square plate, 220 pixels wide, which has another beneath it.
fn square_under(take covers: List<Patch>) -> View {
  var pile = Pile { links: Map(), on_top: [], edge: 1.0 }
  pile.links[2] = [slab(0.0, 200.0)]
  pile.links[1] = [slab(0.0, 200.0)]
  pile.links[0] = covers
  pile.view_of(1)
}

test "a plate is hidden by two that cover it between them, but not by either alone" {
  expect square_under([slab(0.0, 100.0), slab(100.0, 200.0)]).is_hidden()
  expect not square_under([each(slab(0.0, 100.0), slab(100.0, 200.0))]).is_hidden()
}

test "a sliver doesn't count as seen, but a gap of three pixels does, wherever it is" {
  left = F64(each(1..40)) * 4.3
  (gap, is_hidden) = each((1.0, true), (3.0, false))
  view = square_under([slab(0.0, left, -20.0, 220.0), slab(left + 22.0 + gap, 200.0, -20.0, 220.0)])
  expect view.is_hidden() == is_hidden
}

test "the window is in the widest part that shows" {
  widest = square_under([slab(60.0, 99.0)]).window() else panic("most of it shows")
  expect 49.75 <= widest.radius <= 50.0 and (widest.center.x - 160.0).abs() <= 0.25
}

test "a plate isn't plainly seen if only a strip of it shows, or none of its outline" {
  expect square_under([slab(0.0, 100.0)]).is_plain()
  expect not square_under([slab(0.0, 170.0)]).is_plain()

  rim = [slab(0.0, 9.0), slab(191.0, 200.0), slab(0.0, 200.0, top: 9.0), slab(0.0, 200.0, 191.0)]
  expect not square_under(rim).is_plain()
}
