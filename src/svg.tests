test "a number has at most one decimal, and no minus zero" {
  expect [3.0, 2.26, -0.01, -7.5].map(number) == ["3", "2.3", "0", "-7.5"]
}

test "a bar has round ends" {
  expect path_around([vec2(0.0, 0.0), vec2(100.0, 0.0)], 10.0)
    == "M0 -10A10 10 0 0 0 0 10L100 10A10 10 0 0 0 100 -10Z"
}

test "a bent bar is mitered on the inside" {
  elbow = vec2(100.0, 0.0)
  expect path_around([vec2(0.0, 0.0), elbow, vec2(100.0, 100.0), elbow], 10.0).ends_with("L90 -10Z")
}
