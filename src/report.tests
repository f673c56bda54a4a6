import ./samples { pinned }

fn report_on(words: Str) -> Report {
  mechanism = pinned(words)
  Report.of(mechanism, rigidity.analyze(mechanism))
}

fn details(words: Str, heading: Str) -> List<Text> {
  report_on(words).findings.filter(each => each.heading == heading).map(each => each.detail)
}

test "the whole report on a four-bar with a doubled coupler" {
  expect report_on("AD AB BC BC CD").plain_text() == """
    Linkage
    It can move: 1 motion is left.

    Links: 5, with ad fixed
    Joints: 6 (pin B counts as 2, pin C counts as 2)
    Motions: 3 x (5 - 1) - 2 x 6 + 1 redundant = 1
    Cluster 1: bc, bc' (moving as one piece)
    Surplus bars: bc' (leaving it out frees nothing)
    Or instead: leave out bc

    Motion counts are exact for pins in general positions.
    Special dimensions, such as parallel bars, may behave differently.

    """
}

test "the verdict says whether it can move at all" {
  expect report_on("AB BC CA").verdict == "It can't move: 0 motions are left."
  expect report_on("A A A").verdict == "It can move: 2 motions are left."
}

test "a cluster that holds the fixed link is locked to the frame" {
  expect details("AB BC CA", "Cluster 1") == ["ab, bc, ca (locked to the frame)"]
  expect details(samples.four_bar, "Locked clusters") == ["none"]
}

test "overbracing is reported even if no link can be spared" {
  expect details(samples.four_bar, "Surplus bars") == ["none"]
  expect details("ABC ABCD DE", "Surplus bars")
    == ["none, though it's overbraced, so some holes have to line up exactly"]
  expect details("AB AB AB", "Surplus bars")
    == ["ab', ab'' (leaving out any or all of them frees nothing)"]
}

test "unshared pins and loose links are pointed out" {
  expect details("A AB CD DC", "Unshared pins") == ["B (on ab)"]
  expect details("A AB CD DC", "Loose")
    == ["cd, dc (not connected to the frame, which accounts for 3 motions)"]
  expect details(samples.four_bar, each("Unshared pins", "Loose")).is_empty()
}

test "the other choices of a bar to leave out are listed" {
  expect details("AB BC CD DA AC BD", "Or instead") == ["leave out just one of bc, cd, da, ac"]
}
