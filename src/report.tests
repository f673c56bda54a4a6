import random
import ./listing
import ./samples { large_mechanism, pinned, random_mechanism, with_random_rams }
import ./velocity_model as model

fn report_on(words: Str) -> Report {
  mechanism = pinned(words)
  Report.of(mechanism, rigidity.analyze(mechanism))
}

fn details(words: Str, heading: Str) -> List<Text> {
  report_on(words).findings.filter(each => each.heading == heading).map(each => each.detail)
}

test "the whole report on a four-bar with a doubled coupler" {
  expect report_on("AD AB BC BC CD").plain_text() == """
    Linkage
    It can move: 1 motion is left.

    Links: 5, with ad fixed
    Joints: 6 (pin B counts as 2, pin C counts as 2)
    Motions: 3 x (5 - 1) - 2 x 6 + 1 redundant = 1
    Cluster 1: bc, bc' (moving as one piece)
    Surplus bars: bc' (leaving it out frees nothing)
    Or instead: leave out bc

    Motion counts are exact for pins in general positions.
    Special dimensions, such as parallel bars, may behave differently.

    """
}

test "the verdict says whether it can move at all" {
  expect report_on("AB BC CA").verdict == "It can't move: 0 motions are left."
  expect report_on("A A A").verdict == "It can move: 2 motions are left."
}

test "a cluster that holds the fixed link is locked to the frame" {
  expect details("AB BC CA", "Cluster 1") == ["ab, bc, ca (locked to the frame)"]
  expect details(samples.four_bar, "Locked clusters") == ["none"]
}

test "overbracing is reported even if no link can be spared" {
  expect details(samples.four_bar, "Surplus bars") == ["none"]
  expect details("ABC ABCD DE", "Surplus bars")
    == ["none, though it's overbraced, so some holes have to line up exactly"]
  expect details("AB AB AB", "Surplus bars")
    == ["ab', ab'' (leaving out any or all of them frees nothing)"]
}

test "unshared pins and loose links are pointed out" {
  expect details("A AB CD DC", "Unshared pins") == ["B (on ab)"]
  expect details("A AB CD DC", "Loose")
    == ["cd, dc (not connected to the frame, which accounts for 3 motions)"]
  expect details(samples.four_bar, each("Unshared pins", "Loose")).is_empty()
}

test "the other choices of a bar to leave out are listed" {
  expect details("AB BC CD DA AC BD", "Or instead") == ["leave out just one of bc, cd, da, ac"]
}

test "the figures that are printed are the model's" {
  seed = each(0..300)
  mechanism = if seed < 20 { large_mechanism(seed) } else { random_mechanism(seed) }
  links = mechanism.links
  printed = Report.of(mechanism, rigidity.analyze(mechanism)).plain_text().replace("\n  ", " ")

  // Each time that a pin is listed again is a joint.
  var listed = Set<Size>(), joints_at = List.filled(mechanism.pin_names.size, 0)
  for pin in links.flat_map(link => link.pins) {
    if listed.has(pin) { joints_at[pin] += 1 } else { listed.add(pin) }
  }

  joints = joints_at.sum()
  (motions, redundant) = (model.motions(links), model.redundant_constraints(links))
  [_, verdict, _, _, joints_line, motions_line, ..] = printed.lines() else panic("it's too short")
  expect verdict.starts_with(
    "{if motions == 0 { "It can't" } else { "It can" }} move: {motions} motion"
  )
  expect joints_line.words().get(1) == "{joints}"
  expect motions_line
    == "Motions: 3 x ({links.size} - 1) - 2 x {joints} + {redundant} redundant = {motions}"
  for pin, name in mechanism.pin_names {
    note = "pin {name} counts as "
    stated = joints_line.cut_text(note).1?.split_in(ascii_set(",)")).first()?.to_int()
    expect stated == if joints_at[pin] > 1 { joints_at[pin] } else { none }
  }
}

test "a surplus bar with a comma in its name doesn't read as two other bars" {
  mechanism = listing.parse(
    "link frame: A B\nlink stay: A C\nlink arm: B C\nlink stay, spare: B C\nfixed frame"
  )
  expect Report.of(mechanism, rigidity.analyze(mechanism))
    .plain_text()
    .lines()
    .has(`Surplus bars: "stay, spare" (leaving it out frees nothing)`)
}

test "a ram's pins aren't unshared" {
  expect details("AM ANT M-N", "Unshared pins") == ["T (on ant)"]
}

test "a ram connects links as a bar would, but isn't named as loose" {
  expect details(each("AM CD M-C", "AM CD EF D-E F-M", "AM A-M"), "Loose").is_empty()
  expect details("AM CD EF D-E", "Loose")
    == ["cd, ef (not connected to the frame, which accounts for 3 motions)"]
}

test "a second verdict and the links that are still free are given only if there are rams" {
  expect report_on("AM AN M-N").held_verdict == "With the rams held, 0 motions are left."
  expect report_on("AM AN N M-N").held_verdict == "With the rams held, 1 motion is left."
  expect report_on("AM AN").held_verdict is none
  expect details("AM AN N A M-N", "Still free") == ["n, a"]
  expect details(each("AM AN M-N", "AM AN"), "Still free").is_empty()
}

fn lines_for(keyword: Str, links: [Link], mechanism: Mechanism) -> List<Text> {
  links.map(
    link => "{keyword} {link.name}: {link.pins.map(pin => mechanism.pin_names[pin]).join(" ")}"
  )
}

// All that's said of a list that rams mustn't change.
fn floating_part(lines: [Text]) -> (Text, List<Finding>, List<List<Size>>) {
  mechanism = listing.parse(lines.join("\n"))
  found = rigidity.analyze(mechanism)
  summary = Report.of(mechanism, found)
  findings = summary.findings.filter(
    finding => not ["Ram", "Still", "Unshared", "Loose"].any(
      word => finding.heading.starts_with(word)
    )
  )
  (summary.verdict, findings, found.pieces)
}

test "wherever rams are listed, they change no verdict, count, cluster, surplus bar or piece" {
  seed = each(0..500)
  mechanism = with_random_rams(random_mechanism(seed), seed)
  var lines = lines_for("link", mechanism.links, mechanism), rng = random.new(seed)
  lines.push("fixed {mechanism.links[mechanism.fixed].name}")
  without_rams = floating_part(lines)
  for ram in lines_for("ram", mechanism.rams, mechanism) {
    lines.insert(rng.below(lines.size + 1), ram)
    expect floating_part(lines) == without_rams
  }
}

test "a ram's pin keeps its only link, though that link would be surplus without the pin" {
  expect details("AM ABC BCN M-N", "Surplus bars")
    == ["none, though it's overbraced, so some holes have to line up exactly"]
}
