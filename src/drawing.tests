import ./samples { pinned }

// The line of the drawing that holds each link.
fn drawn_links(words: Str) -> List<Text> {
  mechanism = pinned(words)
  found = rigidity.analyze(mechanism)
  body = Drawing.of(mechanism, found, Sketch.of(mechanism, found, 1)).body.xml()
  List.filled_by(mechanism.links.size, link => {
    [line] = body.lines().filter(line => line.contains("id='link-{link + 1}'"))
      else panic("a link is drawn once")
    "{line}"
  })
}

test "a braced coupler is drawn in one shade, and each other link in its own" {
  lines = drawn_links("AD AB BC BE CE CD")
  fills = lines.map(line => line.split('\'').get(3))
  expect fills.map(fill => fills.find(fill) else -1) == [0, 1, 2, 2, 2, 5]
}

test "only a surplus bar is dashed" {
  expect drawn_links("AD AB BC BC CD").map(line => line.contains("dasharray"))
    == [false, false, false, true, false]
}
