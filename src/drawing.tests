import ./samples { pinned }
import ./sheet_reader { DrawnLink, read_sheet }

// The links as they're drawn, in the order that they're listed.
fn drawn_links(words: Str) -> List<DrawnLink> {
  mechanism = pinned(words)
  found = rigidity.analyze(mechanism)
  drawn = read_sheet(Drawing.of(mechanism, found, Sketch.of(mechanism, found, 1)).body.xml()).links
  List.filled_by(mechanism.links.size, link => drawn[link])
}

test "a braced coupler is drawn in one shade, and each other link in its own" {
  fills = drawn_links("AD AB BC BE CE CD").map(link => link.fill)
  expect fills.map(fill => fills.find(fill) else -1) == [0, 1, 2, 2, 2, 5]
}

test "only a surplus bar is dashed" {
  expect drawn_links("AD AB BC BC CD").map(link => link.is_dashed)
    == [false, false, false, true, false]
}
