import ./crowding
import ./listing
import ./rigidity
import ./samples { pinned }
import ./sketch { Sketch }

fn labels_for(mechanism: Mechanism) -> (Scene, List<Label>) {
  scene = Sketch.of(mechanism, rigidity.analyze(mechanism), 1).scene
  level = scene.ground_level() - 13.0
  (scene, place(mechanism, scene, [vec2(0.0, level), vec2(300.0, level)]))
}

test "each name is upright, on its link or nearest to its own pin, and clear of the others" {
  mechanism = pinned(each(samples.watt_six_bar, samples.peaucellier, "AB BC CD DA AC BD"))
  (scene, labels) = labels_for(mechanism)
  expect labels.map(label => label.text)
    == mechanism.links.map(link => link.name) + mechanism.pin_names
  for at, label in labels {
    expect label.axis.x >= 0.0 and label.size >= 10.0
    expect labels[..at].all(other => not geometry.sides_cross(label.ends(), other.ends()))
    if label.is_pin {
      expect scene.positions.find_min_by(pin => (pin - label.center).length())
        == at - mechanism.links.size
    } else {
      expect scene.figure.shapes[at].outlines(scene.positions)
        .all(outline => geometry.clearance(outline, label.center) < 1.0)
    }
  }
}

test "a long name is shrunk to fit its bar, and not cut" {
  name = "long ".repeat(20) + "arm"
  (scene, labels) = labels_for(listing.parse("link post: A\nlink {name}: A B\nfixed post"))
  expect labels[1].text == name
  expect labels[1].ends().all(end => geometry.clearance(scene.positions, end) < 1.0)
}

test "a loader with rams has no crossed links or rams, and nothing crosses a name" {
  mechanism = listing.parse(samples.loader)
  (scene, labels) = labels_for(mechanism)
  outlines = scene.figure.shapes.map(shape => shape.outlines(scene.positions))
    + mechanism.rams.map(ram => [ram.pins.map(pin => scene.positions[pin])])
  all = outlines.join([])
  expect all.all(a => all.all(b => not geometry.sides_cross(a, b)))
  expect crowding.warnings(mechanism, scene).is_empty()

  expect labels.map(label => label.text)
    == (mechanism.links + mechanism.rams).map(link => link.name) + mechanism.pin_names
  for at, label in labels {
    expect label.size >= 12.0
    expect labels[..at].all(other => not geometry.sides_cross(label.ends(), other.ends()))
    for spot in label.ends() + [label.center] {
      expect labels[..at].all(other => geometry.clearance(other.ends(), spot) >= label.size)
      for owner, steel in outlines {
        expect owner == at or steel.all(outline => geometry.clearance(outline, spot) >= 18.0)
      }
    }
  }
}
