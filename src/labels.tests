import ./listing
import ./rigidity
import ./samples { pinned }

fn labels_for(mechanism: Mechanism) -> (Sketch, List<Label>) {
  plan = Sketch.of(mechanism, rigidity.analyze(mechanism), 1)
  level = plan.ground_level() - 13.0
  (plan, place(mechanism, plan, [vec2(0.0, level), vec2(300.0, level)]))
}

test "each name is upright, on its link or nearest to its own pin, and clear of the others" {
  mechanism = pinned(each(samples.watt_six_bar, samples.peaucellier, "AB BC CD DA AC BD"))
  (plan, labels) = labels_for(mechanism)
  expect labels.map(label => label.text)
    == mechanism.links.map(link => link.name) + mechanism.pin_names
  for at, label in labels {
    expect label.axis.x >= 0.0 and label.size >= 10.0
    expect labels[..at].all(other => not geometry.sides_cross(label.ends(), other.ends()))
    if label.is_pin {
      expect plan.positions.find_min_by(pin => (pin - label.center).length())
        == at - mechanism.links.size
    } else {
      expect plan.figure.shapes[at].outlines(plan.positions)
        .all(outline => geometry.clearance(outline, label.center) < 1.0)
    }
  }
}

test "a long name is shrunk to fit its bar, and not cut" {
  name = "long ".repeat(20) + "arm"
  (plan, labels) = labels_for(listing.parse("link post: A\nlink {name}: A B\nfixed post"))
  expect labels[1].text == name
  expect labels[1].ends().all(end => geometry.clearance(plan.positions, end) < 1.0)
}
