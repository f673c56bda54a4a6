// The rows that a sheet has and the report doesn't. They warn of where a crowded picture misleads.
import ./mechanism { Mechanism }
import ./report { Finding }
import ./scene { Scene }

pub fn warnings(mechanism: Mechanism, scene: Scene) -> List<Finding> {
  [not_joints(mechanism, scene), hidden(mechanism, scene)].filter_map(row => row)
}

// A pin that's drawn over a link or a ram looks as if it joins it.
fn not_joints(mechanism: Mechanism, scene: Scene) -> Finding? {
  var notes = List<Text>()
  for (member, listed) in mechanism.members() {
    for pin in scene.pins_over(member, listed.pins) {
      notes.push("{mechanism.pin_names[pin]} over {report.name_of(listed)}")
    }
  }

  if notes.is_empty() { return none }
  Finding { heading: "Not joints", detail: "{notes.join(", ")} (these only overlap in the sketch)" }
}

fn hidden(mechanism: Mechanism, scene: Scene) -> Finding? {
  links = scene.hidden_links()
  if links.is_empty() { return none }
  names = report.names_of(mechanism, links)
  Finding { heading: "Hidden", detail: "{names} (behind other parts in the sketch)" }
}
