// Puts the results in the maker's words.
import unicode
import unicode/wrapping
import ./mechanism { Link, Mechanism }
import ./rams { Role }
import ./rigidity { Rigidity }

pub const caveat: List<Text> = [
  "Motion counts are exact for pins in general positions.",
  "Special dimensions, such as parallel bars, may behave differently.",
]

const text_columns = 78.0

// If a finding is about a cluster, `shaded_like` is one of its links.
pub data Finding { heading: Text, detail: Text, shaded_like: Size? = none }
pub data Report { title: Text, verdict: Text, held_verdict: Text?, findings: List<Finding> }

pub fn Report.of(mechanism: Mechanism, found: Rigidity) -> Report {
  spec joints = mechanism.joint_count()
  spec links = mechanism.links.size
  claim result.findings.size >= 3
  claim result.findings[1].heading == "Joints"
    and (result.findings[1].detail == "{joints}"
      or result.findings[1].detail.starts_with("{joints} ("))
  claim result.findings[2].heading == "Motions"
    and result.findings[2].detail
      == "3 x ({links} - 1) - 2 x {joints} + {found.redundant_constraints} redundant = {found.motions}"

  Report {
    title: mechanism.title else "Linkage",
    verdict: verdict_for(found.motions),
    held_verdict: found.held.map(held => "With the rams held, {motions_in_words(held.motions)}"),
    findings: counts(mechanism, found)
      + clusters(mechanism, found)
      + surplus(mechanism, found)
      + rams_held(mechanism, found)
      + likely_slips(mechanism),
  }
}

pub fn Report.plain_text(self) -> Text {
  var lines: List<Text> = [@title, @verdict]
  if @held_verdict is some(verdict) { lines.push(verdict) }
  lines.push("")
  for finding in @findings {
    lines.push(wrapped("{finding.heading}: {finding.detail}").join("\n  "))
  }

  "{lines.join("\n")}\n\n{caveat.join("\n")}\n"
}

fn wrapped(text: Str) -> List<Text> {
  wrapping.at_spaces(text, text_columns, word => F64(unicode.display_width(word)))
}

fn verdict_for(motions: Int) -> Text {
  "It {if motions == 0 { "can't" } else { "can" }} move: {motions_in_words(motions)}"
}

fn motions_in_words(motions: Int) -> Text {
  "{motions.with_noun("motion is", "motions are")} left."
}

// Findings put commas between names, so a name that has one of its own is quoted, as in CSV. An
// inch mark needs no quotes.
pub fn name_of(link: Link) -> Text {
  if not link.name.has(',') and not link.name.starts_with(`"`) { return link.name }
  `"` + link.name.replace(`"`, `""`) + `"`
}

pub fn names_of(mechanism: Mechanism, links: [Size]) -> Text {
  links.map(link => name_of(mechanism.links[link])).join(", ")
}

// Shows the working, so that it can be checked against Gruebler's formula.
fn counts(mechanism: Mechanism, found: Rigidity) -> List<Finding> {
  (links, joints) = (mechanism.links.size, mechanism.joint_count())
  var crowded = List<Text>()
  for pin, name in mechanism.pin_names {
    count = mechanism.joints_at(pin)
    if count > 1 { crowded.push("pin {name} counts as {count}") }
  }

  aside = if crowded.is_empty() { "" } else { " ({crowded.join(", ")})" }
  [
    Finding {
      heading: "Links",
      detail: "{links}, with {name_of(mechanism.links[mechanism.fixed])} fixed",
    },
    Finding { heading: "Joints", detail: "{joints}{aside}" },
    Finding {
      heading: "Motions",
      detail: "3 x ({links} - 1) - 2 x {joints} + {found.redundant_constraints} redundant = {found.motions}",
    },
  ]
}

fn clusters(mechanism: Mechanism, found: Rigidity) -> List<Finding> {
  var findings = List<Finding>()
  for index, links in found.clusters() {
    state = if links.has(mechanism.fixed) { "locked to the frame" } else { "moving as one piece" }
    findings.push(Finding {
      heading: "Cluster {index + 1}",
      detail: "{names_of(mechanism, links)} ({state})",
      shaded_like: links[0],
    })
  }

  if findings.is_empty() {
    [Finding { heading: "Locked clusters", detail: "none" }]
  } else {
    findings
  }
}

fn surplus(mechanism: Mechanism, found: Rigidity) -> List<Finding> {
  names = names_of(mechanism, found.surplus)
  detail: Text = match found.surplus.size {
    0 if found.redundant_constraints == 0 => "none"
    0 => "none, though it's overbraced, so some holes have to line up exactly"
    1 => "{names} (leaving it out frees nothing)"
    else => "{names} (leaving out any or all of them frees nothing)"
  }

  var findings: List<Finding> = [Finding { heading: "Surplus bars", detail }]
  others = found.dispensable.filter(link => not found.surplus.has(link))
  if not others.is_empty() {
    advice = if others.size == 1 { "leave out" } else { "leave out just one of" }
    findings.push(Finding {
      heading: "Or instead",
      detail: "{advice} {names_of(mechanism, others)}",
    })
  }

  findings
}

fn rams_held(mechanism: Mechanism, found: Rigidity) -> List<Finding> {
  held = found.held else return []
  var findings = List<Finding>()
  for index, ram in mechanism.rams {
    findings.push(Finding {
      heading: "Ram {index + 1}",
      detail: "{name_of(ram)} ({describe(held.roles[index], mechanism)})",
    })
  }

  if held.motions > 0 {
    findings.push(Finding { heading: "Still free", detail: names_of(mechanism, held.still_free) })
  }

  findings
}

fn describe(role: Role, mechanism: Mechanism) -> Text {
  match role {
    :moves([]) => "moves only links that are still free"
    :moves(links) => "moves {names_of(mechanism, links)}"
    :cannot_stroke => "can't stroke, as its pins are locked together"
    :fights(rivals) => "fights {rivals.map(ram => name_of(mechanism.rams[ram])).join(", ")}"
  }
}

// A mistyped pin shows up as one of these. A ram shares pins and connects links as a bar would.
fn likely_slips(mechanism: Mechanism) -> List<Finding> {
  held = mechanism.with_rams_held()
  var findings = List<Finding>(), holes = List<Text>()
  for pin, links in held.links_by_pin() {
    if links.size == 1 {
      holes.push("{mechanism.pin_names[pin]} (on {names_of(mechanism, links)})")
    }
  }

  if not holes.is_empty() {
    findings.push(Finding { heading: "Unshared pins", detail: holes.join(", ") })
  }

  for branch in held.branches() {
    if branch.any(link => held.links[link].pins.any(pin => mechanism.is_grounded(pin))) { continue }
    links = branch.filter(link => link < mechanism.links.size)
    findings.push(Finding {
      heading: "Loose",
      detail: "{names_of(mechanism, links)} (not connected to the frame, which accounts for 3 motions)",
    })
  }

  findings
}
