// Which links are pinned together. Links, rams and pins are numbered in the order that they were
// listed, but only a link can give a pin its number.
import graph
import ./paints { Coloring }

pub data Link { name: Text, pins: List<Size> }
  where pins.size > 0 and every at, pin in pins { not pins[..at].has(pin) }

// A link or a ram, by its number among those of its kind.
pub type Member = link(Size) | ram(Size)

// A ram is given as the bar that it's like when it's held. It floats everywhere but in the
// mechanism that `with_rams_held` returns.
pub data Mechanism {
  title: Text?,
  pin_names: List<Text>,
  links: List<Link>,
  fixed: Size,
  rams: List<Link> = [],
  colorings: List<Coloring> = [],
}
  where fixed < links.size,
    every coloring in colorings { coloring.link < links.size },
    every link in links {
      every pin in link.pins { pin < pin_names.size }
    },
    every ram in rams {
      ram.pins.size == 2 and every pin in ram.pins {
        any link in links { link.pins.has(pin) }
      }
    }

pub spec fn Link.is_on(self, pin: Int) -> Bool {
  any listed in @pins { listed == pin }
}

pub spec fn Mechanism.links_on(self, pin: Int) -> Int { @links.count(link => link.is_on(pin)) }

// The joints at the pins that are numbered below `end`.
pub spec fn Mechanism.joints_below(self, end: Int) -> Int {
  range_list(0, end).sum(pin => if @links_on(pin) >= 2 { @links_on(pin) - 1 } else { 0 })
}

pub spec fn Mechanism.all_joints(self) -> Int { @joints_below(@pin_names.size) }

pub spec fn Mechanism.shares_every_pin(self, link: Size) -> Bool {
  link < @links.size and every pin in @links[link].pins { @links_on(pin) >= 2 }
}

// Each pin that was listed is still on some link once these are left out.
pub spec fn Mechanism.keeps_every_pin(self, left_out: [Size]) -> Bool {
  every link in @links {
    every pin in link.pins {
      any index, kept in @links { not left_out.has(index) and kept.is_on(pin) }
    }
  }
}

pub spec fn Mechanism.keeps_every_ram_pinned(self, left_out: [Size]) -> Bool {
  every ram in @rams {
    every pin in ram.pins {
      any index, kept in @links { not left_out.has(index) and kept.is_on(pin) }
    }
  }
}

// For each pin, the links that it passes through.
pub fn Mechanism.links_by_pin(self) -> List<List<Size>> {
  claim result.size == @pin_names.size
  claim every pin, links in result { lists_links_on(links, @links, pin) }

  var links_at = List.filled(@pin_names.size, List<Size>())
  for index, link in @links {
    invariant links_at.size == @pin_names.size
    invariant every pin, links in links_at { lists_links_on(links, @links[..index], pin) }

    for at, pin in link.pins {
      invariant links_at.size == @pin_names.size
      invariant every other, links in links_at {
        lists_links_on(links, @links[..index + Int(link.pins[..at].has(other))], other)
      }

      links_at[pin].push(index)
    }
  }

  links_at
}

// `found` has the number of each link that the pin passes through, once.
pub spec fn lists_links_on(found: [Size], links: [Link], pin: Int) -> Bool {
  found.size == links.count(link => link.is_on(pin))
    and every at, index in found { index < links.size and not found[..at].has(index) }
    and every index, link in links { found.has(index) == link.is_on(pin) }
}

// A pin makes one joint for each link on it after the first.
pub fn Mechanism.joints_at(self, pin: Size) -> Size {
  spec joined = @links_on(pin)
  claim if joined <= 1 { result == 0 } else { result == joined - 1 }
  claim if joined == 3 { result == 2 }

  max(@links.count(link => link.pins.has(pin)) - 1, 0)
}

pub fn Mechanism.joint_count(self) -> Int {
  claim result == @all_joints()

  var joints = 0
  for pin in 0..@pin_names.size { joints += @joints_at(pin) }
  joints
}

// The links and then the rams, each with its name and pins.
pub fn Mechanism.members(self) -> List<(Member, Link)> {
  var members = List<(Member, Link)>()
  for index, link in @links { members.push((:link(index), link)) }
  for index, ram in @rams { members.push((:ram(index), ram)) }
  members
}

pub fn Mechanism.is_grounded(self, pin: Size) -> Bool { @links[@fixed].pins.has(pin) }

// Each ram becomes a bar, and they're numbered after the links.
pub fn Mechanism.with_rams_held(self) -> Mechanism {
  claim result.links == @links + @rams and result.pin_names == @pin_names

  Mechanism { ..self, links: @links + @rams, rams: [] }
}

// The groups of links that would still hang together if the fixed link were taken away.
pub fn Mechanism.branches(self) -> List<List<Size>> {
  var joined = graph.UnionFind.new()
  for index, link in @links {
    if index == @fixed { continue }
    for pin in link.pins { _ = joined.union(link.pins[0], pin) }
  }

  var branches = Map<Size, List<Size>>()
  for index, link in @links {
    if index != @fixed {
      branches.get_or_insert(joined.find(link.pins[0]), []).push(index)
    }
  }

  branches.values()
}
