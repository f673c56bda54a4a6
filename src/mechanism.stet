// Which links are pinned together. Links and pins are numbered in the order that they were listed.
import graph

pub data Link { name: Text, pins: List<Size> }

pub data Mechanism { title: Text?, pin_names: List<Text>, links: List<Link>, fixed: Size }
  where fixed < links.size

// For each pin, the links that it passes through.
pub fn Mechanism.links_by_pin(self) -> List<List<Size>> {
  var links_at = List.filled(@pin_names.size, List<Size>())
  for index, link in @links {
    for pin in link.pins { links_at[pin].push(index) }
  }

  links_at
}

// A pin makes one joint for each link on it after the first.
pub fn Mechanism.joints_at(self, pin: Size) -> Size {
  spec joined = @links.count(link => link.pins.has(pin))
  claim if joined <= 1 { result == 0 } else { result == joined - 1 }
  claim if joined == 3 { result == 2 }

  max(@links.count(link => link.pins.has(pin)) - 1, 0)
}

pub fn Mechanism.joint_count(self) -> Int {
  var joints = 0
  for pin in 0..@pin_names.size { joints += @joints_at(pin) }
  joints
}

// Gruebler's count of the motions, which is too low by one for each redundant constraint.
pub fn Mechanism.gruebler_count(self) -> Int { 3 * (@links.size - 1) - 2 * @joint_count() }

pub fn Mechanism.is_grounded(self, pin: Size) -> Bool { @links[@fixed].pins.has(pin) }

// The groups of links that would still hang together if the fixed link were taken away.
pub fn Mechanism.branches(self) -> List<List<Size>> {
  var joined = graph.UnionFind.new()
  for index, link in @links {
    if index == @fixed { continue }
    for pin in link.pins { _ = joined.union(link.pins[0], pin) }
  }

  var branches = Map<Size, List<Size>>()
  for index, link in @links {
    if index != @fixed {
      branches.get_or_insert(joined.find(link.pins[0]), []).push(index)
    }
  }

  branches.values()
}
