// Why pebbles do Laman's count. A group's freedoms are the pebbles on it plus the edges that leave
// it, however the edges are turned.
part of pebbles

spec fn is_playable(edges_from: [List<Int>]) -> Bool {
  every edges in edges_from {
    edges.size <= 2 and every far in edges { 0 <= far < edges_from.size }
  }
}

// The pebbles on one point of a group, plus its edges that leave the group.
spec fn slack_at(edges_from: [List<Int>], group: Group, point: Int) -> Int {
  if 0 <= point < edges_from.size and group.has(point) {
    2 - edges_from[point].count(far => group.has(far))
  } else {
    0
  }
}

spec fn slack_below(edges_from: [List<Int>], group: Group, end: Int) -> Int {
  range_list(0, end).sum(point => slack_at(edges_from, group, point))
}

spec fn slack(edges_from: [List<Int>], group: Group) -> Int {
  slack_below(edges_from, group, edges_from.size)
}

// The group has `a` and `b`, no edge leaves it, and it has no pebbles but theirs.
spec fn is_trapped(edges_from: [List<Int>], group: Group, a: Int, b: Int) -> Bool {
  group.has(a) and group.has(b) and every point, edges in edges_from {
    if group.has(point) {
      (point == a or point == b or edges.size == 2) and every far in edges { group.has(far) }
    }
  }
}

// A search from `a` and `b` has met no other pebble, and has followed the edges of `queue[..done]`.
spec fn is_searched(edges_from: [List<Int>], queue: [Int], done: Int, a: Int, b: Int) -> Bool {
  queue.has(a) and queue.has(b) and every at, point in queue {
    0 <= point < edges_from.size
      and (point == a or point == b or edges_from[point].size == 2)
      and if at < done {
        every far in edges_from[point] { queue.has(far) }
      }
  }
}

proof fn slack_after_change(before: [List<Int>], after: [List<Int>], group: Group, changed: Int) {
  require before.size == after.size, 0 <= changed < before.size
  require every point in 0..before.size { point == changed or before[point] == after[point] }
  claim slack(after, group) - slack_at(after, group, changed)
    == slack(before, group) - slack_at(before, group, changed)

  sum_differs_at(
    range_list(0, before.size),
    changed,
    point => slack_at(after, group, point),
    point => slack_at(before, group, point),
  )
}

proof fn slack_of_two(edges_from: [List<Int>], group: Group, a: Int, b: Int) {
  require is_playable(edges_from), a != b, 0 <= a < edges_from.size, 0 <= b < edges_from.size
  claim slack(edges_from, group) >= slack_at(edges_from, group, a) + slack_at(edges_from, group, b)

  prove every end in 0..=edges_from.size {
    slack_below(edges_from, group, end)
      >= (if a < end { slack_at(edges_from, group, a) } else { 0 })
        + (if b < end { slack_at(edges_from, group, b) } else { 0 })
  }
}

proof fn slack_of_trap(edges_from: [List<Int>], group: Group, a: Int, b: Int) {
  require is_trapped(edges_from, group, a, b), a != b
  require 0 <= a < edges_from.size, 0 <= b < edges_from.size
  claim slack(edges_from, group) == 4 - edges_from[a].size - edges_from[b].size

  prove every end in 0..=edges_from.size {
    slack_below(edges_from, group, end)
      == (if a < end { 2 - edges_from[a].size } else { 0 })
        + (if b < end { 2 - edges_from[b].size } else { 0 })
  }
}

// No flagged point is in a trap.
spec fn is_outside_traps(edges_from: [List<Int>], is_flagged: [Bool], a: Int, b: Int) -> Bool {
  is_flagged.size == edges_from.size and every group: Group {
    if is_trapped(edges_from, group, a, b) {
      every point, flag in is_flagged { not (flag and group.has(point)) }
    }
  }
}

// The other pebbles are flagged, and flags have spread back along each edge whose far end isn't
// still waiting.
spec fn is_spread(
  edges_from: [List<Int>],
  is_flagged: [Bool],
  waiting: [Int],
  a: Int,
  b: Int,
) -> Bool {
  is_flagged.size == edges_from.size
    and every point in waiting { 0 <= point < is_flagged.size and is_flagged[point] }
    and every near, edges in edges_from {
      is_flagged[near]
        or ((near == a or near == b or edges.size == 2) and every far in edges {
          (0 <= far < is_flagged.size and not is_flagged[far]) or waiting.has(far)
        })
    }
}

proof fn slack_of_three(edges_from: [List<Int>], group: Group, a: Int, b: Int, c: Int) {
  require is_playable(edges_from), a != b, b != c, c != a
  require 0 <= a < edges_from.size, 0 <= b < edges_from.size, 0 <= c < edges_from.size
  claim slack(edges_from, group)
    >= slack_at(edges_from, group, a)
      + slack_at(edges_from, group, b)
      + slack_at(edges_from, group, c)

  prove every end in 0..=edges_from.size {
    slack_below(edges_from, group, end)
      >= (if a < end { slack_at(edges_from, group, a) } else { 0 })
        + (if b < end { slack_at(edges_from, group, b) } else { 0 })
        + (if c < end { slack_at(edges_from, group, c) } else { 0 })
  }
}

// With three pebbles on `a` and `b`, a rigid group around them has no slack to spare.
proof fn rigid_is_trapped(edges_from: [List<Int>], group: Group, a: Int, b: Int) {
  require is_playable(edges_from), a != b, 0 <= a < edges_from.size, 0 <= b < edges_from.size
  require edges_from[a].size + edges_from[b].size == 1
  require group.has(a), group.has(b), slack(edges_from, group) == 3
  claim is_trapped(edges_from, group, a, b)

  slack_of_two(edges_from, group, a, b)
  prove every point, edges in edges_from {
    if group.has(point) {
      (point == a or point == b or edges.size == 2)
        and edges.count(far => group.has(far)) == edges.size
    }
  } by {
    if point != a and point != b { slack_of_three(edges_from, group, a, b, point) }
  }
}

proof fn trap_is_largest(
  edges_from: [List<Int>],
  kept: Framework,
  is_flagged: [Bool],
  still: Group,
  a: Int,
  b: Int,
) {
  require is_playable(edges_from), kept.point_count == edges_from.size, kept.is_pair(a, b)
  require every group: Group { slack(edges_from, group) == kept.freedoms(group) }
  require edges_from[a].size + edges_from[b].size == 1, kept.holds_apart(a, b)
  require is_outside_traps(edges_from, is_flagged, a, b),
    is_spread(edges_from, is_flagged, [], a, b)
  require every point, flag in is_flagged { still.has(point) == not flag }
  claim kept.is_largest_rigid(still, a, b)

  prove every group: Group {
    if kept.is_rigid(group) and group.has(a) and group.has(b) {
      is_trapped(edges_from, group, a, b)
    }
  } by {
    rigid_is_trapped(edges_from, group, a, b)
  }

  // The points that stay still are a trap themselves.
  prove is_trapped(edges_from, still, a, b)

  slack_of_trap(edges_from, still, a, b)
  laman.two_points(still, kept.point_count, a, b)  // A rigid group needs two points.
}
