// Rigid groups merge, and so distances that were kept greedily are as many as any choice could be.
part of laman

spec fn Group.union(self, other: Group) -> Group { Group { points: @points.union(other.points) } }

spec fn Group.overlap(self, other: Group) -> Group {
  Group { points: @points.intersection(other.points) }
}

spec fn Framework.outside(self, group: Group) -> Framework {
  Framework {
    point_count: @point_count,
    distances: @distances.filter(distance => not group.spans(distance)),
  }
}

proof fn one_point(group: Group, point_count: Int, point: Int) {
  require 0 <= point < point_count, group.has(point)
  claim group.size(point_count) >= 1
}

pub proof fn two_points(group: Group, point_count: Int, a: Int, b: Int) {
  require a != b, 0 <= a < point_count, 0 <= b < point_count, group.has(a), group.has(b)
  claim group.size(point_count) >= 2
}

proof fn sizes_add_up(first: Group, second: Group, point_count: Int) {
  claim first.union(second).size(point_count) + first.overlap(second).size(point_count)
    == first.size(point_count) + second.size(point_count)
}

proof fn spans_add_up(distances: [Distance], first: Group, second: Group) {
  claim distances.count(d => first.union(second).spans(d))
      + distances.count(d => first.overlap(second).spans(d))
    >= distances.count(d => first.spans(d)) + distances.count(d => second.spans(d))
}

proof fn rigid_groups_merge(kept: Framework, first: Group, second: Group) {
  require kept.is_independent(), kept.is_rigid(first), kept.is_rigid(second)
  require first.overlap(second).size(kept.point_count) >= 2
  claim kept.is_rigid(first.union(second))

  sizes_add_up(first, second, kept.point_count)
  spans_add_up(kept.distances, first, second)
}

proof fn one_point_holds_no_distance(kept: Framework, first: Group, second: Group) {
  require kept.is_independent(), first.overlap(second).size(kept.point_count) < 2
  claim every d in kept.distances { not (first.spans(d) and second.spans(d)) }

  prove every d in kept.distances { not (first.spans(d) and second.spans(d)) } by {
    if first.spans(d) and second.spans(d) {
      two_points(first.overlap(second), kept.point_count, d.a, d.b)
    }
  }
}

proof fn triangle_is_rigid(
  kept: Framework,
  ab: Group,
  bc: Group,
  ca: Group,
  a: Int,
  b: Int,
  c: Int,
) {
  require kept.is_independent(), kept.is_rigid(ab), kept.is_rigid(bc), kept.is_rigid(ca)
  require kept.is_pair(a, b), kept.is_pair(b, c), kept.is_pair(c, a)
  require ab.has(a), ab.has(b), bc.has(b), bc.has(c), ca.has(c), ca.has(a)
  claim any group: Group {
    kept.is_rigid(group) and group.has(a) and group.has(b) and group.has(c)
  }

  count = kept.point_count
  if ab.overlap(bc).size(count) >= 2 {
    rigid_groups_merge(kept, ab, bc)
  } else if bc.overlap(ca).size(count) >= 2 {
    rigid_groups_merge(kept, bc, ca)  // The three cases are alike.
  } else if ca.overlap(ab).size(count) >= 2 {
    rigid_groups_merge(kept, ca, ab)  // Any two that share two points have all three corners.
  } else {
    // The three share no distance, and count each corner twice.
    whole = ab.union(bc).union(ca)
    one_point_holds_no_distance(kept, ab, bc)
    one_point_holds_no_distance(kept, bc, ca)
    one_point_holds_no_distance(kept, ca, ab)
    three_spans_add_up(kept.distances, ab, bc, ca)
    sizes_add_up(ab, bc, count)
    sizes_add_up(ab.union(bc), ca, count)
    one_point(ab.overlap(bc), count, b)
    two_points(ab.union(bc).overlap(ca), count, c, a)
    two_points(whole, count, a, b)
  }
}

proof fn three_spans_add_up(distances: [Distance], x: Group, y: Group, z: Group) {
  require every d in distances { Int(x.spans(d)) + Int(y.spans(d)) + Int(z.spans(d)) <= 1 }
  claim distances.count(d => x.union(y).union(z).spans(d))
    >= distances.count(d => x.spans(d))
      + distances.count(d => y.spans(d))
      + distances.count(d => z.spans(d))
}

// Two sets of points that are each locked, and have two points in common, are locked together.
pub proof fn locks_join(kept: Framework, first: [Size], second: [Size], a: Size, b: Size) {
  require kept.is_independent(), kept.locks(first), kept.locks(second), kept.is_pair(a, b)
  require first.has(a), first.has(b), second.has(a), second.has(b)
  claim kept.locks(first + second)

  prove every x: Group {
    every y: Group {
      if kept.is_rigid(x) and x.has_all(first) and kept.is_rigid(y) and y.has_all(second) {
        kept.locks(first + second)
      }
    }
  } by {
    two_points(x.overlap(y), kept.point_count, a, b)
    rigid_groups_merge(kept, x, y)
  }
}

proof fn three_are_locked(kept: Framework, a: Size, b: Size, c: Size) {
  require kept.is_independent(), kept.is_pair(a, b), kept.is_pair(b, c), kept.is_pair(c, a)
  require kept.holds_apart(a, b), kept.holds_apart(b, c), kept.holds_apart(c, a)
  claim kept.locks([a, b, c])

  prove every ab: Group {
    every bc: Group {
      every ca: Group {
        if kept.is_rigid(ab)
            and kept.is_rigid(bc)
            and kept.is_rigid(ca)
            and ab.has(a)
            and ab.has(b)
            and bc.has(b)
            and bc.has(c)
            and ca.has(c)
            and ca.has(a) {
          kept.locks([a, b, c])
        }
      }
    }
  } by {
    triangle_is_rigid(kept, ab, bc, ca, a, b, c)
  }
}

// Points that are each held apart from the first two are all locked together.
pub proof fn tied_points_are_locked(kept: Framework, body: [Size]) {
  require kept.is_independent(), body.size >= 2
  require every at, point in body { kept.ties(point, body[..min(at, 2)]) }
  claim kept.locks(body)
  decreases body.size

  if body.size > 2 {
    (earlier, last) = (body[..body.size - 1], body[body.size - 1])
    tied_points_are_locked(kept, earlier)
    three_are_locked(kept, body[0], body[1], last)
    locks_join(kept, earlier, [body[0], body[1], last], body[0], body[1])
  }
}

// A distance that's kept takes nothing away from the rigid groups, and its own ends become one.
pub proof fn adding_keeps_rigid(kept: Framework, a: Int, b: Int) {
  require kept.is_independent(), kept.with_distance(a, b).is_independent()
  claim kept.with_distance(a, b).extends(kept)
  claim kept.with_distance(a, b).holds_apart(a, b)

  ends = Group { points: SpecSet<Int>().with_key(a).with_key(b) }
  prove every end in 0..=kept.point_count { ends.size(end) == Int(a < end) + Int(b < end) }
}

// A point that no distance touches can be tied to any other.
pub proof fn loose_point_can_be_tied(kept: Framework, loose: Int, anchor: Int) {
  require kept.is_independent(), kept.is_pair(loose, anchor)
  require every d in kept.distances { d.a != loose and d.b != loose }
  claim kept.with_distance(loose, anchor).is_independent()

  prove every group: Group {
    if group.has(loose) and group.has(anchor) { kept.freedoms(group) >= 4 }
  } by {
    rest = Group { points: group.points.without(loose) }
    prove every end in 0..=kept.point_count { group.size(end) == rest.size(end) + Int(loose < end) }
    prove kept.freedoms(group) == kept.freedoms(rest) + 2
    one_point_holds_no_distance(kept, rest, rest)
  }
}

// No other rigid group has two of its points and a point besides.
spec fn Framework.is_maximal(self, whole: Group) -> Bool {
  @is_rigid(whole) and every other: Group {
    if @is_rigid(other) and whole.overlap(other).size(@point_count) >= 2 {
      every point in 0..@point_count {
        if other.has(point) { whole.has(point) }
      }
    }
  }
}

proof fn is_in_a_maximal_group(kept: Framework, group: Group, d: Distance) {
  require kept.is_independent(), kept.is_rigid(group), group.spans(d)
  claim any whole: Group { kept.is_maximal(whole) and whole.spans(d) }
  decreases kept.point_count - group.size(kept.point_count)

  count = kept.point_count
  prove every other: Group {
    every point in 0..count {
      if kept.is_rigid(other)
          and group.overlap(other).size(count) >= 2
          and other.has(point)
          and not group.has(point) {
        any whole: Group { kept.is_maximal(whole) and whole.spans(d) }
      }
    }
  } by {
    rigid_groups_merge(kept, group, other)
    is_in_a_maximal_group(kept, group.union(other), d)
  }
}

proof fn outside_is_independent(kept: Framework, whole: Group) {
  require kept.is_independent()
  claim kept.outside(whole).is_independent()
  claim kept.outside(whole).distances.size
    == kept.distances.size - kept.distances.count(d => whole.spans(d))

  prove every group: Group { kept.outside(whole).freedoms(group) >= kept.freedoms(group) }
}

proof fn outside_stays_held(kept: Framework, whole: Group, d: Distance) {
  require kept.is_independent(), kept.is_maximal(whole), not whole.spans(d)
  require kept.is_pair(d.a, d.b), kept.holds_apart(d.a, d.b)
  claim kept.outside(whole).holds_apart(d.a, d.b)

  prove every group: Group {
    if kept.is_rigid(group) and group.spans(d) { kept.outside(whole).is_rigid(group) }
  } by {
    one_point_holds_no_distance(kept, whole, group)
  }
}

// If `kept` already fixes every distance of an independent rival, the rival has no more than it.
// Within a maximal rigid group that's Laman's count, and the rest follows by induction.
pub proof fn no_rival_is_larger(kept: Framework, rival: Framework) {
  require kept.is_independent(), rival.is_independent(), rival.point_count == kept.point_count
  require every d in rival.distances { kept.holds_apart(d.a, d.b) }
  claim rival.distances.size <= kept.distances.size
  decreases rival.distances.size

  if rival.distances.size == 0 { return }
  first = rival.distances[0]
  prove every group: Group {
    if kept.is_rigid(group) and group.spans(first) {
      any whole: Group { kept.is_maximal(whole) and whole.spans(first) }
    }
  } by {
    is_in_a_maximal_group(kept, group, first)
  }

  prove every whole: Group {
    if kept.is_maximal(whole) and whole.spans(first) { rival.distances.size <= kept.distances.size }
  } by {
    outside_is_independent(kept, whole)
    outside_is_independent(rival, whole)
    prove every d in rival.outside(whole).distances {
      kept.outside(whole).holds_apart(d.a, d.b)
    } by {
      outside_stays_held(kept, whole, d)
    }

    no_rival_is_larger(kept.outside(whole), rival.outside(whole))
  }
}

// A body inside the largest rigid group around `a` and `b` is locked to just what's in that group.
pub proof fn locked_just_to_largest(
  kept: Framework,
  whole: Group,
  a: Int,
  b: Int,
  inside: [Size],
  other: [Size],
) {
  require kept.is_independent(), kept.is_largest_rigid(whole, a, b), whole.has_all(inside)
  require inside.size >= 2, kept.is_pair(inside[0], inside[1])
  require every point in other { point < kept.point_count }
  claim kept.locks(inside + other) == whole.has_all(other)

  prove every group: Group {
    if kept.is_rigid(group) and group.has_all(inside + other) { whole.has_all(other) }
  } by {
    two_points(whole.overlap(group), kept.point_count, inside[0], inside[1])
    rigid_groups_merge(kept, whole, group)
  }
}

proof fn whole_has_every_distance(kept: Framework, whole: Group) {
  require kept.is_independent(), kept.point_count >= 0
  require every point in 0..kept.point_count { whole.has(point) }
  claim whole.size(kept.point_count) == kept.point_count
  claim kept.freedoms(whole) == 2 * kept.point_count - kept.distances.size
}

// Independent distances that leave only the three freedoms of a body make one rigid group.
pub proof fn full_count_locks_every_point(kept: Framework, count: Size) {
  require kept.is_independent(), kept.point_count == count, count >= 2
  claim if kept.distances.size == 2 * kept.point_count - 3 { kept.locks_every_point() }

  whole = Group { points: SpecSet.of(range_list(0, count).filter(point => 0 <= point < count)) }
  whole_has_every_distance(kept, whole)
}
