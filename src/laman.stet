// What the pebble game is meant to work out, in terms of counting alone. None of this runs.
//
// Laman's theorem, which is taken on trust, says that for points in general positions, distances
// are independent just when they pass the count in `is_independent`.

part laman_proofs

pub spec data Group { points: SpecSet<Int> }
pub spec data Distance { a: Int, b: Int }

// The points are numbered from 0.
pub spec data Framework { point_count: Int, distances: List<Distance> }

pub spec fn Group.has(self, point: Int) -> Bool { @points.has(point) }

pub spec fn Group.has_all(self, points: [Size]) -> Bool {
  every point in points { @has(point) }
}

pub spec fn Group.spans(self, distance: Distance) -> Bool { @has(distance.a) and @has(distance.b) }

pub spec fn Group.size(self, point_count: Int) -> Int {
  range_list(0, point_count).count(point => @has(point))
}

pub spec fn Framework.is_pair(self, a: Int, b: Int) -> Bool {
  a != b and 0 <= a < @point_count and 0 <= b < @point_count
}

// Two for each point of the group, less one for each distance within it.
pub spec fn Framework.freedoms(self, group: Group) -> Int {
  2 * group.size(@point_count) - @distances.count(distance => group.spans(distance))
}

// No group has so many distances that it's left with less than the three freedoms of a rigid body.
pub spec fn Framework.is_independent(self) -> Bool {
  every distance in @distances { @is_pair(distance.a, distance.b) } and every group: Group {
    if group.size(@point_count) >= 2 { @freedoms(group) >= 3 }
  }
}

pub spec fn Framework.is_rigid(self, group: Group) -> Bool {
  group.size(@point_count) >= 2 and @freedoms(group) == 3
}

// Whether two points are in one rigid group.
pub spec fn Framework.holds_apart(self, a: Int, b: Int) -> Bool {
  any group: Group { @is_rigid(group) and group.has(a) and group.has(b) }
}

// Whether all the points are.
pub spec fn Framework.locks(self, points: [Size]) -> Bool {
  any group: Group { @is_rigid(group) and group.has_all(points) }
}

pub spec fn Framework.locks_every_point(self) -> Bool {
  any group: Group {
    @is_rigid(group) and every point in 0..@point_count { group.has(point) }
  }
}

pub spec fn Framework.with_distance(self, a: Int, b: Int) -> Framework {
  Framework { point_count: @point_count, distances: @distances + [Distance { a, b }] }
}

// Whether all that was rigid before still is.
pub spec fn Framework.extends(self, earlier: Framework) -> Bool {
  @point_count == earlier.point_count and every group: Group {
    if earlier.is_rigid(group) { @is_rigid(group) }
  }
}

pub spec fn Framework.ties(self, point: Int, anchors: [Size]) -> Bool {
  every anchor in anchors { @is_pair(point, anchor) and @holds_apart(point, anchor) }
}

// Whether this is a rigid group around `a` and `b` that takes in every other such group.
pub spec fn Framework.is_largest_rigid(self, whole: Group, a: Int, b: Int) -> Bool {
  @is_rigid(whole) and whole.has(a) and whole.has(b) and every other: Group {
    if @is_rigid(other) and other.has(a) and other.has(b) {
      every point in 0..@point_count {
        if other.has(point) { whole.has(point) }
      }
    }
  }
}

pub spec fn unflagged(flags: [Bool]) -> Group {
  claim every point in 0..flags.size { result.has(point) == not flags[point] }

  Group {
    points: SpecSet.of(
      range_list(0, flags.size).filter(point => 0 <= point < flags.size and not flags[point])
    ),
  }
}
