// The pebble game of Jacobs and Hendrickson, for points in a plane that are held apart by
// distances.
//
// Each point starts with two pebbles, for its two freedoms. A distance is an edge, which points
// away from the end that paid a pebble for it. By Laman's theorem, a new distance is independent of
// the others just when four pebbles can be gathered on its two ends.
import ./laman { Distance, Framework, Group }

part pebbles_proofs

pub const freedoms_of_a_point = 2
const freedoms_of_a_body = 3

// `kept` has the distances that were paid for, whichever way their edges point by now. `refused`
// counts those that were redundant.
pub type Game {
  edges_from: List<List<Int>>,
  pub readonly kept: ProofOnly<Framework>,
  pub readonly refused: Size = 0,
}
  claim @kept.point_count == @edges_from.size and is_playable(@edges_from)
  claim @kept.distances.size == @edges_from.sum(edges => edges.size)
  claim every group: Group { slack(@edges_from, group) == @kept.freedoms(group) }
  claim @kept.is_independent()

pub fn Game.new(point_count: Size) -> Game {
  claim result.kept.point_count == point_count and result.kept.distances.size == 0
  claim result.refused == 0

  edges_from = List.filled(point_count, List<Int>())
  prove every group: Group { slack(edges_from, group) == 2 * group.size(point_count) }

  Game { edges_from, kept: proof_only(Framework { point_count, distances: [] }) }
}

pub spec fn Game.offered(self) -> Int { @kept.distances.size + @refused }

// The freedoms that are left, including the three that carry everything along together.
pub fn Game.free_pebbles(self) -> Int {
  claim result == 2 * @kept.point_count - @kept.distances.size

  @edges_from.sum(edges => freedoms_of_a_point - edges.size)
}

// The ways that the points can still move relative to one another.
pub fn Game.motions(self) -> Int { @free_pebbles() - freedoms_of_a_body }

// Fixes the distance between two points. Returns false if the others had already fixed it.
pub fn Game.hold_apart(edit self, a: Size, b: Size) -> Bool {
  require a != b
  claim @kept.is_pair(a, b) and @kept.holds_apart(a, b) and @kept.extends(old @kept)
  claim result == not (old @kept).holds_apart(a, b)
  claim @kept == if result { (old @kept).with_distance(a, b) } else { old @kept }
  claim @refused == old @refused + Int(not result)

  if @gather(a, b) == freedoms_of_a_body {
    @refused += 1
    return false
  }

  spec before = @edges_from
  spec earlier = @kept
  prove every group: Group {
    if group.has(a) and group.has(b) { earlier.freedoms(group) >= 4 }
  } by {
    slack_of_two(before, group, a, b)
  }

  @edges_from[a].push(b)
  @kept = proof_only(@kept.with_distance(a, b))
  prove every group: Group { slack(@edges_from, group) == @kept.freedoms(group) } by {
    slack_after_change(before, @edges_from, group, a)
  }

  proof laman.adding_keeps_rigid(earlier, a, b)
  true
}

// Whether the distances so far already fix this one.
pub fn Game.is_held_apart(edit self, a: Size, b: Size) -> Bool {
  require a != b

  @gather(a, b) == freedoms_of_a_body
}

// Flags each point that can move while `a` and `b`, which have been held apart, stay still.
pub fn Game.moving_against(edit self, a: Size, b: Size) -> List<Bool> {
  require a != b
  claim @kept == old @kept and result.size == @kept.point_count
  claim @kept.is_largest_rigid(laman.unflagged(result), a, b)

  if @gather(a, b) != freedoms_of_a_body { panic("the two points aren't held apart") }
  is_moving = reaching_pebbles(@edges_from, a, b)
  proof trap_is_largest(@edges_from, @kept, is_moving, laman.unflagged(is_moving), a, b)
  is_moving
}

// Flags each point whose edges lead to a pebble that isn't on `a` or `b`.
fn reaching_pebbles(edges_from: [List<Int>], a: Size, b: Size) -> List<Bool> {
  proved require is_playable(edges_from)
  claim is_outside_traps(edges_from, result, a, b)
  claim is_spread(edges_from, result, [], a, b)

  edges_to = turned_around(edges_from)
  var is_flagged = List.filled(edges_from.size, false), waiting = List<Int>()
  for point, edges in edges_from {
    invariant every other, flag in is_flagged {
      flag == waiting.has(other)
        and flag == (other < point and other != a and other != b and edges_from[other].size < 2)
    }

    invariant every other in waiting { 0 <= other < edges_from.size }

    if point != a and point != b and edges.size < freedoms_of_a_point {
      is_flagged[point] = true
      waiting.push(point)
    }
  }

  while waiting.pop() is some(far) {
    invariant is_outside_traps(edges_from, is_flagged, a, b)
    invariant is_spread(edges_from, is_flagged, waiting, a, b)

    for at, near in edges_to[far] {
      invariant is_outside_traps(edges_from, is_flagged, a, b)
      invariant is_spread(edges_from, is_flagged, waiting + [far], a, b)
      invariant every earlier in 0..at { is_flagged[edges_to[far][earlier]] }

      if is_flagged[near] { continue }
      is_flagged[near] = true
      waiting.push(near)
    }
  }

  is_flagged
}

fn turned_around(edges_from: [List<Int>]) -> List<List<Int>> {
  proved require is_playable(edges_from)
  claim result.size == edges_from.size
  claim every far, edges in result {
    every near in edges { 0 <= near < edges_from.size and edges_from[near].has(far) }
  }

  claim every near, edges in edges_from {
    every far in edges { result[far].has(near) }
  }

  var edges_to = List.filled(edges_from.size, List<Int>())
  for near, edges in edges_from {
    for far in edges { edges_to[far].push(near) }
  }

  edges_to
}

fn Game.pebbles_on(self, point: Int) -> Int { freedoms_of_a_point - @edges_from[point].size }

// Brings as many pebbles as it can to two points, and returns how many they have: three or four.
fn Game.gather(edit self, a: Size, b: Size) -> Int {
  require a != b
  claim @kept == old @kept and @kept.is_pair(a, b)
  claim result == @pebbles_on(a) + @pebbles_on(b)
  claim result == 4 or (result == 3 and @kept.holds_apart(a, b))

  while @pebbles_on(a) + @pebbles_on(b) < 2 * freedoms_of_a_point {
    path = @path_from_pebble(a, b) else {
      prove every group: Group {
        if is_trapped(@edges_from, group, a, b) {
          @kept.is_rigid(group) and @pebbles_on(a) + @pebbles_on(b) == 3
        }
      } by {
        slack_of_trap(@edges_from, group, a, b)
        laman.two_points(group, @edges_from.size, a, b)
      }

      break
    }

    for step in 1..path.size { @reverse_edge(path[step], path[step - 1]) }
  }

  @pebbles_on(a) + @pebbles_on(b)
}

// A shortest path from some other point that has a pebble, back along the edges to `a` or `b`.
fn Game.path_from_pebble(self, a: Size, b: Size) -> List<Int>? {
  require a < @edges_from.size, b < @edges_from.size
  claim if result is none {
    any group: Group { is_trapped(@edges_from, group, a, b) }
  }

  var came_from = Map<Int, Int>(), queue: List<Int> = [a, b], done: Size = 0
  while done < queue.size {
    invariant done <= queue.size and is_searched(@edges_from, queue, done, a, b)
    invariant every seen, _ in came_from { queue.has(seen) }

    point = queue[done]
    for at, next in @edges_from[point] {
      invariant done < queue.size
        and queue[done] == point
        and is_searched(@edges_from, queue, done, a, b)
      invariant every earlier in 0..at { queue.has(@edges_from[point][earlier]) }

      if next == a or next == b or came_from.has(next) { continue }
      came_from[next] = point
      if @pebbles_on(next) > 0 { return path_back_from(next, came_from) }
      queue.push(next)
    }

    done += 1
  }

  prove is_trapped(@edges_from, Group { points: SpecSet.of(queue) }, a, b)
  none
}

fn path_back_from(end: Int, came_from: Map<Int, Int>) -> List<Int> {
  var path: List<Int> = [end]
  while came_from.get(path[path.size - 1]) is some(earlier) { path.push(earlier) }
  path
}

// The far end pays for the edge from now on, which frees a pebble at the near end.
fn Game.reverse_edge(edit self, near: Int, far: Int) {
  require @pebbles_on(far) > 0
  claim @kept == old @kept

  at = @edges_from[near].find(far) else panic("a path follows edges")
  spec before = @edges_from
  _ = @edges_from[near].swap_remove(at)
  spec midway = @edges_from
  @edges_from[far].push(near)
  prove every group: Group { slack(@edges_from, group) == slack(before, group) } by {
    slack_after_change(before, midway, group, near)
    slack_after_change(midway, @edges_from, group, far)
  }
}
