// The pebble game of Jacobs and Hendrickson, for points in a plane that are held apart by
// distances.
//
// Each point starts with two pebbles, for its two freedoms. A distance is an edge, which points
// away from the end that paid a pebble for it. By Laman's theorem, a new distance is independent of
// the others just when four pebbles can be gathered on its two ends.
import graph

pub const freedoms_of_a_point = 2
pub const freedoms_of_a_body = 3

pub type Game { edges_from: List<List<Int>> }

pub fn Game.new(point_count: Size) -> Game {
  Game { edges_from: List.filled(point_count, List<Int>()) }
}

// The freedoms that are left, including the three that carry everything along together.
pub fn Game.free_pebbles(self) -> Int { @edges_from.sum(edges => freedoms_of_a_point - edges.size) }

// Fixes the distance between two points. Returns false if the others had already fixed it.
pub fn Game.hold_apart(edit self, a: Size, b: Size) -> Bool {
  require a != b

  if @gather(a, b) == freedoms_of_a_body { return false }
  @edges_from[a].push(b)
  true
}

// Flags each point that can move while `a` and `b`, which have been held apart, stay still.
pub fn Game.moving_against(edit self, a: Size, b: Size) -> List<Bool> {
  if @gather(a, b) != freedoms_of_a_body { panic("the two points aren't held apart") }

  var holders = List<Int>()
  for point in 0..@edges_from.size {
    if point != a and point != b and @pebbles_on(point) > 0 { holders.push(point) }
  }

  graph.Graph.of_lists(@edges_from).reversed().reached(holders)
}

fn Game.pebbles_on(self, point: Int) -> Int { freedoms_of_a_point - @edges_from[point].size }

// Brings as many pebbles as it can to two points, and returns how many they have: three or four.
fn Game.gather(edit self, a: Size, b: Size) -> Int {
  for (point, other) in [(a, b), (b, a)] {
    while @pebbles_on(point) < freedoms_of_a_point {
      path = @path_to_pebble(point, other) else break
      for step in 1..path.size { @reverse_edge(path[step - 1], path[step]) }
    }
  }

  @pebbles_on(a) + @pebbles_on(b)
}

// A shortest path from `start` to another point that has a pebble, avoiding `spared`.
fn Game.path_to_pebble(self, start: Size, spared: Size) -> List<Int>? {
  var came_from = Map<Int, Int>(), waiting = Deque<Int>()
  waiting.push_back(start)
  while waiting.pop_front() is some(point) {
    for next in @edges_from[point] {
      if next == start or next == spared or came_from.has(next) { continue }
      came_from[next] = point
      if @pebbles_on(next) > 0 { return path_ending_at(next, came_from) }
      waiting.push_back(next)
    }
  }

  none
}

fn path_ending_at(end: Int, came_from: Map<Int, Int>) -> List<Int> {
  var path: List<Int> = [end]
  while came_from.get(path[path.size - 1]) is some(earlier) { path.push(earlier) }
  path.reversed()
}

// The far end pays for the edge from now on, which frees a pebble at the near end.
fn Game.reverse_edge(edit self, near: Int, far: Int) {
  at = @edges_from[near].find(far) else panic("a path follows edges")
  _ = @edges_from[near].swap_remove(at)
  @edges_from[far].push(near)
}
