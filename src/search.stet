// Looks for the clearest picture of a branch: it unfolds the links, stands them on the ground, and
// then improves the picture by simulated annealing.
import math { tau }
import random { Rng }
import vectors { vec2 }
import ./branch { Branch, Picture, pedestal_height }
import ./geometry { Vec }

const unfolding_rounds = 30
const max_sweeps = 400
const max_starts = 16

// A large branch gets fewer starts and then fewer sweeps, so that it takes seconds and not hours.
const work_budget = 60_000_000

pub fn clearest_positions(branch: Branch, edit rng: Rng) -> List<Vec> {
  affordable = work_budget / branch.work_per_sweep()
  var pictures = List<Picture>()
  for _ in 0..(affordable / max_sweeps).clamp(1, max_starts) {
    var picture = Picture(branch, stood_up(branch, unfolded(branch, edit rng)))
    anneal(edit picture, branch, min(affordable, max_sweeps), edit rng)
    pictures.push(picture)
  }

  if pictures.size > 1 { pictures.sort_by(picture => total_cost(picture, branch)) }
  resting(pictures[0].positions, 0.0)
}

fn total_cost(picture: Picture, branch: Branch) -> F64 {
  List.filled_by(picture.positions.size, node => picture.cost_at(branch, node)).sum()
}

// Nudges each pair of nodes toward their distance along the links, by less in each round. This is
// Zheng, Pawar and Goodman's way of minimizing stress.
fn unfolded(branch: Branch, edit rng: Rng) -> List<Vec> {
  count = branch.reach.size
  var positions = List.filled_by(count, _ => vec2(rng.float(), rng.float()))
  var order = List.filled_by(count, node => node)
  for round in 0..unfolding_rounds {
    pull = fade(F64(count * count), 0.05, F64(round) / F64(unfolding_rounds))
    rng.shuffle(edit order)
    for at, a in order {
      for b in order[..at] {
        reach = branch.reach[a][b]
        gap = positions[b] - positions[a]
        nudge = (gap - gap.normalize_or_zero() * reach) * (min(pull / (reach * reach), 1.0) / 2.0)
        positions[a] += nudge
        positions[b] -= nudge
      }
    }
  }

  positions
}

// Turns the picture so that it's low, and its pedestals are short.
fn stood_up(branch: Branch, positions: [Vec]) -> List<Vec> {
  stances = List.filled_by(36, step => resting(positions, tau * F64(step) / 36.0))
  pedestals = branch.parts.filter(part => part.form is :ground)
  stances.min_by(
    stance => pedestals.sum(part => stance[part.nodes[0]].y) + 0.4 * geometry.bounds(stance).1.y
  ) else panic("there are 36 stances")
}

fn resting(positions: [Vec], angle: F64) -> List<Vec> {
  turned = positions.map(position => position.rotate(geometry.direction(angle)))
  (low, _) = geometry.bounds(turned)
  turned.map(position => position - low + vec2(0.0, pedestal_height))
}

fn anneal(edit picture: Picture, branch: Branch, sweeps: Int, edit rng: Rng) {
  for sweep in 0..sweeps {
    progress = F64(sweep + 1) / F64(sweeps)
    temperature = fade(1.0, 0.002, progress)
    for node in 0..picture.positions.size {
      // A long jump can take a node over a link that's in its way.
      stride = if rng.chance(0.15) { 1.0 } else { fade(0.3, 0.03, progress) }
      from = picture.positions[node]
      before = picture.cost_at(branch, node)
      picture.move(branch, node, from + vec2(rng.normal(), rng.normal()) * stride)
      gain = before - picture.cost_at(branch, node)
      if rng.float() >= (gain / temperature).exp() { picture.move(branch, node, from) }
    }
  }
}

// Goes from `first` to `last` by a constant ratio, as `progress` goes from 0 to 1.
fn fade(first: F64, last: F64, progress: F64) -> F64 { first * (last / first).pow(progress) }
