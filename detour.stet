// Finds the best detour, by Dijkstra's search of the grid.
part proofs/detour

import ./grid { Grid, Reach, Stop, distance, runs_along }
import ./sweep { Length, Move, Point, max_length }
import ./terrain { Terrain, is_along_an_axis }

// A straight move, and the gantry's Z for the whole of it.
pub data Leg { move: Move, height: Length }

// Legs that each fit in 64 bits can add up to a length that doesn't.
type Cost { length: i128, legs: Int, highest: Length }

// A later step can make two costs tie, but never reverses their order. The search relies on that,
// and it would be false if `highest` were compared any sooner.
fn Cost.is_below(self, other: Cost) -> Bool {
  if @length != other.length { return @length < other.length }
  if @legs != other.legs { return @legs < other.legs }
  @highest < other.highest
}

// A way from the start to a stop: the legs up to its last corner, and the one that it's on.
type Trail { stop: Stop, cost: Cost, finished: Frozen<List<Leg>>, leg: Leg }

fn is_cheaper(a: Trail, b: Trail) -> Bool { a.cost.is_below(b.cost) }

// The current leg is left out until it has gone somewhere.
fn Trail.legs(self) -> List<Leg> {
  claim result == @legs_so_far()

  var legs = copy @finished.value
  if @leg.move.from != @leg.move.to { legs.push(@leg) }
  legs
}

// Goes on to a neighboring stop, unless the leg would then be refused.
fn Trail.step_to(self, stop: Stop, point: Point, terrain: Terrain) -> Trail? {
  proved require @cost.is_within_steps(1 << 56)

  here = @leg.move.to
  is_turn = stop.axis != @stop.axis
  move = Move { from: if is_turn { here } else { @leg.move.from }, to: point }
  height = try terrain.height_for(move)
  Trail {
    stop,
    cost: Cost {
      length: @cost.length + distance(here, point),
      legs: @cost.legs + Int(is_turn),
      highest: max(@cost.highest, height),
    },
    finished: if is_turn { Frozen.of(@legs()) } else { @finished },
    leg: Leg { move, height },
  }
}

// Adds the trails that go one step further than this one, to stops that aren't settled.
fn Trail.branch(
  self,
  grid: Grid,
  terrain: Terrain,
  settled: Map<Stop, Cost>,
  edit waiting: Heap<Trail>,
) {
  proved require grid.has(@stop), @cost.is_within_steps(settled.size - 1)
  claim every trail in waiting.items() {
    (old waiting).items().has(trail) or @leads_to(trail, grid, terrain)
  }

  for stop in grid.neighbors(@stop) {
    invariant every trail in waiting.items() {
      (old waiting).items().has(trail) or @leads_to(trail, grid, terrain)
    }

    if settled.has(stop) { continue }
    if @step_to(stop, grid.point(stop), terrain) is some(next) { waiting.push(next, is_cheaper) }
  }
}

// Returns the shortest detour, with ties going to the fewest legs and then to the lowest, or none
// if there's no detour at all.
pub fn best_detour(terrain: Terrain, reach: Reach, move: Move) -> List<Leg>? {
  proved require reach.has(move.from), reach.has(move.to)
  claim if result is some(legs) { is_detour(terrain, reach, move, legs) }

  grid = Grid.new(terrain, reach, move)
  start = grid.stop_at(move.from)
  nowhere = Move { from: move.from, to: move.from }
  height = try terrain.height_for(nowhere)
  first = Trail {
    stop: start,
    cost: Cost { length: 0, legs: 1, highest: height },
    finished: Frozen.of([]),
    leg: Leg { move: nowhere, height },
  }

  // A stop is settled once the cheapest trail to it is known.
  var settled = Map<Stop, Cost>(), waiting = Heap<Trail>()
  waiting.push(Trail { ..first, stop: start.turned() }, is_cheaper)
  waiting.push(first, is_cheaper)
  while waiting.pop(is_cheaper) is some(trail) {
    invariant every each in waiting.items() {
      each.is_sound(grid, terrain, reach, move.from) and each.cost.is_within_steps(settled.size)
    }

    invariant every stop, _ in settled { grid.has(stop) }
    invariant settled.size <= 2 * grid.xs.size * grid.ys.size
    decreases (2 * grid.xs.size * grid.ys.size - settled.size, waiting.size)

    proof legs_are_a_detour(trail, grid, terrain, reach, move.from)
    if settled.has(trail.stop) { continue }
    if trail.leg.move.to == move.to { return trail.legs() }
    settled[trail.stop] = trail.cost
    proof stops_are_few(grid, settled.keys())
    trail.branch(grid, terrain, settled, edit waiting)
    prove every next in waiting.items() {
      if trail.leads_to(next, grid, terrain) {
        next.is_sound(grid, terrain, reach, move.from) and next.cost.is_within_steps(settled.size)
      }
    } by {
      a_step_is_sound(trail, next, grid, terrain, reach, move.from)
    }
  }

  none
}

// The rule for a detour, with each leg at the height that the terrain gives it.
pub spec fn is_detour(terrain: Terrain, reach: Reach, move: Move, legs: [Leg]) -> Bool {
  joins_up(legs, move) and every leg in legs {
    is_fit_for_a_detour(leg.move, reach) and terrain.is_right_height(leg.move, leg.height)
  }
}

// Whether the legs lead from the move's start to its end, each beginning where the last finished.
pub spec fn joins_up(legs: [Leg], move: Move) -> Bool {
  if legs.is_empty() { return move.from == move.to }
  legs[0].move.from == move.from
    and legs[legs.size - 1].move.to == move.to
    and every i in 1..legs.size { legs[i].move.from == legs[i - 1].move.to }
}

pub spec fn is_fit_for_a_detour(move: Move, reach: Reach) -> Bool {
  is_along_an_axis(move) and move.from != move.to and reach.has(move.from) and reach.has(move.to)
}

pub spec fn total_length(legs: [Leg]) -> Int {
  legs.sum(leg => distance(leg.move.from, leg.move.to))
}
