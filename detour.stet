// Finds the best detour, by Dijkstra's search of the grid.
import ./grid { Grid, Reach, Stop }
import ./sweep { Length, Move, Point }
import ./terrain { Terrain }

// A straight move, and the gantry's Z for the whole of it.
pub data Leg { move: Move, height: Length }

// Legs that each fit in 64 bits can add up to a length that doesn't.
type Cost { length: i128, legs: Int, highest: Length }

// A later step can make two costs tie, but never reverses their order. The search relies on that,
// and it would be false if `highest` were compared any sooner.
fn Cost.is_below(self, other: Cost) -> Bool {
  if @length != other.length { return @length < other.length }
  if @legs != other.legs { return @legs < other.legs }
  @highest < other.highest
}

// A way from the start to a stop: the legs up to its last corner, and the one that it's on.
type Trail { stop: Stop, cost: Cost, finished: Frozen<List<Leg>>, leg: Leg }

fn is_cheaper(a: Trail, b: Trail) -> Bool { a.cost.is_below(b.cost) }

// The current leg is left out until it has gone somewhere.
fn Trail.legs(self) -> List<Leg> {
  var legs = copy @finished.value
  if @leg.move.from != @leg.move.to { legs.push(@leg) }
  legs
}

// Goes on to a neighboring stop, unless the leg would then be refused.
fn Trail.step_to(self, stop: Stop, point: Point, terrain: Terrain) -> Trail? {
  here = @leg.move.to
  is_turn = stop.axis != @stop.axis
  move = Move { from: if is_turn { here } else { @leg.move.from }, to: point }
  height = try terrain.height_for(move)
  Trail {
    stop,
    cost: Cost {
      length: @cost.length + distance(here, point),
      legs: @cost.legs + Int(is_turn),
      highest: max(@cost.highest, height),
    },
    finished: if is_turn { Frozen.of(@legs()) } else { @finished },
    leg: Leg { move, height },
  }
}

pub fn distance(a: Point, b: Point) -> Int { (a.x - b.x).abs() + (a.y - b.y).abs() }

// Returns the shortest detour, with ties going to the fewest legs and then to the lowest, or none
// if there's no detour at all. Both ends of the move have to be in reach.
pub fn best_detour(terrain: Terrain, reach: Reach, move: Move) -> List<Leg>? {
  grid = Grid.new(terrain, reach, move)
  start = grid.stop_at(move.from)
  nowhere = Move { from: move.from, to: move.from }
  height = try terrain.height_for(nowhere)
  first = Trail {
    stop: start,
    cost: Cost { length: 0, legs: 1, highest: height },
    finished: Frozen.of([]),
    leg: Leg { move: nowhere, height },
  }

  // A stop is settled once the cheapest trail to it is known.
  var settled = Map<Stop, Cost>(), waiting = Heap<Trail>()
  waiting.push(Trail { ..first, stop: start.turned() }, is_cheaper)
  waiting.push(first, is_cheaper)
  while waiting.pop(is_cheaper) is some(trail) {
    if settled.has(trail.stop) { continue }
    if trail.leg.move.to == move.to { return trail.legs() }
    settled[trail.stop] = trail.cost
    for stop in grid.neighbors(trail.stop) {
      if settled.has(stop) { continue }
      if trail.step_to(stop, grid.point(stop), terrain) is some(next) {
        waiting.push(next, is_cheaper)
      }
    }
  }

  none
}
