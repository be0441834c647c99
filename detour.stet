// Finds the best detour, by an A* search of the grid.
part proofs/best, proofs/trails

import ./grid {
  Axis, Grid, Reach, Stop, a_stop_can_follow, a_stop_is_beside_only_its_own_crossing, distance,
  following_needs_no_more_height, is_between, runs_along,
}
import ./stop_set { StopSet }
import ./sweep { Length, Move, Point }
import ./terrain { Terrain, is_along_an_axis }

// A straight move, and the gantry's Z for the whole of it.
pub data Leg { move: Move, height: Length }

// Returns the shortest detour, with ties going to the fewest legs and then to the lowest, or none
// if there's no detour at all.
pub fn best_detour(take terrain: Terrain, reach: Reach, move: Move) -> List<Leg>? {
  proved require reach.has(move.from), reach.has(move.to), move.from != move.to
  claim if result is some(legs) { is_detour(terrain, reach, move, legs) }
  claim every rival: List<Leg> {
    if is_way_round(terrain, reach, move, rival) {
      result is some(legs) and score_of(legs).is_at_most(score_of(rival))
    }
  }

  var search = Search.new(Course.new(terrain, reach, move))
  loop {
    invariant search.findings().miss_nothing(search.course)
    decreases search.stops_left()

    trail = try search.take_next()
    if trail.leg.move.to == move.to {
      proof legs_are_a_detour(trail, search.course)
      return trail.legs()
    }

    search.settle(trail)
  }
}

// A search in progress. A stop is settled once the cheapest trail to it is known, and the trails
// that go one step further are then waiting. Only the proof needs the settled stops' costs.
type Search {
  course: Course,
  waiting: Heap<Trail>,
  settled: StopSet,
  costs: ProofOnly<SpecMap<Stop, Cost>>,
}
  claim is_heap(@waiting.items(), is_cheaper)
  claim every stop: Stop { @settled.has(stop) == @costs.has(stop) }
  claim every trail in @waiting.items() {
    trail.is_sound(@course) and trail.came_from_settled(@course.grid, @settled)
  }

// Sets out along both axes, unless the gantry can't even stand at the start.
fn Search.new(take course: Course) -> Search {
  claim result.findings().miss_nothing(result.course)

  var waiting = Heap<Trail>()
  if course.terrain.height_for(course.standing_at_start()) is some(height) {
    waiting.push(Trail.new(course.start.turned(), height, course), is_cheaper)
    waiting.push(Trail.new(course.start, height, course), is_cheaper)
  }

  Search { course, waiting, settled: StopSet.new(), costs: proof_only(SpecMap<Stop, Cost>()) }
}

// Takes out the cheapest trail to a stop that isn't settled, or returns none if there's none left.
// It's inline because it runs once for every stop that's settled.
inline fn Search.take_next(edit self) -> Trail? {
  proved require @findings().miss_nothing(@course)
  claim if result is some(trail) { @has_taken(trail) }
  claim every rival: List<Leg> {
    if @course.has_rival(rival) {
      result is some(trail) and trail.cost.score().is_at_most(score_of(rival))
    }
  }

  loop {
    invariant @findings().miss_nothing(@course)
    decreases @waiting.size

    spec before = @findings()
    proof every_rival_is_matched(@course, before)
    trail = try @waiting.pop(is_cheaper)
    proof taking_loses_nothing(@course, before, trail, @findings())
    if not @settled.has(trail.stop) { return trail }
  }
}

// Settles the trail's stop, and goes one step further from there in each direction.
fn Search.settle(edit self, take trail: Trail) {
  proved require @has_taken(trail), trail.leg.move.to != @course.move.to
  claim @findings().miss_nothing(@course)
  claim 0 <= @stops_left() < (old self).stops_left()

  spec before = @findings()
  @settled.add(trail.stop)
  @costs = proof_only(@costs.with_entry(trail.stop, trail.cost))
  trail.branch(@course, @settled, edit @waiting)
  proof steps_are_sound(trail, @course, @settled)
  proof settling_loses_nothing(@course, before, trail, @findings())
  proof stops_are_few(@course, @costs.keys())
}

// What stays the same throughout one search. `start` is the stop at the move's start.
type Course { terrain: Terrain, reach: Reach, move: Move, grid: Grid, start: Stop }
  claim @grid.fits(@terrain, @reach) and @move.from != @move.to
  claim @grid.has_crossing(@move.from) and @grid.has_crossing(@move.to)
  claim @grid.has(@start) and @grid.point(@start) == @move.from

fn Course.new(take terrain: Terrain, reach: Reach, move: Move) -> Course {
  proved require reach.has(move.from), reach.has(move.to), move.from != move.to

  grid = Grid.new(terrain, reach, move)
  start = grid.stop_at(move.from)
  Course { terrain, reach, move, grid, start }
}

fn Course.standing_at_start(self) -> Move { Move { from: @move.from, to: @move.from } }

// The gantry has to turn at least once more, unless it's already running on the end's own line.
fn Course.turns_left(self, point: Point, axis: Axis) -> Int {
  Int(if axis == :x { point.y != @move.to.y } else { point.x != @move.to.x })
}

fn Course.distance_left(self, point: Point) -> Int { distance(point, @move.to) }

// The least that a detour could cost if it began with some trail. It counts the length and the turn
// that are still needed, so the search heads for the end, and seldom visits most of the grid.
//
// Legs that each fit in 64 bits can add up to a length that doesn't.
type Cost { length: i128, legs: Int, highest: Length }

// A later step can make two costs tie, but never reverses their order. The search relies on that,
// and it would be false if `highest` were compared any sooner.
fn Cost.is_below(self, other: Cost) -> Bool {
  if @length != other.length { return @length < other.length }
  if @legs != other.legs { return @legs < other.legs }
  @highest < other.highest
}

// A way from the start to a stop: the legs up to its last corner, and the one that it's on.
type Trail { stop: Stop, cost: Cost, finished: Frozen<List<Leg>>, leg: Leg }

fn is_cheaper(a: Trail, b: Trail) -> Bool { a.cost.is_below(b.cost) }

// A trail that hasn't left the move's start.
fn Trail.new(stop: Stop, height: Length, course: Course) -> Trail {
  here = course.move.from
  Trail {
    stop,
    cost: Cost {
      length: course.distance_left(here),
      legs: 1 + course.turns_left(here, stop.axis),
      highest: height,
    },
    finished: Frozen.of([]),
    leg: Leg { move: course.standing_at_start(), height },
  }
}

// The current leg is left out until it has gone somewhere.
fn Trail.legs(self) -> List<Leg> {
  claim result == @legs_so_far()

  var legs = copy @finished.value
  if @leg.move.from != @leg.move.to { legs.push(@leg) }
  legs
}

// Goes on to a neighboring stop, unless the leg would then be refused.
//
// The cost is counted afresh, so that the compiler sees that it fits without any claim. If a guard
// needs one, `stet add` rejects each package that uses this one (test/ban_same_scope.sh).
fn Trail.step_to(self, stop: Stop, point: Point, course: Course) -> Trail? {
  here = @leg.move.to
  is_turn = stop.axis != @stop.axis
  move = Move { from: if is_turn { here } else { @leg.move.from }, to: point }
  height = try course.terrain.height_for(move)
  finished = if is_turn { Frozen.of(@legs()) } else { @finished }
  finished_length = finished.value.sum(leg => i128(distance(leg.move.from, leg.move.to)))
  Trail {
    stop,
    cost: Cost {
      length: finished_length + distance(move.from, point) + course.distance_left(point),

      // A turn adds no leg if the last went nowhere, but it mustn't make a trail cheaper.
      legs: max(@cost.legs, finished.value.size + 1 + course.turns_left(point, stop.axis)),
      highest: max(@cost.highest, height),
    },
    finished,
    leg: Leg { move, height },
  }
}

// Adds the trails that go one step further than this one, to stops that aren't settled.
fn Trail.branch(self, course: Course, settled: StopSet, edit waiting: Heap<Trail>) {
  proved require @is_on(course), @came_from_settled(course.grid, settled)
  proved require is_heap(waiting.items(), is_cheaper)
  claim is_heap(waiting.items(), is_cheaper)
  claim @adds_only_its_steps((old waiting).items(), waiting.items(), course)
  claim every stop: Stop {
    settled.has(stop) or @has_tried(stop, waiting.items(), course)
  }

  stops = course.grid.neighbors(@stop)
  for at, stop in stops {
    invariant is_heap(waiting.items(), is_cheaper)
    invariant every done in stops[..at] {
      settled.has(done) or @has_tried(done, waiting.items(), course)
    }

    if settled.has(stop) { continue }
    spec before = waiting.items()
    next = @step_to(stop, course.grid.point(stop), course) else {
      proof a_refused_step_is_impossible(self, stop, before, course)
      continue
    }

    spec added = next
    waiting.push(next, is_cheaper)
    proof a_step_is_tried(self, added, before, waiting.items(), course)
  }
}

// The rule for a detour, with each leg at the height that the terrain gives it.
pub spec fn is_detour(terrain: Terrain, reach: Reach, move: Move, legs: [Leg]) -> Bool {
  joins_up(legs, move) and every leg in legs {
    is_fit_for_a_detour(leg.move, reach) and terrain.is_right_height(leg.move, leg.height)
  }
}

// Whether the legs lead from the move's start to its end, each beginning where the last finished.
pub spec fn joins_up(legs: [Leg], move: Move) -> Bool {
  if legs.is_empty() { return move.from == move.to }
  legs[0].move.from == move.from
    and legs[legs.size - 1].move.to == move.to
    and every i in 1..legs.size { legs[i].move.from == legs[i - 1].move.to }
}

pub spec fn is_fit_for_a_detour(move: Move, reach: Reach) -> Bool {
  is_along_an_axis(move) and move.from != move.to and reach.has(move.from) and reach.has(move.to)
}

pub spec fn total_length(legs: [Leg]) -> Int {
  legs.sum(leg => distance(leg.move.from, leg.move.to))
}

// A rival to the best detour. Its legs may go nowhere, or be higher than they need to be.
pub spec fn is_way_round(terrain: Terrain, reach: Reach, move: Move, legs: [Leg]) -> Bool {
  joins_up(legs, move) and every leg in legs {
    is_along_an_axis(leg.move)
      and reach.has(leg.move.from)
      and reach.has(leg.move.to)
      and terrain.clears(leg.move, leg.height)
      and leg.height <= terrain.ceiling
  }
}

// What detours are compared by, in this order.
pub spec data Score { length: Int, legs: Int, highest: Int }

pub spec fn Score.is_at_most(self, other: Score) -> Bool {
  @length < other.length
    or (@length == other.length
      and (@legs < other.legs or (@legs == other.legs and @highest <= other.highest)))
}

pub spec fn score_of(legs: [Leg]) -> Score {
  Score { length: total_length(legs), legs: legs.size, highest: highest_of(legs) }
}

pub spec fn highest_of(legs: [Leg]) -> Int {
  claim every leg in legs { leg.height <= result }
  claim result == 0 or any leg in legs { leg.height == result }

  last = legs.last() else return 0
  max(highest_of(legs[..legs.size - 1]), last.height)
}
