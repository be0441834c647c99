// Why no detour is better than the one that the search returns, and why there's none if it returns
// none. A stop follows any rival along the grid, and has to meet a waiting trail that's no dearer.
part of detour

spec fn Cost.score(self) -> Score { Score { length: @length, legs: @legs, highest: @highest } }

// The score after one more step, at this height. Like a cost, it counts what's still needed.
spec fn Score.after(self, stop: Stop, next: Stop, height: Int, grid: Grid) -> Score {
  if not grid.are_neighbors(stop, next) { return self }
  here = grid.point(stop)
  there = grid.point(next)
  Score {
    length: @length + distance(here, there) + distance(there, grid.end) - distance(here, grid.end),
    legs: @legs
      + Int(next.axis != stop.axis)
      + turns_left(there, next.axis, grid.end)
      - turns_left(here, stop.axis, grid.end),
    highest: max(@highest, height),
  }
}

spec fn can_step(stop: Stop, next: Stop, height: Int, grid: Grid, terrain: Terrain) -> Bool {
  grid.are_neighbors(stop, next)
    and height <= terrain.ceiling
    and terrain.clears(Move { from: grid.point(stop), to: grid.point(next) }, height)
}

spec fn is_settled(stop: Stop, score: Score, settled: SpecMap<Stop, Cost>) -> Bool {
  settled.get(stop) is some(cost) and cost.score().is_at_most(score)
}

spec fn is_awaited(stop: Stop, score: Score, waiting: [Trail]) -> Bool {
  any trail in waiting { trail.stop == stop and trail.cost.score().is_at_most(score) }
}

// Whether the search has a way to the stop that's no worse than this.
spec fn is_found(stop: Stop, score: Score, settled: SpecMap<Stop, Cost>, waiting: [Trail]) -> Bool {
  is_settled(stop, score, settled) or is_awaited(stop, score, waiting)
}

// Whether every step from a settled stop has been tried, and none of them is the move's end.
spec fn is_explored(
  grid: Grid,
  terrain: Terrain,
  settled: SpecMap<Stop, Cost>,
  waiting: [Trail],
) -> Bool {
  every stop, cost in settled {
    grid.has(stop) and grid.point(stop) != grid.end and every next: Stop {
      every height: Int {
        if can_step(stop, next, height, grid, terrain) {
          is_found(next, cost.score().after(stop, next, height, grid), settled, waiting)
        }
      }
    }
  }
}

spec fn has_one_within(waiting: [Trail], score: Score) -> Bool {
  any trail in waiting { trail.cost.score().is_at_most(score) }
}

// A rival has `leg` and then `rest` still to go. The stop is beside it, and was found for `score`.
proof fn a_rival_is_matched(
  grid: Grid,
  terrain: Terrain,
  reach: Reach,
  settled: SpecMap<Stop, Cost>,
  waiting: [Trail],
  stop: Stop,
  score: Score,
  leg: Move,
  rest: [Leg],
) {
  require grid.fits(terrain, reach),
    grid.has_crossing(grid.end),
    is_explored(grid, terrain, settled, waiting)
  require grid.is_beside(stop, leg.from), is_found(stop, score, settled, waiting)
  require runs_along(leg, stop.axis), reach.has(leg.from), reach.has(leg.to)
  require terrain.clears(leg, score.highest), score.highest <= terrain.ceiling
  require is_way_round(terrain, reach, Move { from: leg.to, to: grid.end }, rest)
  require every later in rest { later.height <= score.highest }
  decreases (rest.size, distance(leg.from, leg.to))
  claim has_one_within(waiting, Score {
    length: score.length
      - distance(grid.point(stop), grid.end)
      + distance(grid.point(stop), leg.from)
      + distance(leg.from, leg.to)
      + total_length(rest),
    legs: score.legs - turns_left(grid.point(stop), stop.axis, grid.end) + rest.size,
    highest: score.highest,
  })

  // What the score counts as still needed is no more than the rival takes.
  if not is_settled(stop, score, settled) {
    no_way_is_shorter(rest, Move { from: leg.to, to: grid.end })
    return
  }

  if not grid.is_beside(stop, leg.to) {
    a_stop_can_follow(grid, terrain, reach, stop, leg)
    (next, point) = grid.first_crossing(stop, leg)
    following_needs_no_more_height(
      grid,
      terrain,
      reach,
      stop,
      next,
      Move { ..leg, to: point },
      score.highest,
    )
    after = score.after(stop, next, score.highest, grid)
    a_rival_is_matched(
      grid,
      terrain,
      reach,
      settled,
      waiting,
      next,
      after,
      Move { ..leg, from: point },
      rest,
    )
    return
  }

  // The end is never settled, so the rival has further to go.
  a_stop_is_beside_only_its_own_crossing(grid, terrain, reach, stop, grid.end)
  following = rest[0].move
  if runs_along(following, stop.axis) {
    a_rival_is_matched(grid, terrain, reach, settled, waiting, stop, score, following, rest[1..])
    return
  }

  next = stop.turned()
  a_step_is_found(grid, terrain, settled, waiting, stop, next, score)
  after = score.after(stop, next, score.highest, grid)
  a_rival_is_matched(grid, terrain, reach, settled, waiting, next, after, following, rest[1..])
}

proof fn no_way_is_shorter(legs: [Leg], move: Move) {
  require joins_up(legs, move)
  claim distance(move.from, move.to) <= total_length(legs)

  if legs.first() is some(leg) {
    no_way_is_shorter(legs[1..], Move { ..move, from: leg.move.to })
  }
}

proof fn a_step_is_found(
  grid: Grid,
  terrain: Terrain,
  settled: SpecMap<Stop, Cost>,
  waiting: [Trail],
  stop: Stop,
  next: Stop,
  score: Score,
) {
  require is_explored(grid, terrain, settled, waiting), is_settled(stop, score, settled)
  require can_step(stop, next, score.highest, grid, terrain)
  claim is_found(next, score.after(stop, next, score.highest, grid), settled, waiting)
}

spec fn first_score(grid: Grid, stop: Stop, height: Int) -> Score {
  if not grid.has(stop) { return Score { length: 0, legs: 0, highest: 0 } }
  point = grid.point(stop)
  Score {
    length: distance(point, grid.end),
    legs: 1 + turns_left(point, stop.axis, grid.end),
    highest: height,
  }
}

spec fn has_started(
  grid: Grid,
  start: Stop,
  height: Int,
  settled: SpecMap<Stop, Cost>,
  waiting: [Trail],
) -> Bool {
  is_found(start, first_score(grid, start, height), settled, waiting)
    and is_found(start.turned(), first_score(grid, start.turned(), height), settled, waiting)
}

// So the cheapest waiting trail is no worse than any rival, and if none waits, there's no rival.
proof fn every_rival_is_matched(
  grid: Grid,
  terrain: Terrain,
  reach: Reach,
  move: Move,
  start: Stop,
  height: Int,
  settled: SpecMap<Stop, Cost>,
  waiting: [Trail],
  rival: [Leg],
) {
  require grid.fits(terrain, reach), grid.has_crossing(move.from), grid.has_crossing(move.to)
  require grid.has(start), grid.point(start) == move.from, grid.end == move.to, move.from != move.to
  require terrain.is_right_height(Move { ..move, to: move.from }, height)
  require has_started(grid, start, height, settled, waiting),
    is_explored(grid, terrain, settled, waiting)
  require is_way_round(terrain, reach, move, rival)
  claim has_one_within(waiting, score_of(rival))

  leg = rival[0].move
  stop = if runs_along(leg, start.axis) { start } else { start.turned() }
  score = first_score(grid, stop, highest_of(rival))
  a_rival_is_matched(grid, terrain, reach, settled, waiting, stop, score, leg, rival[1..])
}

spec fn Trail.adds_only_its_steps(
  self,
  before: [Trail],
  after: [Trail],
  grid: Grid,
  terrain: Terrain,
) -> Bool {
  (every trail in before { after.has(trail) })
    and every trail in after { before.has(trail) or @leads_to(trail, grid, terrain) }
}

// Whether the step from this trail to that stop is waiting, if it can be taken at all.
spec fn Trail.has_tried(self, next: Stop, waiting: [Trail], grid: Grid, terrain: Terrain) -> Bool {
  every height: Int {
    if can_step(@stop, next, height, grid, terrain) {
      is_awaited(next, @cost.score().after(@stop, next, height, grid), waiting)
    }
  }
}

spec fn Trail.leg_to(self, next: Stop, point: Point) -> Move {
  Move { from: if next.axis == @stop.axis { @leg.move.from } else { @leg.move.to }, to: point }
}

// A step is only refused if it would be refused by itself too, whatever leg it extends.
proof fn a_refused_step_is_impossible(
  trail: Trail,
  next: Stop,
  waiting: [Trail],
  grid: Grid,
  terrain: Terrain,
) {
  require trail.is_on(grid, terrain), grid.are_neighbors(trail.stop, next)
  require not terrain.clears(trail.leg_to(next, grid.point(next)), terrain.ceiling)
  claim trail.has_tried(next, waiting, grid, terrain)
}

proof fn a_step_is_tried(
  trail: Trail,
  next: Trail,
  before: [Trail],
  after: [Trail],
  grid: Grid,
  terrain: Terrain,
) {
  require trail.is_on(grid, terrain), trail.leads_to(next, grid, terrain)
  require after.has(next), every each in before { after.has(each) }
  claim trail.has_tried(next.stop, after, grid, terrain)
  claim every stop: Stop {
    if trail.has_tried(stop, before, grid, terrain) { trail.has_tried(stop, after, grid, terrain) }
  }
}

spec fn settles_in_order(settled: SpecMap<Stop, Cost>, waiting: [Trail]) -> Bool {
  every _, cost in settled {
    every trail in waiting { not trail.cost.is_below(cost) }
  }
}

// Whether the trail is the cheapest of those before, and `rest` is the others.
spec fn is_cheapest_of(trail: Trail, before: [Trail], rest: [Trail]) -> Bool {
  before.has(trail)
    and (every each in before {
      not each.cost.is_below(trail.cost) and (each == trail or rest.has(each))
    })
    and every each in rest { before.has(each) }
}

proof fn skipping_loses_nothing(
  trail: Trail,
  settled: SpecMap<Stop, Cost>,
  before: [Trail],
  rest: [Trail],
  grid: Grid,
  terrain: Terrain,
  start: Stop,
  height: Int,
) {
  require is_cheapest_of(trail, before, rest),
    settled.has(trail.stop),
    settles_in_order(settled, before)
  require has_started(grid, start, height, settled, before),
    is_explored(grid, terrain, settled, before)
  claim settles_in_order(settled, rest)
  claim has_started(grid, start, height, settled, rest), is_explored(grid, terrain, settled, rest)
}

proof fn settling_loses_nothing(
  trail: Trail,
  settled_before: SpecMap<Stop, Cost>,
  settled: SpecMap<Stop, Cost>,
  before: [Trail],
  rest: [Trail],
  after: [Trail],
  grid: Grid,
  terrain: Terrain,
  start: Stop,
  height: Int,
) {
  require is_cheapest_of(trail, before, rest), trail.adds_only_its_steps(rest, after, grid, terrain)
  require every stop: Stop {
    settled.has(stop) or trail.has_tried(stop, after, grid, terrain)
  }

  require grid.has(trail.stop),
    grid.point(trail.stop) != grid.end,
    not settled_before.has(trail.stop)
  require every stop: Stop {
    settled.get(stop) == if stop == trail.stop { trail.cost } else { settled_before.get(stop) }
  }

  require settles_in_order(settled_before, before)
  require has_started(grid, start, height, settled_before, before),
    is_explored(grid, terrain, settled_before, before)
  claim settles_in_order(settled, after)
  claim has_started(grid, start, height, settled, after), is_explored(grid, terrain, settled, after)

  prove every stop: Stop {
    every score: Score {
      if is_found(stop, score, settled_before, before) { is_found(stop, score, settled, after) }
    }
  }
}
