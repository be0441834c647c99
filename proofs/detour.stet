// Why the search finds a detour, and the best one.
part of detour

// Whether the trail's current leg runs to its stop at the right height, and is counted in its cost.
spec fn Trail.is_on(self, grid: Grid, terrain: Terrain) -> Bool {
  grid.has(@stop)
    and @leg.move.to == grid.point(@stop)
    and runs_along(@leg.move, @stop.axis)
    and terrain.is_right_height(@leg.move, @leg.height)
    and @leg.height <= @cost.highest
    and @cost.length
      == total_length(@finished.value)
        + distance(@leg.move.from, @leg.move.to)
        + distance(@leg.move.to, grid.end)
    and @cost.legs >= @finished.value.size + 1 + turns_left(@leg.move.to, @stop.axis, grid.end)
}

// Whether the stop behind the trail is settled. It can't double back then, so each step adds
// length.
spec fn Trail.came_from_settled(self, grid: Grid, settled: StopSet) -> Bool {
  every next: Stop {
    if grid.are_neighbors(@stop, next) and next.axis == @stop.axis and not settled.has(next) {
      is_between(@leg.move.to, Move { from: @leg.move.from, to: grid.point(next) })
    }
  }
}

// Whether the trail really leads from the start to its stop, for no more than its cost.
spec fn Trail.is_sound(self, grid: Grid, terrain: Terrain, reach: Reach, start: Point) -> Bool {
  @is_on(grid, terrain)
    and reach.has(@leg.move.from)
    and is_detour(terrain, reach, Move { from: start, to: @leg.move.from }, @finished.value)
    and every leg in @finished.value { leg.height <= @cost.highest }
}

// Whether `next` is this trail with one more step.
spec fn Trail.leads_to(self, next: Trail, grid: Grid, terrain: Terrain) -> Bool {
  if not grid.are_neighbors(@stop, next.stop) { return false }
  here = @leg.move.to
  point = grid.point(next.stop)
  is_turn = next.stop.axis != @stop.axis
  after = @cost.score().after(@stop, next.stop, next.leg.height, grid)
  next.leg.move == Move { from: if is_turn { here } else { @leg.move.from }, to: point }
    and next.is_on(grid, terrain)
    and next.cost.length == after.length
    and @cost.legs <= next.cost.legs <= after.legs
    and next.cost.highest == after.highest
    and next.finished.value == if is_turn { @legs_so_far() } else { @finished.value }
}

spec fn Trail.legs_so_far(self) -> [Leg] {
  if @leg.move.from == @leg.move.to { @finished.value } else { @finished.value + [@leg] }
}

proof fn legs_are_a_detour(trail: Trail, grid: Grid, terrain: Terrain, reach: Reach, start: Point) {
  require grid.fits(terrain, reach), trail.is_sound(grid, terrain, reach, start)

  spec legs = trail.legs_so_far()
  claim is_detour(terrain, reach, Move { from: start, to: trail.leg.move.to }, legs)
  claim total_length(legs) <= trail.cost.length and legs.size <= trail.cost.legs
  claim every leg in legs { leg.height <= trail.cost.highest }
}

proof fn a_step_is_sound(
  trail: Trail,
  next: Trail,
  grid: Grid,
  terrain: Terrain,
  reach: Reach,
  start: Point,
  settled: StopSet,
) {
  require grid.fits(terrain, reach), trail.is_sound(grid, terrain, reach, start)
  require trail.leads_to(next, grid, terrain), settled.has(trail.stop)
  claim next.is_sound(grid, terrain, reach, start)
  claim next.came_from_settled(grid, settled)
}

// The search ends because there are only so many stops to settle.
proof fn stops_are_few(grid: Grid, stops: [Stop]) {
  require every i, stop in stops {
    grid.has(stop) and every j in 0..i { stops[j] != stop }
  }

  claim stops.size <= 2 * grid.xs.size * grid.ys.size

  pigeonhole_in_range(stops, stop => number_of(stop, grid), 0, 2 * grid.xs.size * grid.ys.size)
}

spec fn number_of(stop: Stop, grid: Grid) -> Int {
  match stop.axis {
    :x => 2 * (stop.along * grid.ys.size + stop.across)
    :y => 2 * (stop.across * grid.ys.size + stop.along) + 1
  }
}
