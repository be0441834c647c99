// Why each trail is a real way from the start, so that one that reaches the end is a detour, and
// why the search ends. That no other detour is better is proved in best.stet.
part of detour

// Whether the trail's current leg runs to its stop at the right height, and is counted in its cost.
spec fn Trail.is_on(self, course: Course) -> Bool {
  course.grid.has(@stop)
    and @leg.move.to == course.grid.point(@stop)
    and runs_along(@leg.move, @stop.axis)
    and course.terrain.is_right_height(@leg.move, @leg.height)
    and @leg.height <= @cost.highest
    and @cost.length
      == total_length(@finished.value)
        + distance(@leg.move.from, @leg.move.to)
        + course.distance_left(@leg.move.to)
    and @cost.legs >= @finished.value.size + 1 + course.turns_left(@leg.move.to, @stop.axis)
}

// Whether the stop behind the trail is settled. It can't double back then, so each step adds
// length.
spec fn Trail.came_from_settled(self, grid: Grid, settled: StopSet) -> Bool {
  every next: Stop {
    if grid.are_neighbors(@stop, next) and next.axis == @stop.axis and not settled.has(next) {
      is_between(@leg.move.to, Move { from: @leg.move.from, to: grid.point(next) })
    }
  }
}

// Whether the trail really leads from the start to its stop, for no more than its cost.
spec fn Trail.is_sound(self, course: Course) -> Bool {
  @is_on(course)
    and course.reach.has(@leg.move.from)
    and course.is_detour_to(@leg.move.from, @finished.value)
    and every leg in @finished.value { leg.height <= @cost.highest }
}

spec fn Course.is_detour_to(self, point: Point, legs: [Leg]) -> Bool {
  is_detour(@terrain, @reach, Move { ..@move, to: point }, legs)
}

// Whether `next` is this trail with one more step.
spec fn Trail.leads_to(self, next: Trail, course: Course) -> Bool {
  if not course.grid.are_neighbors(@stop, next.stop) { return false }
  is_turn = next.stop.axis != @stop.axis
  after = @cost.score().after(@stop, next.stop, next.leg.height, course)
  next.leg.move == @leg_to(next.stop, course.grid.point(next.stop))
    and next.is_on(course)
    and next.cost.length == after.length
    and @cost.legs <= next.cost.legs <= after.legs
    and next.cost.highest == after.highest
    and next.finished.value == if is_turn { @legs_so_far() } else { @finished.value }
}

spec fn Trail.leg_to(self, next: Stop, point: Point) -> Move {
  Move { from: if next.axis == @stop.axis { @leg.move.from } else { @leg.move.to }, to: point }
}

spec fn Trail.legs_so_far(self) -> [Leg] {
  if @leg.move.from == @leg.move.to { @finished.value } else { @finished.value + [@leg] }
}

proof fn legs_are_a_detour(trail: Trail, course: Course) {
  require trail.is_sound(course)

  spec legs = trail.legs_so_far()
  claim course.is_detour_to(trail.leg.move.to, legs)
  claim total_length(legs) <= trail.cost.length and legs.size <= trail.cost.legs
  claim every leg in legs { leg.height <= trail.cost.highest }
}

proof fn steps_are_sound(trail: Trail, course: Course, settled: StopSet) {
  require trail.is_sound(course), settled.has(trail.stop)
  claim every next: Trail {
    if trail.leads_to(next, course) {
      next.is_sound(course) and next.came_from_settled(course.grid, settled)
    }
  }
}

spec fn Search.stops_left(self) -> Int { @course.stop_count() - @costs.size() }

spec fn Course.stop_count(self) -> Int { 2 * @grid.xs.size * @grid.ys.size }

// The search ends because there are only so many stops to settle.
proof fn stops_are_few(course: Course, stops: [Stop]) {
  require every i, stop in stops {
    course.grid.has(stop) and every j in 0..i { stops[j] != stop }
  }

  claim stops.size <= course.stop_count()

  pigeonhole_in_range(stops, stop => number_of(stop, course.grid), 0, course.stop_count())
}

spec fn number_of(stop: Stop, grid: Grid) -> Int {
  match stop.axis {
    :x => 2 * (stop.along * grid.ys.size + stop.across)
    :y => 2 * (stop.across * grid.ys.size + stop.along) + 1
  }
}
