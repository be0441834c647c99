// Why no detour is better than the one that the search returns, and why there's none if it returns
// none. A stop follows any rival along the grid, and has to meet a waiting trail that's no dearer.
part of detour

spec fn Cost.score(self) -> Score { Score { length: @length, legs: @legs, highest: @highest } }

// The score of setting out along this axis, at this height. Like a cost, it counts what's still
// needed.
spec fn first_score(axis: Axis, height: Int, course: Course) -> Score {
  Score {
    length: course.distance_left(course.move.from),
    legs: 1 + course.turns_left(course.move.from, axis),
    highest: height,
  }
}

// The score after one more step, at this height.
spec fn Score.after(self, stop: Stop, next: Stop, height: Int, course: Course) -> Score {
  require course.grid.are_neighbors(stop, next)

  here = course.grid.point(stop)
  there = course.grid.point(next)
  Score {
    length: @length
      + distance(here, there)
      + course.distance_left(there)
      - course.distance_left(here),
    legs: @legs
      + Int(next.axis != stop.axis)
      + course.turns_left(there, next.axis)
      - course.turns_left(here, stop.axis),
    highest: max(@highest, height),
  }
}

spec fn Course.can_step(self, stop: Stop, next: Stop, height: Int) -> Bool {
  @grid.are_neighbors(stop, next)
    and height <= @terrain.ceiling
    and @terrain.clears(Move { from: @grid.point(stop), to: @grid.point(next) }, height)
}

// What a search knows: the cost of each settled stop, and the trails that are waiting.
spec data Findings { costs: SpecMap<Stop, Cost>, waiting: [Trail] }

spec fn Search.findings(self) -> Findings { Findings { costs: @costs, waiting: @waiting.items() } }

// The search's invariant. Every step from the start or a settled stop has been tried, so any way to
// the end leaves the settled stops by a waiting trail.
spec fn Findings.miss_nothing(self, course: Course) -> Bool {
  @cover_the_start(course) and @cover_each_step(course) and @are_in_order()
}

// Whether the search has set out along both axes, if it can set out at all.
spec fn Findings.cover_the_start(self, course: Course) -> Bool {
  Course { terrain, start, .. } = course
  every height: Int {
    if height <= terrain.ceiling and terrain.clears(course.standing_at_start(), height) {
      @lead_to(start, first_score(start.axis, height, course))
        and @lead_to(start.turned(), first_score(start.turned().axis, height, course))
    }
  }
}

// Whether every step from a settled stop has been tried, and none of them is the move's end.
spec fn Findings.cover_each_step(self, course: Course) -> Bool {
  every stop, cost in @costs {
    course.grid.has(stop) and course.grid.point(stop) != course.move.to and every next: Stop {
      every height: Int {
        if course.can_step(stop, next, height) {
          @lead_to(next, cost.score().after(stop, next, height, course))
        }
      }
    }
  }
}

// Whether no waiting trail is cheaper than a settled stop, so that none has to be settled twice.
spec fn Findings.are_in_order(self) -> Bool {
  every _, cost in @costs {
    every trail in @waiting { not trail.cost.is_below(cost) }
  }
}

// Whether the search has a way to the stop that's no worse than this.
spec fn Findings.lead_to(self, stop: Stop, score: Score) -> Bool {
  is_settled(stop, score, @costs) or is_awaited(stop, score, @waiting)
}

spec fn is_settled(stop: Stop, score: Score, costs: SpecMap<Stop, Cost>) -> Bool {
  costs.get(stop) is some(cost) and cost.score().is_at_most(score)
}

spec fn is_awaited(stop: Stop, score: Score, waiting: [Trail]) -> Bool {
  any trail in waiting { trail.stop == stop and trail.cost.score().is_at_most(score) }
}

spec fn has_one_within(waiting: [Trail], score: Score) -> Bool {
  any trail in waiting { trail.cost.score().is_at_most(score) }
}

spec fn Course.has_rival(self, legs: [Leg]) -> Bool { is_way_round(@terrain, @reach, @move, legs) }

// A rival has `leg` and then `rest` still to go. The stop is beside it, and was found for `score`.
proof fn a_rival_is_matched(
  course: Course,
  findings: Findings,
  stop: Stop,
  score: Score,
  leg: Move,
  rest: [Leg],
) {
  require findings.cover_each_step(course)
  require course.grid.is_beside(stop, leg.from), findings.lead_to(stop, score)
  require runs_along(leg, stop.axis), course.reach.has(leg.from), course.reach.has(leg.to)
  require course.terrain.clears(leg, score.highest), score.highest <= course.terrain.ceiling
  require is_way_round(course.terrain, course.reach, Move { ..course.move, from: leg.to }, rest)
  require every later in rest { later.height <= score.highest }
  decreases (rest.size, distance(leg.from, leg.to))

  spec here = course.grid.point(stop)
  claim has_one_within(findings.waiting, Score {
    length: score.length
      - course.distance_left(here)
      + distance(here, leg.from)
      + distance(leg.from, leg.to)
      + total_length(rest),
    legs: score.legs - course.turns_left(here, stop.axis) + rest.size,
    highest: score.highest,
  })

  Course { terrain, reach, move, grid, .. } = course

  // What the score counts as still needed is no more than the rival takes.
  if not is_settled(stop, score, findings.costs) {
    no_way_is_shorter(rest, Move { ..move, from: leg.to })
    return
  }

  if not grid.is_beside(stop, leg.to) {
    a_stop_can_follow(grid, terrain, reach, stop, leg)
    (next, point) = grid.first_crossing(stop, leg)
    so_far = Move { ..leg, to: point }
    following_needs_no_more_height(grid, terrain, reach, stop, next, so_far, score.highest)
    after = score.after(stop, next, score.highest, course)
    a_rival_is_matched(course, findings, next, after, Move { ..leg, from: point }, rest)
    return
  }

  // The end is never settled, so the rival has further to go.
  a_stop_is_beside_only_its_own_crossing(grid, terrain, reach, stop, move.to)
  following = rest[0].move
  if runs_along(following, stop.axis) {
    a_rival_is_matched(course, findings, stop, score, following, rest[1..])
    return
  }

  next = stop.turned()
  a_step_is_found(course, findings, stop, next, score)
  after = score.after(stop, next, score.highest, course)
  a_rival_is_matched(course, findings, next, after, following, rest[1..])
}

proof fn no_way_is_shorter(legs: [Leg], move: Move) {
  require joins_up(legs, move)
  claim distance(move.from, move.to) <= total_length(legs)

  if legs.first() is some(leg) {
    no_way_is_shorter(legs[1..], Move { ..move, from: leg.move.to })
  }
}

proof fn a_step_is_found(course: Course, findings: Findings, stop: Stop, next: Stop, score: Score) {
  require findings.cover_each_step(course), is_settled(stop, score, findings.costs)
  require course.can_step(stop, next, score.highest)
  claim findings.lead_to(next, score.after(stop, next, score.highest, course))
}

// So the cheapest waiting trail is no worse than any rival, and if none waits, there's no rival.
proof fn every_rival_is_matched(course: Course, findings: Findings) {
  require findings.miss_nothing(course)
  claim every rival: List<Leg> {
    if course.has_rival(rival) { has_one_within(findings.waiting, score_of(rival)) }
  } by {
    leg = rival[0].move
    stop = if runs_along(leg, course.start.axis) { course.start } else { course.start.turned() }
    score = first_score(stop.axis, highest_of(rival), course)
    a_rival_is_matched(course, findings, stop, score, leg, rival[1..])
  }
}

spec fn Trail.adds_only_its_steps(self, before: [Trail], after: [Trail], course: Course) -> Bool {
  (every trail in before { after.has(trail) })
    and every trail in after { before.has(trail) or @leads_to(trail, course) }
}

// Whether the step from this trail to that stop is waiting, if it can be taken at all.
spec fn Trail.has_tried(self, next: Stop, waiting: [Trail], course: Course) -> Bool {
  every height: Int {
    if course.can_step(@stop, next, height) {
      is_awaited(next, @cost.score().after(@stop, next, height, course), waiting)
    }
  }
}

// A step is only refused if it would be refused by itself too, whatever leg it extends.
proof fn a_refused_step_is_impossible(trail: Trail, next: Stop, waiting: [Trail], course: Course) {
  require trail.is_on(course), course.grid.are_neighbors(trail.stop, next)
  require not course.terrain.clears(
    trail.leg_to(next, course.grid.point(next)),
    course.terrain.ceiling,
  )
  claim trail.has_tried(next, waiting, course)
}

proof fn a_step_is_tried(
  trail: Trail,
  next: Trail,
  before: [Trail],
  after: [Trail],
  course: Course,
) {
  require trail.is_on(course), trail.leads_to(next, course)
  require after.has(next), every each in before { after.has(each) }
  claim trail.has_tried(next.stop, after, course)
  claim every stop: Stop {
    if trail.has_tried(stop, before, course) { trail.has_tried(stop, after, course) }
  }
}

// Whether this trail is the next to settle, and has been taken out of those that were waiting.
spec fn Search.has_taken(self, trail: Trail) -> Bool {
  trail.is_sound(@course)
    and trail.came_from_settled(@course.grid, @settled)
    and @findings().lack_only(trail, @course)
}

// Whether the trail is the cheapest to any stop that isn't settled, and nothing else is missing.
spec fn Findings.lack_only(self, trail: Trail, course: Course) -> Bool {
  not @costs.has(trail.stop)
    and (every other in @waiting { not other.cost.is_below(trail.cost) })
    and @with_trail(trail).miss_nothing(course)
}

spec fn Findings.with_trail(self, trail: Trail) -> Findings {
  Findings { ..self, waiting: @waiting + [trail] }
}

// Whether the trail is the cheapest of those before, and `rest` is the others.
spec fn is_cheapest_of(trail: Trail, before: [Trail], rest: [Trail]) -> Bool {
  before.has(trail)
    and (every each in before {
      not each.cost.is_below(trail.cost) and (each == trail or rest.has(each))
    })
    and every each in rest { before.has(each) }
}

// A trail to a settled stop can be dropped, since that stop was reached for no more.
proof fn taking_loses_nothing(course: Course, before: Findings, trail: Trail, after: Findings) {
  require before.miss_nothing(course)
  require is_cheapest_of(trail, before.waiting, after.waiting), identical(after.costs, before.costs)
  claim if after.costs.has(trail.stop) {
    after.miss_nothing(course)
  } else {
    after.lack_only(trail, course)
  }
}

proof fn settling_loses_nothing(course: Course, before: Findings, trail: Trail, after: Findings) {
  require before.lack_only(trail, course)
  require course.grid.has(trail.stop), course.grid.point(trail.stop) != course.move.to
  require identical(after.costs, before.costs.with_entry(trail.stop, trail.cost))
  require trail.adds_only_its_steps(before.waiting, after.waiting, course)
  require every stop: Stop {
    after.costs.has(stop) or trail.has_tried(stop, after.waiting, course)
  }

  claim after.miss_nothing(course)

  prove every stop: Stop {
    every score: Score {
      if before.with_trail(trail).lead_to(stop, score) { after.lead_to(stop, score) }
    }
  }
}
