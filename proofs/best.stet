// Why no detour is better than the one that the search returns, and why there's none if it returns
// none. A stop follows any rival along the grid, and has to meet a waiting trail that's no dearer.
part of detour

spec fn Cost.score(self) -> Score { Score { length: @length, legs: @legs, highest: @highest } }

// The score of setting out along this axis, at this height. Like a cost, it counts what's still
// needed.
spec fn first_score(axis: Axis, height: Int, course: Course) -> Score {
  Score {
    length: course.distance_left(course.move.from),
    legs: 1 + course.turns_left(course.move.from, axis),
    highest: height,
  }
}

// The score after one more step, at this height.
spec fn Score.after(self, stop: Stop, next: Stop, height: Int, course: Course) -> Score {
  require course.grid.are_neighbors(stop, next)

  here = course.grid.point(stop)
  there = course.grid.point(next)
  Score {
    length: @length
      + distance(here, there)
      + course.distance_left(there)
      - course.distance_left(here),
    legs: @legs
      + Int(next.axis != stop.axis)
      + course.turns_left(there, next.axis)
      - course.turns_left(here, stop.axis),
    highest: max(@highest, height),
  }
}

spec fn Course.can_step(self, stop: Stop, next: Stop, height: Int) -> Bool {
  @grid.are_neighbors(stop, next)
    and height <= @terrain.ceiling
    and @terrain.clears(Move { from: @grid.point(stop), to: @grid.point(next) }, height)
}

spec fn is_settled(stop: Stop, score: Score, costs: SpecMap<Stop, Cost>) -> Bool {
  costs.get(stop) is some(cost) and cost.score().is_at_most(score)
}

spec fn is_awaited(stop: Stop, score: Score, waiting: [Trail]) -> Bool {
  any trail in waiting { trail.stop == stop and trail.cost.score().is_at_most(score) }
}

// Whether the search has a way to the stop that's no worse than this.
spec fn is_found(stop: Stop, score: Score, costs: SpecMap<Stop, Cost>, waiting: [Trail]) -> Bool {
  is_settled(stop, score, costs) or is_awaited(stop, score, waiting)
}

// Whether the search has set out along both axes, if it can set out at all.
spec fn has_started(course: Course, costs: SpecMap<Stop, Cost>, waiting: [Trail]) -> Bool {
  start = course.start
  turned = start.turned()
  every height: Int {
    if height <= course.terrain.ceiling
        and course.terrain.clears(Move { ..course.move, to: course.move.from }, height) {
      is_found(start, first_score(start.axis, height, course), costs, waiting)
        and is_found(turned, first_score(turned.axis, height, course), costs, waiting)
    }
  }
}

// Whether every step from a settled stop has been tried, and none of them is the move's end.
spec fn is_explored(course: Course, costs: SpecMap<Stop, Cost>, waiting: [Trail]) -> Bool {
  every stop, cost in costs {
    course.grid.has(stop) and course.grid.point(stop) != course.move.to and every next: Stop {
      every height: Int {
        if course.can_step(stop, next, height) {
          is_found(next, cost.score().after(stop, next, height, course), costs, waiting)
        }
      }
    }
  }
}

spec fn has_one_within(waiting: [Trail], score: Score) -> Bool {
  any trail in waiting { trail.cost.score().is_at_most(score) }
}

// A rival has `leg` and then `rest` still to go. The stop is beside it, and was found for `score`.
proof fn a_rival_is_matched(
  course: Course,
  costs: SpecMap<Stop, Cost>,
  waiting: [Trail],
  stop: Stop,
  score: Score,
  leg: Move,
  rest: [Leg],
) {
  require is_explored(course, costs, waiting)
  require course.grid.is_beside(stop, leg.from), is_found(stop, score, costs, waiting)
  require runs_along(leg, stop.axis), course.reach.has(leg.from), course.reach.has(leg.to)
  require course.terrain.clears(leg, score.highest), score.highest <= course.terrain.ceiling
  require is_way_round(course.terrain, course.reach, Move { ..course.move, from: leg.to }, rest)
  require every later in rest { later.height <= score.highest }
  decreases (rest.size, distance(leg.from, leg.to))

  spec here = course.grid.point(stop)
  claim has_one_within(waiting, Score {
    length: score.length
      - course.distance_left(here)
      + distance(here, leg.from)
      + distance(leg.from, leg.to)
      + total_length(rest),
    legs: score.legs - course.turns_left(here, stop.axis) + rest.size,
    highest: score.highest,
  })

  Course { terrain, reach, move, grid, .. } = course

  // What the score counts as still needed is no more than the rival takes.
  if not is_settled(stop, score, costs) {
    no_way_is_shorter(rest, Move { ..move, from: leg.to })
    return
  }

  if not grid.is_beside(stop, leg.to) {
    a_stop_can_follow(grid, terrain, reach, stop, leg)
    (next, point) = grid.first_crossing(stop, leg)
    so_far = Move { ..leg, to: point }
    following_needs_no_more_height(grid, terrain, reach, stop, next, so_far, score.highest)
    after = score.after(stop, next, score.highest, course)
    a_rival_is_matched(course, costs, waiting, next, after, Move { ..leg, from: point }, rest)
    return
  }

  // The end is never settled, so the rival has further to go.
  a_stop_is_beside_only_its_own_crossing(grid, terrain, reach, stop, move.to)
  following = rest[0].move
  if runs_along(following, stop.axis) {
    a_rival_is_matched(course, costs, waiting, stop, score, following, rest[1..])
    return
  }

  next = stop.turned()
  a_step_is_found(course, costs, waiting, stop, next, score)
  after = score.after(stop, next, score.highest, course)
  a_rival_is_matched(course, costs, waiting, next, after, following, rest[1..])
}

proof fn no_way_is_shorter(legs: [Leg], move: Move) {
  require joins_up(legs, move)
  claim distance(move.from, move.to) <= total_length(legs)

  if legs.first() is some(leg) {
    no_way_is_shorter(legs[1..], Move { ..move, from: leg.move.to })
  }
}

proof fn a_step_is_found(
  course: Course,
  costs: SpecMap<Stop, Cost>,
  waiting: [Trail],
  stop: Stop,
  next: Stop,
  score: Score,
) {
  require is_explored(course, costs, waiting), is_settled(stop, score, costs)
  require course.can_step(stop, next, score.highest)
  claim is_found(next, score.after(stop, next, score.highest, course), costs, waiting)
}

// So the cheapest waiting trail is no worse than any rival, and if none waits, there's no rival.
proof fn every_rival_is_matched(
  course: Course,
  costs: SpecMap<Stop, Cost>,
  waiting: [Trail],
  rival: [Leg],
) {
  require has_started(course, costs, waiting), is_explored(course, costs, waiting)
  require is_way_round(course.terrain, course.reach, course.move, rival)
  claim has_one_within(waiting, score_of(rival))

  leg = rival[0].move
  stop = if runs_along(leg, course.start.axis) { course.start } else { course.start.turned() }
  score = first_score(stop.axis, highest_of(rival), course)
  a_rival_is_matched(course, costs, waiting, stop, score, leg, rival[1..])
}

spec fn Trail.adds_only_its_steps(self, before: [Trail], after: [Trail], course: Course) -> Bool {
  (every trail in before { after.has(trail) })
    and every trail in after { before.has(trail) or @leads_to(trail, course) }
}

// Whether the step from this trail to that stop is waiting, if it can be taken at all.
spec fn Trail.has_tried(self, next: Stop, waiting: [Trail], course: Course) -> Bool {
  every height: Int {
    if course.can_step(@stop, next, height) {
      is_awaited(next, @cost.score().after(@stop, next, height, course), waiting)
    }
  }
}

// A step is only refused if it would be refused by itself too, whatever leg it extends.
proof fn a_refused_step_is_impossible(trail: Trail, next: Stop, waiting: [Trail], course: Course) {
  require trail.is_on(course), course.grid.are_neighbors(trail.stop, next)
  require not course.terrain.clears(
    trail.leg_to(next, course.grid.point(next)),
    course.terrain.ceiling,
  )
  claim trail.has_tried(next, waiting, course)
}

proof fn a_step_is_tried(
  trail: Trail,
  next: Trail,
  before: [Trail],
  after: [Trail],
  course: Course,
) {
  require trail.is_on(course), trail.leads_to(next, course)
  require after.has(next), every each in before { after.has(each) }
  claim trail.has_tried(next.stop, after, course)
  claim every stop: Stop {
    if trail.has_tried(stop, before, course) { trail.has_tried(stop, after, course) }
  }
}

spec fn settles_in_order(costs: SpecMap<Stop, Cost>, waiting: [Trail]) -> Bool {
  every _, cost in costs {
    every trail in waiting { not trail.cost.is_below(cost) }
  }
}

// Whether the trail is the cheapest of those before, and `rest` is the others.
spec fn is_cheapest_of(trail: Trail, before: [Trail], rest: [Trail]) -> Bool {
  before.has(trail)
    and (every each in before {
      not each.cost.is_below(trail.cost) and (each == trail or rest.has(each))
    })
    and every each in rest { before.has(each) }
}

proof fn skipping_loses_nothing(
  trail: Trail,
  costs: SpecMap<Stop, Cost>,
  before: [Trail],
  rest: [Trail],
  course: Course,
) {
  require is_cheapest_of(trail, before, rest),
    costs.has(trail.stop),
    settles_in_order(costs, before)
  require has_started(course, costs, before), is_explored(course, costs, before)
  claim settles_in_order(costs, rest)
  claim has_started(course, costs, rest), is_explored(course, costs, rest)
}

proof fn settling_loses_nothing(
  trail: Trail,
  costs_before: SpecMap<Stop, Cost>,
  costs: SpecMap<Stop, Cost>,
  before: [Trail],
  rest: [Trail],
  after: [Trail],
  course: Course,
) {
  require is_cheapest_of(trail, before, rest), trail.adds_only_its_steps(rest, after, course)
  require every stop: Stop { costs.has(stop) or trail.has_tried(stop, after, course) }
  require course.grid.has(trail.stop),
    course.grid.point(trail.stop) != course.move.to,
    not costs_before.has(trail.stop)
  require every stop: Stop {
    costs.get(stop) == if stop == trail.stop { trail.cost } else { costs_before.get(stop) }
  }

  require settles_in_order(costs_before, before)
  require has_started(course, costs_before, before), is_explored(course, costs_before, before)
  claim settles_in_order(costs, after)
  claim has_started(course, costs, after), is_explored(course, costs, after)

  prove every stop: Stop {
    every score: Score {
      if is_found(stop, score, costs_before, before) { is_found(stop, score, costs, after) }
    }
  }
}
