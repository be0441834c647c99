// Finds a way round labware that's too tall to clear.
part of travelheight

// A move's answer: one or more legs in order, or why there are none. Change height only where one
// leg ends and the next begins.
pub type Routing = route(List<Leg>) | refused(RouteRefusal)

pub type MoveEnd = start | end

// `blocked` has the refusal of a detour's leg that went nowhere, and `no_way_round` that of the
// straight move.
pub type RouteRefusal =
  | out_of_reach(MoveEnd, Point, Reach)
  | blocked(MoveEnd, Refusal)
  | no_way_round(Refusal)

RouteRefusal is Shown {
  fn text(self) -> Text {
    match self {
      :out_of_reach(which, point, reach) =>
        "the move's {which.name}, at ({point.x}, {point.y}) µm, is "
          + "outside the gantry's reach of x {reach.min_x} to {reach.max_x}, "
          + "y {reach.min_y} to {reach.max_y}"
      :blocked(which, refusal) => "the move can't go straight, and a detour is blocked at its "
        + "{which.name}, where it needs the deck's margin on every side: {refusal}"
      :no_way_round(refusal) => "there's no way round within the gantry's reach, and the move "
        + "can't go straight: {refusal}"
    }
  }
}

// Returns one routing for each move, in order. A refused move doesn't affect the others.
pub fn Deck.route(self, tool: Tool, reach: Reach, moves: [Move]) -> List<Routing> {
  claim result.size == moves.size

  // So the laws in proved.stet, which are about one move, hold for a whole list too.
  claim every i, move in moves { result[i] == @route_move(tool, reach, move) }

  moves.map(move => @route_move(tool, reach, move))
}

// Goes straight if `plan_move` allows that, and otherwise takes the best detour.
pub fn Deck.route_move(self, tool: Tool, reach: Reach, move: Move) -> Routing {
  claim @is_right_routing(tool, reach, move, result)

  if not reach.has(move.from) { return :refused(:out_of_reach(:start, move.from, reach)) }
  if not reach.has(move.to) { return :refused(:out_of_reach(:end, move.to, reach)) }

  straight = match @plan_move(tool, move) {
    :travel_at(height) => return :route([Leg { move, height }])
    :refused(refusal) => refusal
  }

  if @blockage(tool, move.from) is some(refusal) { return :refused(:blocked(:start, refusal)) }
  if @blockage(tool, move.to) is some(refusal) { return :refused(:blocked(:end, refusal)) }

  proof widening_frees_no_point(self, tool, move.from)
  terrain = @terrain_for(tool)

  // The terrain has just the deck's detours, so what the search claims holds of the deck too.
  prove every legs: List<Leg> {
    @is_detour(tool, reach, move, legs) == detour.is_detour(terrain, reach, move, legs)
      and @is_way_round(tool, reach, move, legs) == detour.is_way_round(terrain, reach, move, legs)
  }

  legs = detour.best_detour(terrain, reach, move) else return :refused(:no_way_round(straight))
  :route(legs)
}

// Why a detour can't begin or finish at this point, if it can't.
fn Deck.blockage(self, tool: Tool, point: Point) -> Refusal? {
  claim if result is some(refusal) { @is_blocked_by(refusal, tool, point) }
  claim (result is none) == @has_room_at(tool, point)

  match @plan_widened(tool, Move { from: point, to: point }, side: @margin) {
    :travel_at(_) => none
    :refused(refusal) => refusal
  }
}

// The zones in which a detour's leg has to clear each item, with the deck's margin to the side.
fn Deck.terrain_for(self, tool: Tool) -> Terrain {
  claim result.ceiling == @ceiling and result.floor == @margin + tool.loaded_length()
  claim result.zones
    == @labware.flat_map(item => zones_around(item, @margin_for(item.name), tool, @margin))
  claim every move: Move {
    every z: Int {
      if is_along_an_axis(move) {
        result.clears(move, z) == @clears(@labware, tool, move, z, @margin)
      }
    }
  }

  var zones = List<Zone>()
  for item in @labware {
    height = item.height + @margin_for(item.name) + tool.full_length()
    zones.push(Zone.around(item.footprint, tool.footprint, @margin, height))
    if tool.load is :carrying(load) {
      zones.push(Zone.around(item.footprint, load.footprint, @margin, height))
    }
  }

  Terrain { floor: @margin + tool.full_length(), ceiling: @ceiling, zones }
}

spec fn zones_around(item: Labware, margin: Length, tool: Tool, side: Length) -> [Zone] {
  height = item.height + margin + tool.loaded_length()
  own = Zone.around(item.footprint, tool.footprint, side, height)
  :carrying(load) = tool.load else return [own]
  [own, Zone.around(item.footprint, load.footprint, side, height)]
}

// The rule for a routing: the first of these that applies.
pub spec fn Deck.is_right_routing(
  self,
  tool: Tool,
  reach: Reach,
  move: Move,
  routing: Routing,
) -> Bool {
  if not reach.has(move.from) {
    return routing == :refused(:out_of_reach(:start, move.from, reach))
  }

  if not reach.has(move.to) {
    return routing == :refused(:out_of_reach(:end, move.to, reach))
  }

  if @clears(@labware, tool, move, @ceiling, side: 0) {
    return routing is :route([leg])
      and leg.move == move
      and @is_right_verdict(tool, move, :travel_at(leg.height))
  }

  if not @has_room_at(tool, move.from) {
    return routing is :refused(:blocked(:start, refusal))
      and @is_blocked_by(refusal, tool, move.from)
  }

  if not @has_room_at(tool, move.to) {
    return routing is :refused(:blocked(:end, refusal)) and @is_blocked_by(refusal, tool, move.to)
  }

  if routing is :route(legs) { return @is_best_detour(tool, reach, move, legs) }
  routing is :refused(:no_way_round(refusal))
    and @is_right_verdict(tool, move, :refused(refusal))
    and every legs: List<Leg> { not @is_way_round(tool, reach, move, legs) }
}

pub spec fn Deck.has_room_at(self, tool: Tool, point: Point) -> Bool {
  @clears(@labware, tool, Move { from: point, to: point }, @ceiling, side: @margin)
}

pub spec fn Deck.is_blocked_by(self, refusal: Refusal, tool: Tool, point: Point) -> Bool {
  @is_right_if_widened(tool, Move { from: point, to: point }, :refused(refusal), side: @margin)
}

pub spec fn Deck.is_detour(self, tool: Tool, reach: Reach, move: Move, legs: [Leg]) -> Bool {
  not legs.is_empty() and joins_up(legs, move) and every leg in legs {
    is_fit_for_a_detour(leg.move, reach)
      and @is_right_if_widened(tool, leg.move, :travel_at(leg.height), side: @margin)
  }
}

// Every detour is one of these, and so is one with legs that go nowhere or are needlessly high.
pub spec fn Deck.is_way_round(self, tool: Tool, reach: Reach, move: Move, legs: [Leg]) -> Bool {
  joins_up(legs, move) and every leg in legs {
    is_along_an_axis(leg.move)
      and reach.has(leg.move.from)
      and reach.has(leg.move.to)
      and @clears(@labware, tool, leg.move, leg.height, side: @margin)
      and leg.height <= @ceiling
  }
}

pub spec fn Deck.is_best_detour(self, tool: Tool, reach: Reach, move: Move, legs: [Leg]) -> Bool {
  @is_detour(tool, reach, move, legs) and every rival: List<Leg> {
    if @is_way_round(tool, reach, move, rival) { score_of(legs).is_at_most(score_of(rival)) }
  }
}

// So a move that goes nowhere is either straight or blocked, and never needs a detour.
proof fn widening_frees_no_point(deck: Deck, tool: Tool, point: Point) {
  claim if deck.has_room_at(tool, point) {
    deck.clears(deck.labware, tool, Move { from: point, to: point }, deck.ceiling, side: 0)
  }
}

// This proves the law of the same name in proved.stet. The proof is here because it follows
// `route_move` through `terrain_for` and `blockage`, which are private to this module.
pub proof fn the_same_deck_is_routed_alike(a: Deck, b: Deck, tool: Tool, reach: Reach, move: Move) {
  require a.is_same_as(b)

  claim if a.route_move(tool, reach, move) returns one {
    if b.route_move(tool, reach, move) returns other { one == other }
  } by {
    unfold Deck.route_move
  }

  prove if a.terrain_for(tool) returns one {
    if b.terrain_for(tool) returns other { one == other }
  }

  prove a.plan_move(tool, move) == b.plan_move(tool, move)
  prove a.blockage(tool, move.from) == b.blockage(tool, move.from)
  prove a.blockage(tool, move.to) == b.blockage(tool, move.to)
}
