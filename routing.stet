// Finds a way round labware that's too tall to clear.
part of travelheight

// A move's answer: one or more legs in order, or why there are none. Change height only where one
// leg ends and the next begins.
pub type Routing = route(List<Leg>) | refused(RouteRefusal)

pub type MoveEnd = start | end

// `blocked` has the refusal of a detour's leg that went nowhere, and `no_way_round` that of the
// straight move.
pub type RouteRefusal =
  | out_of_reach(MoveEnd, Point, Reach)
  | blocked(MoveEnd, Refusal)
  | no_way_round(Refusal)

RouteRefusal is Shown {
  fn text(self) -> Text {
    match self {
      :out_of_reach(which, point, reach) =>
        "the move's {which.name}, at ({point.x}, {point.y}) µm, is "
          + "outside the gantry's reach of x {reach.min_x} to {reach.max_x}, "
          + "y {reach.min_y} to {reach.max_y}"
      :blocked(which, refusal) =>
        "the move can't go straight, and a detour is blocked at its " + "{which.name}: {refusal}"
      :no_way_round(refusal) => "there's no way round within the gantry's reach, and the move "
        + "can't go straight: {refusal}"
    }
  }
}

// Returns one routing for each move, in order. A refused move doesn't affect the others.
pub fn Deck.route(self, tool: Tool, reach: Reach, moves: [Move]) -> List<Routing> {
  moves.map(move => @route_move(tool, reach, move))
}

// Goes straight if `plan_move` allows that, and otherwise takes the best detour.
pub fn Deck.route_move(self, tool: Tool, reach: Reach, move: Move) -> Routing {
  if not reach.has(move.from) { return :refused(:out_of_reach(:start, move.from, reach)) }
  if not reach.has(move.to) { return :refused(:out_of_reach(:end, move.to, reach)) }

  straight = match @plan_move(tool, move) {
    :travel_at(height) => return :route([Leg { move, height }])
    :refused(refusal) => refusal
  }

  if @blockage(tool, move.from) is some(refusal) { return :refused(:blocked(:start, refusal)) }
  if @blockage(tool, move.to) is some(refusal) { return :refused(:blocked(:end, refusal)) }

  legs = detour.best_detour(@terrain_for(tool), reach, move)
    else return :refused(:no_way_round(straight))
  :route(legs)
}

// Why a detour can't begin or finish at this point, if it can't.
fn Deck.blockage(self, tool: Tool, point: Point) -> Refusal? {
  match @plan_widened(tool, Move { from: point, to: point }, side: @margin) {
    :travel_at(_) => none
    :refused(refusal) => refusal
  }
}

// The zones in which a detour's leg has to clear each item, with the deck's margin to the side.
fn Deck.terrain_for(self, tool: Tool) -> Terrain {
  claim result.ceiling == @ceiling
  claim every move: Move {
    every z: Int {
      if is_along_an_axis(move) {
        result.clears(move, z) == @clears(@labware, tool, move, z, @margin)
      }
    }
  }

  var zones = List<Zone>()
  for at, item in @labware {
    invariant every move: Move {
      every z: Int {
        if is_along_an_axis(move) and z >= @margin + tool.full_length() {
          clears_all(zones, move, z) == @clears(@labware[..at], tool, move, z, @margin)
        }
      }
    }

    height = item.height + @margin_for(item.name) + tool.full_length()
    zones.push(Zone.around(item.footprint, tool.footprint, @margin, height))
    if tool.load is :carrying(load) {
      zones.push(Zone.around(item.footprint, load.footprint, @margin, height))
    }
  }

  Terrain { floor: @margin + tool.full_length(), ceiling: @ceiling, zones }
}
