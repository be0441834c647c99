// The few lines that a best detour needs. A leg that's on none of them can slide sideways until it
// is, without entering a zone or making the detour longer. So the search takes the same time
// however many micrometres the deck spans.
import ./sweep { Coordinate, Move, Point }
import ./terrain { Interval, Terrain, Zone }

// The rectangle that the gantry's position must stay in, edges included. It isn't a Footprint,
// since that couldn't span every coordinate.
pub data Reach { min_x: Coordinate, max_x: Coordinate, min_y: Coordinate, max_y: Coordinate }

pub fn Reach.has(self, point: Point) -> Bool {
  @min_x <= point.x <= @max_x and @min_y <= point.y <= @max_y
}

pub type Axis = x | y

// A crossing of two lines, and the axis that the gantry is running along there. `along` counts
// the crossings in that direction, and `across` says which line it's running on.
pub data Stop { axis: Axis, along: Size, across: Size }

// The same crossing, on the other axis.
pub fn Stop.turned(self) -> Stop {
  Stop { axis: if @axis == :x { :y } else { :x }, along: @across, across: @along }
}

// The lines' coordinates, in rising order.
pub data Grid { xs: List<Coordinate>, ys: List<Coordinate> }

pub fn Grid.new(terrain: Terrain, reach: Reach, move: Move) -> Grid {
  Grid {
    xs: lines_beside(
      terrain.zones.map(zone => zone.x),
      move.from.x,
      move.to.x,
      reach.min_x,
      reach.max_x,
    ),
    ys: lines_beside(
      terrain.zones.map(zone => zone.y),
      move.from.y,
      move.to.y,
      reach.min_y,
      reach.max_y,
    ),
  }
}

// On one axis: the move's two ends, and a micrometre outside each zone where that's in reach. Zones
// that can be cleared count too, since avoiding one may make a detour lower.
fn lines_beside(
  zones: [Interval],
  from: Coordinate,
  to: Coordinate,
  least: Coordinate,
  most: Coordinate,
) -> List<Coordinate> {
  var lines: List<Coordinate> = [from, to]
  for zone in zones {
    if least <= zone.low - 1 <= most { lines.push(zone.low - 1) }
    if least <= zone.high + 1 <= most { lines.push(zone.high + 1) }
  }

  lines.sort()
  lines.dedup()
  lines
}

// The stop at one of the move's ends, running along X.
pub fn Grid.stop_at(self, point: Point) -> Stop {
  along = @xs.find(point.x) else panic("each end has a line")
  across = @ys.find(point.y) else panic("each end has a line")
  Stop { axis: :x, along, across }
}

pub fn Grid.point(self, stop: Stop) -> Point {
  match stop.axis {
    :x => Point { x: @xs[stop.along], y: @ys[stop.across] }
    :y => Point { x: @xs[stop.across], y: @ys[stop.along] }
  }
}

// Where the gantry can go in one step: round the corner, or to the next crossing in either
// direction.
pub fn Grid.neighbors(self, stop: Stop) -> List<Stop> {
  crossings = if stop.axis == :x { @xs.size } else { @ys.size }
  var stops: List<Stop> = [stop.turned()]
  if stop.along > 0 { stops.push(Stop { ..stop, along: stop.along - 1 }) }
  if stop.along + 1 < crossings { stops.push(Stop { ..stop, along: stop.along + 1 }) }
  stops
}
