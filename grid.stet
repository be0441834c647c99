// The lines that a best detour runs along: through the move's two ends, and just outside each zone.
// A leg that's on none of them can slide sideways until it is, without entering a zone or making
// the detour longer. So the search's time depends on the number of zones, and not on how many
// micrometres the deck spans.

part reach, proofs/grid

import ./sweep { Coordinate, Move, Point }
import ./terrain { Interval, Terrain, Zone }

// The distance by way of one corner.
pub fn distance(a: Point, b: Point) -> Int { (a.x - b.x).abs() + (a.y - b.y).abs() }

pub type Axis = x | y

// A crossing of two lines, and the axis that the gantry is running along there. `along` counts
// the crossings in that direction, and `across` says which line it's running on.
pub data Stop { axis: Axis, along: Size, across: Size }

// The same crossing, on the other axis.
pub fn Stop.turned(self) -> Stop {
  Stop { axis: if @axis == :x { :y } else { :x }, along: @across, across: @along }
}

// The lines' coordinates, in rising order.
pub data Grid { xs: List<Coordinate>, ys: List<Coordinate> }

pub fn Grid.new(terrain: Terrain, reach: Reach, move: Move) -> Grid {
  proved require reach.has(move.from), reach.has(move.to)
  claim result.fits(terrain, reach)
    and result.has_crossing(move.from)
    and result.has_crossing(move.to)

  Grid {
    xs: lines_beside(
      terrain.zones.map(zone => zone.x),
      move.from.x,
      move.to.x,
      reach.min_x,
      reach.max_x,
    ),
    ys: lines_beside(
      terrain.zones.map(zone => zone.y),
      move.from.y,
      move.to.y,
      reach.min_y,
      reach.max_y,
    ),
  }
}

// On one axis: the move's two ends, and a micrometre outside each zone where that's in reach. Zones
// that can be cleared count too, since avoiding one may make a detour lower.
fn lines_beside(
  zones: [Interval],
  from: Coordinate,
  to: Coordinate,
  least: Coordinate,
  most: Coordinate,
) -> List<Coordinate> {
  proved require least <= from <= most, least <= to <= most
  claim are_rising_within(result, least, most) and result.has(from) and result.has(to)
  claim every zone in zones { flank(result, zone, least, most) }

  var lines: List<Coordinate> = [from, to]
  for at, zone in zones {
    invariant lines.has(from) and lines.has(to)
    invariant every line in lines { least <= line <= most }
    invariant every done in zones[..at] { flank(lines, done, least, most) }

    if least <= zone.low - 1 <= most { lines.push(zone.low - 1) }
    if least <= zone.high + 1 <= most { lines.push(zone.high + 1) }
  }

  lines.sort()
  lines.dedup()
  lines
}

// The stop at one of the move's ends, running along X.
pub fn Grid.stop_at(self, point: Point) -> Stop {
  proved require @xs.is_sorted(), @ys.is_sorted(), @has_crossing(point)
  claim @has(result) and @point(result) == point

  along = @xs.partition_point(x => x < point.x)
  across = @ys.partition_point(y => y < point.y)
  Stop { axis: :x, along, across }
}

pub fn Grid.has(self, stop: Stop) -> Bool {
  match stop.axis {
    :x => stop.along < @xs.size and stop.across < @ys.size
    :y => stop.across < @xs.size and stop.along < @ys.size
  }
}

pub fn Grid.point(self, stop: Stop) -> Point {
  require @has(stop)

  match stop.axis {
    :x => Point { x: @xs[stop.along], y: @ys[stop.across] }
    :y => Point { x: @xs[stop.across], y: @ys[stop.along] }
  }
}

// Where the gantry can go in one step: round the corner, or to the next crossing in either
// direction.
pub fn Grid.neighbors(self, stop: Stop) -> List<Stop> {
  claim every next in result { @has(next) }
  claim every next in result { @are_neighbors(stop, next) }
  claim every next: Stop {
    if @are_neighbors(stop, next) { result.has(next) }
  }

  if not @has(stop) { return [] }
  crossings = if stop.axis == :x { @xs.size } else { @ys.size }
  var stops: List<Stop> = [stop.turned()]
  if stop.along > 0 { stops.push(Stop { ..stop, along: stop.along - 1 }) }
  if stop.along + 1 < crossings { stops.push(Stop { ..stop, along: stop.along + 1 }) }
  stops
}

pub spec fn runs_along(move: Move, axis: Axis) -> Bool {
  if axis == :x { move.from.y == move.to.y } else { move.from.x == move.to.x }
}

pub spec fn Grid.has_crossing(self, point: Point) -> Bool { @xs.has(point.x) and @ys.has(point.y) }

pub spec fn Grid.are_neighbors(self, stop: Stop, next: Stop) -> Bool {
  is_beside =
    next.axis == stop.axis and next.across == stop.across and (next.along - stop.along).abs() == 1
  @has(stop) and @has(next) and (next == stop.turned() or is_beside)
}

// Whether the lines are in order and in reach, and include those beside each zone.
pub spec fn Grid.fits(self, terrain: Terrain, reach: Reach) -> Bool {
  are_rising_within(@xs, reach.min_x, reach.max_x)
    and are_rising_within(@ys, reach.min_y, reach.max_y)
    and every zone in terrain.zones {
      flank(@xs, zone.x, reach.min_x, reach.max_x) and flank(@ys, zone.y, reach.min_y, reach.max_y)
    }
}

pub spec fn are_rising_within(lines: [Coordinate], least: Int, most: Int) -> Bool {
  every i, line in lines {
    least <= line <= most and every j in 0..i { lines[j] < line }
  }
}

pub spec fn flank(lines: [Coordinate], zone: Interval, least: Int, most: Int) -> Bool {
  (if least <= zone.low - 1 <= most {
    any line in lines { line == zone.low - 1 }
  })
    and (if least <= zone.high + 1 <= most {
      any line in lines { line == zone.high + 1 }
    })
}
