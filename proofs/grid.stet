// Why the grid loses no detour: a stop can follow the gantry along any leg at all, staying beside
// it, and it then meets no zone that the leg doesn't, and goes no further.
part of grid

// Whether no other line lies between the stop and the point, or runs through the point.
pub spec fn Grid.is_beside(self, stop: Stop, point: Point) -> Bool {
  @has(stop) and is_next_to(@xs, stop.column(), point.x) and is_next_to(@ys, stop.row(), point.y)
}

pub spec fn Stop.column(self) -> Int {
  if @axis == :x { @along } else { @across }
}

pub spec fn Stop.row(self) -> Int {
  if @axis == :x { @across } else { @along }
}

pub spec fn is_next_to(lines: [Coordinate], index: Int, position: Int) -> Bool {
  every i, line in lines {
    (i >= index or line < position) and (i <= index or line > position)
  }
}

pub proof fn a_stop_is_beside_only_its_own_crossing(
  grid: Grid,
  terrain: Terrain,
  reach: Reach,
  stop: Stop,
  point: Point,
) {
  require grid.fits(terrain, reach), grid.has(stop), grid.has_crossing(point)
  claim grid.is_beside(stop, point) == (grid.point(stop) == point)
}

// A zone's edge has a line just outside it, so it can't come between a stop and what it's beside.
pub proof fn following_needs_no_more_height(
  grid: Grid,
  terrain: Terrain,
  reach: Reach,
  from: Stop,
  to: Stop,
  move: Move,
  height: Int,
) {
  require grid.fits(terrain, reach), reach.has(move.from), reach.has(move.to)
  require grid.is_beside(from, move.from), grid.is_beside(to, move.to), terrain.clears(move, height)
  claim terrain.clears(Move { from: grid.point(from), to: grid.point(to) }, height)
}

// The first line that the gantry reaches on a move, other than the stop's own: the stop there, and
// the gantry's position.
pub spec fn Grid.first_crossing(self, stop: Stop, move: Move) -> (Stop, Point) {
  if not @has(stop) { return (stop, move.from) }
  (lines, from, to) = if stop.axis == :x {
    (@xs, move.from.x, move.to.x)
  } else {
    (@ys, move.from.y, move.to.y)
  }

  along = if from < to { stop.along + 1 } else { stop.along - 1 }
  if not (0 <= along < lines.size) { return (stop, move.from) }
  point = if stop.axis == :x {
    Point { ..move.from, x: lines[along] }
  } else {
    Point { ..move.from, y: lines[along] }
  }

  (Stop { ..stop, along }, point)
}

// The stop moves only when the gantry reaches another line, and then straight toward it. So what it
// has travelled, plus how far it lags, never grows by more than the gantry goes.
pub proof fn a_stop_can_follow(grid: Grid, terrain: Terrain, reach: Reach, stop: Stop, move: Move) {
  require grid.fits(terrain, reach), runs_along(move, stop.axis)
  require grid.is_beside(stop, move.from), not grid.is_beside(stop, move.to)

  spec next = grid.first_crossing(stop, move).0
  spec point = grid.first_crossing(stop, move).1

  claim grid.are_neighbors(stop, next) and next.axis == stop.axis and grid.is_beside(next, point)
  claim point != move.from and is_between(point, move)
  claim distance(grid.point(stop), grid.point(next)) + distance(grid.point(next), point)
    <= distance(grid.point(stop), move.from) + distance(move.from, point)
}

pub spec fn is_between(point: Point, move: Move) -> Bool {
  min(move.from.x, move.to.x) <= point.x <= max(move.from.x, move.to.x)
    and min(move.from.y, move.to.y) <= point.y <= max(move.from.y, move.to.y)
}
