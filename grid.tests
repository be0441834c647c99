fn between(low: Coordinate, high: Coordinate) -> Interval { Interval { low, high } }

const two_zones = Terrain {
  floor: 0,
  ceiling: 0,
  zones: [
    Zone { x: between(30, 40), y: between(0, 50), height: 1 },
    Zone { x: between(11, 40), y: between(20, 99), height: 0 },
  ],
}

const reach = Reach { min_x: 0, max_x: 100, min_y: 0, max_y: 100 }
const move = Move { from: Point { x: 90, y: 5 }, to: Point { x: 10, y: 5 } }

test "a grid has one line for each end and beside each zone, as far as the reach goes" {
  expect Grid.new(two_zones, reach, move) == Grid { xs: [10, 29, 41, 90], ys: [5, 19, 51, 100] }
}

test "a step turns on the spot or goes to the next crossing, and stays on the grid" {
  grid = Grid.new(two_zones, reach, move)
  start = grid.stop_at(move.from)
  expect grid.neighbors(start).map(stop => grid.point(stop)) == [move.from, Point { x: 41, y: 5 }]
  expect grid.neighbors(start.turned()).map(stop => grid.point(stop))
    == [move.from, Point { x: 90, y: 19 }]
}
