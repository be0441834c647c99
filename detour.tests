import ./sweep { Coordinate, max_length }
import ./terrain { Height, Interval, Zone }

fn zone(
  left: Coordinate,
  right: Coordinate,
  front: Coordinate,
  back: Coordinate,
  height: Height,
) -> Zone {
  Zone { x: Interval { low: left, high: right }, y: Interval { low: front, high: back }, height }
}

const square = Reach { min_x: 0, max_x: 100, min_y: 0, max_y: 100 }
const corner_to_corner = Move { from: Point { x: 0, y: 0 }, to: Point { x: 100, y: 100 } }

// Where each leg ends, and its height.
fn found(
  take zones: List<Zone>,
  move: Move = corner_to_corner,
  reach: Reach = square,
) -> List<(Int, Int, Int)>? {
  legs = try best_detour(Terrain { floor: 1, ceiling: 9, zones }, reach, move)
  legs.map(leg => (Int(leg.move.to.x), Int(leg.move.to.y), Int(leg.height)))
}

test "a shorter detour wins, even with more legs and higher ones" {
  move = Move { from: Point { x: 0, y: 50 }, to: Point { x: 100, y: 50 } }
  zones = [zone(10, 90, 48, 54, 10), zone(0, 5, 40, 49, 10), zone(50, 50, 40, 47, 9)]
  expect found(zones, move) is some(legs) and legs.size == 4 and legs[2] == (100, 47, 9)
}

test "of two that are as short, the one with fewer legs wins, even if it's higher" {
  expect found([zone(90, 100, 0, 10, 10), zone(0, 10, 90, 100, 9)]) == [(0, 100, 9), (100, 100, 9)]
}

test "of two with as many legs, the lower wins, even on a line beside a zone that can be cleared" {
  zones = [
    zone(90, 100, 0, 10, 10),
    zone(0, 10, 90, 100, 10),
    zone(1, 49, 20, 80, 3),
    zone(51, 100, 20, 80, 2),
    zone(1, 49, 1, 99, 3),
  ]

  expect found(zones) == [(50, 0, 1), (50, 100, 1), (100, 100, 1)]
}

test "a gap of one position is a way through, and two zones side by side aren't" {
  expect found([zone(40, 60, 0, 49, 10), zone(40, 60, 51, 100, 10)])
    == [(0, 50, 1), (100, 50, 1), (100, 100, 1)]
  expect found([zone(40, 60, 0, 49, 10), zone(40, 60, 50, 100, 10)]) is none
}

test "a detour can be longer than 64 bits can count" {
  most = max_length
  walls = List.filled_by(8, i => zone(10 * i, 10 * i, -most + i % 2, most - 1 + i % 2, 10))
  move = Move { from: Point { x: -5, y: 0 }, to: Point { x: 75, y: 0 } }
  reach = Reach { min_x: -most, max_x: most, min_y: -most, max_y: most }
  expect found(walls, move, reach) is some(legs)
    and legs.size == 17
    and legs.sum(leg => i128(leg.1.abs())) == 16 * i128(most)
}
