import ./sweep { Coordinate, Point }

const plate = Footprint { x: 100, y: 100, width: 50, depth: 20 }

fn along_x(y: Coordinate) -> Move { Move { from: Point { x: 300, y }, to: Point { x: 0, y } } }

test "a zone is the item, grown by the footprint and by the room to its side" {
  offset = Footprint { x: 1, y: -20, width: 4, depth: 10 }
  expect Zone.around(plate, offset, side: 2, height: 9)
    == Zone { x: Interval { low: 93, high: 151 }, y: Interval { low: 108, high: 142 }, height: 9 }
}

test "a move needs the highest zone that it touches, and has no height above the ceiling" {
  probe = Footprint.centered(0, 0)
  zones = List.filled_by(3, i => Zone.around(plate, probe, side: i, height: 30 - 10 * i))
  terrain = Terrain { floor: 5, ceiling: 20, zones }
  expect terrain.height_for(along_x(97)) == 5
  expect terrain.height_for(along_x(98)) == 10
  expect terrain.height_for(along_x(99)) == 20
  expect terrain.height_for(along_x(100)) is none
}
