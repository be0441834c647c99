const plate = Footprint { x: 100, y: 100, width: 50, depth: 20 }
const probe = Footprint { x: 0, y: 0, width: 0, depth: 0 }

fn between(from_x: Coordinate, from_y: Coordinate, to_x: Coordinate, to_y: Coordinate) -> Move {
  Move { from: Point { x: from_x, y: from_y }, to: Point { x: to_x, y: to_y } }
}

test "an item between the two ends is passed over, in either direction" {
  expect passes_over(probe, between(0, 110, 300, 110), plate)
  expect passes_over(probe, between(300, 110, 0, 110), plate)
}

test "touching counts, and missing by a micrometre doesn't" {
  tool = Footprint.centered(10, 10)
  expect passes_over(tool, between(0, 95, 300, 95), plate)
  expect not passes_over(tool, between(0, 94, 300, 94), plate)
  expect passes_over(tool, between(0, 110, 95, 110), plate)
  expect not passes_over(tool, between(0, 110, 94, 110), plate)
}

test "room to the side counts on all four sides, to the micrometre" {
  (near, far) = each(
    (between(0, 93, 300, 93), between(0, 92, 300, 92)),
    (between(0, 127, 300, 127), between(0, 128, 300, 128)),
    (between(93, 0, 93, 300), between(92, 0, 92, 300)),
    (between(157, 0, 157, 300), between(158, 0, 158, 300)),
  )

  expect passes_over(probe, near, plate, side: 7)
  expect not passes_over(probe, far, plate, side: 7)
}

test "a diagonal move doesn't sweep the corners of its bounding box" {
  expect passes_over(probe, between(0, 200, 200, 0), plate)
  expect not passes_over(probe, between(0, 199, 199, 0), plate)
}

test "a move that goes nowhere is over what's beneath it" {
  expect passes_over(probe, between(150, 120, 150, 120), plate)
  expect not passes_over(probe, between(151, 120, 151, 120), plate)
}

test "a crossing between whole micrometres is found" {
  wire = Footprint { x: 1, y: 0, width: 0, depth: 1 }
  expect passes_over(probe, between(0, 0, 3, 1), wire)
}

test "lengths and coordinates reach 10^18 µm, and no further" {
  most = 1_000_000_000_000_000_000
  expect Length.of(0) == 0 and Length.of(most) == most
  expect Length.of(each(-1, most + 1)) is none
  expect Coordinate.of(-most) == -most and Coordinate.of(most) == most
  expect Coordinate.of(each(-most - 1, most + 1)) is none
}

test "the longest move is still exact" {
  move = between(-max_length, -max_length, max_length, max_length)
  expect passes_over(probe, move, Footprint { ..probe, x: max_length - 1, y: max_length - 1 })
  expect not passes_over(probe, move, Footprint { ..probe, x: max_length - 1, y: max_length - 2 })
}

expect Footprint.centered(4, 5) == Footprint { x: -2, y: -3, width: 4, depth: 6 }

// The model walks the move in 12 steps. On this grid an axis travels at most 4, so an edge can only
// reach another at one of those steps.
fn is_over_at_some_step(moving: Footprint, move: Move, fixed: Footprint) -> Bool {
  for step in 0..=12 {
    x = move.from.x * (12 - step) + move.to.x * step + moving.x * 12
    y = move.from.y * (12 - step) + move.to.y * step + moving.y * 12
    is_beside = x + moving.width * 12 < fixed.x * 12 or x > (fixed.x + fixed.width) * 12
    is_beyond = y + moving.depth * 12 < fixed.y * 12 or y > (fixed.y + fixed.depth) * 12
    if not is_beside and not is_beyond { return true }
  }

  false
}

test "every move on a small grid agrees with walking along it" {
  moving = each(
    probe,
    Footprint { x: -1, y: 1, width: 2, depth: 0 },
    Footprint { x: 1, y: -2, width: 0, depth: 1 },
  )
  fixed = each(
    probe,
    Footprint { x: -1, y: 1, width: 1, depth: 0 },
    Footprint { x: 1, y: -1, width: 1, depth: 2 },
  )
  for from in 0..25 {
    for to in 0..25 {
      move = between(from % 5 - 2, from / 5 - 2, to % 5 - 2, to / 5 - 2)
      expect passes_over(moving, move, fixed) == is_over_at_some_step(moving, move, fixed)
    }
  }
}
