// Routes round a cycler that's too tall to clear, as a lab would ask for them.
import travelheight {
  Coordinate, Deck, Footprint, Labware, Leg, Length, Load, Move, Point, Reach, Refusal,
  RouteRefusal, Routing, Tool,
}
import ./samples { hundred_plates, loaded_tool, reach_of_plates }

fn at(x: Coordinate, y: Coordinate) -> Point { Point { x, y } }

fn item(name: Str, from: Point, to: Point, height: Length) -> Labware {
  footprint = Footprint { x: from.x, y: from.y, width: to.x - from.x, depth: to.y - from.y }
  Labware { name, footprint, height }
}

const cycler = item("cycler", at(150_000, 100_000), at(250_000, 200_000), 98_000)
const tool = Tool { length: 100_000, footprint: Footprint.centered(20_000, 20_000), load: :empty }
const reach = Reach { min_x: 0, max_x: 400_000, min_y: 0, max_y: 300_000 }
const across = Move { from: at(50_000, 140_000), to: at(350_000, 140_000) }
const too_tall = Refusal { needed: 203_000, ceiling: 200_000, obstacle: "cycler" }

fn with_cycler() -> Deck { Deck.new(200_000, [cycler]) }

fn by_way_of(move: Move, corners: [Point], heights: [Length]) -> Routing {
  points = [move.from] + corners + [move.to]
  :route(List.filled_by(points.size - 1, i => Leg {
    move: Move { from: points[i], to: points[i + 1] },
    height: heights[i],
  }))
}

// The move across the cycler, stepping aside to this y.
fn aside(y: Coordinate, height: Length) -> Routing {
  by_way_of(across, [at(50_000, y), at(350_000, y)], [height, height, height])
}

test "a detour passes a micrometre outside the deck's margin" {
  expect with_cycler().route_move(tool, reach, across) == aside(84_999, 105_000)
  expect Deck.new(200_000, [cycler], 8_000).route_move(tool, reach, across)
    == aside(81_999, 108_000)
}

test "a detour may run along the edge of the reach, and never beyond it" {
  deck = with_cycler()
  expect deck.route_move(tool, Reach { ..reach, min_y: 84_999 }, across) == aside(84_999, 105_000)
  expect deck.route_move(tool, Reach { ..reach, min_y: 85_000 }, across) == aside(215_001, 105_000)
  expect deck.route_move(tool, Reach { ..reach, min_y: 85_000, max_y: 215_000 }, across)
    == :refused(:no_way_round(too_tall))
}

test "a move along Y steps aside along X" {
  move = Move { from: at(210_000, 50_000), to: at(210_000, 250_000) }
  expect with_cycler().route_move(tool, reach, move)
    == by_way_of(move, [at(265_001, 50_000), at(265_001, 250_000)], [105_000; 3])
}

test "the gantry itself may pass over the cycler, if its tool is set off to one side" {
  footprint = Footprint { x: -10_000, y: 20_000, width: 20_000, depth: 20_000 }
  expect with_cycler().route_move(Tool { ..tool, footprint }, reach, across)
    == aside(185_001, 105_000)
}

test "a reach that's a single line has no way round, but allows a straight move" {
  expect with_cycler().route_move(tool, Reach { ..reach, min_y: 140_000, max_y: 140_000 }, across)
    == :refused(:no_way_round(too_tall))

  beside = Move { from: at(50_000, 89_999), to: at(350_000, 89_999) }
  expect with_cycler().route_move(tool, Reach { ..reach, min_y: 89_999, max_y: 89_999 }, beside)
    == by_way_of(beside, [], [105_000])
}

test "a shrunk margin can let a move go straight, and never narrows the room to the side" {
  var deck = with_cycler()
  deck.shrink_margin("cycler", 2_000)
  expect deck.route_move(tool, reach, across) == by_way_of(across, [], [200_000])
  deck.shrink_margin("cycler", 2_001)
  expect deck.route_move(tool, reach, across) == aside(84_999, 105_000)
}

fn with_rack_and_plate(plate_height: Length) -> Deck {
  Deck.new(200_000, [
    cycler,
    item("rack", at(200_000, 0), at(250_000, 37_000), 60_000),
    item("plate", at(200_000, 240_000), at(250_000, 290_000), plate_height),
  ])
}

const diagonal = Move { from: at(50_000, 50_000), to: at(350_000, 250_000) }

test "the lower of two corners is taken, counting what's beside the path" {
  expect with_rack_and_plate(14_000).route_move(tool, reach, diagonal)
    == by_way_of(diagonal, [at(50_000, 250_000)], [105_000, 119_000])
  expect with_rack_and_plate(70_000).route_move(tool, reach, diagonal)
    == by_way_of(diagonal, [at(350_000, 50_000)], [165_000, 105_000])
}

test "a shrunk margin lowers a leg that passes beside its item" {
  var deck = with_rack_and_plate(70_000)
  deck.shrink_margin("rack", 500)
  expect deck.route_move(tool, reach, diagonal)
    == by_way_of(diagonal, [at(350_000, 50_000)], [160_500, 105_000])
}

test "a wide load goes further round" {
  load = Load { overhang: 10_000, footprint: Footprint.centered(128_000, 86_000) }
  expect with_cycler().route_move(Tool { ..tool, load: :carrying(load) }, reach, across)
    == aside(51_999, 115_000)
}

test "each move in a list gets its own answer, in order" {
  blocked = Move { ..across, from: at(135_000, 140_000) }
  beside = Move { from: at(139_999, 140_000), to: at(139_999, 250_000) }
  moves = [blocked, Move { from: blocked.to, to: blocked.from }, beside]
  expect with_cycler().route(tool, reach, []).is_empty()
  expect with_cycler().route(tool, reach, moves) == [
    :refused(:blocked(:start, too_tall)),
    :refused(:blocked(:end, too_tall)),
    by_way_of(beside, [], [105_000]),
  ]
}

test "an end that's out of reach is reported before anything else" {
  to_edge = Move { from: at(50_000, 50_000), to: at(400_000, 50_000) }
  expect with_cycler().route_move(tool, reach, to_edge) == by_way_of(to_edge, [], [105_000])

  beyond = Move { from: each(to_edge.from, at(200_000, 150_000)), to: at(400_001, 50_000) }
  expect with_cycler().route_move(tool, reach, beyond)
    == :refused(:out_of_reach(:end, beyond.to, reach))
}

test "a detour winds between two walls" {
  deck = Deck.new(200_000, [
    item("front wall", at(100_000, 0), at(110_000, 200_000), 98_000),
    item("back wall", at(250_000, 100_000), at(260_000, 300_000), 98_000),
  ])

  move = Move { from: at(20_000, 50_000), to: at(380_000, 250_000) }
  :route(legs) = deck.route_move(tool, reach, move) else panic("there's a way round")
  x = legs[1].move.to.x
  expect 125_001 <= x <= 234_999
  corners = [at(20_000, 215_001), at(x, 215_001), at(x, 84_999), at(380_000, 84_999)]
  expect by_way_of(move, corners, [105_000; 5]) == :route(legs)
  expect legs.sum(
    leg => (leg.move.to.x - leg.move.from.x).abs() + (leg.move.to.y - leg.move.from.y).abs()
  ) == 820_004
}

test "a detour backs out of a pocket that opens away from the end" {
  deck = Deck.new(200_000, [
    item("far wall", at(200_000, 100_000), at(210_000, 200_000), 98_000),
    item("front wall", at(100_000, 100_000), at(210_000, 110_000), 98_000),
    item("back wall", at(100_000, 190_000), at(210_000, 200_000), 98_000),
  ])

  move = Move { ..across, from: at(150_000, 140_000) }
  corners = [at(84_999, 140_000), at(84_999, 84_999), at(350_000, 84_999)]
  expect deck.route_move(tool, reach, move) == by_way_of(move, corners, [105_000; 4])
}

test "if both ends are out of reach, or both are blocked, the start is reported" {
  outside = Move { from: at(-1, 0), to: at(0, -1) }
  expect with_cycler().route_move(tool, reach, outside)
    == :refused(:out_of_reach(:start, outside.from, reach))

  on_top = Move { from: at(200_000, 150_000), to: at(each(200_000, 210_000), 150_000) }
  expect with_cycler().route_move(tool, reach, on_top) == :refused(:blocked(:start, too_tall))
}

test "a reach that's inside out holds no point" {
  inside_out = Reach { ..reach, min_x: 400_000, max_x: 0 }
  expect with_cycler().route_move(tool, inside_out, across)
    == :refused(:out_of_reach(:start, across.from, inside_out))
}

test "a move that goes nowhere is one leg, even right beside the cycler" {
  stay = Move { from: at(139_999, 140_000), to: at(139_999, 140_000) }
  expect with_cycler().route_move(tool, reach, stay) == by_way_of(stay, [], [105_000])
}

test "a tool that's too long for the bare deck is blocked at its start, with no item to blame" {
  expect Deck.new(104_999, [cycler]).route_move(tool, reach, across)
    == :refused(:blocked(:start, Refusal { needed: 105_000, ceiling: 104_999, obstacle: none }))
}

const most = 1_000_000_000_000_000_000
const everywhere = Reach { min_x: -most, max_x: most, min_y: -most, max_y: most }

test "a detour can span every coordinate" {
  deck = Deck.new(200_000, [item("wall", at(0, -15_000), at(0, most - 15_000), most)])
  move = Move { from: at(-most, most - 5_000), to: at(most, most - 5_000) }
  expect deck.route_move(tool, everywhere, move)
    == by_way_of(move, [at(-most, -30_001), at(most, -30_001)], [105_000; 3])
}

test "a tool can be widened beyond the largest footprint" {
  // This keeps the gantry out of the square from -most / 2 - 5_000 to most / 2 + 5_000.
  wide = Tool { ..tool, footprint: Footprint.centered(most, most) }
  deck = Deck.new(200_000, [item("post", at(0, 0), at(0, 0), most)])
  move = Move { from: at(-most, 1), to: at(most, 1) }
  y = most / 2 + 5_001
  expect deck.route_move(wide, everywhere, move)
    == by_way_of(move, [at(-most, y), at(most, y)], [105_000; 3])
}

test "the largest margin keeps a detour that far from an item" {
  deck = Deck.new(most, [item("post", at(1, -1), at(1, -1), 1)], margin: most)
  probe = Tool { length: 0, footprint: Footprint.centered(0, 0), load: :empty }
  move = Move { from: at(-most, -1), to: at(most, -1) }
  expect deck.route_move(probe, everywhere, move)
    == :refused(:blocked(:end, Refusal { needed: most + 1, ceiling: most, obstacle: "post" }))
}

test "each refusal says where the trouble is" {
  expect "{RouteRefusal.out_of_reach(:end, at(400_001, 5), reach)}"
    == "the move's end, at (400001, 5) µm, is outside the gantry's reach of "
      + "x 0 to 400000, y 0 to 300000"
  expect "{RouteRefusal.blocked(:start, too_tall)}"
    == "the move can't go straight, and a detour is blocked at its start, "
      + "where it needs the deck's margin on every side: {too_tall}"
  expect "{RouteRefusal.no_way_round(too_tall)}"
    == "there's no way round within the gantry's reach, and the move can't go straight: {too_tall}"
}

test "a detour among plates that are slightly out of line passes just beside the tall one" {
  deck = Deck.new(200_000, hundred_plates(drift: 5, too_tall: [55]))
  move = Move { from: at(664_000, 593_000), to: at(964_000, 593_000) }
  expect deck.route_move(loaded_tool, reach_of_plates, move)
    == by_way_of(move, [at(664_000, 505_274), at(964_000, 505_274)], [169_350; 3])
}
