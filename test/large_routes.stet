// Routes moves on decks of 100 items that are as hard as they can be made. No two edges line up,
// and the tool and its load have different outlines, so the grid has 400 lines each way.
import travelheight { Deck, Footprint, Labware, Length, Load, Move, Point, Reach, Routing, Tool }

const tall = 98_000
const reach = Reach { min_x: -500_000, max_x: 9_000_000, min_y: -500_000, max_y: 9_000_000 }

const move = Move {
  from: Point { x: -400_000, y: -400_000 },
  to: Point { x: 8_500_000, y: 8_500_000 },
}

const tool = Tool {
  length: 100_000,
  footprint: Footprint.centered(20_000, 8_000),
  load: :carrying(Load { overhang: 0, footprint: Footprint.centered(6_000, 22_000) }),
}

fn item(i: Int, x: Int, y: Int, width: Length, depth: Length, height: Length) -> Labware {
  Labware { name: "item {i}", footprint: Footprint { x, y, width, depth }, height }
}

// Small items that leave nearly all of the grid open. The first is on the straight path.
fn scattered(count: Size) -> List<Labware> {
  List.filled_by(count, i => {
    height = if i % 5 == 0 { tall } else { i * 900 }
    item(i, i * 80_021, i * 37 % count * 80_039, 30_000, 30_000, height)
  })
}

// Two walls shut the end into a corner of the reach, so the search has to try everywhere else.
fn walled_off() -> List<Labware> {
  scattered(98) + [
    item(98, 8_300_000, 8_300_000, 1_000_000, 10_000, tall),
    item(99, 8_300_000, 8_300_000, 10_000, 1_000_000, tall),
  ]
}

// Long, low items that overlap, so that every line crosses most of them.
fn stacked() -> List<Labware> {
  layers = List.filled_by(98, i => item(i, i * 40_001, i * 39_983, 4_000_000, 4_000_000, i * 900))
  layers + walled_off()[98..]
}

// Walls that reach in from alternate sides, so that the route has two legs for each.
fn maze() -> List<Labware> {
  List.filled_by(100, i => {
    y = if i % 2 == 0 { -1_000_000 - i * 7 } else { i * 101 }
    item(i, i * 80_000, y, 10_000, 9_500_000, tall)
  })
}

// Takes the number of legs to expect, which is 0 if there's no way round.
fn routes_in_time(name: Str, labware: [Labware], leg_count: Size) -> Bool {
  deck = Deck.new(200_000, labware)
  started = Clock.monotonic()
  routing = deck.route_move(tool, reach, move)
  took = Clock.monotonic() - started
  is_right = match routing {
    :route(legs) => legs.size == leg_count
    :refused(refusal) => refusal is :no_way_round(_) and leg_count == 0
  }

  Console.print("{name}: {took}{if is_right { "" } else { ", and the answer is wrong" }}")

  // This limit is loose, since the scripts run side by side, and may not be optimized.
  is_right and took < 10s
}

fn main() -> u8 {
  results = [
    routes_in_time("scattered", scattered(100), 2),
    routes_in_time("walled off", walled_off(), 0),
    routes_in_time("stacked", stacked(), 0),
    routes_in_time("maze", maze(), 201),
  ]

  if results.has(false) { 1 } else { 0 }
}
