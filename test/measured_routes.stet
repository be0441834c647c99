// Routes moves among 100 plates in rows, as a lab would give them after measuring each one.
import travelheight { Deck, Footprint, Labware, Load, Move, Point, Reach, Routing, Tool }

const reach = Reach { min_x: 0, max_x: 1_500_000, min_y: 0, max_y: 1_100_000 }

// README.md's tool and tips.
const tool = Tool {
  length: 100_000,
  footprint: Footprint.centered(20_000, 80_000),
  load: :carrying(Load { overhang: 50_000, footprint: Footprint.centered(6_000, 69_000) }),
}

// The plate is this far out of line on both axes.
fn plate(n: Size, offset: Int, is_tall: Bool) -> Labware {
  Labware {
    name: "plate {n}",
    footprint: Footprint {
      x: 150_000 * (n % 10) + offset,
      y: 110_000 * (n / 10) + offset,
      width: 127_760,
      depth: 85_480,
    },
    height: if is_tall { 98_000 } else { 14_350 },
  }
}

fn stop_over(n: Size) -> Point {
  Point { x: 150_000 * (n % 10) + 64_000, y: 110_000 * (n / 10) + 43_000 }
}

// From each plate that can be cleared to every other.
fn every_move(labware: [Labware]) -> List<Move> {
  var stops = List<Point>()
  for n, item in labware {
    if item.height < 45_000 { stops.push(stop_over(n)) }
  }

  stops.flat_map(from => stops.filter(to => to != from).map(to => Move { from, to }))
}

fn count_with(routings: [Routing], leg_count: Size) -> Int {
  routings.count(routing => routing is :route(legs) and legs.size == leg_count)
}

// Takes how far each plate is out of line beyond the last, and how many moves take 1, 2 and 3 legs.
fn routes_every_move_in_time(name: Str, drift: Int, counts: [Int]) -> Bool {
  deck = Deck.new(200_000, List.filled_by(100, n => plate(n, drift * n, is_tall: n == 55)))
  moves = every_move(deck.labware)
  started = Clock.monotonic()
  routings = deck.route(tool, reach, moves)
  took = Clock.monotonic() - started
  is_right = moves.size == 9_702 and [1, 2, 3].map(legs => count_with(routings, legs)) == counts

  Console.print("{name}: {took}{if is_right { "" } else { ", and the answer is wrong" }}")
  is_right and took < 20s
}

fn main() -> u8 {
  results = [
    routes_every_move_in_time("in line", drift: 0, counts: [8_016, 1_606, 80]),
    routes_every_move_in_time("measured", drift: 5, counts: [8_038, 1_584, 80]),
  ]

  if results.has(false) { 1 } else { 0 }
}
