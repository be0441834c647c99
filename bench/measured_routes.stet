// Routes moves among 100 plates in rows, as a lab would give them after measuring each one.
import random
import travelheight { Deck, Footprint, Labware, Move, Point, Routing }
import ../tests/samples { hundred_plates, loaded_tool, reach_of_plates }

fn stop_over(n: Size) -> Point {
  Point { x: 150_000 * (n % 10) + 64_000, y: 110_000 * (n / 10) + 43_000 }
}

// From each plate that can be cleared to every other.
fn every_move(labware: [Labware]) -> List<Move> {
  var stops = List<Point>()
  for n, item in labware {
    if item.height < 45_000 { stops.push(stop_over(n)) }
  }

  stops.flat_map(from => stops.filter(to => to != from).map(to => Move { from, to }))
}

fn count_with(routings: [Routing], leg_count: Size) -> Int {
  routings.count(routing => routing is :route(legs) and legs.size == leg_count)
}

// Returns none if it took too long.
fn route_within(limit: Duration, name: Str, labware: [Labware], moves: [Move]) -> List<Routing>? {
  deck = Deck.new(200_000, labware)
  started = Clock.monotonic()
  routings = deck.route(loaded_tool, reach_of_plates, moves)
  took = Clock.monotonic() - started
  Console.print("{name}: {moves.size} moves took {took}, and are allowed {limit}")
  if took < limit { routings } else { none }
}

// Takes how far each plate is out of line beyond the last, and how many moves take 1, 2 and 3 legs.
fn routes_every_move_in_time(name: Str, drift: Int, counts: [Int]) -> Bool {
  labware = hundred_plates(drift, too_tall: [55])
  routings = route_within(20s, name, labware, every_move(labware)) else return false
  found = [1, 2, 3].map(legs => count_with(routings, legs))
  Console.print("{name}: {found} had one, two and three legs")
  routings.size == 9_702 and found == counts
}

// Every position, size and height is up to half a millimetre out, and some items are deep blocks.
fn measured(item: Labware, edit rng: random.Rng) -> Labware {
  Footprint { x, y, width, depth } = item.footprint
  Labware {
    name: item.name,
    footprint: Footprint {
      x: x + rng.below(500),
      y: y + rng.below(500),
      width: width + rng.below(500),
      depth: depth + rng.below(500),
    },
    height: item.height + rng.below(2) * 30_000 + rng.below(500),
  }
}

// Each move is one that can't go straight. This allows 40 ms for each, which leaves room for the
// scripts that run beside this one, but is far too little to search the whole grid.
fn routes_drawn_deck_in_time(seed: u64) -> Bool {
  var rng = random.new(seed)
  too_tall = List.filled_by(1 + rng.below(5), _ => rng.below(100))
  labware = hundred_plates(drift: 0, too_tall).map(plate => measured(plate, edit rng))
  deck = Deck.new(200_000, labware)
  var moves = every_move(labware).filter(move => deck.plan_move(loaded_tool, move) is :refused(_))
  rng.shuffle(edit moves)
  moves.truncate(100)
  routings = route_within(moves.size * 40ms, "drawn deck {seed}", labware, moves) else return false
  routings.all(routing => routing is :route(_))
}

fn main() -> u8 {
  var results: List<Bool> = [
    routes_every_move_in_time("in line", drift: 0, counts: [8_016, 1_606, 80]),
    routes_every_move_in_time("measured", drift: 5, counts: [8_038, 1_584, 80]),
  ]

  for seed in 0..8 { results.push(routes_drawn_deck_in_time(u64(seed))) }
  if results.has(false) { 1 } else { 0 }
}
