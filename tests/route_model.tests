// Compares routes with a slow model of README.md's rules for them. Every edge in this world is at a
// multiple of 5 mm, so the model tries each leg between those, and a micrometre to either side of
// them. It asks `plan_move` about each, with a tool that really is wider.
import random
import travelheight {
  Deck, Footprint, Labware, Leg, Load, Move, MoveEnd, Point, Reach, Routing, Tool,
}

const cell = 5_000
const cells = 12
const side = cells * cell
const reach = Reach { min_x: 0, max_x: side, min_y: 0, max_y: side }

// On either axis: 0, 1, 4_999, 5_000, 5_001 and so on, up to `side`.
const positions = List.filled_by(3 * cells + 1, i => (i + 1) / 3 * cell + (i + 1) % 3 - 1)

fn widened(footprint: Footprint, by: Int) -> Footprint {
  Footprint {
    x: footprint.x - by,
    y: footprint.y - by,
    width: footprint.width + 2 * by,
    depth: footprint.depth + 2 * by,
  }
}

fn widened_tool(tool: Tool, by: Int) -> Tool {
  Tool {
    length: tool.length,
    footprint: widened(tool.footprint, by),
    load: match tool.load {
      :empty => :empty
      :carrying(load) => :carrying(Load { ..load, footprint: widened(load.footprint, by) })
    },
  }
}

fn length_of(move: Move) -> Int {
  (move.to.x - move.from.x).abs() + (move.to.y - move.from.y).abs()
}

fn is_along_an_axis(move: Move) -> Bool { (move.from.x == move.to.x) != (move.from.y == move.to.y) }

// Its length, its number of legs and its highest leg.
type Score = (Int, Int, Int)

// Adds one more leg to every detour so far, in every way, until that improves none.
fn best_score(deck: Deck, wide: Tool, move: Move) -> Score? {
  var best = Map<Point, Score>(), improved: List<Point> = [move.from]
  best[move.from] = (0, 0, 0)
  while not improved.is_empty() {
    for from in replace(edit improved, []) {
      (length, legs, highest) = best.get(from) else panic("it was improved")
      for to in positions.flat_map(n => [Point { ..from, x: n }, Point { ..from, y: n }]) {
        leg = Move { from, to }
        :travel_at(z) = deck.plan_move(wide, leg) else continue
        score: Score = (length + length_of(leg), legs + 1, max(highest, z))
        if best.get(to) is some(known) and known <= score { continue }
        best[to] = score
        improved.push_unique(to)
      }
    }
  }

  best.get(move.to)
}

fn expect_detour(deck: Deck, wide: Tool, move: Move, legs: [Leg], best: Score) {
  var here = move.from, highest = 0
  for leg in legs {
    expect leg.move.from == here and is_along_an_axis(leg.move)
    expect deck.plan_move(wide, leg.move) == :travel_at(leg.height)
    here = leg.move.to
    expect 0 <= here.x <= side and 0 <= here.y <= side
    highest = max(highest, leg.height)
  }

  expect here == move.to
  expect (legs.sum(leg => length_of(leg.move)), Int(legs.size), highest) == best
}

// Checks one move's routing, and says which rule applied.
fn check(deck: Deck, tool: Tool, move: Move) -> Text {
  routing = deck.route_move(tool, reach, move)
  for (which, point) in [(MoveEnd.start, move.from), (MoveEnd.end, move.to)] {
    if 0 <= point.x <= side and 0 <= point.y <= side { continue }
    expect routing == :refused(:out_of_reach(which, point, reach))
    return "out of reach"
  }

  straight = match deck.plan_move(tool, move) {
    :travel_at(height) => {
      expect routing == :route([Leg { move, height }])
      return "straight"
    }
    :refused(refusal) => refusal
  }

  wide = widened_tool(tool, deck.margin)
  for (which, point) in [(MoveEnd.start, move.from), (MoveEnd.end, move.to)] {
    :refused(refusal) = deck.plan_move(wide, Move { from: point, to: point }) else continue
    expect routing == :refused(:blocked(which, refusal))
    return "blocked"
  }

  best = best_score(deck, wide, move) else {
    expect routing == :refused(:no_way_round(straight))
    return "no way round"
  }

  :route(legs) = routing else panic("a detour was missed")
  expect_detour(deck, wide, move, legs, best)
  "{min(legs.size, 4)} legs"
}

// It may lie on either side of the gantry's position.
fn any_part(edit rng: random.Rng) -> Footprint {
  Footprint {
    x: -rng.below(2) * cell,
    y: -rng.below(2) * cell,
    width: rng.below(4) / 3 * cell,
    depth: rng.below(4) / 3 * cell,
  }
}

// Now and then it's a micrometre out of reach.
fn any_point(edit rng: random.Rng) -> Point {
  x = if rng.below(40) == 0 { side + 1 } else { positions[rng.below(positions.size)] }
  Point { x, y: positions[rng.below(positions.size)] }
}

// About half of the items are too tall, and some heights and margins differ by just enough to tie.
fn any_deck(edit rng: random.Rng) -> Deck {
  labware = List.filled_by(4 + rng.below(8), i => Labware {
    name: "item {i}",
    footprint: Footprint {
      x: rng.below(cells + 1) * cell,
      y: rng.below(cells + 1) * cell,
      width: rng.below(2) * rng.below(5) * cell,
      depth: rng.below(2) * rng.below(5) * cell,
    },
    height: rng.below(8) * 2_000,
  })

  margin = if rng.below(8) == 0 { 2 * cell } else { cell }
  var deck = Deck.new(8_000 + margin, labware, margin)
  deck.shrink_margin("item 0", margin - rng.below(3) * 2_000)
  deck
}

test "a route agrees with trying every leg" {
  var rng = random.new(1), seen = Map<Text, Int>()
  for _ in 0..500 {
    deck = any_deck(edit rng)
    load = Load { overhang: 1_000, footprint: any_part(edit rng) }
    tool = Tool {
      length: 1_000,
      footprint: any_part(edit rng),
      load: if rng.below(3) == 0 { :carrying(load) } else { :empty },
    }

    for _ in 0..10 {
      seen.increment(check(deck, tool, Move { from: any_point(edit rng), to: any_point(edit rng) }))
    }
  }

  // The world is varied enough to reach every rule.
  for outcome in [
    "out of reach", "straight", "blocked", "no way round", "2 legs", "3 legs", "4 legs",
  ] {
    expect (seen.get(outcome) else 0) >= 5
  }
}
