// Plans three moves for a pipette with tips on. A deep-well block on a shaker is too tall to clear,
// until the integrator shrinks its margin.
import travelheight { Deck, Footprint, Labware, Length, Load, Move, Point, Tool }

fn in_slot(name: Str, x: Length, y: Length, height: Length) -> Labware {
  Labware { name, footprint: Footprint { x, y, width: 127_760, depth: 85_480 }, height }
}

fn print_plan(deck: Deck, tool: Tool, moves: [Move]) {
  for i, verdict in deck.plan(tool, moves) {
    match verdict {
      :travel_at(z) => Console.print("  move {i + 1}: travel at Z = {z} µm")
      :refused(refusal) => Console.print("  move {i + 1} is refused: {refusal}")
    }
  }
}

fn main() {
  var deck = Deck.new(ceiling: 250_000, labware: [
    in_slot("tip rack", 0, 0, 64_000),
    in_slot("reservoir", 150_000, 0, 31_000),
    in_slot("plate", 300_000, 0, 14_350),
    in_slot("deep-well block", 300_000, 120_000, 97_000),
  ])

  tips = Load { overhang: 50_000, footprint: Footprint.centered(6_000, 69_000) }
  pipette = Tool {
    length: 100_000,
    footprint: Footprint.centered(20_000, 80_000),
    load: :carrying(tips),
  }

  rack = Point { x: 64_000, y: 43_000 }
  reservoir = Point { x: 214_000, y: 43_000 }
  plate = Point { x: 364_000, y: 43_000 }
  block = Point { x: 364_000, y: 163_000 }
  moves = [
    Move { from: rack, to: reservoir },
    Move { from: reservoir, to: plate },
    Move { from: plate, to: block },
  ]

  Console.print("With the standard margin:")
  print_plan(deck, pipette, moves)

  // A lab's build can forbid this call, as README.md shows.
  deck.shrink_margin("deep-well block", 2_000)
  Console.print("With 2 mm over the deep-well block:")
  print_plan(deck, pipette, moves)
}
