// Plans one move over a block, for a tool with tips on. This is README.md's first example.
import travelheight { Deck, Footprint, Labware, Load, Move, Point, Tool }

fn main() {
  footprint = Footprint { x: 150_000, y: 0, width: 127_760, depth: 85_480 }
  block = Labware { name: "block", footprint, height: 44_000 }
  deck = Deck.new(ceiling: 200_000, labware: [block])

  tips = Load { overhang: 50_000, footprint: Footprint.centered(6_000, 69_000) }
  body = Footprint.centered(20_000, 80_000)
  tool = Tool { length: 100_000, footprint: body, load: :carrying(tips) }  // or `load: :empty`
  move = Move { from: Point { x: 0, y: 43_000 }, to: Point { x: 400_000, y: 43_000 } }

  match deck.plan_move(tool, move) {
    :travel_at(z) => Console.print("travel at {z}")
    :refused(refusal) => fail refusal
  }
}
