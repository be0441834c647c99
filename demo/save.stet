// Saves a deck in a file, reads it back and plans a move on it.
import io
import travelheight { Deck, Footprint, Labware, Move, Point, Tool }

fn main() {
  footprint = Footprint { x: 150_000, y: 0, width: 127_760, depth: 85_480 }
  block = Labware { name: "block", footprint, height: 44_000 }
  io.save("demo-deck.json", Deck.new(ceiling: 200_000, labware: [block]).to_json())

  // This could be another program, on another robot.
  deck = Deck.from_json(io.read("demo-deck.json"))

  tool = Tool { length: 150_000, footprint: Footprint.centered(20_000, 80_000), load: :empty }
  move = Move { from: Point { x: 0, y: 43_000 }, to: Point { x: 400_000, y: 43_000 } }
  match deck.plan_move(tool, move) {
    :travel_at(z) => Console.print("travel at {z}")
    :refused(refusal) => fail refusal
  }
}
