// Routes a move round a cycler that's too tall to clear. README.md shows this program.
import travelheight { Deck, Footprint, Labware, Move, Point, Reach, Tool }

fn main() {
  footprint = Footprint { x: 150_000, y: 100_000, width: 100_000, depth: 100_000 }
  cycler = Labware { name: "cycler", footprint, height: 98_000 }
  deck = Deck.new(ceiling: 200_000, labware: [cycler])

  tool = Tool { length: 100_000, footprint: Footprint.centered(20_000, 20_000), load: :empty }
  reach = Reach { min_x: 0, max_x: 400_000, min_y: 0, max_y: 300_000 }
  move = Move { from: Point { x: 50_000, y: 140_000 }, to: Point { x: 350_000, y: 140_000 } }

  legs = match deck.route_move(tool, reach, move) {
    :route(legs) => legs
    :refused(refusal) => fail refusal
  }

  for leg in legs {
    Console.print("go to Z = {leg.height}, and then to ({leg.move.to.x}, {leg.move.to.y})")
  }
}
