// Plans 100,000 moves over 1,024 items, which is far more than a real deck or method has.
import travelheight { Deck, Footprint, Labware, Length, Move, Point, Tool }

const side = 32
const pitch = 150_000

// Items get taller with each row and column, so the tallest on a path is the one where it starts.
fn height_at(column: Int, row: Int) -> Length { 10_000 + row * side + column }

fn middle_of(column: Int, row: Int) -> Point {
  Point { x: column * pitch + 60_000, y: row * pitch + 40_000 }
}

fn main() -> u8 {
  labware = List.filled_by(side * side, i => Labware {
    name: "item {i}",
    footprint: Footprint {
      x: i % side * pitch,
      y: i / side * pitch,
      width: 127_760,
      depth: 85_480,
    },
    height: height_at(i % side, i / side),
  })

  // Every move ends at the first item.
  moves = List.filled_by(100_000, i => Move {
    from: middle_of(i % side, i / side % side),
    to: middle_of(0, 0),
  })

  tool = Tool { length: 100_000, footprint: Footprint.centered(9_000, 9_000), load: :empty }
  verdicts = Deck.new(200_000, labware).plan(tool, moves)
  for i in 0..moves.size {
    if verdicts[i] != :travel_at(height_at(i % side, i / side % side) + 105_000) {
      Log.line("move {i} has the wrong height")
      return 1
    }
  }

  0
}
