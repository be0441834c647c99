// An item with a standard plate's footprint, in a row along the X axis.
fn in_slot(slot: u8, name: Str, height: Length) -> Labware {
  Labware {
    name,
    footprint: Footprint { x: 200_000 * Int(slot), y: 0, width: 127_760, depth: 85_480 },
    height,
  }
}

const row: List<Labware> = [
  in_slot(1, "plate", 14_000),
  in_slot(2, "block", 44_000),
  in_slot(3, "reservoir", 42_000),
]

test "a deck keeps its layout, and has a 5 mm margin unless it asks for more" {
  deck = Deck.new(200_000, row)
  expect deck.ceiling == 200_000 and deck.labware == row and deck.margin == 5_000
  expect Deck.new(200_000, row, margin: 8_000).margin == 8_000
}

test "a deck can't ask for less than the standard margin" {
  expect Margin.of(5_000) == 5_000
  expect Margin.of(4_999) is none
}

test "two items can't share a name" {
  expect Deck.new(200_000, row + [in_slot(4, "plate", 1)]) fails DuplicateName { name: "plate" }
  expect "{DuplicateName { name: "plate" }}" == "two items on the deck are named plate"
}
