// Saves and reads a deck of 10,000 items with every margin shrunk, which is far more than a real
// deck has, and refuses a file that's nested a million deep.
import travelheight { Deck, Footprint, Labware }

fn main() -> u8 {
  labware = List.filled_by(10_000, i => Labware {
    name: "item {i}",
    footprint: Footprint { x: i * 150_000, y: 0, width: 127_760, depth: 85_480 },
    height: 10_000 + i,
  })

  var deck = Deck.new(200_000, labware)
  for i, item in labware { deck.shrink_margin(item.name, 500 + i % 4_500) }

  text = deck.to_json()
  read = Deck.from_json_shrinking(text, Deck.shrink_margin)
  if read.labware != labware or read.to_json() != text {
    Log.line("the deck didn't read back")
    return 1
  }

  nested = text.replace(`"item 9999"`, "[".repeat(1_000_000) + "]".repeat(1_000_000))
  _ = Deck.from_json(nested) catch :malformed(_, _) { return 0 }
  Log.line("a nested file gave a deck")
  1
}
