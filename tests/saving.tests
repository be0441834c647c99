// Saves decks, as a lab would.
import json
import travelheight { Deck, Footprint, Labware }

// README.md's first example, and the ticket's file for it.
const block = Labware {
  name: "block",
  footprint: Footprint { x: 150_000, y: 0, width: 127_760, depth: 85_480 },
  height: 44_000,
}

const block_json = `{"name": "block", `
  + `"footprint": {"x": 150000, "y": 0, "width": 127760, "depth": 85480}, `
  + `"height": 44000, "margin": 5000}`

fn file_of(items: [Text]) -> Text {
  `{"ceiling": 200000, "margin": 5000, "labware": [` + items.join(",\n") + "]}"
}

const file = file_of([block_json])

fn block_with_margin(margin: Int) -> Text {
  block_json.replace(`"margin": 5000`, `"margin": ` + "{margin}")
}

fn unspaced(text: Str) -> Text { text.words().list().join("") }

test "a deck is saved as the ticket's file, apart from spacing" {
  expect unspaced(Deck.new(200_000, [block]).to_json()) == unspaced(file)
  expect unspaced(Deck.new(200_000, []).to_json()) == unspaced(file_of([]))
}

const lid = Labware { ..block, name: "lid" }

test "items are saved in the deck's order, each with the margin in force above it" {
  var deck = Deck.new(200_000, [lid, block])
  deck.shrink_margin("block", 1_000)
  expect json.equals(
    deck.to_json(),
    file_of([block_json.replace("block", "lid"), block_with_margin(1_000)]),
  )
}

test "the text doesn't depend on how a deck came by its margins" {
  var one = Deck.new(200_000, [lid, block]), other = Deck.new(200_000, [lid, block])
  one.shrink_margin("lid", 5_000)
  expect one.to_json() == other.to_json()

  one.shrink_margin("lid", 600)
  one.shrink_margin("block", 700)
  other.shrink_margin("block", 700)
  other.shrink_margin("lid", 600)
  expect one.to_json() == other.to_json()
}
