// Saves a deck as JSON text.
part of travelheight

// A deck's file. Nothing in it is optional or has a default, so no slip is filled in.
data DeckFile { ceiling: Number<Length>, margin: Number<Margin>, labware: List<ItemEntry> }

DeckFile is Json { is_saved = true }

data ItemEntry {
  name: Text,
  footprint: FootprintEntry,
  height: Number<Length>,
  margin: Number<Length>,
}

data FootprintEntry {
  x: Number<Coordinate>,
  y: Number<Coordinate>,
  width: Number<Length>,
  depth: Number<Length>,
}

// A number that's never in quotation marks. A plain integer wouldn't do, since even strict decoding
// reads one of 2^53 or more from a string.
type Number<T> = | bare(T)

Number<T: Json> is Json { tag = :untagged }

// Returns the text of the deck's file, which gives each item with the margin in force above it.
// It's one line, since `json.pretty` isn't proved never to panic.
pub fn Deck.to_json(self) -> Text { json.encode(@as_file()) }

fn Deck.as_file(self) -> DeckFile {
  DeckFile {
    ceiling: :bare(@ceiling),
    margin: :bare(@margin),
    labware: @labware.map(item => ItemEntry.of(item, @margin_for(item.name))),
  }
}

fn ItemEntry.of(item: Labware, margin: Length) -> ItemEntry {
  Footprint { x, y, width, depth } = item.footprint
  ItemEntry {
    name: item.name,
    footprint: FootprintEntry {
      x: :bare(x),
      y: :bare(y),
      width: :bare(width),
      depth: :bare(depth),
    },
    height: :bare(item.height),
    margin: :bare(margin),
  }
}
