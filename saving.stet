// Saves a deck as JSON text, and reads it back.
part of travelheight

// A deck's file. Nothing in it is optional or has a default, so no slip is filled in.
data DeckFile { ceiling: Number<Length>, margin: Number<Margin>, labware: List<ItemEntry> }

DeckFile is Json { is_saved = true }

data ItemEntry {
  name: Text,
  footprint: FootprintEntry,
  height: Number<Length>,
  margin: Number<Length>,
}

data FootprintEntry {
  x: Number<Coordinate>,
  y: Number<Coordinate>,
  width: Number<Length>,
  depth: Number<Length>,
}

// A number that's never in quotation marks. A plain integer wouldn't do, since even strict decoding
// reads one of 2^53 or more from a string.
type Number<T> = | bare(T)

Number<T: Json> is Json { tag = :untagged }

fn Number.value<T: Copy>(self) -> T {
  :bare(value) = self
  value
}

// Returns the text of the deck's file, which gives each item with the margin in force above it.
// It's one line, since `json.pretty` isn't proved never to panic.
pub fn Deck.to_json(self) -> Text { json.encode(@as_file()) }

fn Deck.as_file(self) -> DeckFile {
  DeckFile {
    ceiling: :bare(@ceiling),
    margin: :bare(@margin),
    labware: @labware.map(item => ItemEntry.of(item, @margin_for(item.name))),
  }
}

fn ItemEntry.of(item: Labware, margin: Length) -> ItemEntry {
  Footprint { x, y, width, depth } = item.footprint
  ItemEntry {
    name: item.name,
    footprint: FootprintEntry {
      x: :bare(x),
      y: :bare(y),
      width: :bare(width),
      depth: :bare(depth),
    },
    height: :bare(item.height),
    margin: :bare(margin),
  }
}

// `malformed` has a path such as labware[0].height, which is empty if the whole text is at fault.
// The other cases have the item's name.
pub type ReadError =
  | malformed(path: Text, reason: Text)
  | duplicate_name(Text)
  | margin_below_floor(Text)
  | margin_above_deck(Text)
  | margin_shrunk(Text)

ReadError is Shown {
  fn text(self) -> Text {
    match self {
      :malformed(path, reason) => if path.is_empty() {
        "the deck's file {reason}"
      } else {
        "{path} in the deck's file: {reason}"
      }
      :duplicate_name(name) => "{DuplicateName { name }}"
      :margin_below_floor(name) => "the margin above {name} can't be less than {margin_floor} µm"
      :margin_above_deck(name) => "the margin above {name} can't be more than the deck's own"
      :margin_shrunk(name) =>
        "the margin above {name} is less than the deck's own, which needs Deck.shrink_margin"
    }
  }
}

// Reads the deck that a file's text gives. A file with a shrunk margin is refused, or it would be a
// way round a lab's ban.
pub fn Deck.from_json(text: [u8]) -> Deck fails ReadError {
  Deck.from_json_shrinking(text, (_, _, _) => {})
}

// Reads a file that may have shrunk margins too. Pass `Deck.shrink_margin`, which a lab's build can
// forbid. This package mustn't call that function itself, or no program with the ban would build.
pub fn Deck.from_json_shrinking(
  text: [u8],
  shrink: fn(edit Deck, Str, Int) fails ShrinkError,
) -> Deck fails ReadError {
  file = json.decode_strict<DeckFile>(text) catch e { fail :malformed(e.path, "{e.reason}") }
  labware = file.labware.map(entry => entry.item())
  var deck = Deck.new(file.ceiling.value(), labware, file.margin.value()) catch e {
    fail :duplicate_name(e.name)
  }

  for entry in file.labware {
    margin = entry.margin.value()
    if margin < margin_floor { fail :margin_below_floor(entry.name) }
    if margin > deck.margin { fail :margin_above_deck(entry.name) }
    if margin < deck.margin {
      shrink(edit deck, entry.name, margin) catch _ { fail :margin_shrunk(entry.name) }
    }
  }

  // A margin that `shrink` left alone would make this a different deck from the one in the file.
  for entry in file.labware {
    if deck.margin_for(entry.name) != entry.margin.value() { fail :margin_shrunk(entry.name) }
  }

  deck
}

fn ItemEntry.item(self) -> Labware {
  FootprintEntry { x, y, width, depth } = @footprint
  Labware {
    name: @name,
    footprint: Footprint { x: x.value(), y: y.value(), width: width.value(), depth: depth.value() },
    height: @height.value(),
  }
}
