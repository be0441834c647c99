// Saves a deck as JSON text, and reads it back.
part of travelheight

// A deck's file. Nothing in it is optional or has a default, so no slip is filled in.
data DeckFile { ceiling: Number<Length>, margin: Number<Margin>, labware: List<ItemEntry> }

DeckFile is Json { is_saved = true }

data ItemEntry {
  name: Text,
  footprint: FootprintEntry,
  height: Number<Length>,

  // Its range depends on the deck's own margin, so `unshrunk_deck` checks that and words the error.
  margin: Number<Int>,
}

data FootprintEntry {
  x: Number<Coordinate>,
  y: Number<Coordinate>,
  width: Number<Length>,
  depth: Number<Length>,
}

// A number that's never in quotation marks. A plain integer wouldn't do, since even strict decoding
// reads one of 2^53 or more from a string.
type Number<T> = | bare(T)

Number<T: Json> is Json { tag = :untagged }

fn Number.value<T: Copy>(self) -> T {
  :bare(value) = self
  value
}

// Returns the text of the deck's file, which gives each item with the margin in force above it.
// It's one line, since `json.pretty` isn't proved never to panic.
pub fn Deck.to_json(self) -> Text {
  claim @is_given_by(result)

  json.encode(@as_file())
}

fn Deck.as_file(self) -> DeckFile {
  claim result.describes(self)

  DeckFile {
    ceiling: :bare(@ceiling),
    margin: :bare(@margin),
    labware: @labware.map(item => ItemEntry.of(item, @margin_for(item.name))),
  }
}

fn ItemEntry.of(item: Labware, margin: Length) -> ItemEntry {
  Footprint { x, y, width, depth } = item.footprint
  ItemEntry {
    name: item.name,
    footprint: FootprintEntry {
      x: :bare(x),
      y: :bare(y),
      width: :bare(width),
      depth: :bare(depth),
    },
    height: :bare(item.height),
    margin: :bare(margin),
  }
}

// `malformed` has a path such as labware[0].height, which is empty if the whole text is at fault.
// The other cases have the item's name.
pub type ReadError =
  | malformed(path: Text, reason: Text)
  | duplicate_name(Text)
  | margin_below_floor(Text)
  | margin_above_deck(Text)
  | margin_shrunk(Text)

ReadError is Shown {
  fn text(self) -> Text {
    match self {
      :malformed(path, reason) => if path.is_empty() {
        "the deck's file {reason}"
      } else {
        "{path} in the deck's file: {reason}"
      }
      :duplicate_name(name) => "{DuplicateName { name }}"
      :margin_below_floor(name) => "the margin above {name} can't be less than {margin_floor} µm"
      :margin_above_deck(name) => "the margin above {name} can't be more than the deck's own"
      :margin_shrunk(name) =>
        "the margin above {name} is less than the deck's own, which needs Deck.shrink_margin"
    }
  }
}

// Reads the deck that a file's text gives. A file with a shrunk margin is refused, or it would be a
// way round a lab's ban.
pub fn Deck.from_json(text: [u8]) -> Deck fails ReadError {
  claim if succeeds { result.is_given_by(text) }
  claim if succeeds {
    every name: Text { result.margin_for(name) == result.margin }
  }

  claim every file: DeckFile {
    if file.is_in(text) { succeeds == file.is_sound(floor: file.margin.value()) }
  }

  claim every file: DeckFile {
    if file.is_in(text) and succeeds { file.describes(result) }
  }

  file = DeckFile.decode(text)
  deck = file.unshrunk_deck()
  for entry in file.labware {
    if entry.margin.value() < deck.margin { fail :margin_shrunk(entry.name) }
  }

  deck
}

// Reads a file that may have shrunk margins too. Pass `Deck.shrink_margin`, which a lab's build can
// forbid. This package mustn't call that function itself, or no program with the ban would build.
pub fn Deck.from_json_shrinking(
  text: [u8],
  shrink: fn(edit Deck, Str, Int) fails ShrinkError,
) -> Deck fails ReadError {
  // What this does depends on `shrink`, so its claims are on a caller in proved.stet.
  file = DeckFile.decode(text)
  var deck = file.unshrunk_deck()

  // A caller could pass anything, so the proof tracks whether `shrink` has kept to the named item.
  spec var is_well_behaved = true
  for at, entry in file.labware {
    invariant if is_well_behaved {
      file.has_layout_of(deck) and every i, each in file.labware {
        deck.margin_for(each.name) == if i < at { each.margin.value() } else { deck.margin }
      }
    }

    margin = entry.margin.value()
    if margin < deck.margin {
      spec before = deck
      shrink(edit deck, entry.name, margin) catch _ { fail :margin_shrunk(entry.name) }
      spec is_well_behaved = is_well_behaved and deck.differs_only_above(entry.name, before)
    }

    // A caller's own `shrink` may do nothing, or set another margin. Without this check, that would
    // silently give a different deck from the one in the file.
    if deck.margin_for(entry.name) != margin { fail :margin_shrunk(entry.name) }
  }

  deck
}

fn DeckFile.decode(text: [u8]) -> DeckFile fails ReadError {
  json.decode_strict<DeckFile>(text) catch e { fail :malformed(e.path, "{e.reason}") }
}

// Checks the file's names and margins, and makes its deck with nothing shrunk yet.
fn DeckFile.unshrunk_deck(self) -> Deck fails ReadError {
  claim succeeds == @is_sound(floor: 500)
  claim if succeeds {
    @has_layout_of(result) and every name: Text { result.margin_for(name) == result.margin }
  }

  for entry in @labware {
    if entry.margin.value() < margin_floor { fail :margin_below_floor(entry.name) }
    if entry.margin.value() > @margin.value() { fail :margin_above_deck(entry.name) }
  }

  Deck.new(@ceiling.value(), @labware.map(entry => entry.item()), @margin.value()) catch e {
    fail :duplicate_name(e.name)
  }
}

fn ItemEntry.item(self) -> Labware {
  FootprintEntry { x, y, width, depth } = @footprint
  Labware {
    name: @name,
    footprint: Footprint { x: x.value(), y: y.value(), width: width.value(), depth: depth.value() },
    height: @height.value(),
  }
}

// Whether a lab could tell no difference between the two decks.
pub spec fn Deck.is_same_as(self, other: Deck) -> Bool {
  @ceiling == other.ceiling
    and @margin == other.margin
    and @labware == other.labware
    and every name: Text { @margin_for(name) == other.margin_for(name) }
}

// Whether the text is a file with no fault, that has just this deck's values.
pub spec fn Deck.is_given_by(self, text: [u8]) -> Bool {
  any file: DeckFile {
    file.is_in(text) and file.is_sound(floor: 500) and file.describes(self)
  }
}

// Whether the text is JSON of a deck's form that has these values, however it's spaced or ordered.
spec fn DeckFile.is_in(self, text: [u8]) -> Bool {
  is_utf8(json.unmarked(text)) and json.means_strictly(json.unmarked(text), self)
}

// Whether the file has just the deck's values, each in its own place.
spec fn DeckFile.describes(self, deck: Deck) -> Bool {
  @has_layout_of(deck)
    and every entry in @labware { entry.margin == :bare(deck.margin_for(entry.name)) }
}

// The same, apart from the items' margins.
spec fn DeckFile.has_layout_of(self, deck: Deck) -> Bool {
  @ceiling == :bare(deck.ceiling)
    and @margin == :bare(deck.margin)
    and @labware.size == deck.labware.size
    and every i, item in deck.labware {
      entry = @labware[i]
      entry.name == item.name
        and entry.footprint.x == :bare(item.footprint.x)
        and entry.footprint.y == :bare(item.footprint.y)
        and entry.footprint.width == :bare(item.footprint.width)
        and entry.footprint.depth == :bare(item.footprint.depth)
        and entry.height == :bare(item.height)
    }
}

// Whether no two items share a name, and each one's margin is from the floor up to the deck's own.
spec fn DeckFile.is_sound(self, floor: Int) -> Bool {
  every i, entry in @labware {
    floor <= entry.margin.value() <= @margin.value()
      and every j in 0..i { @labware[j].name != entry.name }
  }
}

spec fn Deck.differs_only_above(self, name: Str, other: Deck) -> Bool {
  @ceiling == other.ceiling
    and @margin == other.margin
    and @labware == other.labware
    and every item in @labware {
      item.name == name or @margin_for(item.name) == other.margin_for(item.name)
    }
}
