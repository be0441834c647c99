// Saves decks and reads them back, as a lab would.
import json
import travelheight {
  Deck, Footprint, Labware, Leg, Length, Margin, Move, Point, Reach, ReadError, Refusal,
  ShrinkError, Verdict,
}
import ./samples { block, loaded_tool, over_block }

// The block as README.md shows it in a deck's file.
const block_json = `{"name": "block", `
  + `"footprint": {"x": 150000, "y": 0, "width": 127760, "depth": 85480}, `
  + `"height": 44000, "margin": 5000}`

fn file_of(items: [Text]) -> Text {
  `{"ceiling": 200000, "margin": 5000, "labware": [` + items.join(",\n") + "]}"
}

const file = file_of([block_json])

fn block_with_margin(margin: Int) -> Text {
  block_json.replace(`"margin": 5000`, `"margin": ` + "{margin}")
}

// A file for the block, on a deck with a higher ceiling and a margin of 8 mm.
fn roomy_file(block_margin: Str) -> Text {
  file
    .replace(`200000, "margin": 5000`, `250000, "margin": 8000`)
    .replace("5000}", block_margin + "}")
}

fn unspaced(text: Str) -> Text { text.words().list().join("") }

test "a deck is saved as README.md shows, apart from spacing" {
  expect unspaced(Deck.new(200_000, [block]).to_json()) == unspaced(file)
  expect unspaced(Deck.new(200_000, []).to_json()) == unspaced(file_of([]))
}

const lid = Labware { ..block, name: "lid" }

test "items are saved in the deck's order, each with the margin in force above it" {
  var deck = Deck.new(200_000, [lid, block])
  deck.shrink_margin("block", 1_000)
  expect json.equals(
    deck.to_json(),
    file_of([block_json.replace("block", "lid"), block_with_margin(1_000)]),
  )
}

test "the text doesn't depend on how a deck came by its margins" {
  var one = Deck.new(200_000, [lid, block]), other = Deck.new(200_000, [lid, block])
  one.shrink_margin("lid", 5_000)
  expect one.to_json() == other.to_json()

  one.shrink_margin("lid", 600)
  one.shrink_margin("block", 700)
  other.shrink_margin("block", 700)
  other.shrink_margin("lid", 600)
  expect one.to_json() == other.to_json()
}

fn verdict_from(text: Str) -> Verdict { Deck.from_json(text).plan_move(loaded_tool, over_block) }

fn refused(needed: Int, obstacle: Str) -> Verdict {
  :refused(Refusal { needed, ceiling: 200_000, obstacle })
}

fn expect_refusal(text: [u8], naming: Str) {
  expect Deck.from_json(text) fails e and "{e}".contains(naming)
  expect Deck.from_json_shrinking(text, Deck.shrink_margin) fails e and "{e}".contains(naming)
}

test "a saved deck reads back, plans the same, and is saved as the same text" {
  saved = Deck.new(200_000, [block]).to_json()
  text = each(saved, file, json.pretty(saved), "\u{feff}" + file + "\r\n")
  expect verdict_from(text) == :travel_at(199_000)
  expect Deck.from_json(text).to_json() == saved
}

test "an object's fields may be in any order" {
  sorted = json.sort_keys(file) else panic("the file is JSON")
  expect sorted.starts_with(`{"ceiling":200000,"labware":[{"footprint":{"depth"`)
  expect Deck.from_json(sorted).to_json() == unspaced(file)
}

test "margins that are edited by hand are in force" {
  expect verdict_from(file.replace(": 5000", ": 6000")) == :travel_at(200_000)
  expect verdict_from(file.replace(": 5000", ": 6001")) == refused(200_001, "block")
}

test "a deck that's read routes round what's too tall" {
  deck = Deck.from_json(file.replace("44000", "46000"))
  reach = Reach { min_x: 0, max_x: 400_000, min_y: 0, max_y: 300_000 }
  first = Point { x: 0, y: 130_481 }
  second = Point { x: 400_000, y: 130_481 }
  expect deck.route_move(loaded_tool, reach, over_block) == :route([
    Leg { move: Move { ..over_block, to: first }, height: 155_000 },
    Leg { move: Move { from: first, to: second }, height: 155_000 },
    Leg { move: Move { ..over_block, from: second }, height: 155_000 },
  ])
}

test "names and their order are kept exactly" {
  name = each(`tips "200 µl"`, "", " Block ", "a\\b\n\u{0}\u{1f9ea}")
  tall = Labware { ..block, height: 46_000 }
  saved = Deck.new(200_000, [Labware { ..tall, name }, tall]).to_json()
  expect Deck.from_json(saved).labware.map(item => item.name) == [name, "block"]
  expect verdict_from(saved) == refused(201_000, name)
}

test "a deck is bare only if its file lists no labware" {
  expect verdict_from(file_of([])) == :travel_at(155_000)
  expect_refusal(file_of([]).replace(`, "labware": []`, ""), naming: "labware")
  expect_refusal(file_of([]).replace("[]", each("null", `{}`, `""`)), naming: "labware")
}

test "a field that isn't in the form is refused" {
  expect_refusal(file.replace("labware", "labwear"), naming: "labwear")
  expect_refusal(file.replace(`"height"`, `"lid": 9000, "height"`), naming: "labware[0].lid")
  expect_refusal(file.replace(`"x"`, `"z": 0, "x"`), naming: "labware[0].footprint.z")
  expect_refusal(file.replace(`"ceiling"`, `"version": 1, "ceiling"`), naming: "version")
}

test "a field that's given twice is refused" {
  expect_refusal(file.replace("44000", `44000, "height": 0`), naming: "height")
  expect_refusal(file.replace("]", `], "labware": []`), naming: "labware")
}

test "a file that's empty, cut short anywhere or runs on is refused" {
  for size in 0..file.size { expect Deck.from_json(file[..size]) fails :malformed(_, _) }
  expect_refusal(each("", file[..file.size - 1], file + file), naming: "must be JSON")
}

test "a name that isn't whole UTF-8 is refused, and not mended" {
  expect Deck.from_json(file.bytes.replace("block", [0xb5])) fails :malformed(_, _)
  expect Deck.from_json(file.replace("block", `\ud83e`)) fails :malformed(_, _)
}

test "a huge height is read exactly" {
  expect verdict_from(file.replace("44000", "999999999999999999"))
    == refused(1_000_000_000_000_154_999, "block")
}

test "a height that's out of range or not a whole number is refused" {
  height = each(
    "1000000000000000001",
    "-1",
    "44000.5",
    `"44000"`,
    `"999999999999999999"`,
    "18446744073709595616",  // This is 2^64 + 44,000.
    "44000.0",
    "4.4e4",
  )

  expect_refusal(file.replace("44000", height), naming: "labware[0].height")
}

test "two items in a file can't share a name, however it's escaped" {
  twice = file_of([block_json, block_json.replace("block", each("block", `\u0062lock`))])
  expect Deck.from_json(twice) fails :duplicate_name("block")
  expect_refusal(twice, naming: "block")
}

test "a deck's margin below the standard one is refused" {
  expect_refusal(file_of([]).replace("5000", "4999"), naming: "margin")
}

test "a negative margin for the deck is refused with the least that it may be" {
  expect_refusal(
    file_of([]).replace("5000", "-1"),
    naming: "margin in the deck's file: must be 5000 to 1000000000000000000",
  )
}

test "both readers refuse an item's margin that's out of range by the item's name, however far out" {
  (margin, error, message) = each(
    (
      each(499, 0, -1, -5_000, -1_000_000_000_000_000_001),
      ReadError.margin_below_floor("block"),
      "the margin above block can't be less than 500 µm",
    ),
    (
      each(5_001, 1_000_000_000_000_000_001),
      ReadError.margin_above_deck("block"),
      "the margin above block can't be more than the deck's own",
    ),
  )

  text = file_of([block_with_margin(margin)])
  expect Deck.from_json(text) fails e and e == error
  expect Deck.from_json_shrinking(text, Deck.shrink_margin) fails e and e == error
  expect "{error}" == message
}

test "an item's margin is refused by its name while it fits in 64 bits, and then by its place" {
  (margin, message) = each(
    ("9223372036854775807", "the margin above block can't be more than the deck's own"),
    ("9223372036854775808", "labware[0].margin in the deck's file: is out of range"),
  )

  text = roomy_file(block_margin: margin)
  expect Deck.from_json(text) fails e and "{e}" == message
  expect Deck.from_json_shrinking(text, Deck.shrink_margin) fails e and "{e}" == message
}

test "a file can't shrink a margin by itself, even to 5 mm or more" {
  text = each(
    file_of([block_with_margin(4_999)]),
    file_of([block_with_margin(500)]),
    file.replace(`5000, "labware"`, `6000, "labware"`),
  )

  expect Deck.from_json(text) fails :margin_shrunk("block")
  expect "{ReadError.margin_shrunk("block")}"
    == "the margin above block is less than the deck's own, which needs Deck.shrink_margin"
}

test "a refusal says what's wrong, and where" {
  (text, message) = each(
    ("", "the deck's file must be JSON, but is empty"),
    (file.replace("44000", "null"), "labware[0].height in the deck's file: is null"),
    (file_of([block_json, block_json]), "two items on the deck are named block"),
  )

  expect Deck.from_json(text) fails e and "{e}" == message
}

test "a shrunk deck reads back for a caller that hands over the marked function" {
  var deck = Deck.new(200_000, [lid, Labware { ..block, height: 46_000 }])
  (margin, height) = each((500, 199_000), (4_000, 200_000))
  deck.shrink_margin("block", margin)
  read = Deck.from_json_shrinking(deck.to_json(), Deck.shrink_margin)
  expect read.margin_for("block") == margin and read.margin_for("lid") == 5_000
  expect read.plan_move(loaded_tool, over_block) == :travel_at(height)
  expect read.to_json() == deck.to_json()
}

test "an item that's read with less than the deck's margin keeps it, and the bare deck its own" {
  deck = Deck.from_json_shrinking(roomy_file(block_margin: "5000"), Deck.shrink_margin)
  over_nothing = Move { from: Point { x: 0, y: 200_000 }, to: Point { x: 400_000, y: 200_000 } }
  expect deck.plan(loaded_tool, [over_block, over_nothing])
    == [:travel_at(199_000), :travel_at(158_000)]
}

test "a file is refused if the caller's own function does nothing, fails or sets another margin" {
  text = file_of([block_with_margin(1_000)])
  expect Deck.from_json_shrinking(text, (_, _, _) => {}) fails :margin_shrunk("block")
  expect Deck.from_json_shrinking(
    text,
    (_, _, _) => fail ShrinkError.below_floor,
  ) fails :margin_shrunk("block")
  expect Deck.from_json_shrinking(
    text,
    (deck, name, _) => deck.shrink_margin(name, 2_000),
  ) fails :margin_shrunk("block")
}

test "a deck that's read can be shrunk like any other" {
  var deck = Deck.from_json(file)
  deck.shrink_margin("block", 1_000)
  expect deck.plan_move(loaded_tool, over_block) == :travel_at(195_000)
}

data Item { labware: Labware, above_floor: u16? }

// The items are numbered, so that no two share a name. Some are shrunk to this much above the
// floor.
fn deck_of(ceiling: Length, items: [Item], margin: Margin) -> Deck {
  labware = List.filled_by(items.size, i => Labware {
    ..items[i].labware,
    name: "{i} {items[i].labware.name}",
  })

  var deck = Deck.new(ceiling, labware, margin)
  for i, item in items {
    if item.above_floor is some(extra) {
      deck.shrink_margin(labware[i].name, min(500 + Int(extra), margin))
    }
  }

  deck
}

test "any deck reads back with the same layout, margins and text" (
  ceiling: Length,
  items: List<Item>,
  margin: Margin,
) {
  deck = deck_of(ceiling, items, margin)
  read = Deck.from_json_shrinking(deck.to_json(), Deck.shrink_margin)
  expect read.ceiling == ceiling and read.margin == margin and read.labware == deck.labware
  expect deck.labware.all(item => read.margin_for(item.name) == deck.margin_for(item.name))
  expect read.to_json() == deck.to_json()

  if deck.labware.first_where(item => deck.margin_for(item.name) < margin) is some(item) {
    expect Deck.from_json(deck.to_json()) fails :margin_shrunk(name) and name == item.name
  } else {
    expect Deck.from_json(deck.to_json()).to_json() == deck.to_json()
  }
}

// A place on a deck that's 255 cm square.
data Spot { x: u8, y: u8 }

fn Spot.point(self) -> Point { Point { x: 10_000 * Int(@x), y: 10_000 * Int(@y) } }

type Slots = List<(Spot, u8, u8?)> where it.size <= 20
type Ends = List<(Spot, Spot)> where it.size <= 10

// The heights are within 5 mm of what's too tall, so a margin decides whether there's a detour.
test "a deck that's read gives the plans and routes of the one that was saved" (
  slots: Slots,
  ends: Ends,
) {
  items = slots.map(((spot, extra, shrunk)) => Item {
    labware: Labware {
      name: "block",
      footprint: Footprint { ..block.footprint, x: spot.point().x, y: spot.point().y },
      height: 44_900 + 20 * Int(extra),
    },
    above_floor: shrunk.map(steps => 17 * u16(steps)),
  })

  deck = deck_of(200_000, items, 5_000)
  read = Deck.from_json_shrinking(deck.to_json(), Deck.shrink_margin)
  moves = ends.map(((from, to)) => Move { from: from.point(), to: to.point() })
  reach = Reach { min_x: 0, max_x: 2_500_000, min_y: 0, max_y: 2_500_000 }
  expect read.plan(loaded_tool, moves) == deck.plan(loaded_tool, moves)
  expect read.route(loaded_tool, reach, moves) == deck.route(loaded_tool, reach, moves)
}

// Each number whose range is the same in every file, by the text that gives it and its path.
const fixed_range_numbers: List<(Text, Text)> = [
  (`"ceiling": 200000`, "ceiling"),
  (`"margin": 5000,`, "margin"),
  (`"x": 150000`, "labware[0].footprint.x"),
  (`"y": 0`, "labware[0].footprint.y"),
  (`"width": 127760`, "labware[0].footprint.width"),
  (`"depth": 85480`, "labware[0].footprint.depth"),
  (`"height": 44000`, "labware[0].height"),
]

// The range of an item's margin depends on the deck's, and has its own test above.
const numbers = fixed_range_numbers + [(`"margin": 5000}`, "labware[0].margin")]

fn file_with_number(member: Str, value: Str) -> Text {
  number = member.words().list()[1].trim_chars(ascii_set(",}"))
  file.replace(member, member.replace(number, value))
}

fn expect_malformed(text: Str, path: Str) {
  expect Deck.from_json(text) fails :malformed(at, _) and at == path
  expect Deck.from_json_shrinking(text, Deck.shrink_margin) fails :malformed(at, _) and at == path
}

test "every number is refused by its place if it's null, of the wrong kind or beyond 64 bits" {
  (member, path) = each(numbers)
  value = each(
    "null",
    "true",
    "[5000]",
    `{"bare": 5000}`,
    `"5000"`,
    `"999999999999999999"`,
    "5000.5",
    "18446744073709556616",  // This is 2^64 + 5,000.
  )

  expect_malformed(file_with_number(member, value), path)
}

test "a number that's outside its fixed range is refused by its place" {
  (member, path) = each(fixed_range_numbers)
  value = each("1000000000000000001", "-1000000000000000001")
  expect_malformed(file_with_number(member, value), path)
}

// The message, or none if the file is read.
fn refusal_of(member: Str, value: Int) -> Text? {
  _ = Deck.from_json_shrinking(file_with_number(member, "{value}"), Deck.shrink_margin) catch e {
    return "{e}"
  }

  none
}

test "a limit that an error gives is accepted, and the next number beyond it isn't" (drawn: Int) {
  (member, _) = each(numbers)
  value = each(drawn, -1, 0, 499, 4_999, 5_001, Int.min_value(), Int.max_value())
  message = refusal_of(member, value) else return
  for limit in message.words().filter_map(word => word.to_int()) {
    expect refusal_of(member, limit) is none
    expect refusal_of(member, limit - 1) is not none or refusal_of(member, limit + 1) is not none
  }
}

test "only a coordinate may be negative" {
  (member, path) = each(fixed_range_numbers)
  text = file.replace(member, member.replace(": 0", ": 1").replace(": ", ": -"))
  if path.ends_with(".x") or path.ends_with(".y") {
    expect Deck.from_json(text).to_json() == unspaced(text)
  } else {
    expect_refusal(text, naming: path)
  }
}

test "a file is refused if any field is left out, and the error names it" {
  (member, path) = each(
    (`"ceiling": 200000,`, "ceiling"),
    (`"margin": 5000,`, "margin"),
    (`"name": "block",`, "labware[0].name"),
    (
      `"footprint": {"x": 150000, "y": 0, "width": 127760, "depth": 85480},`,
      "labware[0].footprint",
    ),
    (`"x": 150000,`, "labware[0].footprint.x"),
    (`"y": 0,`, "labware[0].footprint.y"),
    (`"width": 127760,`, "labware[0].footprint.width"),
    (`, "depth": 85480`, "labware[0].footprint.depth"),
    (`"height": 44000,`, "labware[0].height"),
    (`, "margin": 5000}`, "labware[0].margin"),
  )

  text = file.replace(member, if member.ends_with("}") { "}" } else { "" })
  expect Deck.from_json(text) fails :malformed(at, "is needed") and at == path
}

test "an item, its name or its footprint can't be null or of another kind" {
  value = each("null", "7", "[]")
  footprint = `{"x": 150000, "y": 0, "width": 127760, "depth": 85480}`
  expect_refusal(file_of([value]), naming: "labware[0]")
  expect_refusal(file.replace(`"block"`, value), naming: "labware[0].name")
  expect_refusal(file.replace(footprint, value), naming: "labware[0].footprint")
}
