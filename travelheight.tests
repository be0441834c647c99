// An item with a standard plate's footprint, in a row along the X axis.
fn in_slot(slot: u8, name: Str, height: Length) -> Labware {
  Labware {
    name,
    footprint: Footprint { x: 200_000 * Int(slot), y: 0, width: 127_760, depth: 85_480 },
    height,
  }
}

const row: List<Labware> = [
  in_slot(1, "plate", 14_000),
  in_slot(2, "block", 44_000),
  in_slot(3, "reservoir", 42_000),
]

test "a deck keeps its layout, and has a 5 mm margin unless it asks for more" {
  deck = Deck.new(200_000, row)
  expect deck.ceiling == 200_000 and deck.labware == row and deck.margin == 5_000
  expect Deck.new(200_000, row, margin: 8_000).margin == 8_000
}

test "a deck can't ask for less than the standard margin" {
  expect Margin.of(5_000) == 5_000
  expect Margin.of(4_999) is none
}

test "two items can't share a name" {
  expect Deck.new(200_000, row + [in_slot(4, "plate", 1)]) fails DuplicateName { name: "plate" }
  expect "{DuplicateName { name: "plate" }}" == "two items on the deck are named plate"
}

const pipette = Tool {
  length: 100_000,
  footprint: Footprint.centered(10_000, 70_000),
  load: :empty,
}

// A move along the row, between the middles of two slots.
fn along_row(from_slot: u8, to_slot: u8) -> Move {
  Move {
    from: Point { x: 200_000 * Int(from_slot) + 64_000, y: 43_000 },
    to: Point { x: 200_000 * Int(to_slot) + 64_000, y: 43_000 },
  }
}

test "a move clears the tallest item under its path, and ignores the rest" {
  deck = Deck.new(200_000, each(row, row.reversed()))
  expect deck.plan_move(pipette, along_row(0, 1)) == :travel_at(119_000)
  expect deck.plan_move(pipette, along_row(1, 3)) == :travel_at(149_000)
  expect deck.plan_move(pipette, along_row(4, 3)) == :travel_at(147_000)
}

test "a move over nothing still keeps the margin from the deck" {
  expect Deck.new(200_000, row).plan_move(pipette, along_row(4, 5)) == :travel_at(105_000)
  expect Deck.new(200_000, [], 8_000).plan_move(pipette, along_row(1, 3)) == :travel_at(108_000)
}

test "a move may reach the ceiling, and is refused one micrometre past it" {
  expect Deck.new(149_000, row).plan_move(pipette, along_row(1, 3)) == :travel_at(149_000)
  expect Deck.new(148_999, row).plan_move(pipette, along_row(1, 3))
    == :refused(Refusal { needed: 149_000, ceiling: 148_999, obstacle: "block" })
}

test "a tool that's too long for the bare deck is refused, with no item to blame" {
  expect Deck.new(104_999, row).plan_move(pipette, along_row(4, 5))
    == :refused(Refusal { needed: 105_000, ceiling: 104_999, obstacle: none })
}

test "of two items that need the same height, a refusal names the one listed first" {
  deck = Deck.new(0, [in_slot(2, "far", 44_000), in_slot(1, "near", 44_000)])
  expect deck.plan_move(pipette, along_row(0, 3)) is :refused(refusal) and refusal.obstacle == "far"
}

test "an item that needs no more height than the bare deck isn't blamed" {
  var deck = Deck.new(0, [in_slot(1, "mat", 4_500)])
  deck.shrink_margin("mat", 500)
  expect deck.plan_move(pipette, along_row(1, 1))
    == :refused(Refusal { needed: 105_000, ceiling: 0, obstacle: none })
}

test "a refusal says what's in the way" {
  refusal = Refusal { needed: 9, ceiling: 8, obstacle: "block" }
  expect "{refusal}" == "clearing block needs Z = 9 µm, but the ceiling is 8 µm"
  expect "{Refusal { ..refusal, obstacle: none }}".starts_with("clearing the deck needs")
}

fn carrying(overhang: Length, footprint: Footprint) -> Tool {
  Tool { ..pipette, load: :carrying(Load { overhang, footprint }) }
}

test "a load adds its overhang to the tool's length" {
  deck = Deck.new(200_000, row)
  with_tips = carrying(50_000, Footprint.centered(5_000, 68_000))
  expect deck.plan_move(with_tips, along_row(1, 3)) == :travel_at(199_000)
  expect deck.plan_move(with_tips, along_row(4, 5)) == :travel_at(155_000)
}

test "a wide load clears an item that the tool alone would miss" {
  with_tray = carrying(1_000, Footprint.centered(300_000, 80_000))
  expect Deck.new(200_000, row).plan_move(with_tray, along_row(0, 1)) == :travel_at(150_000)
}

test "an item that only the tool passes over is cleared by the load's bottom too" {
  with_far_load = carrying(1_000, Footprint { x: 0, y: 500_000, width: 1, depth: 1 })
  expect Deck.new(200_000, row).plan_move(with_far_load, along_row(1, 3)) == :travel_at(150_000)
}

test "the largest lengths add up without overflow" {
  most = sweep.max_length
  deck = Deck.new(most, [in_slot(1, "tower", most)], most)
  tool = Tool { ..carrying(most, pipette.footprint), length: most }
  expect deck.plan_move(tool, along_row(0, 2))
    == :refused(Refusal { needed: 4 * most, ceiling: most, obstacle: "tower" })
}

test "a widened tool or load clears an item that's beside its path" {
  deck = Deck.new(200_000, row)

  // The move ends 136,000 short of the block.
  (tool, gap) = each((pipette, 131_000), (carrying(0, Footprint.centered(200_000, 0)), 36_000))
  expect deck.plan_widened(tool, along_row(0, 1), side: gap - 1) == :travel_at(119_000)
  expect deck.plan_widened(tool, along_row(0, 1), side: gap) == :travel_at(149_000)
}

test "the terrain gives a move along an axis the height that the widened planner does" (
  labware: List<Labware>,
  tool: Tool,
  margin: Margin,
  move: Move,
) {
  named = List.filled_by(labware.size, i => Labware { ..labware[i], name: "item {i}" })
  deck = Deck.new(sweep.max_length, named, margin)
  corner = Point { x: move.to.x, y: move.from.y }
  for leg in [Move { ..move, to: corner }, Move { ..move, from: corner }] {
    height = deck.terrain_for(tool).height_for(leg)
    match deck.plan_widened(tool, leg, side: margin) {
      :travel_at(z) => expect height == z
      :refused(_) => expect height is none
    }
  }
}

test "a plan answers every move in order, even after a refusal" {
  deck = Deck.new(148_000, row)
  expect deck.plan(pipette, []).is_empty()
  expect deck.plan(pipette, [along_row(0, 1), along_row(1, 3), along_row(3, 4)]) == [
    :travel_at(119_000),
    :refused(Refusal { needed: 149_000, ceiling: 148_000, obstacle: "block" }),
    :travel_at(147_000),
  ]
}

test "shrinking a block's margin lets a refused move through" {
  var deck = Deck.new(145_000, row)
  expect deck.plan_move(pipette, along_row(1, 2)) is :refused(_)
  deck.shrink_margin("block", 1_000)
  expect deck.plan_move(pipette, along_row(1, 2)) == :travel_at(145_000)
}

test "a shorter item keeps its whole margin, beside a taller one whose margin is shrunk" {
  var deck = Deck.new(145_000, row)
  deck.shrink_margin("block", 500)
  expect deck.plan_move(pipette, along_row(1, 3))
    == :refused(Refusal { needed: 147_000, ceiling: 145_000, obstacle: "reservoir" })
}

test "the deck's surface keeps its whole margin, under a thin item whose margin is shrunk" {
  var deck = Deck.new(200_000, [in_slot(1, "mat", 1_000)])
  deck.shrink_margin("mat", 500)
  expect deck.plan_move(pipette, along_row(1, 1)) == :travel_at(105_000)
}

test "a margin below the floor, above the deck's or for no item is refused, and changes nothing" {
  var deck = Deck.new(200_000, row)
  deck.shrink_margin("block", 500)
  expect deck.shrink_margin("block", each(499, 0, -1, Int.min_value())) fails :below_floor
  expect deck.shrink_margin("block", 5_001) fails :above_deck_margin
  expect deck.shrink_margin("Block", 1_000) fails :unknown_labware("Block")
  expect deck.margin_for("block") == 500
}

test "a later margin replaces an earlier one, up to the deck's own" {
  var deck = Deck.new(200_000, row, margin: 8_000)
  deck.shrink_margin("block", 500)
  deck.shrink_margin("block", 8_000)
  expect deck.plan_move(pipette, along_row(1, 2)) == :travel_at(152_000)
}

expect "{ShrinkError.below_floor}" == "a margin can't be less than 500 µm"
expect "{ShrinkError.above_deck_margin}" == "a shrunk margin can't be more than the deck's own"
expect "{ShrinkError.unknown_labware("lid")}" == "no item on the deck is named lid"
