// Each item keeps its own margin, even where several stand in the same place.
import travelheight { Deck, Labware, Refusal }
import ./samples { block, loaded_tool, over_block }

test "a plate sets the height once its lid's margin is shrunk, until its own is too" {
  plate = Labware { ..block, name: "plate", height: 14_350 }
  lid = Labware { ..block, name: "lid", height: 17_000 }
  var deck = Deck.new(200_000, [plate, lid])
  expect deck.plan_move(loaded_tool, over_block) == :travel_at(172_000)
  deck.shrink_margin("lid", 500)
  expect deck.plan_move(loaded_tool, over_block) == :travel_at(169_350)
  deck.shrink_margin("plate", 500)
  expect deck.plan_move(loaded_tool, over_block) == :travel_at(167_500)
}

test "a shrunk margin belongs to one exact name, and any other has the deck's own" {
  var deck = Deck.new(200_000, [block, Labware { ..block, name: "Block" }], margin: 8_000)
  deck.shrink_margin("block", 1_000)
  expect deck.margin_for("block") == 1_000
  expect deck.margin_for(each("Block", "lid")) == 8_000
  expect deck.plan_move(loaded_tool, over_block)
    == :refused(Refusal { needed: 202_000, ceiling: 200_000, obstacle: "Block" })
}
