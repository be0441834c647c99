// The harm that must never happen, in a lab's terms. These laws don't use the planner's own rule
// for a move, so a slip in that rule can't hide here too.

// The same line in travelheight.stet doesn't reach this file.
must be proved

import json { Json }
import ./sweep { Progress, is_over_at }
import ./travelheight { Deck, Footprint, Labware, Length, Margin, Move, Tool }

// Neither the tool nor its load ever comes within an item's margin of what's beneath it. Whatever
// has been shrunk, that leaves half a millimetre.
pub proof fn nothing_is_hit(deck: Deck, tool: Tool, move: Move, item: Labware, at: Progress) {
  require deck.labware.has(item)

  claim if deck.plan_move(tool, move) is :travel_at(z) {
    keeps_gap(tool, move, z, item, at, deck.margin_for(item.name))
      and keeps_gap(tool, move, z, item, at, 500)
  }
}

// Even on an empty deck, and whatever has been shrunk, the gantry is never above its ceiling, and
// the tool and its load keep the deck's whole margin from its surface.
pub proof fn it_stays_between_deck_and_ceiling(deck: Deck, tool: Tool, move: Move) {
  claim if deck.plan_move(tool, move) is :travel_at(z) {
    z <= deck.ceiling and lowest_point(tool, z) >= deck.margin >= 5_000
  }
}

// If nothing is shrunk, as in a lab that forbids it, that gap is at least 5 mm.
pub proof fn an_unshrunk_deck_keeps_5_mm(
  ceiling: Length,
  labware: [Labware],
  margin: Margin,
  tool: Tool,
  move: Move,
  item: Labware,
  at: Progress,
) {
  require labware.has(item)

  claim if Deck.new(ceiling, labware, margin) returns deck {
    if deck.plan_move(tool, move) is :travel_at(z) { keeps_gap(tool, move, z, item, at, 5_000) }
  }
}

// Shrinking one item's margin never lets the tool come closer to any other than it was allowed
// before. The items are told apart by position, so this holds whatever they're named.
pub proof fn shrinking_endangers_no_other_item(
  deck: Deck,
  chosen: Size,
  other: Size,
  margin: Int,
  tool: Tool,
  move: Move,
  at: Progress,
) {
  require chosen < deck.labware.size, other < deck.labware.size, other != chosen

  claim if shrunk(deck, deck.labware[chosen].name, margin) returns after {
    item = deck.labware[other]
    if after.plan_move(tool, move) is :travel_at(z) {
      keeps_gap(tool, move, z, item, at, deck.margin_for(item.name))
    }
  }
}

// If some height under the ceiling has room for a move, it's neither refused nor sent any higher.
// A planner that refused everything, or always climbed to the ceiling, would keep the laws above.
pub proof fn no_room_is_wasted(deck: Deck, tool: Tool, move: Move, z: Int) {
  require z <= deck.ceiling, has_room(deck, tool, move, z)

  claim deck.plan_move(tool, move) is :travel_at(planned) and planned <= z
}

// Whether the lowest point of the tool and its load keeps its margin from the deck, and at every
// moment from whatever is beneath either of them.
spec fn has_room(deck: Deck, tool: Tool, move: Move, z: Int) -> Bool {
  bottom = lowest_point(tool, z)
  load_footprint = if tool.load is :carrying(load) { load.footprint } else { tool.footprint }
  bottom >= deck.margin and every item in deck.labware {
    gap = deck.margin_for(item.name)
    every at: Progress {
      bottom - surface_under(tool.footprint, move, item, at) >= gap
        and bottom - surface_under(load_footprint, move, item, at) >= gap
    }
  }
}

spec fn lowest_point(tool: Tool, z: Int) -> Int {
  z - tool.length - (if tool.load is :carrying(load) { load.overhang } else { 0 })
}

fn shrunk(deck: Deck, name: Str, margin: Int) -> Deck {
  var after = copy deck
  after.shrink_margin(name, margin)
  after
}

// Whether, at this moment of a move at height z, the tool and its load are each `gap` or more above
// whatever is beneath them.
spec fn keeps_gap(tool: Tool, move: Move, z: Int, item: Labware, at: Progress, gap: Int) -> Bool {
  tool_bottom = z - tool.length
  if tool_bottom - surface_under(tool.footprint, move, item, at) < gap { return false }
  :carrying(load) = tool.load else return true
  tool_bottom - load.overhang - surface_under(load.footprint, move, item, at) >= gap
}

spec fn surface_under(footprint: Footprint, move: Move, item: Labware, at: Progress) -> Int {
  if is_over_at(footprint, move, item.footprint, at, side: 0) { item.height } else { 0 }
}

// The laws above all take "beneath" from `is_over_at`. So that a slip in it can't hide in them all,
// this gives its plain meaning: at that moment, some one spot on the deck is in both footprints.
pub proof fn beneath_means_sharing_a_spot(
  moving: Footprint,
  move: Move,
  fixed: Footprint,
  at: Progress,
) {
  // The gantry is at a weighted mean of the move's two ends.
  spec gantry = Spot {
    x: move.from.x * (at.whole - at.done) + move.to.x * at.done,
    y: move.from.y * (at.whole - at.done) + move.to.y * at.done,
  }

  spec origin = Spot { x: 0, y: 0 }
  spec is_during_move = at.whole > 0 and 0 <= at.done <= at.whole

  claim is_over_at(moving, move, fixed, at, side: 0)
    == (is_during_move and any spot: Spot {
      covers(moving, gantry, spot, at.whole) and covers(fixed, origin, spot, at.whole)
    })

  // If the two overlap, the front left corner of the overlap is such a spot.
  corner = Spot {
    x: max(gantry.x + moving.x * at.whole, fixed.x * at.whole),
    y: max(gantry.y + moving.y * at.whole, fixed.y * at.whole),
  }

  prove if is_over_at(moving, move, fixed, at, side: 0) {
    covers(moving, gantry, corner, at.whole) and covers(fixed, origin, corner, at.whole)
  }
}

// A place on the deck. Its coordinates are multiplied by a scale, so that nothing is rounded.
spec data Spot { x: Int, y: Int }

// Whether a footprint that's measured from `base` includes the spot.
spec fn covers(footprint: Footprint, base: Spot, spot: Spot, scale: Int) -> Bool {
  0 <= spot.x - base.x - footprint.x * scale <= footprint.width * scale
    and 0 <= spot.y - base.y - footprint.y * scale <= footprint.depth * scale
}

// Stands for a lab's own record.
data Setup is Json { tool: Tool }

// Saving a tool never loses its load, or makes a file that's refused.
pub proof fn a_saved_tool_reads_back(tool: Tool) {
  claim json.decode<Setup>(json.encode(Setup { tool })) returns setup and setup.tool == tool
  claim json.decode_strict<Setup>(json.encode(Setup { tool })) returns setup and setup.tool == tool
}
