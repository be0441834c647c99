// The harm that must never happen, in a lab's terms. These laws don't use the planner's own rule
// for a move, so a slip in that rule can't hide here too.
//
// The laws come first: for plans, routes, geometry and files. The terms that they use are at the
// end, and the steps that prove them are in proofs/law_steps.stet.

// The same line in travelheight.stet doesn't reach this file.
must be proved

part proofs/law_steps

import json { Json }
import ./detour { total_length }
import ./sweep { Progress, is_ever_over, is_over_at }
import ./terrain { Zone, is_along_an_axis }
import ./travelheight {
  Deck, Footprint, Labware, Leg, Length, Margin, Move, Point, Reach, Routing, Tool,
}

// ---- Plans ----

// Neither the tool nor its load ever comes within an item's margin of what's beneath it. Whatever
// has been shrunk, that leaves half a millimetre.
pub proof fn nothing_is_hit(deck: Deck, tool: Tool, move: Move, item: Labware, at: Progress) {
  require deck.labware.has(item)

  claim if deck.plan_move(tool, move) is :travel_at(z) {
    keeps_gap(tool, move, z, item, at, deck.margin_for(item.name), side: 0)
      and keeps_gap(tool, move, z, item, at, 500, side: 0)
  }
}

// Even on an empty deck, and whatever has been shrunk, the gantry is never above its ceiling, and
// the tool and its load keep the deck's whole margin from its surface.
pub proof fn it_stays_between_deck_and_ceiling(deck: Deck, tool: Tool, move: Move) {
  claim if deck.plan_move(tool, move) is :travel_at(z) {
    z <= deck.ceiling and lowest_point(tool, z) >= deck.margin >= 5_000
  }
}

// If nothing is shrunk, as in a lab that forbids it, that gap is at least 5 mm.
pub proof fn an_unshrunk_deck_keeps_5_mm(
  ceiling: Length,
  labware: [Labware],
  margin: Margin,
  tool: Tool,
  move: Move,
  item: Labware,
  at: Progress,
) {
  require labware.has(item)

  claim if Deck.new(ceiling, labware, margin) returns deck {
    if deck.plan_move(tool, move) is :travel_at(z) {
      keeps_gap(tool, move, z, item, at, 5_000, side: 0)
    }
  }
}

// Shrinking one item's margin never lets the tool come closer to any other than it was allowed
// before. The items are told apart by position, so this holds whatever they're named.
pub proof fn shrinking_endangers_no_other_item(
  deck: Deck,
  chosen: Size,
  other: Size,
  margin: Int,
  tool: Tool,
  move: Move,
  at: Progress,
) {
  require chosen < deck.labware.size, other < deck.labware.size, other != chosen

  claim if with_margin_shrunk(deck, deck.labware[chosen].name, margin) returns after {
    item = deck.labware[other]
    if after.plan_move(tool, move) is :travel_at(z) {
      keeps_gap(tool, move, z, item, at, deck.margin_for(item.name), side: 0)
    }
  }
}

// If some height under the ceiling has room for a move, it's neither refused nor sent any higher.
// A planner that refused everything, or always climbed to the ceiling, would keep the laws above.
pub proof fn no_room_is_wasted(deck: Deck, tool: Tool, move: Move, z: Int) {
  require z <= deck.ceiling, has_room(deck, tool, move, z, side: 0)

  claim deck.plan_move(tool, move) is :travel_at(planned) and planned <= z
}

// ---- Routes ----

// No leg of any route, straight or not, hits what's beneath it, the deck or the ceiling.
pub proof fn a_route_hits_nothing(
  deck: Deck,
  tool: Tool,
  reach: Reach,
  move: Move,
  item: Labware,
  at: Progress,
) {
  claim if deck.route_move(tool, reach, move) returns :route(legs) {
    every leg in legs {
      leg.height <= deck.ceiling
        and lowest_point(tool, leg.height) >= deck.margin
        and (if deck.labware.has(item) {
          keeps_gap(tool, leg.move, leg.height, item, at, deck.margin_for(item.name), side: 0)
        })
    }
  }

  room_to_the_side_covers_more(tool, item, at, deck.margin)
}

// Any route but the straight move itself also clears what's within the deck's own margin to the
// side, which is 5 mm or more whatever has been shrunk.
pub proof fn a_detour_grazes_nothing(
  deck: Deck,
  tool: Tool,
  reach: Reach,
  move: Move,
  item: Labware,
  at: Progress,
) {
  require deck.labware.has(item), deck.plan_move(tool, move) is :refused(_)

  claim deck.margin >= 5_000
  claim if deck.route_move(tool, reach, move) returns :route(legs) {
    every leg in legs {
      keeps_gap(tool, leg.move, leg.height, item, at, deck.margin_for(item.name), side: deck.margin)
    }
  }
}

// A leg is straight and the reach is a rectangle, so one with both ends in reach never leaves it.
pub proof fn a_route_arrives_and_stays_in_reach(deck: Deck, tool: Tool, reach: Reach, move: Move) {
  claim if deck.route_move(tool, reach, move) returns :route(legs) {
    leads_within(reach, move, legs)
  }
}

// If a lab could get round by hand, along the axes and with room to the side, it isn't refused for
// any reason. And if it can't go straight, its own way is no shorter than the route.
pub proof fn no_way_round_is_missed(
  deck: Deck,
  tool: Tool,
  reach: Reach,
  move: Move,
  by_hand: List<Leg>,
) {
  require leads_within(reach, move, by_hand)
  require every leg in by_hand {
    (leg.move.from.x == leg.move.to.x or leg.move.from.y == leg.move.to.y)
      and leg.height <= deck.ceiling
      and has_room(deck, tool, leg.move, leg.height, side: deck.margin)
  }

  claim if deck.route_move(tool, reach, move) returns routing {
    routing is :route(legs)
      and (if deck.plan_move(tool, move) is :refused(_) { length_of(legs) <= length_of(by_hand) })
  }

  room_on_each_leg_is_room_at_its_ends(deck, tool, by_hand)
  if deck.route_move(tool, reach, move) returns routing {
    a_way_round_is_taken(deck, tool, reach, move, by_hand, routing)
  }
}

// Routing never changes a move that a plan allows, so long as both its ends are in reach.
pub proof fn an_allowed_move_stays_straight(deck: Deck, tool: Tool, reach: Reach, move: Move) {
  require is_within(reach, move.from), is_within(reach, move.to)

  claim if deck.plan_move(tool, move) is :travel_at(height) {
    deck.route_move(tool, reach, move) is :route([leg]) and leg == Leg { move, height }
  }
}

// ---- Geometry ----

// The laws for plans and routes all take "beneath" from `is_over_at`. So that a slip in it can't
// hide in them all, this gives its plain meaning: at that moment, some one spot on the deck is in
// both footprints, once the moving one is wider by `side` on all four sides.
pub proof fn beneath_means_sharing_a_spot(
  moving: Footprint,
  move: Move,
  fixed: Footprint,
  at: Progress,
  side: Length,
) {
  spec gantry = gantry_at(move, at)
  spec origin = Spot { x: 0, y: 0 }
  spec is_during_move = at.whole > 0 and 0 <= at.done <= at.whole

  claim is_over_at(moving, move, fixed, at, side)
    == (is_during_move and any spot: Spot {
      covers(moving, side, gantry, spot, at.whole) and covers(fixed, 0, origin, spot, at.whole)
    })

  an_overlap_has_a_corner(moving, move, fixed, at, side)
}

// ---- Files ----

// Saving a tool never loses its load, or makes a file that's refused.
pub proof fn a_saved_tool_reads_back(tool: Tool) {
  claim json.decode<Setup>(json.encode(Setup { tool })) returns setup and setup.tool == tool
  claim json.decode_strict<Setup>(json.encode(Setup { tool })) returns setup and setup.tool == tool
}

// The laws for a program that reads a deck and may shrink. `Deck.from_json` has the claims for one
// that may not.
fn read_shrinking(text: [u8]) -> Deck {
  // Nothing in a file is filled in, skipped or mended.
  claim if succeeds { result.is_given_by(text) }

  // However a deck's file is spaced or ordered, it's read as that deck.
  claim every deck: Deck {
    if deck.is_given_by(text) { succeeds and result.is_same_as(deck) }
  }

  Deck.from_json_shrinking(text, Deck.shrink_margin)
}

// Saving a deck never loses an item or a margin, or makes a file that's refused.
pub proof fn a_saved_deck_reads_back(deck: Deck) {
  claim read_shrinking(deck.to_json()) returns read and read.is_same_as(deck)
}

// A lab that forbids shrinking can read back any deck in which nothing is shrunk.
pub proof fn an_unshrunk_deck_reads_back_under_the_ban(deck: Deck) {
  require every item in deck.labware { deck.margin_for(item.name) == deck.margin }

  claim Deck.from_json(deck.to_json()) returns read and read.is_same_as(deck)
}

// So a deck that's read back is saved as the same text, and gets the same plans.
pub proof fn the_same_deck_is_saved_and_planned_alike(a: Deck, b: Deck, tool: Tool, move: Move) {
  require a.is_same_as(b)

  claim a.to_json() == b.to_json()
  claim a.plan_move(tool, move) == b.plan_move(tool, move)
}

// It gets the same routes too, even where several detours tie.
pub proof fn the_same_deck_is_routed_alike(a: Deck, b: Deck, tool: Tool, reach: Reach, move: Move) {
  require a.is_same_as(b)

  claim if a.route_move(tool, reach, move) returns one {
    if b.route_move(tool, reach, move) returns other { one == other }
  }

  travelheight.the_same_deck_is_routed_alike(a, b, tool, reach, move)
}

// ---- Terms for plans and routes ----

// Some of these look like the planner's own. Don't share them, or one slip would change both.

// Whether, at this moment of a move at height z, the tool and its load are each `gap` or more above
// whatever is beneath them, or within `side` of that.
spec fn keeps_gap(
  tool: Tool,
  move: Move,
  z: Int,
  item: Labware,
  at: Progress,
  gap: Int,
  side: Length,
) -> Bool {
  tool_bottom = z - tool.length
  if tool_bottom - surface_under(tool.footprint, move, item, at, side) < gap { return false }
  :carrying(load) = tool.load else return true
  tool_bottom - load.overhang - surface_under(load.footprint, move, item, at, side) >= gap
}

spec fn surface_under(
  footprint: Footprint,
  move: Move,
  item: Labware,
  at: Progress,
  side: Length,
) -> Int {
  if is_over_at(footprint, move, item.footprint, at, side) { item.height } else { 0 }
}

// Whether the lowest point of the tool and its load keeps its margin from the deck, and at every
// moment from whatever is beneath either of them, or within `side` of that.
spec fn has_room(deck: Deck, tool: Tool, move: Move, z: Int, side: Length) -> Bool {
  bottom = lowest_point(tool, z)
  load_footprint = if tool.load is :carrying(load) { load.footprint } else { tool.footprint }
  bottom >= deck.margin and every item in deck.labware {
    gap = deck.margin_for(item.name)
    every at: Progress {
      bottom - surface_under(tool.footprint, move, item, at, side) >= gap
        and bottom - surface_under(load_footprint, move, item, at, side) >= gap
    }
  }
}

spec fn lowest_point(tool: Tool, z: Int) -> Int {
  z - tool.length - (if tool.load is :carrying(load) { load.overhang } else { 0 })
}

spec fn leads_within(reach: Reach, move: Move, legs: [Leg]) -> Bool {
  legs.size >= 1 and legs[0].move.from == move.from and every i, leg in legs {
    leg.move.to == (if i + 1 < legs.size { legs[i + 1].move.from } else { move.to })
      and is_within(reach, leg.move.from)
      and is_within(reach, leg.move.to)
  }
}

spec fn is_within(reach: Reach, point: Point) -> Bool {
  reach.min_x <= point.x <= reach.max_x and reach.min_y <= point.y <= reach.max_y
}

spec fn length_of(legs: [Leg]) -> Int {
  legs.sum(leg => (leg.move.to.x - leg.move.from.x).abs() + (leg.move.to.y - leg.move.from.y).abs())
}

fn with_margin_shrunk(deck: Deck, name: Str, margin: Int) -> Deck {
  var after = copy deck
  after.shrink_margin(name, margin)
  after
}

// ---- Terms for geometry ----

// A place on the deck. Its coordinates are multiplied by a scale, so that nothing is rounded.
spec data Spot { x: Int, y: Int }

// Whether a footprint that's measured from `base` includes the spot, or is within `side` of it.
spec fn covers(footprint: Footprint, side: Int, base: Spot, spot: Spot, scale: Int) -> Bool {
  -side * scale <= spot.x - base.x - footprint.x * scale <= (footprint.width + side) * scale
    and -side * scale <= spot.y - base.y - footprint.y * scale <= (footprint.depth + side) * scale
}

// The gantry is at a weighted mean of the move's two ends.
spec fn gantry_at(move: Move, at: Progress) -> Spot {
  Spot {
    x: move.from.x * (at.whole - at.done) + move.to.x * at.done,
    y: move.from.y * (at.whole - at.done) + move.to.y * at.done,
  }
}

// ---- Terms for files ----

// Stands for a lab's own record.
data Setup is Json { tool: Tool }
