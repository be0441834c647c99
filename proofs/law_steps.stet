// Steps that prove the laws in proved.stet. Nothing here is a promise to a lab.
part of proved

proof fn room_to_the_side_covers_more(tool: Tool, item: Labware, at: Progress, side: Length) {
  claim every leg: Move {
    if is_over_at(tool.footprint, leg, item.footprint, at, 0) {
      is_over_at(tool.footprint, leg, item.footprint, at, side)
    }
  }

  claim every leg: Move {
    if tool.load is :carrying(load) and is_over_at(load.footprint, leg, item.footprint, at, 0) {
      is_over_at(load.footprint, leg, item.footprint, at, side)
    }
  }
}

proof fn room_on_each_leg_is_room_at_its_ends(deck: Deck, tool: Tool, legs: [Leg]) {
  require every leg in legs {
    is_along_an_axis(leg.move)
      and leg.height <= deck.ceiling
      and has_room(deck, tool, leg.move, leg.height, side: deck.margin)
  }

  claim every leg in legs {
    deck.clears(deck.labware, tool, leg.move, leg.height, side: deck.margin)
      and deck.has_room_at(tool, leg.move.from)
      and deck.has_room_at(tool, leg.move.to)
  } by {
    room_on_a_leg_is_room_at_its_ends(deck, tool, leg.move, leg.height)
  }
}

proof fn room_on_a_leg_is_room_at_its_ends(deck: Deck, tool: Tool, move: Move, z: Length) {
  require is_along_an_axis(move),
    z <= deck.ceiling,
    has_room(deck, tool, move, z, side: deck.margin)
  claim deck.clears(deck.labware, tool, move, z, side: deck.margin)
  claim deck.has_room_at(tool, move.from) and deck.has_room_at(tool, move.to)

  prove every item in deck.labware {
    every end in [move.from, move.to] {
      if tool.sweeps(Move { from: end, to: end }, item, deck.margin) {
        tool.sweeps(move, item, deck.margin)
      }
    }
  } by {
    a_leg_covers_its_ends(tool.footprint, move, item.footprint, deck.margin)
    if tool.load is :carrying(load) {
      a_leg_covers_its_ends(load.footprint, move, item.footprint, deck.margin)
    }
  }
}

proof fn a_leg_covers_its_ends(moving: Footprint, move: Move, fixed: Footprint, side: Length) {
  require is_along_an_axis(move)
  claim if is_ever_over(moving, Move { ..move, to: move.from }, fixed, side) {
    is_ever_over(moving, move, fixed, side)
  }

  claim if is_ever_over(moving, Move { ..move, from: move.to }, fixed, side) {
    is_ever_over(moving, move, fixed, side)
  }

  zone = Zone.around(fixed, moving, side, 0)
  prove zone.meets(move) == is_ever_over(moving, move, fixed, side)
}

proof fn a_way_round_is_taken(
  deck: Deck,
  tool: Tool,
  reach: Reach,
  move: Move,
  by_hand: List<Leg>,
  routing: Routing,
) {
  require deck.is_right_routing(tool, reach, move, routing),
    deck.is_way_round(tool, reach, move, by_hand)
  require reach.has(move.from),
    reach.has(move.to),
    deck.has_room_at(tool, move.from),
    deck.has_room_at(tool, move.to)
  claim routing is :route(legs)
    and (deck.clears(deck.labware, tool, move, deck.ceiling, side: 0)
      or length_of(legs) <= length_of(by_hand))

  if routing is :route(legs) { lengths_agree(legs) }
}

proof fn lengths_agree(legs: [Leg]) { claim length_of(legs) == total_length(legs) }

// If the two footprints overlap, the front left corner of the overlap is a spot in both.
proof fn an_overlap_has_a_corner(
  moving: Footprint,
  move: Move,
  fixed: Footprint,
  at: Progress,
  side: Length,
) {
  spec gantry = gantry_at(move, at)
  spec corner = Spot {
    x: max(gantry.x + (moving.x - side) * at.whole, fixed.x * at.whole),
    y: max(gantry.y + (moving.y - side) * at.whole, fixed.y * at.whole),
  }

  claim if is_over_at(moving, move, fixed, at, side) {
    covers(moving, side, gantry, corner, at.whole)
      and covers(fixed, 0, Spot { x: 0, y: 0 }, corner, at.whole)
  }
}
