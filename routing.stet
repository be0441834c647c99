// Finds a way round labware that's too tall to clear.
part of travelheight

// The zones in which a detour's leg has to clear each item, with the deck's margin to the side.
fn Deck.terrain_for(self, tool: Tool) -> Terrain {
  var zones = List<Zone>()
  for item in @labware {
    height = item.height + @margin_for(item.name) + tool.full_length()
    zones.push(Zone.around(item.footprint, tool.footprint, @margin, height))
    if tool.load is :carrying(load) {
      zones.push(Zone.around(item.footprint, load.footprint, @margin, height))
    }
  }

  Terrain { floor: @margin + tool.full_length(), ceiling: @ceiling, zones }
}
