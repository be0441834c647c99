test "a set has just the stops that were added" (added: List<(Axis, u8, u8)>) {
  stops = added.map(((axis, along, across)) => Stop { axis, along, across })
  var set = StopSet.new()
  for stop in stops { set.add(stop) }
  for stop in stops {
    for other in [stop, stop.turned(), Stop { ..stop, along: stop.along + 1 }] {
      expect set.has(other) == stops.has(other)
    }
  }
}
