// A set of the grid's stops, in which a search marks where it has been.

import bitset { BitSet }
import ./grid { Axis, Stop }

// A bit for each stop, line by line. A Set of every stop wouldn't fit in the processor's cache.
pub type StopSet { lines: Map<(Axis, Size), BitSet> }

pub fn StopSet.new() -> StopSet { StopSet { lines: Map() } }

pub fn StopSet.has(self, stop: Stop) -> Bool {
  @lines.get((stop.axis, stop.across)) is some(line) and line.has(stop.along)
}

pub fn StopSet.add(edit self, stop: Stop) {
  claim every other: Stop { @has(other) == (other == stop or (old self).has(other)) }

  @lines.get_or_insert((stop.axis, stop.across), BitSet.new()).add(stop.along)
}
