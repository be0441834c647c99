// The deck as the gantry sees it with one tool. Each item becomes a zone of the gantry's positions,
// so that the search for a detour can treat the tool as a point.

import ./sweep { Footprint, Length, Move, is_ever_over, max_length }

// A sum of four lengths or coordinates. A zone can reach further than any move, or any ceiling.
pub type Extent = Int where -4 * max_length <= it <= 4 * max_length

pub type Height = Extent where it >= 0

// From low to high on one axis, ends included.
pub data Interval { low: Extent, high: Extent } where low <= high

// While the gantry is in this rectangle, it has to be at `height` or above.
pub data Zone { x: Interval, y: Interval, height: Height }

// The floor is the height that the gantry needs where there's no zone.
pub data Terrain { floor: Height, ceiling: Length, zones: List<Zone> }

// The positions at which the moving footprint, wider by `side` all round, touches the fixed one.
pub fn Zone.around(fixed: Footprint, moving: Footprint, side: Length, height: Height) -> Zone {
  claim result.height == height
  claim every move: Move {
    if is_along_an_axis(move) {
      result.meets(move) == is_ever_over(moving, move, fixed, side)
    }
  } by {
    prove sweep.passes_over(moving, move, fixed, side) == is_ever_over(moving, move, fixed, side)
  }

  Zone {
    x: Interval {
      low: fixed.x - (moving.x + moving.width + side),
      high: fixed.x + fixed.width - (moving.x - side),
    },
    y: Interval {
      low: fixed.y - (moving.y + moving.depth + side),
      high: fixed.y + fixed.depth - (moving.y - side),
    },
    height,
  }
}

pub spec fn is_along_an_axis(move: Move) -> Bool {
  move.from.x == move.to.x or move.from.y == move.to.y
}

// This tests the move's bounding box, so it's only exact for a move along an axis.
pub fn Zone.meets(self, move: Move) -> Bool {
  @x.meets(move.from.x, move.to.x) and @y.meets(move.from.y, move.to.y)
}

pub fn Interval.meets(self, from: Int, to: Int) -> Bool {
  @low <= max(from, to) and min(from, to) <= @high
}

// The height that a move along an axis needs, or none if that's above the ceiling.
pub fn Terrain.height_for(self, move: Move) -> Length? {
  claim if result is some(z) { @is_right_height(move, z) } else { not @clears(move, @ceiling) }

  var height = @floor
  for zone in @zones {
    if zone.meets(move) { height = max(height, zone.height) }
  }

  if height <= @ceiling { height } else { none }
}

pub spec fn Terrain.is_right_height(self, move: Move, height: Int) -> Bool {
  @clears(move, height) and not @clears(move, height - 1) and height <= @ceiling
}

pub spec fn Terrain.clears(self, move: Move, height: Int) -> Bool {
  height >= @floor and clears_all(@zones, move, height)
}

pub spec fn clears_all(zones: [Zone], move: Move, height: Int) -> Bool {
  every zone in zones {
    if zone.meets(move) { height >= zone.height }
  }
}
