// Decides exactly whether a footprint passes over another during a straight move.

// A billion kilometres, in micrometres. This isn't a rule about robots: it's the largest power of
// ten at which every sum here fits in 64 bits, and every product in 128.
pub const max_length = 1_000_000_000_000_000_000

// A distance in micrometres.
pub type Length = Int where 0 <= it <= max_length

// A position along one axis, in micrometres.
pub type Coordinate = Int where -max_length <= it <= max_length

pub data Point { x: Coordinate, y: Coordinate }

// The gantry travels in a straight line between the two points.
pub data Move { from: Point, to: Point }

// The rectangle from (x, y) to (x + width, y + depth), edges included. Labware's is measured from
// the deck's origin, and a tool's or a load's from the gantry's position.
pub data Footprint { x: Coordinate, y: Coordinate, width: Length, depth: Length }

// A footprint that's centred on the gantry's position. An odd size grows by a micrometre, so that
// neither side is cut short.
pub fn Footprint.centered(width: Length, depth: Length) -> Footprint {
  claim result.width == -2 * result.x and width <= result.width <= width + 1
  claim result.depth == -2 * result.y and depth <= result.depth <= depth + 1

  half_width = width.ceil_div(2)
  half_depth = depth.ceil_div(2)
  Footprint { x: -half_width, y: -half_depth, width: 2 * half_width, depth: 2 * half_depth }
}

// The moment at which a move is `done / whole` of the way along. The numbers have no limit, so this
// covers the positions between whole micrometres too.
pub spec data Progress { done: Int, whole: Int }

// Whether the moving footprint shares a point with the fixed one at that moment of the move. Every
// position is multiplied by `whole`, so that nothing is rounded.
//
// Here and below, the moving footprint is taken to be wider by `side` on all four sides. That's a
// separate number because the wider footprint may not fit in a Footprint.
pub spec fn is_over_at(
  moving: Footprint,
  move: Move,
  fixed: Footprint,
  at: Progress,
  side: Length,
) -> Bool {
  left = (move.from.x + moving.x - side) * at.whole + (move.to.x - move.from.x) * at.done
  front = (move.from.y + moving.y - side) * at.whole + (move.to.y - move.from.y) * at.done
  right = left + (moving.width + 2 * side) * at.whole
  back = front + (moving.depth + 2 * side) * at.whole

  at.whole > 0
    and 0 <= at.done <= at.whole
    and left <= (fixed.x + fixed.width) * at.whole
    and right >= fixed.x * at.whole
    and front <= (fixed.y + fixed.depth) * at.whole
    and back >= fixed.y * at.whole
}

pub spec fn is_ever_over(moving: Footprint, move: Move, fixed: Footprint, side: Length) -> Bool {
  any at: Progress { is_over_at(moving, move, fixed, at, side) }
}

// The footprints meet if there's a moment at which they overlap on both axes at once.
pub fn passes_over(moving: Footprint, move: Move, fixed: Footprint, side: Length = 0) -> Bool {
  claim result == is_ever_over(moving, move, fixed, side)

  x = crossing(move.from.x, move.to.x, moving.along_x(), fixed.along_x(), side)
  y = crossing(move.from.y, move.to.y, moving.along_y(), fixed.along_y(), side)

  // If they meet at all, they first do so as the later of the two overlaps begins.
  spec first = later(x.start(), y.start())
  prove if x.meets(y) { is_over_at(moving, move, fixed, first, side) } by {
    both_overlap_at(moving, move, fixed, first, side)
    prove x.includes(first) and y.includes(first)
  }

  // And they can't meet at any moment unless the two overlaps do.
  prove every at: Progress {
    if is_over_at(moving, move, fixed, at, side) { x.meets(y) }
  } by {
    both_overlap_at(moving, move, fixed, at, side)
  }

  x.meets(y)
}

proof fn both_overlap_at(
  moving: Footprint,
  move: Move,
  fixed: Footprint,
  at: Progress,
  side: Length,
) {
  spec x = crossing(move.from.x, move.to.x, moving.along_x(), fixed.along_x(), side)
  spec y = crossing(move.from.y, move.to.y, moving.along_y(), fixed.along_y(), side)
  claim is_over_at(moving, move, fixed, at, side)
    == (at.whole > 0 and 0 <= at.done <= at.whole and x.includes(at) and y.includes(at))
}

// A footprint's extent on one axis.
type Span { start: Coordinate, size: Length }

fn Footprint.along_x(self) -> Span { Span { start: @x, size: @width } }
fn Footprint.along_y(self) -> Span { Span { start: @y, size: @depth } }

// One axis of a move, measured from its start in the direction of travel. The gantry goes
// `distance` in all, and the footprints overlap on this axis from `enter` to `leave`.
type Crossing { distance: Int, enter: Int, leave: Int }

fn crossing(from: Coordinate, to: Coordinate, moving: Span, fixed: Span, side: Length) -> Crossing {
  low = fixed.start - (moving.start + moving.size + side)
  high = fixed.start + fixed.size - (moving.start - side)
  if from <= to {
    Crossing { distance: to - from, enter: low - from, leave: high - from }
  } else {
    Crossing { distance: from - to, enter: from - high, leave: from - low }
  }
}

fn Crossing.meets(self, other: Crossing) -> Bool {
  @is_reached() and other.is_reached() and @starts_by_end_of(other) and other.starts_by_end_of(self)
}

fn Crossing.is_reached(self) -> Bool { @enter <= @distance and @leave >= 0 }

// Compares two fractions of the move by cross-multiplying, so a distance of 0 is no special case.
fn Crossing.starts_by_end_of(self, other: Crossing) -> Bool {
  i128(@enter) * i128(other.distance) <= i128(other.leave) * i128(@distance)
}

spec fn Crossing.start(self) -> Progress {
  if @enter <= 0 {
    Progress { done: 0, whole: 1 }
  } else {
    Progress { done: @enter, whole: @distance }
  }
}

spec fn later(a: Progress, b: Progress) -> Progress {
  if a.done * b.whole >= b.done * a.whole { a } else { b }
}

spec fn Crossing.includes(self, at: Progress) -> Bool {
  @distance >= 0 and @enter * at.whole <= @distance * at.done <= @leave * at.whole
}
