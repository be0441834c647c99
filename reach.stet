// Where the gantry can go. This is a part of grid, and not a module of its own, because
// `stet accept` records a type's module. If Reach moved, a lab that saves one couldn't release
// until it accepted the change.
part of grid

// The rectangle that the gantry's position must stay in, edges included. It isn't a Footprint,
// since that couldn't span every coordinate.
pub data Reach { min_x: Coordinate, max_x: Coordinate, min_y: Coordinate, max_y: Coordinate }

pub fn Reach.has(self, point: Point) -> Bool {
  @min_x <= point.x <= @max_x and @min_y <= point.y <= @max_y
}
