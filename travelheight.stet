// Plans the lowest safe Z for each move of a liquid-handling robot. All lengths are whole
// micrometres.

pub module

must be proved
must not panic
must terminate

import ./sweep

pub type Length = sweep.Length
pub type Coordinate = sweep.Coordinate
pub type Point = sweep.Point
pub type Move = sweep.Move
pub type Footprint = sweep.Footprint
