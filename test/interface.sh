#!/bin/sh
# A claim covers only the code that it's about, so a new public function, format or default could
# hit labware, or shrink a margin under a lab's ban, and leave every claim true. This fails on any
# change to what a lab can call. Before you update the list, see that:
# - a function that returns a height claims `is_right_verdict`, or that it agrees with `plan_move`
# - a function that returns legs claims `is_right_routing`, or that it agrees with `route_move`
# - a function that makes or changes a deck claims what becomes of its layout and of each margin
# - nothing that adds to a move's height or its swept path has a default, or is optional
set -e

actual=$(mktemp)
trap 'rm -f "$actual"' EXIT
stet doc travelheight.stet --quiet > "$actual"

diff -u - "$actual" <<'END'
travelheight.stet
pub type Length = sweep.Length
pub type Coordinate = sweep.Coordinate
pub type Point = sweep.Point
pub type Move = sweep.Move
pub type Footprint = sweep.Footprint
pub type Reach = grid.Reach
pub type Leg = detour.Leg
pub const standard_margin = 5_000
pub const margin_floor = 500
pub type Margin = Int where standard_margin <= it <= sweep.max_length
pub data Labware { name: Text, footprint: Footprint, height: Length }
pub type Deck {
pub data DuplicateName { name: Text }
DuplicateName is Shown
pub fn Deck.new(ceiling: Length, labware: [Labware], margin: Margin = standard_margin) -> Deck fails DuplicateName
pub fn Deck.margin_for(self, name: Str) -> Length
pub type ShrinkError = unknown_labware(Text) | below_floor | above_deck_margin
ShrinkError is Shown
pub restricted fn Deck.shrink_margin(edit self, name: Str, margin: Int) fails ShrinkError
pub data Tool { length: Length, footprint: Footprint, load: LoadState }
pub type LoadState = empty | carrying(Load)
pub data Load { overhang: Length, footprint: Footprint }
pub type Verdict = travel_at(Length) | refused(Refusal)
pub data Refusal { needed: Int, ceiling: Length, obstacle: Text? }
Refusal is Shown
pub fn Deck.plan(self, tool: Tool, moves: [Move]) -> List<Verdict>
pub fn Deck.plan_move(self, tool: Tool, move: Move) -> Verdict

routing.stet (part of travelheight)
pub type Routing = route(List<Leg>) | refused(RouteRefusal)
pub type MoveEnd = start | end
pub type RouteRefusal =
RouteRefusal is Shown
pub fn Deck.route(self, tool: Tool, reach: Reach, moves: [Move]) -> List<Routing>
pub fn Deck.route_move(self, tool: Tool, reach: Reach, move: Move) -> Routing

saving.stet (part of travelheight)
pub fn Deck.to_json(self) -> Text
pub type ReadError =
ReadError is Shown
pub fn Deck.from_json(text: [u8]) -> Deck fails ReadError
pub fn Deck.from_json_shrinking(text: [u8], shrink: fn(edit Deck, Str, Int) fails ShrinkError) -> Deck fails ReadError

sweep.stet
pub type Length = Int where 0 <= it <= max_length
pub type Coordinate = Int where -max_length <= it <= max_length
pub data Point { x: Coordinate, y: Coordinate }
pub data Move { from: Point, to: Point }
pub data Footprint { x: Coordinate, y: Coordinate, width: Length, depth: Length }
pub fn Footprint.centered(width: Length, depth: Length) -> Footprint

reach.stet (part of grid)
pub data Reach { min_x: Coordinate, max_x: Coordinate, min_y: Coordinate, max_y: Coordinate }
pub fn Reach.has(self, point: Point) -> Bool

detour.stet
pub data Leg { move: Move, height: Length }
END
