// Compares whole plans with a slow model that's written from SPEC.md, and calls nothing of the
// package's. The world is small, so that paths often meet items and heights often tie.
import travelheight { Deck, Footprint, Labware, Load, Move, Point, Refusal, Tool, Verdict }

type Small = Int where 0 <= it <= 4
type Area { x: Small, y: Small, width: Small, depth: Small }
type Item { area: Area, height_mm: Small, shrink_by_mm: Small }
type Trip { from_x: Small, from_y: Small, to_x: Small, to_y: Small }
type Part { area: Area, length_mm: Small }

fn Area.footprint(self) -> Footprint {
  Footprint { x: @x, y: @y, width: @width / 2, depth: @depth / 2 }
}

// A tool's footprint may lie on either side of the gantry's position.
fn Part.footprint(self) -> Footprint {
  Footprint { ..@area.footprint(), x: @area.x - 2, y: @area.y - 2 }
}

fn Part.load(self) -> Load {
  Load { overhang: @length_mm * 1_000, footprint: @footprint() }
}

fn Item.margin(self) -> Int { 5_000 - @shrink_by_mm * 1_000 }

fn Trip.move(self) -> Move {
  Move { from: Point { x: @from_x, y: @from_y }, to: Point { x: @to_x, y: @to_y } }
}

// An axis travels at most 4, so one edge can only reach another at a twelfth of the trip.
fn is_under(item: Item, part: Part, trip: Trip) -> Bool {
  moving = part.footprint()
  fixed = item.area.footprint()
  for step in 0..=12 {
    x = trip.from_x * (12 - step) + trip.to_x * step + (moving.x - fixed.x) * 12
    y = trip.from_y * (12 - step) + trip.to_y * step + (moving.y - fixed.y) * 12
    if -moving.width * 12 <= x <= fixed.width * 12 and -moving.depth * 12 <= y <= fixed.depth * 12 {
      return true
    }
  }

  false
}

// Raises the gantry a millimetre at a time, and blames the last thing that was in its way.
fn expected(items: [Item], parts: [Part], trip: Trip, ceiling: Int) -> Verdict {
  length = parts.sum(part => part.length_mm * 1_000)
  var z = length + 5_000, obstacle: Text? = none
  while items.find_where(item => {
    z < item.height_mm * 1_000 + length + item.margin()
      and parts.any(part => is_under(item, part, trip))
  }) is some(i) {
    obstacle = "item {i}"
    z += 1_000
  }

  if z <= ceiling { :travel_at(z) } else { :refused(Refusal { needed: z, ceiling, obstacle }) }
}

test "a plan agrees with raising the gantry until it's clear" (
  items: List<Item>,
  body: Part,
  load: Part?,
  trips: List<Trip>,
  room: Small,
) {
  ceiling = 6_000 + room * 2_000
  labware = List.filled_by(items.size, i => Labware {
    name: "item {i}",
    footprint: items[i].area.footprint(),
    height: items[i].height_mm * 1_000,
  })

  var deck = Deck.new(ceiling, labware)
  for i, item in items {
    if item.shrink_by_mm > 0 { deck.shrink_margin("item {i}", item.margin()) }
  }

  tool = Tool {
    length: body.length_mm * 1_000,
    footprint: body.footprint(),
    load: if load is some(part) { :carrying(part.load()) } else { :empty },
  }

  var parts: List<Part> = [body]
  if load is some(part) { parts.push(part) }
  expect deck.plan(tool, trips.map(trip => trip.move()))
    == trips.map(trip => expected(items, parts, trip, ceiling))
}
