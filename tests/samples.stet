// Labware, tools and moves that several tests share. This isn't a .tests file, since the benchmark
// uses it too.
import travelheight { Footprint, Labware, Load, Move, Point, Reach, Tool }

// The block, the tool with its tips and the move of README.md's first example.
pub const block = Labware {
  name: "block",
  footprint: Footprint { x: 150_000, y: 0, width: 127_760, depth: 85_480 },
  height: 44_000,
}

pub const loaded_tool = Tool {
  length: 100_000,
  footprint: Footprint.centered(20_000, 80_000),
  load: :carrying(Load { overhang: 50_000, footprint: Footprint.centered(6_000, 69_000) }),
}

pub const over_block = Move { from: Point { x: 0, y: 43_000 }, to: Point { x: 400_000, y: 43_000 } }

// Ten rows of ten plates, each `drift` further out of line than the last, on both axes. Those whose
// numbers are listed are too tall to clear.
pub fn hundred_plates(drift: Int, too_tall: [Int]) -> List<Labware> {
  List.filled_by(100, n => Labware {
    name: "plate {n}",
    footprint: Footprint {
      x: 150_000 * (n % 10) + drift * n,
      y: 110_000 * (n / 10) + drift * n,
      width: 127_760,
      depth: 85_480,
    },
    height: if too_tall.has(n) { 98_000 } else { 14_350 },
  })
}

pub const reach_of_plates = Reach { min_x: 0, max_x: 1_500_000, min_y: 0, max_y: 1_100_000 }
