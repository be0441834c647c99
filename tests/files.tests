// A lab keeps what it gives the planner in JSON, inside records of its own.
import json { Json }
import travelheight { Deck, Footprint, Labware, Load, Move, Point, Tool, Verdict }

data Setup is Json { tool: Tool }

// README.md's example.
const block = Labware {
  name: "block",
  footprint: Footprint { x: 150_000, y: 0, width: 127_760, depth: 85_480 },
  height: 44_000,
}

const tips = Load { overhang: 50_000, footprint: Footprint.centered(6_000, 69_000) }
const loaded = Tool { length: 100_000, footprint: Footprint.centered(20_000, 80_000), load: tips }
const empty = Tool { ..loaded, load: none }

fn over_block(tool: Tool) -> Verdict {
  move = Move { from: Point { x: 0, y: 43_000 }, to: Point { x: 400_000, y: 43_000 } }
  Deck.new(200_000, [block]).plan_move(tool, move)
}

// A tool's file, with these members after its length and footprint.
fn file_with(rest: Str) -> Text {
  `{"tool":{"length":100000,"footprint":{"x":-10000,"y":-40000,"width":20000,"depth":80000}`
    + rest
    + "}}"
}

fn expect_refusal(file: Str, naming: Str) {
  expect json.decode<Setup>(file) fails json.Error(e) and "{e}".contains(naming)
  expect json.decode_strict<Setup>(file) fails json.Error(e) and "{e}".contains(naming)
}

test "a saved tool reads back, and gets its height" {
  (tool, height) = each((loaded, 199_000), (empty, 149_000))
  read = json.decode<Setup>(json.encode(Setup { tool })).tool
  expect read == tool
  expect over_block(read) == :travel_at(height)
}

test "a tool whose load has a misspelled name is refused" {
  expect_refusal(json.encode(Setup { tool: loaded }).replace(`"load"`, `"Load"`), naming: "load")
}

test "a tool whose load is left out, null or an empty object is refused" {
  expect_refusal(file_with(each("", `,"load":null`, `,"load":{}`)), naming: "tool.load")
}

test "a tool whose load is beside it, and not inside it, is refused" {
  var file = json.parse(json.encode(Setup { tool: loaded })).tree()
  load = file.remove_at(["tool", "load"]) else panic("a loaded tool has a load")
  expect file.put("load", load)
  expect_refusal(file.json(), naming: "load")
}

test "a load whose overhang has a misspelled name is refused" {
  file = json.encode(Setup { tool: loaded }).replace(`"overhang"`, `"Overhang"`)
  expect_refusal(file, naming: "overhang")
}
