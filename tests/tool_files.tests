// Saves tools and reads them back, as a lab would, in JSON records of its own. The same goes for
// whatever else it gives the planner, apart from a whole deck.
import json { Json }
import travelheight { Deck, Labware, Move, Reach, Tool }
import ./samples { block, loaded_tool, over_block }

data Setup is Json { tool: Tool }

const empty_tool = Tool { ..loaded_tool, load: :empty }

// A tool's file, with these members after its length and footprint.
fn file_with(rest: Str) -> Text {
  `{"tool":{"length":100000,"footprint":{"x":-10000,"y":-40000,"width":20000,"depth":80000}`
    + rest
    + "}}"
}

// As README.md says.
fn read_tool(file: Str) -> Tool { json.decode_strict<Setup>(file).tool }

fn expect_refusal(file: Str, naming: Str) {
  expect json.decode<Setup>(file) fails json.Error(e) and "{e}".contains(naming)
  expect read_tool(file) fails json.Error(e) and "{e}".contains(naming)
}

test "a saved tool reads back, and gets its height" {
  (tool, height) = each((loaded_tool, 199_000), (empty_tool, 149_000))
  read = read_tool(json.encode(Setup { tool }))
  expect json.decode<Setup>(json.encode(Setup { tool })).tool == read
  expect read == tool
  expect Deck.new(200_000, [block]).plan_move(read, over_block) == :travel_at(height)
}

const tips_json = `{"overhang":50000,"footprint":{"x":-3000,"y":-34500,"width":6000,"depth":69000}}`

test "a tool is written as README.md shows" {
  expect json.encode(Setup { tool: empty_tool }) == file_with(`,"load":"empty"`)
  expect json.encode(Setup { tool: loaded_tool })
    == file_with(`,"load":{"carrying":` + tips_json + "}")
}

test "a tool whose load has a misspelled name is refused" {
  expect_refusal(
    json.encode(Setup { tool: loaded_tool }).replace(`"load"`, `"Load"`),
    naming: "load",
  )
}

test "a tool whose load is left out, null or an empty object is refused" {
  expect_refusal(file_with(each("", `,"load":null`, `,"load":{}`)), naming: "tool.load")
}

test "nothing but the word \"empty\" means an empty tool" {
  load = each(`"Empty"`, `"none"`, `""`, `"carrying"`, "false", "0", "[]", `{"empty":false}`)
  expect_refusal(file_with(`,"load":` + load), naming: "tool.load")
}

test "a tool that says it's both empty and loaded is refused" {
  rest = each(
    `,"load":{"carrying":TIPS},"load":"empty"`,
    `,"load":"empty","load":{"carrying":TIPS}`,
    `,"load":{"empty":TIPS}`,
  )

  expect_refusal(file_with(rest.replace("TIPS", tips_json)), naming: "tool.load")
}

test "a tool that was saved before it had to say is refused, whether empty or loaded" {
  expect_refusal(file_with(each("", `,"load":` + tips_json)), naming: "tool.load")
}

test "a tool whose load is beside it, and not inside it, is refused" {
  var file = json.parse(json.encode(Setup { tool: loaded_tool })).tree()
  load = file.remove_at(["tool", "load"]) else panic("a loaded tool has a load")
  expect file.put("load", load)
  expect_refusal(file.json(), naming: "load")
}

const carried_tips = `{"carrying":` + tips_json + "}"

test "an empty tool is refused if it has tips under another name" {
  name = each("laod", "Load", "carrying")
  file = file_with(`,"load":"empty",` + json.quote(name) + ":" + each(tips_json, carried_tips))
  expect read_tool(file) fails json.Error(e) and e.path == "tool.{name}"
}

test "an empty tool is refused if a second load is beside it" {
  file = file_with(`,"load":"empty"`).trim_suffix("}") + `,"load":` + carried_tips + "}"
  expect read_tool(file) fails json.Error(e) and e.path == "load"
}

test "a reader that isn't strict loses a stray load, as README.md warns" {
  file = file_with(`,"load":"empty","laod":` + tips_json)
  expect json.decode<Setup>(file).tool == empty_tool
  expect json.try_decode<Setup>(file) == Setup { tool: empty_tool }
  expect json.decode_strict<Setup>(file, ignores_unknown_names: true).tool == empty_tool
}

test "a load whose overhang has a misspelled name is refused" {
  file = json.encode(Setup { tool: loaded_tool }).replace(`"overhang"`, `"Overhang"`)
  expect_refusal(file, naming: "overhang")
}

data Layout is Json { block: Labware }

test "a block with no height or no width is refused" {
  (member, path) =
    each((`,"height":44000`, "block.height"), (`,"width":127760`, "block.footprint.width"))
  file = json.encode(Layout { block }).replace(member, "")
  expect json.decode<Layout>(file) fails json.Error(e) and e.path == path
}

// Everything that a lab gives the planner, so it has a load, footprints and points too.
data Method is Json { tool: Tool, item: Labware, move: Move, reach: Reach }

type Slip = left_out | misspelled | moved_out | null | empty_object | unknown_word

// The path to each member of an object, at any depth.
fn member_paths(value: json.Tree, above: [Text] = []) -> List<List<Text>> {
  :object(fields) = value else return []
  var paths = List<List<Text>>()
  for i, name in fields.names {
    path = above + [name]
    paths.push(path)
    paths.append(member_paths(fields.values[i], path))
  }

  paths
}

fn with_slip(take file: json.Tree, path: [Text], slip: Slip) -> Text {
  steps = path.map(step => step[..])
  name = steps[steps.size - 1]
  value = file.remove_at(steps) else panic("the path is one of the file's")
  match slip {
    :left_out => {}
    :misspelled => expect file.put_at(steps[..steps.size - 1] + [name.upper_ascii()[..]], value)
    :moved_out => expect file.put_at(["elsewhere", name], value)
    :null => expect file.put_at(steps, :null)
    :empty_object => expect file.put_at(steps, json.from_members([]))
    :unknown_word => expect file.put_at(steps, :text("none"))
  }

  file.json()
}

// The members are found in what's written, so this covers a field that's added later too.
test "no value that a lab gives is filled in, whichever has a slip" (method: Method) {
  file = json.parse(json.encode(method)).tree()
  expect json.decode_strict<Method>(file.json()) == method
  for path in member_paths(file) {
    field = path.first_items(2).join(".")  // Such as "tool.load".
    for slip in Slip.all {
      // Any word is a name.
      if slip == :unknown_word and path == ["item", "name"] { continue }
      damaged = with_slip(file, path, slip)
      expect json.decode<Method>(damaged) fails json.Error(e) and e.path.starts_with(field)
      expect json.decode_strict<Method>(damaged) fails json.Error(_)
    }
  }
}

// Each object is found in what's written, and the load goes first or last in it.
test "a stray load is refused wherever it is, and whatever it's called" (
  tool: Tool,
  any_name: Text,
) {
  file = json.encode(Setup { tool })
  name = each(any_name, "load", "carrying", "empty", "tool")
  member = json.quote(name) + ":" + each(tips_json, carried_tips)
  for at, byte in file.bytes {
    damaged = match byte {
      '{' => file[..at + 1] + member + "," + file[at + 1..]
      '}' => file[..at] + "," + member + file[at..]
      else => continue
    }

    expect read_tool(damaged) fails json.Error(_)
  }
}
