# travelheight
A Stet package that finds the lowest safe Z for each move of a liquid-handling robot. It clears
everything that the tool and its load pass over, by a margin, and refuses a move that won't fit under
the gantry's ceiling. If you ask for a route, it finds a way round what's too tall to clear. All
lengths are whole micrometres, and the results are exact.

## Using it
Add it to your project, where DIR is this folder:

    stet add DIR lab/travelheight

```stet
import lab/travelheight { Deck, Footprint, Labware, Load, Move, Point, Tool }

fn main() {
  footprint = Footprint { x: 150_000, y: 0, width: 127_760, depth: 85_480 }
  block = Labware { name: "block", footprint, height: 44_000 }
  deck = Deck.new(ceiling: 200_000, labware: [block])

  tips = Load { overhang: 50_000, footprint: Footprint.centered(6_000, 69_000) }
  body = Footprint.centered(20_000, 80_000)
  tool = Tool { length: 100_000, footprint: body, load: :carrying(tips) }  // or `load: :empty`
  move = Move { from: Point { x: 0, y: 43_000 }, to: Point { x: 400_000, y: 43_000 } }

  for verdict in deck.plan(tool, [move]) {
    match verdict {
      :travel_at(z) => Console.print("travel at {z}")  // 44 mm + 100 mm + 50 mm + 5 mm = 199000
      :refused(refusal) => fail refusal
    }
  }
}
```

demo/main.stet is a longer example, which `stet run demo/main.stet` builds and runs.

| Call | What it does |
|-|-|
| `Deck.new(ceiling, labware, margin)` | Makes a deck, and fails if two items share a name. The margin is 5 mm if it's left out, and can't be less. |
| `deck.plan(tool, moves)` | Returns `:travel_at(z)` or `:refused(refusal)` for each move. A refusal has the height that was needed, and the item in the way. |
| `deck.plan_move(tool, move)` | The same for one move, which suits a load that changes between moves. |
| `deck.route(tool, reach, moves)` | Returns `:route(legs)` or `:refused(refusal)` for each move, going round what's too tall. See below. |
| `deck.route_move(tool, reach, move)` | The same for one move. |
| `deck.margin_for(name)` | Returns the margin in force above an item. |
| `deck.shrink_margin(name, margin)` | Gives one item a smaller margin. See below. |
| `deck.to_json()` | Returns the deck as JSON text. See below. |
| `Deck.from_json(text)` | Reads a deck from text or bytes, and fails if the file is faulty or has a shrunk margin. |
| `Deck.from_json_shrinking(text, Deck.shrink_margin)` | The same, but reads shrunk margins too. |

- **Z** is the gantry's height above the deck's surface. The tool reaches `length` below it, and a
  load `overhang` below that.
- **A move is a straight line.** Rise to its height before you start, and stay there to its end. If
  your gantry takes a dog-leg, give each leg as a move.
- **A footprint** is a rectangle along the axes. Labware's is measured from the deck's origin, and a
  tool's or a load's from the gantry's position. For any other shape, give a rectangle that covers it.
- **The margin is only vertical,** except on a detour. An item a micrometre beside the swept path
  doesn't count, however tall it is. To allow for an item that's badly seated, give a larger footprint.
- **A deck is a snapshot.** When a gripper picks up a plate, make a deck without it, and give the
  plate as the load. A new deck has no shrunk margins.
- **Numbers from a file or a user** should go through `Length.of(n)`, `Coordinate.of(n)` or
  `Margin.of(n)`, which return none if n is out of range. Passing such a number directly panics. A
  length can't be negative, and nothing can exceed 10^18 µm, which keeps the arithmetic exact.

## Going round what's too tall
A route is one or more legs in order, each a straight move with its own height. Give the gantry's
**reach**, which is the rectangle, edges included, that its position must stay in. The tool may stick
out of it.

```stet
import lab/travelheight { Deck, Footprint, Labware, Move, Point, Reach, Tool }

fn main() {
  footprint = Footprint { x: 150_000, y: 100_000, width: 100_000, depth: 100_000 }
  cycler = Labware { name: "cycler", footprint, height: 98_000 }
  deck = Deck.new(ceiling: 200_000, labware: [cycler])

  tool = Tool { length: 100_000, footprint: Footprint.centered(20_000, 20_000), load: :empty }
  reach = Reach { min_x: 0, max_x: 400_000, min_y: 0, max_y: 300_000 }
  move = Move { from: Point { x: 50_000, y: 140_000 }, to: Point { x: 350_000, y: 140_000 } }

  legs = match deck.route_move(tool, reach, move) {
    :route(legs) => legs
    :refused(refusal) => fail refusal
  }

  for leg in legs {
    Console.print("go to Z = {leg.height}, and then to ({leg.move.to.x}, {leg.move.to.y})")
  }
}
```

That's demo/detour.stet, and `stet run demo/detour.stet` prints:

    go to Z = 105000, and then to (50000, 84999)
    go to Z = 105000, and then to (350000, 84999)
    go to Z = 105000, and then to (350000, 140000)

**Change height only at the corners.** Reach each leg's height before you start along it, and stay
there to its end. Stop at each corner, since a rounded one leaves the path that was cleared.

Each move gets the first of these that applies. `which` is `:start` or `:end`, and the start is
reported first. Every refusal prints as a message for an operator.

| When | Answer |
|-|-|
| The start or the end is outside the reach | `:refused(:out_of_reach(which, point, reach))` |
| `plan_move` allows the move | `:route` of that one leg at that height, even if a detour would be lower |
| A detour's leg that went nowhere would be refused at the start or the end | `:refused(:blocked(which, refusal))`, with that leg's refusal |
| There's a detour | `:route` of the best one |
| There's none | `:refused(:no_way_round(refusal))`, with the straight move's refusal |

- **A detour's legs** run along X or Y, between whole micrometres, inside the reach. None has zero
  length.
- **A detour leaves room to the side.** Each leg is planned as if the tool and its load were wider by
  the deck's own margin on all four sides. Touching counts, so on an ordinary deck it passes a
  too-tall item at 5,001 µm or more. A move that starts or ends closer than that is blocked, unless
  it can go straight.
- **A shrunk margin** lowers the height above its item, and never narrows the room to the side.
  Routing shrinks nothing, so it works in a lab that forbids that.
- **The best detour** is the shortest, then the one with the fewest legs, then the one whose highest
  leg is lowest. The same request always gets the same route.

## Saving a deck
```stet
import io
import lab/travelheight { Deck, Footprint, Labware, Move, Point, Tool }

fn main() {
  footprint = Footprint { x: 150_000, y: 0, width: 127_760, depth: 85_480 }
  block = Labware { name: "block", footprint, height: 44_000 }
  io.save("demo-deck.json", Deck.new(ceiling: 200_000, labware: [block]).to_json())

  // This could be another program, on another robot.
  deck = Deck.from_json(io.read("demo-deck.json"))

  tool = Tool { length: 150_000, footprint: Footprint.centered(20_000, 80_000), load: :empty }
  move = Move { from: Point { x: 0, y: 43_000 }, to: Point { x: 400_000, y: 43_000 } }
  match deck.plan_move(tool, move) {
    :travel_at(z) => Console.print("travel at {z}")
    :refused(refusal) => fail refusal
  }
}
```

That's demo/save.stet, and `stet run demo/save.stet` prints `travel at 199000`. The same deck always
gives the same text. It's written on one line, which `json.pretty` can indent:

```json
{"ceiling": 200000, "margin": 5000, "labware": [
  {"name": "block",
   "footprint": {"x": 150000, "y": 0, "width": 127760, "depth": 85480},
   "height": 44000, "margin": 5000}
]}
```

The first margin is the deck's own. Each item is listed in the deck's order, with the margin in force
above it. You can edit the file by hand, since spacing and the order of an object's fields don't
matter. If you raise the deck's margin, raise each item's too, or they'll count as shrunk.

Nothing has a default. Reading fails with a `ReadError`, which prints as a message:

| When | Error |
|-|-|
| The text isn't JSON of this form, or a field is unknown, repeated, missing, null, of the wrong kind or out of range | `:malformed(path, reason)`, with a path such as `labware[0].height` |
| Two items share a name | `:duplicate_name(name)` |
| An item's margin is below 0.5 mm, even if it's negative | `:margin_below_floor(name)` |
| An item's margin is above the deck's own | `:margin_above_deck(name)` |
| An item's margin is below the deck's own, and the reader wasn't handed `Deck.shrink_margin` | `:margin_shrunk(name)` |

**A file can't shrink a margin by itself,** or it would be a way round a lab's ban. A program that
may shrink margins reads any saved deck by handing over the marked function:

```stet
deck = Deck.from_json_shrinking(io.read("deck.json"), Deck.shrink_margin)
```

In a lab that forbids shrinking, that line doesn't build, and `Deck.from_json` refuses the file. To
use it there, set each item's margin back to the deck's own.

## Keeping tools in a file
Put a `Tool` in a record of your own. Write it with `json.encode`, and **read it only with
`json.decode_strict`:**

```stet
import json { Json }
import lab/travelheight { Tool }

data Setup is Json { tool: Tool }

fn read_tool(file: Str) -> Tool { json.decode_strict<Setup>(file).tool }
```

An empty tool is written like this:

```json
{"tool": {
  "length": 100000,
  "footprint": {"x": -10000, "y": -40000, "width": 20000, "depth": 80000},
  "load": "empty"
}}
```

And a loaded one like this:

```json
{"tool": {
  "length": 100000,
  "footprint": {"x": -10000, "y": -40000, "width": 20000, "depth": 80000},
  "load": {"carrying": {
    "overhang": 50000,
    "footprint": {"x": -3000, "y": -34500, "width": 6000, "depth": 69000}
  }}
}}
```

If `load` is missing, null or anything else, the file is refused, with an error such as
`"tool.load": is needed`. So is a file with a name that's unknown or repeated, in the tool or beside
it, and the error may then point to that name and not to the load. Labware, footprints, loads, points,
moves and reaches have no defaults either. Don't make your own record's fields optional or give them
defaults, or a list of labware that was left out could be read as a bare deck.

**Any other way of decoding can lose a load, and crash the tool.** `json.decode` and `json.try_decode`
skip a name that they don't know, and this package can't stop that in a record of yours. If a file has
`"load": "empty"`, and also tips under `"laod"` or beside the tool, they read an empty tool. Its moves
are then too low by the tips' overhang, which is 50 mm here. So don't use them, don't pass
`ignores_unknown_names`, and don't give your record a field that takes any name, such as a
`json.Unknown`.

### Bringing older files and code up to date
A tool that was saved before it had to say whether it's empty is refused, until you make this change:

| Tool | In a file | In code |
|-|-|-|
| Empty | Add `"load": "empty"`, in place of any `"load": null`. | `load: none` becomes `load: :empty`. |
| Loaded | `"load": {…}` becomes `"load": {"carrying": {…}}`. | `load: tips` becomes `load: :carrying(tips)`. |

Check that each tool really is empty before you say so, since a file with no load may have lost it.
If your code reads a tool with `json.decode`, change that to `json.decode_strict`.

## Shrinking a margin, and forbidding it
If an item is too tall to clear, an integrator can shrink the margin above it, as far as 0.5 mm.
Declare the deck with `var`, and write:

```stet
deck.shrink_margin("block", 1_000)
```

That fails, and changes nothing, if no item has the name, or the margin is below 0.5 mm or above the
deck's own. It's the only way to get less than 5 mm. An integrator's package can only call it if the
lab trusts that package, or grants it `may use travelheight.Deck.shrink_margin`.

**To forbid shrinking, ban it by name under every scope that your package.stet lists this package
under.** Each line that begins `package SCOPE/travelheight` needs a ban, even one that came with
someone else's package. So if you added it as `lab/travelheight`, and an integrator brought
`acme/travelheight`, write:

    limits
      nobody may use lab/travelheight.Deck.shrink_margin
      nobody may use acme/travelheight.Deck.shrink_margin

Then a program that shrinks a margin doesn't build, whoever makes the call, and whatever you've
granted or trusted. Look for a new scope whenever you add or upgrade a package. This package can't do
that for you, since Stet treats each scope's copy as a different package. Nor can you ban a scope in
advance, since Stet refuses a name that isn't listed.

No single line is enough:

| Ban | What it misses |
|-|-|
| `nobody may use lab/travelheight.Deck.shrink_margin` | An integrator who uses another scope, and has your grant or your trust |
| `nobody may use other opt-outs` | An integrator that you've marked `trusted`, whatever its scope |
| Those two together | A trusted integrator who uses another scope |

The ban on opt-outs is still worth adding, since it catches a scope that you overlook, unless the
integrator is trusted. To check a program, run `stet needs`, which names `shrink_margin` among its
opt-outs if it's used under any scope.

**No ban can stop** a program from giving a false height or length, from ignoring the height that it's
given, or from planning with code of its own. That includes this package's source, if an integrator
pastes it into their own package or renames its files.

## What's proved
An item is "beneath" a footprint when the two share a spot on the deck, edges included. The tool and
its load count as one body, so its lowest point has to clear whatever is beneath either of them.
"Lowest", "best" and "no way round" all go by that rule, even where only the higher part would pass
over an item.

Of plans:
- At every moment of a planned move, the tool and its load are above each item beneath them by at
  least that item's margin, and above the deck by the deck's margin.
- The height is the lowest that keeps those margins. The swept path is exact, even on a diagonal.
- A move is refused exactly when that height is above the ceiling, so no height is ever clipped. The
  refusal gives that height, and names the first item that needs it, or none if the bare deck does.
- Every move in a list gets its own verdict, in order.

Of routes:
- No leg is above the ceiling. At every moment of every leg, the tool and its load are above each
  item beneath them by that item's margin, and above the deck by the deck's margin.
- On a detour, the same holds of each item within the deck's own margin to the side, whatever has
  been shrunk. Each leg runs along X or Y, goes somewhere, and is at the lowest height that does this.
- A route begins at your start and finishes at your end, its legs join up, and it stays in reach.
- If there's a detour, the move isn't refused. Only a way along X and Y with that room to the side
  counts, so a diagonal or a tighter way may exist when you're told that there's none.
- No other detour is better, by length, then legs, then highest leg. That's among all detours between
  whole micrometres, and not just those that the search tries.
- Each move gets the first answer that applies in the table of routes above, refusal and all. A move
  that `plan_move` allows, with both ends in reach, is one leg at the same height.
- Every move in a list gets its own answer, in order, which is the one that it would get alone.

Of decks and margins:
- No margin is below 0.5 mm. On a deck from `Deck.new`, none is below 5 mm.
- Only `shrink_margin` can give an item less than the deck's own margin. That a lab's ban on it stops
  the build is only tested.
- Shrinking one item's margin changes no other margin, and a refused shrink changes nothing.
- No two items on a deck share a name.
- No method changes a deck's labware, its ceiling or its own margin, and none but `shrink_margin`
  changes the margin above an item. The compiler stops a caller from writing to a deck's fields.
- `Deck.new` and `shrink_margin` fail only for the reasons given above, and the error gives one that
  applies.

Of files:
- Any deck that's saved reads back as the same deck, by `from_json_shrinking` with
  `Deck.shrink_margin`. If nothing is shrunk, it does by `from_json` too. The same deck means the
  same ceiling, margin and items in order, with the same margin above each.
- The same deck gives the same text, and the same plans, routes and refusals.
- A file gives a deck only if it's JSON of the right form, no two items share a name, and each item's
  margin is from 0.5 mm up to the deck's own. The deck has exactly the file's values.
- Every such file is read, however it's spaced or ordered, except that `from_json` refuses one with a
  shrunk margin. No deck from `from_json` has a margin below the deck's own.
- A tool, empty or loaded, that's saved in a record that holds just the tool reads back as the same
  tool by `json.decode_strict`. That a tool's faulty file is refused is only tested.

No call panics or runs forever if its numbers are in range, and reading a deck never does, whatever
the text.

### Where the proofs stop
- They take the heights, footprints and moves as given. They can't know that those are true, or that
  the robot keeps to a straight line and changes height only at the corners.
- They promise no room to the side on a straight move, even one that you asked to route.
- They don't cover time, or running out of memory.
- The "right form" of a deck's file is whatever strict JSON decoding accepts for the types in
  saving.stet. That this is the form shown above is only tested, and so is which error a fault gets.
- They don't cover `from_json_shrinking` with a function of your own in place of `Deck.shrink_margin`.
  Such a function can change the deck that's read without any error.
- A number that's out of range panics if you pass it directly, as "Using it" says.
- If you add to this package, the rules for decks cover any new method that edits a deck in place.
  They don't cover any other new function, such as one that makes a deck or plans a move. It fails
  test/interface.sh until it's listed there, and whoever lists it has to write its claims.

### What's only tested
- From a lab's own program (test/ban.sh): that `shrink_margin` is marked `restricted` and as an
  opt-out, that a ban on it stops the build, even where an integrator's package makes the call, that
  a deck's margin under 5 mm stops the build or the program, that a deck can't be loaded by
  `json.decode` or from bytes, that a height, a length, a load, an overhang or a reach's edge can't
  be left out in code, that routing, saving and `from_json` work under the ban, and that handing
  `Deck.shrink_margin` to the reader doesn't build under it.
- That a ban for each scope stops an integrator or its supplier, whether granted or trusted, and what
  each ban misses alone (test/ban/integrator.sh).
- That a deck's file has the fields shown above, that it's refused if any is missing, null, repeated,
  unknown, of the wrong kind or out of range, which error each fault gets, and that a limit in an
  error is the real one (tests/deck_files.tests).
- That a JSON file is refused if any value of a tool, a load, an item, a footprint, a point, a move
  or a reach is missing, misspelled, misplaced or null, that only `"empty"` is read as an empty tool,
  and that `json.decode_strict` refuses a stray load anywhere in a tool's file (tests/tool_files.tests).
- That the margin is 5 mm if it's left out, and that lengths reach 10^18 µm.
- The wording of messages.

Planning takes time in proportion to moves times items. 100,000 moves over 1,024 items took under a
second (test/large.stet).

A detour takes memory in proportion to the square of the number of items at worst, and time to its
cube. These times are for an optimized build and 100 items. "Measured" means in rows, with each
position, size and height up to 0.5 mm out.

| Deck | A detour, on average | The slowest seen |
|-|-|-|
| Exactly in rows | 0.2 ms or less | 2 ms |
| Measured, with one item too tall | under 1 ms | 20 ms |
| Measured, with five too tall | 3 ms | 0.1 s |
| Measured, with twenty too tall | 9 ms | 0.2 s |

The 9,702 moves between 99 measured plates, round one that's too tall, took 1.2 s in all
(test/measured.sh). The slowest answer is that there's no way round, where no two edges line up. That
took about 0.3 s and 35 MB (test/large_routes.stet).

Saving and reading take time in proportion to the items, and reading more for shrunk ones, in
proportion to those times all the items. 10,000 items that were all shrunk took 0.2 s
(test/large_file.stet).
