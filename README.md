# travelheight
This Stet package finds the lowest safe Z for each move of a liquid-handling robot. You give it the
labware on the deck, the tool and a move. It returns the height that clears everything that the tool
and its load pass over, by a margin, or refuses the move if that won't fit under the gantry's
ceiling. All lengths are whole micrometres, and the results are exact.

On your first day, you only need the next two sections. Read the others when you want to:

- [go round what's too tall](#going-round-whats-too-tall)
- [shrink a margin, or forbid that](#shrinking-a-margin-and-forbidding-it)
- [save a deck](#saving-a-deck), or [keep a tool in a file](#keeping-a-tool-in-a-file)
- [know how long a call takes](#time-and-memory), or [change the package](#changing-the-package)

## Planning a move
Run `stet add DIR lab/travelheight` in your project, where DIR is this folder. Then put this in
src/main.stet:

```stet
import lab/travelheight { Deck, Footprint, Labware, Load, Move, Point, Tool }

fn main() {
  footprint = Footprint { x: 150_000, y: 0, width: 127_760, depth: 85_480 }
  block = Labware { name: "block", footprint, height: 44_000 }
  deck = Deck.new(ceiling: 200_000, labware: [block])

  tips = Load { overhang: 50_000, footprint: Footprint.centered(6_000, 69_000) }
  body = Footprint.centered(20_000, 80_000)
  tool = Tool { length: 100_000, footprint: body, load: :carrying(tips) }  // or `load: :empty`
  move = Move { from: Point { x: 0, y: 43_000 }, to: Point { x: 400_000, y: 43_000 } }

  match deck.plan_move(tool, move) {
    :travel_at(z) => Console.print("travel at {z}")
    :refused(refusal) => fail refusal
  }
}
```

`stet run src/main.stet` prints `travel at 199000`. That's 44 mm for the block, 100 mm for the tool,
50 mm for its tips and 5 mm of margin. A refusal gives the height that was needed and the item in
the way, and prints as a message for an operator.

`deck.plan(tool, moves)` does the same for a list of moves, as demo/main.stet shows. `Deck.new`
fails if two items share a name. It also takes a `margin`, which is 5 mm if it's left out, and can't
be less.

A height is only safe if you keep to these:

- **Z** is the gantry's height above the deck's surface. The tool reaches `length` below it, and a
  load `overhang` below that. An item's height is measured from the deck too, even if it's a lid.
- **A footprint** is a rectangle along the axes. Labware's is measured from the deck's origin, and a
  tool's or a load's from the gantry's position. For any other shape, give a rectangle that covers
  it.
- **A move is a straight line.** Rise to its height before you start, and stay there to its end. If
  your gantry takes a dog-leg, give each leg as a move.
- **The margin is only vertical,** except on a detour. An item a micrometre beside the swept path
  doesn't count, however tall it is. To allow for an item that's badly seated, give a larger
  footprint.
- **A deck is a snapshot.** When a gripper picks up a plate, make a deck without it, and give the
  plate as the load. A new deck has no shrunk margins.
- **Numbers from a file or a user** should go through `Length.of(n)`, `Coordinate.of(n)` or
  `Margin.of(n)`, which return none if n is out of range. Passing such a number directly panics. A
  length can't be negative, and nothing can exceed 10^18 µm.

## What's proved, and what's only tested
An item is "beneath" a footprint when the two share a spot on the deck, edges included. The tool and
its load count as one body, so its lowest point has to clear whatever is beneath either of them,
even where only the higher part would pass over an item. "Lowest", "best" and "no way round" all go
by that rule.

**These are proved,** for every deck, tool and move:

- At every moment of a planned move, the tool and its load are above each item beneath them by at
  least that item's margin, and above the deck by the deck's margin.
- The height is the lowest that keeps those margins. The swept path is exact, even on a diagonal.
- A move is refused exactly when that height is above the ceiling, so no height is ever clipped. The
  refusal gives that height, and names the first item that needs it, or none if the bare deck does.
- Every move in a list, planned or routed, gets its own answer, in order, which is the one that it
  would get alone.
- No margin is below 0.5 mm. On a deck from `Deck.new`, none is below 5 mm.
- No two items on a deck share a name. `Deck.new` fails for no other reason, and gives such a name.
- No method changes a deck's labware, its ceiling or its own margin.
- No call panics or runs forever if its numbers are in range.

The proofs take the heights, footprints and moves as given. They can't know that those are true, or
that the robot moves as it's told. They don't cover time, or running out of memory.

**These are only tested:**

- A program doesn't build if it writes to a deck's fields, or leaves out a height, a length, a load,
  an overhang or a reach's edge. A deck's margin under 5 mm stops the build or the program.
- The margin is 5 mm if it's left out, and lengths reach 10^18 µm.
- Each message has the right wording.

Each feature below says what's proved of it too.

## Going round what's too tall
`deck.route_move` returns a route of one or more legs, each a straight move with its own height, and
`deck.route(tool, reach, moves)` does that for a list. Give the gantry's **reach**, which is the
rectangle, edges included, that its position must stay in. The tool may stick out of it.

```stet
import lab/travelheight { Deck, Footprint, Labware, Move, Point, Reach, Tool }

fn main() {
  footprint = Footprint { x: 150_000, y: 100_000, width: 100_000, depth: 100_000 }
  cycler = Labware { name: "cycler", footprint, height: 98_000 }
  deck = Deck.new(ceiling: 200_000, labware: [cycler])

  tool = Tool { length: 100_000, footprint: Footprint.centered(20_000, 20_000), load: :empty }
  reach = Reach { min_x: 0, max_x: 400_000, min_y: 0, max_y: 300_000 }
  move = Move { from: Point { x: 50_000, y: 140_000 }, to: Point { x: 350_000, y: 140_000 } }

  legs = match deck.route_move(tool, reach, move) {
    :route(legs) => legs
    :refused(refusal) => fail refusal
  }

  for leg in legs {
    Console.print("go to Z = {leg.height}, and then to ({leg.move.to.x}, {leg.move.to.y})")
  }
}
```

That prints:

    go to Z = 105000, and then to (50000, 84999)
    go to Z = 105000, and then to (350000, 84999)
    go to Z = 105000, and then to (350000, 140000)

**Change height only at the corners.** Reach each leg's height before you start along it, and stay
there to its end. Stop at each corner, since a rounded one leaves the path that was cleared.

Each move gets the first of these that applies. `which` is `:start` or `:end`, and the start is
reported first. Each refusal prints as a message.

| When | Answer |
|-|-|
| The start or the end is outside the reach | `:refused(:out_of_reach(which, point, reach))` |
| `plan_move` allows the move | `:route` of that one leg at that height, even if a detour would be lower |
| A detour's leg that went nowhere would be refused at the start or the end | `:refused(:blocked(which, refusal))`, with that leg's refusal |
| There's a detour | `:route` of the best one |
| There's none | `:refused(:no_way_round(refusal))`, with the straight move's refusal |

**That table is proved, and so are these:**

- A route begins at your start and finishes at your end, its legs join up, and it stays in reach.
- No leg is above the ceiling, and each keeps the margins that a planned move does.
- A detour's legs run along X or Y, between whole micrometres, and none has zero length.
- A detour leaves room to the side. Each leg has the lowest height that would do if the tool and its
  load were wider by the deck's own margin on all four sides. A shrunk margin never narrows that
  room.
- The best detour is the shortest, then the one with the fewest legs, then the one whose highest leg
  is lowest. That's among all detours, and not just those that the search tries. The same request
  always gets the same route.

Touching counts, so on an ordinary deck a detour passes a too-tall item at 5,001 µm or more. A move
that starts or ends closer than that is blocked, unless it can go straight. **A straight move gets
no room to the side,** even one that you asked to route. And when you're told that there's no way
round, a diagonal or a tighter way may still exist.

## Shrinking a margin, and forbidding it
If an item is too tall to clear, an integrator can shrink the margin above it, as far as 0.5 mm.
Declare the deck with `var`, and write:

```stet
deck.shrink_margin("block", 1_000)
```

`deck.margin_for(name)` returns the margin in force above an item. An integrator's package can only
shrink one if the lab trusts that package, or grants it `may use travelheight.Deck.shrink_margin`.

**To forbid shrinking, ban it by name under every scope that your package.stet lists this package
under.** Each line that begins `package SCOPE/travelheight` needs a ban, even one that came with
someone else's package. So if you added it as `lab/travelheight`, and an integrator brought
`acme/travelheight`, write:

    limits
      nobody may use lab/travelheight.Deck.shrink_margin
      nobody may use acme/travelheight.Deck.shrink_margin

Then a program that shrinks a margin doesn't build, whoever makes the call, and whatever you've
granted or trusted. Planning, routing, saving and `Deck.from_json` still work. Look for a new scope
whenever you add or upgrade a package. This package can't do that for you, since Stet treats each
scope's copy as a different package. Nor can you ban a scope in advance, since Stet refuses a name
that isn't listed.

No single line is enough:

| Ban | What it misses |
|-|-|
| `nobody may use lab/travelheight.Deck.shrink_margin` | An integrator who uses another scope, and has your grant or your trust |
| `nobody may use other opt-outs` | An integrator that you've marked `trusted`, whatever its scope |
| Those two together | A trusted integrator who uses another scope |

The ban on opt-outs is still worth adding, since it catches a scope that you overlook, unless the
integrator is trusted. To check a program, run `stet needs`, which names `shrink_margin` among its
opt-outs if it's used under any scope.

**No ban can stop** a program from giving a false height or length, from ignoring the height that
it's given, or from planning with code of its own. That includes this package's source, if an
integrator pastes it into their own package or renames its files.

**It's proved** that `shrink_margin` is the only way to give an item less than the deck's own
margin, that no other method changes an item's margin, and that it changes no other item's. It fails
exactly when no item has the name, or the margin is below 0.5 mm or above the deck's own. It then
changes nothing, and gives a reason that applies.

**It's only tested** that the function is marked, that it needs a grant, and that the bans stop and
miss what's said above.

## Saving a deck
`deck.to_json()` returns a deck as JSON text, and `Deck.from_json` reads one from text or bytes.
demo/save.stet is a whole program that does both.

```stet
io.save("deck.json", deck.to_json())
same_deck = Deck.from_json(io.read("deck.json"))
```

The text is written on one line, which `json.pretty` can indent:

```json
{"ceiling": 200000, "margin": 5000, "labware": [
  {"name": "block",
   "footprint": {"x": 150000, "y": 0, "width": 127760, "depth": 85480},
   "height": 44000, "margin": 5000}
]}
```

The first margin is the deck's own. Each item is listed in the deck's order, with the margin in
force above it. You can edit the file by hand. If you raise the deck's margin, raise each item's
too, or they'll count as shrunk.

Nothing has a default. Reading fails with a `ReadError`, which prints as a message:

| When | Error |
|-|-|
| The text isn't JSON of this form, or a field is unknown, repeated, missing, null, of the wrong kind or out of range | `:malformed(path, reason)`, with a path such as `labware[0].height` |
| Two items share a name | `:duplicate_name(name)` |
| An item's margin is below 0.5 mm, even if it's negative | `:margin_below_floor(name)` |
| An item's margin is above the deck's own | `:margin_above_deck(name)` |
| An item's margin is below the deck's own, and the reader wasn't handed `Deck.shrink_margin` | `:margin_shrunk(name)` |

**A file can't shrink a margin by itself,** or it would be a way round a lab's ban. A program that
may shrink margins reads any saved deck by handing over the marked function:

```stet
deck = Deck.from_json_shrinking(io.read("deck.json"), Deck.shrink_margin)
```

Don't pass a function of your own there. The proofs don't cover one, and it can change the deck
that's read without any error. In a lab that forbids shrinking, that line doesn't build, so set each
item's margin in the file back to the deck's own.

**These are proved:**

- A saved deck reads back as the same deck, by `from_json_shrinking`, and by `from_json` too if
  nothing is shrunk. That means the same ceiling, margin and items in order, with the same margin
  above each.
- The same deck gives the same text, plans, routes and refusals, however it came by its margins.
- A file gives a deck exactly when it has none of the faults in the table, however its fields are
  spaced or ordered. The deck has just the file's values.
- Reading never panics or runs forever, whatever the text.

In those proofs, the file's form is whatever strict JSON decoding accepts for the types in
saving.stet. **It's only tested** that this is the form shown above, which error each fault gets,
that a limit in an error is the real one, and that a deck can't be loaded by `json.decode` or
`bytes.try_decode`.

## Keeping a tool in a file
Put a `Tool` in a record of your own. Write it with `json.encode`, and **read it only with
`json.decode_strict`:**

```stet
import json { Json }
import lab/travelheight { Tool }

data Setup is Json { tool: Tool }

fn read_tool(file: Str) -> Tool { json.decode_strict<Setup>(file).tool }
```

A loaded tool is written like this, and an empty one has `"load": "empty"` instead:

```json
{"tool": {
  "length": 100000,
  "footprint": {"x": -10000, "y": -40000, "width": 20000, "depth": 80000},
  "load": {"carrying": {
    "overhang": 50000,
    "footprint": {"x": -3000, "y": -34500, "width": 6000, "depth": 69000}
  }}
}}
```

If `load` is missing, null or anything else, the file is refused, with an error such as
`"tool.load": is needed`. To mend it, put a bare load inside `{"carrying": …}`, or write
`"load": "empty"`. Check first that the tool really is empty, since a file with no load may have
lost it. A name that's unknown or repeated, in the tool or beside it, is refused too, and the error
may then point to that name and not to the load.

Labware, footprints, loads, points, moves and reaches have no defaults either. Don't make your own
record's fields optional or give them defaults, or a list of labware that was left out could be read
as a bare deck.

**Any other way of decoding can lose a load, and crash the tool.** `json.decode` and
`json.try_decode` skip a name that they don't know, and this package can't stop that in a record of
yours. If a file has `"load": "empty"`, and also tips under `"laod"` or beside the tool, they read
an empty tool. Its moves are then too low by the tips' overhang, which is 50 mm here. So don't use
them, don't pass `ignores_unknown_names`, and don't give your record a field that takes any name,
such as a `json.Unknown`.

**It's proved** that a tool, empty or loaded, that's saved in a record that holds just the tool
reads back as the same tool. **It's only tested** that a faulty file is refused, including one with
a stray load.

## Time and memory
Planning takes time in proportion to moves times items. 100,000 moves over 1,024 items took under a
second (test/large.stet).

A detour takes memory in proportion to the square of the number of items at worst, and time to its
cube. These times are for an optimized build and 100 items. "Measured" means in rows, with each
position, size and height up to 0.5 mm out.

| Deck | A detour, on average | The slowest seen |
|-|-|-|
| Exactly in rows | 0.2 ms or less | 2 ms |
| Measured, with one item too tall | under 1 ms | 20 ms |
| Measured, with five too tall | 3 ms | 0.1 s |
| Measured, with twenty too tall | 9 ms | 0.2 s |

The 9,702 moves between 99 measured plates, round one that's too tall, took 1.2 s in all
(test/measured.sh). The slowest answer is that there's no way round, where no two edges line up.
That took about 0.3 s and 35 MB (test/large_routes.stet).

Saving and reading take time in proportion to the items, and reading more for shrunk ones, in
proportion to those times all the items. 10,000 items that were all shrunk took 0.2 s
(test/large_file.stet).

## Changing the package
NOTES.md has the rules that must always hold, and proved.stet states the main ones as laws. The
planner is in travelheight.stet, and the search for a detour is in detour.stet. The scripts in test/
try the package from a lab's own project, and at large sizes. To check a change, run
`stet prove --thorough`, and then `stet test --thorough --scripts`.

The proofs about decks cover any new method that edits a deck in place. They don't cover any other
new function, such as one that makes a deck or plans a move. It fails test/interface.sh until it's
listed there, and whoever lists it has to write its claims.