# travelheight
A Stet package that finds the lowest safe Z for each move of a liquid-handling robot. It clears
everything that the tool and its load pass over, by a margin, and refuses a move that won't fit under
the gantry's ceiling. All lengths are whole micrometres, and the results are exact.

## Using it
Add it to your project, where DIR is this folder:

    stet add DIR lab/travelheight

```stet
import lab/travelheight { Deck, Footprint, Labware, Load, Move, Point, Tool }

fn main() {
  footprint = Footprint { x: 150_000, y: 0, width: 127_760, depth: 85_480 }
  block = Labware { name: "block", footprint, height: 44_000 }
  deck = Deck.new(ceiling: 200_000, labware: [block])

  tips = Load { overhang: 50_000, footprint: Footprint.centered(6_000, 69_000) }
  body = Footprint.centered(20_000, 80_000)
  tool = Tool { length: 100_000, footprint: body, load: :carrying(tips) }  // or `load: :empty`
  move = Move { from: Point { x: 0, y: 43_000 }, to: Point { x: 400_000, y: 43_000 } }

  for verdict in deck.plan(tool, [move]) {
    match verdict {
      :travel_at(z) => Console.print("travel at {z}")  // 44 mm + 100 mm + 50 mm + 5 mm = 199000
      :refused(refusal) => fail refusal
    }
  }
}
```

demo/main.stet is a longer example, which `stet run demo/main.stet` builds and runs.

| Call | What it does |
|-|-|
| `Deck.new(ceiling, labware, margin)` | Makes a deck, and fails if two items share a name. The margin is 5 mm if it's left out, and can't be less. |
| `deck.plan(tool, moves)` | Returns `:travel_at(z)` or `:refused(refusal)` for each move. A refusal has the height that was needed, and the item in the way. |
| `deck.plan_move(tool, move)` | The same for one move, which suits a load that changes between moves. |
| `deck.margin_for(name)` | Returns the margin in force above an item. |
| `deck.shrink_margin(name, margin)` | Gives one item a smaller margin. See below. |

- **Z** is the gantry's height above the deck's surface. The tool reaches `length` below it, and a
  load `overhang` below that.
- **A move is a straight line.** Rise to its height before you start, and stay there to its end. If
  your gantry takes a dog-leg, give each leg as a move.
- **A footprint** is a rectangle along the axes. Labware's is measured from the deck's origin, and a
  tool's or a load's from the gantry's position. For any other shape, give a rectangle that covers it.
- **The margin is only vertical.** An item a micrometre beside the swept path doesn't count, however
  tall it is. To allow for an item that's badly seated, give a larger footprint.
- **A deck is a snapshot.** When a gripper picks up a plate, make a deck without it, and give the
  plate as the load. A new deck has no shrunk margins.
- **Numbers from a file or a user** should go through `Length.of(n)`, `Coordinate.of(n)` or
  `Margin.of(n)`, which return none if n is out of range. Passing such a number directly panics. A
  length can't be negative, and nothing can exceed 10^18 µm, which keeps the arithmetic exact.

## Keeping tools in a file
Put a `Tool` in a record of your own, such as `data Setup is Json { tool: Tool }`, and use
`json.encode` and `json.decode<Setup>`. An empty tool is written like this:

```json
{"tool": {
  "length": 100000,
  "footprint": {"x": -10000, "y": -40000, "width": 20000, "depth": 80000},
  "load": "empty"
}}
```

And a loaded one like this:

```json
{"tool": {
  "length": 100000,
  "footprint": {"x": -10000, "y": -40000, "width": 20000, "depth": 80000},
  "load": {"carrying": {
    "overhang": 50000,
    "footprint": {"x": -3000, "y": -34500, "width": 6000, "depth": 69000}
  }}
}}
```

If `load` is missing, misspelled, null or anything else, the file is refused, with an error such as
`"tool.load": is needed`. Labware, footprints, loads, points and moves have no defaults either. Don't
make your own record's fields optional or give them defaults, or a misspelled list of labware could
be read as a bare deck.

`json.decode_strict` also refuses a name that it doesn't know. If that's nothing like "load", its
error points to the name, and not to the missing load.

### Bringing older files and code up to date
A tool that was saved before it had to say whether it's empty is refused, until you make this change:

| Tool | In a file | In code |
|-|-|-|
| Empty | Add `"load": "empty"`, in place of any `"load": null`. | `load: none` becomes `load: :empty`. |
| Loaded | `"load": {…}` becomes `"load": {"carrying": {…}}`. | `load: tips` becomes `load: :carrying(tips)`. |

Check that each tool really is empty before you say so, since a file with no load may have lost it.

## Shrinking a margin, and forbidding it
If an item is too tall to clear, an integrator can shrink the margin above it, as far as 0.5 mm.
Declare the deck with `var`, and write:

```stet
deck.shrink_margin("block", 1_000)
```

That fails, and changes nothing, if no item has the name, or the margin is below 0.5 mm or above the
deck's own. It's the only way to get less than 5 mm. To forbid it, a lab puts this in its own
package.stet, and then a program that calls it doesn't build:

    limits
      nobody may use lab/travelheight.Deck.shrink_margin

The function is marked as an opt-out, so `nobody may use other opt-outs` forbids it too. Both bans
reach into an integrator's package, which can't call the function anyway unless the lab grants it
`may use travelheight.Deck.shrink_margin`. Neither can stop a program from giving a false height or
length.

## What's proved
- At every moment of a planned move, the tool and its load are above each item beneath them by at
  least that item's margin, and above the deck by the deck's margin.
- An item is "beneath" a footprint exactly when the two share a spot on the deck, edges included.
- The height is the lowest at which the bottom of the loaded tool keeps those margins from all that
  either footprint passes over. The swept path is exact, even on a diagonal.
- A move is refused exactly when that height is above the ceiling, so no height is ever clipped. The
  refusal gives that height, and names the first item that needs it, or none if the bare deck does.
- Every move in a list gets its own verdict, in order.
- No margin is below 0.5 mm, and on a new deck none is below 5 mm.
- No two items on a deck share a name, whatever code made or changed it.
- No method changes a deck's labware, its ceiling or its own margin, and none but `shrink_margin`
  changes the margin above an item.
- An item has less than the deck's own margin only if a shrunk one is stored for it.
- Shrinking one item's margin changes no other margin, and a refused shrink changes nothing.
- A deck or a shrink is refused only for the reasons above, and the error gives one that applies.
- Any tool, empty or loaded, that's written as JSON in a record that holds just the tool reads back
  as the same tool, by ordinary or strict decoding. That a faulty file is refused is only tested.
- Given values in range, no call panics or runs forever.

The compiler also checks that only `shrink_margin` calls the function that stores a shrunk margin,
and that a caller can't write to a deck's fields.

### Where the proofs stop
- They take the heights, footprints and moves as given. They can't know that those are true, or that
  the robot keeps to a straight line.
- The claims about methods cover any that's added and edits a deck in place. They wouldn't cover a
  new plain function, a new method that returns another deck, or a new planning function. One of
  those fails test/interface.sh until it's listed there, but whoever lists it has to write its claims.
- A number's range is checked at run time, where a caller passes one that isn't known to fit.

### What's only tested
- From a lab's own program (test/ban.sh): that `shrink_margin` is marked `restricted` and as an
  opt-out, that a ban on it stops the build, even where an integrator's package makes the call, that
  a deck's margin under 5 mm stops the build or the program, that a deck can't be loaded from JSON
  or bytes, and that a height, a length, a load or an overhang can't be left out in code.
- That a JSON file is refused if any value of a tool, a load, an item, a footprint, a point or a move
  is missing, misspelled, misplaced or null, and that only `"empty"` is read as an empty tool
  (tests/files.tests).
- That the margin is 5 mm if it's left out, and that lengths reach 10^18 µm.
- The wording of messages.

Planning takes time in proportion to moves times items. 100,000 moves over 1,024 items took under a
second (test/large.stet).
