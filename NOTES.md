# Notes

## Open questions
None.

## Rules that must always hold
1. My tool never hits labware. A move's height is at least each item's height under its swept path,
   plus the tool's length with whatever it carries, plus that item's margin.
2. My robot never climbs higher than it has to. One micrometre less would break rule 1, or come
   within the margin of the deck itself, or on a detour's leg break rule 10.
3. I'm never given a height above the ceiling, or one that was clipped to fit. A plan refuses such a
   move, and no other. A route goes round, or is refused as rule 13 says.
4. No margin is ever less than half a millimetre.
5. Shrinking the margin for one item takes no clearance from any other.
6. If my lab's build forbids the one marked function under every scope that its package.stet lists
   this package under, no margin is ever shrunk through this package, even by a file. That holds
   whatever an integrator calls it, and whatever rights I gave them.
7. Every move that I list gets its own answer, in order.
8. A slip in my file never turns a loaded tool into an empty one. A tool is empty only if I said so.
   If I read it strictly, as README.md says, a stray load in its file never gives me an empty tool.
9. A tool that I save reads back as the same tool.
10. A detour never hits or grazes labware. Under the ceiling, my tool and its load clear everything
    beneath them, or within the deck's margin to the side, by that item's margin.
11. A route begins at my start and finishes at my end, its legs join up, and it never leaves my
    gantry's reach.
12. I'm told that there's no way round only when no detour exists.
13. A move that I ask to route gets the first of these that applies: out of reach, the straight move
    that a plan allows, blocked at an end, the best detour, or no way round. The start is reported
    before the end.
14. A deck that I save reads back as the same deck. One with a shrunk margin does so only if I hand
    the marked function to the reader, and is refused otherwise, to keep rule 6.
15. A faulty file never gives me a deck.

## Other rules
- Except on a detour, the margin is only vertical. A lab allows for bad seating by giving a larger
  footprint.
- The ordinary margin is 5 mm. A deck may ask for more, but never for less.
- A move is a straight line.
- A height exactly at the ceiling is allowed.
- Each item keeps its own margin. So a shorter item with the ordinary margin can set the height,
  beside a taller one whose margin was shrunk.
- A tool and its load count as one body. Its lowest point clears whatever either footprint passes
  over, even where only the higher part would be above an item.
- An item that only touches the edge of the swept path is under it.
- A move that goes nowhere still clears what's beneath the tool.
- The deck's surface is at height 0, and always keeps the deck's own margin.
- Footprints may overlap, as a lid's does its plate's. Each height is measured from the deck.
- Names are compared exactly, and two items on a deck can't share one.
- For a name that no item has, `margin_for` gives the deck's own margin.
- If several items need the same height, a refusal names the one that's listed first. If the bare
  deck needs that height too, it names none.
- Any item's margin may be shrunk, however tall it is. A later call replaces an earlier one, and may
  go back up to the deck's own margin.
- One ban by name misses an integrator who uses another scope. The ban on opt-outs misses a trusted
  one. So the two together miss one who is both, and only rule 6's bans stop them all.
- No ban stops a false height or length, a height that's ignored, or planning by other code, such as
  a pasted or renamed copy of this package's source.
- The gantry's reach includes its edges, and has no default. The tool may stick out of it. A reach
  whose minimum is above its maximum holds no point, so every start is outside it.
- A detour's legs run along X or Y, between whole micrometres, and none has zero length.
- A detour's leg is planned as if the tool and its load were wider by the deck's own margin on all
  four sides. A shrunk margin never narrows that room.
- An end is blocked if a detour's leg that went nowhere would be refused there.
- The best detour is the shortest, then the one with the fewest legs, then the one whose highest leg
  is lowest. The same request always gets the same route.
- Two decks are the same if they have the same ceiling, margin and items in order, and the same
  margin in force above each item. They give the same text, however they came by those margins.
- An item's margin in a deck's file is from 0.5 mm up to the deck's own. Any that's below the deck's
  own counts as shrunk, even if it's 5 mm or more.
- A number in a deck's file is written in whole digits, so 44000.0 and 4.4e4 are refused. So is a
  number in quotation marks, however large, and a field that's given twice.
- A limit that an error gives is the real one. An item's margin that's out of range is refused by the
  item's name, unless it doesn't fit in 64 bits. Such a number is refused by its path, with no limit.
- A deck's file is UTF-8, and may begin with a byte-order mark.
