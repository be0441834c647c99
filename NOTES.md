# Notes

## Rules that must always hold
1. My tool never hits labware. A move's height is at least each item's height under its swept path,
   plus the tool's length with whatever it carries, plus that item's margin. On a detour, the same
   holds of each item within the deck's margin to the side, so that nothing is grazed.
2. My robot never climbs higher than it has to. One micrometre less would break rule 1, or come
   within the margin of the deck itself.
3. I'm never given a height above the ceiling, or one that was clipped to fit. A plan refuses such a
   move, and no other. A route goes round, or is refused as rule 8 says.
4. No margin is ever less than half a millimetre.
5. Shrinking the margin for one item takes no clearance from any other. So a shorter item with the
   ordinary margin can set the height, beside or beneath a taller one whose margin was shrunk.
6. If my lab's build forbids the one marked function under every scope that its package.stet lists
   this package under, no margin is ever shrunk through this package, even by a file. That holds
   whatever an integrator calls it, and whatever rights I gave them.
7. Every move that I list gets its own answer, in order.
8. A move that I ask to route gets the first of these that applies: out of reach, the straight move
   that a plan allows, blocked at an end, the best detour, or no way round. So I'm told that there's
   no way round only when no detour exists. The start is reported before the end.
9. A route begins at my start and finishes at my end, its legs join up, and it never leaves my
   gantry's reach.
10. A tool or a deck that I save reads back unchanged. A deck with a shrunk margin does so only if I
    hand the marked function to the reader, and is refused otherwise, to keep rule 6.
11. A slip in my file never turns a loaded tool into an empty one. A tool is empty only if I said so.
    If I read it strictly, as README.md says, a stray load in its file never gives me an empty tool.
12. A faulty file never gives me a deck.

## Other rules
- A move that goes nowhere still clears what's beneath the tool.
- Footprints may overlap, as a lid's does its plate's.
- Names are compared exactly, so "block" and "Block" are two items.
- For a name that no item has, `margin_for` gives the deck's own margin.
- Any item's margin may be shrunk, however tall it is. A later call replaces an earlier one, and may
  go back up to the deck's own margin.
- A reach whose minimum is above its maximum holds no point, so every start is outside it.
- A deck's file is UTF-8, and may begin with a byte-order mark.
- A number in a deck's file is written in whole digits, so 44000.0 and 4.4e4 are refused. So is a
  number in quotation marks, however large.
- A number in a deck's file that doesn't fit in 64 bits is refused by its path, with no limit given.
  That's so even for an item's margin, whose range is otherwise reported by the item's name.
