# Reviews

## 2027-01-07, of b850f0c
**No bug found.** Everything was tried from a lab's own program, with the package added to it.

- **Plans and routes:** 9,600 random moves agreed with a separate model that uses exact fractions.
  They had shrunk margins, many ties, and positions near ±10^18. Of them, 249 were detours, 851 were
  blocked and 12 had no way round. Every value at its limit, and an inverted reach, were answered
  rightly too.
- **A deck's file:** about 50 odd or faulty ones, with odd numbers, escaped and repeated field names,
  lists for objects, UTF-16, comments, a deck inside a deck, and a deck's text as an item's name.
  Each was read exactly, or refused with a fitting error.
- **A tool's file:** 26 odd ones. See 2 below.
- **The ban,** in both its forms: a constant, a default, a stored function, a closure, a private
  module, a lab's own method or `Json` line, and an integrator's package that reads a shrunk file.
  None shrank a margin. A misspelled ban stops the build, and a lab with the ban can still release.
- **Time:** the slowest detour that I could make on 100 items took 0.23 s and 25 MB. Reading 50,000
  shrunk items took 2.7 s. The three demos run, and the two that README.md quotes print what it says.

### For the owner to decide
README.md or NOTES.md allows each of these, but each could hurt a lab. The tool is that of README.md's
first example, and so is the block, apart from its height.

1. **A straight move can pass 1 µm from an item that's far taller than its tips.** With the block
   190,000 high, the move from (0, 125,481) to (400,000, 125,481) is allowed at 155,000, by a plan
   and by a route. With its ends 1 µm nearer, the route goes round, and keeps 5,001 µm away. So the
   slightest error in seating is a crash on the first move, and not on the second. Should a straight
   move, or at least a routed one, keep room to the side too?
2. **`json.decode`, which README.md shows first, ignores a load that's beside `"load": "empty"`.** A
   tool with that and also `"Load": {"carrying": …}`, or `"carrying": …`, is read as empty, and so
   would travel too low by its overhang. The file does say "empty", so rule 8 holds to the letter. It
   could come from a hand edit, or from adding `"load": "empty"` to an older file whose load was
   misspelled. `json.decode_strict` refuses both. Should README.md tell labs to use only that?
3. **Raising only the deck's margin in a file is accepted without a word by `from_json_shrinking`.**
   With the first margin changed to 10,000, the block 44,000 high and a ceiling of 250,000, the move
   over the block is still at 199,000, and not 204,000. The block counts as shrunk. `from_json`
   refuses the file. Should a file have to say that an item is shrunk?
4. **A detour on a deck far above 100 items is slow, unless their edges line up.** With tubes listed
   one by one, in rows, each up to 0.5 mm out of line, and one tall cycler, a single move took 8 s
   and 330 MB for 385 items, and 119 s and 2.1 GB for 1,001. Exactly in line, the 1,001 took 0.14 s.
   The routing ticket put a real deck at up to 100 items. Is that still so?
5. **`from_json_shrinking` trusts a caller's own function with the whole deck.** One that replaced
   the deck made a file with one block and a ceiling of 200,000 read as a bare deck with a ceiling of
   900,000, with no error. That takes deliberate code, and can't get round the ban. Is the warning
   in README.md enough?
