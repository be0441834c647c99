# Reviews

## 2027-01-07, of b850f0c
**No bug found.** Everything was tried from a lab's own program, with the package added to it.

- **Plans and routes:** 9,600 random moves agreed with a separate model that uses exact fractions.
  They had shrunk margins, many ties, and positions near ±10^18. Of them, 249 were detours, 851 were
  blocked and 12 had no way round. Every value at its limit, and an inverted reach, were answered
  rightly too.
- **A deck's file:** about 50 odd or faulty ones, with odd numbers, escaped and repeated field names,
  lists for objects, UTF-16, comments, a deck inside a deck, and a deck's text as an item's name.
  Each was read exactly, or refused with a fitting error.
- **A tool's file:** 26 odd ones. See 2 below.
- **The ban,** in both its forms: a constant, a default, a stored function, a closure, a private
  module, a lab's own method or `Json` line, and an integrator's package that reads a shrunk file.
  None shrank a margin. A misspelled ban stops the build, and a lab with the ban can still release.
- **Time:** the slowest detour that I could make on 100 items took 0.23 s and 25 MB. Reading 50,000
  shrunk items took 2.7 s. The three demos run, and the two that README.md quotes print what it says.

### For the owner to decide
README.md or NOTES.md allows each of these, but each could hurt a lab. The tool is that of README.md's
first example, and so is the block, apart from its height.

1. **A straight move can pass 1 µm from an item that's far taller than its tips.** With the block
   190,000 high, the move from (0, 125,481) to (400,000, 125,481) is allowed at 155,000, by a plan
   and by a route. With its ends 1 µm nearer, the route goes round, and keeps 5,001 µm away. So the
   slightest error in seating is a crash on the first move, and not on the second. Should a straight
   move, or at least a routed one, keep room to the side too?
2. **`json.decode`, which README.md shows first, ignores a load that's beside `"load": "empty"`.** A
   tool with that and also `"Load": {"carrying": …}`, or `"carrying": …`, is read as empty, and so
   would travel too low by its overhang. The file does say "empty", so rule 8 holds to the letter. It
   could come from a hand edit, or from adding `"load": "empty"` to an older file whose load was
   misspelled. `json.decode_strict` refuses both. Should README.md tell labs to use only that?
3. **Raising only the deck's margin in a file is accepted without a word by `from_json_shrinking`.**
   With the first margin changed to 10,000, the block 44,000 high and a ceiling of 250,000, the move
   over the block is still at 199,000, and not 204,000. The block counts as shrunk. `from_json`
   refuses the file. Should a file have to say that an item is shrunk?
4. **A detour on a deck far above 100 items is slow, unless their edges line up.** With tubes listed
   one by one, in rows, each up to 0.5 mm out of line, and one tall cycler, a single move took 8 s
   and 330 MB for 385 items, and 119 s and 2.1 GB for 1,001. Exactly in line, the 1,001 took 0.14 s.
   The routing ticket put a real deck at up to 100 items. Is that still so?
5. **`from_json_shrinking` trusts a caller's own function with the whole deck.** One that replaced
   the deck made a file with one block and a ceiling of 200,000 read as a bare deck with a ceiling of
   900,000, with no error. That takes deliberate code, and can't get round the ban. Is the warning
   in README.md enough?

## 2027-01-07, of df9f76b
**Two bugs, both in the ban.** I looked where the review above didn't, and found no wrong height,
route or deck.

### Bugs
In both, the lab has added this package as `lab/travelheight`, and an integrator's package as
`vendor/integ`. The lab's `main` prints `integ.height()`. That function makes the deck of README.md's
first example, calls `deck.shrink_margin("block", 1_000)`, and returns the planned Z over the block
for a tool 150,000 long.

**The right answer is that the build fails.** Rule 6 in NOTES.md says that no margin is ever shrunk in
a lab that forbids it, and README.md that "Both bans reach into an integrator's package". The lab has
given the integrator rights in each case, but the ban is meant to win over those, as in test/ban.sh.

1. **The ban by name is passed by an integrator who added this package under another scope.** The
   integrator ran `stet add DIR acme/travelheight`, on the very same files, and imports that name.
   The lab's package.stet has the grant that the compiler asks for, and README.md's ban:

       package vendor/integ sha384:…
         may use acme/travelheight/travelheight.Deck.shrink_margin

       limits
         nobody may use lab/travelheight.Deck.shrink_margin

   `stet release` passed, and the program printed 195,000, where the whole margin needs 199,000. The
   only sign was the opt-out on the release's "Risks" line. The build does fail if the integrator
   used the scope `lab`, if the grant is missing, or under `nobody may use other opt-outs`.
2. **The ban on opt-outs is passed by an integrator's package that's `trusted`.** Here both use the
   scope `lab`, and there's no grant:

       package vendor/integ sha384:… trusted

       limits
         nobody may use other opt-outs

   Again `stet release` passed with only that "Risks" line, and the program printed 195,000. The ban
   by name does stop this one. But a trusted package that uses another scope, as in 1, was released
   and printed 195,000 with **both** bans in place.

### For the owner to decide
1. **A long list of moves takes minutes on 100 plates whose positions were measured.** The plates were
   10 by 10, at 150,000 by 110,000, with one near the middle too tall for the tool of README.md's
   first example. Routing 10,000 random moves between wells, of which about 1,700 were detours, took
   3 s with the plates exactly in line. With each position and size up to 0.5 mm off, it took 458 s.
   A detour then takes 0.25 to 0.37 s, which meets the routing ticket's "well under a second". But
   README.md gives that time for "the hardest decks", and "under a millisecond" for items in rows, so
   a lab wouldn't expect it. Even exactly in line, one took about 2 ms. On 45 measured plates it took
   32 ms, and on 12 about 1 ms. Is that fast enough for a whole method?

### What else I tried
- **The ban** held against an older second copy of the package (`stet add --with-its`), a trusted and
  a restricted folder, a second program in the project, and a lab's library for Python, JavaScript
  or Wasm.
- **A deck's file:** 124,005 damaged ones agreed with a separate strict reader, on whether there's a
  deck and on its values. Of them, 7,927 were still sound. They had a byte changed, added or dropped
  at every place, tokens moved or repeated, and numbers that wrap at 32, 64 or 128 bits. Nesting two
  million deep, ten million digits, and a fault after 300,000 items were each refused in under 0.3 s.
  `json.pretty` kept odd names and 18-digit numbers exactly.
- **A tool's file:** 12 more odd loads. None was read as empty.
- **Other languages:** 6,000 routed moves, with 415 detours and positions up to about 10^18, got the
  same answers natively, as JavaScript, as Wasm, and from eight Python threads at once.
- **Time:** a maze that opens onto scattered items, 100 in all, took at most 0.43 s and 41 MB.
