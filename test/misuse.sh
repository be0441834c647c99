#!/bin/sh
# Checks that a lab's program can't get a small margin without the marked function, change a deck's
# layout, or leave out a value that a safe move depends on.
. test/lab/helpers.sh
start_lab
set_limits "$ban_by_name"

# A small margin can't be given to a new deck, or written into an old one.
expect_rejection 'deck = Deck.new(200_000, deck.labware, margin: 1_000)' 'error: literal-range'
expect_rejection 'deck.margin = 5_000' 'error: private-field'
expect_rejection 'deck.shrunk_margins.set("block", 1_000)' 'error: private-field'

# A small margin that's only known as the program runs stops it, and gives no deck.
write_program 'deck = Deck.new(200_000, deck.labware, Env.args()[0].to_int() else 5_000)'
stet build -o program
test "$(./program 5000)" = 5000
if ./program 4999 > run.log 2>&1; then fail "This made a deck with a margin under 5 mm:"; fi
grep -F "doesn't meet its type's \`where\` clause" run.log

# A deck has no other saved form, since a lab could load one whose margins were shrunk elsewhere.
expect_rejection 'deck = json.decode<Deck>("")' 'error: unmet-trait' 'import json'
expect_rejection 'deck = bytes.try_decode<Deck>([]) else deck' 'error: unmet-trait' 'import bytes'

# A caller can't change a deck's layout, and so put a second item under a shrunk margin's name.
expect_rejection 'deck.labware.push(block)' 'error: private-field'
expect_rejection 'deck.labware[0].name = "plate"' 'error: private-field'
expect_rejection 'deck.ceiling = 300_000' 'error: private-field'

# Nothing that adds to a move's height has a default, since leaving it out would cause a crash.
expect_rejection '_ = Labware { name: "lid", footprint }' 'error: missing-field'
expect_rejection '_ = Tool { footprint, load: :empty }' 'error: missing-field'
expect_rejection '_ = Tool { length: 100_000, footprint }' 'error: missing-field'
expect_rejection '_ = Load { footprint }' 'error: missing-field'

# Nor has the reach, since a guess could send the gantry off its rails.
expect_rejection '_ = Reach { max_x: 400_000, max_y: 300_000 }' 'error: missing-field'
