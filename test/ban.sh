#!/bin/sh
# Adds the package to a lab's own program, and checks that shrinking is marked, that the lab's
# build can forbid it, and that some other misuses don't build.
set -e

package=$PWD
work=$(mktemp -d)
trap 'rm -rf "$work"' EXIT
mkdir -p "$work/lab/src" "$work/integrator"
cd "$work/lab"
head -n 1 "$package/package.stet" > package.stet
stet add "$package" lab/travelheight
cp package.stet without-limits

set_limit() {
  { cat without-limits; printf '\nlimits\n  %s\n' "$1"; } > package.stet
}

# Writes a program that runs the given line, and then prints the block's margin. A second argument
# adds an import or a declaration.
write_program() {
  cat > src/main.stet <<END
import lab/travelheight { Deck, Footprint, Labware, Load, Move, Point, Reach, Tool }
$2

fn main() {
  footprint = Footprint { x: 0, y: 0, width: 127_760, depth: 85_480 }
  block = Labware { name: "block", footprint, height: 44_000 }
  var deck = Deck.new(200_000, [block])
  $1
  Console.print("{deck.margin_for("block")}")
}
END
}

# Takes the line, the margin that it has to leave, and perhaps an import or a declaration.
expect_margin() {
  write_program "$1" "$3"
  stet build --dev -o program
  test "$(./program)" = "$2"
}

# Takes the line, the words that the build has to fail with, and perhaps an import or a declaration.
expect_rejection() {
  write_program "$1" "$3"
  if stet build --dev -o program > build.log 2>&1; then
    echo "this built, and shouldn't have: $1"
    exit 1
  fi
  grep -F "$2" build.log || { cat build.log; exit 1; }
}

expect_margin 'deck.shrink_margin("block", 1_000)' 1000

# Only a program that names the marked function can read a file in which the block's is shrunk.
shrunk_file='deck.to_json().replace("5000}", "1000}")'
read_shrunk="deck = Deck.from_json_shrinking($shrunk_file, Deck.shrink_margin)"
expect_margin "$read_shrunk" 1000

# It's `restricted`, so a function that lists what it uses has to name it.
expect_rejection 'prepare(edit deck)' 'but it uses `travelheight.Deck.shrink_margin`' \
  'fn prepare(edit deck: Deck) uses nothing { deck.shrink_margin("block", 1_000) }'

# Its `weakens` clause makes it an opt-out, so a lab that bans all of those needn't know its name.
set_limit 'nobody may use other opt-outs'
expect_rejection 'deck.shrink_margin("block", 1_000)' \
  'opt-outs` refuses lab/travelheight/travelheight.Deck.shrink_margin'
expect_rejection "$read_shrunk" 'opt-outs` refuses lab/travelheight/travelheight.Deck.shrink_margin'
expect_margin '' 5000

set_limit 'nobody may use lab/travelheight.Deck.shrink_margin'
expect_rejection 'deck.shrink_margin("block", 1_000)' 'shrink_margin, which nobody may use'
expect_rejection "$read_shrunk" 'shrink_margin, which nobody may use'

# The ban leaves the rest of the package usable, and there's no way round it.
expect_margin 'deck = Deck.new(200_000, deck.labware, margin: 6_000)' 6000
expect_rejection 'deck = Deck.new(200_000, deck.labware, margin: 1_000)' 'error: literal-range'
expect_rejection 'deck.margin = 5_000' 'error: private-field'
expect_rejection 'deck.shrunk_margins.set("block", 1_000)' 'error: private-field'

# Routing works under the ban. The block is too tall for this tool, so the route has three legs.
expect_margin 'if not goes_round(deck) { return }' 5000 'fn goes_round(deck: Deck) -> Bool {
  tool = Tool { length: 160_000, footprint: Footprint.centered(0, 0), load: :empty }
  reach = Reach { min_x: -9_000, max_x: 140_000, min_y: -9_000, max_y: 0 }
  move = Move { from: Point { x: -9_000, y: 0 }, to: Point { x: 140_000, y: 0 } }
  deck.route(tool, reach, [move]) is [:route(legs)] and legs.size == 3
}'

# Saving and reading work under the ban, but a file with a shrunk margin gives no deck.
expect_margin 'deck = Deck.from_json(deck.to_json().replace("5000", "6000"))' 6000
expect_margin "deck = Deck.from_json($shrunk_file) catch :margin_shrunk(_) {
    Deck.new(200_000, [], margin: 7_000)
  }" 7000

# A small margin that's only known as the program runs stops it, and gives no deck.
write_program 'deck = Deck.new(200_000, deck.labware, Env.args()[0].to_int() else 5_000)'
stet build -o program
test "$(./program 5000)" = 5000
if ./program 4999 > run.log 2>&1; then
  echo "a deck was made with a margin under 5 mm"
  exit 1
fi
grep -F "doesn't meet its type's \`where\` clause" run.log

# A deck has no other saved form, since a lab could load one whose margins were shrunk elsewhere.
expect_rejection 'deck = json.decode<Deck>("")' 'error: unmet-trait' 'import json'
expect_rejection 'deck = bytes.try_decode<Deck>([]) else deck' 'error: unmet-trait' 'import bytes'

# A caller can't change a deck's layout, and so put a second item under a shrunk margin's name.
expect_rejection 'deck.labware.push(block)' 'error: private-field'
expect_rejection 'deck.labware[0].name = "plate"' 'error: private-field'
expect_rejection 'deck.ceiling = 300_000' 'error: private-field'

# Nothing that adds to a move's height has a default, since leaving it out would cause a crash.
expect_rejection '_ = Labware { name: "lid", footprint }' 'error: missing-field'
expect_rejection '_ = Tool { footprint, load: :empty }' 'error: missing-field'
expect_rejection '_ = Tool { length: 100_000, footprint }' 'error: missing-field'
expect_rejection '_ = Load { footprint }' 'error: missing-field'

# Nor has the reach, since a guess could send the gantry off its rails.
expect_rejection '_ = Reach { max_x: 400_000, max_y: 300_000 }' 'error: missing-field'

# The ban reaches into an integrator's package, even one that the lab has granted the function.
cd "$work/integrator"
head -n 1 "$package/package.stet" > package.stet
stet add "$package" lab/travelheight
cat > integrator.stet <<END
pub module

import lab/travelheight { Deck, ShrinkError }

pub fn prepare(edit deck: Deck) fails ShrinkError uses Deck.shrink_margin {
  deck.shrink_margin("block", 1_000)
}
END

cd "$work/lab"
cp without-limits package.stet
stet add "$work/integrator" vendor/integrator
expect_rejection 'integrator.prepare(edit deck)' 'error: package-not-granted' \
  'import vendor/integrator'

echo '  may use travelheight.Deck.shrink_margin' >> package.stet
cp package.stet without-limits
expect_margin 'integrator.prepare(edit deck)' 1000 'import vendor/integrator'

set_limit 'nobody may use lab/travelheight.Deck.shrink_margin'
expect_rejection 'integrator.prepare(edit deck)' 'shrink_margin, which nobody may use' \
  'import vendor/integrator'
