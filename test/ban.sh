#!/bin/sh
# Checks that shrinking is marked, and that a lab's build can forbid it in the lab's own program.
# ban_same_scope.sh and ban_other_scope.sh check the ban against an integrator's package.
. test/lab/helpers.sh
start_lab

expect_margin 'deck.shrink_margin("block", 1_000)' 1000

# Only a program that names the marked function can read a file in which the block's is shrunk.
shrunk_file='deck.to_json().replace("5000}", "1000}")'
read_shrunk="deck = Deck.from_json_shrinking($shrunk_file, Deck.shrink_margin)"
expect_margin "$read_shrunk" 1000

# It's `restricted`, so a function that lists what it uses has to name it.
expect_rejection 'prepare(edit deck)' 'but it uses `travelheight.Deck.shrink_margin`' \
  'fn prepare(edit deck: Deck) uses nothing { deck.shrink_margin("block", 1_000) }'

# Its `weakens` clause makes it an opt-out, so a lab that bans all of those needn't know its name.
set_limits "$ban_on_opt_outs"
expect_rejection 'deck.shrink_margin("block", 1_000)' \
  'opt-outs` refuses lab/travelheight/travelheight.Deck.shrink_margin'
expect_rejection "$read_shrunk" 'opt-outs` refuses lab/travelheight/travelheight.Deck.shrink_margin'
expect_margin '' 5000

set_limits "$ban_by_name"
expect_rejection 'deck.shrink_margin("block", 1_000)' 'shrink_margin, which nobody may use'
expect_rejection "$read_shrunk" 'shrink_margin, which nobody may use'

# The ban leaves the rest of the package usable. misuse.sh checks that there's no way round it.
expect_margin 'deck = Deck.new(200_000, deck.labware, margin: 6_000)' 6000

# Routing works under the ban. The block is too tall for this tool, so the route has three legs.
expect_margin 'if not goes_round(deck) { return }' 5000 'fn goes_round(deck: Deck) -> Bool {
  tool = Tool { length: 160_000, footprint: Footprint.centered(0, 0), load: :empty }
  reach = Reach { min_x: -9_000, max_x: 140_000, min_y: -9_000, max_y: 0 }
  move = Move { from: Point { x: -9_000, y: 0 }, to: Point { x: 140_000, y: 0 } }
  deck.route(tool, reach, [move]) is [:route(legs)] and legs.size == 3
}'

# Saving and reading work under the ban, but a file with a shrunk margin gives no deck.
expect_margin 'deck = Deck.from_json(deck.to_json().replace("5000", "6000"))' 6000
expect_margin "deck = Deck.from_json($shrunk_file) catch :margin_shrunk(_) {
    Deck.new(200_000, [], margin: 7_000)
  }" 7000
