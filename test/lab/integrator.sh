# Sets up labs that call an integrator's package, for the scripts that check what each ban stops.
# Adding this package under a new scope takes half a minute, so each scope has a script of its own.
. test/lab/helpers.sh

# One integrator uses this package itself. The other resells the first, so that a lab may never have
# heard of the scope.
integrators='methods reseller'

# Takes the scope that the integrator knows this package by, and makes a lab for each integrator.
start_labs() {
  scope=$1
  write_methods
  write_reseller
  for integrator in $integrators; do
    # The lab's own copy is made as `stet add` would make it, without checking the same files again.
    start_project "lab-of-$integrator"
    mkdir src deps
    cp -R "../methods/deps/$scope.travelheight" deps/lab.travelheight
    cp "../methods/deps/$scope.travelheight.laid" deps/lab.travelheight.laid
    sed "s|^package $scope/|package lab/|" ../methods/package.stet > package.stet
    stet add "../$integrator" "vendor/$integrator"
    cp package.stet as-added
  done
}

# Each module gives the height for README.md's first example. The main one shrinks nothing, and gets
# 199,000. The other two shrink the block's margin, by a call and by a file, and get 195,000.
write_methods() {
  start_project methods
  stet add "$package" "$scope/travelheight"
  write_module methods '' 'deck = Deck.from_json(deck.to_json())'
  write_module by_call 'uses Deck.shrink_margin' 'deck.shrink_margin("block", 1_000)'
  write_module by_file 'uses Deck.shrink_margin' \
    'deck = Deck.from_json_shrinking(deck.to_json().replace("5000}", "1000}"), Deck.shrink_margin)'
}

# Takes the module's name, what it uses, and a line that edits the deck.
write_module() {
  cat > "$1.stet" <<END
pub module

import $scope/travelheight { Deck, Footprint, Labware, Load, Move, Point, Tool }

pub fn height() -> Int $2 {
  footprint = Footprint { x: 150_000, y: 0, width: 127_760, depth: 85_480 }
  block = Labware { name: "block", footprint, height: 44_000 }
  var deck = Deck.new(200_000, [block]) catch _ { return 0 }
  { $3 } catch _ { return 0 }

  tips = Load { overhang: 50_000, footprint: Footprint.centered(6_000, 69_000) }
  body = Footprint.centered(20_000, 80_000)
  tool = Tool { length: 100_000, footprint: body, load: :carrying(tips) }
  move = Move { from: Point { x: 0, y: 43_000 }, to: Point { x: 400_000, y: 43_000 } }
  if deck.plan_move(tool, move) is :travel_at(z) { z } else { 0 }
}
END
}

write_reseller() {
  start_project reseller
  stet add ../methods vendor/methods
  pass_on methods > reseller.stet
  pass_on methods/by_call > by_call.stet
  pass_on methods/by_file > by_file.stet
}

pass_on() {
  printf 'pub module\n\nimport vendor/%s as inner\n\npub fn height() -> Int { inner.height() }\n' "$1"
}

# Moves into the integrator's lab, and leaves it with no limits, and its packages with these rights.
give_rights() {
  cd "$work/lab-of-$integrator"
  name=$scope/travelheight/travelheight
  if [ "$scope" = lab ]; then name=travelheight; fi
  case $1 in
    none) cat as-added ;;
    granted) sed "/^package vendor/a\\
  may use $name.Deck.shrink_margin" as-added ;;
    trusted) sed '/^package vendor/s/$/ trusted/' as-added ;;
    all-trusted) sed '/^package /s/$/ trusted/' as-added ;;
  esac > package.stet
}

# README.md's rule, which is a ban by name for each scope that the lab lists this package under.
bans_for_every_scope() {
  sed -n 's|^package \([^ /]*\)/travelheight .*|nobody may use \1/travelheight.Deck.shrink_margin|p' \
    package.stet
}

# Writes a program that prints the height from this module.
write_caller() {
  printf 'import vendor/%s as chosen\n\nfn main() { Console.print("{chosen.height()}") }\n' "$1" \
    > src/main.stet
}

# Takes what has to come of each way of shrinking, and then the lab's limits. Whatever those are, the
# module that shrinks nothing has to work.
expect_shrinking() {
  outcome=$1
  shift
  set_limits "$@"
  write_caller "$integrator"
  expect_output 199000
  for way in by_call by_file; do
    write_caller "$integrator/$way"
    case $outcome in
      shrinks) expect_output 195000 ;;
      banned) expect_build_error 'shrink_margin, which nobody may use|opt-outs` refuses .*shrink_margin' ;;
      not-granted) expect_build_error 'error: package-not-granted' ;;
      *) fail "$outcome isn't an outcome." ;;
    esac
  done
}

# Even with no ban, an integrator can't shrink a margin unless the lab gives it the right.
expect_a_grant_to_be_needed() {
  for integrator in $integrators; do
    give_rights none
    expect_shrinking not-granted
  done
}

# Takes a row of a script's table: the integrator's rights, and the outcome under each set of limits.
expect_row() {
  for integrator in $integrators; do
    give_rights "$1"
    expect_shrinking "$2"
    expect_shrinking "$3" "$ban_by_name"
    expect_shrinking "$4" "$ban_on_opt_outs"
    expect_shrinking "$5" "$ban_by_name" "$ban_on_opt_outs"
    expect_shrinking "$6" "$(bans_for_every_scope)"
  done
}
