# Checks a lab's ban against an integrator who added this package under the scope that's given. The
# integrator makes README.md's first example, and the lab prints its height.
#
# Adding the package under a new scope takes half a minute, so each scope has a script of its own
# that runs this one.
set -e

scope=$1
package=$PWD
work=$(mktemp -d)
trap 'rm -rf "$work"' EXIT
status=0

start_project() {
  mkdir -p "$work/$1"
  cd "$work/$1"
  head -n 1 "$package/package.stet" > package.stet
}

# Takes the module's name, what it uses, and a line that edits the deck.
write_module() {
  cat > "$1.stet" <<END
pub module

import $scope/travelheight { Deck, Footprint, Labware, Load, Move, Point, Tool }

pub fn height() -> Int $2 {
  footprint = Footprint { x: 150_000, y: 0, width: 127_760, depth: 85_480 }
  block = Labware { name: "block", footprint, height: 44_000 }
  var deck = Deck.new(200_000, [block]) catch _ { return 0 }
  { $3 } catch _ { return 0 }

  tips = Load { overhang: 50_000, footprint: Footprint.centered(6_000, 69_000) }
  body = Footprint.centered(20_000, 80_000)
  tool = Tool { length: 100_000, footprint: body, load: :carrying(tips) }
  move = Move { from: Point { x: 0, y: 43_000 }, to: Point { x: 400_000, y: 43_000 } }
  if deck.plan_move(tool, move) is :travel_at(z) { z } else { 0 }
}
END
}

# Leaves the lab with no limits, and its integrator with these rights.
give_rights() {
  name=$scope/travelheight/travelheight
  if [ "$scope" = lab ]; then name=travelheight; fi
  case $1 in
    granted) sed "/^package vendor/a\\
  may use $name.Deck.shrink_margin" as-added ;;
    trusted) sed '/^package vendor/s/$/ trusted/' as-added ;;
    all-trusted) sed '/^package /s/$/ trusted/' as-added ;;
  esac > without-limits
  cp without-limits package.stet
}

set_limits() {
  { cat without-limits; printf '\nlimits\n%s\n' "$1"; } > package.stet
}

# README.md's rule, which is a ban by name for each scope that the lab lists this package under.
forbid_shrinking() {
  set_limits "$(sed -n \
    's|^package \([^ /]*\)/travelheight .*|  nobody may use \1/travelheight.Deck.shrink_margin|p' \
    as-added)"
}

# Takes the module that the lab calls, and the height that it has to get, or "banned".
expect_outcome() {
  printf 'import vendor/%s as chosen\n\nfn main() { Console.print("{chosen.height()}") }\n' "$1" \
    > src/main.stet
  if stet build --dev -o program > build.log 2>&1; then
    outcome=$(./program)
  elif grep -Eq 'shrink_margin, which nobody may use|opt-outs` refuses .*shrink_margin' build.log
  then
    outcome=banned
  else
    outcome=$(cat build.log)
  fi
  if [ "$outcome" != "$2" ]; then
    echo "$1 gave $outcome, and not $2, in this lab:"
    sed 's/ sha384:[0-9a-f]*//; /^$/d' package.stet
    status=1
  fi
}

# Takes the package that the lab calls, and what has to come of shrinking there.
expect_shrinking() {
  expect_outcome "$1" 199000
  expect_outcome "$1/by_call" "$2"
  expect_outcome "$1/by_file" "$2"
}

# Takes the package that the lab calls, and then a condition.
expect_banned_if() {
  called=$1
  shift
  if "$@"; then expect_shrinking "$called" banned; else expect_shrinking "$called" 195000; fi
}

# Takes the package that the lab calls, and the rights that it has.
expect_ban_to_hold() {
  # What shrinks a margin without the ban doesn't build with it, and the rest still does.
  expect_shrinking "$1" 195000
  forbid_shrinking
  expect_shrinking "$1" banned

  # Short of that rule, the bans stop and miss just what README.md says.
  by_name='  nobody may use lab/travelheight.Deck.shrink_margin'
  on_opt_outs='  nobody may use other opt-outs'
  set_limits "$by_name"
  expect_banned_if "$1" [ "$scope" = lab ]
  set_limits "$on_opt_outs"
  expect_banned_if "$1" [ "$2" = granted ]
  set_limits "$by_name
$on_opt_outs"
  expect_banned_if "$1" [ "$scope" = lab -o "$2" = granted ]
}

start_project methods
stet add "$package" "$scope/travelheight"
write_module methods '' 'deck = Deck.from_json(deck.to_json())'
write_module by_call 'uses Deck.shrink_margin' 'deck.shrink_margin("block", 1_000)'
write_module by_file 'uses Deck.shrink_margin' \
  'deck = Deck.from_json_shrinking(deck.to_json().replace("5000}", "1000}"), Deck.shrink_margin)'

# A lab may never have heard of the scope, if it's that of its integrator's own supplier.
start_project reseller
stet add ../methods vendor/methods
pass_on() {
  printf 'pub module\n\nimport vendor/%s as inner\n\npub fn height() -> Int { inner.height() }\n' "$1"
}
pass_on methods > reseller.stet
pass_on methods/by_call > by_call.stet
pass_on methods/by_file > by_file.stet

for integrator in methods reseller; do
  # The lab's own copy is made as `stet add` would make it, without checking the same files again.
  start_project "lab-of-$integrator"
  mkdir src deps
  cp -R "../methods/deps/$scope.travelheight" deps/lab.travelheight
  cp "../methods/deps/$scope.travelheight.laid" deps/lab.travelheight.laid
  sed "s|^package $scope/|package lab/|" ../methods/package.stet > package.stet

  # It exits with 3 if it has added a package that still needs a grant.
  stet add "../$integrator" "vendor/$integrator" || test $? = 3
  cp package.stet as-added
  for rights in granted trusted all-trusted; do
    give_rights $rights
    expect_ban_to_hold $integrator $rights
  done
done

exit $status
