# Helpers for the scripts that try this package from a lab's own project, in a temporary folder.
set -e

package=$PWD
work=$(mktemp -d)
trap 'rm -rf "$work"' EXIT

# Makes an empty project with this name, and moves into it.
start_project() {
  mkdir -p "$work/$1"
  cd "$work/$1"
  head -n 1 "$package/package.stet" > package.stet
}

# Makes a lab that has added this package, and moves into it.
start_lab() {
  start_project lab
  mkdir src
  stet add "$package" lab/travelheight
}

ban_by_name='nobody may use lab/travelheight.Deck.shrink_margin'
ban_on_opt_outs='nobody may use other opt-outs'

# Replaces the lab's limits with these, of which there may be none.
set_limits() {
  rest=$(sed '/^limits$/,$d' package.stet)
  printf '%s\n' "$rest" > package.stet
  if [ $# -gt 0 ]; then
    printf '\nlimits\n' >> package.stet
    printf '%s\n' "$@" | sed 's/^/  /' >> package.stet
  fi
}

# Takes what went wrong, and shows it with the lab's program and settings.
fail() {
  echo "$1"
  cat src/main.stet build.log
  sed 's/ sha384:[0-9a-f]*//; /^$/d' package.stet
  exit 1
}

build_lab() {
  stet build --dev -o program > build.log 2>&1
}

# Takes what the lab's program has to print.
expect_output() {
  build_lab || fail "This didn't build:"
  output=$(./program)
  test "$output" = "$1" || fail "This printed $output, and not $1:"
}

# Takes a pattern that the lab's build has to fail with.
expect_build_error() {
  if build_lab; then fail "This built, and shouldn't have:"; fi
  grep -Eq "$1" build.log || fail "This failed to build, but not with $1:"
}

# Writes a program that runs the given line, and then prints the block's margin. A second argument
# adds an import or a declaration.
write_program() {
  cat > src/main.stet <<END
import lab/travelheight { Deck, Footprint, Labware, Load, Move, Point, Reach, Tool }
$2

fn main() {
  footprint = Footprint { x: 0, y: 0, width: 127_760, depth: 85_480 }
  block = Labware { name: "block", footprint, height: 44_000 }
  var deck = Deck.new(200_000, [block])
  $1
  Console.print("{deck.margin_for("block")}")
}
END
}

# Takes the line, the margin that it has to leave, and perhaps an import or a declaration.
expect_margin() {
  write_program "$1" "$3"
  expect_output "$2"
}

# Takes the line, the error that it has to give, and perhaps an import or a declaration.
expect_rejection() {
  write_program "$1" "$3"
  expect_build_error "$2"
}
