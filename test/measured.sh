#!/bin/sh
# Times an optimized build, as a lab would run. A .stet script would get a development one.
set -e

work=$(mktemp -d)
trap 'rm -rf "$work"' EXIT
stet build bench/measured_routes.stet -o "$work/routes"
"$work/routes"
