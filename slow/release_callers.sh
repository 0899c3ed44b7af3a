#!/bin/sh
# Programs that only call the package can be proved and released. A caller's proof meets claims of
# the package in a way that this project's own doesn't, so it takes a project of its own to tell.
# Run this from the project's top after a change to any claim or spec function. It takes minutes.
set -eu
package=$PWD
work=$(mktemp -d)
trap 'rm -rf "$work"' EXIT

# Makes a new project whose whole program is standard input.
release() {
  echo "== $1"
  cat > "$work/main.stet"
  stet new "$work/$1" tool empty > /dev/null
  (
    cd "$work/$1"
    stet add "$package" local/folds
    mv ../main.stet src/main.stet
    stet prove
    stet release
    out/main
  )
}

awk '/^```stet/ { inside = 1; next } /^```/ { exit } inside' README.md | release readme

release points_and_sites <<'END'
import local/folds
import random

fn main() {
  var rng = random.new(1)
  points = List.filled_by(100, i => folds.Point { x: F64(i) })
  Console.print("{folds.split_points(points, 1.0, edit rng).cost.withheld}")
  sites = List.filled_by(100, i => folds.Site { latitude: 0.0, longitude: F64(i) })
  Console.print("{folds.split_sites(sites, 120e3, edit rng).cost.withheld}")
}
END
