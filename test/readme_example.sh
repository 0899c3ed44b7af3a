#!/bin/sh
# README.md's first example prints just what README.md shows.
set -eu
mkdir -p tmp
example=tmp/readme_example.stet
trap 'rm -f "$example" "$example.shown"' EXIT

first_block() {
  awk -v fence='```'"$1" '$0 == fence { inside = 1; next } inside && /^```/ { exit } inside' README.md
}

# Inside this project, the package has no scope.
first_block stet | sed 's|^import local/folds$|import folds|' > "$example"
first_block text > "$example.shown"
test -s "$example.shown"
stet run "$example" | diff "$example.shown" -
