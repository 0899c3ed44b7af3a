#!/bin/sh
# A call that gives points or sites an embargo doesn't compile, so the embargo can't be ignored.
set -eu
mkdir -p tmp
caller=tmp/embargo_caller.stet
trap 'rm -f "$caller"' EXIT

compiles() {
  cat > "$caller" <<END
import folds
import random

fn main() {
  var rng = random.new(1)
  _ = folds.$1
}
END
  stet check "$caller"
}

compiles "split_periods([], 0s, edit rng, embargo: none)"
for split in split_points split_sites; do
  compiles "$split([], 0.0, edit rng, folds.Options {})"
  for embargo in "embargo: none" "folds.Options { embargo: none }"; do
    if compiles "$split([], 0.0, edit rng, $embargo)"; then
      echo "$split accepted $embargo"
      exit 1
    fi
  done
done
