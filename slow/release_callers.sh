#!/bin/sh
# Programs that only call the package can be proved and released. A caller's proof meets claims of
# the package in a way that this project's own doesn't, so it takes a project of its own to tell.
# Run this from the project's top after a change to any claim or spec function. It takes minutes.
set -eu
package=$PWD
work=$(mktemp -d)
trap 'rm -rf "$work"' EXIT

# Makes a new project whose whole program is standard input.
release() {
  echo "== $1"
  cat > "$work/main.stet"
  stet new "$work/$1" tool empty > /dev/null
  (
    cd "$work/$1"
    stet add "$package" local/folds
    mv ../main.stet src/main.stet
    stet prove
    stet release
    out/main
  )
}

awk '/^```stet/ { inside = 1; next } inside && /^```/ { exit } inside' README.md | release readme

release points_and_sites <<'END'
import local/folds
import random

fn main() {
  var rng = random.new(1)
  points = List.filled_by(100, i => folds.Point { x: F64(i) })
  Console.print("{folds.split_points(points, 1.0, edit rng).cost.withheld}")
  sites = List.filled_by(100, i => folds.Site { latitude: 0.0, longitude: F64(i) })
  Console.print("{folds.split_sites(sites, 120e3, edit rng).cost.withheld}")
}
END

# A caller's proof reaches only what it calls, so this one calls everything.
release every_call <<'END'
import local/folds
import random

const options: folds.Options<Duration> = folds.Options { tries: 3 }

fn split_with_embargo(periods: [folds.Period], edit rng: random.Rng) -> folds.Plan<Duration> {
  claim if succeeds { folds.is_sound(result, periods.size, options) }
  claim if succeeds {
    every fold in result.folds {
      every i in fold.training {
        every j in fold.test {
          folds.are_apart(periods[i], periods[j], 1h)
            and not folds.is_embargoed(periods[i], periods[j], 2h)
        }
      }
    }
  }

  folds.split_periods(periods, 1h, edit rng, options, embargo: 2h)
}

fn split_plainly(periods: [folds.Period], edit rng: random.Rng) -> folds.Plan<Duration> {
  claim if succeeds { folds.is_buffered_in_time(result.folds, periods, 1h) }
  claim if succeeds {
    every fold in result.folds {
      every i in fold.withheld { folds.is_close_in_time(periods, i, fold.test, 1h) }
    }
  }

  folds.split_periods(periods, 1h, edit rng)
}

fn main() {
  var rng = random.new(1)
  periods = List.filled_by(100, i => {
    start = Moment.epoch() + 1h * i
    folds.Period { start, end: start, value: F64(i) }
  })

  points = List.filled_by(100, i => folds.Point { x: F64(i), value: F64(i) })
  sites = List.filled_by(100, i => folds.Site { latitude: 0.0, longitude: F64(i), value: F64(i) })
  Console.print("{folds.suggest_for_periods(periods).bands.size}")
  Console.print("{folds.suggest_for_points(points).bands.size}")
  Console.print("{folds.suggest_for_sites(sites).bands.size}")
  Console.print("{split_with_embargo(periods, edit rng).cost.share()}")
  Console.print("{split_plainly(periods, edit rng).cost.share()}")
  Console.print("{folds.split_sites(sites, 120e3, edit rng).cost.share()}")
  _ = folds.split_points(points, 99.0, edit rng, folds.Options { block_size: 5.0 }) catch refusal {
    Console.print("{refusal}")
  }
}
END
