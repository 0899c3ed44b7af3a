# folds
Splits records located in time or space into random test folds, and withholds nearby training records so that neighbors can't give the answers away.

Readings taken close together resemble each other, so an ordinary random split flatters a model. This package lays a randomly shifted grid of blocks over the records, deals whole blocks into folds of similar size, and keeps out of each fold's training data whatever lies within a buffer of its test records.

## Using it
Add it to a Stet project with `stet add PATH/TO/folds local/folds`.

```stet
import local/folds
import random

fn main() {
  // Two years of daily readings, with some slow swings in them.
  readings = List.filled_by(730, day => {
    start = Moment.epoch() + 24h * day
    folds.Period { start, end: start + 8h, value: (F64(day) / 3.0).sin() + (F64(day) / 7.0).sin() }
  })

  buffer = folds.suggest_for_periods(readings).buffer else panic("choose a buffer by hand")
  var rng = random.new(1)
  plan = folds.split_periods(readings, buffer, edit rng, folds.Options { fold_count: 4 })

  for fold in plan.folds {
    // Fit to readings[i] for each i in fold.training, and score on those in fold.test.
    Console.print("tests {fold.test.size}, trains on {fold.training.size}")
  }

  Console.print("a buffer of {buffer / 1h} hours withholds {plan.cost.withheld} in all")
}
```

| Record | Split with | Get a suggestion with | A distance is |
|-|-|-|-|
| `Period { start, end }` | `split_periods` | `suggest_for_periods` | a Duration, from the end of one to the start of the other |
| `Point { x, y, z }`, where y and z are optional | `split_points` | `suggest_for_points` | a straight line, in the coordinates' unit |
| `Site { latitude, longitude }`, in degrees | `split_sites` | `suggest_for_sites` | meters along a great circle |

A record may also have a `value`, which only the suggestion uses. A record at exactly the buffer's distance is within it.

A **plan** has:
- `folds`, each with `test`, `training` and `withheld`, which are positions in your list.
- `cost`, with the totals `withheld` and `training`, and `share()`, the part of the training data that was given up.
- `suggestion`, whose `buffer` is how far apart the values still resemble each other, or none if they can't tell. Its `bands` show the similarity at each distance. It's an estimate, and the folds always use the buffer that you passed.
- `block_of`, the number of each record's block.

| Option | Default |
|-|-|
| `fold_count` | 5 |
| `min_training`, the fewest training records that a fold may have | half of what an ordinary split into equal folds would train on |
| `block_size`, the side of every block | blocks are halved until each holds at most a quarter of a fold, or just one place |

A call fails with a `Refusal`, which prints as a sentence. `:too_little_training` has the number needed and each fold's counts, and `:too_few_blocks` has the numbers of records, blocks and folds. The other cases name a bad record or setting. If a buffer costs too much, try more folds, or larger blocks, which have less edge.

A million records take about 4 seconds in five folds. Time and memory grow with records times folds. demo/main.stet scores a model with and without buffers, and draws a fold.

## What's proved, and what's tested
Proved, for every plan that's returned:
- Every record is tested in exactly one fold, and each fold lists every record once, as test, training or withheld.
- No fold is empty, and no two differ in size by more than the largest block.
- Every fold has at least `min_training` training records, and the cost's totals are those of the folds.
- For periods, no training record comes within the buffer of a test record in its fold, counting the whole of both, and every withheld record does.

For points and sites, that last rule is proved of their coordinates once they're rounded to whole numbers. The rounding, which errs toward withholding, and the Earth's geometry are only tested, against plain distance formulas.

The check for too little training data is proved to refuse exactly when a fold is short, and to give the folds' true counts. That good input isn't refused for another reason is only tested. So are the blocks' shapes, sizes and random shifts, that a block stays in one fold, that a plan repeats with its random numbers, `cost.share()` and the suggestion. The proofs don't rule out a panic: indexes and sums are checked at run time.
