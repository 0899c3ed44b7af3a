# folds
Splits records located in time or space into random test folds, and withholds nearby training records so that neighbors can't give the answers away.

Readings taken close together resemble each other, so an ordinary random split flatters a model. This package lays a randomly shifted grid of blocks over the records, deals whole blocks into folds of similar size, and keeps out of each fold's training data whatever lies within a buffer of its test records.

## Using it
Add it to a Stet project with `stet add PATH/TO/folds local/folds`.

```stet
import local/folds
import random

fn main() {
  // Two years of daily readings, with some slow swings in them.
  readings = List.filled_by(730, day => {
    start = Moment.epoch() + 24h * day
    folds.Period { start, end: start + 8h, value: (F64(day) / 3.0).sin() + (F64(day) / 7.0).sin() }
  })

  suggestion = folds.suggest_for_periods(readings)
  buffer = suggestion.buffer else panic("choose a buffer by hand")
  if suggestion.similar_again_at is some(gap) {
    Console.print("the buffer may be too short: readings are similar again at {gap / 1h} hours")
  }

  var rng = random.new(1)
  plan = folds.split_periods(readings, buffer, edit rng, folds.Options { fold_count: 4 })

  for fold in plan.folds {
    // Fit to readings[i] for each i in fold.training, and score on those in fold.test.
    Console.print("tests {fold.test.size}, trains on {fold.training.size}")
  }

  Console.print("a buffer of {buffer / 1h} hours withholds {plan.cost.withheld} in all")
}
```

| Record | Split with | Get a suggestion with | A distance is |
|-|-|-|-|
| `Period { start, end }` | `split_periods` | `suggest_for_periods` | a Duration, from the end of one to the start of the other |
| `Point { x, y, z }`, where y and z are optional | `split_points` | `suggest_for_points` | a straight line, in the coordinates' unit |
| `Site { latitude, longitude }`, in degrees | `split_sites` | `suggest_for_sites` | meters along a great circle |

A record may also have a `value`, which only the suggestion uses. A record at exactly the buffer's distance is within it. A split of periods can also take an `embargo` (below).

A **plan** has:
- `folds`, each with `test`, `training` and `withheld`, which are positions in your list.
- `cost`, with the totals `withheld` and `training`, and `share()`, the part of the training data that was given up.
- `suggestion`, whose `buffer` is how far apart the values still resemble each other, or none if they can't tell. Its `bands` show the similarity at each distance. It's an estimate (below), which stops where similarity first fades, so check `similar_again_at`. The folds always use the buffer that you passed.
- `block_of`, the number of each record's block.
- `tries`, which lists every try in order, and `chosen`, this plan's position among them, from 0.

| Option | Default |
|-|-|
| `fold_count` | 5 |
| `min_training`, the fewest training records that a fold may have | half of what an ordinary split into equal folds would train on |
| `block_size`, the side of every block | blocks are fitted to the records, by `blocks_per_fold` |
| `blocks_per_fold`, from 1 up. Blocks are halved until each holds at most an equal fold divided by this, or just one place. It can't be given along with `block_size` | the tries use 4, 2, 1, 4, 2, 1 and so on |
| `tries`, how many plans to try, from 1 up | 1 |
| `max_fold_ratio`, how many times as many records the largest fold may test as the smallest. It's from 1 up, and `F64.infinity()` is no limit | 3 |

A call fails with a `Refusal`, which prints as a sentence. `:too_little_training` has the number needed and each fold's counts, though its sentence describes only the first ten short folds. `:too_few_blocks` has the numbers of records, blocks and folds. If neither applies, a plan that's over `max_fold_ratio` gets `:uneven_folds`, with the `limit` and each fold's counts. Exactly that ratio is allowed. The other cases name a bad record or setting. If a plan is refused or costs too much, set `tries` (below). If a buffer still costs too much, try more folds. If the folds are still uneven, try smaller blocks or fewer folds.

A split of points refuses a coordinate whose size is more than 1e12 times the buffer, such as a no-data marker, since rounding would then widen the buffer for every record. `:coordinate_too_large` gives the first such record, and comes after any other bad input. Exactly that size is allowed. A buffer of 0, a suggestion on its own, sites and periods get no such check. So with a buffer of 0, or in a suggestion, one huge coordinate can still make points that differ by up to 2e-13 of it count as one place.

A million records with values take about 4 seconds in five folds. Time and memory usually grow with records times folds. But if most pairs are only just beyond the buffer, as between a dense ring and its center, time can grow with the square of the records. demo/main.stet scores a model with and without buffers, and draws a fold.

## When a model's inputs look back
If an input looks back, as a 30-day average does, the records just after a test record give its answer away, and those just before it don't. A 30-day buffer would withhold both. An `embargo` holds back only the later ones, so the buffer can stay short:

```stet
plan = folds.split_periods(readings, 24h * 2, edit rng, embargo: 24h * 30)
```

It's a Duration, or none by default, and comes after the options. It says how long training pauses after each test record. The pause runs from that record's end, and includes its last instant. A record that starts during it is withheld from that fold, unless the fold tests it. The buffer still applies on both sides, and isn't added to the embargo, so an embargo that's no longer than the buffer changes nothing.

What the embargo holds back is withheld like any other record. It counts in the cost, in a try's or a refusal's counts, and in the choice of the cheapest try. Within a try, it makes no difference to the blocks, to which fold tests each record, or to the random numbers used. It makes none to the suggestion.

A negative embargo is refused with `:bad_embargo`, after any other bad record or setting. There's no upper limit. Points and sites have no embargo, and a call that gives them one doesn't compile.

## When a plan is refused, or costs too much
Ask for several tries, as in `folds.Options { tries: 12 }`. Each shifts and deals the blocks anew, and unless you set `block_size` or `blocks_per_fold`, some use larger blocks, which have less edge to buffer. Two years of daily readings with a 45-day buffer are nearly always refused in one try, but twelve find a plan that gives up under 23% of the training data.

Each try is what a single split would give with the random numbers that the tries before it left, and it's acceptable if that split would return it. You get the acceptable try that withholds the fewest records. A tie goes to the lowest ratio of largest to smallest fold, and then to the earliest. The records' values play no part in the choice.

Each of `plan.tries` has its `blocks_per_fold` (none with `block_size`), the number of `blocks` that held records, and an `outcome`. That's `:acceptable(counts)`, with each fold's counts of `test`, `training` and `withheld`, or `:refused(refusal)`.

If no try is acceptable, the call fails with the refusal of the closest. That's the uneven try with the lowest ratio, or else the try with too little training data whose worst fold keeps the most, or else the one with the most blocks. A tie goes to the earliest.

This has limits:
- It finds the best of those tried, which may not be the best possible.
- Cheaper plans tend to have less even folds, which a lower `max_fold_ratio` prevents.
- Large blocks leave many test records much farther from training data than the buffer, which can make a score pessimistic.

All the tries are made, even after one costs nothing. Each takes as long as a single split, less the suggestion, which is made once. Only the best plan so far is kept, along with the list of tries.

## How close the suggestion is
Up to 140 values, each band's similarity is that of all its pairs. With more, it's an estimate from a weighted sample, which is usually within 0.02 of that, even with cycles, outliers or skewed values. The sample doesn't depend on the records' order, and uses none of your random numbers.

These can throw it off:
- The nearest bands of large, scattered data rest on a few thousand pairs, and can be off by about 0.1. So unrelated values may get a tiny buffer in place of 0.
- Long spans that overlap make the sample less steady. All the pairs that overlap also share the first band, at a distance of 0, however little they overlap.
- If similarity stays near 0.05 for several bands, a small error can move the buffer across them.
- Even over all of its pairs, a band can hold just a few places that have many readings each, or be ruled by one outlier.

## When similarity comes back
A daily cycle can cut the suggested buffer to 6 hours, though readings a day apart are nearly the same. So a suggestion also has `similar_again_at`, a distance or none. It's where two bands in a row first have a similarity of at least 0.5 after it has faded. Bands that reach more than half as far as the last one don't count.

If it's set, the suggested buffer may be too short. Take the cycle or trend out of the values and ask again, or choose a buffer from the bands yourself.

This can miss a weak return, and even a perfect one that fills only one band, as weekends do in daily data. So none doesn't show that the buffer is enough. A few tight clusters can also set it by chance.

## What's proved, and what's tested
Proved, for every plan that's returned:
- Every record is tested in exactly one fold, along with the rest of its block. Each fold lists every record once, as test, training or withheld.
- No fold trains on a period that comes within the buffer of one that it tests, counting the whole of both, or that starts during that one's embargo. No other period is withheld.
- No fold trains on a point that's within the buffer of one that it tests. No other point is withheld, apart from rounding (below), which can't widen a buffer that's over 0 by more than a quarter.
- Every fold has at least `min_training` training records, and the cost's totals are those of the folds.
- No fold is empty, and none is larger than another by more than one of its own blocks.
- No fold tests more than `max_fold_ratio` times as many records as another. Their ratio is rounded to a float, so that 63 and 45 are within a limit of 1.4. A whole-number limit is exact.
- Without `block_size`, a block holds at most an equal fold divided by its try's blocks per fold, or just one place. With it, a block's midpoints are less than that far apart, or its points fit in a cube of that side. Periods with the same midpoint share a block.
- The plan lists as many tries as you asked for, each with the blocks per fold that the options call for. The chosen one has the plan's own counts and number of blocks. No acceptable try in the list withholds less. A tie goes to the most even, and then to the earliest.

Proved, for refusals:
- Good input is refused only for too little training data, too few blocks or uneven folds. Bad input is always refused, and with another reason.
- `:coordinate_too_large` is given just when a point is over the limit and all other input is good, and it names the first.
- `:too_little_training` gives the number of training records that the options ask for, and some fold has fewer.
- `:uneven_folds` gives the limit from the options. Every fold has enough training data, but the ratio of two of them is over the limit.
- In both, the counts are those of a possible split of your records, which keeps the other rules above. Other random numbers may still give a plan.
- `:too_few_blocks` has the true numbers of records and folds, and fewer blocks than folds. Unless you set `block_size`, its number of blocks is the number of different places.

Proved, for the search among tries that all three kinds of split share:
- Every try is made, with the random numbers that the one before it left, and is listed with its true counts or a true refusal.
- Good input is refused only if no try is acceptable, and then with the refusal of the closest.
- From the same random numbers, more tries never withhold more, and never turn a plan into a refusal.
- A try uses the same random numbers with an embargo as without. If it's acceptable both ways, it has the same blocks, and each fold tests the same records.

Where the proofs stop:
- **Rounding.** For points, distance is by the usual formula in floats. The buffer, a block or one place may be too wide by up to 2e-13 of the largest coordinate.
- **Extreme sizes.** For points, the rules on the buffer and on a block's size are proved if the largest coordinate is from 1e-20 to 1e20, and the buffer and `block_size` are at most 1e20. Beyond that they're only tested.
- **Sites.** These are turned into points on a sphere, and the rules are proved of those points. That conversion is only tested, against the haversine formula, so the buffer in meters isn't proved. Distances on the real Earth differ from the sphere's by up to 0.6%.
- **The search.** That each kind of split passes on the search's list of tries, or its choice of refusal, unchanged is only tested. So is that it draws no random numbers outside the search.
- **Crashes.** No index is out of range and no arithmetic overflows, except that five calls of `panic` check at run time that a count or a rounded float fits. Three more check the suggestion's own bookkeeping. Running out of memory or stack isn't ruled out.

Only tested:
- That every kind of split takes its random numbers from your generator and repeats with them, that the grid is shifted along each axis, and that blocks are dealt at random.
- That a try is the same as a separate split with its `blocks_per_fold`, that values make no difference to the choice, and that tries make none to the suggestion.
- That `max_fold_ratio` makes no difference to a try that's within it.
- That an embargo makes no difference to the suggestion, or to what a refused try's folds would have tested.
- That a refusal's counts are those of the very plan that the same random numbers would have given, which other bad record or setting it names, and its wording.
- The default blocks' shapes, and that blocks are no smaller than they should be. Also that equal coordinates, or one site written in two ways, always share a block. That's proved only of the rounded centers, inside the package.
- That a fold's lists are in rising order, `cost.share()`, and the suggestion's buffer, bands and `similar_again_at`. Bands are compared with all of their pairs.
- That a program that only calls the package can be proved and released. slow/release_callers.sh tries that, and has to be run by hand.

The claims are on the functions in folds.stet, and terms.stet defines their terms. Those about the search are in core/search.stet and core/replay.stet.
