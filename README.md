# folds
This package splits records that are located in time or space into random folds for cross-validation. Each fold has some records to test a model on, and others to train it on.

Readings taken close together resemble each other, so an ordinary random split flatters a model: the neighbors of a test record give its answer away. This package lays a randomly shifted grid of blocks over the records, and deals whole blocks into folds of similar size. It then withholds from each fold's training data whatever lies within a distance of its test records. That distance is the *buffer*. You choose it, and the package can suggest one from your data.

## A first example
Make a project, and add this package to it:

```sh
stet new my_study tool empty
cd my_study
stet add PATH/TO/folds local/folds
```

Save this as src/main.stet. It asks for a suggested buffer, and splits some readings into four folds with it.

```stet
import local/folds
import random

fn main() {
  // Two years of daily readings, with some slow swings in them.
  readings = List.filled_by(730, day => {
    start = Moment.epoch() + 24h * day
    folds.Period { start, end: start + 8h, value: (F64(day) / 3.0).sin() + (F64(day) / 7.0).sin() }
  })

  suggestion = folds.suggest_for_periods(readings)
  buffer = suggestion.buffer else panic("choose a buffer by hand")
  if suggestion.similar_again_at is some(gap) {
    Console.print("the buffer may be too short: readings are similar again at {gap / 1h} hours")
  }

  var rng = random.new(1)
  plan = folds.split_periods(readings, buffer, edit rng, folds.Options { fold_count: 4 })

  for fold in plan.folds {
    // Fit to readings[i] for each i in fold.training, and score on those in fold.test.
    Console.print("tests {fold.test.size}, trains on {fold.training.size}")
  }

  Console.print("a buffer of {buffer / 1h} hours withholds {plan.cost.withheld} in all")
}
```

`stet run` then prints:

```text
the buffer may be too short: readings are similar again at 928 hours
tests 191, trains on 461
tests 178, trains on 480
tests 180, trains on 478
tests 181, trains on 495
a buffer of 136 hours withholds 276 in all
```

The warning in the first line is expected here. The readings stop resembling each other after 136 hours, but they're made of waves, so they're alike again about 39 days apart. If your own data gets that warning, see [When similarity comes back](#when-similarity-comes-back).

## Everyday choices

### The kind of record
A split is by time or by space, and never by both.

| Record | Split with | Get a suggestion with | A distance is |
|-|-|-|-|
| `Period { start, end }` | `split_periods` | `suggest_for_periods` | a Duration, from the end of one to the start of the other |
| `Point { x, y, z }`, where y and z are optional | `split_points` | `suggest_for_points` | a straight line, in the coordinates' unit |
| `Site { latitude, longitude }`, in degrees | `split_sites` | `suggest_for_sites` | meters along a great circle |

A record may also have a `value`, which is one number that was observed there, such as the reading that you want to predict. Only the suggestion uses it. Leave it as none if it's missing.

### The buffer
The buffer is measured from the test records themselves, and not from the edge of their block. A record at exactly the buffer's distance is within it.

If you don't know what buffer to use, ask for a suggestion. Its `buffer` is how far apart the values still resemble each other, or none if they can't tell. Its `bands` show the similarity at each distance. It's an estimate, and it stops where similarity first fades, so check its `similar_again_at` as the example does.

If a model's inputs look back in time, add an [embargo](#when-a-models-inputs-look-back).

### The options
Pass these in a `folds.Options`. Most callers only need the first two.

| Option | What it sets | Default |
|-|-|-|
| `fold_count` | The number of folds, from 2 up. | 5 |
| `tries` | How many plans to try, from 1 up. You get the one that withholds least. | 1 |
| `min_training` | The fewest training records that a fold may have, from 1 up. | Half of what an ordinary split into equal folds would train on |
| `max_fold_ratio` | How many times as many records the largest fold may test as the smallest, from 1 up. Exactly that ratio is allowed, and `F64.infinity()` is no limit. | 3 |
| `block_size` | The side of every block, which has to be finite and over 0. | Blocks are fitted to the records, by `blocks_per_fold` |
| `blocks_per_fold` | How small fitted blocks are, from 1 up. They're halved until each holds at most an equal fold divided by this, or just one place. It can't be given along with `block_size`. | The tries use 4, 2, 1, 4, 2, 1 and so on |

## What a split returns
A split returns a *plan*:
- `folds` lists the folds. Each has `test`, `training` and `withheld`, which are positions in your list of records.
- `cost` has the totals `withheld` and `training`. Its `share()` is the part of the training data that was given up.
- `suggestion` is the suggestion for these records. It's only advice, since the folds always use the buffer that you passed.
- `block_of` has the number of each record's block.
- `tries` lists every try in order, and `chosen` is this plan's position among them, from 0.

## When a split is refused
A split that can't give a good plan fails with a `Refusal`, which prints as a sentence. Good input can be refused for three reasons, and each try checks them in this order:

| Refusal | What it means | What it holds | What to try |
|-|-|-|-|
| `:too_few_blocks` | The records fell into fewer blocks than there are folds. | The numbers of records, blocks and folds | Fewer folds, or a smaller `block_size` |
| `:too_little_training` | A fold would keep fewer training records than `min_training`. | The number needed and each fold's counts. Its sentence describes only the first ten short folds. | More [tries](#making-several-tries), and then more folds |
| `:uneven_folds` | The folds' sizes are over `max_fold_ratio`. | The `limit` and each fold's counts | More tries, and then smaller blocks or fewer folds |

Bad input is refused before any of those, and uses none of your random numbers. If several things are wrong, you're told of the first in this list. A refusal of a record gives the position of the first one with that fault.
1. `:bad_buffer` means that the buffer is negative or isn't finite.
2. For points and sites, `:bad_block_size` means that the option is out of its range.
3. `:ends_before_start`, `:bad_coordinate` or `:off_the_globe` means that a period ends before it starts, a point's coordinate isn't finite, or a site is out of range. A latitude may be from -90 to 90, and a longitude from -180 to 360.
4. `:bad_value` means that a value isn't finite.
5. `:bad_fold_count`, and then `:bad_min_training`, mean that the option is out of its range.
6. For periods, `:bad_block_size` comes here instead.
7. `:bad_max_fold_ratio`, `:bad_blocks_per_fold`, `:both_block_options` and `:bad_tries` follow, in that order.
8. `:bad_embargo` means that the embargo is negative, and `:coordinate_too_large` that a point has a [huge coordinate](#huge-coordinates).

A suggestion on its own makes only checks 3 and 4.

## What you can rely on
The compiler has proved the main rules, for periods and for points:
- Every record is tested in exactly one fold.
- No fold trains on a record that's within the buffer of one that it tests, and nothing is withheld without cause.
- A plan has enough training data and folds of similar size, and its cost is what it withholds.
- Good input is refused only for the three reasons above, and a refusal has the counts of a possible split.

For points, the proof of the buffer allows for rounding, and leaves out extreme sizes. Sites get the same proofs once they're turned into points on a sphere, but that conversion is only tested. The randomness of the folds is only tested, and so is the suggestion, which isn't even proved to finish. [The full account](#whats-proved-and-whats-tested) is at the end.

## Running the demo and the checks
Run these in this package's folder.

| Command | What it does |
|-|-|
| `stet run demo/main.stet` | It scores a model with and without buffers, and draws a fold. |
| `stet test` | It runs the tests quickly, with fewer generated inputs. |
| `stet prove --thorough` | It proves the claims, which takes a few minutes the first time. |
| `stet test --thorough --scripts` | It runs the tests in full, and the scripts in test/. A change has to pass this and the proofs. |
| `sh slow/release_callers.sh` | It proves and releases three programs that call the package. Run it after you change a claim or a spec function. |

| Where | What it holds |
|-|-|
| folds.stet | The public types and functions, with their claims. Its parts are checks.stet, which refuses bad input, and terms.stet, which defines the claims' terms. |
| core/ | The private modules that do the work, with their own tests beside them. |
| tests/ | The tests of the public functions, by topic. They share the records in records.tests, the splits in seeded.tests and the slow model in model.tests. |
| test/ | Scripts that run as whole programs. They split a million records, run the example above, and check that points and sites can't take an embargo. |
| slow/ | The script that takes too long to run with the others. |
| proofs/ | The results of long searches for proofs, which `stet prove` saves and reuses. |
| NOTES.md | The rules that must always hold, and small ones that this page leaves out. |

## Fine points

### When a model's inputs look back
If an input looks back, as a 30-day average does, the records just after a test record give its answer away, and those just before it don't. A 30-day buffer would withhold both. An `embargo` holds back only the later ones, so the buffer can stay short:

```stet
plan = folds.split_periods(readings, 24h * 2, edit rng, embargo: 24h * 30)
```

It's a Duration, or none by default, and comes after the options. It says how long training pauses after each test record. The pause runs from that record's end, and includes its last instant. A record that starts during it is withheld from that fold, unless the fold tests it. The buffer still applies on both sides, and isn't added to the embargo, so an embargo that's no longer than the buffer changes nothing.

What the embargo holds back is withheld like any other record. It counts in the cost, in a try's or a refusal's counts, and in the choice of the cheapest try. Within a try, it makes no difference to the blocks, to which fold tests each record, or to the random numbers used. It makes none to the suggestion.

An embargo has no upper limit. Points and sites have no embargo, and a call that gives them one doesn't compile.

### Making several tries
If a plan is refused or costs too much, ask for several tries, as in `folds.Options { tries: 12 }`. Each shifts and deals the blocks anew, and unless you set `block_size` or `blocks_per_fold`, some use larger blocks, which have less edge to buffer. Two years of daily readings with a 45-day buffer are nearly always refused in one try, but twelve find a plan that gives up under 23% of the training data.

Each try is what a single split would give with the random numbers that the tries before it left, and it's acceptable if that split would return it. You get the acceptable try that withholds the fewest records. A tie goes to the lowest ratio of largest to smallest fold, and then to the earliest. The records' values play no part in the choice.

Each of `plan.tries` has its `blocks_per_fold` (none with `block_size`), the number of `blocks` that held records, and an `outcome`. That's `:acceptable(counts)`, with each fold's counts of `test`, `training` and `withheld`, or `:refused(refusal)`.

If no try is acceptable, the call fails with the refusal of the closest. That's the uneven try with the lowest ratio, or else the try with too little training data whose worst fold keeps the most, or else the one with the most blocks. A tie goes to the earliest.

This has limits:
- It finds the best of those tried, which may not be the best possible.
- Cheaper plans tend to have less even folds, which a lower `max_fold_ratio` prevents.
- Large blocks leave many test records much farther from training data than the buffer, which can make a score pessimistic.

All the tries are made, even after one costs nothing. Each takes as long as a single split, less the suggestion, which is made once. Only the best plan so far is kept, along with the list of tries.

### How close the suggestion is
Up to 140 values, each band's similarity is that of all its pairs. With more, it's an estimate from a weighted sample, which is usually within 0.02 of that, even with cycles, outliers or skewed values. The sample doesn't depend on the records' order, and uses none of your random numbers.

These can throw it off:
- The nearest bands of large, scattered data rest on a few thousand pairs, and can be off by about 0.1. So unrelated values may get a tiny buffer in place of 0.
- Long spans that overlap make the sample less steady. All the pairs that overlap also share the first band, at a distance of 0, however little they overlap.
- If similarity stays near 0.05 for several bands, a small error can move the buffer across them.
- Even over all of its pairs, a band can hold just a few places that have many readings each, or be ruled by one outlier.
- A trend or a cycle inside each of many tight clusters can put the first dip in similarity within a cluster. The suggested buffer is then about 0, however alike neighboring clusters are.

Trends and cycles aren't removed from the values. A trend across all the data gives a long suggestion, and a cycle gives about a quarter of its length. So if your model accounts for those, pass its residuals as the values.

### When similarity comes back
A daily cycle can cut the suggested buffer to 6 hours, though readings a day apart are nearly the same. So a suggestion also has `similar_again_at`, a distance or none. It's where two bands in a row first have a similarity of at least 0.5 after it has faded. Bands that reach more than half as far as the last one don't count.

If it's set, the suggested buffer may be too short. Take the cycle or trend out of the values and ask again, or choose a buffer from the bands yourself.

This can miss a weak return, and even a perfect one that fills only one band, as weekends do in daily data. So none doesn't show that the buffer is enough. A few tight clusters can also set it by chance.

### Huge coordinates
A split of points refuses a coordinate whose size is more than 1e12 times the buffer, such as a no-data marker, since rounding would then widen the buffer for every record. Exactly that size is allowed. A buffer of 0, a suggestion on its own, sites and periods get no such check. So with a buffer of 0, or in a suggestion, one huge coordinate can still make points that differ by up to 2e-13 of it count as one place.

### Speed
A million records with values take about 4 seconds in five folds. Time and memory usually grow with records times folds. But if most pairs are only just beyond the buffer, as between a dense ring and its center, time can grow with the square of the records.

## What's proved, and what's tested
A rule that's proved holds for every input, and one that's tested holds for the inputs that were tried. The proofs cover what a plan or a refusal says, and how the best try is chosen. They don't cover randomness, the geometry of the globe or the suggestion's numbers.

The claims are on the functions in folds.stet. Those about the search among tries are in core/search.stet and core/replay.stet.

### Proved of every plan
- Every record is tested in exactly one fold, along with the rest of its block. Each fold lists every record once, as test, training or withheld.
- No fold trains on a period that comes within the buffer of one that it tests, counting the whole of both, or that starts during that one's embargo. No other period is withheld.
- No fold trains on a point that's within the buffer of one that it tests. No other point is withheld, apart from rounding (below), which can't widen a buffer that's over 0 by more than a quarter.
- Every fold has at least `min_training` training records, and the cost's totals are those of the folds.
- No fold is empty, and none is larger than another by more than one of its own blocks.
- No fold tests more than `max_fold_ratio` times as many records as another. Their ratio is rounded to a float, so that 63 and 45 are within a limit of 1.4. A whole-number limit is exact.
- Without `block_size`, a block holds at most an equal fold divided by its try's blocks per fold, or just one place. With it, a block's midpoints are less than that far apart, or its points fit in a cube of that side. Periods with the same midpoint share a block.
- The plan lists as many tries as you asked for, each with the blocks per fold that the options call for. The chosen one has the plan's own counts and number of blocks. No acceptable try in the list withholds less. A tie goes to the most even, and then to the earliest.

### Proved of refusals
- Good input is refused only for too little training data, too few blocks or uneven folds. Bad input is always refused, and with another reason.
- `:coordinate_too_large` is given just when a point is over the limit and all other input is good, and it names the first.
- `:too_little_training` gives the number of training records that the options ask for, and some fold has fewer.
- `:uneven_folds` gives the limit from the options. Every fold has enough training data, but the ratio of two of them is over the limit.
- In both, the counts are those of a possible split of your records, which keeps the other rules above. Other random numbers may still give a plan.
- `:too_few_blocks` has the true numbers of records and folds, and fewer blocks than folds. Unless you set `block_size`, its number of blocks is the number of different places.

### Proved of the search among tries
All three kinds of split share this search.
- Every try is made, with the random numbers that the one before it left, and is listed with its true counts or a true refusal.
- Good input is refused only if no try is acceptable, and then with the refusal of the closest.
- From the same random numbers, more tries never withhold more, and never turn a plan into a refusal.
- A try uses the same random numbers with an embargo as without. If it's acceptable both ways, it has the same blocks, and each fold tests the same records.

### Where the proofs stop
- **Rounding.** For points, distance is by the usual formula in floats. The buffer, a block or one place may be too wide by up to 2e-13 of the largest coordinate.
- **Extreme sizes.** For points, the rules on the buffer and on a block's size are proved if the largest coordinate is from 1e-20 to 1e20, and the buffer and `block_size` are at most 1e20. Beyond that they're only tested.
- **Sites.** These are turned into points on a sphere, and the rules are proved of those points. That conversion is only tested, against the haversine formula, so the buffer in meters isn't proved. Distances on the real Earth differ from the sphere's by up to 0.6%.
- **The search.** That each kind of split passes on the search's list of tries, or its choice of refusal, unchanged is only tested. So is that it draws no random numbers outside the search.
- **Finishing.** A suggestion isn't proved to finish, and every split makes one. The rules above are proved of the calls that do finish.
- **Crashes.** No index is out of range and no arithmetic overflows, except that five calls of `panic` check at run time that a count or a rounded float fits. Three more check the suggestion's own bookkeeping. Running out of memory or stack isn't ruled out.

### Only tested
- Every kind of split takes its random numbers from your generator and repeats with them. The grid is shifted along each axis, and blocks are dealt at random.
- A try is the same as a separate split with its `blocks_per_fold`. Values make no difference to the choice, and tries make none to the suggestion.
- `max_fold_ratio` makes no difference to a try that's within it.
- An embargo makes no difference to the suggestion, or to what a refused try's folds would have tested.
- A refusal's counts are those of the very plan that the same random numbers would have given, and its sentence has the right numbers.
- Bad input is reported in the order given above, and the first bad record is the one that's named.
- The default blocks have the right shapes, and blocks are no smaller than they should be.
- Equal coordinates, or one site written in two ways, always share a block. That's proved only of the rounded centers, inside the package.
- A fold's lists are in rising order, and `cost.share()` is right.
- The suggestion's buffer, bands and `similar_again_at` follow their rules. Bands are compared with all of their pairs.
- A program that only calls the package can be proved and released. slow/release_callers.sh tries that, and has to be run by hand.
