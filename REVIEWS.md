# Reviews

## 2027-01-08, at 29c1231
I found one bug, in the suggested buffer, and none in the folds, the embargo or the refusals.

### What I tried
All of it was from a separate project that added the package with `stet add`.
- About 42,000 plans of up to 70 records, each checked pair by pair. They had ties, overlapping spans, embargoes, the ends of time, units from 1e-305 to 1e306, the poles, the date line, and pairs at exactly the buffer. None leaked, or withheld a record for nothing.
- A million records, changing the buffer, folds, blocks or embargo: scattered, in one place, on parallel tracks, in boreholes, on a world grid and as nested spans. Each took 1 to 9 s, even with the largest settings.
- README.md's first example, and its 45-day buffer for 1,000 seeds. Both do what it says.
- Suggestions for values whose similarity is known, against the same bands worked out from every pair.

### Bug: in large data, one outlier or skewed values make the suggestion wrong, with no warning
Each input is given to `suggest_for_points`, with record `i` at `x: F64(i)`. The right answers follow NOTES.md's rules, with each band's similarity taken over all of its pairs.

| Values | Right answer | What the program gave |
|-|-|-|
| A. 1,000,000 zeros, but record 500,000 is 1 | The first bands' similarity is 0.00, so the buffer is 0 | Similarity 1.00, a buffer of **34,929**, and `similar_again_at` 46,080 |
| B. 100,000 zeros, but record 50,000 is 1 | The same | Similarities 1.00, 1.00 and -4.00, a buffer of 6, and `similar_again_at` 20. Hourly periods give the same |
| C. 1,000,000 unrelated values, each `(2.0 * rng.normal()).exp()`, from `random.new(7)` | The same | A buffer of **2,175**. Of seeds 0 to 9, eight get a buffer over 0, and four a `similar_again_at` |
| D. 20,000 moving sums, but record 4,000 is 999 | Similarities 0.42, 0.41 and 0.40, and a buffer of 31 | 0.42, 0.98 and 0.40, a buffer of **11**, and `similar_again_at` 279 |
| E. 1,000,000 moving sums, but record 100,000 is 9,999 | Similarity 0.28, and a buffer of 31 | Similarity 0.99, and **no buffer** |

For `n` moving sums, `noise` is `n + 40` draws of `normal()` from `random.new(1)`, and value `i` is `noise[i..i + 40].sum()`.

NOTES.md says that the buffer is "0 if even the nearest records aren't similar", and none, for so many different values, only if similarity never fades. It does say that pairs are sampled, but these aren't small errors, and outliers and skew are ordinary in readings. D does the most harm, since its buffer lets similar neighbors into training. With 10,000 records, A's pattern and D's (at nine positions) get exactly the right buffer, so more data makes the answer worse.

### For the owner to decide
README.md or NOTES.md names each of these gaps, but each could hurt a user.
1. **A perfect return of similarity can go unreported.** Take 730 days along a line, with 1 on weekends and 0 otherwise. The buffer is 1, and the band at 7 has a similarity of 1.00, yet `similar_again_at` is none, since it needs two bands in a row. So is it for sine waves of 3 to 6 records a cycle. README.md warns only of missing "a weak return".
2. **One stray coordinate silently widens the buffer.** A 100 by 100 grid with a buffer of 1 withholds 1,778 if one more point is at x = 1,000, and 9,250 if it's at 1e14. At -3.4e38, a common no-data marker, it's refused with "10,001 records fell into 2 blocks", which doesn't point to that record.
3. **Tight clusters can shrink the suggestion to 0.** `weather()` in tests/suggestions.tests gets a buffer of 2. If each reading's x is moved by a millionth for each day, it gets 0.
4. **A ring around a center can take minutes.** With 100,000 points at one place and 100,000 on a circle of radius 100 around it, a buffer of 99 takes 0.8 s, and one of 99.99 takes 112 s.
5. **The sphere can let a true neighbor through.** Sites at latitudes 0, 1, 2, 3 and 4 on one meridian are about 110.6 km apart on the ellipsoid, but a buffer of 111 km withholds nothing.

## 2027-01-08, a second review, at b9a5f6c
I found two more bugs. A program that makes a split can't be released, and a daily cycle can make the suggestion too short. The bug above is still open.

### What I tried
I looked where the first review didn't, from separate projects that added the package with `stet add`.
- Proving and releasing a caller, with and without claims of its own.
- About 190 suggestions, against the same bands worked out from every pair: a cycle on top of a season or a trend, transects, boreholes, a busy station, a world grid, and spans of mixed lengths.
- Leave-one-out on 10,000 points (3 s), 200,000 tries of 100 points (16 s), the largest and smallest settings, tilted layers, opposite sides of the Earth, and buffers of up to 20,000 km. None panicked.
- Where blocks end and which days share a fold, over 20,000 seeds, and default splits of 5 to 399 records with no buffer. No cut was fixed, and none of the default splits was refused.

### Bug 1: a program that makes a split can't be proved or released
**Input.** Run `stet new app tool`, and delete the starter's tests and src/rules.stet. In it, run `stet add PATH/TO/folds local/folds`, make README.md's first example its src/main.stet, and run `stet release`. This was with stet 20270105-b000e3838.

**Right answer.** A release. SPEC.md asks for "a package that other programs import", and this is README.md's own example, with no claim or `must` line.

**What it did.** `stet build` works and the program runs, but `stet prove` and `stet release` both fail:

```
deps/local.folds/core/dealing.stet:31: not proved: the proof obligation on splitting.stet:407 isn't proved.
  It couldn't prove `sizes.size <= 1 << 48` for `sizes.max()` (splitting.stet:407).
The release wasn't built.
```

The release also fails for a caller of `split_points` or `split_sites`, and for one with a claim of its own. A caller of just `suggest_for_points` is released. Nothing in this project shows the failure: `stet prove --thorough` and `stet release` pass here, and so does `stet prove deps` in a caller.

### Bug 2: a daily cycle on top of a slow change can make the suggested buffer too short
Each input is given to `suggest_for_periods`, as evenly spaced instants. The right answers follow NOTES.md's rule, with each of the program's own bands taken over all of its pairs.

| Readings | Value `i` | Right answer | What the program gave |
|-|-|-|-|
| A. 17,520, an hour apart | `10 sin(2πi / 8760) + 8 sin(2πi / 24)` | A buffer of 90.6 days. The bands to 64 and 71 days have similarities of 0.34 and 0.26 | **58.7 days**, with -0.05 and -0.02 for those bands, and no `similar_again_at` |
| B. 1,460, 12 hours apart | `10 sin(2πi / 730)`, plus 6 if `i` is even and less 6 if it's odd | 91 days. The bands to 54.5 and 60.5 days have 0.37 and 0.34 | **50.5 days**, with -0.05 and -0.09, and no `similar_again_at` |
| C. 7,300, 12 hours apart | `i / 730`, plus 3 if `i` is even and less 3 if it's odd | 1,350.5 days. The three bands from 50.5 to 64.5 days each have 0.48 | **50.5 days**, with -0.04 for each, and `similar_again_at` 77 days |

A and B are like two years of ordinary temperatures. Their buffers let similar neighbors into training, with no warning. This isn't the first dip that README.md describes, since over all pairs there's no dip there. Nor is it chance: with normal noise of standard deviation 2 added, A and B got the same wrong buffers for each of ten seeds. Unlike the first review's bug, it needs no outlier and no large data.

### For the owner to decide
1. **A refusal can be very long.** Leave-one-out on 10,000 random points in a unit square, with a buffer of 0.6, prints as a "sentence" of 370 KB, since it lists every short fold.
2. **Overlapping spans look more alike than they are.** Take 3,000 periods that start a second apart and all end together, with value `i`. Their one band has a similarity of 0.76 and there's no buffer, where all the pairs give 0.00 and a buffer of 0. NOTES.md says that the sample isn't even, but names only clusters.
