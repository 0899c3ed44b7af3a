# Notes

## Rules that must always hold
1. Every record is tested in exactly one fold.
2. A fold withholds just the records that it doesn't test, and that lie within the buffer of one that it does or start during that one's embargo. The whole of a time span counts, and an embargo runs from a record's end and includes its last instant. The cost that's reported is what was withheld.
3. Folds are made of whole blocks, and are of similar size. None is empty, none is larger than another by more than one of its own blocks, and none tests more than `max_fold_ratio` times as many records as another.
4. Unless `block_size` is set, a block holds at most an equal fold divided by its try's blocks per fold, or just one place.
5. A try of good input is refused just when it has fewer blocks than folds, leaves a fold too little training data, or is uneven. It's refused for the first of those that applies, with its true counts.
6. Every try is made and listed, and is what a single split would give with the random numbers that the tries before it left. The answer is the best of them, in the order that README.md gives, and is a refusal only if none is acceptable. So more tries never withhold more, or turn a plan into a refusal.
7. The same records, settings and random numbers give the same plan. A try's blocks, test records and random numbers don't depend on the values, the embargo or `max_fold_ratio`, and the values play no part in the choice among tries.
8. A suggestion depends only on the records, and not on their order, the settings or the caller's random numbers, of which it uses none. Each band's similarity is close to what all of its pairs would give.
9. Only periods have an embargo. Points and sites never silently ignore one.
10. A split of points with a buffer over 0 refuses any coordinate that's more than 1e12 times the buffer, so one stray record can't widen it much for the rest.
11. A program that only calls the package can be released.

## Other rules that a user would notice

### Blocks and folds
- A period belongs to the block that holds its midpoint. So if many records share a place or a midpoint, the plan may be refused as uneven whatever the random numbers.
- Neither `blocks_per_fold` nor `tries` has an upper limit. A `blocks_per_fold` that's larger than a fold gives a block for each place.
- Tries are compared by their folds' ratio once it's rounded to a float. That can only make a tie of two that differ if a fold tests over 60 million records.

### Distances
- A coordinate is at the limit of 1e12 buffers if either the rounded product or the rounded quotient says so. So 4.1e12 is allowed with a buffer of 4.1, though that float is a little under 4.1.
- The Earth is a sphere of radius 6,371,008.8 m. Rounding widens a buffer of sites by under a micrometer, growing to some meters for a buffer of half the Earth's circumference.
- A longitude counts to 13 decimal places. Two that differ by 360 are the same place, and so are all of those at a pole.
- Blocks of sites are cubes in space, so they're square only near the middle of the data.

### Suggestions
- The suggested buffer is where similarity (1 less the semivariance over the variance) falls to 0.05 and stays there for the next band too. It's 0 if even the nearest records aren't similar. It's none for under 30 values, for equal values, and if similarity never falls that far.
- `similar_again_at` is how far the first of its two bands reaches. For sites, half as far as the last band is measured along the surface. It's none if there's no suggested buffer, but can be set with a buffer of 0.
- A band's `pairs` is how many were measured, which is all of them for up to 140 values. Where a few measured pairs stand for many, a band is widened until it's as steady as one with an even sample.
- A distance in a suggestion that's too large for a float is infinite, and a split refuses it as a buffer.

### Refusals
- In a refusal's sentence, counts have commas between thousands. A record's position and a fold's number don't.
