# Notes

## Open questions about the spec
None. The owner has settled these six:
- **Too little training data** is less than the caller names. By default each fold has to keep half of what an ordinary split into equal folds would train on.
- **Folds are of similar size** if the largest tests at most `max_fold_ratio` times as many records as the smallest, which is 3 by default. Any other try is refused, and no more are made than `tries` asks for.
- **The suggested buffer stops at the first dip in similarity,** since the data can't settle which buffer is right. `similar_again_at` says if similarity comes back.
- **The buffer is measured from a test block's records,** and not from its edge.
- **A split is by time or by space,** so a record doesn't have both.
- **Similarity is observed in one optional number** on each record, such as the reading to be predicted.

## Rules that must always hold
1. Every record is tested in exactly one fold.
2. No training record lies within the buffer of a test record in its fold, counting the whole of any time span.
3. A record is withheld only if it's within the buffer of a test record or starts during its embargo, and the cost that's reported is what was withheld.
4. A try that leaves any fold too little training data is refused, with the true counts. Good input is refused only for that, for having fewer blocks than folds, or as uneven.
5. Folds are made of whole blocks, and are of similar size: none is empty, and none is larger than another by more than one of its own blocks.
6. The same records, settings and random numbers give the same plan. `max_fold_ratio` decides only which tries are acceptable, and the records' values play no part in the choice.
7. In every plan that's returned, no fold tests more than `max_fold_ratio` times as many records as another.
8. A try is refused as uneven only if it really is, and with its true counts. Within a try, too few blocks and too little training data are reported first.
9. Unless `block_size` is set, a block holds at most an equal fold divided by its try's blocks per fold, or just one place.
10. Every try is made and listed, and is exactly what a single split would give with the random numbers that the tries before it left.
11. The plan returned is one of the tries, and no acceptable try withholds less. A tie goes to the lowest ratio of largest to smallest fold, and then to the earliest.
12. Good input is refused only if no try is acceptable, and then with the refusal of the closest: the uneven try with the lowest ratio, or else the short one whose worst fold keeps the most, or else the one with the most blocks. A tie goes to the earliest.
13. From the same random numbers, more tries never withhold more, and never turn a plan into a refusal.
14. No fold trains on a record that starts during the embargo of one of its test records. An embargo runs from that record's end, and includes its last instant.
15. Within a try, the embargo makes no difference to the blocks, to which fold tests each record, or to the random numbers used. It makes none to the suggestion.
16. Only periods have an embargo. Points and sites never silently ignore one.
17. A program that only calls the package can be released.
18. A suggestion doesn't depend on the records' order, and uses none of the caller's random numbers.
19. A band's similarity is close to what all of its pairs would give.
20. A split of points with a buffer over 0 refuses any coordinate that's more than 1e12 times the buffer, so one stray record can't widen it much for the rest.

## Other rules that a user would notice
- A period belongs to the block that holds its midpoint. Records with the same place or midpoint are always tested in the same fold, so if many share one, the plan may be refused as uneven whatever the random numbers.
- The ratio of two folds is rounded to the nearest float, as the limit was. So 63 and 45 are within a limit of 1.4, though that float is a little under 1.4. Tries are compared by the same rounded ratio, which can only make a tie of two that differ if a fold tests over 60 million records.
- A `max_fold_ratio` that's under 1 or not a number is a bad setting, and infinity is no limit. A bad one is reported after a bad record, buffer, `fold_count`, `min_training` or `block_size`. Then come a `blocks_per_fold` under 1, giving both it and `block_size`, `tries` under 1, a negative `embargo`, and a coordinate that's too large, in that order. Bad input uses no random numbers.
- A `blocks_per_fold` that's larger than a fold gives a block for each place. Neither it nor `tries` has an upper limit.
- For points, a pair that's beyond the buffer by less than about 1e-13 of the largest coordinate may count as within it, so that rounding can't let a neighbor through. For sites that's under a micrometer, growing to some meters for a buffer of half the Earth's circumference.
- A coordinate is at the limit of 1e12 buffers if either the rounded product or the rounded quotient says so. So 4.1e12 is allowed with a buffer of 4.1, though that float is a little under 4.1.
- The Earth is a sphere of radius 6,371,008.8 m, as in the haversine formula. Distances on the true ellipsoid differ by up to 0.6%. A longitude may be from -180 to 360, and counts to 13 decimal places. Two that differ by 360 are the same place, and so are all of those at a pole. Blocks of sites are cubes in space, so they're square only near the middle of the data.
- The suggested buffer is where similarity (1 less the semivariance over the variance) falls to 0.05 and stays there for the next band too. It's 0 if even the nearest records aren't similar. It's none for under 30 values, for equal values, and if similarity never falls that far.
- `similar_again_at` is how far the first of two neighboring bands reaches, for the first two after the fade that both have a similarity of at least 0.5. Neither may reach more than half as far as the last band, which for sites is measured along the surface. It's none if there are no such two, or no suggested buffer. A buffer of 0 counts as one.
- Trends and cycles aren't removed from the values. A trend across all the data gives a long suggestion, and a cycle gives about a quarter of its length, so pass a model's residuals if it accounts for those.
- A trend or a cycle inside each of many tight clusters can put the first dip within a cluster, so the suggested buffer is about 0, however alike neighboring clusters are.
- A band's `pairs` is how many were measured, which is all of them for up to 140 values. Where a few measured pairs stand for many, a band is widened until it's as steady as one with an even sample.
- A distance in a suggestion that's too large for a float is infinite, and a split refuses it as a buffer.
- In a refusal's sentence, counts have commas between thousands. A record's position and a fold's number don't.
- A value that isn't finite is refused, even by a split. A missing value is none.
