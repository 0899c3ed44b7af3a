# Notes

## Open questions about the spec
- **How little training data is too little?** The spec gives no number. The caller can name one. By default each fold has to keep half of what an ordinary split into equal folds would train on.
- **How similar must the folds' sizes be?** Today only as rule 5 says, which is loose when blocks are few. A year of days in 90-day blocks can give five folds of 5, 90, 90, 90 and 90, and isn't refused. Ten stations of 64 to 127 readings give folds that are up to 1.9 times each other, where dealing the largest first would give 1.3 but always the same plan. The alternatives are to refuse beyond some ratio, or to take the most even of several random deals.
- **Should the suggestion reach past a dip in similarity?** Today it stops at the first one. For boreholes 100 m apart whose values change with depth, it can suggest half a meter though its own bands show similarity out to 500 m. Going to the last similar band would cover those, but for a cycle it would suggest nearly the whole record.
- **Is the buffer measured from a test block's edge, or from its records?** From its records. That's what the spec's guarantee needs, and measuring from the edge would withhold records that are near nothing tested.
- **Can a record have both coordinates and a time span?** Not today. The spec says "time or space" and has one buffer distance, so a split is by one or the other.
- **What is similarity observed in?** In one optional number on each record, such as the reading to be predicted.

## Rules that must always hold
1. Every record is tested in exactly one fold.
2. No training record lies within the buffer of a test record in its fold, counting the whole of any time span.
3. A record is withheld only if it's within the buffer of a test record, and the cost that's reported is what was withheld.
4. A plan that leaves any fold too little training data is refused, with the true counts. Good input is refused only for that, or for having fewer blocks than folds.
5. Folds are made of whole blocks, and are of similar size: none is empty, and none is larger than another by more than one of its own blocks.
6. The same records, settings and random numbers give the same plan.

## Other rules that a user would notice
- A period belongs to the block that holds its midpoint. Records with the same place or midpoint are always tested in the same fold, so if many share one, the folds are uneven. An uneven plan is refused only if it leaves too little training data.
- For points, a pair that's beyond the buffer by less than about 1e-13 of the largest coordinate may count as within it, so that rounding can't let a neighbor through. So one stray coordinate, such as a no-data marker of 1e15, widens the buffer for every record. For sites that's under a micrometer, growing to some meters for a buffer of half the Earth's circumference.
- The Earth is a sphere of radius 6,371,008.8 m, as in the haversine formula. Distances on the true ellipsoid differ by up to 0.6%. A longitude may be from -180 to 360, and counts to 13 decimal places. Two that differ by 360 are the same place, and so are all of those at a pole. Blocks of sites are cubes in space, so they're square only near the middle of the data.
- The suggested buffer is where similarity (1 less the semivariance over the variance) falls to 0.05 and stays there for the next band too. It's 0 if even the nearest records aren't similar. It's none for under 30 values, for equal values, and if similarity never falls that far.
- Trends and cycles aren't removed from the values. A trend across all the data gives a long suggestion, and a cycle gives about a quarter of its length, so pass a model's residuals if it accounts for those.
- The suggestion uses a fixed sample of pairs, and none of the caller's random numbers. The order of the records makes no difference to it. The sample isn't even, so a trend inside each of many tight clusters makes neighboring clusters look less similar than they are.
- A distance in a suggestion that's too large for a float is infinite, and a split refuses it as a buffer.
- A value that isn't finite is refused, even by a split. A missing value is none.
