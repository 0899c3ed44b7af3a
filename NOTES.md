# Notes

## Open questions about the spec
- **How little training data is too little?** The spec gives no number. The caller can name one. By default each fold has to keep half of what an ordinary split into equal folds would train on.
- **Is the buffer measured from a test block's edge, or from its records?** From its records. That's what the spec's guarantee needs, and measuring from the edge would withhold records that are near nothing tested.
- **Can a record have both coordinates and a time span?** Not today. The spec says "time or space" and has one buffer distance, so a split is by one or the other.
- **What is similarity observed in?** In one optional number on each record, such as the reading to be predicted.

## Rules that must always hold
1. Every record is tested in exactly one fold.
2. No training record lies within the buffer of a test record in its fold, counting the whole of any time span.
3. A record is withheld only if it's within the buffer of a test record, and the cost that's reported is what was withheld.
4. A plan that leaves any fold too little training data is refused, with the true counts. Good input is refused only for that, or for having fewer blocks than folds.
5. Folds are made of whole blocks, and are of similar size: none is empty, and none is larger than another by more than one of its own blocks.
6. The same records, settings and random numbers give the same plan.

## Other rules that a user would notice
- A period belongs to the block that holds its midpoint. Records with the same place or midpoint are always tested in the same fold, so if many share one, the folds are uneven. An uneven plan is refused only if it leaves too little training data.
- For points, a pair that's beyond the buffer by less than about 1e-13 of the largest coordinate may count as within it, so that rounding can't let a neighbor through. For sites that's under a micrometer, growing to some meters for a buffer of half the Earth's circumference.
- The Earth is a sphere of radius 6,371,008.8 m, as in the haversine formula. Distances on the true ellipsoid differ by up to 0.6%. A longitude may be from -180 to 360, and counts to 13 decimal places. Two that differ by 360 are the same place, and so are all of those at a pole. Blocks of sites are cubes in space, so they're square only near the middle of the data.
- The suggested buffer is where similarity (1 less the semivariance over the variance) falls to 0.05 and stays there for the next band too. It's 0 if even the nearest records aren't similar. It's none for under 30 values, for equal values, and if similarity never falls that far.
- Trends and cycles aren't removed from the values. A trend gives a long suggestion, and a cycle gives about a quarter of its length, so pass a model's residuals if it accounts for those.
- The suggestion uses a fixed sample of pairs, and none of the caller's random numbers. The order of the records makes no difference to it.
- A value that isn't finite is refused, even by a split. A missing value is none.
