# Notes

## Open questions about the spec
- **How little training data is too little?** The spec gives no number. The caller can name one. By default each fold has to keep half of what an ordinary split into equal folds would train on.
- **Is the buffer measured from a test block's edge, or from its records?** From its records. That's what the spec's guarantee needs, and measuring from the edge would withhold records that are near nothing tested.
- **Can a record have both coordinates and a time span?** Not today. The spec says "time or space" and has one buffer distance, so a split is by one or the other.
- **What is similarity observed in?** In one optional number on each record, such as the reading to be predicted.

## Rules that must always hold
1. Every record is tested in exactly one fold.
2. No training record lies within the buffer of a test record in its fold, counting the whole of any time span.
3. A record is withheld only if it's within the buffer of a test record, and the cost that's reported is what was withheld.
4. A plan that leaves any fold too little training data is refused, with the true counts.
5. Folds are of similar size: none is empty, and no two differ by more than the largest block.
6. The same records, settings and random numbers give the same plan.
