# folds
Splits records located in time or space into random test folds, and withholds nearby training records so that neighbors can't give the answers away.
