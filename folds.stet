// Splits records located in time or space into random test folds, and withholds nearby training
// records so that neighbors can't give the answers away.

pub module

import ./core/withholding

pub type Fold = withholding.Fold
