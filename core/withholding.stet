// Given which fold tests each record, works out what each fold may train on.

import ./extent { Distance, Extent, follows, is_within }
import ./nearby

// Each list has positions in the caller's list of records, in rising order. Every record is in
// exactly one of the three.
pub data Fold { test: List<Int>, training: List<Int>, withheld: List<Int> }

// How far from a test record others are withheld. Only time spans have an embargo.
pub data Reach { buffer: Distance, embargo: Distance? = none }

// Whether the fold lists each of `count` records once, and nothing else.
pub spec fn lists_each_once(fold: Fold, count: Int) -> Bool {
  fold.test.size + fold.training.size + fold.withheld.size == count
    and (every i in 0..count {
      fold.test.has(i) or fold.training.has(i) or fold.withheld.has(i)
    })
    and (every i in fold.test { 0 <= i < count })
    and (every i in fold.training { 0 <= i < count })
    and (every i in fold.withheld { 0 <= i < count })
}

// Whether `record` lies within the buffer of `tested`, or starts during its embargo.
pub spec fn is_in_reach(record: Extent, tested: Extent, reach: Reach) -> Bool {
  is_within(record, tested, reach.buffer)
    or (reach.embargo is some(embargo) and follows(record, tested, embargo))
}

// Whether record `i` is in reach of one of the records in `test`.
pub spec fn is_in_reach_of_any(extents: [Extent], i: Int, test: [Int], reach: Reach) -> Bool {
  0 <= i < extents.size and any j in test {
    0 <= j < extents.size and is_in_reach(extents[i], extents[j], reach)
  }
}

// Whether the fold trains on nothing that's close to its test records, and withholds nothing else.
pub spec fn is_buffered(fold: Fold, extents: [Extent], reach: Reach) -> Bool {
  (every i in fold.training { not is_in_reach_of_any(extents, i, fold.test, reach) })
    and (every i in fold.withheld { is_in_reach_of_any(extents, i, fold.test, reach) })
}

// Builds fold `number`, where `fold_of` says which fold tests each record.
pub fn build_fold(extents: [Extent], fold_of: [Int], number: Int, reach: Reach) -> Fold {
  require fold_of.size == extents.size

  claim every i in 0..extents.size { result.test.has(i) == (fold_of[i] == number) }
  claim result.test.size == fold_of.count_of(number)
  claim lists_each_once(result, extents.size)
  claim is_buffered(result, extents, reach)

  var test = List<Int>()
  for i, tested_in in fold_of {
    if tested_in == number { test.push(i) }
  }

  tested = nearby.Index.new(test.map(i => extents[i]))
  var training = List<Int>(), withheld = List<Int>()
  for i, extent in extents {
    invariant training.size + withheld.size + fold_of[..i].count_of(number) == i

    if fold_of[i] == number { continue }
    is_withheld = tested.has_near(extent, reach.buffer)
      or (reach.embargo is some(embargo) and tested.has_just_before(extent, embargo))
    if is_withheld { withheld.push(i) } else { training.push(i) }
  }

  Fold { test, training, withheld }
}
