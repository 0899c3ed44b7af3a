// What each try is, given the random numbers at the start, why more tries can only help, and what
// an embargo leaves alone.

part of search

// A try, and the random numbers that it leaves.
type Replayed { tried: Try, rng: random.Rng }

// A claim can't call `make_try` itself, since that edits its generator.
fn try_on_copy(
  extents: [Extent],
  reach: Reach,
  take rng: random.Rng,
  options: Options<Int>,
  number: Int,
) -> Replayed {
  proved require settings.are_valid(options), number >= 0

  (tried, _) = make_try(extents, reach, edit rng, options, number)
  Replayed { tried, rng }
}

// Try `number`, when all those before it have been made.
spec fn replay(
  extents: [Extent],
  reach: Reach,
  start: random.Rng,
  single: Options<Int>,
  number: Int,
) -> Replayed {
  require settings.are_valid(single), 0 <= number <= Int.max_value(), extents.size <= 1 << 48

  rng = if number == 0 { start } else { replay(extents, reach, start, single, number - 1).rng }
  try_on_copy(extents, reach, rng, single, number)
}

// Whether these are the first of the tries that follow from `start`, however many are asked for.
spec fn are_in_a_row(
  tries: [Try],
  extents: [Extent],
  reach: Reach,
  start: random.Rng,
  options: Options<Int>,
) -> Bool {
  require settings.are_valid(options), tries.size <= 1 << 48, extents.size <= 1 << 48

  every number, tried in tries {
    identical(tried, replay(extents, reach, start, Options { ..options, tries: 1 }, number).tried)
  }
}

// From the same random numbers, more tries never withhold more, or turn a plan into a refusal.
pub fn more_tries_do_no_worse(
  extents: [Extent],
  reach: Reach,
  start: random.Rng,
  options: Options<Int>,
  more: Int,
) -> Bool {
  require more >= options.tries
  proved require settings.are_valid(options)

  claim result

  var rng = copy start, same_rng = copy start
  before = cheapest(extents, reach, edit rng, options) catch _ { return true }
  after = cheapest(extents, reach, edit same_rng, Options { ..options, tries: more }) catch _ {
    return false
  }

  prove identical(after.tries[before.chosen], before.tries[before.chosen])
  after.split.cost.withheld <= before.split.cost.withheld
}

// From the same random numbers, a try uses as many with an embargo as without. If both are
// acceptable, they have the same blocks, and each fold tests the same records.
pub fn embargo_only_withholds(
  extents: [Extent],
  reach: Reach,
  start: random.Rng,
  options: Options<Int>,
  number: Int,
) -> ProofOnly<Bool> {
  proved require settings.are_valid(options), number >= 0

  claim result

  var rng = copy start, same_rng = copy start
  (_, embargoed) = make_try(extents, reach, edit rng, options, number)
  (_, plain) = make_try(extents, Reach { ..reach, embargo: none }, edit same_rng, options, number)
  proof_only(identical(rng, same_rng) and are_dealt_alike(embargoed, plain))
}

// A refusal lists no records, so this says nothing of one.
spec fn are_dealt_alike(one: Made, other: Made) -> Bool {
  :split(a) = one else return true
  :split(b) = other else return true
  a.block_of == b.block_of and a.folds.size == b.folds.size and every f, fold in a.folds {
    every i in 0..a.block_of.size { fold.test.has(i) == b.folds[f].test.has(i) }
  }
}
