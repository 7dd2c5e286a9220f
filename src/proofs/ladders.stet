// Why a tree with ranks answers as it would with Go's values.
part of ladders

proof fn ranks_keep_order(ladder: Ladder, x: Sample, y: Sample) {
  require ladder.samples.has(x) or ladder.column.constants.has(x)
  require ladder.samples.has(y) or ladder.column.constants.has(y)
  claim below(x, y) == (ladder.height(x) < ladder.height(y))
  claim (x == y) == (ladder.height(x) == ladder.height(y))

  samples.below_is_strict(x, y)
  if not below(y, x) {
    samples.counts_keep_order(x, y, ladder.samples)
    samples.counts_keep_order(x, y, ladder.column.constants)
  }

  if not below(x, y) {
    samples.counts_keep_order(y, x, ladder.samples)
    samples.counts_keep_order(y, x, ladder.column.constants)
  }
}

proof fn rank_places_alike(ladder: Ladder, real: Sample?, value: Value) {
  require ladder.ranks(real, value)
  claim ladder.places_alike(real, value)

  if real is some(sample) {
    prove every constant in ladder.column.constants {
      below(constant, sample) == (ladder.height(constant) < ladder.height(sample))
        and below(sample, constant) == (ladder.height(sample) < ladder.height(constant))
    } by {
      ranks_keep_order(ladder, constant, sample)
      ranks_keep_order(ladder, sample, constant)
    }
  }
}

proof fn ranks_order_alike(
  ladder: Ladder,
  one: Sample?,
  other: Sample?,
  first: Value,
  second: Value,
) {
  require ladder.ranks(one, first), ladder.ranks(other, second)
  claim orders_alike(one, other, first, second)

  if (one, other) is (some(x), some(y)) {
    ranks_keep_order(ladder, x, y)
    ranks_keep_order(ladder, y, x)
  }
}

pub proof fn samples_answer_alike(
  ranked: Tree,
  tree: Tree,
  ladders: [Ladder],
  pair: Pair,
  left: Record,
  right: Record,
) {
  require is_ranked(ranked, tree, ladders), are_ladders_of(ladders, pair.columns)
  require spells(pair.left, left, ladders), spells(pair.right, right, ladders)
  claim answer(ranked, left, right) == pair.answer(tree)

  prove every id in 0..ladders.size {
    ladders[id].places_alike(cell(pair.left, id), value_of(left, id))
      and ladders[id].places_alike(cell(pair.right, id), value_of(right, id))
      and orders_alike(
        cell(pair.left, id),
        cell(pair.right, id),
        value_of(left, id),
        value_of(right, id),
      )
  } by {
    rank_places_alike(ladders[id], cell(pair.left, id), value_of(left, id))
    rank_places_alike(ladders[id], cell(pair.right, id), value_of(right, id))
    ranks_order_alike(
      ladders[id],
      cell(pair.left, id),
      cell(pair.right, id),
      value_of(left, id),
      value_of(right, id),
    )
  }

  prove mirror(ladders, pair, left, right)
}
