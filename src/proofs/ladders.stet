// Why a tree with ranks answers as it would with Go's values.
part of ladders

proof fn ranks_keep_order(ladder: Ladder, x: Sample, y: Sample) {
  require ladder.samples.has(x) or ladder.column.constants.has(x)
  require ladder.samples.has(y) or ladder.column.constants.has(y)
  claim below(x, y) == (ladder.height(x) < ladder.height(y))
  claim (x == y) == (ladder.height(x) == ladder.height(y))
}

proof fn rank_places_alike(ladder: Ladder, real: Sample?, value: Value) {
  require ladder.ranks(real, value)
  claim ladder.places_alike(real, value)
}

pub proof fn samples_answer_alike(
  ranked: Tree,
  tree: Tree,
  ladders: [Ladder],
  pair: Pair,
  left: Record,
  right: Record,
) {
  require is_ranked(ranked, tree, ladders), are_ladders_of(ladders, pair.columns)
  require spells(pair.left, left, ladders), spells(pair.right, right, ladders)
  claim answer(ranked, left, right) == pair.answer(tree)

  prove every id in 0..ladders.size {
    ladders[id].mirrors(
      cell(pair.left, id),
      cell(pair.right, id),
      value_of(left, id),
      value_of(right, id),
    )
  } by {
    rank_places_alike(ladders[id], cell(pair.left, id), value_of(left, id))
    rank_places_alike(ladders[id], cell(pair.right, id), value_of(right, id))
  }
}

// The greatest of the samples, or of those below a bound.
spec fn greatest(among: [Sample], bound: Sample?) -> Sample? {
  claim if result is some(found) {
    is_under(found, bound) and any sample in among { identical(sample, found) }
  }

  claim every sample in among {
    if is_under(sample, bound) { result is some(found) and not below(found, sample) }
  }

  first = among.first() else return none
  rest = greatest(among[1..], bound)
  if not is_under(first, bound) or (rest is some(found) and below(first, found)) {
    rest
  } else {
    first
  }
}

spec fn is_under(sample: Sample, bound: Sample?) -> Bool {
  if bound is some(limit) { below(sample, limit) } else { true }
}

// Counts down from the greatest, by 0, 1 or 2 steps.
spec fn from_top(among: [Sample], steps: Int) -> Sample? {
  high = greatest(among, none)
  middle = greatest(among, high)
  if steps == 0 { high } else if steps == 1 { middle } else { greatest(among, middle) }
}

spec fn has_three(among: [Sample]) -> Bool {
  (from_top(among, 0), from_top(among, 1), from_top(among, 2)) is (some(_), some(_), some(_))
}

spec fn Ladder.gap(self, value: Sample) -> [Sample] {
  @samples.filter(sample => share_gap(sample, value, @column.constants))
}

proof fn gaps_are_identical(among: [Sample], x: Sample, y: Sample, constants: [Sample]) {
  require every sample in among {
    share_gap(sample, x, constants) == share_gap(sample, y, constants)
  }

  claim identical(
    among.filter(sample => share_gap(sample, x, constants)),
    among.filter(sample => share_gap(sample, y, constants)),
  )

  if not among.is_empty() { gaps_are_identical(among[..among.size - 1], x, y, constants) }
}

// Three records' values in one column.
spec data Trio { a: Sample?, b: Sample?, c: Sample? }

spec fn Trio.has(self, real: Sample?) -> Bool {
  identical(real, @a) or identical(real, @b) or identical(real, @c)
}

spec fn Trio.count_above(self, value: Sample) -> Int {
  Int(relates(value, :less, @a)) + Int(relates(value, :less, @b)) + Int(relates(value, :less, @c))
}

// If a gap has three samples, the trio's values there move to those, in order. Any other value is a
// sample already.
spec fn Ladder.substitute(self, trio: Trio, value: Sample) -> Sample {
  if has_three(@gap(value)) {
    from_top(@gap(value), trio.count_above(value)) else value
  } else {
    value
  }
}

proof fn full_gap_has_three(ladder: Ladder, value: Sample) {
  require fill_gap(ladder.samples, value, ladder.column.constants)
  claim has_three(ladder.gap(value))

  constants = ladder.column.constants
  prove every low in ladder.samples {
    every middle in ladder.samples {
      every high in ladder.samples {
        if below(low, middle)
            and below(middle, high)
            and share_gap(low, value, constants)
            and share_gap(high, value, constants) {
          has_three(ladder.gap(value))
        }
      }
    }
  } by {
    prove share_gap(middle, value, constants)
    prove from_top(ladder.gap(value), 0) is some(found) and not below(found, high)
  }
}

proof fn substitute_is_alike(ladder: Ladder, trio: Trio, value: Sample) {
  require ladder.column.scale.has(value)

  spec sample = ladder.substitute(trio, value)
  claim ladder.samples.has(sample)
  claim identical(sample, value) or share_gap(sample, value, ladder.column.constants)

  if fill_gap(ladder.samples, value, ladder.column.constants) { full_gap_has_three(ladder, value) }
}

proof fn substitutes_keep_order(ladder: Ladder, trio: Trio, x: Sample, y: Sample) {
  require ladder.column.scale.has(x), ladder.column.scale.has(y), trio.has(x), trio.has(y)
  require not below(y, x)
  claim if below(x, y) {
    below(ladder.substitute(trio, x), ladder.substitute(trio, y))
  }

  claim if x == y { ladder.substitute(trio, x) == ladder.substitute(trio, y) }

  substitute_is_alike(ladder, trio, x)
  if x == y {
    gaps_are_identical(ladder.samples, x, y, ladder.column.constants)
  } else if share_gap(x, y, ladder.column.constants) {
    gaps_are_identical(ladder.samples, x, y, ladder.column.constants)
    prove 0 <= trio.count_above(y) < trio.count_above(x) <= 2
  }
}

spec fn Ladder.stand_in(self, domain: [Value], trio: Trio, real: Sample?) -> Value {
  sample = real else return :nan
  domain.first_where(value => @ranks(@substitute(trio, sample), value)) else Value.nan
}

proof fn stand_in_is_alike(ladder: Ladder, domain: [Value], trio: Trio, real: Sample?) {
  require ladder.is_domain(domain), can_hold(ladder.column.scale, real)

  spec value = ladder.stand_in(domain, trio, real)
  claim if real is some(sample) { ladder.ranks(ladder.substitute(trio, sample), value) }
  claim domain.has(value) and ladder.places_alike(real, value)

  if real is some(sample) {
    substitute = ladder.substitute(trio, sample)
    substitute_is_alike(ladder, trio, sample)
    prove every each in ladder.samples {
      if each == substitute { ladder.height(each) == ladder.height(substitute) }
    }

    rank_places_alike(ladder, substitute, value)
  }
}

proof fn stand_ins_order_alike(
  ladder: Ladder,
  domain: [Value],
  trio: Trio,
  one: Sample?,
  other: Sample?,
) {
  require ladder.is_domain(domain), trio.has(one), trio.has(other)
  require can_hold(ladder.column.scale, one), can_hold(ladder.column.scale, other)
  claim ladder.mirrors(
    one,
    other,
    ladder.stand_in(domain, trio, one),
    ladder.stand_in(domain, trio, other),
  )

  stand_in_is_alike(ladder, domain, trio, one)
  stand_in_is_alike(ladder, domain, trio, other)
  if (one, other) is (some(x), some(y)) {
    if below(y, x) {
      substitutes_keep_order(ladder, trio, y, x)
    } else {
      substitutes_keep_order(ladder, trio, x, y)
    }

    ranks_keep_order(ladder, ladder.substitute(trio, x), ladder.substitute(trio, y))
  }
}

spec fn trio_at(three: Rows, id: Int) -> Trio {
  Trio { a: cell(three.a, id), b: cell(three.b, id), c: cell(three.c, id) }
}

// The record that the search tries in place of one of three rows.
pub spec fn stand_in(ladders: [Ladder], domains: [Domain], three: Rows, row: [Sample?]) -> [Value] {
  require domains.size == ladders.size
  claim result.size == ladders.size

  range_list(0, ladders.size)
    .map(id => ladders[id].stand_in(domains[id].values, trio_at(three, id), cell(row, id)))
}

pub proof fn stand_in_is_record(
  ladders: [Ladder],
  domains: [Domain],
  columns: [Column],
  three: Rows,
  row: [Sample?],
) {
  require are_ladders_of(ladders, columns), are_domains_of(domains, ladders), is_row(row, columns)

  spec record = stand_in(ladders, domains, three, row)
  claim is_record(record, domains)

  prove every id in 0..ladders.size { domains[id].values.has(record[id]) } by {
    stand_in_is_alike(ladders[id], domains[id].values, trio_at(three, id), cell(row, id))
  }
}

pub proof fn stand_ins_answer_alike(
  ranked: Tree,
  tree: Tree,
  ladders: [Ladder],
  domains: [Domain],
  three: Rows,
  pair: Pair,
) {
  require is_ranked(ranked, tree, ladders),
    are_ladders_of(ladders, pair.columns),
    are_domains_of(domains, ladders)
  require is_row(pair.left, pair.columns),
    is_row(pair.right, pair.columns),
    three.has(pair.left),
    three.has(pair.right)
  require ladders.size <= 1 << 48

  spec left = stand_in(ladders, domains, three, pair.left)
  spec right = stand_in(ladders, domains, three, pair.right)
  claim answer(ranked, left, right) == pair.answer(tree)

  prove every id in 0..ladders.size {
    ladders[id].mirrors(cell(pair.left, id), cell(pair.right, id), left[id], right[id])
  } by {
    stand_ins_order_alike(
      ladders[id],
      domains[id].values,
      trio_at(three, id),
      cell(pair.left, id),
      cell(pair.right, id),
    )
  }
}

pub proof fn stand_ins_are_linked(
  ladders: [Ladder],
  domains: [Domain],
  columns: [Column],
  three: Rows,
  records: Records,
) {
  require are_ladders_of(ladders, columns), are_domains_of(domains, ladders)
  require three.are_all_cased(columns), ladders.size <= 1 << 48
  require every who: Who { is_row(three.row(who), columns) }
  require every who: Who {
    identical(record_of(records, who), stand_in(ladders, domains, three, three.row(who)))
  }

  claim are_linked(records, domains)

  prove every id in 0..domains.size {
    every x: Who, y: Who {
      if domains[id].link is some(link) {
        link.holds_of(id, record_of(records, x), record_of(records, y))
      }
    }
  } by {
    if domains[id].link is some(link) {
      (source, one, other) = (link.source, three.row(x), three.row(y))
      prove three.are_cased(source, id)
      stand_ins_order_alike(
        ladders[id],
        domains[id].values,
        trio_at(three, id),
        cell(one, id),
        cell(other, id),
      )
      stand_ins_order_alike(
        ladders[source],
        domains[source].values,
        trio_at(three, source),
        cell(one, source),
        cell(other, source),
      )
      stand_in_is_sample(ladders[id], domains[id].values, trio_at(three, id), cell(one, id))
      stand_in_is_sample(
        ladders[source],
        domains[source].values,
        trio_at(three, source),
        cell(one, source),
      )
      record = record_of(records, x)
      link_has_pair(ladders, id, link, record[source], record[id], cell(one, id) == Sample.text([]))
    }
  }
}

// Whether the value is a sample's rank. If "" is a constant, `is_empty` says whether it's that.
spec fn Ladder.has_rank(self, value: Value, is_empty: Bool) -> Bool {
  any sample in @samples {
    @is_rank(sample, value) and (not @column.has_empty_text() or (sample == :text([])) == is_empty)
  }
}

proof fn link_has_pair(ladders: [Ladder], id: Int, link: Link, x: Value, y: Value, is_empty: Bool) {
  require 0 <= id < ladders.size, link.source < ladders.size, ladders[id].is_link(link, ladders)
  require ladders[link.source].has_rank(x, is_empty), ladders[id].has_rank(y, is_empty)
  claim link.pairs.has((x, y))
}

proof fn stand_in_is_sample(ladder: Ladder, domain: [Value], trio: Trio, real: Sample?) {
  require ladder.is_domain(domain), can_hold(ladder.column.scale, real), real is not none
  claim ladder.has_rank(ladder.stand_in(domain, trio, real), real == Sample.text([]))

  if real is some(value) {
    substitute = ladder.substitute(trio, value)
    substitute_is_alike(ladder, trio, value)
    prove every each in ladder.samples {
      if each == substitute { ladder.height(each) == ladder.height(substitute) }
    }
  }
}
