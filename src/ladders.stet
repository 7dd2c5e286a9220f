// Gives a column's samples and constants ranks, which the search compares in their place.
import ./layout { Column }
import ./rows { Pair, Rows, can_hold, cell, is_row, relates }
import ./samples { Sample, below, count_below, covers, fill_gap, share_gap }
import ./search { Domain, Link, Records, Who, are_linked, is_record, record_of }
import ./trees { Operand, Rank, Record, Test, Tree, Value, answer, value_of }

part proofs/ladders

// A column, and the values that are tried for it.
pub type Ladder { pub readonly column: Column, pub readonly samples: List<Sample> }
  claim covers(@samples, @column.scale, @column.constants)

pub fn Ladder.new(column: Column) -> Ladder {
  claim identical(result.column, column)

  Ladder { column, samples: samples.choose(column.scale, column.constants) }
}

// Also tries those of the others that the column can hold.
pub fn Ladder.with_samples(self, others: [Sample]) -> Ladder {
  claim identical(result.column, @column)

  added = others.filter(sample => @column.scale.has(sample) and not @samples.has(sample))
  Ladder { ..self, samples: @samples + added }
}

// `all` has a ladder for each column.
pub fn Ladder.domain(self, all: [Ladder]) -> Domain {
  claim @is_domain(result.values) and @is_link(result.link, all)

  var values = @samples.map(sample => @value(sample))
  if @column.scale is :float32 | :float64 { values.push(:nan) }
  Domain { values, link: @link(all) }
}

fn Ladder.link(self, all: [Ladder]) -> Link? {
  claim @is_link(result, all)

  source = try all.find_where(each => @column.is_lowering_of(each.column))
  pairs = all[source].samples.flat_map(stored => @pairs_with(all[source], stored))
  Link { source, pairs: Set.of(pairs) }
}

fn Ladder.pairs_with(self, source: Ladder, stored: Sample) -> List<(Value, Value)> {
  claim every lowered in @samples {
    every x: Value, y: Value {
      if source.is_rank(stored, x)
          and @is_rank(lowered, y)
          and @may_lower(source, stored, lowered) {
        result.has((x, y))
      }
    }
  }

  @samples
    .filter(lowered => @may_lower(source, stored, lowered))
    .map(lowered => (source.value(stored), @value(lowered)))
}

// A sample stands for many texts, so a stored one may go with any that's lower-cased. But as a
// constant, "" stands only for itself.
fn Ladder.may_lower(self, source: Ladder, stored: Sample, lowered: Sample) -> Bool {
  is_exact = @column.has_empty_text() and source.column.has_empty_text()
  not is_exact or (stored == :text([])) == (lowered == :text([]))
}

pub fn Ladder.value(self, sample: Sample) -> Value { :rank(@rank(sample)) }

// Returns the Go value that has this rank, or none for a NaN.
pub fn Ladder.sample(self, value: Value) -> Sample? {
  claim @ranks(result, value)

  :rank(rank) = value else return none
  for sample in @samples {
    if @rank(sample) == rank { return sample }
  }

  panic("a record's values are from its domains")
}

// A constant that the column can't hold isn't among the samples, but needs a rank of its own.
fn Ladder.rank(self, sample: Sample) -> Rank {
  claim result == @height(sample)

  u8(sample.rank_in(@samples) + sample.rank_in(@column.constants))
}

fn Ladder.with_rank(self, operand: Operand) -> Operand {
  if operand is :constant(index) { :constant(@rank(@column.constants[index])) } else { operand }
}

pub fn with_ranks(tree: Tree, ladders: [Ladder]) -> Tree {
  claim is_ranked(result, tree, ladders)

  :branch(test, yes, no) = tree else return tree
  ladder = ladders[test.field]
  ranked = Test {
    ..test,
    first: ladder.with_rank(test.first),
    second: ladder.with_rank(test.second),
  }

  prove every pair: Pair, left: Record, right: Record {
    if mirror(ladders, pair, left, right) {
      pair.passes(test) == ranked.holds(value_of(left, test.field), value_of(right, test.field))
    }
  }

  :branch(ranked, with_ranks(yes, ladders), with_ranks(no, ladders))
}

// Whether `ranked` gives the same answers for ranks as `tree` does for the values that they mirror.
pub spec fn is_ranked(ranked: Tree, tree: Tree, ladders: [Ladder]) -> Bool {
  every pair: Pair, left: Record, right: Record {
    if mirror(ladders, pair, left, right) { answer(ranked, left, right) == pair.answer(tree) }
  }
}

pub spec fn are_ladders_of(ladders: [Ladder], columns: [Column]) -> Bool {
  ladders.size == columns.size
    and every id in 0..columns.size { identical(ladders[id].column, columns[id]) }
}

pub spec fn are_domains_of(domains: [Domain], ladders: [Ladder]) -> Bool {
  domains.size == ladders.size and every id in 0..ladders.size {
    ladders[id].is_domain(domains[id].values) and ladders[id].is_link(domains[id].link, ladders)
  }
}

// Whether a lower-cased column is linked to the stored one, by every pair that real texts may have.
pub spec fn Ladder.is_link(self, found: Link?, all: [Ladder]) -> Bool {
  link = found else return every each in all { not @column.is_lowering_of(each.column) }
  source = all.get(link.source) else return false
  @column.is_lowering_of(source.column) and every stored in source.samples {
    every lowered in @samples {
      every x: Value, y: Value {
        if source.is_rank(stored, x)
            and @is_rank(lowered, y)
            and @may_lower(source, stored, lowered) {
          link.pairs.has((x, y))
        }
      }
    }
  }
}

spec fn Ladder.is_rank(self, sample: Sample, value: Value) -> Bool {
  value is :rank(rank) and rank == @height(sample)
}

// Whether the ranks are in the same order as the pair's values, against each other and the
// constants.
spec fn mirror(ladders: [Ladder], pair: Pair, left: [Value], right: [Value]) -> Bool {
  are_ladders_of(ladders, pair.columns) and every id in 0..ladders.size {
    ladders[id].mirrors(
      cell(pair.left, id),
      cell(pair.right, id),
      value_of(left, id),
      value_of(right, id),
    )
  }
}

spec fn Ladder.mirrors(self, one: Sample?, other: Sample?, first: Value, second: Value) -> Bool {
  @places_alike(one, first)
    and @places_alike(other, second)
    and orders_alike(one, other, first, second)
}

spec fn Ladder.places_alike(self, real: Sample?, value: Value) -> Bool {
  sample = real else return value is :nan
  :rank(rank) = value else return false
  every constant in @column.constants {
    below(constant, sample) == (@height(constant) < rank)
      and below(sample, constant) == (rank < @height(constant))
  }
}

spec fn orders_alike(one: Sample?, other: Sample?, first: Value, second: Value) -> Bool {
  (some(x), some(y), :rank(m), :rank(n)) = (one, other, first, second) else return true
  below(x, y) == (m < n) and below(y, x) == (n < m)
}

// Whether the row has the samples whose ranks the record has.
pub spec fn spells(row: [Sample?], record: [Value], ladders: [Ladder]) -> Bool {
  every id in 0..ladders.size { ladders[id].ranks(cell(row, id), value_of(record, id)) }
}

spec fn Ladder.height(self, sample: Sample) -> Int {
  count_below(sample, @samples) + count_below(sample, @column.constants)
}

// Whether `value` is what the search has for one of the samples, or for a NaN.
pub spec fn Ladder.ranks(self, real: Sample?, value: Value) -> Bool {
  sample = real else return value is :nan
  @samples.has(sample) and value is :rank(rank) and rank == @height(sample)
}

// Whether the domain has each sample, and a NaN if the column can hold one, and nothing else.
pub spec fn Ladder.is_domain(self, domain: [Value]) -> Bool {
  domain.has(:nan) == (@column.scale is :float32 | :float64)
    and (every sample in @samples {
      any value in domain { @ranks(sample, value) }
    })
    and every value in domain {
      value is :nan or any sample in @samples { @ranks(sample, value) }
    }
}
