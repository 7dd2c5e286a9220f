const numbers = Domain { values: [:rank(0), :rank(1), :rank(2)] }

// The tree of `left.field < right.field`.
fn less_by(field: Size) -> Tree {
  test = Test { field, first: :left, relation: :less, second: :right }
  :branch(test, :leaf(:returns(1)), :leaf(:returns(0)))
}

fn precedes(left: Who, right: Who) -> Call { Call { left, right, wanted: :nonzero } }

test "records are found in the order asked for, and a field that's free keeps its first value" {
  found = find(less_by(1), [numbers, numbers], [precedes(:c, :a), precedes(:a, :b)])
  expect found
    == Records { a: [:rank(0), :rank(1)], b: [:rank(0), :rank(2)], c: [:rank(0), :rank(0)] }
}

test "three records can't be strictly ordered by a field that has two values" {
  flags = Domain { values: [:rank(0), :rank(1)] }
  expect find(less_by(0), [flags], [precedes(:a, :b)]) is not none
  expect find(less_by(0), [flags], [precedes(:a, :b), precedes(:b, :c)]) is none
}

test "a record has the same value on both sides of a call" {
  expect find(less_by(0), [numbers], [precedes(:a, :a)]) is none
}

// The tree of `left.0 == right.0 && left.1 < right.1`.
fn less_among_equals() -> Tree {
  test = Test { field: 0, first: :left, relation: :equal, second: :right }
  :branch(test, less_by(1), :leaf(:returns(0)))
}

// A field that's worked out from field 0.
fn linked(pairs: [(u8, u8)]) -> Domain {
  values = pairs.map(((source, derived)) => (Value.rank(source), Value.rank(derived)))
  Domain { ..numbers, link: Link { source: 0, pairs: Set.of(values) } }
}

test "records that are equal in a link's source are equal in its field" {
  expect find(less_among_equals(), [numbers, numbers], [precedes(:a, :b)]) is not none

  (left, right) = each((Who.a, Who.b), (:b, :c), (:c, :a))
  loose = linked([(0, 0), (0, 1), (0, 2), (1, 0), (1, 1), (1, 2)])
  expect find(less_among_equals(), [numbers, loose], [precedes(left, right)]) is none
}

test "a link's fields have only the values that it pairs" {
  domains = [numbers, linked([(0, 2), (1, 2), (2, 1)])]
  expect find(less_by(1), domains, [precedes(:a, :b)])
    == Records { a: [:rank(2), :rank(1)], b: [:rank(0), :rank(2)], c: [:rank(2), :rank(1)] }
  expect find(less_by(1), domains, [precedes(:a, :b), precedes(:b, :c)]) is none
}
