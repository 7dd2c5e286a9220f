const numbers: Domain = [:rank(0), :rank(1), :rank(2)]

// The tree of `left.field < right.field`.
fn less_by(field: Size) -> Tree {
  test = Test { field, first: :left, relation: :less, second: :right }
  :branch(test, :leaf(:returns(1)), :leaf(:returns(0)))
}

fn precedes(left: Who, right: Who) -> Call { Call { left, right, wanted: :nonzero } }

test "records are found in the order asked for, and a field that's free keeps its first value" {
  found = find(less_by(1), [numbers, numbers], [precedes(:c, :a), precedes(:a, :b)])
  expect found
    == Records { a: [:rank(0), :rank(1)], b: [:rank(0), :rank(2)], c: [:rank(0), :rank(0)] }
}

test "three records can't be strictly ordered by a field that has two values" {
  flags: Domain = [:rank(0), :rank(1)]
  expect find(less_by(0), [flags], [precedes(:a, :b)]) is not none
  expect find(less_by(0), [flags], [precedes(:a, :b), precedes(:b, :c)]) is none
}

test "a record has the same value on both sides of a call" {
  expect find(less_by(0), [numbers], [precedes(:a, :a)]) is none
}
