import ./trees { Operand, Relation, Test }

const numbers = Domain { values: [:rank(0), :rank(1), :rank(2)] }
const floats = Domain { values: [:rank(0), :rank(1), :rank(2), :nan] }

fn returns(number: Int) -> Tree { :leaf(:returns(number)) }

fn if_less(field: Size, take yes: Tree, take no: Tree) -> Tree {
  :branch(Test { field, first: :left, relation: :less, second: :right }, yes, no)
}

fn if_greater(field: Size, take yes: Tree, take no: Tree) -> Tree {
  :branch(Test { field, first: :right, relation: :less, second: :left }, yes, no)
}

fn flaws(style: Style, tree: Tree, domains: [Domain]) -> List<Flaw> {
  find_counterexamples(style, tree, domains).map(found => found.flaw)
}

test "comparing field by field is an order" {
  less = if_less(0, returns(1), if_greater(0, returns(0), if_less(1, returns(1), returns(0))))
  expect flaws(:less, less, [numbers, numbers]) == []

  compare = if_less(0, returns(-1), if_greater(0, returns(1), returns(0)))
  expect flaws(:compare, compare, [numbers]) == []
}

test "with <= a record precedes itself" {
  expect flaws(:less, if_greater(0, returns(0), returns(1)), [numbers])
    == [:not_equal_to_itself, :circular]
}

test "being less in either field is circular" {
  tree = if_less(0, returns(1), if_less(1, returns(1), returns(0)))

  // Two equal records tie, though the circle puts a third between them.
  expect flaws(:less, tree, [numbers, numbers]) == [:circular, :inconsistent_ties]
}

test "being less in both fields has inconsistent ties" {
  tree = if_less(0, if_less(1, returns(1), returns(0)), returns(0))
  expect flaws(:less, tree, [numbers, numbers]) == [:inconsistent_ties]
}

test "a NaN ties with two numbers that differ" {
  expect flaws(:less, if_less(0, returns(1), returns(0)), [floats]) == [:inconsistent_ties]
}

test "a compare that never returns 0, or never a positive number, is broken" {
  expect flaws(:compare, if_less(0, returns(-1), returns(1)), [numbers])
    == [:not_equal_to_itself, :circular]
  expect flaws(:compare, if_less(0, returns(-1), returns(0)), [numbers]) == [:inconsistent_ties]
}

test "a panic counts only if some records reach it" {
  expect flaws(:less, if_less(0, :leaf(:panics), returns(0)), [numbers]) == [:panics]

  unreachable = if_less(0, if_greater(0, :leaf(:panics), returns(1)), returns(0))
  expect flaws(:less, unreachable, [numbers]) == []
}
