// A comparison function as a decision tree. Each test looks at one field of the two records.

// A field's value, as its rank among the values that are tried for that field. A NaN has no rank.
pub type Value = rank(Rank) | nan

// This is narrow because the search keeps many of them.
pub type Rank = u8

// A record has one value for each field.
pub type Record = List<Value>

pub type Operand = left | right | constant(Rank)

// `less` and `equal` are Go's < and ==. `less_nan_first` is its cmp.Less.
pub type Relation = less | equal | less_nan_first

pub data Test { field: Size, first: Operand, relation: Relation, second: Operand }

// A function that returns a bool answers 1 for true and 0 for false.
pub type Answer = returns(Int) | panics

pub type Tree = leaf(Answer) | branch(test: Test, yes: Tree, no: Tree)

pub fn Relation.holds(self, first: Value, second: Value) -> Bool {
  match (first, second) {
    (:rank(x), :rank(y)) => if self is :equal { x == y } else { x < y }
    (:nan, :rank(_)) => self is :less_nan_first
    (_, :nan) => false
  }
}

test "a NaN is neither less than nor equal to anything, unless it's put first" {
  other = each(Value.nan, :rank(0))
  relation = each(Relation.less, :equal)
  expect not relation.holds(:nan, other) and not relation.holds(other, :nan)
  expect Relation.less_nan_first.holds(:nan, other) == (other != :nan)
  expect not Relation.less_nan_first.holds(other, :nan)
}

fn Operand.value(self, left: Value, right: Value) -> Value {
  match self {
    :left => left
    :right => right
    :constant(rank) => :rank(rank)
  }
}

// `left` and `right` are the two records' values of the test's field.
pub fn Test.holds(self, left: Value, right: Value) -> Bool {
  @relation.holds(@first.value(left, right), @second.value(left, right))
}

// Whether `other` has to fail whenever this test holds, as a > b and a == b do when a < b.
pub fn Test.excludes(self, other: Test) -> Bool {
  claim every left: Value, right: Value {
    if result {
      @field == other.field and not (@holds(left, right) and other.holds(left, right))
    }
  }

  if @field != other.field { return false }
  is_same = @first == other.first and @second == other.second
  is_swapped = @first == other.second and @second == other.first
  match (@relation is :equal, other.relation is :equal) {
    (true, true) => false
    (false, false) => is_swapped
    else => is_same or is_swapped
  }
}

pub fn Tree.panics_on(self, left: [Value], right: [Value]) -> Bool {
  claim result == (answer(self, left, right) is :panics)

  :branch(test, yes, no) = self else return self is :leaf(:panics)
  holds = test.holds(left[test.field], right[test.field])
  if holds { yes.panics_on(left, right) } else { no.panics_on(left, right) }
}

// A spec needs a value for every input. The search panics at a field that the records lack.
pub spec fn value_of(record: [Value], field: Int) -> Value { record.get(field) else Value.nan }

// What a tree answers for two records.
pub spec fn answer(tree: Tree, left: [Value], right: [Value]) -> Answer {
  match tree {
    :leaf(given) => given
    :branch(test, yes, no) => {
      holds = test.holds(value_of(left, test.field), value_of(right, test.field))
      if holds { answer(yes, left, right) } else { answer(no, left, right) }
    }
  }
}
