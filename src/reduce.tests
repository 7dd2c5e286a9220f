import ./fixtures { compare, comparison_in, less, program_of }
import ./golang { Comparison }

fn reduced(comparison: Comparison) -> Reduced { reduce(program_of(comparison), Combination(), []) }

fn labels(found: Reduced) -> List<Text> { found.layout.columns.map(each => each.location.label()) }

const by_first_field: Tree = :branch(
  Test { field: 0, first: :left, relation: :less, second: :right },
  :leaf(:returns(1)),
  :leaf(:returns(0)),
)

test "different ways to write one comparison give one tree" {
  body = each(
    `return a.Age < b.Age`,
    `return b.Age > a.Age`,
    `x, y := b, a; x, y = y, x; return x.Age < y.Age`,
    `var before bool; if a.Age < b.Age { before = true }; return before`,
    `switch { default: return false; case a.Age < b.Age: return a.Age != b.Age }`,
  )

  expect reduced(less(body)).tree == by_first_field
}

test "a number's sign is all that's kept" {
  expect reduced(compare(`return -7`)).tree == :leaf(:returns(-1))
}

test "variables start at zero, and arithmetic on them is exact" {
  body = each(
    `var x float64; return x == 0`,
    `var x string; return x == ""`,
    `var x *int; return x == nil`,
    `x, y := 5, 3; return x+y == 8 && x-y == 2 && x*y == 15 && -x == -5`,
  )

  expect reduced(less(body)).tree == :leaf(:returns(1))
}

test "positions in a slice stand for its records" {
  found = reduced(comparison_in(`
    type sorter struct{ rows []Row }
    func (s *sorter) Less(i, j int) bool { return s.rows[i].Table < s.rows[j].Key.Table }
    `))

  expect found.tree == by_first_field and found.slice?.label() == "s.rows"
  expect labels(found) == ["Key.Table"]
}

test "a function that looks beyond matching fields isn't reduced" {
  (source, reason) = each(
    (
      `func less(a, b Row) bool { return a.ID < b.Age }`,
      "it compares ID with Age, a different field",
    ),
    (
      `var xs, ys []int; func less(i, j int) bool { return xs[i] < ys[j] }`,
      "it reads both xs and ys",
    ),
    (
      `var xs []int; func less(i, j int) bool { return xs[i] < xs[j] || i < j }`,
      "it compares positions, and not only records",
    ),
    (
      `var xs []int; func less(a, b Row) bool { return xs[a.ID] < xs[b.ID] }`,
      "it looks something up by an index",
    ),
    (
      `var pin *Row; func less(a, b Row) bool { return pin == nil && a.ID < b.ID }`,
      "it depends on pin, which isn't part of the records",
    ),
    (
      `func less(a, b Row) bool { return []byte(a.Name) == nil }`,
      "it compares a converted value with nil",
    ),
    (`func less[T cmp.Ordered](a, b T) bool { return a < b }`, "the record has the type T"),
  )

  expect reduced(comparison_in(source)) fails Unsupported { reason }
}

test "results that are worked out before they're needed don't multiply" {
  names = List.filled_by(6, at => "F{at}")
  steps = names.map(name => "{name} := -cmp.Compare(rank(a.{name}), rank(b.{name}))")
  source = """
    type Wide struct \{ {names.join(", ")} int }
    func compare(a, b Wide) int \{ {steps.join("; ")}; return cmp.Or({names.join(", ")}) }
    func rank(n int) int \{ switch n \{ case 7: return 0; case 5: return 1 }; return 2 }
    """

  expect labels(reduced(comparison_in(source))) == names
}
