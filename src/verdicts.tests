import ./fixtures { compare, comparison_in, less }

// A verdict in a few words.
fn outcome(comparison: Comparison) -> Text {
  match judge(comparison) {
    :passed(_) => "passed"
    :broken(_, _, true) => "broken by NaN"
    :broken(_, examples, false) => examples.map(found => found.flaw.name).join(", ")
    :unchecked(reason) => "unchecked: {reason}"
  }
}

test "correct comparisons of plain fields pass" {
  body = each(
    `return a.ID > b.ID`,
    `return false`,
    `if a.Name != b.Name { return a.Name < b.Name }; return a.Age > b.Age`,
    `return a.Age < b.Age || a.Age == b.Age && a.ID < b.ID`,
    `return !(a.Age >= b.Age)`,
    `if a.Done != b.Done { return a.Done }; return a.ID < b.ID`,
    `return !a.Done && b.Done`,
    `if a.Name == "" || b.Name == "" { return a.Name != "" }; return a.Name < b.Name`,
    `return a.Score < b.Score || a.Score != a.Score && b.Score == b.Score`,
  )

  expect outcome(less(body)) == "passed"
}

test "the usual mistakes are named" {
  (body, flaws) = each(
    (`return a.ID <= b.ID`, "not_equal_to_itself, circular"),
    (`return a.ID < b.ID || a.Age < b.Age`, "circular, inconsistent_ties"),
    (`return a.ID < b.ID && a.Age < b.Age`, "inconsistent_ties"),
    (
      `if a.Done { return true }; return a.ID < b.ID`,
      "not_equal_to_itself, circular, inconsistent_ties",
    ),
    (
      `if a.Kind == b.Kind { return a.Age < b.Age }; return a.ID < b.ID`,
      "circular, inconsistent_ties",
    ),
    (`if a.ID == 0 || b.ID == 0 { return false }; return a.ID < b.ID`, "inconsistent_ties"),
    (`return a.Score < b.Score`, "broken by NaN"),
    (`return a.Weight <= b.Weight`, "not_equal_to_itself, circular"),
  )

  expect outcome(less(body)) == flaws
}

test "a three-way comparison has to agree with its mirror image" {
  expect outcome(compare(`if a.ID < b.ID { return -5 }; if a.ID > b.ID { return 2 }; return 0`))
    == "passed"
  expect outcome(compare(`if a.ID < b.ID { return -1 }; return 0`)) == "inconsistent_ties"
  expect outcome(compare(`if a.ID < b.ID { return -1 }; return 1`))
    == "not_equal_to_itself, circular"
}

test "a mistake that no value of the type can reach isn't one" {
  expect outcome(less(`return a.Kind < 0 || a.Kind > 255 || a.Name < "" || a.ID < b.ID`))
    == "passed"
  expect outcome(less(`return a.Age > 4 && a.Age < 5 || a.ID < b.ID`)) == "passed"
  expect outcome(less(`return a.Age > 4 && a.Age < 6`)).starts_with("not_equal_to_itself")
}

// A correct comparison of `count` fields.
fn wide(count: Size) -> Comparison {
  names = List.filled_by(count, at => "F{at}")
  steps = names.map(name => "if a.{name} != b.{name} \{ return a.{name} < b.{name} }").join("\n")
  comparison_in("""
    type Wide struct \{ {names.join(", ")} int }
    func less(a, b Wide) bool \{ {steps}; return false }
    """)
}

test "eight fields are checked, and nine aren't" {
  expect outcome(wide(8)) == "passed"
  expect outcome(wide(9)) == "unchecked: it compares more than 8 fields"
}

test "a field with too many constants is unchecked" {
  constants = List.filled_by(40, at => "{at * 10}").join(", ")
  expect outcome(less("switch a.ID \{ case {constants}: return true }; return false"))
    == "unchecked: it compares ID with too many constants"
}

test "an unsupported operation is unchecked, even if the order is right" {
  expect outcome(less(`return len(a.Name) < len(b.Name)`)).starts_with("unchecked: it calls len")
}

test "correct comparisons of values that may be missing pass" {
  body = each(
    `if a.Rank == nil || b.Rank == nil { return a.Rank == nil && b.Rank != nil }; return *a.Rank < *b.Rank`,
    `if a.Rank == nil || b.Rank == nil { return a.Rank != b.Rank && b.Rank == nil }; return *a.Rank < *b.Rank`,
    `x, y := 0, 0; if a.Rank != nil { x = *a.Rank }; if b.Rank != nil { y = *b.Rank }; return x < y`,
    `if a.Count.Valid != b.Count.Valid { return b.Count.Valid }; return a.Count.Valid && a.Count.Int64 < b.Count.Int64`,
    `x, y := &a, &b; return x.Owner.Boss.Name < y.Owner.Boss.Name`,
  )

  expect outcome(less(body)) == "passed"
}

test "mistakes with missing values are named" {
  (body, flaws) = each(
    (`return a.Rank == nil || b.Rank != nil && *a.Rank < *b.Rank`, "not_equal_to_itself, circular"),
    (`return a.Rank != nil && b.Rank != nil && *a.Rank < *b.Rank`, "inconsistent_ties"),
    (`return a.Count.Valid && b.Count.Valid && a.Count.Int64 < b.Count.Int64`, "inconsistent_ties"),
    (`return a.Rank != nil && *a.Rank < *b.Rank`, "panics"),
    (`x := *b.Rank; return a.Rank != nil && *a.Rank < x`, "panics"),
    (`var p *int; return *p < a.ID`, "panics"),
  )

  expect outcome(less(body)) == flaws
}

test "what depends on an address is unchecked" {
  expect outcome(less(`return a.Rank != b.Rank && *a.Rank < *b.Rank`))
    == "unchecked: it compares pointers by their addresses"
  expect outcome(less(`x := a; p := &x.ID; x = b; return *p < b.ID`))
    .starts_with("unchecked: it takes the address of a variable that it changes")
}

test "a method may take one of its records by pointer" {
  source = each(
    `func (a *Row) Less(b Row) bool { return a.ID < b.ID }`,
    `func (a Row) Less(b *Row) bool { return a.ID < b.ID }`,
  )

  expect outcome(comparison_in(source)) == "passed"
}
