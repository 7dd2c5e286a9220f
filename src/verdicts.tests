import sim
import ./fixtures { compare, comparison_in, less }

// A verdict in a few words.
fn outcome(comparison: Comparison) -> Text {
  match judge(comparison) {
    :passed(_) => "passed"
    :broken(survey) if survey.is_order_without_nans => "broken by NaN"
    :broken(survey) => survey.examples.map(each => each.found.flaw.name).join(", ")
    :unchecked(reason) => "unchecked: {reason}"
  }
}

test "correct comparisons of plain fields pass" {
  body = each(
    `return a.ID > b.ID`,
    `return false`,
    `if a.Name != b.Name { return a.Name < b.Name }; return a.Age > b.Age`,
    `return a.Age < b.Age || a.Age == b.Age && a.ID < b.ID`,
    `return !(a.Age >= b.Age)`,
    `if a.Done != b.Done { return a.Done }; return a.ID < b.ID`,
    `return !a.Done && b.Done`,
    `if a.Name == "" || b.Name == "" { return a.Name != "" }; return a.Name < b.Name`,
    `return a.Score < b.Score || a.Score != a.Score && b.Score == b.Score`,
  )

  expect outcome(less(body)) == "passed"
}

test "the usual mistakes are named" {
  (body, flaws) = each(
    (`return a.ID <= b.ID`, "not_equal_to_itself, circular"),
    (`return a.ID < b.ID || a.Age < b.Age`, "circular, inconsistent_ties"),
    (`return a.ID < b.ID && a.Age < b.Age`, "inconsistent_ties"),
    (
      `if a.Done { return true }; return a.ID < b.ID`,
      "not_equal_to_itself, circular, inconsistent_ties",
    ),
    (
      `if a.Kind == b.Kind { return a.Age < b.Age }; return a.ID < b.ID`,
      "circular, inconsistent_ties",
    ),
    (`if a.ID == 0 || b.ID == 0 { return false }; return a.ID < b.ID`, "inconsistent_ties"),
    (`return a.Score < b.Score`, "broken by NaN"),
    (`return a.Weight <= b.Weight`, "not_equal_to_itself, circular"),
  )

  expect outcome(less(body)) == flaws
}

test "a three-way comparison has to agree with its mirror image" {
  expect outcome(compare(`if a.ID < b.ID { return -5 }; if a.ID > b.ID { return 2 }; return 0`))
    == "passed"
  expect outcome(compare(`if a.ID < b.ID { return -1 }; return 0`)) == "inconsistent_ties"
  expect outcome(compare(`if a.ID < b.ID { return -1 }; return 1`))
    == "not_equal_to_itself, circular"
}

test "a mistake that no value of the type can reach isn't one" {
  expect outcome(less(`return a.Kind < 0 || a.Kind > 255 || a.Name < "" || a.ID < b.ID`))
    == "passed"
  expect outcome(less(`return a.Age > 4 && a.Age < 5 || a.ID < b.ID`)) == "passed"
  expect outcome(less(`return a.Age > 4 && a.Age < 6`)).starts_with("not_equal_to_itself")
}

// A correct comparison of `count` fields.
fn wide(count: Size) -> Comparison {
  names = List.filled_by(count, at => "F{at}")
  steps = names.map(name => "if a.{name} != b.{name} \{ return a.{name} < b.{name} }").join("\n")
  comparison_in("""
    type Wide struct \{ {names.join(", ")} int }
    func less(a, b Wide) bool \{ {steps}; return false }
    """)
}

test "six fields are checked, and seven aren't" {
  expect outcome(wide(6)) == "passed"
  expect outcome(wide(7)) == "unchecked: it compares more than 6 fields"
}

test "a field with too many constants is unchecked" {
  constants = List.filled_by(40, at => "{at * 10}").join(", ")
  expect outcome(less("switch a.ID \{ case {constants}: return true }; return false"))
    == "unchecked: it compares ID with too many constants"
}

test "an unsupported operation is unchecked, even if the order is right" {
  expect outcome(less(`return len(a.Name) < len(b.Name)`)).starts_with("unchecked: it calls len")
}

test "correct comparisons of values that may be missing pass" {
  body = each(
    `if a.Rank == nil || b.Rank == nil { return a.Rank == nil && b.Rank != nil }; return *a.Rank < *b.Rank`,
    `if a.Rank == nil || b.Rank == nil { return a.Rank != b.Rank && b.Rank == nil }; return *a.Rank < *b.Rank`,
    `x, y := 0, 0; if a.Rank != nil { x = *a.Rank }; if b.Rank != nil { y = *b.Rank }; return x < y`,
    `if a.Count.Valid != b.Count.Valid { return b.Count.Valid }; return a.Count.Valid && a.Count.Int64 < b.Count.Int64`,
    `x, y := &a, &b; return x.Owner.Boss.Name < y.Owner.Boss.Name`,
  )

  expect outcome(less(body)) == "passed"
}

test "mistakes with missing values are named" {
  (body, flaws) = each(
    (`return a.Rank == nil || b.Rank != nil && *a.Rank < *b.Rank`, "not_equal_to_itself, circular"),
    (`return a.Rank != nil && b.Rank != nil && *a.Rank < *b.Rank`, "inconsistent_ties"),
    (`return a.Count.Valid && b.Count.Valid && a.Count.Int64 < b.Count.Int64`, "inconsistent_ties"),
    (`return a.Rank != nil && *a.Rank < *b.Rank`, "panics"),
    (`x := *b.Rank; return a.Rank != nil && *a.Rank < x`, "panics"),
    (`var p *int; return *p < a.ID`, "panics"),
  )

  expect outcome(less(body)) == flaws
}

test "what depends on an address is unchecked" {
  expect outcome(less(`return a.Rank != b.Rank && *a.Rank < *b.Rank`))
    == "unchecked: it compares pointers by their addresses"
  expect outcome(less(`x := a; p := &x.ID; x = b; return *p < b.ID`))
    .starts_with("unchecked: it takes the address of a variable that it changes")
}

test "the address of a named result is unchecked, since a return changes it" {
  source = `
    func less(a, b Row) bool { _, p := id(a); return *p < b.ID }
    func id(r Row) (n int, p *int) { return r.ID, &n }
    `
  expect outcome(comparison_in(source))
    .starts_with("unchecked: it takes the address of a variable that it changes")
}

test "a type that points to itself is a pointer like any other" {
  source = `type P *P; func less(a, b Row) bool { var p P; return p == nil && a.ID < b.ID }`
  expect outcome(comparison_in(source)) == "passed"
}

test "a method may take one of its records by pointer" {
  source = each(
    `func (a *Row) Less(b Row) bool { return a.ID < b.ID }`,
    `func (a Row) Less(b *Row) bool { return a.ID < b.ID }`,
  )

  expect outcome(comparison_in(source)) == "passed"
}

const helpers = `
  func nullsFirst[T cmp.Ordered](x, y *T) bool {
    if x == nil || y == nil { return x == nil && y != nil }
    return *x < *y
  }
  func missing(x, y *int) (answer, settled bool) {
    if x == nil { return y != nil, true }
    settled = y == nil
    return
  }
  func (k *Key) table() int { return k.Table }
  func (o Owner) name() string { return o.Name }
  func (r *Row) GetName() string { if r != nil { return r.Name }; return "" }
  func (o *Owner) depth() int { if o == nil { return 0 }; return o.Boss.depth() }
  func same[T comparable](x, y T) bool { return x == y }
  `

fn less_with_helpers(body: Str) -> Text {
  outcome(comparison_in("func less(a, b *Row) bool \{ {body} }\n{helpers}"))
}

test "helpers and methods are followed" {
  (body, expected) = each(
    (`return nullsFirst(a.Rank, b.Rank)`, "passed"),
    (`return nullsFirst[int](&a.ID, &b.ID)`, "passed"),
    (`return nullsFirst(&a.Score, &b.Score)`, "broken by NaN"),
    (
      `if answer, ok := missing(a.Rank, b.Rank); ok { return answer }; return *a.Rank < *b.Rank`,
      "passed",
    ),
    (`return a.table() < b.Key.table()`, "passed"),
    (`return a.Owner != nil && a.Owner.name() < b.Owner.name()`, "panics"),
    (
      `if a.GetName() != b.GetName() { return a.GetName() < b.GetName() }; return a.ID < b.ID`,
      "passed",
    ),
  )

  expect less_with_helpers(body) == expected
}

test "a helper that can't be followed leaves its caller unchecked" {
  (body, reason) = each(
    (`return a.Owner.depth() < b.Owner.depth()`, "Owner.depth is recursive"),
    (`return same[any](a.Kind, 1)`, "same[any] takes an interface"),
    (`return same(missing(a.Rank, b.Rank))`, "it uses same(missing(a.Rank, b.Rank))"),
    (`return cmp.Or(missing(a.Rank, b.Rank))`, "it uses cmp.Or(missing(a.Rank, b.Rank))"),
    (`return (*Row).GetName(a) < b.Name`, "it calls the method expression (*Row).GetName"),
    (`return strings.ToUpper(a.Name) < strings.ToUpper(b.Name)`, "it calls strings.ToUpper"),
  )

  expect less_with_helpers(body).starts_with("unchecked: {reason} (")
}

test "a slice in code that never runs isn't taken for the records" {
  source = `var ids []int; var scores []float64; func less(i, j int) bool { return false && ids[i] < 0 || scores[i] < scores[j] }`
  expect outcome(comparison_in(source))
    .starts_with("unchecked: it indexes slices of different types")
}

test "a chain of helpers that's too long is unchecked" {
  helpers_in_chain =
    List.filled_by(1100, at => "func f{at + 1}(x int) int \{ y := f{at}(x); return y }")

  // Each is first reached from `less`, so golang.go never sees the whole chain at once.
  calls = List.filled_by(1100, at => "_ = f{at + 1}(0)")
  expect outcome(comparison_in("""
    func less(a, b Row) bool \{ if false \{ {calls.join("; ")} }; return f1100(a.ID) < b.ID }
    func f0(x int) int \{ return x }
    {helpers_in_chain.join("\n")}
    """))
    == "unchecked: its helpers are nested too deeply"
}

test "the standard library's comparisons are understood" {
  (body, expected) = each(
    (
      `return cmp.Or(strings.Compare(a.Name, b.Name), cmp.Compare(b.Score, a.Score), a.At.Compare(b.At))`,
      "passed",
    ),
    (
      `if c := bytes.Compare(a.Data, b.Data); c != 0 { return c }; return cmp.Compare(a.ID, b.ID)`,
      "passed",
    ),
    (
      `if cmp.Less(a.Score, b.Score) { return -1 }; if cmp.Less(b.Score, a.Score) { return 1 }; return 0`,
      "passed",
    ),
    (`if a.At.Equal(b.At) { return 0 }; if a.At.After(b.At) { return -1 }; return 1`, "passed"),
    (
      `if a.Score == b.Score { return 0 }; if a.Score < b.Score { return -1 }; return 1`,
      "broken by NaN",
    ),
    (`if math.IsNaN(a.Score) { return 1 }; return cmp.Compare(a.Score, b.Score)`, "broken by NaN"),
    (
      `if a.At.IsZero() || b.At.IsZero() { return 0 }; return a.At.Compare(b.At)`,
      "inconsistent_ties",
    ),
    (
      `if a.At == b.At { return 0 }; return 1`,
      "unchecked: it compares times with ==, which also looks at their zones",
    ),
  )

  expect outcome(compare(body)) == expected
}

test "a nil byte slice is missing, and also equal to an empty one" {
  expect outcome(
    less(
      `if a.Data == nil || b.Data == nil { return b.Data != nil }; return bytes.Compare(a.Data, b.Data) < 0`
    )
  ) == "passed"
  expect outcome(less(`return a.Data == nil && !bytes.Equal(a.Data, nil)`)) == "passed"
  expect outcome(less(`return a.Data != nil && bytes.Equal(a.Data, nil)`))
    .starts_with("not_equal_to_itself")
}

test "arithmetic on constants, and conversions that keep every value, are followed" {
  body = each(
    `return -cmp.Compare(a.ID, b.ID)`,
    `return 2*cmp.Compare(a.ID, b.ID) + cmp.Compare(a.Age, b.Age)`,
    `if a.Score == -1e-400 && a.Score != -0.0 { return 1 }; return 0`,
    `const descending = -1; return descending * strings.Compare(a.Name, b.Name)`,
    `x, y := 0, 0; if a.Done { x = 1 }; if b.Done { y = 1 }; return x - y`,
    `return cmp.Compare(int(a.Kind), int(b.Kind))`,
    `if int(a.Kind) > 300 { return 1 }; return 0`,
    `if float64(a.Weight) == 0.1 { return 1 }; return cmp.Compare(float64(a.Weight), float64(b.Weight))`,
    `return strings.Compare(string(a.Data), string(b.Data))`,
  )

  expect outcome(compare(body)) == "passed"
}

test "what may overflow or round is unchecked" {
  (body, reason) = each(
    (`return a.ID - b.ID`, "it does arithmetic on a field, which may overflow"),
    (
      `return cmp.Compare(int8(a.Kind), int8(b.Kind))`,
      "it makes a value into int8, which may change it",
    ),
    (
      `return cmp.Compare(float64(a.ID), float64(b.ID))`,
      "it makes a value into float64, which may change it",
    ),
    (
      `return cmp.Compare(float32(a.Score), 1)`,
      "it makes a value into float32, which may change it",
    ),
    (
      `return int(uint(cmp.Compare(a.ID, b.ID)))`,
      "it makes a value into uint, which may change it",
    ),
    (
      `return cmp.Compare(a.ID, b.ID) * math.MinInt`,
      "it makes a value into int, which may change it",
    ),
    (`x := uint(math.MaxUint); return int(x * x)`, "its arithmetic overflows"),
  )

  expect outcome(compare(body)) == "unchecked: {reason}"
}

test "a conversion between type parameters is unchecked, even if they have one constraint" {
  helper = `
    type Number interface{ ~int | ~int8 | ~float64 }
    func to[B, A Number](x A) B { return B(x) }
    `
  condition = each(`to[int8](a.ID) < 0 && a.ID > 0`, `to[float64](a.ID) < 0.5`)
  expect outcome(comparison_in("func less(a, b Row) bool \{ return {condition} }\n{helper}"))
    == "unchecked: it makes a value into B, which may change it"
}

test "structs of plain fields are equal when all their fields are" {
  expect outcome(
    less(
      `if a.Key == b.Key { return a.ID < b.ID }; return a.Table < b.Table || a.Table == b.Table && a.Index < b.Index`
    )
  ) == "passed"
  expect outcome(less(`if a.Key != b.Key { return a.Table < b.Table }; return a.ID < b.ID`))
    == "inconsistent_ties"
}

test "a call whose result isn't needed may still panic" {
  helper = `func byRank(a, b Row) int { if a.Rank == nil { return 0 }; return cmp.Compare(*a.Rank, *b.Rank) }`
  body = each(`return cmp.Or(1, byRank(a, b)) - 1`, `c := byRank(a, b); c = 0; return c`)
  expect outcome(comparison_in("func compare(a, b Row) int \{ {body} }\n{helper}")) == "panics"
}

test "a search that takes too long is unchecked" {
  sim.allow_panics(2)  // The limit stops the helper thread, and then its caller.
  names = List.filled_by(15, at => "\"name {at}.\"").join(", ")
  slow = comparison_in("""
    func rank(name string) int \{ switch name \{ case {names}: return 0 }; return 1 }
    func compare(a, b Row) int \{
      return cmp.Or(rank(a.Name) - rank(b.Name), rank(a.Owner.Name) - rank(b.Owner.Name))
    }
    """)

  expect judge_within(100ms, slow) is :unchecked("checking it takes more than 100ms")
}

test "the time limit covers all of a function's combinations together" {
  sim.allow_panics(2)
  names = List.filled_by(8, at => "s{at}")
  values = List.filled_by(20, at => "{at}").join(", ")
  steps = names.map(name => "switch {name} \{ case {values}: a, b = b, a }")
  many = comparison_in("""
    var {names.join(", ")} int
    func less(a, b Row) bool \{ {steps.join("; ")}; return a.ID < b.ID }
    """)

  expect judge_within(100ms, many) is :unchecked("checking it takes more than 100ms")
}

const time_helpers = `
  func zero() (t time.Time) { return }
  func plain[T time.Time](t T) time.Time { return time.Time(t) }
  func same[T comparable](x, y T) bool { return x == y }
  `

const zones = "unchecked: it compares times with ==, which also looks at their zones"

test "== on times is unchecked even after a conversion" {
  body = `if plain(a.At) == plain(b.At) { return 0 }; if a.At.Before(b.At) { return -1 }; return 1`
  expect outcome(comparison_in("func compare(a, b Row) int \{ {body} }\n{time_helpers}")) == zones
}

test "a field's time is never compared by ==, however either side is reached" {
  ways = ["$.At", "*&$.At", "time.Time($.At)", "plain($.At)", "plain(plain($.At))", "zero()"]
  (x, y) = (ways[each(0..ways.size)].replace("$", "a"), ways[each(0..ways.size)].replace("$", "b"))
  if x == y { return }  // Neither is a field's.
  body = each(
    "return {x} == {y}",
    "return {x} != {y}",
    "return same({x}, {y})",
    "switch {x} \{ case {y}: return true }; return false",
  )

  expect outcome(comparison_in("func less(a, b Row) bool \{ {body} }\n{time_helpers}")) == zones
}

test "correct comparisons pass with zero values, defined times, nested structs and named constants" {
  body = each(
    `var x, y time.Time; if a.Due != nil { x = *a.Due }; if b.Due != nil { y = *b.Due }; return x.Before(y)`,
    `var x, y []byte; if a.Done { x = a.Data }; if b.Done { y = b.Data }; return bytes.Compare(x, y) < 0`,
    `return time.Time(a.Made).Before(time.Time(b.Made))`,
    `if a.Slot == b.Slot { return false }; return a.Slot.Table < b.Slot.Table`,
    `switch a.Key { case b.Key: return false }; return a.Table < b.Table`,
    `return a.Day != time.Sunday && (b.Day == time.Sunday || a.Day < b.Day)`,
  )

  expect outcome(comparison_in("""
    type Stamp time.Time
    type Task struct \{ Row; Due *time.Time; Made Stamp; Slot struct\{ Key }; Day time.Weekday }
    func less(a, b Task) bool \{ {body} }
    """))
    == "passed"
}
