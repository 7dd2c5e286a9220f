// Tests which functions take positions, and that a literal indexes the slice that's being sorted.
import server/scenarios
import ./commands { expect_run }
import ./fixtures { all_verdicts, file }
import ./golang { File }

const preamble =
  `package db; import ("sort"; . "sort"); type Row struct{ ID int }; var xs, ys []Row`

// The verdicts on some source that may use the slices above, and on the files beside it.
fn with_slices(source: Str, beside: [File] = []) -> List<Text> {
  all_verdicts([file("a.go", "{preamble}\n{source}")] + beside)
}

const by_xs = `func(i, j int) bool { return xs[i].ID < xs[j].ID }`

test "a literal that indexes some other slice than its sort's is unchecked" with scenarios {
  rows = `
    package rows

    import "sort"

    type Row struct {
      Name string
      ID   int
    }

    func Copy(rows []Row) []Row {
      sorted := append([]Row(nil), rows...)
      sort.Slice(sorted, func(i, j int) bool { return rows[i].Name < rows[j].Name })
      return sorted
    }

    func Rank(order, scores []int) {
      sort.SliceStable(order, func(i, j int) bool { return scores[i] < scores[j] })
    }

    func Tail(rows []Row) {
      sort.Slice(rows[1:], func(i, j int) bool { return rows[i].ID < rows[j].ID })
    }

    func Verify(want, got []Row) (bool, int) {
      less := func(i, j int) bool { return want[i].ID < want[j].ID }
      return sort.SliceIsSorted(got, less), len(got)
    }
    `
  printed = `
    rows/rows.go:12: func literal in Copy: unchecked: it indexes rows, but the sort is given sorted (rows/rows.go:12)
    rows/rows.go:17: func literal in Rank: unchecked: it indexes scores, but the sort is given order (rows/rows.go:17)
    rows/rows.go:21: func literal in Tail: unchecked: it indexes rows, but the sort is given rows[1:] (rows/rows.go:21)
    rows/rows.go:25: func literal in Verify: unchecked: it indexes want, but the sort is given got (rows/rows.go:26)
    4 comparisons: 0 passed, 0 broken, 4 unchecked
    `
  expect_run("rows", [("rows/rows.go", rows)], 3, printed)
}

test "a literal may index its sort's slice through a field, a cut, a pointer or a helper"
    with scenarios {
  rows = `
    package rows

    import "sort"

    type Row struct {
      Name string
      ID   int
    }

    type Table struct{ rows []Row }

    func (t *Table) inOrder(i, j int) bool { return t.rows[i].ID < t.rows[j].ID }

    func Field(table *Table) {
      sort.Slice(table.rows, func(i, j int) bool { return table.rows[i].Name < table.rows[j].Name })
    }

    func Method(table *Table) {
      sort.Slice(table.rows, table.inOrder)
    }

    func Head(rows []Row, n int) {
      sort.Slice(rows[:n], func(i, j int) bool { return rows[i].ID < rows[j].ID })
    }

    func Pointer(rows *[]Row) {
      sort.Slice(*rows, func(i, j int) bool { return (*rows)[i].ID < (*rows)[j].ID })
    }

    func Helper(table *Table) {
      sort.Slice(table.rows, func(i, j int) bool { return table.inOrder(j, i) })
    }
    `
  printed = `
    rows/rows.go:12: Table.inOrder: passed (ID)
    rows/rows.go:15: func literal in Field: passed (Name)
    rows/rows.go:23: func literal in Head: passed (ID)
    rows/rows.go:27: func literal in Pointer: passed (ID)
    rows/rows.go:31: func literal in Helper: passed (ID)
    5 comparisons: 5 passed, 0 broken, 0 unchecked
    `
  expect_run("rows", [("rows/rows.go", rows)], 0, printed)
}

test "a literal has to suit every sort that it's handed to, however the sort is named" {
  (body, given) = each(
    (`f := LESS; sort.Slice(xs, f); sort.SliceStable(ys[:2], f); sort.Slice(nil, f)`, "ys[:2]"),
    (`_ = SliceIsSorted(ys, LESS)`, "ys"),
    (`do := sort.Slice; if on { do = sort.SliceStable }; do(ys, LESS)`, "ys"),
    (`if less == nil { less = LESS }; sort.Slice(ys, less)`, "ys"),
    (`f := LESS; xs := xs; sort.Slice(xs, f)`, "xs"),
    (`const from int = Unknown; sort.Slice(xs[from:], LESS)`, "xs[from:]"),
  )

  source = "func run(on bool, less func(i, j int) bool) \{ {body.replace("LESS", by_xs)} }"
  expect with_slices(source) == ["unchecked: it indexes xs, but the sort is given {given} (a.go:2)"]
}

test "any other function is trusted to index the right slice" {
  source = each(
    `var less = LESS; func run() { sort.Slice(ys, less) }`,
    `var less func(i, j int) bool; func run() { less = LESS; sort.Slice(ys, less) }`,
    `func run(s struct{ less func(i, j int) bool }) { s.less = LESS; sort.Slice(ys, s.less) }`,
    `func run() { get := func() func(i, j int) bool { return LESS }; sort.Slice(ys, get()) }`,
    `func run() { use := func(f func(i, j int) bool) { sort.Slice(ys, f) }; use(LESS) }`,
    `func less(i, j int) bool { return xs[i].ID < xs[j].ID }; func run() { sort.Slice(ys, less) }`,
  )

  expect with_slices(source.replace("LESS", by_xs)) == ["passed (ID)"]
}

test "the wrong slice is unchecked under any one setting, or if the order is broken too" {
  (body, verdict) = each(
    (`if on { return ys[i].ID < ys[j].ID }; return xs[i].ID < xs[j].ID`, "it indexes xs"),
    (`if on { return xs[i].ID < xs[j].ID }; return ys[i].ID < ys[j].ID`, "it indexes xs"),
    (`return xs[i].ID <= xs[j].ID`, "it indexes xs"),
    (`return xs[i].ID < ys[j].ID`, "it reads both xs and ys"),
  )

  source = "func run(on bool) \{ sort.Slice(ys, func(i, j int) bool \{ {body} }) }"
  expect with_slices(source)[0].starts_with("unchecked: {verdict}")
}

test "the wrong slice is met after the fields are counted, and before the order is searched" {
  (body, verdict) = each(
    (`return ws[i].Key == ws[j].Key`, "it compares more than 6 fields"),
    (`return strings.ToLower(ws[i].Name) == "É"`, "it indexes ws"),
  )

  source = """
    package db; import ("sort"; "strings")
    var ws []struct\{ Name string; Key struct\{ A, B, C, D, E, F, G int } }
    func run() \{ sort.Slice(ys, func(i, j int) bool \{ {body} }) }
    """
  expect with_slices("", [file("b.go", source)])[0].starts_with("unchecked: {verdict}")
}

// Each of these gives a sort a function with the parameters and the body in F.
const routes_to_positions: List<Text> = [
  `func run() { sort.Slice(xs, func F) }`,
  `func run() { do := SliceStable; do(xs, func F) }`,
  `func f F; func run() { _ = sort.SliceIsSorted(xs, f) }`,
  `var f = func F; func run() { sort.SliceStable(xs, f) }`,
  `func (Row) f F; func run() { sort.Slice(xs, Row{}.f) }`,
  `func use(f func(int, int) bool) { sort.Slice(xs, f) }; func run() { use(func F) }`,
  `func get() func(int, int) bool { return func F }; func run() { sort.Slice(xs, get()) }`,
  `type S struct{ f func(int, int) bool }; func run() { s := S{func F}; sort.Slice(xs, s.f) }`,
  `type S []Row; func (S) Less F; func (S) Swap(i, j int) {}`,
  `type S[T any] []T; func (S[T]) Less F; func (*S[T]) Swap(i, j int) {}`,
  `type S []Row; type A = S; func (A) Less F; func (S) Swap(i, j int) {}`,
  `type B []Row; type S struct{ *B }; func (*S) Less F; func (B) Swap(i, j int) {}`,
  `type S struct{ B }; type B interface{ Swap(i, j int) }; func (S) Less F`,
]

// These give it to no sort, or only its answers.
const routes_to_integers: List<Text> = [
  `func run() { f := func F; _ = f }`,
  `func f F; func run() { slices.SortFunc([]int{}, f) }`,
  `func f F; func run() { sort.Slice(xs, func(i, j int) bool { return f(xs[i].ID, xs[j].ID) }) }`,
  `type S struct{ *S; b B }; type B []Row; func (S) Less F; func (B) Swap(i, j int) {}`,
  `type S B; type B []Row; func (S) Less F; func (B) Swap(i, j int) {}`,
  `type S []Row; func (S) Before F; func (S) Swap(i, j int) {}`,
]

test "comparing only positions is unchecked, and comparing two integers isn't" with scenarios {
  rows = `
    package rows

    import (
      "slices"
      "sort"
    )

    type Row struct{ ID int }

    func Reverse(rows []Row) {
      sort.Slice(rows, func(i, j int) bool { return i > j })
    }

    func ascending(a, b int) bool { return a < b }

    func Numbers(nums []int) {
      sort.SliceStable(nums, ascending)
      slices.SortFunc(nums, compareInts)
    }

    type byID []Row

    func (s byID) Len() int           { return len(s) }
    func (s byID) Swap(i, j int)      { s[i], s[j] = s[j], s[i] }
    func (s byID) Less(i, j int) bool { return i < j }

    type IntOrder struct{}

    func (IntOrder) Less(i, j int) bool { return i < j }

    func compareInts(i, j int) int {
      if i < j {
        return -1
      }
      if i > j {
        return 1
      }
      return 0
    }
    `
  printed = `
    rows/rows.go:11: func literal in Reverse: unchecked: it compares positions, and not only records
    rows/rows.go:14: ascending: unchecked: it compares positions, and not only records
    rows/rows.go:25: byID.Less: unchecked: it compares positions, and not only records
    rows/rows.go:29: IntOrder.Less: passed (the record)
    rows/rows.go:31: compareInts: passed (the record)
    5 comparisons: 2 passed, 0 broken, 3 unchecked
    `
  expect_run("rows", [("rows/rows.go", rows)], 3, printed)
}

test "positions are never compared, however a sort gets them, and other integers may be" {
  (body, on_integers, uses_parameters) = each(
    (`return i < j`, "passed (the record)", true),
    (`return i >= j`, "broken", true),
    (`x := j; return i == 0 && x != 0`, "passed (the record)", true),
    (`return above(i, j, 0)`, "passed (the record)", true),
    (`i, j = j, i; return false`, "passed (no fields)", false),
    (`return true`, "broken", false),
  )

  route = each(routes_to_positions + routes_to_integers)
  source = route.replace(" F", "(i, j int) bool \{ {body} }")
  verdict = with_slices("{source}; func above(x, y, _ int) bool \{ return x > y }")[0]
  if uses_parameters and routes_to_positions.has(route) {
    expect verdict == "unchecked: it compares positions, and not only records"
  } else {
    expect verdict == on_integers
  }
}

test "a sort or a Swap makes positions of two integers from a file for any build" {
  top = each("", "//go:build integration\n\n")
  (declared, beside) = each(
    (`func less(i, j int) bool`, `import "sort"; func run() { sort.Slice(xs, less) }`),
    (`func less[T ~int](i, j T) bool`, `import "sort"; func run() { sort.Slice(xs, less[int]) }`),
    (`type S []Row; func (S) Less(i, j int) bool`, `func (S) Swap(i, j int) {}`),
    (
      `type B []Row; type S struct{ B }; func (S) Less(i, j int) bool`,
      `func (B) Swap(i, j int) {}`,
    ),
  )

  expect with_slices("{declared} \{ return i < j }", [file("b.go", "{top}package db; {beside}")])
    == ["unchecked: it compares positions, and not only records"]
}

test "a Swap doesn't make positions of records, or of a receiver" {
  less = each(`Less(a, b string) bool { return a < b }`, `Less(other N) bool { return n < other }`)
  expect with_slices("type N int; func (N) Swap(i, j int) \{}; func (n N) {less}")
    == ["passed (the record)"]
}

test "a file with a syntax error leaves a Less alone, unless it has that type's Swap" {
  other =
    each(`func (s OtherS) Swap(i, j int) {`, `// func (S) Swap(i, j int) {}`, `func (S) Swaps() {`)
  less = `type S int; func (S) Less(i, j int) bool { return i < j }`
  expect with_slices(less, [file("b.go", "package db\n{other}\nfunc (")]) == ["passed (the record)"]
}

test "a generic position can't index a slice, even if it's handed to a sort" {
  source = `
    func less[I ~int](i, j I) bool { return xs[i].ID < xs[j].ID }
    func run() { sort.Slice(xs, less[int]) }
    `
  expect with_slices(source) == ["unchecked: it looks something up by an index"]
}
