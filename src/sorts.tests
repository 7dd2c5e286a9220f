// Tests what a verdict takes from the code around a comparison, such as the sort that it's handed
// to.
import ./fixtures { file, verdict_on }
import ./golang { File, Go }

const preamble =
  `package db; import ("sort"; . "sort"); type Row struct{ ID int }; var xs, ys []Row`

// With --all, the verdict on each function in some source and in the files beside it.
fn verdicts_on(source: Str, beside: [File] = []) -> List<Text> {
  files = [file("a.go", "{preamble}\n{source}")] + beside
  Go.find(files, true).comparisons.map(found => verdict_on(found))
}

const by_xs = `func(i, j int) bool { return xs[i].ID < xs[j].ID }`

test "a literal has to suit every sort that it's handed to, however the sort is named" {
  (body, given) = each(
    (`f := LESS; sort.Slice(xs, f); sort.SliceStable(ys[:2], f); sort.Slice(nil, f)`, "ys[:2]"),
    (`_ = SliceIsSorted(ys, LESS)`, "ys"),
    (`do := sort.Slice; if on { do = sort.SliceStable }; do(ys, LESS)`, "ys"),
    (`if less == nil { less = LESS }; sort.Slice(ys, less)`, "ys"),
    (`f := LESS; xs := xs; sort.Slice(xs, f)`, "xs"),
    (`const from int = Unknown; sort.Slice(xs[from:], LESS)`, "xs[from:]"),
  )

  source = "func run(on bool, less func(i, j int) bool) \{ {body.replace("LESS", by_xs)} }"
  expect verdicts_on(source) == ["unchecked: it indexes xs, but the sort is given {given} (a.go:2)"]
}

test "any other function is trusted to index the right slice" {
  source = each(
    `var less = LESS; func run() { sort.Slice(ys, less) }`,
    `var less func(i, j int) bool; func run() { less = LESS; sort.Slice(ys, less) }`,
    `func run(s struct{ less func(i, j int) bool }) { s.less = LESS; sort.Slice(ys, s.less) }`,
    `func run() { get := func() func(i, j int) bool { return LESS }; sort.Slice(ys, get()) }`,
    `func run() { use := func(f func(i, j int) bool) { sort.Slice(ys, f) }; use(LESS) }`,
    `func less(i, j int) bool { return xs[i].ID < xs[j].ID }; func run() { sort.Slice(ys, less) }`,
  )

  expect verdicts_on(source.replace("LESS", by_xs)) == ["passed (ID)"]
}

test "the wrong slice is unchecked under any one setting, or if the order is broken too" {
  (body, verdict) = each(
    (`if on { return ys[i].ID < ys[j].ID }; return xs[i].ID < xs[j].ID`, "it indexes xs"),
    (`if on { return xs[i].ID < xs[j].ID }; return ys[i].ID < ys[j].ID`, "it indexes xs"),
    (`return xs[i].ID <= xs[j].ID`, "it indexes xs"),
    (`return xs[i].ID < ys[j].ID`, "it reads both xs and ys"),
  )

  source = "func run(on bool) \{ sort.Slice(ys, func(i, j int) bool \{ {body} }) }"
  expect verdicts_on(source)[0].starts_with("unchecked: {verdict}")
}

test "the wrong slice is met after the fields are counted, and before the order is searched" {
  (body, verdict) = each(
    (`return ws[i].Key == ws[j].Key`, "it compares more than 6 fields"),
    (`return strings.ToLower(ws[i].Name) == "É"`, "it indexes ws"),
  )

  source = """
    package db; import ("sort"; "strings")
    var ws []struct\{ Name string; Key struct\{ A, B, C, D, E, F, G int } }
    func run() \{ sort.Slice(ys, func(i, j int) bool \{ {body} }) }
    """
  expect verdicts_on("", [file("b.go", source)])[0].starts_with("unchecked: {verdict}")
}

// Each of these gives a sort a function with the parameters and the body in F.
const routes_to_positions: List<Text> = [
  `func run() { sort.Slice(xs, func F) }`,
  `func run() { do := SliceStable; do(xs, func F) }`,
  `func f F; func run() { _ = sort.SliceIsSorted(xs, f) }`,
  `var f = func F; func run() { sort.SliceStable(xs, f) }`,
  `func (Row) f F; func run() { sort.Slice(xs, Row{}.f) }`,
  `func use(f func(int, int) bool) { sort.Slice(xs, f) }; func run() { use(func F) }`,
  `func get() func(int, int) bool { return func F }; func run() { sort.Slice(xs, get()) }`,
  `type S struct{ f func(int, int) bool }; func run() { s := S{func F}; sort.Slice(xs, s.f) }`,
  `type S []Row; func (S) Less F; func (S) Swap(i, j int) {}`,
  `type S[T any] []T; func (S[T]) Less F; func (*S[T]) Swap(i, j int) {}`,
  `type S []Row; type A = S; func (A) Less F; func (S) Swap(i, j int) {}`,
  `type B []Row; type S struct{ *B }; func (*S) Less F; func (B) Swap(i, j int) {}`,
  `type S struct{ B }; type B interface{ Swap(i, j int) }; func (S) Less F`,
]

// These give it to no sort, or only its answers.
const routes_to_integers: List<Text> = [
  `func run() { f := func F; _ = f }`,
  `func f F; func run() { slices.SortFunc([]int{}, f) }`,
  `func f F; func run() { sort.Slice(xs, func(i, j int) bool { return f(xs[i].ID, xs[j].ID) }) }`,
  `type S struct{ *S; b B }; type B []Row; func (S) Less F; func (B) Swap(i, j int) {}`,
  `type S B; type B []Row; func (S) Less F; func (B) Swap(i, j int) {}`,
  `type S []Row; func (S) Before F; func (S) Swap(i, j int) {}`,
]

test "positions are never compared, however a sort gets them, and other integers may be" {
  (body, on_integers, uses_parameters) = each(
    (`return i < j`, "passed (the record)", true),
    (`return i >= j`, "broken", true),
    (`x := j; return i == 0 && x != 0`, "passed (the record)", true),
    (`return above(i, j, 0)`, "passed (the record)", true),
    (`i, j = j, i; return false`, "passed (no fields)", false),
    (`return true`, "broken", false),
  )

  route = each(routes_to_positions + routes_to_integers)
  source = route.replace(" F", "(i, j int) bool \{ {body} }")
  verdict = verdicts_on("{source}; func above(x, y, _ int) bool \{ return x > y }")[0]
  if uses_parameters and routes_to_positions.has(route) {
    expect verdict == "unchecked: it compares positions, and not only records"
  } else {
    expect verdict == on_integers
  }
}

test "a sort or a Swap makes positions of two integers from a file for any build" {
  top = each("", "//go:build integration\n\n")
  (declared, beside) = each(
    (`func less(i, j int) bool`, `import "sort"; func run() { sort.Slice(xs, less) }`),
    (`func less[T ~int](i, j T) bool`, `import "sort"; func run() { sort.Slice(xs, less[int]) }`),
    (`type S []Row; func (S) Less(i, j int) bool`, `func (S) Swap(i, j int) {}`),
    (
      `type B []Row; type S struct{ B }; func (S) Less(i, j int) bool`,
      `func (B) Swap(i, j int) {}`,
    ),
  )

  expect verdicts_on("{declared} \{ return i < j }", [file("b.go", "{top}package db; {beside}")])
    == ["unchecked: it compares positions, and not only records"]
}

test "a Swap doesn't make positions of records, or of a receiver" {
  less = each(`Less(a, b string) bool { return a < b }`, `Less(other N) bool { return n < other }`)
  expect verdicts_on("type N int; func (N) Swap(i, j int) \{}; func (n N) {less}")
    == ["passed (the record)"]
}

const orders =
  `type Order struct{ Desc bool; Next *Order }; var q, r Order; var o, p *Order; var keys []Order`

// The verdict on a function that's broken just if these two can differ.
fn verdict_with(one: Str, other: Str, beside: [File]) -> Text {
  less = "func less(a, b int) bool \{ return {one} && a > b || !{other} && a < b }"
  verdicts_on("{orders}; {less}", [file("go.mod", "module db")] + beside)[0]
}

test "two settings are one only by assignments, wherever those are in this machine's build" {
  (code, is_shared) = each(
    (`func f() { o, p = &q, &q }`, true),
    (`var m = &q; func f() { o = m }; func g() { p = &q }`, true),
    (`func f() { m := new(Order); o = m; p = m }`, true),
    (`func f(m *Order) { m.Next = p; o = m.Next }`, true),
    (`func f() { m := &o; *m = p }`, true),
    (`func f(n int) { o, p = &keys[n], &keys[1] }`, true),
    (`func f(m map[string]*Order) { o, _ = m["id"]; p = m["id"] }`, true),
    (`func f(m map[string]*Order) { o, p = m["id"], m["name"] }`, false),
    (`func f() { o, p = &keys[0], &keys[1] }`, false),
    (`func f() { o, p = &q, &r }`, false),
    (`func f() { m := o; m = p; _ = m }`, false),
    (`func f() { o, p = &Order{}, &Order{} }`, false),
    (`func f() { m := q; o, p = &m, &q; *o = *p }`, false),
    (`func f() { o = o.Next; p = p.Next }`, false),
    (`func f(m *Order) { o = m }; func g() { f(p) }`, false),
    (`func f() *Order { return p }; func g() { o = f() }`, false),
  )

  (name, is_built) = each(("b.go", true), ("b_plan9.go", false))
  expect verdict_with("p.Desc", "o.Desc", [file(name, "package db; {code}")])
    == if is_shared and is_built {
      "unchecked: o.Desc and p.Desc may be one variable"
    } else {
      "broken"
    }
}

test "a pointer may be given something that's hundreds of steps into a variable" {
  far = "q{".Next".repeat(300)}"
  code = "package db; func f() \{ o = {far}; p = {far} }"
  expect verdict_with("p.Desc", "o.Desc", [file("b.go", code)])
    == "unchecked: o.Desc and p.Desc may be one variable"
}

test "another package's assignments count, and so do a tagged file's for its own functions" {
  config = `package config; var Desc bool; var Reverse = &Desc`
  less = `
    package db; import "db/config"
    var own = config.Reverse
    func less(a, b int) bool { return *own && a > b || !config.Desc && a < b }
    `
  files = [
    file("go.mod", "module db"),
    file("config/config.go", config),
    file(each("b.go", "b_plan9.go"), less),
  ]

  expect verdicts_on("", files) == ["unchecked: *own and config.Desc may be one variable"]
}

test "the first pair that's named is by the order in which settings are listed" {
  source = `
    func run(z, y, x bool) {
      d, c, b, a := &y, &y, &z, &z
      less := func(i, j int) bool { return *d && *c && z && *b && *a && x }
      _ = less
    }
    `
  expect verdicts_on(source) == ["unchecked: *a and *b may be one variable"]
}

test "a file with a syntax error leaves a Less alone, unless it has that type's Swap" {
  other =
    each(`func (s OtherS) Swap(i, j int) {`, `// func (S) Swap(i, j int) {}`, `func (S) Swaps() {`)
  less = `type S int; func (S) Less(i, j int) bool { return i < j }`
  expect verdicts_on(less, [file("b.go", "package db\n{other}\nfunc (")]) == ["passed (the record)"]
}

test "a generic position can't index a slice, even if it's handed to a sort" {
  source = `
    func less[I ~int](i, j I) bool { return xs[i].ID < xs[j].ID }
    func run() { sort.Slice(xs, less[int]) }
    `
  expect verdicts_on(source) == ["unchecked: it looks something up by an index"]
}
