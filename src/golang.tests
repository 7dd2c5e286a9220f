// Tests which functions are found, and what the Go reader translates or refuses.
import ./fixtures { file }

fn names_in(source: Str) -> List<Text> {
  Go.find([file("rows.go", "package rows\n{source}")], false).comparisons.map(found => found.name)
}

test "functions, methods and literals that take two records are found" {
  source = `
    type Row struct{ ID int }
    type byID []Row
    func lessRows(a, b Row) bool { return false }
    func (s byID) Less(i, j int) bool { return false }
    func (r *Row) Compare(other Row) int { return 0 }
    func (r Row) Less(than any) bool { return false }
    func run() { less := func(a, b *Row) bool { return false }; _ = less }

    func lessThanID(a Row, id int) bool { return false }
    func compareToText(a, b Row) string { return "" }
    `
  expect names_in(source)
    == ["lessRows", "byID.Less", "Row.Compare", "Row.Less", "func literal in run"]
}

test "a function is a comparison if it reaches a sort, whatever its name" {
  source = `
    import ("slices"; order "sort")
    func direct(a, b int) int { return 0 }
    func passedOn(a, b int) int { return 0 }
    func unused(a, b int) int { return 0 }
    func arrange(xs []int, f func(a, b int) int) { slices.SortStableFunc(xs, f) }
    func factory() func(a, b int) int { return func(a, b int) int { return 0 } }
    func run(xs []int) {
      slices.SortFunc(xs, direct)
      arrange(xs, passedOn)
      slices.SortFunc(xs, factory())
    }
    func inline(xs []int) { order.Slice(xs, func(i, j int) bool { return false }) }
    func stored(xs []int) { f := func(i, j int) bool { return false }; order.Slice(xs, f) }
    `
  expect names_in(source) == [
    "direct",
    "passedOn",
    "func literal in factory",
    "func literal in inline",
    "func literal in stored",
  ]
}

test "a sort that's called through a variable or a dot import doesn't mark its function" {
  (call, is_marked) = each(
    (`sort.Slice(nil, f)`, true),
    (`(sort.SliceIsSorted)(nil, f)`, true),
    (`do := sort.Slice; do(nil, f)`, false),
    (`Slice(nil, f)`, false),
  )

  source = """
    import ("sort"; . "sort")
    func f(i, j int) bool \{ return false }
    func run() \{ {call} }
    """
  expect names_in(source).has("f") == is_marked
}

test "equality tests and other lookalikes are only counted, unless they're asked for" {
  files = [
    file(
      "rows.go",
      `
        package rows
        func lessOrEqual(a, b int) bool { return a <= b }
        func compareIDs(a, b int) bool { return a == b }
        func unless(a, b bool) bool { return a && !b }
        func larger(a, b int) int { return max(a, b) }
        func compareAges(a, b int) bool { return a < b }
        func byName(a, b string) int { return 0 }
        `,
    ),
  ]

  findings = Go.find(files, false)
  expect findings.comparisons.map(found => found.name) == ["compareAges", "byName"]
  expect findings.lookalikes == 4
  expect Go.find(files, true).comparisons.size == 6
}

test "a syntax error is reported, and the other files are still read" {
  findings = Go.find(
    [
      file("a.go", "package p\nfunc ("),
      file("./b.go", "package p\n\n//line other.go:99\nfunc less(a, b int) bool \{ return a < b }"),
    ],
    false,
  )

  expect findings.errors.size == 1 and findings.errors[0].starts_with("a.go:2:")
  expect findings.comparisons.map(found => (found.file, found.line)) == [("b.go", 4)]
}

test "a result's type may come from another package of the module" {
  files = [
    file("db/go.mod", "module example.com/db\n"),
    file("db/order/order.go", "package order\ntype Result int8"),
    file(
      "db/rows.go",
      `package db; import "example.com/db/order"; func compare(a, b int) order.Result { return 0 }`,
    ),
  ]

  expect Go.find(files, false).comparisons.map(found => (found.name, found.returns_bool))
    == [("compare", false)]
}

test "separate programs in one folder, and files for other systems, are all read" {
  source = "package main\nfunc less(a, b int) bool \{ return a < b }"
  files = [file("one.go", source), file("two.go", source), file("two_plan9.go", source)]
  expect Go.find(files, false).comparisons.map(found => found.file)
    == ["one.go", "two.go", "two_plan9.go"]
}

fn code_of(body: Str) -> Code {
  source = """
    package rows
    import "example.com/uuid"
    type Row struct \{ ID uint8; Tags []string; Any any; Key uuid.UUID }
    var calls int
    func less(a, b Row) bool \{ {body} }
    """
  Go.find([file("rows.go", source)], false).comparisons[0].code
}

test "a comparison is translated with just the types that it needs" {
  :translated(program) = code_of("return a.ID > b.ID") else panic("it's supported")
  expect program.functions[0].body
    == [:give(:operate(:less, :field(:variable(1), "ID"), :field(:variable(0), "ID")))]
  expect program.types == [
    syntax.Type { name: "Row", kind: :struct([syntax.Field { name: "ID", type_id: 1 }]) },
    syntax.Type { name: "uint8", kind: :integer(0, 255) },
  ]
}

test "what isn't supported is refused with its reason and its line" {
  (body, reason) = each(
    (`for range a.Tags { return true }; return false`, "it has a loop"),
    (`return len(a.Tags) < len(b.Tags)`, "it calls len"),
    (`return a.ID%2 < b.ID%2`, "it uses a.ID % 2"),
    (`calls++; return a.ID < b.ID`, "it uses ++"),
    (`calls = 1; return a.ID < b.ID`, "it changes calls"),
    (`a.ID = 1; return a.ID < b.ID`, "it changes a.ID"),
    (`if false { println() }; return a.ID < b.ID`, "it runs println()"),
    (`switch { case a.ID < b.ID: fallthrough; default: return true }`, "it uses fallthrough"),
    (`defer recover(); return false`, "it has a kind of statement that isn't supported"),
    (`return a.Any == b.Any`, "a.Any is an interface"),
    (`return a.Key < b.Key`, "the type of a.Key isn't known from the files given"),
    (`if a.ID < b.ID { return true }`, "it has a type error: missing return"),
  )

  expect code_of(body) == :unsupported("{reason} (rows.go:5)")
}

test "a function that's nested very deeply is refused" {
  expect code_of("return {"!".repeat(5000)}(a.ID < b.ID)")
    == :unsupported("it is nested too deeply (rows.go:5)")
}

test "a switch with more cases than Stet can be given is refused, and one with as many isn't" {
  count = each(253, 254, 490)
  cases = List.filled_by(count, at => "case {at}: return false").join("; ")
  code = code_of("switch int(a.ID) \{ {cases} }; return false")
  if count == 253 {
    expect code is :translated(_)
  } else {
    expect code == :unsupported("it is nested too deeply (rows.go:5)")
  }
}

test "a comparison isn't left out because a type near it is unknown" {
  source = `
    import ("sort"; "example.com/kinds")
    var sorts = map[kinds.Kind]func([]int){
      kinds.Int: func(xs []int) { sort.Slice(xs, func(i, j int) bool { return xs[i] <= xs[j] }) },
    }
    func compare(a, b int) kinds.Order { return 1 }
    `
  expect names_in(source) == ["func literal", "compare"]
}

test "leaving out a package can make a comparison unchecked, but never missing" {
  comparison = each(
    `sort.Slice(xs, func(i, j int) bool { return xs[i] <= xs[j] })`,
    `slices.SortFunc(xs, func(a int, b int) (order int) { return 1 })`,
    `less := func(a, b kinds.Kind) bool { return a <= b }; _ = less`,
    `compare := func(a, b int) kinds.Order { return 1 }; _ = compare`,
    `less := func(a, b int) kinds.Truth { return true }; _ = less`,
    `_ = struct{ less func(a, b int) bool }{less: func(a, b int) bool { return true }}`,
    `_ = kinds.Options{Less: func(a, b int) bool { return true }}`,
    `new(kinds.Options).Less = func(a, b int) bool { return true }`,
  )

  place = each(
    `$`,
    `_ = map[kinds.Kind]func(){kinds.Int: func() { $ }}`,
    `_ = map[kinds.Kind]struct{ run func() }{kinds.Int: {func() { $ }}}`,
    `_ = []func(){kinds.Int: func() { $ }}`,
    `each()(func() { $ })`,
    `kinds.Each(func() { $ })(nil)`,
    `switch kinds.Kind(0) { case kinds.Int: $ }`,
  )

  source = """
    package db
    import ("slices"; "sort"; "db/kinds")
    func each() kinds.Each \{ return nil }
    func run(xs []int) \{ {place.replace("$", comparison)}; _ = func(a int, b string) bool \{} }
    """

  kinds = `
    package kinds
    type (Kind int; Order int; Truth bool; Each func(func()))
    type Options struct{ Less func(a, b int) bool }
    const Int = 0
    `

  files = [file("go.mod", "module db"), file("rows.go", source), file("kinds/kinds.go", kinds)]
  findings = Go.find(files.first_items(each(3, 2)), false)
  expect findings.comparisons.size == 1 and findings.lookalikes == 0
}

test "a function whose types aren't known is never translated" {
  source = each(
    `var _ = map[kinds.Kind]any{kinds.Int: func(a, b int) bool { return false }}`,
    `func compare(a, b int) kinds.Order { return 0 }`,
  )

  found = Go.find([file("rows.go", "package db; import \"db/kinds\"; {source}")], true).comparisons
  expect found.map(comparison => comparison.code)
    == [:unsupported("its types aren't known from the files given (rows.go:1)")]
}

test "every function that's given for a parameter named less is found" {
  source = `
    func orderedBy(less ...func(a, b int) bool) {}
    func rising(a, b int) bool { return a < b }
    func falling(a, b int) bool { return a >= b }
    func run() { orderedBy(rising, falling) }
    `
  expect names_in(source) == ["rising", "falling"]
}

test "a function counts by the name of whatever holds or returns it, or by reaching a sort from there" {
  // NAME holds `target`, and THEN may sort with it.
  route = each(
    `func run() { NAME := target; THEN(NAME) }`,
    `var NAME F = target; func run() { THEN(NAME) }`,
    `type S struct{ n int; NAME F }; func run() { s := S{NAME: target}; THEN(s.NAME) }`,
    `type S struct{ n int; NAME F }; func run() { s := S{1, target}; THEN(s.NAME) }`,
    `type S[T any] struct{ NAME T }; func run() { s := []*S[F]{{target}}; THEN(s[0].NAME) }`,
    `type S struct{ NAME F }; func run(s S) { s.NAME = target; THEN(s.NAME) }`,
    `func use(n int, NAME F) { THEN(NAME) }; func run() { use(1, target) }`,
    `func use[T any](NAME func(a, b T) bool) { THEN(NAME) }; func run() { use(target) }`,
    `type S int; func (S) use(NAME F) { THEN(NAME) }; func run() { S(0).use(target) }`,
    `func run() { use := func(NAME F) { THEN(NAME) }; use(target) }`,
    `func NAME() F { return target }; func run() { THEN(NAME()) }`,
    `func NAME() (F, error) { return target, nil }; func run() { f, _ := NAME(); THEN(f) }`,
    `func run() { NAME := func() F { return target }; THEN(NAME()) }`,
  )

  (name, then, is_found) = each(
    ("less", "keep(nil, ", true),
    ("other", "sort.Slice(nil, ", true),
    ("other", "keep(nil, ", false),
  )

  source = """
    import "sort"
    type F = func(a, b int) bool
    func target(a, b int) bool \{ return false }
    func keep(_, _ any) \{}
    {route.replace("NAME", name).replace("THEN(", then)}
    """

  expect names_in(source).has("target") == is_found
}
