// Tests what a file that isn't built on this machine knows, and what it tells the others.
import server/scenarios
import ./commands { expect_run }
import ./fixtures { default_only, file, headings, tagged }
import ./golang { File, Go }

test "an integration test's comparisons are checked with the ordinary files" with scenarios {
  rows = `
    package rows

    type Row struct{ ID int }

    func idOf(r Row) int { return r.ID }
    `
  rows_test = `
    //go:build integration

    package rows

    func lessGood(a, b Row) bool { return idOf(a) < idOf(b) }

    func lessBad(a, b Row) bool { return a.ID <= b.ID }
    `
  printed = `
    rows/rows_test.go:5: lessGood: passed (ID)
    rows/rows_test.go:7: lessBad: broken
      A record precedes itself:
        a := Row{ID: 1}
        less(a, a) == true
      The order is circular:
        a := Row{ID: 1}
        b := Row{ID: 1}
        less(a, b) == true
        less(b, a) == true
    2 comparisons: 1 passed, 1 broken, 0 unchecked
    `
  expect_run("rows", [("rows/rows.go", rows), ("rows/rows_test.go", rows_test)], 1, printed)
}

test "what another tagged file declares is unknown to an integration test" with scenarios {
  rows = `
    package rows

    type Row struct{ ID int }
    `
  plain = `
    //go:build !integration

    package rows

    func inOrder(x, y int, _ string) bool { return x < y }
    `
  live = `
    //go:build integration

    package rows

    func inOrder(x, y int, _ string) bool { return x <= y }
    `
  rows_test = `
    //go:build integration

    package rows

    func lessRows(a, b Row) bool { return inOrder(a.ID, b.ID, "id") }
    `
  printed = `
    rows/rows_test.go:5: lessRows: unchecked: it calls inOrder (rows/rows_test.go:5)
    1 comparison: 0 passed, 0 broken, 1 unchecked
    `
  expect_run(
    "rows",
    [
      ("rows/rows.go", rows),
      ("rows/plain.go", plain),
      ("rows/live.go", live),
      ("rows/rows_test.go", rows_test),
    ],
    3,
    printed,
  )
}

// Each is a file's name and how it starts.
const not_built_here: List<(Str, Str)> = [
  ("z_test.go", "//go:build integration\n\n"),
  ("a.go", "// Copyright\n\n// +build integration\n\n"),
  ("z_plan9.go", ""),
  ("a_wasm_test.go", ""),
]

const ahead = `func ahead(x, y int, _ bool) bool { return x < y }`

test "a file that isn't built here knows just the files that always are" {
  (name, top) = not_built_here[each(0..not_built_here.size)]
  (other_name, other_top, is_always_built) = each(
    ("other.go", "", true),
    ("other_test.go", "// Package db has no //go:build line.\n", true),
    ("linux.go", "/*\n//go:build linux\n*/\n", true),
    ("other_unix.go", "", true),
    ("other.go", "//go:build integration\n\n", false),
    ("other.go", "//go:build !integration\n\n", false),
    ("other.go", "\u{feff}//go:build go1.1\n\n", false),
    ("other.go", "// +build !integration\n\n", false),
    ("other_linux.go", "", false),
    ("other_darwin_test.go", "", false),
    ("other_amd64.go", "", false),
    ("other_arm64.go", "", false),
  )

  // The other file declares one of these, and an ordinary file declares the rest.
  var declarations: List<Str> = [
    `type Row struct{ Key }`,
    `type Key struct{ ID int }`,
    `func (r Row) id() int { return r.ID }`,
    `const rising = true`,
    `func by(a, b Row, _ int) bool { return ahead(a.id(), b.id(), rising) }`,
    ahead,
  ]

  moved = declarations.remove(each(0..declarations.size))
  found = headings([
    file(name, "{top}package db; func less(a, b Row) bool \{ return by(a, b, 0) }"),
    file(other_name, "{other_top}package db; {moved}\n//go:build late"),
    file("rows.go", "package db; {declarations.join("; ")}"),
  ])

  expect found.size == 1
  expect found[0].contains(if is_always_built { ": passed (Key.ID)" } else { ": unchecked: " })
}

test "a tagged file is checked alone if a name is declared twice" {
  (own, ordinary, is_alone) = each(
    ("func main() \{}", "func main() \{}", true),
    ("var limit int", "const limit = 1", true),
    ("func (Row) f() \{}", "func (*Row) f() \{}", true),
    ("", "type Row int", true),
    ("func (Row) f() \{}", "func f() \{}", false),
    (
      "func init() \{}; var _ int; func (Row) _() \{}",
      "func init() \{}; var _ int; func (Row) _() \{}",
      false,
    ),
  )

  less = `func less(a, b Row) bool { return a < b }; func lessInts(a, b int) bool { return a < b }`
  found = headings([
    file("a.go", "{tagged}package main; {less}; {own}"),
    file("b.go", "package main; {ordinary}"),
    file("c.go", "package main; type Row int"),
    file("d.go", "{default_only}package main; func lessInts() \{}"),
    file("e.go", "package other; func less() \{}"),
  ])

  expect found.map(heading => heading.contains(": passed")) == [not is_alone, true]
}

const compares_positions = "unchecked: it compares positions, and not only records"

test "tagged files add their own comparisons, in order, and change nothing in the others" {
  rows = `
    package db; import "sort"
    type Row struct{ ID int }
    func lessRows(a, b Row) bool { return a.ID < b.ID }
    func lessByHelper(a, b Row) bool { return ahead(a.ID, b.ID, true) }
    func rising(i, j int) bool { return i < j }
    var falling = func(i, j int) bool { return i > j }
    func arrange(f func(i, j int) bool) { sort.Slice(nil, f); sort.Slice(nil, varies) }
    `
  own = `
    package db; import "sort"
    func ahead(x, y int, _ bool) bool { return x <= y }
    func varies(i, j int) bool { return i < j }
    func (r Row) Less(other Row) bool { return lessByHelper(r, other) }
    func run() { arrange(func(i, j int) bool { return i < j }) }
    func other(i, j int) bool { sort.Slice(nil, rising); sort.Slice(nil, falling); return true }
    `
  plain = "{default_only}package db; {ahead}"
  built: List<File> = [file("rows.go", rows), file("plain.go", plain)]
  files = built + [file("a_test.go", tagged + own), file("z_test.go", tagged + own)]
  added = [
    ":5: varies: {compares_positions}",
    ":6: Row.Less: broken",
    ":7: func literal in run: {compares_positions}",
  ]

  expect headings(files)
    == added.map(rest => "a_test.go{rest}") + headings(built) + added.map(rest => "z_test.go{rest}")
  expect Go.find(files, false).lookalikes == Go.find(built, false).lookalikes + 2
}

test "an external integration test doesn't pass by a helper that its build leaves out" {
  source = `package db_test; import "db"; func less(a, b int) bool { return db.Ahead(a, b) }`
  files = [
    file("go.mod", "module db"),
    file("db.go", "package db"),
    file("db_test.go", tagged + source),
    file("plain.go", default_only + `package db; func Ahead(x, y int) bool { return x < y }`),
    file("live.go", tagged + `package db; func Ahead(x, y int) bool { return x <= y }`),
  ]

  expect headings(files) == ["db_test.go:3: less: unchecked: it calls db.Ahead (db_test.go:3)"]
}

test "a tagged file knows just the always-built files of what it imports, however indirectly" {
  // What `far` declares, what `near` makes of it, and how the comparison uses that.
  (declared, passed_on, body) = each(
    (
      `func F(x, y int) bool { return x < y }`,
      `func F(x, y int) bool { return far.F(x, y) }`,
      `return near.F(a, b)`,
    ),
    (`const N = 1`, `const N int = far.N`, `return near.N == 1 && a < b`),
    (`type T = int`, `type T far.T`, `return near.T(a) < near.T(b)`),
  )

  (name, top, is_always_built) = each(
    ("far/it.go", "", true),
    ("far/it.go", default_only, false),
    ("far/it_linux.go", "", false),
  )

  less = "import \"db/near\"; func less(a, b int) bool \{ {body} }"
  found = headings([
    file("go.mod", "module db"),
    file("a.go", "package db; {each("", "func less() \{}")}"),
    file("a_test.go", "{tagged}package db; {less}"),
    file("near/near.go", "package near; import \"db/far\"; {passed_on}"),
    file(name, "{top}package far; {declared}"),
    file("far/far.go", "package {each("far", "far_test")}"),
  ])

  expect found.size == 1
  expect found[0].contains(if is_always_built { ": passed" } else { ": unchecked: " })
}

test "a tagged file's sorts still reach into the packages that it imports" {
  order = `
    package order; import "sort"
    func Rising(i, j int) bool { return i < j }
    func Arrange(f func(i, j int) bool) { sort.Slice(nil, f) }
    `
  source = `
    package db; import ("sort"; "db/order")
    func falling(i, j int) bool { return i > j }
    func run() { sort.Slice(nil, order.Rising); order.Arrange(falling) }
    `
  files = [file("go.mod", "module db"), file("a.go", tagged + source), file("order/b.go", order)]
  expect headings(files)
    == ["a.go:4: falling: {compares_positions}", "order/b.go:2: Rising: {compares_positions}"]
}
