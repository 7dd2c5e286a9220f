// Tests which declaration a name is taken to mean, when a project has several files and packages.
import ./fixtures { file, headings }
import ./golang { File }

const caller =
  `package db; import "example.com/db/ids"; func less(a, b int) bool { return ids.Ahead(a, b) }`

// A module whose comparison leaves the work to another of its packages.
fn module(folder: Str, operator: Str) -> List<File> {
  helper = "package ids; func Ahead(a, b int) bool \{ return a {operator} b }"
  [
    file("{folder}/go.mod", "module example.com/db"),
    file("{folder}/sort.go", caller),
    file("{folder}/ids/ids.go", helper),
  ]
}

test "each of two copies of a module uses its own packages" {
  expect headings(module("new", "<") + module("old", "<="))
    == ["new/sort.go:1: less: passed (the record)", "old/sort.go:1: less: broken"]
}

test "a module's verdicts are the same with a copy of it anywhere, even if parts are left out" {
  (own_operator, other_operator) = each(("<", "<="), ("<=", "<"))
  own = module("src/db", own_operator).first_items(each(2, 3))
  other = module(each("a", "z", "src", "src/db/a", "src/db/z"), other_operator)
  expect headings(own + other.first_items(each(1, 3)), "src/db/sort.go") == headings(own)
}

test "another module's package is used only if just one was given by that path" {
  app = [file("app/go.mod", "module example.com/app"), file("app/sort.go", caller)]

  expect headings(app + module("db", "<="), "app/") == ["app/sort.go:1: less: broken"]
  expect headings(app + module("db", "<=") + module(each("a", "z"), "<"), "app/")
    == ["app/sort.go:1: less: unchecked: it calls ids.Ahead (app/sort.go:1)"]
}

test "what test files import doesn't hide a package from the code that uses it" {
  files = [
    file("go.mod", "module db"),
    file("a/a.go", `package a; type Row struct{ ID int }`),
    file("a/a_test.go", `package a; import _ "db/b"`),
    file("b/b.go", `package b`),
    file("b/b_test.go", `package b; import _ "db/c"`),
    file("c/c.go", `package c; import "db/a"; func less(x, y a.Row) bool { return x.ID < y.ID }`),
  ]

  expect headings(files) == ["c/c.go:1: less: passed (ID)"]
}

// Each package's record is defined from the one in the package before it.
fn chain(names: [Str], test_imports: [Str]) -> List<File> {
  var files: List<File> = [file("go.mod", "module db")]
  for at, name in names {
    row = if at == 0 {
      "type Row struct\{ ID int }"
    } else {
      "import below \"db/{names[at - 1]}\"; type Row below.Row"
    }

    less = `func less(x, y Row) bool { return x.ID < y.ID }`
    files.push(file("{name}/rows.go", "package {name}; {row}; {less}"))
    files.push(file("{name}/rows_test.go", "package {name}; import _ \"db/{test_imports[at]}\""))
  }

  files
}

test "a chain of packages is read in full, whatever their order and whatever their tests import" {
  names = each("a b c", "a c b", "b a c", "b c a", "c a b", "c b a").words().list()
  test_imports = [each("a", "b", "c"), each("a", "b", "c"), each("a", "b", "c")]
  expect headings(chain(names, test_imports))
    == ["a", "b", "c"].map(name => "{name}/rows.go:1: less: passed (ID)")
}

test "a test file's comparison may use a package that only the tests import" {
  source = `package a; import "db/b"; func less(x, y b.Row) bool { return x.ID < y.ID }`
  files = [file("a/a.go", "package a"), file("a/a_test.go", source)] + chain(["b", "c"], ["c", "c"])
  expect headings(files, "a/") == ["a/a_test.go:1: less: passed (ID)"]
}

test "a comparison of a constant whose value wasn't given is unchecked" {
  source = `
    package db
    const mode int = defaultMode
    func less(a, b int) bool { if mode == 1 { return a <= b }; return a < b }
    `
  expect headings([file("rows.go", source)])
    == ["rows.go:3: less: unchecked: it uses mode == 1 (rows.go:3)"]
}

test "leaving out a constant's file makes whatever is worked out from it unchecked" {
  // Each condition is true, and so the function is broken.
  (declarations, condition) = each(
    (`const n int = one`, `n == 1`),
    (`const n int = one`, `!(n + 1 < 2) && n > 0`),
    (`const n int = one`, `max(0, n) != 0`),
    (`const s string = word`, `len(s) > 0`),
    (`const s string = word`, `s + "!" > "a"`),
    (`const c = b; const b = n == 1; const n int = one`, `c`),
    (`const (_, m int = 0, one + iota; _, n)`, `n == 2`),
    (`const (b = n > iota; c; n int = 2 * one)`, `c`),
    (`const s string = word; type T [len(s)]int; var t *T`, `len(t) > 0`),
    (`var names = [...]string{one: "a"}; const n = len(names)`, `n == 2`),
    (`const n int = one; var names = [...]string{n: "a"}`, `cap(names) == 2`),
  )

  (package, uses) = each(("db", ""), ("modes", "; import \"db/modes\""))
  less = "func less(x, y int) bool \{ if Is \{ return x <= y }; return x < y }"
  (beside, test) = if package == "db" {
    (
      "",
      each(less.replace("Is", condition), less.replace("if Is", "const is = {condition}; if is")),
    )
  } else {
    ("const Is = {condition}", less.replace("Is", "modes.Is"))
  }

  files = [
    file("go.mod", "module db"),
    file("db/less.go", "package db{uses}; {test}"),
    file("{package}/derived.go", "package {package}; {declarations}; {beside}"),
    file("{package}/given.go", "package {package}; const one, word = 1, \"word\""),
  ]

  expect headings(files) == ["db/less.go:1: less: broken"]
  expect headings(files[..3])[0].starts_with("db/less.go:1: less: unchecked: ")
}

test "a constant that isn't known doesn't spoil those beside it" {
  source = `
    package db
    const (lost, kept int = missing, 1; next = kept + 1)
    var names = [...]string{next: missing}
    func less(a, b int) bool { return len(names) == 3 && a < b || kept != 1 }
    `
  expect headings([file("rows.go", source)]) == ["rows.go:4: less: passed (the record)"]
}
