// Tests which declaration a name is taken to mean, when a project has several files and packages.
import ./golang { File, Go }
import ./report
import ./verdicts

fn file(name: Str, text: Str) -> File { File { name, contents: copy text.bytes } }

// The first line of each report on a file whose name starts with `prefix`.
fn headings(files: [File], prefix: Str = "") -> List<Text> {
  findings = Go.find(files, false)
  expect findings.errors == []
  findings.comparisons
    .filter(found => found.file.starts_with(prefix))
    .map(found => copy report.describe(found, verdicts.judge(found)).lines()[0])
}

const caller =
  `package db; import "example.com/db/ids"; func less(a, b int) bool { return ids.Ahead(a, b) }`

// A module whose comparison leaves the work to another of its packages.
fn module(folder: Str, operator: Str) -> List<File> {
  helper = "package ids; func Ahead(a, b int) bool \{ return a {operator} b }"
  [
    file("{folder}/go.mod", "module example.com/db"),
    file("{folder}/sort.go", caller),
    file("{folder}/ids/ids.go", helper),
  ]
}

test "each of two copies of a module uses its own packages" {
  expect headings(module("new", "<") + module("old", "<="))
    == ["new/sort.go:1: less: passed (the record)", "old/sort.go:1: less: broken"]
}

test "a module's verdicts are the same with a copy of it anywhere, even if parts are left out" {
  (own_operator, other_operator) = each(("<", "<="), ("<=", "<"))
  own = module("src/db", own_operator).first_items(each(2, 3))
  other = module(each("a", "z", "src", "src/db/a", "src/db/z"), other_operator)
  expect headings(own + other.first_items(each(1, 3)), "src/db/sort.go") == headings(own)
}

test "another module's package is used only if just one was given by that path" {
  app = [file("app/go.mod", "module example.com/app"), file("app/sort.go", caller)]

  expect headings(app + module("db", "<="), "app/") == ["app/sort.go:1: less: broken"]
  expect headings(app + module("db", "<=") + module(each("a", "z"), "<"), "app/")
    == ["app/sort.go:1: less: unchecked: it calls ids.Ahead (app/sort.go:1)"]
}

const tagged = "//go:build integration\n\n"

test "a method in another file with a build tag hides an embedded one" {
  rows = `
    package db
    type Base struct{ ID int }
    type Row struct{ Base }
    func (b Base) ahead(other Row) bool { return b.ID < other.ID }
    func less(a, b Row) bool { return a.ahead(b) }
    `
  hider = `package db; func (r Row) ahead(other Row) bool { return true }`
  expect headings([file("rows.go", tagged + rows), file("hider.go", tagged + hider)])
    == ["rows.go:7: less: unchecked: a.ahead may be a method that isn't known here (rows.go:7)"]
}
