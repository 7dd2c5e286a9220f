// Tests which declaration a name is taken to mean, when a project has several files and packages.
import ./golang { File, Go }
import ./report
import ./verdicts

fn file(name: Str, text: Str) -> File { File { name, contents: copy text.bytes } }

// The first line of each report on a file whose name starts with `prefix`.
fn headings(files: [File], prefix: Str = "") -> List<Text> {
  findings = Go.find(files, false)
  expect findings.errors == []
  findings.comparisons
    .filter(found => found.file.starts_with(prefix))
    .map(found => copy report.describe(found, verdicts.judge(found)).lines()[0])
}

// A module whose comparison leaves the work to another of its packages.
fn module(folder: Str, operator: Str) -> List<File> {
  [
    file("{folder}/go.mod", "module example.com/db"),
    file(
      "{folder}/sort.go",
      `package db; import "example.com/db/ids"; func less(a, b int) bool { return ids.Ahead(a, b) }`,
    ),
    file(
      "{folder}/ids/ids.go",
      "package ids; func Ahead(a, b int) bool \{ return a {operator} b }",
    ),
  ]
}

test "each of two copies of a module uses its own packages" {
  expect headings(module("new", "<") + module("old", "<="))
    == ["new/sort.go:1: less: passed (the record)", "old/sort.go:1: less: broken"]
}
