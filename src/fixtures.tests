// What the tests share: Go source, and the ways to turn it into a report.
import ./golang { Comparison, File, Go }
import ./report
import ./settings { Given }
import ./syntax { Program }
import ./verdicts

const preamble = `
  package rows
  import ("bytes"; "cmp"; "database/sql"; "math"; "sort"; "strings"; "time")
  type Kind uint8
  type Key struct { Table, Index int }
  type Owner struct { Name string; Boss *Owner }
  type Row struct {
    Key
    ID, Age int
    Name string
    Kind Kind
    Done bool
    Score float64
    Weight float32
    Data []byte
    At time.Time
    Rank *int
    Owner *Owner
    Count sql.NullInt64
  }
  `

// How a file starts that isn't built here, and one that's built here but not always.
pub const tagged = "//go:build integration\n\n"
pub const default_only = "//go:build !integration\n\n"

pub fn file(name: Str, text: Str) -> File { File { name, contents: copy text.bytes } }

pub fn comparisons_in(files: [File]) -> List<Comparison> {
  findings = Go.find(files, false)
  expect findings.errors == []
  findings.comparisons
}

// The first comparison in some declarations, which may use Row.
pub fn comparison_in(declarations: Str) -> Comparison {
  comparisons_in([file("rows.go", "{preamble}\n{declarations}")])[0]
}

pub fn program_of(comparison: Comparison) -> Program {
  :translated(program) = comparison.code else panic("the test's function is translated")
  program
}

pub fn less(body: Str) -> Comparison { comparison_in("func less(a, b Row) bool \{ {body} }") }
pub fn compare(body: Str) -> Comparison { comparison_in("func compare(a, b Row) int \{ {body} }") }

fn heading_of(comparison: Comparison) -> Text {
  "{comparison.file}:{comparison.line}: {comparison.name}: "
}

// The report from its verdict on, without the last newline.
pub fn report_on(comparison: Comparison, given: [Given] = []) -> Text {
  text = report.describe(comparison, verdicts.judge(comparison, given))
  rest = text.strip_prefix(heading_of(comparison)) else panic("it has a heading")
  rest.strip_suffix("\n") else panic("it has whole lines")
}

// The rest of the report's first line.
pub fn verdict_on(comparison: Comparison) -> Text { copy report_on(comparison).lines()[0] }

// The first line of each report on a file whose name starts with `prefix`.
pub fn headings(files: [File], prefix: Str = "") -> List<Text> {
  comparisons_in(files)
    .filter(found => found.file.starts_with(prefix))
    .map(found => heading_of(found) + verdict_on(found))
}

// The verdict on each function that --all would check, even if some files have syntax errors.
pub fn all_verdicts(files: [File]) -> List<Text> {
  Go.find(files, true).comparisons.map(found => verdict_on(found))
}
