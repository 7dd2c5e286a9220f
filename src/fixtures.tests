// Go source for the tests to share.
import ./golang { Comparison, File, Go }
import ./syntax { Program }

const preamble = `
  package rows
  import ("bytes"; "cmp"; "database/sql"; "math"; "sort"; "strings"; "time")
  type Kind uint8
  type Key struct { Table, Index int }
  type Owner struct { Name string; Boss *Owner }
  type Row struct {
    Key
    ID, Age int
    Name string
    Kind Kind
    Done bool
    Score float64
    Weight float32
    Data []byte
    At time.Time
    Rank *int
    Owner *Owner
    Count sql.NullInt64
  }
  `

// The first comparison in some declarations, which may use Row.
pub fn comparison_in(declarations: Str) -> Comparison {
  file = File { name: "rows.go", contents: concat([preamble, "\n", declarations]) }
  findings = Go.find([file], false)
  expect findings.errors == []
  findings.comparisons[0]
}

pub fn program_of(comparison: Comparison) -> Program {
  :translated(program) = comparison.code else panic("the test's function is translated")
  program
}

pub fn less(body: Str) -> Comparison { comparison_in("func less(a, b Row) bool \{ {body} }") }
pub fn compare(body: Str) -> Comparison { comparison_in("func compare(a, b Row) int \{ {body} }") }
