// Tests comparisons that read settings, with and without --set.
import server/scenarios
import ./commands { expect_run }
import ./fixtures { comparison_in, report_on }

const variables = `
  var desc, on bool
  var reverse *bool
  var ratio float64
  var col string
  var n, m int
  var kind Kind
  var opts *struct { Desc bool }
  func isOn() bool { return on }
  `

// The report on some source that may use the variables above. `sets` has a word for each use
// of --set.
fn with_variables(source: Str, sets: Str = "") -> Text {
  given = sets.words().map(word => {
    (name, value) = word.cut('=')
    Given { name, value: value else panic("it has an =") }
  })

  report_on(comparison_in("{source}\n{variables}"), given)
}

// The same, for just the body of a function `less`.
fn with_body(body: Str, sets: Str = "") -> Text {
  with_variables("func less(a, b Row) bool \{ {body} }", sets)
}

fn titles(text: Str) -> List<Text> {
  text.lines().filter(line => line.ends_with(":")).map(line => copy line.trim())
}

test "a bool setting may be used like any bool" {
  (body, expected) = each(
    (`return a.ID != b.ID && desc != (a.ID < b.ID)`, "(ID), for any desc"),
    (`return a.Done == desc && b.Done != desc`, "(Done), for any desc"),
    (`return desc == isOn() && a.ID < b.ID`, "(ID), for any desc and any on"),
    (
      `p := &opts.Desc; return *p && *reverse && a.ID < b.ID`,
      "(ID), for any *reverse and any opts.Desc",
    ),
    (`return desc && *a.Rank < *b.Rank`, "(Rank), for any desc, if Rank is never nil"),
    (`return desc && !desc`, "(no fields), for any desc"),
  )

  expect with_body(body) == "passed {expected}"
}

const two_directions = `
  package rows

  import "sort"

  type Row struct{ ID int }

  func Query(rows []Row, desc bool) {
    sort.Slice(rows, func(i, j int) bool {
      less := rows[i].ID < rows[j].ID
      if desc {
        return !less
      }
      return less
    })
  }

  type sorter struct {
    rows []Row
    desc bool
  }

  func (s *sorter) Less(i, j int) bool {
    if s.desc {
      i, j = j, i
    }
    return s.rows[i].ID < s.rows[j].ID
  }
  `

test "negating a result doesn't reverse an order, and swapping the records does" with scenarios {
  printed = `
    rows/rows.go:8: func literal in Query: broken
      A record precedes itself, for these elements of rows:
        desc = true
        a := Row{ID: 1}
        less(a, a) == true
      The order is circular, for these elements of rows:
        desc = true
        a := Row{ID: 1}
        b := Row{ID: 1}
        less(a, b) == true
        less(b, a) == true
    rows/rows.go:22: sorter.Less: passed (ID), for any s.desc
    2 comparisons: 1 passed, 1 broken, 0 unchecked
    `
  expect_run("rows", [("rows/rows.go", two_directions)], 1, printed)
}

test "a setting whose value is never used isn't listed" {
  body = each(`return false && desc || a.ID < b.ID`, `d := desc; _ = d; return a.ID < b.ID`)
  expect with_body(body) == "passed (ID)"
}

test "a function is unchecked if one combination is, even if another is broken" {
  (body, reason) = each(
    (`return desc || a.ID < b.Age`, "it compares ID with Age, a different field"),
    (`return !desc || ratio < 1`, "it depends on ratio, which isn't part of the records"),
    (
      `if opts == nil { return true }; return opts.Desc && a.ID < b.ID`,
      "it depends on opts, which isn't part of the records",
    ),
  )

  expect with_body(body) == "unchecked: {reason}"
}

test "a pass lists the fields of every combination, with a tiebreaker last" {
  body = `
    if desc && a.Name != b.Name { return a.Name < b.Name }
    if !desc && a.Age != b.Age { return a.Age < b.Age }
    return a.ID < b.ID
    `
  expect with_body(body) == "passed (Name, Age, ID), for any desc"
}

test "eight settings are checked, and nine aren't, even if no combination reads them all" {
  names = List.filled_by(9, at => "s{at}")
  declared = "var {names.join(", ")} bool; func less(a, b Row) bool"
  expect with_variables("{declared} \{ return {names[1..].join(" && ")} && a.ID < b.ID }")
    == "passed (ID), for any {names[1..].join(" and any ")}"
  expect with_variables("{declared} \{ return s0 && s1 || !s0 && {names[2..].join(" && ")} }")
    == "unchecked: it has more than 8 settings"
}

test "each law has one counterexample, whichever combinations break it" {
  expect with_body(
    `if desc { return a.ID < b.ID && a.Age < b.Age }; return a.Name <= b.Name && (on || !on)`
  ) == `
    broken
      A record precedes itself:
        desc = false
        on = true
        a := Row{Name: "a"}
        less(a, a) == true
      The order is circular:
        desc = false
        on = true
        a := Row{Name: "a"}
        b := Row{Name: "a"}
        less(a, b) == true
        less(b, a) == true
      The ties are inconsistent:
        desc = true
        on = true
        a := Row{ID: 1, Age: 1}
        b := Row{ID: 3, Age: 1}
        c := Row{ID: 2, Age: 2}
        less(a, b) == false
        less(b, a) == false
        less(b, c) == false
        less(c, b) == false
        less(a, c) == true
    `
}

test "a function is broken only by a NaN if no combination breaks it without one" {
  by_score = "if {each("desc", "!desc")} \{ return a.Score < b.Score }"
  expect with_body("{by_score}; return a.ID < b.ID").starts_with("broken, but only by a NaN\n")

  text = with_body("{by_score}; return a.ID <= b.ID")
  expect not text.contains("NaN")
  expect titles(text) == ["A record precedes itself:", "The order is circular:"]
}

test "a counterexample has a line for each setting, and only the fields that those lead to"
    with scenarios {
  rows = `
    package rows

    type Row struct {
      ID    int
      Score float64
      Age   *int
    }

    type Column int

    const (
      ByScore Column = iota
      ByAge
    )

    type Order struct {
      NullsFirst bool
      Col        Column
    }

    func (o *Order) Less(a, b Row) bool {
      switch o.Col {
      case ByScore:
        return a.Score < b.Score
      case ByAge:
        if a.Age == nil {
          return o.NullsFirst
        }
        if b.Age == nil {
          return !o.NullsFirst
        }
        return *a.Age < *b.Age
      }
      return a.ID < b.ID
    }
    `
  printed = `
    rows/rows.go:21: Order.Less: broken
      A record precedes itself:
        o.Col = 1
        o.NullsFirst = true
        a := Row{Age: nil}
        less(a, a) == true
      The order is circular:
        o.Col = 1
        o.NullsFirst = true
        a := Row{Age: nil}
        b := Row{Age: nil}
        less(a, b) == true
        less(b, a) == true
    1 comparison: 0 passed, 1 broken, 0 unchecked
    `
  expect_run("rows", [("rows/rows.go", rows)], 1, printed)
}

test "two settings with one name vary apart, and a counterexample says which is which" {
  lines = with_variables(`
    func sorted(on bool) {
      sort.Slice(nil, func(i, j int) bool { return on && !isOn() })
    }
    `)
    .lines()

  expect lines[2] == "    on = true // declared at rows.go:20"
  expect lines[3] == "    on = false // declared at rows.go:23"
}

test "a pointer that one combination tests against nil may be nil in another" with scenarios {
  rows = `
    package rows

    type Row struct{ Age *int }

    var desc bool

    func lessByAge(a, b Row) bool {
      if desc {
        return *a.Age > *b.Age
      }
      if a.Age == nil || b.Age == nil {
        return b.Age != nil
      }
      return *a.Age < *b.Age
    }
    `
  printed = `
    rows/rows.go:7: lessByAge: broken
      The comparison panics:
        desc = true
        a := Row{Age: nil}
        b := Row{Age: &[]int{1}[0]}
        less(a, b) panics
    1 comparison: 0 passed, 1 broken, 0 unchecked
    `
  expect_run("rows", [("rows/rows.go", rows)], 1, printed)
}

test "a pointer that's tested against nil may be nil in the combinations before and after" {
  tests_it = each("desc", "!desc")
  (test_of_nil, follows_it) = each(
    (`a.Rank == nil && b.Rank != nil`, `*a.Rank < *b.Rank`),
    (`a.Owner.Boss == nil && b.Owner.Boss != nil`, `a.Owner.Boss.Name < b.Owner.Boss.Name`),
  )

  text = with_body("if {tests_it} \{ return {test_of_nil} }; return {follows_it}")
  expect titles(text) == ["The comparison panics:"]
  expect text.lines()[2] == "    desc = {tests_it == "!desc"}"
}

test "a nil test leaves other pointers set, and adds no field where its pointer isn't followed" {
  body = `
    if desc { return a.Rank == nil && b.Rank != nil }
    _ = a.Rank
    return a.Owner.Name <= b.Owner.Name
    `
  expect with_body(body).lines()[3] == `    a := Row{Owner: &Owner{Name: "a"}}`
  expect with_body(body.replace("<=", "<"))
    == "passed (Rank, Owner.Name), for any desc, if Owner is never nil"
}

test "a getter meets a nil record if another combination tests for one" {
  source = `
    func less(a, b *Row) bool {
      if desc { return a.GetID() < b.GetID() }
      return a == nil && b != nil
    }
    func (r *Row) GetID() int { if r == nil { return 0 }; return r.ID }
    `
  expect with_variables(source) == "passed (ID, the record), for any desc"
}

test "a panic is shown with the nil first, if it happens that way round and there are settings" {
  (body, first_rank) = each(
    (`return desc && (*a.Rank > *b.Rank || a.Rank == nil)`, "nil"),
    (`return desc && a.Rank != nil && *a.Rank > *b.Rank`, "&[]int\{1}[0]"),
    (`return *a.Rank > *b.Rank || a.Rank == nil`, "&[]int\{1}[0]"),
  )

  expect with_body(body).contains("a := Row\{Rank: {first_rank}}")
}

test "an integer or a string may be copied, passed on, switched on and compared with constants" {
  (body, expected) = each(
    (
      `c := col; switch c { case "name", "Name": return a.Name < b.Name }; return a.ID < b.ID`,
      "(Name, ID), for any col",
    ),
    (`return cmp.Compare(n, 3) > 0 && a.ID < b.ID`, "(ID), for any n"),
    (`return strings.Compare("m", col) <= 0 && a.ID < b.ID`, "(ID), for any col"),
    (`x := int(kind); return x == 1 && n != 0 && a.ID < b.ID`, "(ID), for any kind and any n"),
  )

  expect with_body(body) == "passed {expected}"
}

test "any other use of an integer or a string is unchecked, and names it" {
  (body, name) = each(
    (`return n * cmp.Compare(a.ID, b.ID) < 0`, "n"),
    (`return a.ID * n < b.ID`, "n"),
    (`return -n < 0 && a.ID < b.ID`, "n"),
    (`return n == 1 && n * cmp.Compare(a.ID, b.ID) < 0`, "n"),
    (`return a.Name == col && b.Name != col`, "col"),
    (`return int(kind) < a.ID`, "kind"),
    (`return m < n && a.ID < b.ID`, "m"),
    (`return int8(n) == 1 && a.ID < b.ID`, "n"),
    (`return float64(kind) < 1.5 && a.ID < b.ID`, "kind"),
    (`return []byte(col) == nil && a.ID < b.ID`, "col"),
  )

  expect with_body(body) == "unchecked: it depends on {name}, which isn't part of the records"
}

test "a setting that's used with a position is unchecked, and names it" {
  body = each(`n == i || ids[i] < ids[j]`, `ids[n + i] < ids[n + j]`)
  expect with_variables("var ids []int; func less(i, j int) bool \{ return {body} }")
    == "unchecked: it depends on n, which isn't part of the records"
}

test "a mistake is found even if only one value of a setting leads to it" {
  (condition, line) = each(
    (`n > 4 && n < 6`, `n = 5`),
    (`n < math.MinInt + 1`, `n = -9223372036854775808`),
    (`n >= 0 && n <= 3 && n != 0 && n != 1 && n != 3`, `n = 2`),
    (`kind > 254`, `kind = 255`),
    (`col < "\x00"`, `col = ""`),
    (`col > "x" && col < "x\x00\x00"`, `col = "x\x00"`),
  )

  expect with_body("return {condition}").lines()[2] == "    {line}"
}

test "a mistake that no value of a setting can lead to isn't one" {
  condition = each(
    `n > 4 && n < 5`,
    `n == 1 && n == 2`,
    `n >= 1 && n <= 2 && n != 1 && n != 2`,
    `kind < 0 || int(kind) == 256`,
    `col < "" || col > "x" && col < "x\x00"`,
  )

  expect with_body("return {condition}").starts_with("passed (no fields), for any ")
}

test "a setting that's returned may have either sign" {
  source = `func compare(a, b Row) int { if a.Done != b.Done { return n }; return 0 }`
  expect titles(with_variables(source)) == ["The order is circular:", "The ties are inconsistent:"]
}

test "a choice among 40 columns, in either direction, passes" {
  names = List.filled_by(40, at => "F{at}")
  cases = names.map(name => "case \"{name}\": return cmp.Compare(a.{name}, b.{name})")
  source = """
    type Wide struct \{ {names.join(", ")} int }
    func compare(a, b Wide) int \{
      if desc \{ a, b = b, a }
      switch col \{ {cases.join("; ")} }
      return 0
    }
    """

  expect with_variables(source) == "passed ({names.join(", ")}), for any col and any desc"
}

test "a setting that a supported function works out is like one that's declared with its type" {
  (value, go_type, condition) = each(
    (`strings.ToLower(col) == "desc"`, "bool", `x`),
    (`strings.ToLower(col)`, "string", `x == "id"`),
    (`cmp.Or(strings.ToLower(col), "id")`, "string", `x < "id"`),
    (`strings.Compare(strings.ToLower(col), "id")`, "int", `x > 0`),
    (`strings.Compare(col, "id")`, "int", `x > 0`),
    (`cmp.Less(n, m) || math.IsNaN(ratio) || bytes.Equal(nil, nil)`, "bool", `!x`),
    (`time.Time{}.IsZero()`, "bool", `x`),
  )

  place = each(
    `var x DECLARED; func less(a, b Row) bool { BODY }`,
    `func run() { var x DECLARED; less := func(a, b Row) bool { BODY }; _ = less }`,
    `var y DECLARED; var x = y; func less(a, b Row) bool { return f(a, b, 0) }; func f(a, b Row, _ int) bool { BODY }`,
  )

  order = each(`a.ID < b.ID`, `a.ID <= b.ID`, `strings.ToLower(a.Name) < strings.ToLower(b.Name)`)
  source = place.replace("BODY", "return {condition} && {order}")
  declared = with_variables(source.replace("DECLARED", go_type))
  expect declared.starts_with(if order.contains("<=") { "broken" } else { "passed" })
  expect with_variables(source.replace("DECLARED", "= {value}")) == declared
}

test "a lower-cased direction is a setting, whether or not the comparison lower-cases a field"
    with scenarios {
  rows = `
    package rows
    import ("sort"; "strings")
    func Query(names []string, dir string) {
      desc := strings.ToLower(dir) == "desc"
      sort.Slice(names, func(i, j int) bool { return desc && names[i] > names[j] })
      sort.Slice(names, func(i, j int) bool { return desc && low(names[i]) > low(names[j]) })
    }
    func low(s string) string { return strings.ToLower(s) }
    `
  printed = `
    rows.go:5: func literal in Query: passed (the record), for any desc
    rows.go:6: func literal in Query: passed (the record), for any desc
    2 comparisons: 2 passed, 0 broken, 0 unchecked
    `
  expect_run("rows.go", [("rows.go", rows)], 0, printed)
}

test "a column and a direction that were lower-cased before the sort are settings" with scenarios {
  rows = `
    package rows

    import (
      "sort"
      "strings"
    )

    type Row struct {
      Name string
      ID   int
    }

    func Order(rows []Row, col, dir string) {
      key, desc := strings.ToLower(col), strings.ToLower(dir) == "desc"
      sort.Slice(rows, func(i, j int) bool {
        if desc {
          i, j = j, i
        }
        if key == "name" {
          return rows[i].Name < rows[j].Name
        }
        return rows[i].ID < rows[j].ID
      })
    }
    `
  printed = `
    rows/rows.go:15: func literal in Order: passed (Name, ID), for any desc and any key
    1 comparison: 1 passed, 0 broken, 0 unchecked
    `
  expect_run("rows", [("rows/rows.go", rows)], 0, printed)
}

test "a direction that was lower-cased before the sort is in the counterexample" with scenarios {
  rows = `
    package rows

    import (
      "sort"
      "strings"
    )

    type Row struct{ ID int }

    func Order(rows []Row, dir string) {
      desc := strings.ToLower(dir) == "desc"
      sort.Slice(rows, func(i, j int) bool {
        if desc {
          return !(rows[i].ID < rows[j].ID)
        }
        return rows[i].ID < rows[j].ID
      })
    }
    `
  printed = `
    rows/rows.go:12: func literal in Order: broken
      A record precedes itself, for these elements of rows:
        desc = true
        a := Row{ID: 1}
        less(a, a) == true
      The order is circular, for these elements of rows:
        desc = true
        a := Row{ID: 1}
        b := Row{ID: 1}
        less(a, b) == true
        less(b, a) == true
    1 comparison: 0 passed, 1 broken, 0 unchecked
    `
  expect_run("rows", [("rows/rows.go", rows)], 1, printed)
}

const signed_and_mine = `
  package rows

  import "cmp"

  type Row struct {
    Owner string
    ID    int
  }

  var (
    sign int
    me   string
    desc bool
  )

  func compareIDs(a, b *Row) int { return sign * cmp.Compare(a.ID, b.ID) }

  func lessMineFirst(a, b Row) bool {
    if (a.Owner == me) != (b.Owner == me) {
      return a.Owner == me
    }
    if desc {
      return a.ID > b.ID
    }
    return a.ID < b.ID
  }
  `

test "multiplying by a setting, or comparing one with a field, is unchecked" with scenarios {
  printed = `
    rows/rows.go:16: compareIDs: unchecked: it depends on sign, which isn't part of the records
    rows/rows.go:18: lessMineFirst: unchecked: it depends on me, which isn't part of the records
    2 comparisons: 0 passed, 0 broken, 2 unchecked
    `
  expect_run("rows", [("rows/rows.go", signed_and_mine)], 3, printed)
}

test "values from --set are used as constants, in the order given" with scenarios {
  printed = `
    rows/rows.go:16: compareIDs: passed (ID), for sign = 1 or -1, if the record is never nil
    rows/rows.go:18: lessMineFirst: passed (Owner, ID), for any desc and me = "ann"
    2 comparisons: 2 passed, 0 broken, 0 unchecked
    `
  expect_run(
    "--set sign=1 --set me=ann --set sign=-1 --set sign=1 rows",
    [("rows/rows.go", signed_and_mine)],
    0,
    printed,
  )
}

test "--set leaves out other values, and needs one that the setting can hold" with scenarios {
  printed = `
    rows/rows.go:8: func literal in Query: passed (ID), for desc = false
    rows/rows.go:22: sorter.Less: unchecked: s.desc can't be maybe
    2 comparisons: 1 passed, 0 broken, 1 unchecked
    `
  expect_run(
    "--set desc=false --set s.desc=maybe --set limit=3 rows",
    [("rows/rows.go", two_directions)],
    3,
    printed,
  )
}

test "a given value is used as a constant, even beside a setting that may be anything" {
  (body, sets, expected) = each(
    (`return n * cmp.Compare(a.ID, b.ID) < 0`, "n=-1 n=0 n=2", "(ID), for n = -1 or 0 or 2"),
    (`return n < m && a.ID < b.ID`, "m=3", "(ID), for m = 3 and any n"),
    (`return n < m && a.ID < b.ID`, "n=3", "(ID), for any m and n = 3"),
    (`return int8(n) == 1 && a.ID < b.ID`, "n=1", "(ID), for n = 1"),
    (`return *reverse || a.ID < b.ID`, "*reverse=false", "(ID), for *reverse = false"),
  )

  expect with_body(body, sets) == "passed {expected}"
}

test "what only an untried combination does has no effect" {
  body = `if desc { return on || a.Rank == nil || a.ID < b.Age }; return *a.Rank < *b.Rank`
  expect with_body(body, "desc=false on=maybe")
    == "passed (Rank), for desc = false, if Rank is never nil"
}

test "a counterexample has only given values, even where they make no difference" {
  lines = with_body(`return col == "x" || n == 0 && a.ID < b.ID`, "col=y col=x n=7 n=8").lines()
  expect lines[2] == `    col = "x"` and lines[3] == "    n = 7"
}

test "--set doesn't make a setting of a float" {
  expect with_body(`return ratio < 1 && a.ID < b.ID`, "ratio=0")
    == "unchecked: it depends on ratio, which isn't part of the records"
}
