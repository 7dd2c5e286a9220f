// Tests comparisons that lower-case a field.
import server/scenarios
import ./commands { expect_run }
import ./fixtures { comparison_in, report_on }

const helpers = `
  var me string
  var desc bool
  func low(s string) string { return strings.ToLower(s) }
  func (o *Owner) GetName() string { if o != nil { return o.Name }; return "" }
  `

// The report on a function in which x and y are the records' lower-cased names.
fn with_lowered(body: Str) -> Text {
  report_on(comparison_in("""
    func less(a, b Row) bool \{ x, y := low(a.Name), low(b.Name); _, _ = x, y; {body} }
    {helpers}
    """))
}

// The records of each counterexample.
fn records(body: Str) -> Text {
  with_lowered(body).lines().filter_map(line => line.cut_text(":= Row").1).join(" ")
}

test "a lower-cased field may be used as the field may" {
  (body, expected) = each(
    (`return low(x) < strings.ToLower(low(y))`, "(Name)"),
    (`return bytes.Compare([]byte(x), []byte(y)) < 0`, "(Name)"),
    (`return low(string(a.Data)) < low(string(b.Data))`, "(Data)"),
    (`switch x { case "open", "été": return y != "open" && y != "été" }; return false`, "(Name)"),
    (`if a.ID != b.ID { return a.ID < b.ID }; return x < y`, "(ID, Name)"),
    (`if desc { x, y = y, x }; return x < y`, "(Name), for any desc"),
    (`return a.ID < b.ID`, "(ID)"),
  )

  expect with_lowered(body) == "passed {expected}"
}

test "a string, or a type defined from one, may be lower-cased" with scenarios {
  rows = `
    package rows

    import (
      "cmp"
      "strings"
    )

    type Code string

    type Row struct {
      Name string
      Code Code
      ID   int
    }

    func lessByName(a, b Row) bool {
      return strings.ToLower(a.Name) < strings.ToLower(b.Name)
    }

    func compareByCode(a, b Row) int {
      x, y := strings.ToLower(string(a.Code)), strings.ToLower(string(b.Code))
      return cmp.Or(strings.Compare(y, x), cmp.Compare(a.ID, b.ID))
    }
    `
  printed = `
    rows/rows.go:16: lessByName: passed (Name)
    rows/rows.go:20: compareByCode: passed (Code, ID)
    2 comparisons: 2 passed, 0 broken, 0 unchecked
    `
  expect_run("rows", [("rows/rows.go", rows)], 0, printed)
}

test "an sql.NullString's text may be lower-cased, in either direction" with scenarios {
  rows = `
    package rows

    import (
      "cmp"
      "database/sql"
      "slices"
      "strings"
    )

    type Row struct {
      City sql.NullString
      ID   int
    }

    func Query(rows []Row, desc bool) {
      slices.SortFunc(rows, func(a, b Row) int {
        if a.City.Valid != b.City.Valid {
          if a.City.Valid {
            return -1
          }
          return 1
        }
        c := 0
        if a.City.Valid {
          c = cmp.Compare(strings.ToLower(a.City.String), strings.ToLower(b.City.String))
        }
        if desc {
          c = -c
        }
        return cmp.Or(c, cmp.Compare(a.ID, b.ID))
      })
    }
    `
  printed = `
    rows/rows.go:16: func literal in Query: passed (City.String, ID), for any desc
    1 comparison: 1 passed, 0 broken, 0 unchecked
    `
  expect_run("rows", [("rows/rows.go", rows)], 0, printed)
}

test "a lower-cased field may be compared with a constant" with scenarios {
  rows = `
    package rows

    import (
      "strings"
    )

    type Row struct {
      Status string
      ID     int
    }

    func isOpen(r Row) bool { return strings.ToLower(r.Status) == "open" }

    func lessOpenFirst(a, b Row) bool {
      if isOpen(a) != isOpen(b) {
        return isOpen(a)
      }
      return a.ID < b.ID
    }
    `
  printed = `
    rows/rows.go:14: lessOpenFirst: passed (Status, ID)
    1 comparison: 1 passed, 0 broken, 0 unchecked
    `
  expect_run("rows", [("rows/rows.go", rows)], 0, printed)
}

test "strings.ToLower is known under any import, in other packages and in tagged files"
    with scenarios {
  text = `
    package text
    import . "strings"
    type Row struct{ Name string }
    func (r Row) Key() string { return ToLower(r.Name) }
    `
  rows = `
    package db
    import ("example.com/db/text"; s "strings"; strings "bytes")
    func lessByKey(a, b text.Row) bool { return a.Key() < s.ToLower(b.Name) }
    func lessBytes(a, b []byte) bool { return string(strings.ToLower(a)) < string(b) }
    `
  tagged = `
    //go:build integration
    package db
    import "example.com/db/text"
    func lessReversed(a, b text.Row) bool { return lessByKey(b, a) }
    `
  printed = `
    db/rows.go:3: lessByKey: passed (Name)
    db/rows.go:4: lessBytes: unchecked: it calls strings.ToLower (db/rows.go:4)
    db/rows_test.go:4: lessReversed: passed (Name)
    3 comparisons: 2 passed, 0 broken, 1 unchecked
    `
  files: List<(Str, [u8])> = [
    ("db/go.mod", "module example.com/db"),
    ("db/text/text.go", text),
    ("db/rows.go", rows),
    ("db/rows_test.go", tagged),
  ]

  expect_run("db", files, 3, printed)
}

test "the empty text that stands in for a missing field may be lower-cased" {
  expect with_lowered(`return low(a.Owner.GetName()) < low(b.Owner.GetName())`)
    == "passed (Owner.Name)"
}

test "lower-casing a setting or a constant is unchecked" {
  text = each(`low(me)`, `strings.ToLower(me)`, `low("Open")`, `low("open")`, `strings.ToLower("")`)
  expect with_lowered("return x == {text} && y != {text}")
    .starts_with("unchecked: it calls strings.ToLower (rows.go:")
}

test "a lower-cased field has no capitals" {
  expect with_lowered(`return x == "Open" || x >= "A" && x <= "Z" || x < y`) == "passed (Name)"
  expect records(`return x < "A" && y == "b"`).starts_with(`{Name: "1"} {Name: "a"} {Name: "b"}`)
}

test "a field may be compared both lower-cased and as it's stored" {
  body = each(
    `if x != y { return x < y }; return a.Name < b.Name`,
    `if a.Name == b.Name { return false }; return x < y`,
    `if a.Name == "" || b.Name == "" { return a.Name > b.Name }; return x < y`,
    `if a.Name == b.Name || b.Name == "Top" { return false }; return a.Name == "Top" || x < y`,
  )

  expect with_lowered(body) == "passed (Name)"
}

test "a name is empty in lower case just if it's stored empty" {
  body = each(
    `if a.Name == "" { return b.Name != "" }; return x < y`,
    `if x == y { return a.ID < b.ID }; return b.Name == "" || a.Name != "" && x < y`,
    `if a.Name == b.Name { return a.ID < b.ID }; return y == "" || x != "" && a.Name < b.Name`,
  )

  expect with_lowered(body).starts_with("passed (Name")
}

test "a counterexample for a lower-cased field has the values to store" with scenarios {
  rows = `
    package rows

    import (
      "strings"
    )

    type Row struct {
      Name string
    }

    func lessByName(a, b Row) bool {
      return strings.ToLower(a.Name) <= strings.ToLower(b.Name)
    }
    `
  printed = `
    rows/rows.go:11: lessByName: broken
      A record precedes itself:
        a := Row{Name: "a"}
        less(a, a) == true
      The order is circular:
        a := Row{Name: "a"}
        b := Row{Name: "a"}
        less(a, b) == true
        less(b, a) == true
    1 comparison: 0 passed, 1 broken, 0 unchecked
    `
  expect_run("rows", [("rows/rows.go", rows)], 1, printed)
}

test "a helper may lower-case a field behind a pointer" with scenarios {
  rows = `
    package rows

    import (
      "strings"
    )

    type Row struct {
      Title *string
      ID    int
    }

    func fold(s *string) string { return strings.ToLower(*s) }

    func lessByTitle(a, b Row) bool {
      if a.Title != nil && b.Title != nil {
        return fold(a.Title) < fold(b.Title)
      }
      return a.ID < b.ID
    }
    `
  printed = `
    rows/rows.go:14: lessByTitle: broken
      The order is circular:
        a := Row{Title: nil, ID: 2}
        b := Row{Title: &[]string{"a"}[0], ID: 3}
        c := Row{Title: &[]string{"b"}[0], ID: 1}
        less(a, b) == true
        less(b, c) == true
        less(c, a) == true
      The ties are inconsistent:
        a := Row{Title: nil, ID: 1}
        b := Row{Title: &[]string{"a"}[0], ID: 2}
        c := Row{Title: &[]string{"b"}[0], ID: 1}
        less(a, b) == true
        less(b, c) == true
        less(a, c) == false
        less(c, a) == false
    1 comparison: 0 passed, 1 broken, 0 unchecked
    `
  expect_run("rows", [("rows/rows.go", rows)], 1, printed)
}

test "a counterexample spells one name in as many ways as it needs" {
  expect records(`if a.Name != b.Name { return x < y }; return a.ID < b.ID`)
    == `{ID: 1, Name: "a"} {ID: 1, Name: "A"} {ID: 2, Name: "a"}`
  expect records(`return x < y || a.Name < b.Name`).starts_with(`{Name: "a"} {Name: "B"}`)
  expect records(`return x == y && a.Name < b.Name && a.Name > "XA" && b.Name < "xb"`)
    == `{Name: "XB"} {Name: "xb"} {Name: "Xb"}`
}

test "a lower-cased field can't be compared with one that isn't" {
  body = each(`return x < b.Name`, `return a.Name == x`)
  expect with_lowered(body) == "unchecked: it lower-cases Name on just one side of a comparison"
}

test "different fields, ToUpper and EqualFold are still unchecked" with scenarios {
  rows = `
    package rows

    import (
      "strings"
    )

    type Row struct {
      Name, Title string
    }

    func lessAcross(a, b Row) bool {
      return strings.ToLower(a.Name) < strings.ToLower(b.Title)
    }

    func lessUpper(a, b Row) bool {
      return strings.ToUpper(a.Name) < strings.ToUpper(b.Name)
    }

    func lessFolded(a, b Row) bool {
      return !strings.EqualFold(a.Name, b.Name) && a.Title < b.Title
    }
    `
  printed = `
    rows/rows.go:11: lessAcross: unchecked: it compares Name with Title, a different field
    rows/rows.go:15: lessUpper: unchecked: it calls strings.ToUpper (rows/rows.go:16)
    rows/rows.go:19: lessFolded: unchecked: it calls strings.EqualFold (rows/rows.go:20)
    3 comparisons: 0 passed, 0 broken, 3 unchecked
    `
  expect_run("rows", [("rows/rows.go", rows)], 3, printed)
}

test "a flaw that no real text shows is neither printed nor passed" {
  body = each(
    `return x == "É"`,
    `return x == "\xff"`,
    `return x == "1" && a.Name != "1"`,
    `return x == "é" && a.Name != "é"`,
  )

  expect with_lowered(body) == "unchecked: its order depends on just how Name is lower-cased"
}

test "a NaN is blamed only if it's needed" {
  expect with_lowered(`if x != y { return x < y }; return a.Score < b.Score`)
    .starts_with("broken, but only by a NaN")
  expect not with_lowered(`return x < y || a.Score < b.Score`).contains("NaN")
}
