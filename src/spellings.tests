import ./fixtures { comparison_in, report_on }

const helpers = `
  var me string
  var desc bool
  func low(s string) string { return strings.ToLower(s) }
  func (o *Owner) GetName() string { if o != nil { return o.Name }; return "" }
  `

// The report on a function in which x and y are the records' lower-cased names.
fn with_lowered(body: Str) -> Text {
  report_on(comparison_in("""
    func less(a, b Row) bool \{ x, y := low(a.Name), low(b.Name); _, _ = x, y; {body} }
    {helpers}
    """))
}

// The records of each counterexample.
fn records(body: Str) -> Text {
  with_lowered(body).lines().filter_map(line => line.cut_text(":= Row").1).join(" ")
}

test "a lower-cased field may be used as the field may" {
  (body, expected) = each(
    (`return low(x) < strings.ToLower(low(y))`, "(Name)"),
    (`return bytes.Compare([]byte(x), []byte(y)) < 0`, "(Name)"),
    (`return low(string(a.Data)) < low(string(b.Data))`, "(Data)"),
    (`switch x { case "open", "été": return y != "open" && y != "été" }; return false`, "(Name)"),
    (`if a.ID != b.ID { return a.ID < b.ID }; return x < y`, "(ID, Name)"),
    (`if desc { x, y = y, x }; return x < y`, "(Name), for any desc"),
    (`return a.ID < b.ID`, "(ID)"),
  )

  expect with_lowered(body) == "passed {expected}"
}

test "the empty text that stands in for a missing field may be lower-cased" {
  expect with_lowered(`return low(a.Owner.GetName()) < low(b.Owner.GetName())`)
    == "passed (Owner.Name)"
}

test "lower-casing a setting or a constant is unchecked" {
  text = each(`low(me)`, `strings.ToLower(me)`, `low("Open")`, `low("open")`, `strings.ToLower("")`)
  expect with_lowered("return x == {text} && y != {text}")
    .starts_with("unchecked: it calls strings.ToLower (rows.go:")
}

test "a lower-cased field has no capitals" {
  expect with_lowered(`return x == "Open" || x >= "A" && x <= "Z" || x < y`) == "passed (Name)"
  expect records(`return x < "A" && y == "b"`).starts_with(`{Name: "1"} {Name: "a"} {Name: "b"}`)
}

test "a field may be compared both lower-cased and as it's stored" {
  body = each(
    `if x != y { return x < y }; return a.Name < b.Name`,
    `if a.Name == b.Name { return false }; return x < y`,
    `if a.Name == "" || b.Name == "" { return a.Name > b.Name }; return x < y`,
    `if a.Name == b.Name || b.Name == "Top" { return false }; return a.Name == "Top" || x < y`,
  )

  expect with_lowered(body) == "passed (Name)"
}

test "a name is empty in lower case just if it's stored empty" {
  body = each(
    `if a.Name == "" { return b.Name != "" }; return x < y`,
    `if x == y { return a.ID < b.ID }; return b.Name == "" || a.Name != "" && x < y`,
    `if a.Name == b.Name { return a.ID < b.ID }; return y == "" || x != "" && a.Name < b.Name`,
  )

  expect with_lowered(body).starts_with("passed (Name")
}

test "a counterexample spells one name in as many ways as it needs" {
  expect records(`if a.Name != b.Name { return x < y }; return a.ID < b.ID`)
    == `{ID: 1, Name: "a"} {ID: 1, Name: "A"} {ID: 2, Name: "a"}`
  expect records(`return x < y || a.Name < b.Name`).starts_with(`{Name: "a"} {Name: "B"}`)
  expect records(`return x == y && a.Name < b.Name && a.Name > "XA" && b.Name < "xb"`)
    == `{Name: "XB"} {Name: "xb"} {Name: "Xb"}`
}

test "a lower-cased field can't be compared with one that isn't" {
  body = each(`return x < b.Name`, `return a.Name == x`)
  expect with_lowered(body) == "unchecked: it lower-cases Name on just one side of a comparison"
}

test "a flaw that no real text shows is neither printed nor passed" {
  body = each(
    `return x == "É"`,
    `return x == "\xff"`,
    `return x == "1" && a.Name != "1"`,
    `return x == "é" && a.Name != "é"`,
  )

  expect with_lowered(body) == "unchecked: its order depends on just how Name is lower-cased"
}

test "a NaN is blamed only if it's needed" {
  expect with_lowered(`if x != y { return x < y }; return a.Score < b.Score`)
    .starts_with("broken, but only by a NaN")
  expect not with_lowered(`return x < y || a.Score < b.Score`).contains("NaN")
}
