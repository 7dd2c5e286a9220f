// Tests how a counterexample's records are written as Go.
import server/scenarios
import ./commands { expect_run }
import ./fixtures { comparison_in, comparisons_in, file, less, report_on }

test "a NaN is written in its field's type" {
  expect report_on(comparison_in(`func less(a, b Row) bool { return a.Weight < b.Weight }`)) == """
    broken, but only by a NaN
      The ties are inconsistent:
        a := Row\{Weight: 1}
        b := Row\{Weight: float32(math.NaN())}
        c := Row\{Weight: 2}
        less(a, b) == false
        less(b, a) == false
        less(b, c) == false
        less(c, b) == false
        less(a, c) == true
    """
}

test "records that aren't structs are given their type, and a slice is named" {
  source =
    `type kinds []Kind; func (s kinds) Less(i, j int) bool { return s[i] == 200 && s[j] >= 200 }`
  expect report_on(comparison_in(source)).starts_with("""
    broken
      A record precedes itself, for these elements of s:
        a := Kind(200)
        less(a, a) == true
    """)
}

test "extreme values are written exactly" {
  (condition, record) = each(
    (`a.Score > math.MaxFloat64`, `Row{Score: math.Inf(1)}`),
    (`a.Weight == (0.1)`, `Row{Weight: 0.1}`),
    (`a.ID < math.MinInt64 + 1`, `Row{ID: -9223372036854775808}`),
    (`a.Name > "x" && a.Name < "x\x00\x00"`, `Row{Name: "x\x00"}`),
    (`a.Index == 7`, `Row{Key: Key{Index: 7}}`),
    (`a.At.IsZero()`, `Row{At: time.Time{}}`),
    (`a.Data != nil && bytes.Equal(a.Data, nil)`, `Row{Data: []byte("")}`),
    (`true`, `Row{}`),
  )

  expect report_on(less("return {condition}")).lines()[2] == "    a := {record}"
}

test "pointers are written as nil, or with all that the function reaches through them" {
  source = `func less(a, b *Row) bool { _ = a.Owner.Name; return b != nil && *a.Rank < *b.Rank }`
  expect report_on(comparison_in(source)) == """
    broken
      The comparison panics:
        a := (*Row)(nil)
        b := &Row\{Rank: &[]int\{1}[0], Owner: new(Owner)}
        less(a, b) panics
    """
}

test "the types of variables from outside don't change what a record's are called" {
  source = `type Alias = Row; var pin Alias; func less(a, b Row) bool { _ = pin; return a.Done }`
  expect report_on(comparison_in(source)).lines()[2] == "    a := Row\{Done: true}"
}

test "another package's private struct is set after the record's literal" with scenarios {
  go_mod = `
    module db

    go 1.23
    `
  store = `
    package store

    type meta struct{ Seq int }

    type Row struct{ Meta meta }
    `
  query = `
    package query

    import "db/store"

    func lessRows(a, b store.Row) bool { return a.Meta.Seq <= b.Meta.Seq }
    `
  printed = `
    db/query/query.go:5: lessRows: broken
      A record precedes itself:
        a := store.Row{}
        a.Meta.Seq = 1
        less(a, a) == true
      The order is circular:
        a := store.Row{}
        a.Meta.Seq = 1
        b := store.Row{}
        b.Meta.Seq = 1
        less(a, b) == true
        less(b, a) == true
    1 comparison: 0 passed, 1 broken, 0 unchecked
    `
  expect_run(
    "db",
    [("db/go.mod", go_mod), ("db/store/store.go", store), ("db/query/query.go", query)],
    1,
    printed,
  )
}

// The lines that make the first record of a counterexample.
fn record_lines(types: Str, condition: Str) -> List<Text> {
  query = "package db; import \"db/store\"; func less(a, b store.Row) bool \{ return {condition} }"
  store = "package store; type meta struct\{ Seq int }; {types}"
  files = [file("go.mod", "module db"), file("query.go", query), file("store/store.go", store)]
  lines = report_on(comparisons_in(files)[0]).lines().map(line => copy line.trim())
  copy lines[2..lines.find("less(a, a) == true") else panic("it precedes itself")]
}

test "a private struct's values come after the literal, in the order that they're declared" {
  types = `
    type Owner struct{ Name string; Meta meta }
    type inner struct{ Rank *int; Owner *Owner; Key struct{ ID int } }
    type Row struct{ Meta meta; ID int; Inner inner }
    `
  condition = """
    a.Inner.Key.ID == 1 && a.Inner.Owner.Meta.Seq == 2 && a.Inner.Owner.Name == "x" &&
    a.Inner.Rank == nil && a.ID == 3 && a.Meta.Seq == 4
    """
  expect record_lines(types, condition) == [
    `a := store.Row{ID: 3}`,
    `a.Meta.Seq = 4`,
    `a.Inner.Rank = nil`,
    `a.Inner.Owner = &store.Owner{Name: "x"}`,
    `a.Inner.Owner.Meta.Seq = 2`,
    `a.Inner.Key.ID = 1`,
  ]
}

test "any other record is one literal, even if that has to name something private" {
  (types, condition, literal) = each(
    (`type Row struct{ Meta *meta }`, `a.Meta == nil`, `Meta: nil`),
    (`type Row struct{ Meta *meta }`, `a.Meta.Seq == 1`, `Meta: &store.meta{Seq: 1}`),
    (`type Row struct{ meta }`, `a.Seq == 1`, `meta: store.meta{Seq: 1}`),
    (`type Meta = meta; type Row struct{ M Meta }`, `a.M.Seq == 1`, `M: store.Meta{Seq: 1}`),
    (`type kind int; type Row struct{ Kind kind }`, `a.Kind == 1`, `Kind: 1`),
    (`type Row struct{ M struct{ N int } }`, `a.M.N == 1`, `M: struct{N int}{N: 1}`),
  )

  expect record_lines(types, condition) == ["a := store.Row\{{literal}}"]
}

test "a private struct of the function's own package stays in the literal" {
  source = `
    package db; type meta struct{ Seq int }; type Row struct{ Meta meta }
    func less(a, b Row) bool { return a.Meta.Seq == 1 }
    `
  expect report_on(comparisons_in([file("rows.go", source)])[0]).lines()[2]
    == "    a := Row\{Meta: meta\{Seq: 1}}"
}
