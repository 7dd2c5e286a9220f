// Tests which methods are getters, whose test of the whole record against nil doesn't count.
import server/scenarios
import ./commands { expect_run }
import ./fixtures { comparison_in, report_on }

test "a nil record that IsNull puts first precedes itself" with scenarios {
  cells = `
    package rows

    type Cell struct{ N int }

    func (c *Cell) IsNull() bool { return c == nil }

    func lessCells(a, b *Cell) bool {
      if a.IsNull() {
        return true
      }
      if b.IsNull() {
        return false
      }
      return a.N < b.N
    }
    `
  printed = `
    rows/cells.go:7: lessCells: broken
      A record precedes itself:
        a := (*Cell)(nil)
        less(a, a) == true
      The order is circular:
        a := (*Cell)(nil)
        b := (*Cell)(nil)
        less(a, b) == true
        less(b, a) == true
    1 comparison: 0 passed, 1 broken, 0 unchecked
    `
  expect_run("rows", [("rows/cells.go", cells)], 1, printed)
}

test "a getter's nil test is passed over, and another bool method's isn't" with scenarios {
  cells = `
    package rows

    type Cell struct {
      N      int
      Pinned bool
      Note   *string
    }

    func (c *Cell) present() bool   { return c != nil }
    func (c *Cell) GetPinned() bool { return c != nil && c.Pinned }
    func (c *Cell) HasNote() bool   { return c != nil && c.Note != nil }
    func (c *Cell) Key() int {
      if c == nil {
        return 0
      }
      return c.N
    }

    func lessNullsFirst(a, b *Cell) bool {
      if !a.present() || !b.present() {
        return b.present()
      }
      return a.N < b.N
    }

    func lessPinnedFirst(a, b *Cell) bool {
      if a.GetPinned() != b.GetPinned() {
        return a.GetPinned()
      }
      return a.N < b.N
    }

    func lessNotesFirst(a, b *Cell) bool {
      if a.HasNote() != b.HasNote() {
        return a.HasNote()
      }
      return a.N < b.N
    }

    func lessByKey(a, b *Cell) bool { return a.Key() < b.Key() }
    `
  printed = `
    rows/cells.go:19: lessNullsFirst: passed (N)
    rows/cells.go:26: lessPinnedFirst: passed (Pinned, N), if the record is never nil
    rows/cells.go:33: lessNotesFirst: passed (Note, N), if the record is never nil
    rows/cells.go:40: lessByKey: passed (N), if the record is never nil
    4 comparisons: 4 passed, 0 broken, 0 unchecked
    `
  expect_run("rows", [("rows/cells.go", cells)], 0, printed)
}

test "a record that only a getter tests for nil is tried as nil, or else the pass says so" {
  expect report_on(comparison_in(`
    func less(a, b *Row) bool { return a.hasNone() }
    func (r *Row) hasNone() bool { return r == nil }
    `))
    == "passed (no fields), if the record is never nil"
  expect report_on(comparison_in(`
    type Blob []byte
    func less(a, b Blob) bool { return a.hasNone() }
    func (b Blob) hasNone() bool { return b == nil }
    `))
    .starts_with("broken\n  A record precedes itself:\n    a := (Blob)(nil)\n")
}

test "a method's nil test counts as the comparison's own, unless the method is a getter" {
  getters = "Get get GET GetX getX GETNote GET_X get_x Get2 Has has HAS HasX hasID HASNote _hasX"
  others = "IsNull null Hash hashed HASH HASHED Getaway Hasé Target forget IDHas isGet X_get 空Has"
  names = getters.words().list() + others.words().list()
  name = names[each(0..names.size)]

  (result, body, use, returns_bool) = each(
    ("bool", "return r == nil", "return a.$()", true),
    ("(is bool)", "is = nil != r; return", "return !a.$()", true),
    ("Truth", "switch r \{ case nil: return true }; return false", "return bool(a.$())", true),
    ("int", "if r == nil \{ return 1 }; return 0", "return a.$() == 1", false),
    ("(bool, int)", "return r == nil, 0", "is, _ := a.$(); return is", false),
  )

  report = report_on(comparison_in("""
    func less(a, b *Row) bool \{ {use.replace("$", name)} }
    func (r *Row) {name}() {result} \{ {body} }
    type Truth bool
    """))

  if returns_bool and others.words().has(name) {
    expect report == report_on(comparison_in(`func less(a, b *Row) bool { return a == nil }`))
  } else {
    expect report == "passed (no fields), if the record is never nil"
  }
}

test "a nil test counts by the method that makes it, and not by the one that calls that" {
  (outer, inner, verdict) = each(("HasNone", "isNull", "broken"), ("isNull", "HasNone", "passed"))
  expect report_on(comparison_in("""
    func less(a, b *Row) bool \{ return a.{outer}() }
    func (r *Row) {outer}() bool \{ return r.{inner}() }
    func (r *Row) {inner}() bool \{ return r == nil }
    """))
    .starts_with(verdict)
}
