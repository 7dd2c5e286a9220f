// Tests whether assignments to pointers are taken to make one variable of two settings.
import server/scenarios
import ./commands { expect_run }
import ./fixtures { all_verdicts, file }
import ./golang { File }

test "a function isn't called broken if two of its settings may be one variable" with scenarios {
  rows = `
    package rows

    import "sort"

    type Row struct{ ID int }

    type Order struct{ Desc bool }

    type Query struct{ Order Order }

    func Address(rows []Row, q Query) {
      o := &q.Order
      sort.Slice(rows, func(i, j int) bool {
        return o.Desc && rows[i].ID > rows[j].ID || !q.Order.Desc && rows[i].ID < rows[j].ID
      })
    }

    func Pointer(rows []Row, p *Order) {
      o := p
      sort.Slice(rows, func(i, j int) bool {
        return o.Desc && rows[i].ID > rows[j].ID || !p.Desc && rows[i].ID < rows[j].ID
      })
    }

    func Either(rows []Row, q Query) {
      o := &q.Order
      sort.Slice(rows, func(i, j int) bool {
        if o.Desc || q.Order.Desc {
          return rows[i].ID > rows[j].ID
        }
        return rows[i].ID < rows[j].ID
      })
    }
    `
  printed = `
    rows/rows.go:13: func literal in Address: unchecked: o.Desc and q.Order.Desc may be one variable
    rows/rows.go:20: func literal in Pointer: unchecked: o.Desc and p.Desc may be one variable
    rows/rows.go:27: func literal in Either: passed (ID), for any o.Desc and any q.Order.Desc
    3 comparisons: 1 passed, 0 broken, 2 unchecked
    `
  expect_run("rows", [("rows/rows.go", rows)], 3, printed)
}

test "a pointer to one field leaves the settings in another separate" with scenarios {
  rows = `
    package rows

    import "sort"

    type Row struct{ ID int }

    type Order struct{ Desc bool }

    type Query struct{ First, Second Order }

    func Keys(rows []Row, q Query) {
      o := &q.First
      sort.Slice(rows, func(i, j int) bool {
        return o.Desc && rows[i].ID > rows[j].ID || !q.Second.Desc && rows[i].ID < rows[j].ID
      })
    }
    `
  printed = `
    rows/rows.go:13: func literal in Keys: broken
      The order is circular, for these elements of rows:
        o.Desc = true
        q.Second.Desc = false
        a := Row{ID: 2}
        b := Row{ID: 1}
        less(a, b) == true
        less(b, a) == true
      The ties are inconsistent, for these elements of rows:
        o.Desc = true
        q.Second.Desc = false
        a := Row{ID: 2}
        b := Row{ID: 1}
        c := Row{ID: 2}
        less(a, b) == true
        less(b, c) == true
        less(a, c) == false
        less(c, a) == false
    1 comparison: 0 passed, 1 broken, 0 unchecked
    `
  expect_run("rows", [("rows/rows.go", rows)], 1, printed)
}

const orders =
  `type Order struct{ Desc bool; Next *Order }; var q, r Order; var o, p *Order; var keys []Order`

// The verdict on a function that's broken just if these two can differ.
fn verdict_with(one: Str, other: Str, beside: [File]) -> Text {
  less = "func less(a, b int) bool \{ return {one} && a > b || !{other} && a < b }"
  all_verdicts(
    [file("a.go", "package db; {orders}; {less}"), file("go.mod", "module db")] + beside
  )[0]
}

test "two settings are one only by assignments, wherever those are in this machine's build" {
  (code, is_shared) = each(
    (`func f() { o, p = &q, &q }`, true),
    (`var m = &q; func f() { o = m }; func g() { p = &q }`, true),
    (`func f() { m := new(Order); o = m; p = m }`, true),
    (`func f(m *Order) { m.Next = p; o = m.Next }`, true),
    (`func f() { m := &o; *m = p }`, true),
    (`func f(n int) { o, p = &keys[n], &keys[1] }`, true),
    (`func f(m map[string]*Order) { o, _ = m["id"]; p = m["id"] }`, true),
    (`func f(m map[string]*Order) { o, p = m["id"], m["name"] }`, false),
    (`func f() { o, p = &keys[0], &keys[1] }`, false),
    (`func f() { o, p = &q, &r }`, false),
    (`func f() { m := o; m = p; _ = m }`, false),
    (`func f() { o, p = &Order{}, &Order{} }`, false),
    (`func f() { m := q; o, p = &m, &q; *o = *p }`, false),
    (`func f() { o = o.Next; p = p.Next }`, false),
    (`func f(m *Order) { o = m }; func g() { f(p) }`, false),
    (`func f() *Order { return p }; func g() { o = f() }`, false),
  )

  (name, is_built) = each(("b.go", true), ("b_plan9.go", false))
  expect verdict_with("p.Desc", "o.Desc", [file(name, "package db; {code}")])
    == if is_shared and is_built {
      "unchecked: o.Desc and p.Desc may be one variable"
    } else {
      "broken"
    }
}

test "a pointer may be given something that's hundreds of steps into a variable" {
  far = "q{".Next".repeat(300)}"
  code = "package db; func f() \{ o = {far}; p = {far} }"
  expect verdict_with("p.Desc", "o.Desc", [file("b.go", code)])
    == "unchecked: o.Desc and p.Desc may be one variable"
}

test "another package's assignments count, and so do a tagged file's for its own functions" {
  config = `package config; var Desc bool; var Reverse = &Desc`
  less = `
    package db; import "db/config"
    var own = config.Reverse
    func less(a, b int) bool { return *own && a > b || !config.Desc && a < b }
    `
  files = [
    file("go.mod", "module db"),
    file("config/config.go", config),
    file(each("b.go", "b_plan9.go"), less),
  ]

  expect all_verdicts([file("a.go", "package db")] + files)
    == ["unchecked: *own and config.Desc may be one variable"]
}

test "the first pair that's named is by the order in which settings are listed" {
  source = `
    func run(z, y, x bool) {
      d, c, b, a := &y, &y, &z, &z
      less := func(i, j int) bool { return *d && *c && z && *b && *a && x }
      _ = less
    }
    `
  expect all_verdicts([file("a.go", "package db\n{source}")])
    == ["unchecked: *a and *b may be one variable"]
}
