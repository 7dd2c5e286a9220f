// These tests run the real main, and the real Go, on a simulated machine.
import server/scenarios { CommandResult, run_command }
import ./commands { expect_run }

const good = "package db\nfunc lessInts(a, b int) bool \{ return a < b }\n"
const bad = "package db\nfunc lessNames(a, b string) bool \{ return a <= b }\n"
const odd = "package db\nfunc lessSizes(a, b string) bool \{ return len(a) < len(b) }\n"
const lookalike = "package db\nfunc ordered(a, b int) bool \{ return a > b }\n"

fn with_tool(scene: fn()) {
  files: List<(Str, [u8])> = [
    ("db/good.go", good),
    ("db/inner/bad.go", bad),
    ("db/odd.go", odd),
    ("db/notes.txt", bad),
    ("db/vendor/bad.go", bad),
    ("db/testdata/bad.go", bad),
    ("db/.git/bad.go", bad),
    ("db/_bad.go", bad),
    ("lookalike.go", lookalike),
    ("damaged.go", "package db\nfunc ("),
  ]

  scenarios.run(main, autostart: false, files: files, scene)
}

test "a folder is searched as the go command would, and a broken function exits with 1"
    with scenarios {
  with_tool(() => {
    expect run_command("db/") == CommandResult {
      exit_code: 1,
      stdout: """
        db/good.go:2: lessInts: passed (the record)
        db/inner/bad.go:2: lessNames: broken
          A record precedes itself:
            a := string("a")
            less(a, a) == true
          The order is circular:
            a := string("a")
            b := string("a")
            less(a, b) == true
            less(b, a) == true
        db/odd.go:2: lessSizes: unchecked: it calls len (db/odd.go:2)
        3 comparisons: 1 passed, 1 broken, 1 unchecked

        """,
    }
  })
}

test "it exits with 0 only if something was checked and everything passed" with scenarios {
  with_tool(() => {
    expect run_command("db/good.go").exit_code == 0
    expect run_command("db/good.go db/odd.go").exit_code == 3
    expect run_command("lookalike.go") == CommandResult {
      exit_code: 3,
      stdout: """
        0 comparisons: 0 passed, 0 broken, 0 unchecked
        1 other function has a comparison's parameters and result. To check those too, add --all.

        """,
    }

    expect run_command("--all lookalike.go").exit_code == 0
  })
}

test "a file that's named twice is checked once" with scenarios {
  with_tool(() => {
    expect run_command("db/good.go ./db/good.go") == run_command("db/good.go")
  })
}

test "a missing file, a syntax error or a wrong command line exits with 2" with scenarios {
  with_tool(() => {
    expect run_command("x")
      == CommandResult { exit_code: 2, stderr: "sortprover: \"x\": no such file or folder\n" }
    expect run_command("").exit_code == 2

    damaged = run_command("damaged.go db/good.go")
    expect damaged.exit_code == 2 and damaged.stderr.starts_with("sortprover: damaged.go:2:")
    expect damaged.stdout.starts_with("db/good.go:2: lessInts: passed")
  })
}

test "--set without a name and an = is a wrong command line" with scenarios {
  arguments = each("--set desc db", "--set =true db", "--set = db", "db --set")
  with_tool(() => {
    wrong = run_command(arguments)
    expect wrong.exit_code == 2 and wrong.stdout == "" and wrong.stderr.contains("--set")
  })
}

test "a value from --set is all that follows the first =, even if that's nothing" with scenarios {
  rows = `package rows; var me string; func less(a, b string) bool { return a == me && b != me }`
  printed = `
    rows.go:1: less: passed (the record), for me = "a=b" or "" or "-x"
    1 comparison: 1 passed, 0 broken, 0 unchecked
    `
  expect_run("--set me=a=b --set me= --set=me=-x rows.go", [("rows.go", rows)], 0, printed)
}

test "a literal that indexes some other slice than its sort's is unchecked" with scenarios {
  rows = `
    package rows

    import "sort"

    type Row struct {
      Name string
      ID   int
    }

    func Copy(rows []Row) []Row {
      sorted := append([]Row(nil), rows...)
      sort.Slice(sorted, func(i, j int) bool { return rows[i].Name < rows[j].Name })
      return sorted
    }

    func Rank(order, scores []int) {
      sort.SliceStable(order, func(i, j int) bool { return scores[i] < scores[j] })
    }

    func Tail(rows []Row) {
      sort.Slice(rows[1:], func(i, j int) bool { return rows[i].ID < rows[j].ID })
    }

    func Verify(want, got []Row) (bool, int) {
      less := func(i, j int) bool { return want[i].ID < want[j].ID }
      return sort.SliceIsSorted(got, less), len(got)
    }
    `
  printed = `
    rows/rows.go:12: func literal in Copy: unchecked: it indexes rows, but the sort is given sorted (rows/rows.go:12)
    rows/rows.go:17: func literal in Rank: unchecked: it indexes scores, but the sort is given order (rows/rows.go:17)
    rows/rows.go:21: func literal in Tail: unchecked: it indexes rows, but the sort is given rows[1:] (rows/rows.go:21)
    rows/rows.go:25: func literal in Verify: unchecked: it indexes want, but the sort is given got (rows/rows.go:26)
    4 comparisons: 0 passed, 0 broken, 4 unchecked
    `
  expect_run("rows", [("rows/rows.go", rows)], 3, printed)
}

test "a literal may index its sort's slice through a field, a cut, a pointer or a helper"
    with scenarios {
  rows = `
    package rows

    import "sort"

    type Row struct {
      Name string
      ID   int
    }

    type Table struct{ rows []Row }

    func (t *Table) inOrder(i, j int) bool { return t.rows[i].ID < t.rows[j].ID }

    func Field(table *Table) {
      sort.Slice(table.rows, func(i, j int) bool { return table.rows[i].Name < table.rows[j].Name })
    }

    func Method(table *Table) {
      sort.Slice(table.rows, table.inOrder)
    }

    func Head(rows []Row, n int) {
      sort.Slice(rows[:n], func(i, j int) bool { return rows[i].ID < rows[j].ID })
    }

    func Pointer(rows *[]Row) {
      sort.Slice(*rows, func(i, j int) bool { return (*rows)[i].ID < (*rows)[j].ID })
    }

    func Helper(table *Table) {
      sort.Slice(table.rows, func(i, j int) bool { return table.inOrder(j, i) })
    }
    `
  printed = `
    rows/rows.go:12: Table.inOrder: passed (ID)
    rows/rows.go:15: func literal in Field: passed (Name)
    rows/rows.go:23: func literal in Head: passed (ID)
    rows/rows.go:27: func literal in Pointer: passed (ID)
    rows/rows.go:31: func literal in Helper: passed (ID)
    5 comparisons: 5 passed, 0 broken, 0 unchecked
    `
  expect_run("rows", [("rows/rows.go", rows)], 0, printed)
}

test "comparing only positions is unchecked, and comparing two integers isn't" with scenarios {
  rows = `
    package rows

    import (
      "slices"
      "sort"
    )

    type Row struct{ ID int }

    func Reverse(rows []Row) {
      sort.Slice(rows, func(i, j int) bool { return i > j })
    }

    func ascending(a, b int) bool { return a < b }

    func Numbers(nums []int) {
      sort.SliceStable(nums, ascending)
      slices.SortFunc(nums, compareInts)
    }

    type byID []Row

    func (s byID) Len() int           { return len(s) }
    func (s byID) Swap(i, j int)      { s[i], s[j] = s[j], s[i] }
    func (s byID) Less(i, j int) bool { return i < j }

    type IntOrder struct{}

    func (IntOrder) Less(i, j int) bool { return i < j }

    func compareInts(i, j int) int {
      if i < j {
        return -1
      }
      if i > j {
        return 1
      }
      return 0
    }
    `
  printed = `
    rows/rows.go:11: func literal in Reverse: unchecked: it compares positions, and not only records
    rows/rows.go:14: ascending: unchecked: it compares positions, and not only records
    rows/rows.go:25: byID.Less: unchecked: it compares positions, and not only records
    rows/rows.go:29: IntOrder.Less: passed (the record)
    rows/rows.go:31: compareInts: passed (the record)
    5 comparisons: 2 passed, 0 broken, 3 unchecked
    `
  expect_run("rows", [("rows/rows.go", rows)], 3, printed)
}

test "a function isn't called broken if two of its settings may be one variable" with scenarios {
  rows = `
    package rows

    import "sort"

    type Row struct{ ID int }

    type Order struct{ Desc bool }

    type Query struct{ Order Order }

    func Address(rows []Row, q Query) {
      o := &q.Order
      sort.Slice(rows, func(i, j int) bool {
        return o.Desc && rows[i].ID > rows[j].ID || !q.Order.Desc && rows[i].ID < rows[j].ID
      })
    }

    func Pointer(rows []Row, p *Order) {
      o := p
      sort.Slice(rows, func(i, j int) bool {
        return o.Desc && rows[i].ID > rows[j].ID || !p.Desc && rows[i].ID < rows[j].ID
      })
    }

    func Either(rows []Row, q Query) {
      o := &q.Order
      sort.Slice(rows, func(i, j int) bool {
        if o.Desc || q.Order.Desc {
          return rows[i].ID > rows[j].ID
        }
        return rows[i].ID < rows[j].ID
      })
    }
    `
  printed = `
    rows/rows.go:13: func literal in Address: unchecked: o.Desc and q.Order.Desc may be one variable
    rows/rows.go:20: func literal in Pointer: unchecked: o.Desc and p.Desc may be one variable
    rows/rows.go:27: func literal in Either: passed (ID), for any o.Desc and any q.Order.Desc
    3 comparisons: 1 passed, 0 broken, 2 unchecked
    `
  expect_run("rows", [("rows/rows.go", rows)], 3, printed)
}

test "a pointer to one field leaves the settings in another separate" with scenarios {
  rows = `
    package rows

    import "sort"

    type Row struct{ ID int }

    type Order struct{ Desc bool }

    type Query struct{ First, Second Order }

    func Keys(rows []Row, q Query) {
      o := &q.First
      sort.Slice(rows, func(i, j int) bool {
        return o.Desc && rows[i].ID > rows[j].ID || !q.Second.Desc && rows[i].ID < rows[j].ID
      })
    }
    `
  printed = `
    rows/rows.go:13: func literal in Keys: broken
      The order is circular, for these elements of rows:
        o.Desc = true
        q.Second.Desc = false
        a := Row{ID: 2}
        b := Row{ID: 1}
        less(a, b) == true
        less(b, a) == true
      The ties are inconsistent, for these elements of rows:
        o.Desc = true
        q.Second.Desc = false
        a := Row{ID: 2}
        b := Row{ID: 1}
        c := Row{ID: 2}
        less(a, b) == true
        less(b, c) == true
        less(a, c) == false
        less(c, a) == false
    1 comparison: 0 passed, 1 broken, 0 unchecked
    `
  expect_run("rows", [("rows/rows.go", rows)], 1, printed)
}
