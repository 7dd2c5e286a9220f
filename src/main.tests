// Tests the command line, which files are read, and the exit codes.
import server/scenarios { CommandResult, run_command }
import ./commands { expect_run }

const good = "package db\nfunc lessInts(a, b int) bool \{ return a < b }\n"
const bad = "package db\nfunc lessNames(a, b string) bool \{ return a <= b }\n"
const odd = "package db\nfunc lessSizes(a, b string) bool \{ return len(a) < len(b) }\n"
const lookalike = "package db\nfunc ordered(a, b int) bool \{ return a > b }\n"

fn with_tool(scene: fn()) {
  files: List<(Str, [u8])> = [
    ("db/good.go", good),
    ("db/inner/bad.go", bad),
    ("db/odd.go", odd),
    ("db/notes.txt", bad),
    ("db/vendor/bad.go", bad),
    ("db/testdata/bad.go", bad),
    ("db/.git/bad.go", bad),
    ("db/_bad.go", bad),
    ("lookalike.go", lookalike),
    ("damaged.go", "package db\nfunc ("),
  ]

  scenarios.run(main, autostart: false, files: files, scene)
}

test "a folder is searched as the go command would, and a broken function exits with 1"
    with scenarios {
  with_tool(() => {
    expect run_command("db/") == CommandResult {
      exit_code: 1,
      stdout: """
        db/good.go:2: lessInts: passed (the record)
        db/inner/bad.go:2: lessNames: broken
          A record precedes itself:
            a := string("a")
            less(a, a) == true
          The order is circular:
            a := string("a")
            b := string("a")
            less(a, b) == true
            less(b, a) == true
        db/odd.go:2: lessSizes: unchecked: it calls len (db/odd.go:2)
        3 comparisons: 1 passed, 1 broken, 1 unchecked

        """,
    }
  })
}

test "it exits with 0 only if something was checked and everything passed" with scenarios {
  with_tool(() => {
    expect run_command("db/good.go").exit_code == 0
    expect run_command("db/good.go db/odd.go").exit_code == 3
    expect run_command("lookalike.go") == CommandResult {
      exit_code: 3,
      stdout: """
        0 comparisons: 0 passed, 0 broken, 0 unchecked
        1 other function has a comparison's parameters and result. To check those too, add --all.

        """,
    }

    expect run_command("--all lookalike.go").exit_code == 0
  })
}

test "a file that's named twice is checked once" with scenarios {
  with_tool(() => {
    expect run_command("db/good.go ./db/good.go") == run_command("db/good.go")
  })
}

test "a missing file, a syntax error or a wrong command line exits with 2" with scenarios {
  with_tool(() => {
    expect run_command("x")
      == CommandResult { exit_code: 2, stderr: "sortprover: \"x\": no such file or folder\n" }
    expect run_command("").exit_code == 2

    damaged = run_command("damaged.go db/good.go")
    expect damaged.exit_code == 2 and damaged.stderr.starts_with("sortprover: damaged.go:2:")
    expect damaged.stdout.starts_with("db/good.go:2: lessInts: passed")
  })
}

test "--set without a name and an = is a wrong command line" with scenarios {
  arguments = each("--set desc db", "--set =true db", "--set = db", "db --set")
  with_tool(() => {
    wrong = run_command(arguments)
    expect wrong.exit_code == 2 and wrong.stdout == "" and wrong.stderr.contains("--set")
  })
}

test "a value from --set is all that follows the first =, even if that's nothing" with scenarios {
  rows = `package rows; var me string; func less(a, b string) bool { return a == me && b != me }`
  printed = `
    rows.go:1: less: passed (the record), for me = "a=b" or "" or "-x"
    1 comparison: 1 passed, 0 broken, 0 unchecked
    `
  expect_run("--set me=a=b --set me= --set=me=-x rows.go", [("rows.go", rows)], 0, printed)
}
