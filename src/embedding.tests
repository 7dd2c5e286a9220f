// Tests that an embedded field or method is used only if nothing that's unknown could hide it.
import server/scenarios { run_command }
import ./commands { expect_run }
import ./fixtures {
  comparison_in, comparisons_in, default_only, file, headings, tagged, verdict_on,
}
import ./golang { File, Go }
import ./main
import ./verdicts

test "a field that an unknown embedded type may hide isn't guessed at" {
  source =
    `type Wrapped struct { Row; sort.Unknown }; func less(a, b Wrapped) bool { return a.ID < b.ID }`
  expect verdict_on(comparison_in(source))
    .starts_with("unchecked: a.ID may belong to an embedded type")
}

test "a method in another file with a build tag hides an embedded one" {
  rows = `
    package db
    type Base struct{ ID int }
    type Row struct{ Base }
    func (b Base) ahead(other Row) bool { return b.ID < other.ID }
    func less(a, b Row) bool { return a.ahead(b) }
    `
  hider = `package db; func (r Row) ahead(other Row) bool { return true }`
  expect headings([file("rows.go", tagged + rows), file("hider.go", tagged + hider)])
    == ["rows.go:7: less: unchecked: a.ahead may be a method that isn't known here (rows.go:7)"]
}

// The first word of the verdict on a comparison of something that's two levels below the record.
fn rank_verdict(declarations: Str, call: Str, beside: [File]) -> Text {
  source = """
    {tagged}package db
    import ("database/sql"; "time")
    type Middle struct\{ Base }
    {declarations}
    func less(a, b Row) bool \{ return a.{call} < b.{call} }
    """
  headings([file("rows.go", source)] + beside)[0].split(' ').list()[2]
}

test "an embedded field or method is used unless a method that wasn't read could hide it" {
  (base, call) = each(
    ("type Base struct\{ Rank int }", "Rank"),
    ("type Base struct\{ n int }; func (b Base) Rank() int \{ return b.n }", "Rank()"),
  )

  (receiver, name, hides) = each(
    ("Row", "Rank", true),
    ("*Row", "Rank", true),
    ("Middle", "Rank", true),
    ("Extra[T]", "Rank", true),
    ("(*Extra[T])", "Rank", true),
    ("Same", "Rank", true),
    ("*Again", "Rank", true),
    ("Pointer", "Rank", true),
    ("Copy", "Rank", false),
    ("Row", "Other", false),
    ("Unrelated", "Rank", false),
  )

  types = "type Extra[T any] int; type Row struct\{ *Middle; Extra[int] }; {base}"
  method = "package db; func (_ {receiver}) {name}() int \{ return 0 }"
  names = "package db; type (Again = Same; Same = (Middle); Pointer = *Row; Copy Row)"
  beside = [file("other.go", each(default_only, tagged) + method), file("names.go", tagged + names)]
  expect rank_verdict(types, call, beside) == if hides { "unchecked:" } else { "passed" }
}

test "a method that's declared on an alias hides an embedded one too" {
  types = `type Base struct{ Rank int }; type Row struct{ Base }; type Same = Row`
  method = file("other.go", tagged + `package db; func (Same) Rank() int { return 0 }`)
  expect rank_verdict(types, "Rank", [method]) == "unchecked:"
}

test "a tagged file calls the method that an ordinary file puts in an embedded one's place" {
  rows = `
    package db
    type Base struct{ ID int }; type Row struct{ Base }
    func (b Base) Rank() int { return b.ID }
    func less(a, b Row) bool { return a.Rank() < b.Rank() }
    `
  hider = file("other.go", `package db; func (Row) Rank() int { return 0 }`)
  expect headings([file("rows.go", tagged + rows), hider])
    == ["rows.go:6: less: passed (no fields)"]
}

test "a method of an embedded standard type can hide one too, even if it isn't supported" {
  (embedded, name, hides) = each(
    ("time.Time", "Day", true),
    ("*time.Time", "UnmarshalText", true),
    ("time.Duration", "Hours", true),
    ("time.Month", "String", true),
    ("sql.NullInt64", "Value", true),
    ("sql.Null[int]", "Scan", true),
    ("time.Time", "Rank", false),
    ("sql.NullInt64", "Rank", false),
  )

  types = """
    type Base struct\{ n int }; func (b Base) {name}() int \{ return b.n }
    type Row struct\{ Middle; {embedded} }
    """
  expect rank_verdict(types, "{name}()", []) == if hides { "unchecked:" } else { "passed" }
}

test "an embedded method is unchecked if only its file was named" with scenarios {
  rows = `
    package rows

    type Base struct{ ID int }

    func (b Base) Before(o Base) bool { return b.ID < o.ID }

    type Row struct{ Base }

    func lessRows(a, b Row) bool { return a.Before(b.Base) }

    func lessByID(a, b Row) bool { return a.ID < b.ID }

    func lessByBase(a, b Row) bool { return a.Base.Before(b.Base) }
    `
  more = `
    package rows

    func (r Row) Before(o Base) bool { return r.ID <= o.ID }
    `
  printed = `
    rows/rows.go:5: Base.Before: passed (ID)
    rows/rows.go:9: lessRows: unchecked: another file may declare Row.Before, so name the whole folder (rows/rows.go:9)
    rows/rows.go:11: lessByID: passed (Base.ID)
    rows/rows.go:13: lessByBase: passed (Base.ID)
    4 comparisons: 3 passed, 0 broken, 1 unchecked
    `
  expect_run("rows/rows.go", [("rows/rows.go", rows), ("rows/more.go", more)], 3, printed)

  in_folder = `
    rows/rows.go:5: Base.Before: passed (ID)
    rows/rows.go:9: lessRows: passed (Base.ID)
    rows/rows.go:11: lessByID: passed (Base.ID)
    rows/rows.go:13: lessByBase: passed (Base.ID)
    4 comparisons: 4 passed, 0 broken, 0 unchecked
    `
  expect_run("rows", [("rows/rows.go", rows)], 0, in_folder)
}

// Each type is in a package of its own, so each can be named by its file or its folder.
fn embedding_module(body: Str) -> List<(Text, Text)> {
  rows = """
    package rows; import ("db/extra"; "db/middle")
    type Row struct\{ *middle.Middle; extra.Extra[int] }; type Same = Row; type Copy Row
    func less(a, b Same) bool \{ {body} }
    """
  [
    ("go.mod", "module db"),
    ("rows/rows.go", rows),
    ("middle/middle.go", `package middle; import "db/base"; type Middle struct{ base.Base }`),
    ("extra/extra.go", `package extra; type Extra[T any] int`),
    (
      "base/base.go",
      `package base; type Base struct{ ID int }; func (b Base) Key() int { return b.ID }`,
    ),
  ]
}

test "a call passes just if no type whose folder wasn't searched could take it over"
    with scenarios {
  // These are the types that would take the call if they had a method Key.
  (body, takers) = each(
    (`return a.Key() < b.Key()`, "Row Middle Extra"),
    (`return (&a).Key() < (b.Key)()`, "Row Middle Extra"),
    (`return Copy(a).Key() < Copy(b).Key()`, "Copy Middle Extra"),
    (`type Local Row; return Local(a).Key() < Local(b).Key()`, "Middle Extra"),
    (`return a.Middle.Key() < b.Middle.Key()`, "Middle"),
    (`return a.Base.Key() < b.Base.Key()`, ""),
    (`return a.ID < b.ID`, ""),
  )

  var arguments = "go.mod", unsearched = List<Str>()
  for (folder, types) in [("rows", "Row Copy"), ("middle", "Middle"), ("extra", "Extra")] {
    is_searched = each(true, false)
    arguments.add(" {folder}/{folder}.go")
    if is_searched {
      arguments.add(" ./{folder}/")
    } else {
      unsearched.extend(types.words().list())
    }
  }

  verdict = if takers.words().first_where(name => unsearched.has(name)) is some(name) {
    "unchecked: another file may declare {name}.Key, so name the whole folder (rows/rows.go:3)"
  } else {
    "passed (Middle.Base.ID), if Middle is never nil"
  }

  files = embedding_module(body)
  scenarios.run(
    main.main,
    autostart: false,
    files: files.map(file => (file.0[..], file.1.bytes)),
    () => {
      printed = run_command("{arguments} base/base.go").stdout
      expect printed.lines()[0] == "rows/rows.go:3: less: {verdict}"
    },
  )
}

test "searching a folder doesn't vouch for a file in one that the search skips" with scenarios {
  rows = `
    package rows; import "time"; type Row struct{ time.Time }
    func less(a, b Row) bool { return a.Before(b.Time) }
    `
  printed = `
    db/testdata/rows.go:2: less: unchecked: another file may declare Row.Before, so name the whole folder (db/testdata/rows.go:2)
    1 comparison: 0 passed, 0 broken, 1 unchecked
    `
  files: List<(Str, [u8])> = [("db/db.go", "package db"), ("db/testdata/rows.go", rows)]
  expect_run("db db/testdata/rows.go", files, 3, printed)
}

test "an embedded method is unchecked if a file of its type's package has a syntax error"
    with scenarios {
  rows = `
    package rows

    type Base struct{ ID int }

    func (x Base) Precedes(y int, _ bool) bool { return x.ID < y }

    type Row struct{ Base }

    func less(a, b Row) bool { return a.Precedes(b.ID, true) }

    func lessBase(a, b Base) bool { return a.Precedes(b.ID, true) }
    `
  unfinished = `
    package rows

    func (x Row) Precedes(y int, _ bool) bool { return x.ID <= y }

    func todo() {
    `
  printed = `
    rows/a.go:9: less: unchecked: a file with a syntax error may declare Row.Precedes (rows/a.go:9)
    rows/a.go:11: lessBase: passed (ID)
    2 comparisons: 1 passed, 0 broken, 1 unchecked
    `
  files: List<(Str, [u8])> = [("rows/a.go", rows), ("rows/b.go", unfinished)]
  scenarios.run(main.main, autostart: false, files: files, () => {
    ran = run_command("rows")
    expect ran.stdout == "{printed}\n"
    expect ran.exit_code == 2 and ran.stderr.starts_with("sortprover: rows/b.go:")
  })
}

test "wherever a file is cut or damaged, what it spoils doesn't pass" {
  rows = `
    package db
    type Base struct{ ID int }
    type Middle struct{ Base }
    type Row struct{ Middle }
    type ids []int
    func (x Base) key(n int) bool { return x.ID < n }
    func less(a, b Row) bool { return a.key(b.ID) }
    func (ids) Less(i, j int) bool { return i < j }
    `
  (spoiler, spoiled) = each(
    (`func (x Row) key(n int) bool { return x.ID <= n }`, 0),
    (`func (x *Middle) key(n int) bool { return true }`, 0),
    (`func (ids) Swap(i, j int) {}`, 1),
  )

  // The parser gives up after ten errors, unless it's told not to.
  damage = each("func todo() \{", "\"", "\u{0}", "var = 1\n".repeat(20))
  text = each(
    "package db\n{spoiler}\n{damage}",
    "package db\n{spoiler[..spoiler.size - 1]}",
    "package db\nvar = 1\n{spoiler}",
    "package db\n{damage}\n{spoiler}",
    "{damage}\npackage db\n{spoiler}",
  )

  findings = Go.find([file("a.go", rows), file(each("b.go", "b_plan9.go"), text)], false)
  expect findings.errors.size == 1
  expect verdicts.judge(findings.comparisons[spoiled]) is :unchecked(_)
}

test "a syntax error refuses just the calls that naming only the files of its package would" {
  call = each(`a.Key()`, `a.Middle.Key()`, `a.Middle.Base.Key()`, `a.ID`, `Local(a).Key()`)
  body = "type Local Row; return {call} < {call.replace("a.", "b.").replace("(a)", "(b)")}"
  sources = [
    file("go.mod", "module db"),
    file("middle/a.go", `package middle; import "db/base"; type Middle struct{ base.Base }`),
    file(
      "base/a.go",
      `package base; type Base struct{ ID int }; func (b Base) Key() int { return b.ID }`,
    ),
    file(
      "rows/a.go",
      "package rows; import \"db/middle\"; type Row struct\{ middle.Middle }; func less(a, b Row) bool \{ {body} }",
    ),
  ]

  // A file whose package can't be read may be in any of its folder's.
  folder = each("rows", "middle", "base")
  (clause, is_own) =
    each(("package {folder}", true), ("pack", true), ("package {folder}_test", false))
  named =
    sources.map(source => File { ..source, is_named: is_own and source.name.starts_with(folder) })
  expected = verdict_on(comparisons_in(named)[0])
    .replace("another file", "a file with a syntax error")
    .replace(", so name the whole folder", "")

  found = Go.find(sources + [file("{folder}/b.go", "{clause}\nfunc (")], false).comparisons[0]
  expect found.file == "rows/a.go" and found.line == 1 and found.name == "less"
  expect verdict_on(found) == expected
}
