// Tests the wording of the verdicts.
import ./fixtures { compare, comparison_in, less, report_on }

test "a pass names the fields, and an unchecked function has its reason" {
  expect report_on(less(`return a.Table < b.Table || a.Table == b.Table && a.ID < b.ID`))
    == "passed (Key.Table, ID)"
  expect report_on(less(`return a.ID < b.Age`))
    == "unchecked: it compares ID with Age, a different field"
}

test "each flaw has its records and the calls that show it" {
  expect report_on(compare(`if a.Name < b.Name && a.Done { return -1 }; return 1`)) == """
    broken
      A record precedes or follows itself:
        a := Row\{Name: "a", Done: true}
        compare(a, a) > 0
      The order is circular:
        a := Row\{Name: "a", Done: false}
        b := Row\{Name: "b", Done: true}
        compare(a, b) > 0
        compare(b, a) > 0
    """
}

test "each integer type is tried up to its limits, and no further" {
  (name, low, high) = each(
    ("int8", "-128", "127"),
    ("int16", "-32768", "32767"),
    ("int32", "-2147483648", "2147483647"),
    ("uint8", "0", "255"),
    ("uint16", "0", "65535"),
    ("uint32", "0", "4294967295"),
  )

  limit = each(low, high)
  expect report_on(comparison_in("func less(a, b {name}) bool \{ return a == {limit} }")).lines()[2]
    == "    a := {name}({limit})"
  expect report_on(
    comparison_in("func less(a, b {name}) bool \{ return int(a) < {low} || int(a) > {high} }")
  ) == "passed (the record)"
}

test "a pass says which pointers were taken to be set, and counts a guard with its value" {
  expect report_on(
    comparison_in(`func less(a, b *Row) bool { return a.Owner.Name < b.Owner.Name }`)
  ) == "passed (Owner.Name), if the record and Owner are never nil"
  expect report_on(
    less(`return a.Count.Valid && (!b.Count.Valid || a.Count.Int64 < b.Count.Int64)`)
  ) == "passed (Count.Int64)"
}

test "a pass tells a pointer that was tested from the one behind it" {
  source = `
    type Cell struct{ Ref **int }
    func less(a, b Cell) bool { return b.Ref != nil && (a.Ref == nil || **a.Ref < **b.Ref) }
    `
  expect report_on(comparison_in(source)) == "passed (Ref), if what Ref points to is never nil"
}

test "a pass names just the pointers that weren't tested, each in its own way" {
  pointers = [
    ("$", "the record"),
    ("*$", "what the record points to"),
    ("(*$).Ref", "Ref"),
    ("*(*$).Ref", "what Ref points to"),
    ("**(*$).Ref", "what what Ref points to points to"),
  ]

  var tests = "", untested = List<Str>()
  for (pointer, name) in pointers {
    if each(true, false) {
      tests.add("if {pointer} == nil \{ return 0 };")
    } else {
      untested.push(name)
    }
  }

  report = report_on(comparison_in("""
    type Cell struct\{ Ref ***int }
    func less(a, b **Cell) bool \{ return key(a) < key(b) }
    func key(c **Cell) int \{ {tests.replace("$", "c")} return ***(*c).Ref }
    """))

  named = report.cut_text(", if ").1 else ""
  expect named.trim_suffix(" is never nil").trim_suffix(" are never nil") == untested.join(" and ")
}
