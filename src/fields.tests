// Tests which fields count towards the six.
import server/scenarios
import ./commands { expect_run }
import ./fixtures { comparison_in }
import ./verdicts

const too_many = "it compares more than 6 fields"

const helpers = `
  type Maybe struct { N int; Valid bool }
  type Point struct { X, Y int; Valid bool }
  type Tally struct { Valid, Spoiled int }
  func flag(x, y bool) int { if x == y { return 0 }; if y { return -1 }; return 1 }
  `

// The sorted fields of a function that passes, or else why it's unchecked.
fn fields_of(declared: Str, body: Str, types: Str = "") -> Text {
  source = """
    type Wide struct \{ {declared} }
    func compare(a, b Wide) int \{ {body}; return 0 }
    {helpers}
    {types}
    """

  match verdicts.judge(comparison_in(source)) {
    :passed(survey) => survey.fields.sorted().join(" ")
    :unchecked(reason) => reason
    :broken(_) => "broken"
  }
}

fn by_ints(names: Str) -> Text {
  names.words()
    .map(name => "if c := cmp.Compare(a.{name}, b.{name}); c != 0 \{ return c };")
    .join("")
}

fn by_flag(name: Str) -> Text { "if c := flag(a.{name}, b.{name}); c != 0 \{ return c };" }

fn guarded_by(flag: Str, names: Str) -> Text {
  "{by_flag(flag)} if a.{flag} \{ {by_ints(names)} };"
}

test "a field named Valid that guards nothing is counted" {
  declared = "Valid bool; A, B, C, D, E, F int"
  expect fields_of(declared, by_flag("Valid") + by_ints("A B C D E F")) == too_many
  expect fields_of(declared, by_ints("A B C D E F") + by_flag("Valid")) == too_many
  expect fields_of(declared, by_flag("Valid") + by_ints("A B C D E")) == "A B C D E Valid"
  expect fields_of(declared, guarded_by("Valid", "A B C D E F")) == "A B C D E F"
}

test "a Valid flag guards a lower-cased field only if neither spelling is read without it" {
  declared = "Valid bool; S string; A, B, C, D, E int"
  stored = "if c := cmp.Compare(a.S, b.S); c != 0 \{ return c };"
  lowered = "if c := cmp.Compare(strings.ToLower(a.S), strings.ToLower(b.S)); c != 0 \{ return c };"
  (guarded, unguarded, expected) = each(
    (lowered, "", "A B C D E S"),
    (lowered + stored, "", "A B C D E S"),
    ("", lowered, too_many),
    (stored, lowered, too_many),
    (lowered, stored, too_many),
  )

  body = "{by_flag("Valid")} if a.Valid \{ {guarded} }; {unguarded} {by_ints("A B C D E")}"
  expect fields_of(declared, body) == expected
}

type Member =
  | plain
  | pointer
  | nil_test_alone
  | pointer_to_struct
  | sql_null
  | unguarded_sql_null
  | sql_flag_alone
  | guarded
  | unguarded
  | guarded_pair
  | number_named_valid

// A member's type, the steps that compare it, and the fields that those count as. $ is its name.
fn Member.parts(self) -> (Str, Text, Str) {
  match self {
    :plain => ("int", by_ints("$"), "$")
    :pointer => {
      steps = "if a.$ != nil && *a.$ != *b.$ \{ return cmp.Compare(*a.$, *b.$) };"
      ("*int", by_flag("$ != nil") + steps, "$")
    }
    :nil_test_alone => ("*int", by_flag("$ != nil"), "$")
    :pointer_to_struct => ("*Key", guarded_by("$ != nil", "$.Table $.Index"), "$.Table $.Index")
    :sql_null => ("sql.NullInt64", guarded_by("$.Valid", "$.Int64"), "$.Int64")
    :unguarded_sql_null => ("sql.Null[int]", by_flag("$.Valid") + by_ints("$.V"), "$.V")
    :sql_flag_alone => ("sql.NullInt64", by_flag("$.Valid"), "$.Valid")
    :guarded => ("Maybe", guarded_by("$.Valid", "$.N"), "$.N")
    :unguarded => ("Maybe", by_flag("$.Valid") + by_ints("$.N"), "$.Valid $.N")
    :guarded_pair => ("Point", guarded_by("$.Valid", "$.X $.Y"), "$.X $.Y")
    :number_named_valid => ("Tally", by_ints("$.Valid $.Spoiled"), "$.Valid $.Spoiled")
  }
}

test "any two kinds of field pass in a record of six, and are unchecked in one of seven" {
  members = [each(Member.all), each(Member.all)]
  var declared = "A, B, C, D, E int", body = "", names = List<Text>()
  for at, member in members {
    (go_type, steps, counted_as) = member.parts()
    declared.add("; M{at} {go_type}")
    body.add(steps.replace("$", "M{at}"))
    names.extend(counted_as.words().map(name => name.replace("$", "M{at}")))
  }

  for name in ["A", "B", "C", "D"].first_items(6 - names.size) {
    body.add(by_ints(name))
    names.push(name)
  }

  expect fields_of(declared, body) == names.sorted().join(" ")
  expect fields_of(declared, body + by_ints("E")) == too_many
}

test "an sql.Null… is one field by any name, and a struct that only looks like one is two" {
  (base, value) = each(
    ("sql.NullByte", "Byte"),
    ("sql.NullInt16", "Int16"),
    ("sql.NullInt32", "Int32"),
    ("sql.NullInt64", "Int64"),
    ("sql.NullFloat64", "Float64"),
    ("sql.NullString", "String"),
    ("sql.Null[int]", "V"),
    ("sql.NullBool", "Bool"),
    ("sql.NullTime", "Time"),
    ("struct\{ Int64 int64; Valid bool }", "Int64"),
  )

  names = each(
    "type Column = {base}",
    "type Column {base}",
    "type Column = Other; type Other {base}",
    "type Column Other; type Other = {base}",
    "type Column = Other[int]; type Other[T any] {base}",
  )

  step = by_flag("X.Valid") + match value {
    "Bool" => by_flag("X.Bool")
    "Time" => "if c := a.X.Time.Compare(b.X.Time); c != 0 \{ return c };"
    else => by_ints("X.{value}")
  }

  declared = "X Column; A, B, C, D, E, F int"
  expect fields_of(declared, step + by_ints("A B C D E"), names)
    == if base.starts_with("sql.") { "A B C D E X.{value}" } else { too_many }
  expect fields_of(declared, step + by_ints("A B C D E F"), names) == too_many
}

test "six columns pass whose types are aliases of sql.NullInt64 or defined from it" with scenarios {
  rows = `
    package rows

    import (
      "cmp"
      "database/sql"
    )

    type Alias = sql.NullInt64
    type Defined sql.NullInt64

    type Row struct {
      A, B, C Alias
      D, E, F Defined
    }

    func compareRows(a, b Row) int {
      return cmp.Or(
        alias(a.A, b.A, 1), alias(a.B, b.B, 1), alias(a.C, b.C, 1),
        defined(a.D, b.D, -1), defined(a.E, b.E, -1), defined(a.F, b.F, -1),
      )
    }

    func alias(x, y Alias, sign int) int {
      if x.Valid != y.Valid {
        if x.Valid {
          return sign
        }
        return -sign
      }
      return cmp.Compare(x.Int64, y.Int64)
    }

    func defined(x, y Defined, sign int) int {
      if x.Valid != y.Valid {
        if x.Valid {
          return sign
        }
        return -sign
      }
      return cmp.Compare(x.Int64, y.Int64)
    }
    `
  printed = `
    rows/rows.go:16: compareRows: passed (A.Int64, B.Int64, C.Int64, D.Int64, E.Int64, F.Int64)
    1 comparison: 1 passed, 0 broken, 0 unchecked
    `
  expect_run("rows", [("rows/rows.go", rows)], 0, printed)
}

test "a lower-cased field counts once towards the six" with scenarios {
  rows = `
    package rows

    import (
      "cmp"
      "strings"
    )

    type Row struct {
      A, B, C, D, E, F, G string
    }

    func folded(x, y string) int {
      return cmp.Compare(strings.ToLower(x), strings.ToLower(y))
    }

    func compareSix(a, b Row) int {
      return cmp.Or(
        folded(a.A, b.A),
        folded(a.B, b.B),
        folded(a.C, b.C),
        folded(a.D, b.D),
        folded(a.E, b.E),
        folded(a.F, b.F),
      )
    }

    func compareSeven(a, b Row) int {
      return cmp.Or(
        folded(a.A, b.A),
        folded(a.B, b.B),
        folded(a.C, b.C),
        folded(a.D, b.D),
        folded(a.E, b.E),
        folded(a.F, b.F),
        folded(a.G, b.G),
      )
    }
    `
  printed = `
    rows/rows.go:16: compareSix: passed (A, B, C, D, E, F)
    rows/rows.go:27: compareSeven: unchecked: it compares more than 6 fields
    2 comparisons: 1 passed, 0 broken, 1 unchecked
    1 other function has a comparison's parameters and result. To check those too, add --all.
    `
  expect_run("rows", [("rows/rows.go", rows)], 3, printed)
}

test "each column that a setting chooses has its own six fields" with scenarios {
  rows = `
    package rows

    import "cmp"

    type Row struct{ Age, City, Email, ID, Name, Phone, Zip int }

    type Order struct {
      Col  string
      Desc bool
    }

    func (o Order) Compare(a, b Row) int {
      if o.Desc {
        a, b = b, a
      }
      return column(o.Col, a, b)
    }

    func (o Order) CompareAll(a, b Row) int {
      if o.Col != "all" {
        return 0
      }
      return cmp.Or(column("age", a, b), column("city", a, b), column("email", a, b),
        column("id", a, b), column("name", a, b), column("phone", a, b), column("zip", a, b))
    }

    func column(name string, a, b Row) int {
      switch name {
      case "age":
        return cmp.Compare(a.Age, b.Age)
      case "city":
        return cmp.Compare(a.City, b.City)
      case "email":
        return cmp.Compare(a.Email, b.Email)
      case "id":
        return cmp.Compare(a.ID, b.ID)
      case "name":
        return cmp.Compare(a.Name, b.Name)
      case "phone":
        return cmp.Compare(a.Phone, b.Phone)
      case "zip":
        return cmp.Compare(a.Zip, b.Zip)
      }
      return 0
    }
    `
  printed = `
    rows/rows.go:12: Order.Compare: passed (Age, City, Email, ID, Name, Phone, Zip), for any o.Col and any o.Desc
    rows/rows.go:19: Order.CompareAll: unchecked: it compares more than 6 fields
    2 comparisons: 1 passed, 0 broken, 1 unchecked
    `
  expect_run("rows", [("rows/rows.go", rows)], 3, printed)
}
