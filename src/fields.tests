import ./fixtures { comparison_in }
import ./verdicts

const too_many = "it compares more than 6 fields"

const helpers = `
  type Maybe struct { N int; Valid bool }
  type Point struct { X, Y int; Valid bool }
  type Tally struct { Valid, Spoiled int }
  func flag(x, y bool) int { if x == y { return 0 }; if y { return -1 }; return 1 }
  `

// The sorted fields of a function that passes, or else why it's unchecked.
fn fields_of(declared: Str, body: Str, types: Str = "") -> Text {
  source = """
    type Wide struct \{ {declared} }
    func compare(a, b Wide) int \{ {body}; return 0 }
    {helpers}
    {types}
    """

  match verdicts.judge(comparison_in(source)) {
    :passed(survey) => survey.fields.sorted().join(" ")
    :unchecked(reason) => reason
    :broken(_) => "broken"
  }
}

fn by_ints(names: Str) -> Text {
  names.words()
    .map(name => "if c := cmp.Compare(a.{name}, b.{name}); c != 0 \{ return c };")
    .join("")
}

fn by_flag(name: Str) -> Text { "if c := flag(a.{name}, b.{name}); c != 0 \{ return c };" }

fn guarded_by(flag: Str, names: Str) -> Text {
  "{by_flag(flag)} if a.{flag} \{ {by_ints(names)} };"
}

test "a field named Valid that guards nothing is counted" {
  declared = "Valid bool; A, B, C, D, E, F int"
  expect fields_of(declared, by_flag("Valid") + by_ints("A B C D E F")) == too_many
  expect fields_of(declared, by_ints("A B C D E F") + by_flag("Valid")) == too_many
  expect fields_of(declared, by_flag("Valid") + by_ints("A B C D E")) == "A B C D E Valid"
  expect fields_of(declared, guarded_by("Valid", "A B C D E F")) == "A B C D E F"
}

test "a Valid flag guards a lower-cased field only if neither spelling is read without it" {
  declared = "Valid bool; S string; A, B, C, D, E int"
  stored = "if c := cmp.Compare(a.S, b.S); c != 0 \{ return c };"
  lowered = "if c := cmp.Compare(strings.ToLower(a.S), strings.ToLower(b.S)); c != 0 \{ return c };"
  (guarded, unguarded, expected) = each(
    (lowered, "", "A B C D E S"),
    (lowered + stored, "", "A B C D E S"),
    ("", lowered, too_many),
    (stored, lowered, too_many),
    (lowered, stored, too_many),
  )

  body = "{by_flag("Valid")} if a.Valid \{ {guarded} }; {unguarded} {by_ints("A B C D E")}"
  expect fields_of(declared, body) == expected
}

type Member =
  | plain
  | pointer
  | nil_test_alone
  | pointer_to_struct
  | sql_null
  | unguarded_sql_null
  | sql_flag_alone
  | guarded
  | unguarded
  | guarded_pair
  | number_named_valid

// A member's type, the steps that compare it, and the fields that those count as. $ is its name.
fn Member.parts(self) -> (Str, Text, Str) {
  match self {
    :plain => ("int", by_ints("$"), "$")
    :pointer => {
      steps = "if a.$ != nil && *a.$ != *b.$ \{ return cmp.Compare(*a.$, *b.$) };"
      ("*int", by_flag("$ != nil") + steps, "$")
    }
    :nil_test_alone => ("*int", by_flag("$ != nil"), "$")
    :pointer_to_struct => ("*Key", guarded_by("$ != nil", "$.Table $.Index"), "$.Table $.Index")
    :sql_null => ("sql.NullInt64", guarded_by("$.Valid", "$.Int64"), "$.Int64")
    :unguarded_sql_null => ("sql.Null[int]", by_flag("$.Valid") + by_ints("$.V"), "$.V")
    :sql_flag_alone => ("sql.NullInt64", by_flag("$.Valid"), "$.Valid")
    :guarded => ("Maybe", guarded_by("$.Valid", "$.N"), "$.N")
    :unguarded => ("Maybe", by_flag("$.Valid") + by_ints("$.N"), "$.Valid $.N")
    :guarded_pair => ("Point", guarded_by("$.Valid", "$.X $.Y"), "$.X $.Y")
    :number_named_valid => ("Tally", by_ints("$.Valid $.Spoiled"), "$.Valid $.Spoiled")
  }
}

test "any two kinds of field pass in a record of six, and are unchecked in one of seven" {
  members = [each(Member.all), each(Member.all)]
  var declared = "A, B, C, D, E int", body = "", names = List<Text>()
  for at, member in members {
    (go_type, steps, counted_as) = member.parts()
    declared.add("; M{at} {go_type}")
    body.add(steps.replace("$", "M{at}"))
    names.extend(counted_as.words().map(name => name.replace("$", "M{at}")))
  }

  for name in ["A", "B", "C", "D"].first_items(6 - names.size) {
    body.add(by_ints(name))
    names.push(name)
  }

  expect fields_of(declared, body) == names.sorted().join(" ")
  expect fields_of(declared, body + by_ints("E")) == too_many
}

test "an sql.Null… is one field by any name, and a struct that only looks like one is two" {
  (base, value) = each(
    ("sql.NullByte", "Byte"),
    ("sql.NullInt16", "Int16"),
    ("sql.NullInt32", "Int32"),
    ("sql.NullInt64", "Int64"),
    ("sql.NullFloat64", "Float64"),
    ("sql.NullString", "String"),
    ("sql.Null[int]", "V"),
    ("sql.NullBool", "Bool"),
    ("sql.NullTime", "Time"),
    ("struct\{ Int64 int64; Valid bool }", "Int64"),
  )

  names = each(
    "type Column = {base}",
    "type Column {base}",
    "type Column = Other; type Other {base}",
    "type Column Other; type Other = {base}",
    "type Column = Other[int]; type Other[T any] {base}",
  )

  step = by_flag("X.Valid") + match value {
    "Bool" => by_flag("X.Bool")
    "Time" => "if c := a.X.Time.Compare(b.X.Time); c != 0 \{ return c };"
    else => by_ints("X.{value}")
  }

  declared = "X Column; A, B, C, D, E, F int"
  expect fields_of(declared, step + by_ints("A B C D E"), names)
    == if base.starts_with("sql.") { "A B C D E X.{value}" } else { too_many }
  expect fields_of(declared, step + by_ints("A B C D E F"), names) == too_many
}
