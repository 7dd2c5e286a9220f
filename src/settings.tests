// Tests each setting's name, its type and the values that it's given.
import ./fixtures { comparison_in, file, headings, program_of }

// Follows some steps from a variable v, in a function that mentions Desc, Next and Order.
fn setting_at(declared: Str, steps: Str, given: [Given] = []) -> Setting? {
  program = program_of(comparison_in("""
    type Order struct \{ Desc bool; Next *Order }
    type Query struct \{ Order }
    var v {declared}
    var w Query
    func less(a, b Row) bool \{ _ = v; return w.Next.Desc }
    """))

  path = steps.words().map(word => if word == "*" { Step.pointee } else { Step.field(word) })
  find(program, given, Outside { variable: "v", id: program.variables[0].id, steps: path })
}

test "a setting is named as Go would assign to it" {
  (declared, steps, name) = each(
    ("bool", "", "v"),
    ("*bool", "*", "*v"),
    ("**bool", "* *", "**v"),
    ("Order", "Desc", "v.Desc"),
    ("*Query", "* Order Next * Next * Desc", "v.Order.Next.Next.Desc"),
    ("**Order", "* * Desc", "(*v).Desc"),
    (`struct{ Desc *bool }`, "Desc *", "*v.Desc"),
    (`struct{ Next ***Order }`, "Next * * * Desc", "(**v.Next).Desc"),
  )

  expect setting_at(declared, steps)?.name == name
}

test "another package's setting has that package's name, wherever it's read" {
  config = `package config; var Desc, On bool; func IsOn() bool { return On }`
  query = `
    package db; import options "example.com/db/config"; var Desc bool
    func less(a, b int) bool { return Desc == options.Desc && options.IsOn() && a < b }
    `
  files = [
    file("go.mod", "module example.com/db"),
    file("config/c.go", config),
    file("q.go", query),
  ]
  expect headings(files)
    == ["q.go:2: less: passed (the record), for any Desc and any config.Desc and any config.On"]
}

test "a setting holds the values of its type" {
  expect setting_at("Kind", "")?.scale == :integers(0, 255)
  expect setting_at("time.Month", "")?.scale == :integers(Int.min_value(), Int.max_value())
  expect setting_at("string", "")?.scale == :texts
}

test "nothing else is a setting" {
  declared = each("float64", "[]byte", "time.Time", "*bool", "Order", "[]bool", "func() bool")
  expect setting_at(declared, "") is none
}

fn only(declared: Str, values: [Str]) -> List<Constant> {
  given = values.map(value => Given { name: "v", value })
  setting_at(declared, "", given)?.only else panic("it's a setting")
}

test "given values are read by the setting's type, and kept in order without repeats" {
  expect only("bool", ["false", "true", "false"]) == [:integer(0), :integer(1)]
  expect only("int8", ["127", "-128", "010", "+10"])
    == [:integer(127), :integer(-128), :integer(10)]
  expect only("uint64", ["18446744073709551615"]) == [:integer(18_446_744_073_709_551_615)]
  expect only("string", ["1", `"`, "\u{e9}"]) == [:text(['1']), :text(['"']), :text([0xc3, 0xa9])]
}

test "a value that the setting can't hold is refused" {
  (declared, value) = each(
    ("bool", "1"),
    ("bool", "True"),
    ("bool", ""),
    ("int", "true"),
    ("int", "0x1"),
    ("int", "1.0"),
    ("int", "1_0"),
    ("int", " 1"),
    ("int", "9223372036854775808"),
    ("Kind", "256"),
    ("Kind", "-1"),
    ("uint64", "18446744073709551616"),
  )

  expect only(declared, [value]) fails Unsupported { reason: "v can't be {value}" }
}
