import ./fixtures { comparison_in, program_of }

// Follows some steps from a variable v, in a function that mentions Desc, Next and Order.
fn setting_at(declared: Str, steps: Str) -> Setting? {
  program = program_of(comparison_in("""
    type Order struct \{ Desc bool; Next *Order }
    type Query struct \{ Order }
    var v {declared}
    var w Query
    func less(a, b Row) bool \{ _ = v; return w.Next.Desc }
    """))

  var route = Route.whole
  for step in steps.words() { route = :part(route, step) }
  find(program, Outside { variable: "v", id: program.variables[0].id, route })
}

test "a setting is named as Go would assign to it" {
  (declared, steps, name) = each(
    ("bool", "", "v"),
    ("*bool", "*", "*v"),
    ("**bool", "* *", "**v"),
    ("Order", "Desc", "v.Desc"),
    ("*Query", "* Order Next * Next * Desc", "v.Order.Next.Next.Desc"),
    ("**Order", "* * Desc", "(*v).Desc"),
    (`struct{ Desc *bool }`, "Desc *", "*v.Desc"),
    (`struct{ Next ***Order }`, "Next * * * Desc", "(**v.Next).Desc"),
  )

  expect setting_at(declared, steps)?.name == name
}

test "a setting holds the values of its type" {
  expect setting_at("Kind", "")?.scale == :integers(0, 255)
  expect setting_at("time.Month", "")?.scale == :integers(Int.min_value(), Int.max_value())
  expect setting_at("string", "")?.scale == :texts
}

test "nothing else is a setting" {
  declared = each("float64", "[]byte", "time.Time", "*bool", "Order", "[]bool", "func() bool")
  expect setting_at(declared, "") is none
}
