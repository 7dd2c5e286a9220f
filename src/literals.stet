// Writes a record as a Go expression. It sets only the fields that the comparison reaches.
import ./layout { PlaceId, record_place }
import ./locations { pointee }
import ./model { Model }
import ./samples { Sample }
import ./syntax { Field, Type }
import ./trees { Value }

// Go's zero time, in seconds since 1970.
const zero_time: i128 = -62_135_596_800

// The result has the record's type, so it can follow `:=`.
pub fn write(model: Model, record: [Value]) -> Text {
  record_type = model.layout.type_of(record_place)
  literal = write_place(model, record, record_place) else return "*new({record_type.name})"
  match literal {
    :typed(text) => text
    :untyped("nil") => "({record_type.name})(nil)"
    :untyped(text) => "{record_type.name}({text})"
  }
}

// Go converts an untyped constant to the type of the field that it's put in.
type Literal = typed(Text) | untyped(Text)

fn Literal.text(self) -> Str {
  match self {
    :typed(text) | :untyped(text) => text
  }
}

// Returns none if the zero value will do.
fn write_place(model: Model, record: [Value], place: PlaceId) -> Literal? {
  place_type = model.layout.type_of(place)
  if model.layout.places[place].presence is some(presence) {
    if model.sample(presence, record[presence]) == :integer(0) { return :untyped("nil") }
  }

  if model.layout.places[place].parts.get(pointee) is some(target) {
    return write_pointer(model, record, target)
  }

  if place_type.kind is :struct(fields) {
    parts = fields.filter_map(field => write_field(model, record, place, field))
    if parts.is_empty() and place != record_place { return none }
    return :typed("{place_type.name}\{{parts.join(", ")}}")
  }

  column = try model.layout.places[place].column
  write_value(place_type, model.sample(column, record[column]))
}

fn write_pointer(model: Model, record: [Value], target: PlaceId) -> Literal {
  target_type = model.layout.type_of(target)
  literal = write_place(model, record, target) else return :typed("new({target_type.name})")

  // Before Go 1.26, an element of a slice is the only way to point to a number in one expression.
  if target_type.kind is :struct(_) { return :typed("&{literal.text()}") }
  :typed("&[]{target_type.name}\{{literal.text()}}[0]")
}

fn write_field(model: Model, record: [Value], parent: PlaceId, field: Field) -> Text? {
  place = try model.layout.places[parent].parts.get(field.name)
  literal = try write_place(model, record, place)
  "{field.name}: {literal.text()}"
}

fn write_value(value_type: Type, sample: Sample?) -> Literal {
  match (value_type.kind, sample) {
    (_, none) => converted(value_type, "float64", "math.NaN()")
    (_, some(:float(x))) if not x.is_finite() =>
      converted(value_type, "float64", "math.Inf({x.sign()})")
    (:float32, some(:float(x))) => :untyped("{F32(x)}")
    (_, some(:float(x))) => :untyped("{x}")
    (:time, some(:integer(seconds))) => {
      time = if seconds == zero_time { "time.Time\{}" } else { "time.Unix({seconds}, 0)" }
      converted(value_type, "time.Time", time)
    }
    (:bytes, some(:text(bytes))) => :typed("{value_type.name}({quote(bytes)})")
    (:bool, some(:integer(n))) => :untyped("{n == 1}")
    (_, some(:integer(n))) => :untyped("{n}")
    (_, some(:text(bytes))) => :untyped(quote(bytes))
  }
}

// `expression` has the type `from`.
fn converted(to: Type, from: Str, expression: Str) -> Literal {
  :typed(if to.name == from { expression } else { "{to.name}({expression})" })
}

// A Go string may hold any bytes.
fn quote(bytes: [u8]) -> Text {
  var quoted = "\""
  for byte in bytes {
    quoted.add(match byte {
      '"' | '\\' => "\\{Char(byte)}"
      ' '..='~' => "{Char(byte)}"
      else => "\\x{byte.hex(2)}"
    })
  }

  quoted + "\""
}

expect quote(['a', '"', '\\', 0, 0xff]) == `"a\"\\\x00\xff"`
