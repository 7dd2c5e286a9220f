// Writes a record as Go statements. It sets only the fields that the comparison reaches.
import ./layout { PlaceId, record_place }
import ./locations { pointee }
import ./model { Model }
import ./samples { Sample }
import ./syntax { Kind, Type }
import ./trees { Value }

// Go's zero time, in seconds since 1970.
const zero_time: i128 = -62_135_596_800

// The first line declares the variable, and the others set what its literal has to leave out.
pub fn write(model: Model, record: [Value], variable: Str) -> List<Text> {
  ["{variable} := {write_record(model, record)}"]
    + set_left_out(model, record, record_place, variable)
}

// The result can follow `:=`.
fn write_record(model: Model, record: [Value]) -> Text {
  record_type = model.layout.type_of(record_place)
  literal = write_place(model, record, record_place) else return "*new({record_type.name})"
  match literal {
    :typed(text) => text
    :untyped("nil") => "({record_type.name})(nil)"
    :untyped(text) => "{record_type.name}({text})"
  }
}

// Go converts an untyped constant to the type of the field that it's put in.
type Literal = typed(Text) | untyped(Text)

fn Literal.text(self) -> Str {
  match self {
    :typed(text) | :untyped(text) => text
  }
}

// Returns none if the zero value will do.
fn write_place(model: Model, record: [Value], place: PlaceId) -> Literal? {
  place_type = model.layout.type_of(place)
  if is_nil(model, record, place) { return :untyped("nil") }
  if model.layout.places[place].parts.get(pointee) is some(target) {
    return write_pointer(model, record, target)
  }

  if place_type.kind is :struct(_) {
    parts = members(model, place).filter_map(member => write_member(model, record, member))
    if parts.is_empty() and place != record_place { return none }
    return :typed("{place_type.name}\{{parts.join(", ")}}")
  }

  column = try model.layout.places[place].column
  write_value(place_type, model.sample(column, record[column]))
}

fn write_pointer(model: Model, record: [Value], target: PlaceId) -> Literal {
  target_type = model.layout.type_of(target)
  literal = write_place(model, record, target) else return :typed("new({target_type.name})")

  // Before Go 1.26, an element of a slice is the only way to point to a number in one expression.
  if target_type.kind is :struct(_) { return :typed("&{literal.text()}") }
  :typed("&[]{target_type.name}\{{literal.text()}}[0]")
}

fn is_nil(model: Model, record: [Value], place: PlaceId) -> Bool {
  presence = model.layout.places[place].presence else return false
  model.sample(presence, record[presence]) == :integer(0)
}

// A field that the comparison reaches. A literal leaves it out if code may set the field, but can't
// write its struct's type.
data Member { name: Text, place: PlaceId, is_left_out: Bool }

// These are in the order that they're declared. Only a struct has any.
fn members(model: Model, owner: PlaceId) -> List<Member> {
  :struct(fields) = model.layout.type_of(owner).kind else return []
  fields.filter_map(field => {
    place = try model.layout.places[owner].parts.get(field.name)
    field_type = model.layout.type_of(place)
    is_left_out = field_type.kind is :struct(_) and field_type.is_private and not field.is_private
    Member { name: field.name, place, is_left_out }
  })
}

fn write_member(model: Model, record: [Value], member: Member) -> Text? {
  if member.is_left_out { return none }
  literal = try write_place(model, record, member.place)
  "{member.name}: {literal.text()}"
}

// Assigns what a place's literal leaves out. `path` is the place as a Go expression.
fn set_left_out(model: Model, record: [Value], place: PlaceId, path: Str) -> List<Text> {
  if is_nil(model, record, place) { return [] }
  if model.layout.places[place].parts.get(pointee) is some(target) {
    // A selector follows just one pointer by itself.
    is_pointer = model.layout.type_of(target).kind is :pointer(_)
    return set_left_out(model, record, target, if is_pointer { "(*{path})" } else { "{path}" })
  }

  members(model, place).flat_map(member => if member.is_left_out {
    set_all(model, record, member.place, "{path}.{member.name}")
  } else {
    set_left_out(model, record, member.place, "{path}.{member.name}")
  })
}

// Assigns each value in a place, and so names none of the structs that hold them.
fn set_all(model: Model, record: [Value], place: PlaceId, path: Str) -> List<Text> {
  if model.layout.type_of(place).kind is :struct(_) {
    return members(model, place)
      .flat_map(member => set_all(model, record, member.place, "{path}.{member.name}"))
  }

  literal = write_place(model, record, place) else return []
  ["{path} = {literal.text()}"] + set_left_out(model, record, place, path)
}

fn write_value(value_type: Type, sample: Sample?) -> Literal {
  match (value_type.kind, sample) {
    (_, none) => converted(value_type, "float64", "math.NaN()")
    (_, some(:float(x))) if not x.is_finite() =>
      converted(value_type, "float64", "math.Inf({x.sign()})")
    (:time, some(:integer(seconds))) => {
      time = if seconds == zero_time { "time.Time\{}" } else { "time.Unix({seconds}, 0)" }
      converted(value_type, "time.Time", time)
    }
    (:bytes, some(:text(bytes))) if value_type.is_private => :typed("[]byte({quote(bytes)})")
    (:bytes, some(:text(bytes))) => :typed("{value_type.name}({quote(bytes)})")
    (kind, some(constant)) => :untyped(write_constant(kind, constant))
  }
}

// For a bool, a string or a finite number.
pub fn write_constant(kind: Kind, constant: Sample) -> Text {
  match (kind, constant) {
    (:float32, :float(x)) => "{F32(x)}"
    (_, :float(x)) => "{x}"
    (:bool, :integer(n)) => "{n == 1}"
    (_, :integer(n)) => "{n}"
    (_, :text(bytes)) => quote(bytes)
  }
}

// `expression` has the type `from`.
fn converted(to: Type, from: Str, expression: Str) -> Literal {
  :typed(if to.name == from { expression } else { "{to.name}({expression})" })
}

// A Go string may hold any bytes.
fn quote(bytes: [u8]) -> Text {
  var quoted = "\""
  for byte in bytes {
    quoted.add(match byte {
      '"' | '\\' => "\\{Char(byte)}"
      ' '..='~' => "{Char(byte)}"
      else => "\\x{byte.hex(2)}"
    })
  }

  quoted + "\""
}

expect quote(['a', '"', '\\', 0, 0xff]) == `"a\"\\\x00\xff"`
