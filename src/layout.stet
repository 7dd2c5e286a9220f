// The parts of a record that a comparison reaches, and the columns that it compares.
import ./samples { Sample, Scale }
import ./syntax { Kind, Type, TypeId }

pub data Unsupported { reason: Text }

// A field that may be missing can tie in several ways, and those multiply from field to field.
pub const max_fields = 6

// The search lists every ordering of a column's samples, and 64 samples have 262,144.
pub const max_samples = 64

pub type PlaceId = Size
pub type ColumnId = Size
pub const record_place: PlaceId = 0

// A time is in seconds since 1970. Any range will do that has room around Go's zero time.
const earliest_second: i128 = -100_000_000_000
const latest_second: i128 = 100_000_000_000

// The name of a pointer's one part.
pub const pointee = "*"

// The record, or something inside it. Its label is a path such as ".Owner.Name".
pub data Place {
  type_id: TypeId,
  label: Text,
  parts: Map<Text, PlaceId> = Map(),
  column: ColumnId? = none,

  // A column that's 0 if this is nil, and 1 if it's set. Only a place that the comparison tests
  // against nil has one, and any other is taken to be set.
  presence: ColumnId? = none,
}

// One value that the decision tree tests, and the constants that it's compared with.
pub data Column { label: Text, scale: Scale, constants: List<Sample> = [] }

pub type Layout {
  types: List<Type>,
  pub readonly places: List<Place>,
  pub readonly columns: List<Column> = [],
}

pub fn Layout.new(take types: List<Type>, record_type: TypeId) -> Layout {
  Layout { types, places: [Place { type_id: record_type, label: "" }] }
}

pub fn Layout.type_by_id(self, id: TypeId) -> read Type { @types[id] }
pub fn Layout.type_of(self, place: PlaceId) -> read Type { @types[@places[place].type_id] }

// Names a place in a message.
pub fn describe(label: Str) -> Text { label.strip_prefix(".") else "the record" }

pub fn Layout.field(edit self, place: PlaceId, name: Str) -> PlaceId {
  if @places[place].parts.get(name) is some(known) { return known }
  :struct(fields) = @type_of(place).kind else fail @unsupported_type(place)
  field = fields.first_where(each => each.name == name) else fail @unsupported_type(place)
  @add_part(place, name, Place { type_id: field.type_id, label: "{@places[place].label}.{name}" })
}

pub fn Layout.dereference(edit self, place: PlaceId) -> PlaceId {
  if @places[place].parts.get(pointee) is some(known) { return known }
  :pointer(type_id) = @type_of(place).kind else fail @unsupported_type(place)
  @add_part(place, pointee, Place { type_id, label: @places[place].label })
}

fn Layout.add_part(edit self, place: PlaceId, name: Str, take part: Place) -> PlaceId {
  id = @places.size
  @places.push(part)
  @places[place].parts[name] = id
  id
}

pub fn Layout.unsupported_type(self, place: PlaceId) -> Unsupported {
  Unsupported { reason: "{describe(@places[place].label)} has the type {@type_of(place).name}" }
}

pub fn scale_of(kind: Kind) -> Scale? {
  match kind {
    :bool => :integers(0, 1)
    :integer(low, high) => :integers(low, high)
    :float32 => :float32
    :float64 => :float64
    :string | :bytes => :texts
    :time => :integers(earliest_second, latest_second)
    :pointer(_) | :struct(_) | :other => none
  }
}

// The column that holds a place's value.
pub fn Layout.column(edit self, place: PlaceId) -> ColumnId {
  if @places[place].column is some(known) { return known }
  scale = scale_of(@type_of(place).kind) else fail @unsupported_type(place)
  id = @add_column(Column { label: @places[place].label, scale })
  @places[place].column = id
  id
}

// Lets a place be nil from now on.
pub fn Layout.presence(edit self, place: PlaceId) -> ColumnId {
  if @places[place].presence is some(known) { return known }
  if @type_of(place).kind is :bytes { _ = @column(place) } else { _ = @dereference(place) }
  id = @add_column(Column { label: @places[place].label, scale: :integers(0, 1) })
  @places[place].presence = id
  id
}

pub fn Layout.optional_count(self) -> Size { @places.count(place => place.presence is not none) }

// The pointers that are followed, and never tested against nil.
pub fn Layout.assumed_set(self) -> List<Text> {
  @places
    .filter(place => place.parts.has(pointee) and place.presence is none)
    .map(place => describe(place.label))
}

fn Layout.add_column(edit self, take column: Column) -> ColumnId {
  @columns.push(column)
  if @fields().size > max_fields {
    fail Unsupported { reason: "it compares more than {max_fields} fields" }
  }

  @columns.size - 1
}

// The fields that are compared, as a user would count them. A nil test or a Valid flag, as in
// sql.NullInt64, counts together with the value that it guards.
pub fn Layout.fields(self) -> List<Text> {
  var labels = List<Text>()
  for column in @columns {
    guarded = column.label.trim_suffix(".Valid")
    is_guard =
      @columns.any(other => other.label != column.label and other.label.starts_with("{guarded}."))
    if not is_guard { labels.push_unique(describe(column.label)) }
  }

  labels
}

// Returns the constant's index in its column.
pub fn Layout.constant(edit self, column: ColumnId, constant: Sample) -> Size {
  edit compared = @columns[column]
  if compared.constants.find(constant) is some(known) { return known }
  compared.constants.push(constant)
  if max(compared.constants.size, samples.choose(compared.scale, compared.constants).size)
      > max_samples {
    fail Unsupported { reason: "it compares {describe(compared.label)} with too many constants" }
  }

  compared.constants.size - 1
}
