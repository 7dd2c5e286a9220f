// The parts of a record that a comparison reaches, and the columns that it compares.
import ./samples { Sample, Scale }
import ./syntax { Kind, Type, TypeId }

pub data Unsupported { reason: Text }

// A field that may be missing can tie in several ways, and those multiply from field to field.
pub const max_fields = 6

// The search lists every ordering of a column's samples, and 64 samples have 262,144.
pub const max_samples = 64

pub type PlaceId = Size
pub type ColumnId = Size
pub const record_place: PlaceId = 0

// A time is in seconds since 1970. Any range will do that has room around Go's zero time.
const earliest_second: i128 = -100_000_000_000
const latest_second: i128 = 100_000_000_000

// The name of a pointer's one part.
pub const pointee = "*"

// The record, or something inside it. The path of a.Owner.Name is ["Owner", "*", "Name"].
pub data Location { path: List<Text>, type_id: TypeId }

// A location that the comparison reaches.
pub data Place {
  location: Location,
  parts: Map<Text, PlaceId> = Map(),
  column: ColumnId? = none,

  // A column that's 0 if this is nil, and 1 if it's set. Only a place that the comparison tests
  // against nil has one, and any other is taken to be set.
  presence: ColumnId? = none,
}

// One value that the decision tree tests, and the constants that it's compared with.
pub data Column { location: Location, role: Role, scale: Scale, constants: List<Sample> = [] }

// A flag is a bool named Valid, and an SQL flag is the one in a type such as sql.NullInt64.
pub type Role = value | nil_test | flag | sql_flag

pub type Layout {
  types: List<Type>,
  pub readonly places: List<Place>,
  pub readonly columns: List<Column> = [],
}

pub fn Layout.new(take types: List<Type>, record_type: TypeId) -> Layout {
  Layout { types, places: [Place { location: Location { path: [], type_id: record_type } }] }
}

pub fn Layout.type_by_id(self, id: TypeId) -> read Type { @types[id] }
pub fn Layout.type_of(self, place: PlaceId) -> read Type { @types[@places[place].location.type_id] }

// Names a location in a message.
pub fn Location.label(self) -> Text {
  names = @path.filter(name => name != pointee)
  if names.is_empty() { "the record" } else { names.join(".") }
}

// Whether this says if the other column's value, or a pointer on the way to it, is nil.
pub fn Column.is_nil_test_of(self, other: Column) -> Bool {
  @role is :nil_test
    and other.location.is_within(@location.path)
    and (other.role is not :nil_test or other.location.path.size > @location.path.size)
}

// Whether this is a flag, and the other column is in another field of the same struct.
pub fn Column.is_flag_beside(self, other: Column) -> Bool {
  path = @location.path
  @role is :flag | :sql_flag
    and not path.is_empty()
    and other.location.is_within(path[..path.size - 1])
    and not other.location.is_within(path)
}

fn Location.is_within(self, path: [Text]) -> Bool {
  path.size <= @path.size and @path[..path.size] == path
}

pub fn Layout.field(edit self, place: PlaceId, name: Str) -> PlaceId {
  if @places[place].parts.get(name) is some(known) { return known }
  :struct(fields) = @type_of(place).kind else fail @unsupported_type(place)
  field = fields.first_where(each => each.name == name) else fail @unsupported_type(place)
  @add_part(place, name, field.type_id)
}

pub fn Layout.dereference(edit self, place: PlaceId) -> PlaceId {
  if @places[place].parts.get(pointee) is some(known) { return known }
  :pointer(type_id) = @type_of(place).kind else fail @unsupported_type(place)
  @add_part(place, pointee, type_id)
}

fn Layout.add_part(edit self, place: PlaceId, name: Str, type_id: TypeId) -> PlaceId {
  id = @places.size
  var path = copy @places[place].location.path
  path.push(name)
  @places.push(Place { location: Location { path, type_id } })
  @places[place].parts[name] = id
  id
}

pub fn Layout.unsupported_type(self, place: PlaceId) -> Unsupported {
  Unsupported { reason: "{@places[place].location.label()} has the type {@type_of(place).name}" }
}

pub fn scale_of(kind: Kind) -> Scale? {
  match kind {
    :bool => :integers(0, 1)
    :integer(low, high) => :integers(low, high)
    :float32 => :float32
    :float64 => :float64
    :string | :bytes => :texts
    :time => :integers(earliest_second, latest_second)
    :pointer(_) | :struct(_) | :other => none
  }
}

// The column that holds a place's value.
pub fn Layout.column(edit self, place: PlaceId) -> ColumnId {
  if @places[place].column is some(known) { return known }
  scale = scale_of(@type_of(place).kind) else fail @unsupported_type(place)
  id = @add_column(Column { location: @places[place].location, role: @role_of(place), scale })
  @places[place].column = id
  id
}

fn Layout.role_of(self, place: PlaceId) -> Role {
  owner = @places.find_where(each => each.parts.get("Valid") == place) else return :value
  if @type_of(place).kind is not :bool { return :value }
  if @type_of(owner).name.starts_with("sql.Null") { :sql_flag } else { :flag }
}

// Lets a place be nil from now on.
pub fn Layout.presence(edit self, place: PlaceId) -> ColumnId {
  if @places[place].presence is some(known) { return known }
  if @type_of(place).kind is :bytes { _ = @column(place) } else { _ = @dereference(place) }
  location = @places[place].location
  id = @add_column(Column { location, role: :nil_test, scale: :integers(0, 1) })
  @places[place].presence = id
  id
}

pub fn Layout.optional_count(self) -> Size { @places.count(place => place.presence is not none) }

// The pointers that are followed, and never tested against nil.
pub fn Layout.assumed_set(self) -> List<Text> {
  @places
    .filter(place => place.parts.has(pointee) and place.presence is none)
    .map(place => place.location.label())
}

pub fn too_many_fields() -> Unsupported {
  Unsupported { reason: "it compares more than {max_fields} fields" }
}

// Stops a wide function before its tree is built. fields.stet makes the full count from that tree.
fn Layout.add_column(edit self, take column: Column) -> ColumnId {
  @columns.push(column)
  sure_fields = @columns.count(each => {
    each.role is :value | :nil_test and not @columns.any(other => each.is_nil_test_of(other))
  })

  if sure_fields > max_fields { fail too_many_fields() }
  @columns.size - 1
}

// Returns the constant's index in its column.
pub fn Layout.constant(edit self, column: ColumnId, constant: Sample) -> Size {
  edit compared = @columns[column]
  if compared.constants.find(constant) is some(known) { return known }
  compared.constants.push(constant)
  if max(compared.constants.size, samples.choose(compared.scale, compared.constants).size)
      > max_samples {
    fail Unsupported { reason: "it compares {compared.location.label()} with too many constants" }
  }

  compared.constants.size - 1
}
