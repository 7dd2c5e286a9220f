// The parts of a record that a comparison reaches, and the columns that it compares.
import ./locations { Location, Route, pointee }
import ./samples { Sample, Scale }
import ./syntax { Kind, Type, TypeId }

pub data Unsupported { reason: Text }

// A field that may be missing can tie in several ways, and those multiply from field to field.
pub const max_fields = 6

// The search lists every ordering of a column's samples, and 64 samples have 262,144.
pub const max_samples = 64

pub type PlaceId = Size
pub type ColumnId = Size
pub const record_place: PlaceId = 0

// A time is in seconds since 1970. Any range will do that has room around Go's zero time.
const earliest_second: i128 = -100_000_000_000
const latest_second: i128 = 100_000_000_000

// A location that the comparison reaches.
pub data Place {
  location: Location,
  parts: Map<Text, PlaceId> = Map(),
  column: ColumnId? = none,

  // A column that's 0 if this is nil, and 1 if it's set. Only a place that the comparison tests
  // against nil has one, and any other is taken to be set.
  presence: ColumnId? = none,
}

// One value that the decision tree tests, and the constants that it's compared with.
pub data Column { location: Location, role: Role, scale: Scale, constants: List<Sample> = [] }

// A flag is a bool named Valid, and an SQL flag is the one in a type such as sql.NullInt64.
// A field that's lower-cased has a second column, for what strings.ToLower makes of it.
pub type Role = value | nil_test | flag | sql_flag | lowered

pub type Layout {
  pub readonly types: List<Type>,
  pub readonly record_type: TypeId,
  pub readonly places: List<Place>,
  pub readonly columns: List<Column> = [],
}
  claim @places.first()?.location == Location { route: :whole, type_id: @record_type }
  claim every place in @places { has_its_parts(place, @places, @types) }
  claim every place in @places { has_its_columns(place, @columns) }
  // A column ranges over every value of its Go type.
  claim every column in @columns { has_its_scale(column, @types) }
  claim every method {
    identical(@types, old @types) and @record_type == old @record_type
  }
  claim every method except [allow_nil] { (old self).grows_into(self) }

pub fn Layout.new(take types: List<Type>, record_type: TypeId) -> Layout {
  claim identical(result.types, old types) and result.record_type == record_type

  record = Place { location: Location { route: :whole, type_id: record_type } }
  Layout { types, record_type, places: [record] }
}

pub fn Layout.type_by_id(self, id: TypeId) -> read Type { @types[id] }
pub fn Layout.type_of(self, place: PlaceId) -> read Type { @types[@places[place].location.type_id] }

// Whether this says if the other column's value, or a pointer on the way to it, is nil.
pub fn Column.is_nil_test_of(self, other: Column) -> Bool {
  claim result == @is_nil_test_on_way_to(other)

  @role is :nil_test
    and other.location.route.is_within(@location.route)
    and (other.role is not :nil_test or other.location.route != @location.route)
}

pub spec fn Column.is_nil_test_on_way_to(self, other: Column) -> Bool {
  route = @location.route
  @role is :nil_test
    and other.location.route.passes(route)
    and not (other.role is :nil_test and other.location.route == route)
}

pub fn Column.has_empty_text(self) -> Bool { @constants.has(:text([])) }

pub fn Column.is_lowering_of(self, other: Column) -> Bool {
  @role is :lowered and other.role is :value and other.location == @location
}

// A struct's field, or what a pointer points to.
pub fn Layout.part(edit self, place: PlaceId, name: Str) -> PlaceId {
  claim if succeeds {
    place < old @places.size
      and result < @places.size
      and @places[place].location.part(name, @types) == @places[result].location
  }

  if @places[place].parts.get(name) is some(known) { return known }
  type_id = match @type_of(place).kind {
    :pointer(target) if name == pointee => target
    :struct(fields) =>
      fields.first_where(field => field.name == name)?.type_id else fail @unsupported_type(place)
    else => fail @unsupported_type(place)
  }

  id = @places.size
  route = Route.part(@places[place].location.route, name)
  @places.push(Place { location: Location { route, type_id } })
  @places[place].parts[name] = id
  id
}

pub fn Layout.unsupported_type(self, place: PlaceId) -> Unsupported {
  Unsupported { reason: "{@places[place].location.label()} has the type {@type_of(place).name}" }
}

pub fn scale_of(kind: Kind) -> Scale? {
  match kind {
    :bool => :integers(0, 1)
    :integer(low, high) => :integers(low, high)
    :float32 => :float32
    :float64 => :float64
    :string | :bytes => :texts
    :time => :integers(earliest_second, latest_second)
    :pointer(_) | :struct(_) | :other => none
  }
}

// The column that holds a place's value.
pub fn Layout.column(edit self, place: PlaceId) -> ColumnId {
  claim if succeeds { place < old @places.size and @places[place].column == result }

  if @places[place].column is some(known) { return known }
  scale = scale_of(@type_of(place).kind) else fail @unsupported_type(place)
  id = @add_column(Column { location: @places[place].location, role: @role_of(place), scale })
  @places[place].column = id
  id
}

// The column that holds another's text in lower case.
pub fn Layout.lowered(edit self, column: ColumnId) -> ColumnId {
  require @columns[column].scale is :texts | :lower_texts

  claim if succeeds {
    @columns.get(result) is some(found)
      and found.role is :lowered
      and found.location == @columns[column].location
  }

  location = @columns[column].location
  @columns.find_where(each => each.role is :lowered and each.location == location)
    else @add_column(Column { location, role: :lowered, scale: :lower_texts })
}

fn Layout.role_of(self, place: PlaceId) -> Role {
  owner = @places.find_where(each => each.parts.get("Valid") == place) else return :value
  if @type_of(place).kind is not :bool { return :value }
  if @type_of(owner).is_sql_null { :sql_flag } else { :flag }
}

// Lets a place be nil from now on.
pub fn Layout.allow_nil(edit self, place: PlaceId) {
  require @places[place].presence is none

  if @type_of(place).kind is :bytes { _ = @column(place) } else { _ = @part(place, pointee) }
  location = @places[place].location
  id = @add_column(Column { location, role: :nil_test, scale: :integers(0, 1) })
  @places[place].presence = id
}

// Whether this is a pointer that's followed, and never tested against nil.
pub fn Place.is_assumed_set(self) -> Bool { @parts.has(pointee) and @presence is none }

pub fn Layout.assumed_set(self) -> List<Route> {
  @places.filter(place => place.is_assumed_set()).map(place => place.location.route)
}

pub fn Layout.may_be_nil(self) -> List<Route> {
  @places.filter(place => place.presence is not none).map(place => place.location.route)
}

pub fn too_many_fields() -> Unsupported {
  Unsupported { reason: "it compares more than {max_fields} fields" }
}

// Stops a wide function before its tree is built. fields.stet makes the full count from that tree.
fn Layout.add_column(edit self, take column: Column) -> ColumnId {
  proved require has_its_scale(column, @types)

  @columns.push(column)
  sure_fields = @columns.count(each => {
    each.role is :value | :nil_test and not @columns.any(other => each.is_nil_test_of(other))
  })

  if sure_fields > max_fields { fail too_many_fields() }
  @columns.size - 1
}

// Returns the constant's index in its column.
pub fn Layout.constant(edit self, column: ColumnId, constant: Sample) -> Size {
  claim if succeeds {
    @columns.get(column) is some(compared) and compared.constants.get(result) == constant
  }

  edit compared = @columns[column]
  if compared.constants.find(constant) is some(known) { return known }
  compared.constants.push(constant)
  if max(compared.constants.size, samples.choose(compared.scale, compared.constants).size)
      > max_samples {
    fail Unsupported { reason: "it compares {compared.location.label()} with too many constants" }
  }

  compared.constants.size - 1
}

// Only "" is lower-cased to "". A field's two columns can be tied by that if both have it.
pub fn Layout.share_empty_text(edit self) {
  for lowered in 0..@columns.size {
    stored = @columns.find_where(each => @columns[lowered].is_lowering_of(each)) else continue
    if @columns[stored].has_empty_text() or @columns[lowered].has_empty_text() {
      _ = @constant(stored, :text([]))
      _ = @constant(lowered, :text([]))
    }
  }
}

// Whether every id means the same in the later layout, and no more places may be nil there.
pub spec fn Layout.grows_into(self, later: Layout) -> Bool {
  @places.size <= later.places.size
    and @columns.size <= later.columns.size
    and (every id in 0..@places.size { later.places[id].location == @places[id].location })
    and (every id in 0..@columns.size { @columns[id].grows_into(later.columns[id]) })
    and every id in 0..later.places.size {
      later.places[id].presence is none or (id < @places.size and @places[id].presence is not none)
    }
}

spec fn Column.grows_into(self, later: Column) -> Bool {
  later.location == @location
    and later.role == @role
    and later.scale == @scale
    and @constants.size <= later.constants.size
    and every at in 0..@constants.size { identical(later.constants[at], @constants[at]) }
}

spec fn has_its_parts(place: Place, places: [Place], types: [Type]) -> Bool {
  every name, id in place.parts {
    id < places.size and place.location.part(name, types) == places[id].location
  }
}

spec fn has_its_columns(place: Place, columns: [Column]) -> Bool {
  is_column_at(place.column, place.location, false, columns)
    and is_column_at(place.presence, place.location, true, columns)
}

spec fn is_column_at(
  column: ColumnId?,
  location: Location,
  is_nil_test: Bool,
  columns: [Column],
) -> Bool {
  id = column else return true
  id < columns.size
    and columns[id].location == location
    and (columns[id].role is :nil_test) == is_nil_test
    and columns[id].role is not :lowered
}

spec fn has_its_scale(column: Column, types: [Type]) -> Bool {
  column.scale == match column.role {
    :nil_test => scale_of(:bool)
    :lowered => Scale.lower_texts
    else => scale_of(column.location.kind(types))
  }
}
