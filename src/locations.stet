// Names the parts of a record.
import ./syntax { Kind, Type, TypeId }

// The name of a pointer's one part.
pub const pointee = "*"

// a.Owner.Name is the part Name of the part * of the part Owner of the whole.
pub type Route = whole | part(owner: Route, name: Text)

// The record, or something inside it.
pub data Location { route: Route, type_id: TypeId }

pub fn Location.label(self) -> Text { @route.label() }

// A label is the same for a pointer and for what it points to. This tells them apart.
pub fn Route.exact_label(self) -> Text {
  if self is :part(owner, name) and name == pointee {
    return "what {owner.exact_label()} points to"
  }

  @label()
}

fn Route.label(self) -> Text { @selectors().strip_prefix(".") else "the record" }

fn Route.selectors(self) -> Text {
  :part(owner, name) = self else return ""
  if name == pointee { owner.selectors() } else { "{owner.selectors()}.{name}" }
}

// A route is within itself too.
pub fn Route.is_within(self, other: Route) -> Bool {
  claim result == @passes(other)

  self == other or (self is :part(owner, _) and owner.is_within(other))
}

pub spec fn Route.passes(self, other: Route) -> Bool {
  self == other or (self is :part(owner, _) and owner.passes(other))
}

pub spec fn Location.kind(self, types: [Type]) -> Kind { types.get(@type_id)?.kind else Kind.other }

// A struct's field, or what a pointer points to.
pub spec fn Location.part(self, name: Text, types: [Type]) -> Location? {
  type_id = match @kind(types) {
    :pointer(target) if name == pointee => target
    :struct(fields) => (try fields.first_where(field => field.name == name)).type_id
    else => return none
  }

  Location { route: :part(@route, name), type_id }
}
