// Names the parts of a record, and of the variables that a comparison reaches outside it.
import ./syntax { Access, Kind, Type, TypeId }

// The name of a pointer's one part.
pub const pointee = "*"

// a.Owner.Name is the part Name of the part * of the part Owner of the whole.
pub type Route = whole | part(owner: Route, name: Text)

// The record, or something inside it.
pub data Location { route: Route, type_id: TypeId }

// A global, a captured variable or a sorter's receiver, or something inside one.
pub data Outside { variable: Text, id: Int, route: Route = :whole }

pub fn Location.label(self) -> Text { @route.label() }
pub fn Outside.label(self) -> Text { @variable + @route.selectors() }

pub fn Outside.access(self) -> Access { Access { variable_id: @id, steps: @route.steps() } }

fn Route.steps(self) -> List<Text> {
  :part(owner, name) = self else return []
  owner.steps() + [name]
}

// The part of a variable that this leads to, as Go code.
pub fn Route.expression(self, variable: Str) -> Text {
  :part(owner, name) = self else return variable
  if name == pointee { return "*{owner.expression(variable)}" }

  // A selector follows just one pointer by itself.
  base = (owner.pointer() else owner).expression(variable)
  if base.starts_with("*") { "({base}).{name}" } else { "{base}.{name}" }
}

// The pointer that this follows in its last step, if any.
fn Route.pointer(self) -> Route? {
  if self is :part(owner, name) and name == pointee { owner } else { none }
}

// A label is the same for a pointer and for what it points to. This tells them apart.
pub fn Route.exact_label(self) -> Text {
  if self is :part(owner, name) and name == pointee {
    return "what {owner.exact_label()} points to"
  }

  @label()
}

fn Route.label(self) -> Text { @selectors().strip_prefix(".") else "the record" }

fn Route.selectors(self) -> Text {
  :part(owner, name) = self else return ""
  if name == pointee { owner.selectors() } else { "{owner.selectors()}.{name}" }
}

// A route is within itself too.
pub fn Route.is_within(self, other: Route) -> Bool {
  claim result == @passes(other)

  self == other or (self is :part(owner, _) and owner.is_within(other))
}

pub spec fn Route.passes(self, other: Route) -> Bool {
  self == other or (self is :part(owner, _) and owner.passes(other))
}

pub spec fn Location.kind(self, types: [Type]) -> Kind { types.get(@type_id)?.kind else Kind.other }

// A struct's field, or what a pointer points to.
pub spec fn Location.part(self, name: Text, types: [Type]) -> Location? {
  type_id = match @kind(types) {
    :pointer(target) if name == pointee => target
    :struct(fields) => (try fields.first_where(field => field.name == name)).type_id
    else => return none
  }

  Location { route: :part(@route, name), type_id }
}
