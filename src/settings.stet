// The bools, integers and strings that a comparison reads from outside its records.
import ./layout { scale_of }
import ./locations { Outside, Route, pointee }
import ./samples { Sample, Scale }
import ./syntax { Kind, Program, Type, TypeId }

pub data Setting {
  outside: Outside,
  name: Text,         // This can be assigned to in Go. Two settings may have the same one.
  declared_at: Text,  // The file and line of its variable.
  kind: Kind,
  scale: Scale,
}

// What the settings hold during one sort.
pub type SettingValues = SpecMap<Outside, Sample>

pub spec fn Setting.allows(self, values: SettingValues) -> Bool {
  values.get(@outside) is some(value) and @scale.has(value)
}

// Returns none if what's there has some other type.
pub fn find(program: Program, outside: Outside) -> Setting? {
  claim if result is some(setting) { setting.outside == outside }

  variable = program.variables.first_where(each => each.id == outside.id)
    else panic("golang.go lists each variable")
  kind = try kind_at(outside.route, variable.type_id, program.variable_types)
  if kind is not (:bool | :integer(_, _) | :string) { return none }
  Setting {
    outside,
    name: outside.route.expression(variable.name),
    declared_at: variable.declared_at,
    kind,
    scale: scale_of(kind) else panic("those kinds have scales"),
  }
}

fn kind_at(route: Route, whole: TypeId, types: [Type]) -> Kind? {
  :part(owner, name) = route else return types.get(whole)?.kind
  type_id = match try kind_at(owner, whole, types) {
    :pointer(target) if name == pointee => target
    :struct(fields) => (try fields.first_where(field => field.name == name)).type_id
    else => return none
  }

  types.get(type_id)?.kind
}
