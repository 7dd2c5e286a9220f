// The bools, integers and strings that a comparison reads from outside its records.
import system
import ./layout { Unsupported, scale_of }
import ./outsides { Outside, Step }
import ./samples { Sample, Scale }
import ./syntax { Constant, Kind, Program, Type, TypeId }

// One use of --set.
pub data Given { name: Text, value: Text }

pub type Setting {
  pub readonly outside: Outside,
  pub readonly name: Text,  // This can be assigned to in Go. Two settings may have the same one.
  pub readonly declared_at: Text,  // The file and line of its variable.
  pub readonly kind: Kind,
  pub readonly scale: Scale,
  pub readonly only: List<Constant>,  // The values from --set. If there are none, it may hold any.
}
  claim @scale == scale_of(@kind)
  claim every value in @only { @scale.has(value) }

// What the settings hold during one sort.
pub type SettingValues = SpecMap<Outside, Sample>

pub spec fn Setting.allows(self, values: SettingValues) -> Bool {
  values.get(@outside) is some(value) and @has(value)
}

pub spec fn Setting.has(self, value: Sample) -> Bool {
  @scale.has(value) and (@only.is_empty() or any each in @only { identical(value, each) })
}

// Returns none if what's there has some other type.
pub fn find(program: Program, given: [Given], outside: Outside) -> Setting? {
  claim if succeeds and result is some(setting) { setting.outside == outside }

  variable = program.variables.first_where(each => each.id == outside.id)
    else panic("golang.go lists each variable")
  kind = try kind_at(outside.steps, variable.type_id, program.variable_types)
  if kind is not (:bool | :integer(_, _) | :string) { return none }
  scale = scale_of(kind) else panic("those kinds have scales")
  name = as_go(outside.steps, variable.name)

  var only = List<Constant>()
  for each in given {
    if each.name != name { continue }
    value = parse(kind, each.value) else fail cannot_be(each)
    if not scale.has(value) { fail cannot_be(each) }
    only.push_unique(value)
  }

  Setting { outside, name, declared_at: variable.declared_at, kind, scale, only }
}

fn cannot_be(given: Given) -> Unsupported {
  Unsupported { reason: "{given.name} can't be {given.value}" }
}

fn parse(kind: Kind, text: Str) -> Constant? {
  match (kind, text) {
    (:bool, "false") => :integer(0)
    (:bool, "true") => :integer(1)
    (:integer(_, _), _) =>
      :integer(if text.to_int() is some(n) { i128(n) } else { i128(try text.to_u64()) })
    (:string, _) => :text(system.raw_name_bytes(text))
    else => none
  }
}

fn kind_at(steps: [Step], whole: TypeId, types: [Type]) -> Kind? {
  var type_id = whole
  for step in steps {
    type_id = match ((try types.get(type_id)).kind, step) {
      (:pointer(target), :pointee) => target
      (:struct(fields), :field(name)) =>
        (try fields.first_where(field => field.name == name)).type_id
      else => return none
    }
  }

  types.get(type_id)?.kind
}

// The part of a variable that these steps lead to, as Go code.
fn as_go(steps: [Step], variable: Str) -> Text {
  var code = copy variable
  for step in steps {
    code = match step {
      :pointee => "*{code}"
      :field(name) => {
        base = code.trim_prefix("*")  // A selector follows just one pointer by itself.
        if base.starts_with("*") { "({base}).{name}" } else { "{base}.{name}" }
      }
      :element(_) | :any_element => panic("an element isn't a setting")
    }
  }

  code
}
