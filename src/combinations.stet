// Divides the values of a comparison's settings into combinations, which are checked one at a time.
//
// A combination says only as much as the function has asked. When the function asks more, the
// combination is split, and each part is tried afresh.
import ./locations { Outside }
import ./settings { Setting, SettingValues }
import ./syntax { Constant }

// This ends the reduction under a combination that says too little.
pub type Unsettled = setting(Outside)

pub data Assignment { setting: Setting, value: Constant }

// A setting that has no choice here may have any value.
pub type Combination { choices: List<Assignment> }

pub fn Combination.new() -> Combination {
  claim every values: SettingValues { result.allows(values) }

  Combination { choices: [] }
}

pub fn Combination.value_of(self, outside: Outside) -> Constant {
  claim every values: SettingValues {
    if succeeds and @allows(values) { values.get(outside) == result }
  }

  choice = @choices.first_where(each => each.setting.outside == outside)
    else fail Unsettled.setting(outside)
  choice.value
}

// Brings in a setting that has no choice yet.
pub fn Combination.split_by_setting(self, setting: Setting) -> List<Combination> {
  claim every values: SettingValues {
    if @allows(values) and setting.allows(values) { any_allows(result, values) }
  }

  [1, 0].map(n => Combination { choices: @choices + [Assignment { setting, value: :integer(n) }] })
}

// Values that the combination allows, for its own settings and for these.
pub fn Combination.example(self, all: [Setting]) -> List<Assignment> {
  claim every values: SettingValues {
    if are_assigned(result, values) { @allows(values) }
  }

  others = all.filter(setting => not @choices.any(each => each.setting.outside == setting.outside))
  @choices + others.map(setting => Assignment { setting, value: :integer(1) })
}

pub spec fn Combination.allows(self, values: SettingValues) -> Bool {
  are_assigned(@choices, values)
}

pub spec fn any_allows(combinations: [Combination], values: SettingValues) -> Bool {
  any combination in combinations { combination.allows(values) }
}

pub spec fn are_assigned(assignments: [Assignment], values: SettingValues) -> Bool {
  every each in assignments { values.get(each.setting.outside) == each.value }
}
