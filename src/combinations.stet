// Divides the values of a comparison's settings into combinations, which are checked one at a time.
//
// A combination says only as much as the function has asked. When the function asks more, the
// combination is split, and each part is tried afresh. So all the strings that a switch doesn't
// name are tried as one, and a setting that isn't read on some path doesn't multiply it.
import ./outsides { Outside }
import ./samples { Sample, Scale, below }
import ./settings { Setting, SettingValues }
import ./syntax { Constant }

pub type Order = below | equal | above

// Asks whether a setting's value is in this order to a constant.
pub data Question { order: Order, constant: Constant }

// This ends the reduction under a combination that says too little.
pub type Unsettled = setting(Outside) | question(Outside, Question)

data Fact { question: Question, is_true: Bool }

// The values that one setting has in a combination. If it's fixed, that's only the example.
// Otherwise it's all those that agree with the facts.
type Choice { setting: Setting, example: Constant, is_fixed: Bool, facts: List<Fact> = [] }
  claim @has(@example) and (@is_fixed or @setting.only.is_empty())

// A setting that has no choice here may have any value.
pub type Combination { choices: List<Choice> }

pub data Assignment { setting: Setting, value: Constant }

pub fn Combination.new() -> Combination {
  claim every values: SettingValues { result.allows(values) }

  Combination { choices: [] }
}

fn Combination.index_of(self, outside: Outside) -> Size {
  @choices.find_where(each => each.setting.outside == outside) else fail Unsettled.setting(outside)
}

// Returns none if the setting isn't fixed.
pub fn Combination.value_of(self, outside: Outside) -> Constant? {
  claim every values: SettingValues {
    if succeeds and @allows(values) {
      values.get(outside) is some(value)
        and if result is some(fixed) { identical(value, fixed) } else { true }
    }
  }

  choice = @choices[@index_of(outside)]
  if choice.is_fixed { choice.example } else { none }
}

// Whether the scale has every value of the setting's type.
pub fn Combination.fits_in(self, outside: Outside, scale: Scale) -> Bool {
  claim every values: SettingValues {
    if succeeds and result and @allows(values) {
      values.get(outside) is some(value) and scale.has(value)
    }
  }

  scale.includes(@choices[@index_of(outside)].setting.scale)
}

// This needn't see all that follows from the facts, as a split drops a part that has no values.
pub fn Combination.decide(self, outside: Outside, question: Question) -> Bool {
  claim every values: SettingValues {
    if succeeds and @allows(values) {
      values.get(outside) is some(value) and result == question.is_true_of(value)
    }
  }

  for fact in @choices[@index_of(outside)].facts {
    if fact.question == question { return fact.is_true }
    if fact.is_true and fact.question.order is :equal {
      return question.ask(fact.question.constant)
    }
  }

  fail Unsettled.question(outside, question)
}

fn Question.ask(self, value: Sample) -> Bool {
  claim result == @is_true_of(value)

  match @order {
    :below => value.is_below(@constant)
    :equal => value == @constant
    :above => @constant.is_below(value)
  }
}

// Brings in a setting that has no choice yet.
pub fn Combination.split_by_setting(self, setting: Setting) -> List<Combination> {
  claim every values: SettingValues {
    if @allows(values) and setting.allows(values) { any_allows(result, values) }
  }

  choices_for(setting).map(choice => Combination { choices: @choices + [choice] })
}

// A bool is fixed, as a value from --set is, so that it can be used as any constant can.
fn choices_for(setting: Setting) -> List<Choice> {
  if not setting.only.is_empty() {
    return setting.only.map(example => Choice { setting, example, is_fixed: true })
  }

  if setting.kind is :bool {
    return [1, 0].map(n => Choice { setting, example: :integer(n), is_fixed: true })
  }

  [Choice { setting, example: samples.choose(setting.scale, [])[0], is_fixed: false }]
}

pub fn Combination.split_by_question(
  self,
  outside: Outside,
  question: Question,
) -> List<Combination> {
  claim every values: SettingValues {
    if @allows(values) { any_allows(result, values) }
  }

  at = @index_of(outside) catch _ { panic("only a setting that has a choice is asked about") }
  yes = @assuming(at, Fact { question, is_true: true })
  no = @assuming(at, Fact { question, is_true: false })
  yes + no
}

// Returns the narrower combination, unless it would have no values.
fn Combination.assuming(self, at: Size, fact: Fact) -> List<Combination> {
  claim every values: SettingValues {
    if @allows(values)
        and values.get(@choices[at].setting.outside) is some(value)
        and fact.holds_of(value) {
      any_allows(result, values)
    }
  }

  var choices = copy @choices
  choices[at] = @choices[at].assuming(fact) else return []
  [Combination { choices }]
}

// Returns none if no value is left.
fn Choice.assuming(self, fact: Fact) -> Choice? {
  require not @is_fixed

  claim every value: Sample {
    if @has(value) and fact.holds_of(value) {
      result is some(narrowed)
        and narrowed.setting.outside == @setting.outside
        and narrowed.has(value)
    }
  }

  facts = @facts + [fact]
  candidates = samples.choose(@setting.scale, facts.map(each => each.question.constant))
  example =
    try candidates.first_where(value => facts.all(each => each.question.ask(value) == each.is_true))
  Choice { setting: @setting, example, is_fixed: false, facts }
}

// Values that the combination allows, for its own settings and for these.
pub fn Combination.example(self, all: [Setting]) -> List<Assignment> {
  claim every values: SettingValues {
    if are_assigned(result, values) { @allows(values) }
  }

  claim every each in result { each.setting.has(each.value) }

  others = all.filter(setting => not @choices.any(each => each.setting.outside == setting.outside))
  choices = @choices + others.map(setting => choices_for(setting)[0])
  choices.map(choice => Assignment { setting: choice.setting, value: choice.example })
}

pub spec fn Question.is_true_of(self, value: Sample) -> Bool {
  match @order {
    :below => below(value, @constant)
    :equal => value == @constant
    :above => below(@constant, value)
  }
}

spec fn Fact.holds_of(self, value: Sample) -> Bool { @question.is_true_of(value) == @is_true }

spec fn Choice.has(self, value: Sample) -> Bool {
  @setting.has(value)
    and (not @is_fixed or identical(value, @example))
    and agrees_with(@facts, value)
}

spec fn agrees_with(facts: [Fact], value: Sample) -> Bool {
  every fact in facts { fact.holds_of(value) }
}

pub spec fn Combination.allows(self, values: SettingValues) -> Bool {
  every choice in @choices {
    values.get(choice.setting.outside) is some(value) and choice.has(value)
  }
}

pub spec fn any_allows(combinations: [Combination], values: SettingValues) -> Bool {
  any combination in combinations { combination.allows(values) }
}

pub spec fn are_assigned(assignments: [Assignment], values: SettingValues) -> Bool {
  every each in assignments {
    values.get(each.setting.outside) is some(value) and identical(value, each.value)
  }
}
