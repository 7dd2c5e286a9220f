// Checks a comparison under every combination of its settings, and gathers what's found.
import ./combinations { Combination, Unsettled }
import ./laws { Counterexample, Style }
import ./layout { Unsupported }
import ./locations { Outside, Route }
import ./model { Model }
import ./operations { dependence }
import ./search { Call, Domain, Records, is_record }
import ./settings { Given, Setting, SettingValues }
import ./syntax { Program }
import ./trees { Record }

const max_settings = 8

// A counterexample, and the combination's model that it was found in.
pub data Example { model: Model, found: Counterexample }

pub type Survey {
  pub readonly style: Style,
  pub readonly settings: List<Setting> = [],
  pub readonly fields: List<Text> = [],
  pub readonly assumed_set: List<Route> = [],
  pub readonly may_be_nil: List<Route>,

  // There's one for each flaw. Those that need a NaN are kept only while there are no others.
  pub readonly examples: List<Example> = [],
  pub readonly is_order_without_nans: Bool = true,

  // There can be millions of these, so only proofs keep them.
  pub readonly models: ProofOnly<List<Model>> = proof_only([]),
}

pub fn Survey.new(program: Program, style: Style, given: [Given]) -> Survey {
  var may_be_nil = List<Route>()
  loop {
    survey = try_combinations(program, style, given, may_be_nil)

    // A combination may have taken a pointer to be set that a later one tests against nil.
    if not survey.assumed_set.any(pointer => survey.may_be_nil.has(pointer)) { return survey }
    may_be_nil = survey.may_be_nil
  }
}

fn try_combinations(program: Program, style: Style, given: [Given], may_be_nil: [Route]) -> Survey {
  var survey = Survey { style, may_be_nil }, pending: List<Combination> = [Combination()]
  while pending.pop() is some(combination) {
    model = Model(program, combination, survey.may_be_nil) catch Unsettled(unsettled) {
      pending.append(survey.split(program, given, combination, unsettled).reversed())
      continue
    }

    survey.add(model)
  }

  survey
}

fn Survey.split(
  edit self,
  program: Program,
  given: [Given],
  combination: Combination,
  unsettled: Unsettled,
) -> List<Combination> {
  match unsettled {
    :setting(outside) => combination.split_by_setting(@setting_at(program, given, outside))
    :question(outside, question) => combination.split_by_question(outside, question)
  }
}

fn Survey.setting_at(edit self, program: Program, given: [Given], outside: Outside) -> Setting {
  if @settings.first_where(setting => setting.outside == outside) is some(known) { return known }
  setting = settings.find(program, given, outside) else fail dependence(outside)
  if @settings.size == max_settings {
    fail Unsupported { reason: "it has more than {max_settings} settings" }
  }

  @settings.push(setting)
  setting
}

fn Survey.add(edit self, model: Model) {
  @models = proof_only(@models + [model])
  merge(edit @fields, model.field_names())
  merge(edit @assumed_set, model.layout.assumed_set())
  merge(edit @may_be_nil, model.layout.may_be_nil())

  examples = laws.find_counterexamples(@style, model.tree, model.domains)
  if examples.is_empty() { return }

  // An example that needs no NaN is more likely to be met in real data.
  without_nan = laws.find_counterexamples(@style, model.tree, without_nans(model.domains))
  if not without_nan.is_empty() {
    if @is_order_without_nans { @examples.clear() }
    @is_order_without_nans = false
    @keep_new_flaws(model, without_nan)
  } else if @is_order_without_nans {
    @keep_new_flaws(model, examples)
  }
}

fn Survey.keep_new_flaws(edit self, model: Model, examples: [Counterexample]) {
  for found in examples {
    if @examples.any(each => each.found.flaw == found.flaw) { continue }

    // A function without settings is reported just as it always has been.
    shown = if @settings.is_empty() { found } else { with_nil_first(model, found) }
    @examples.push(Example { model, found: shown })
  }
}

// The search puts a nil in whichever record is read first, which often depends on the direction.
fn with_nil_first(model: Model, found: Counterexample) -> Counterexample {
  Records { a, b, c } = found.records
  if found.flaw is not :panics or model.has_nil(a) or not model.tree.panics_on(b, a) {
    return found
  }

  Counterexample {
    flaw: :panics,
    records: Records { a: b, b: a, c },
    calls: [Call(:a, :b, :panic)],
  }
}

// Puts each new item before those that follow it, so that a tiebreaker stays last.
fn merge<T: Equal + Copy>(edit all: List<T>, items: [T]) {
  from items

  var at = all.size
  for item in reverse items {
    if all.find(item) is some(known) { at = min(at, known) } else { all.insert(at, item) }
  }
}

// Whether there's a model for any values that the settings can hold.
pub spec fn Survey.is_complete(self) -> Bool {
  every values: SettingValues {
    if every setting in @settings { setting.allows(values) } {
      any model in @models { model.combination.allows(values) }
    }
  }
}

// Whether no model takes a pointer to be set that another lets be nil.
pub spec fn Survey.agrees_on_nils(self) -> Bool {
  every one in @models {
    every other in @models {
      every pointer in one.layout.places {
        every tested in other.layout.places {
          if pointer.is_assumed_set() and tested.presence is not none {
            pointer.location.route != tested.location.route
          }
        }
      }
    }
  }
}

pub fn without_nans(domains: [Domain]) -> List<Domain> {
  claim every record: Record {
    if is_record(record, result) { is_record(record, domains) and not record.has(:nan) }
  }

  claim every record: Record {
    if is_record(record, domains) and not record.has(:nan) { is_record(record, result) }
  }

  domains.map(domain => domain.filter(value => value is not :nan))
}
