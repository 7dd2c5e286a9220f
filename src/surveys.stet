// Checks a comparison under every combination of its settings, and gathers what's found.
import ./combinations { Combination, Unsettled, any_allows }
import ./laws { Counterexample, Style, is_genuine, is_order, is_order_apart_from_nans }
import ./layout { Unsupported }
import ./locations { Route }
import ./model { Model }
import ./operations { dependence }
import ./outsides { Outside }
import ./search { Call, Domain, Records, are_linked, is_record }
import ./settings { Given, Setting, SettingValues }
import ./sorts { indexes_what_is_sorted, refuse_other_slices }
import ./spellings { are_spelled }
import ./syntax { Program }
import ./trees { Record }

const max_settings = 8

// A counterexample, and the combination's model that it was found in.
pub data Example { model: Model, found: Counterexample }

pub type Survey {
  pub readonly style: Style,
  pub readonly settings: List<Setting> = [],
  pub readonly fields: List<Text> = [],
  pub readonly assumed_set: List<Route> = [],
  pub readonly may_be_nil: List<Route>,

  // There's one for each flaw. Those that need a NaN are kept only while there are no others.
  pub readonly examples: List<Example> = [],
  pub readonly is_order_without_nans: Bool = true,

  // There can be millions of these, so only proofs keep them.
  pub readonly models: ProofOnly<List<Model>> = proof_only([]),
}
  // The limit is the one in README.md.
  claim @settings.size <= 8
  claim are_right(@style, @examples)
  claim @is_order_without_nans or not @examples.is_empty()
  claim not @examples.is_empty()
    or every model in @models { is_order(@style, model.tree, model.domains) }
  claim @is_order_without_nans
    == every model in @models { is_order_apart_from_nans(@style, model.tree, model.domains) }
  claim every model in @models { are_pointers_listed(model, @assumed_set, @may_be_nil) }
  claim every method { @style == old @style }

pub fn Survey.new(program: Program, style: Style, given: [Given]) -> Survey {
  claim if succeeds { result.style == style and result.is_of(program) }
  claim if succeeds { result.is_complete() and result.agrees_on_nils() }

  var may_be_nil = List<Route>()
  loop {
    survey = try_combinations(program, style, given, may_be_nil)

    // A combination may have taken a pointer to be set that a later one tests against nil.
    if not survey.assumed_set.any(pointer => survey.may_be_nil.has(pointer)) { return survey }
    may_be_nil = survey.may_be_nil
  }
}

fn try_combinations(program: Program, style: Style, given: [Given], may_be_nil: [Route]) -> Survey {
  claim if succeeds {
    result.style == style and result.is_of(program) and result.is_complete()
  }

  var survey = Survey { style, may_be_nil }, pending: List<Combination> = [Combination()]
  while pending.pop() is some(combination) {
    invariant survey.style == style and survey.is_of(program)
    invariant every values: SettingValues {
      if survey.ranges_over(values) { survey.has_model_for(values) or any_allows(pending, values) }
    }

    model = Model(program, combination, survey.may_be_nil) catch Unsettled(unsettled) {
      pending.append(survey.split(program, given, combination, unsettled).reversed())
      continue
    }

    refuse_other_slices(program, model)
    survey.add(model)
  }

  survey.put_nils_first()
  survey
}

fn Survey.split(
  edit self,
  program: Program,
  given: [Given],
  combination: Combination,
  unsettled: Unsettled,
) -> List<Combination> {
  claim identical(@models, old @models) and identical(@examples, old @examples)
  claim every values: SettingValues {
    if succeeds and @ranges_over(values) {
      (old self).ranges_over(values)
        and (not combination.allows(values) or any_allows(result, values))
    }
  }

  match unsettled {
    :setting(outside) => combination.split_by_setting(@setting_at(program, given, outside))
    :question(outside, question) => combination.split_by_question(outside, question)
  }
}

fn Survey.setting_at(edit self, program: Program, given: [Given], outside: Outside) -> Setting {
  if @settings.first_where(setting => setting.outside == outside) is some(known) { return known }
  setting = settings.find(program, given, outside) else fail dependence(outside)
  if @settings.size == max_settings {
    fail Unsupported { reason: "it has more than {max_settings} settings" }
  }

  @settings.push(setting)
  setting
}

fn Survey.add(edit self, take model: Model) {
  claim if succeeds {
    identical(@models, old @models + [old model]) and identical(@settings, old @settings)
  }

  claim every program: Program {
    if succeeds and (old self).is_of(program) and suits(program, old model) { @is_of(program) }
  }

  merge(edit @fields, model.field_names())
  merge(edit @assumed_set, model.layout.assumed_set())
  merge(edit @may_be_nil, model.layout.may_be_nil())
  spec models = @models + [model]
  found = find_flaws(@style, model)
  @models = proof_only(models)
  flaws = found else return

  // An example that needs no NaN is more likely to be met in real data, so it ousts those that do.
  if flaws.needs_nan and not @is_order_without_nans { return }
  if not flaws.needs_nan and @is_order_without_nans {
    @examples.clear()
    @is_order_without_nans = false
  }

  keep_new_flaws(edit @examples, flaws)
}

// Counterexamples, and the model whose samples their records hold.
data Flaws { model: Model, examples: List<Counterexample>, needs_nan: Bool }

// Returns none if the model is an order.
fn find_flaws(style: Style, take model: Model) -> Flaws? {
  claim if succeeds {
    (result is none) == is_order(style, old model.tree, old model.domains)
  }

  claim if succeeds and result is some(flaws) {
    flaws.needs_nan == is_order_apart_from_nans(style, old model.tree, old model.domains)
  }

  claim if succeeds and result is some(flaws) { flaws.are_right(style) }

  claim every program: Program {
    if succeeds and result is some(flaws) and suits(program, old model) {
      suits(program, flaws.model)
    }
  }

  examples = laws.find_counterexamples(style, model.tree, model.domains)
  if examples.is_empty() { return none }

  without_nan = laws.find_counterexamples(style, model.tree, without_nans(model.domains))
  needs_nan = without_nan.is_empty()
  if not model.lowered_names().is_empty() { return find_spelled_flaws(style, model, needs_nan) }
  Flaws { model, examples: if needs_nan { examples } else { without_nan }, needs_nan }
}

// The first search may pair a text with a lower case that it doesn't have, so this searches again.
fn find_spelled_flaws(style: Style, model: Model, needs_nan: Bool) -> Flaws {
  claim if succeeds { result.are_right(style) and result.needs_nan == needs_nan }
  claim every program: Program {
    if succeeds and suits(program, model) { suits(program, result.model) }
  }

  spelled = model.with_spellings()
  real = spellings.real_only(spelled.domains, spelled.ladders)
  examples = laws.find_counterexamples(
    style,
    spelled.tree,
    if needs_nan { real } else { without_nans(real) },
  )
  if examples.is_empty() {
    names = model.lowered_names().join(" or ")
    fail Unsupported { reason: "its order depends on just how {names} is lower-cased" }
  }

  Flaws { model: spelled, examples, needs_nan }
}

fn keep_new_flaws(edit kept: List<Example>, flaws: Flaws) {
  claim flaws.examples.is_empty() or not kept.is_empty()
  claim every style: Style {
    if are_right(style, old kept) and flaws.are_right(style) { are_right(style, kept) }
  }

  claim every program: Program {
    if are_of(program, old kept) and suits(program, flaws.model) { are_of(program, kept) }
  }

  for found in flaws.examples {
    if not kept.any(each => each.found.flaw == found.flaw) {
      kept.push(Example { model: flaws.model, found })
    }
  }
}

// The search puts a nil in whichever record is read first, and a setting such as a direction can
// swap them. So if there are settings, the nil goes in `a`, provided that it panics there too.
fn Survey.put_nils_first(edit self) {
  claim identical(@models, old @models) and identical(@settings, old @settings)
  claim every program: Program {
    if (old self).is_of(program) { @is_of(program) }
  }

  if @settings.is_empty() { return }
  @examples =
    @examples.map(each => Example { ..each, found: with_nil_first(each.model, each.found) })
}

fn with_nil_first(model: Model, found: Counterexample) -> Counterexample {
  claim every style: Style {
    if is_right(style, model, found) { is_right(style, model, result) }
  }

  Records { a, b, c } = found.records
  if found.flaw is not :panics or model.has_nil(a) or not model.tree.panics_on(b, a) {
    return found
  }

  Counterexample {
    flaw: :panics,
    records: Records { a: b, b: a, c },
    calls: [Call(:a, :b, :panic)],
  }
}

// Puts each new item before those that follow it, so that a tiebreaker stays last.
fn merge<T: Equal + Copy>(edit all: List<T>, items: [T]) {
  claim (every item in items { all.has(item) }) and every item in old all { all.has(item) }

  from items

  var at = all.size
  for item in reverse items {
    if all.find(item) is some(known) { at = min(at, known) } else { all.insert(at, item) }
  }
}

// Whether there's a model for any values that the settings can hold.
pub spec fn Survey.is_complete(self) -> Bool {
  every values: SettingValues {
    if @ranges_over(values) { @has_model_for(values) }
  }
}

spec fn Survey.ranges_over(self, values: SettingValues) -> Bool {
  every setting in @settings { setting.allows(values) }
}

spec fn Survey.has_model_for(self, values: SettingValues) -> Bool {
  any model in @models { model.combination.allows(values) }
}

pub spec fn Survey.is_of(self, program: Program) -> Bool {
  are_of(program, @examples) and every model in @models { suits(program, model) }
}

spec fn suits(program: Program, model: Model) -> Bool {
  model.is_of(program) and indexes_what_is_sorted(program, model)
}

spec fn are_of(program: Program, examples: [Example]) -> Bool {
  every example in examples { suits(program, example.model) }
}

spec fn are_right(style: Style, examples: [Example]) -> Bool {
  every example in examples { is_right(style, example.model, example.found) }
}

spec fn Flaws.are_right(self, style: Style) -> Bool {
  not @examples.is_empty() and every found in @examples { is_right(style, @model, found) }
}

spec fn is_right(style: Style, model: Model, found: Counterexample) -> Bool {
  not is_order(style, model.tree, model.domains)
    and is_genuine(style, model.tree, model.domains, found)
    and are_spelled(found.records, model.ladders)
}

spec fn are_pointers_listed(model: Model, assumed_set: [Route], may_be_nil: [Route]) -> Bool {
  every place in model.layout.places {
    (not place.is_assumed_set() or assumed_set.has(place.location.route))
      and (place.presence is none or may_be_nil.has(place.location.route))
  }
}

// Whether no model takes a pointer to be set that another lets be nil.
pub spec fn Survey.agrees_on_nils(self) -> Bool {
  every one in @models {
    every other in @models {
      every pointer in one.layout.places {
        every tested in other.layout.places {
          if pointer.is_assumed_set() and tested.presence is not none {
            pointer.location.route != tested.location.route
          }
        }
      }
    }
  }
}

fn without_nans(domains: [Domain]) -> List<Domain> {
  claim every record: Record {
    if is_record(record, result) { is_record(record, domains) and not record.has(:nan) }
  }

  claim every record: Record {
    if is_record(record, domains) and not record.has(:nan) { is_record(record, result) }
  }

  claim every records: Records { are_linked(records, result) == are_linked(records, domains) }

  domains.map(domain => Domain {
    ..domain,
    values: domain.values.filter(value => value is not :nan),
  })
}
