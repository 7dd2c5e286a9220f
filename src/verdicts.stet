// Decides whether one comparison passes.
import cores
import tasks
import ./golang { Comparison }
import ./laws { Counterexample, Style, is_genuine, is_order }
import ./layout { Unsupported }
import ./model { Model }
import ./promises { replays, sorts_any_three }
import ./search { Domain, is_record }
import ./trees { Record }

pub type Verdict =
  | passed(Model)
  | broken(Model, examples: List<Counterexample>, only_by_nan: Bool)
  | unchecked(reason: Text)

pub fn style_of(comparison: Comparison) -> Style {
  if comparison.returns_bool { :less } else { :compare }
}

// A tree of modest size can still take hours to search, if several fields have many constants.
pub fn judge_within(time_limit: Duration, comparison: Comparison) -> Verdict {
  claim result is :unchecked(_) or identical(result, judge(comparison))

  limits = tasks.Limits { cpu: :total(time_limit) }
  verdict = tasks.isolated(limits, () => cores.compute(() => judge(comparison))) catch stop {
    if stop.reason is not :cpu { panic("the check of {comparison.name} was stopped: {stop}") }
    return :unchecked("checking it takes more than {time_limit}")
  }

  verdict else panic("nothing cancels a check")
}

pub fn judge(comparison: Comparison) -> Verdict {
  claim if comparison.code is :unsupported(_) { result is :unchecked(_) }
  claim if result is :passed(model) { is_order(style_of(comparison), model.tree, model.domains) }
  claim if result is :broken(model, examples, _) {
    not is_order(style_of(comparison), model.tree, model.domains) and not examples.is_empty()
  }

  claim if result is :broken(model, examples, _) {
    every found in examples {
      is_genuine(style_of(comparison), model.tree, model.domains, found)
    }
  }

  // The verdict is true of the function itself, and not only of its tree.
  claim if result is :passed(model) {
    comparison.code is :translated(program)
      and sorts_any_three(program, style_of(comparison), model)
  }

  claim if result is :broken(model, examples, _) {
    comparison.code is :translated(program)
      and every found in examples { replays(program, model, found.records) }
  }

  claim if result is :broken(model, _, only_by_nan) {
    only_by_nan == is_order(style_of(comparison), model.tree, without_nans(model.domains))
  }

  program = match comparison.code {
    :translated(translated) => translated
    :unsupported(reason) => return :unchecked(reason)
  }

  model = Model(program) catch Unsupported { reason } { return :unchecked(reason) }
  style = style_of(comparison)
  examples = laws.find_counterexamples(style, model.tree, model.domains)
  if examples.is_empty() {
    proof promises.order_sorts_any_three(program, style, model)
    return :passed(model)
  }

  proof promises.any_records_replay(program, model)

  // An example that needs no NaN is more likely to be met in real data.
  without_nan = laws.find_counterexamples(style, model.tree, without_nans(model.domains))
  if without_nan.is_empty() {
    :broken(model, examples, true)
  } else {
    :broken(model, without_nan, false)
  }
}

fn without_nans(domains: [Domain]) -> List<Domain> {
  claim every record: Record {
    if is_record(record, result) { is_record(record, domains) and not record.has(:nan) }
  }

  claim every record: Record {
    if is_record(record, domains) and not record.has(:nan) { is_record(record, result) }
  }

  domains.map(domain => domain.filter(value => value is not :nan))
}
