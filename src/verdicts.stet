// Decides whether one comparison passes.
import cores
import tasks
import ./golang { Comparison }
import ./laws { Style, is_genuine, is_order, is_order_apart_from_nans }
import ./layout { Unsupported }
import ./pointers
import ./promises { replays, sorts_any_three }
import ./settings { Given }
import ./sorts { indexes_what_is_sorted }
import ./spellings { are_spelled }
import ./surveys { Survey }

pub type Verdict = passed(Survey) | broken(Survey) | unchecked(reason: Text)

pub fn style_of(comparison: Comparison) -> Style {
  if comparison.returns_bool { :less } else { :compare }
}

// A tree of modest size can still take hours to search, if several fields have many constants.
pub fn judge_within(time_limit: Duration, comparison: Comparison, given: [Given] = []) -> Verdict {
  claim result is :unchecked(_) or identical(result, judge(comparison, given))

  limits = tasks.Limits { cpu: :total(time_limit) }
  verdict = tasks.isolated(limits, () => cores.compute(() => judge(comparison, given))) catch stop {
    if stop.reason is not :cpu { panic("the check of {comparison.name} was stopped: {stop}") }
    return :unchecked("checking it takes more than {time_limit}")
  }

  verdict else panic("nothing cancels a check")
}

pub fn judge(comparison: Comparison, given: [Given] = []) -> Verdict {
  spec style = style_of(comparison)

  claim if comparison.code is :unsupported(_) { result is :unchecked(_) }
  claim if result is :passed(survey) {
    every model in survey.models { is_order(style, model.tree, model.domains) }
  }

  claim if result is :broken(survey) {
    not survey.examples.is_empty() and every example in survey.examples {
      not is_order(style, example.model.tree, example.model.domains)
        and is_genuine(style, example.model.tree, example.model.domains, example.found)
        and are_spelled(example.found.records, example.model.ladders)
    }
  }

  // The verdict is true of the function itself, and not only of its trees.
  claim if result is :passed(survey) {
    comparison.code is :translated(program)
      and every model in survey.models { sorts_any_three(program, style, model) }
  }

  claim if result is :broken(survey) {
    comparison.code is :translated(program) and every example in survey.examples {
      replays(program, example.model, example.found.records)
    }
  }

  claim if result is :broken(survey) {
    survey.is_order_without_nans
      == every model in survey.models { is_order_apart_from_nans(style, model.tree, model.domains) }
  }

  // Under any settings, the records that it compares are the ones that each of its sorts moves.
  claim if result is :passed(survey) | :broken(survey) {
    comparison.code is :translated(program)
      and every model in survey.models { indexes_what_is_sorted(program, model) }
  }

  // No value of a setting is left out, and nor is a nil.
  claim if result is :passed(survey) | :broken(survey) {
    survey.is_complete() and survey.agrees_on_nils()
  }

  program = match comparison.code {
    :translated(translated) => translated
    :unsupported(reason) => return :unchecked(reason)
  }

  survey = Survey(program, style_of(comparison), given) catch Unsupported { reason } {
    return :unchecked(reason)
  }

  if survey.examples.is_empty() {
    prove every model in survey.models { sorts_any_three(program, style, model) } by {
      promises.order_sorts_any_three(program, style, model)
    }

    return :passed(survey)
  }

  // A counterexample gives each setting a value of its own. A pass covers equal values too.
  if pointers.first_shared(program.pointers, survey.settings) is some((one, other)) {
    return :unchecked("{one} and {other} may be one variable")
  }

  prove every example in survey.examples {
    replays(program, example.model, example.found.records)
  } by {
    promises.any_records_replay(program, example.model)
  }

  :broken(survey)
}
