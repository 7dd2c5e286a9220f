// Words the verdicts.
import printf
import ./combinations { Assignment }
import ./golang { Comparison }
import ./laws { Flaw, Style }
import ./literals
import ./search { Call, Who }
import ./settings { Setting }
import ./surveys { Example, Survey }
import ./verdicts { Verdict }

// Returns whole lines.
pub fn describe(comparison: Comparison, verdict: Verdict) -> Text {
  heading = "{comparison.file}:{comparison.line}: {comparison.name}"
  lines: List<Text> = match verdict {
    :passed(survey) => ["{heading}: passed {coverage(survey)}"]
    :unchecked(reason) => ["{heading}: unchecked: {reason}"]
    :broken(survey) => {
      examples = survey.examples.sorted_by(example => Int(example.found.flaw))
      ["{heading}: broken{if survey.is_order_without_nans { ", but only by a NaN" } else { "" }}"]
        + examples.flat_map(example => example_lines(survey, example))
    }
  }

  // Names and reasons quote the files, which may have anything in them.
  lines.map(line => printf.replace_control_chars(line) + "\n").join("")
}

fn coverage(survey: Survey) -> Text {
  var text = if survey.fields.is_empty() { "(no fields)" } else { "({survey.fields.join(", ")})" }
  if not survey.settings.is_empty() {
    ranges =
      survey.settings.sorted_by(setting => setting.name[..]).map(setting => range_of(setting))
    text.add(", for {ranges.join(" and ")}")
  }

  match survey.assumed_set.map(route => route.exact_label())[..] {
    [] => text
    [pointer] => "{text}, if {pointer} is never nil"
    pointers => "{text}, if {pointers.join(" and ")} are never nil"
  }
}

fn range_of(setting: Setting) -> Text {
  if setting.only.is_empty() { return "any {setting.name}" }
  values = setting.only.map(value => literals.write_constant(setting.kind, value))
  "{setting.name} = {values.join(" or ")}"
}

table title(flaw: Flaw, style: Style) -> Str {
  :panics              | _        => "The comparison panics"
  :not_equal_to_itself | :less    => "A record precedes itself"
  :not_equal_to_itself | :compare => "A record precedes or follows itself"
  :circular            | _        => "The order is circular"
  :inconsistent_ties   | _        => "The ties are inconsistent"
}

fn example_lines(survey: Survey, example: Example) -> List<Text> {
  Example { model, found } = example
  place = if model.slice is some(slice) { ", for these elements of {slice.label()}" } else { "" }
  var lines: List<Text> = ["  {title(found.flaw, survey.style)}{place}:"]
  lines.extend(setting_lines(model.combination.example(survey.settings)).map(line => "    {line}"))
  records = found.records
  for (who, record) in [(Who.a, records.a), (Who.b, records.b), (Who.c, records.c)] {
    if found.calls.any(call => call.left == who or call.right == who) {
      lines.extend(literals.write(model, record, who.name).map(line => "    {line}"))
    }
  }

  lines + found.calls.map(call => "    {call_line(survey.style, call)}")
}

fn setting_lines(assignments: [Assignment]) -> List<Text> {
  assignments.sorted_by(each => each.setting.name[..]).map(each => {
    Assignment { setting, value } = each
    line = "{setting.name} = {literals.write_constant(setting.kind, value)}"
    is_name_shared = assignments.count(other => other.setting.name == setting.name) > 1
    if is_name_shared { "{line} // declared at {setting.declared_at}" } else { line }
  })
}

fn call_line(style: Style, call: Call) -> Text {
  outcome = match (style, call.wanted) {
    (_, :panic) => "panics"
    (:less, :zero) => "== false"
    (:less, :negative | :positive | :nonzero) => "== true"
    (:compare, :zero) => "== 0"
    (:compare, :negative) => "< 0"
    (:compare, :positive) => "> 0"
    (:compare, :nonzero) => "!= 0"
  }

  "{style.name}({call.left.name}, {call.right.name}) {outcome}"
}

pub data Tally { passed: Size = 0, broken: Size = 0, unchecked: Size = 0 }

pub fn Tally.count(edit self, verdict: Verdict) {
  match verdict {
    :passed(_) => @passed += 1
    :broken(_) => @broken += 1
    :unchecked(_) => @unchecked += 1
  }
}

pub fn Tally.summary(self, lookalikes: Size) -> Text {
  total = @passed + @broken + @unchecked
  var text = "{total.with_noun("comparison", "comparisons")}: "
  text.add("{@passed} passed, {@broken} broken, {@unchecked} unchecked\n")
  if lookalikes > 0 {
    others = lookalikes.with_noun("other function has", "other functions have")
    text.add("{others} a comparison's parameters and result. To check those too, add --all.\n")
  }

  text
}
