// Words the verdicts.
import printf
import ./golang { Comparison }
import ./laws { Counterexample, Flaw, Style }
import ./literals
import ./model { Model }
import ./search { Call, Who }
import ./verdicts { Verdict }

// Returns whole lines.
pub fn describe(comparison: Comparison, verdict: Verdict) -> Text {
  heading = "{comparison.file}:{comparison.line}: {comparison.name}"
  lines: List<Text> = match verdict {
    :passed(model) => ["{heading}: passed {coverage(model)}"]
    :unchecked(reason) => ["{heading}: unchecked: {reason}"]
    :broken(model, examples, only_by_nan) => {
      style = verdicts.style_of(comparison)
      ["{heading}: broken{if only_by_nan { ", but only by a NaN" } else { "" }}"]
        + examples.flat_map(found => example_lines(model, style, found))
    }
  }

  // Names and reasons quote the files, which may have anything in them.
  lines.map(line => printf.replace_control_chars(line) + "\n").join("")
}

fn coverage(model: Model) -> Text {
  fields = model.field_names()
  covered = if fields.is_empty() { "(no fields)" } else { "({fields.join(", ")})" }
  match model.layout.assumed_set()[..] {
    [] => covered
    [pointer] => "{covered}, if {pointer} is never nil"
    pointers => "{covered}, if {pointers.join(" and ")} are never nil"
  }
}

table title(flaw: Flaw, style: Style) -> Str {
  :panics              | _        => "The comparison panics"
  :not_equal_to_itself | :less    => "A record precedes itself"
  :not_equal_to_itself | :compare => "A record precedes or follows itself"
  :circular            | _        => "The order is circular"
  :inconsistent_ties   | _        => "The ties are inconsistent"
}

fn example_lines(model: Model, style: Style, found: Counterexample) -> List<Text> {
  place = if model.slice is some(slice) { ", for these elements of {slice.label()}" } else { "" }
  var lines: List<Text> = ["  {title(found.flaw, style)}{place}:"]
  records = found.records
  for (who, record) in [(Who.a, records.a), (Who.b, records.b), (Who.c, records.c)] {
    if found.calls.any(call => call.left == who or call.right == who) {
      lines.extend(literals.write(model, record, who.name).map(line => "    {line}"))
    }
  }

  lines + found.calls.map(call => "    {call_line(style, call)}")
}

fn call_line(style: Style, call: Call) -> Text {
  outcome = match (style, call.wanted) {
    (_, :panic) => "panics"
    (:less, :zero) => "== false"
    (:less, :negative | :positive | :nonzero) => "== true"
    (:compare, :zero) => "== 0"
    (:compare, :negative) => "< 0"
    (:compare, :positive) => "> 0"
    (:compare, :nonzero) => "!= 0"
  }

  "{style.name}({call.left.name}, {call.right.name}) {outcome}"
}

pub data Tally { passed: Size = 0, broken: Size = 0, unchecked: Size = 0 }

pub fn Tally.count(edit self, verdict: Verdict) {
  match verdict {
    :passed(_) => @passed += 1
    :broken(_, _, _) => @broken += 1
    :unchecked(_) => @unchecked += 1
  }
}

pub fn Tally.summary(self, lookalikes: Size) -> Text {
  total = @passed + @broken + @unchecked
  var text = "{total.with_noun("comparison", "comparisons")}: "
  text.add("{@passed} passed, {@broken} broken, {@unchecked} unchecked\n")
  if lookalikes > 0 {
    others = lookalikes.with_noun("other function has", "other functions have")
    text.add("{others} a comparison's parameters and result. To check those too, add --all.\n")
  }

  text
}
