// Words the verdicts.
import printf
import ./golang { Comparison }
import ./laws { Counterexample, Flaw, Style }
import ./literals
import ./model { Model }
import ./search { Call, Who }
import ./verdicts { Verdict }

// Returns whole lines.
pub fn describe(comparison: Comparison, verdict: Verdict) -> Text {
  heading = "{comparison.file}:{comparison.line}: {comparison.name}"
  lines: List<Text> = match verdict {
    :passed(model) => ["{heading}: passed {coverage(model)}"]
    :unchecked(reason) => ["{heading}: unchecked: {reason}"]
    :broken(model, examples, only_by_nan) => {
      style = verdicts.style_of(comparison)
      ["{heading}: broken{if only_by_nan { ", but only by a NaN" } else { "" }}"]
        + examples.flat_map(found => example_lines(model, style, found))
    }
  }

  // Names and reasons quote the files, which may have anything in them.
  lines.map(line => printf.replace_control_chars(line) + "\n").join("")
}

fn coverage(model: Model) -> Text {
  fields = model.layout.fields()
  if fields.is_empty() { "(no fields)" } else { "({fields.join(", ")})" }
}

table title(flaw: Flaw, style: Style) -> Str {
  :panics              | _        => "The comparison panics"
  :not_equal_to_itself | :less    => "A record precedes itself"
  :not_equal_to_itself | :compare => "A record precedes or follows itself"
  :circular            | _        => "The order is circular"
  :inconsistent_ties   | _        => "The ties are inconsistent"
}

fn example_lines(model: Model, style: Style, found: Counterexample) -> List<Text> {
  place = if model.slice is some(slice) { ", for these elements of {slice}" } else { "" }
  var lines: List<Text> = ["  {title(found.flaw, style)}{place}:"]
  records = found.records
  for (who, record) in [(Who.a, records.a), (Who.b, records.b), (Who.c, records.c)] {
    if found.calls.any(call => call.left == who or call.right == who) {
      lines.push("    {who.name} := {literals.write(model, record)}")
    }
  }

  lines + found.calls.map(call => "    {call_line(style, call)}")
}

fn call_line(style: Style, call: Call) -> Text {
  outcome = match (style, call.wanted) {
    (_, :panic) => "panics"
    (:less, :zero) => "== false"
    (:less, :negative | :positive | :nonzero) => "== true"
    (:compare, :zero) => "== 0"
    (:compare, :negative) => "< 0"
    (:compare, :positive) => "> 0"
    (:compare, :nonzero) => "!= 0"
  }

  "{style.name}({call.left.name}, {call.right.name}) {outcome}"
}
