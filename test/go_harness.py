"""Writes the Go program that replays the counterexamples of against_go.py, and tries its passes."""
import itertools
import re

from go_rows import FIELDS, SETTINGS

HARNESS = """package main
import ("database/sql"; "fmt"; "math"; "os"; "strings"; "time"; "unicode")
var _, _, _ = math.NaN, time.Now, sql.ErrNoRows

// An order gives a negative number if its first record precedes its second.
type order[R any] struct { call func(a, b R) int; isThreeWay bool }
func orderOf[R any](f any) order[R] {
    if less, ok := f.(func(a, b R) bool); ok { return order[R]{func(a, b R) int { return -number(less(a, b)) }, false} }
    return order[R]{f.(func(a, b R) int), true}
}
func check(name string, holds bool) { if !holds { fmt.Println("Go disagrees about", name); os.Exit(1) } }

// The proofs take this for granted.
func init() {
    for r := range unicode.MaxRune + 1 {
        lower := strings.ToLower(string(r))
        check("ToLower", lower != "" && strings.ToLower(lower) == lower && !strings.ContainsAny(lower, "ABCDEFGHIJKLMNOPQRSTUVWXYZ"))
    }
}
func panics(f func()) (did bool) { defer func() { did = recover() != nil }(); f(); return }

func (o order[R]) tied(a, b R) bool { return o.call(a, b) == 0 && o.call(b, a) == 0 }
func (o order[R]) before(a, b R) bool { return o.call(a, b) < 0 }
func (o order[R]) breaks(law string, r ...R) bool {
    switch fmt.Sprint(law, len(r)) {
    case "panics2": return panics(func() { o.call(r[0], r[1]) })
    case "itself1": return o.call(r[0], r[0]) != 0
    case "circular2": return o.call(r[0], r[1]) * o.call(r[1], r[0]) > 0
    case "circular3": return o.before(r[0], r[1]) && o.before(r[1], r[2]) && o.before(r[2], r[0])
    case "inconsistent2": return o.isThreeWay && o.call(r[0], r[1]) == 0 && o.call(r[1], r[0]) != 0
    case "inconsistent3":
        if o.before(r[0], r[1]) { return o.before(r[1], r[2]) && o.tied(r[0], r[2]) }
        return o.tied(r[0], r[1]) && o.tied(r[1], r[2]) && !o.tied(r[0], r[2])
    }
    return false
}

// Records are in a strict weak order exactly when they compare as the counts of those before them do.
func (o order[R]) sorts(rows []R) bool {
    ranks := make([]int, len(rows))
    for i, a := range rows { for _, b := range rows { ranks[i] += number(o.before(b, a)) } }
    for i, a := range rows {
        for j, b := range rows {
            if o.before(a, b) != (ranks[i] < ranks[j]) { return false }
            if o.isThreeWay && (o.call(a, b) > 0) != (ranks[i] > ranks[j]) { return false }
        }
    }
    return true
}
func pointersTo(rows []Row) (all []*Row) { for i := range rows { all = append(all, &rows[i]) }; return }
func with[T any](rows []Row, set func(*Row, T), values ...T) (all []Row) {
    for _, row := range rows { for _, value := range values { set(&row, value); all = append(all, row) } }
    return all
}
"""


def declare(name, case):
    """Makes f the function, whatever its form, and o its order."""
    record_type, call = case.form.record_type, case.form.call.replace("NAME", name)
    return f"f := func(a, b {record_type}) {case.result} {{ return {call} }}; o := orderOf[{record_type}](f)\n"


def check_pass(name, case, heading):
    lines = ["rows := []Row{{}}"]
    assumed = heading.partition(", if ")[2]
    for field in case.fields:
        values = [value for value in FIELDS[field].values if value != "nil" or field not in assumed]
        lines.append(f"rows = with(rows, func(r *Row, v {FIELDS[field].go_type}) {{ r.{field} = v }}, {', '.join(values)})")
    rows = "rows"
    if case.form.record_type == "*Row":
        rows = "pointersTo(rows)" if "the record" in assumed else "append(pointersTo(rows), nil)"
    for values in itertools.product(*(SETTINGS[setting][1] for setting in case.settings)):
        lines += [f"{setting} = {value}" for setting, value in zip(case.settings, values)]
        lines.append(f'check("{name}", o.sorts({rows}))')
    return "\n".join(lines)


def check_example(name, example):
    title, *lines = example.strip().splitlines()
    law = re.search("panics|itself|circular|inconsistent", title)[0]
    settings = list(itertools.takewhile(lambda line: ":=" not in line, lines))
    records = [line.strip() for line in lines if ":=" in line]
    calls = [re.sub(r"^\s*\w+", "f", line) for line in lines[len(settings):] if ":=" not in line]
    calls = [re.sub(r"(.*) panics$", r"panics(func() { \1 })", call) for call in calls]
    names = ", ".join(record[0] for record in records)
    checks = calls + [f'o.breaks("{law}", {names})']
    return "{\n" + "\n".join(settings + records + [f'check("{name}", {each})' for each in checks]) + "\n}"


def harness_for(checks):
    return HARNESS + "".join(f"func init() {{\n{each}\n}}\n" for each in checks) + "func main() {}\n"
