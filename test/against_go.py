#!/usr/bin/env python3
"""Has Go itself judge the built program's verdicts on generated comparison functions.

Each counterexample is compiled as it's printed, and put through its function. Each function that
passed is tried on every three of many records. Those that were generated to be correct must pass,
and those with an unsupported operation or too many fields must be unchecked. Some read settings:
their counterexamples set those as printed, and their passes are tried under many values of each.
With --lower, each lower-cases a field instead, and may use it as it's stored too.
Takes a seed as an optional argument.
"""
import calendar
import itertools
import re
import sys
from typing import NamedTuple

from running import run_go, run_program, seeded_random, write

FUNCTION_COUNT = 2000
COUNT_WITH_SETTINGS = 600
COUNT_LOWER_CASED = 600
IS_LOWER = "--lower" in sys.argv
rng = seeded_random()

PREAMBLE = """package main
import ("bytes"; "cmp"; "database/sql"; "math"; "strings"; "time")
var _, _, _, _ = bytes.Equal, strings.Compare, math.IsNaN, time.Now
type Kind uint8
type Owner struct{ Name string }
type Key struct{ Table, ID int } // Row's own ID hides this one.
type Meta struct{ Version int8 }
type Stamp time.Time
type Code string
type Span struct{ From Key; Open bool }
type Row struct {
    Key; *Meta
    ID int; Kind Kind; Name string; Done bool; Score float64; Weight float32
    Data []byte; At time.Time; Rank *int; Owner *Owner; Count sql.NullInt64
    Due *time.Time; Made Stamp; Span Span; Day time.Weekday; Month time.Month
    Title string; Code Code; Alias *string; City sql.NullString
}
type list []Row
type sorter struct{ rows []*Row }
func nullsLast[T cmp.Ordered](x, y *T) int {
    switch { case x == nil && y == nil: return 0; case x == nil: return 1; case y == nil: return -1 }
    return cmp.Compare(*x, *y)
}
func (o *Owner) GetName() string { if o != nil { return o.Name }; return "" }
func (k Kind) rank() int { switch k { case 2: return 0; case 0, 255: return 1 }; return 2 }
func (k *Key) table() int { return k.Table }
func (m Meta) version() int8 { return m.Version }
var descending bool
var ratio float64
type Flags struct{ Level int8 }
type Query struct{ Column string; *Flags }
var query, reverse, kind, sign, me = &Query{Flags: &Flags{}}, new(bool), Kind(0), 0, ""
func isColumn(column, name string) bool { return column == name }
var weights = []int{2, 1}
type Integer interface{ ~int | ~int8 }
func to[B, A Integer](n A) B { return B(n) }
func down(n int) int { if n > 0 { return down(0) }; return 0 }
func orZero(t *time.Time) (at time.Time) { if t != nil { at = *t }; return }
func low(s string) string { return strings.ToLower(s) }
func text(s *string) string { if s == nil { return "" }; return *s }
func folded[S ~string](x, y S) int { if x == y { return 0 }; return cmp.Compare(low(string(x)), low(string(y))) }
func (c Code) rank() int { switch strings.ToLower(string(c)) { case "open", "Done": return 0; case "été": return 1 }; return 2 }
func number(b bool) int { if b { return 1 }; return 0 }
"""


def plain(field):
    return [
        f"if a.{field} != b.{field} {{ if a.{field} < b.{field} {{ return -1 }}; return 1 }}",
        f"switch {{ case a.{field} > b.{field}: return -1; case a.{field} < b.{field}: return 1 }}",
    ]


def by(call):
    return [f"if c := {call}; c != 0 {{ return c }}", f"if c := cmp.Or(0, {call}); c != 0 {{ return -c }}"]


def special_first(test):
    a, b = test.replace("$", "a"), test.replace("$", "b")
    return f"if {a} && !({b}) {{ return -1 }}; if !({a}) && {b} {{ return 1 }}; "


def floats(field):
    nan_first = special_first(f"math.IsNaN(float64($.{field}))")
    return by(f"cmp.Compare(a.{field}, b.{field})") + [nan_first + plain(field)[1]]


TIMES = ["time.Time{}.Add(-1)", "time.Time{}", "time.Unix(0, 0)", "time.Unix(0, 1)", "time.Unix(0, 1).UTC()", "time.Unix(9, 0)"]

# For each field: correct ways to compare it, conditions on it, and values to try.
FIELDS = {
    "ID": (
        plain("ID") + by("cmp.Compare(a.ID, b.ID)") + [special_first("$.ID == 0") + plain("ID")[0]],
        ["$.ID < $.ID", "$.ID == $.ID", "$.ID > 0", "$.ID <= 2", "$.ID < math.MaxInt"],
        ["-2", "-1", "0", "1", "2", "3", "4", "math.MaxInt"],
    ),
    "Kind": (
        plain("Kind") + by("a.Kind.rank() - b.Kind.rank()"),
        ["$.Kind < $.Kind", "$.Kind >= 0", "$.Kind > 253", "$.Kind.rank() < $.Kind.rank()", "int($.Kind) < 300"],
        ["0", "1", "2", "3", "4", "254", "255"],
    ),
    "Name": (
        plain("Name") + by("strings.Compare(a.Name, b.Name)") + [special_first('$.Name != ""') + plain("Name")[0]],
        ["$.Name < $.Name", "$.Name != $.Name", '$.Name <= ""', '$.Name < "\\x00"', '$.Name > "m"'],
        ['""', '"\\x00"', '"a"', '"b"', '"m"', '"x"', '"y"'],
    ),
    "Done": (
        [special_first("$.Done")] + by("number(a.Done) - number(b.Done)"),
        ["$.Done", "$.Done != $.Done"],
        ["false", "true"],
    ),
    "Score": (
        floats("Score"),
        ["$.Score < $.Score", "$.Score >= $.Score", "$.Score != $.Score", "$.Score == 0", "cmp.Less($.Score, $.Score)",
         "$.Score == math.SmallestNonzeroFloat64"],
        ["math.NaN()", "-1", "math.Copysign(0, -1)", "0", "1", "2", "math.Inf(1)"],
    ),
    "Weight": (
        floats("Weight"),
        ["$.Weight < $.Weight", "$.Weight == 0.1", "float64($.Weight) == 0.1", "$.Weight > math.MaxFloat32",
         "$.Weight == math.SmallestNonzeroFloat32"],
        ["float32(math.NaN())", "0", "0.1", "1", "2", "float32(math.Inf(1))"],
    ),
    "Data": (
        by("bytes.Compare(a.Data, b.Data)") + [special_first("$.Data == nil") + plain("Data")[0].replace("a.Data", "string(a.Data)").replace("b.Data", "string(b.Data)")],
        ["$.Data == nil", "bytes.Equal($.Data, $.Data)", "bytes.Compare($.Data, $.Data) < 0", 'string($.Data) == ""'],
        ["nil", "[]byte{}", "[]byte{0}", "[]byte{1}", "[]byte{255}"],
    ),
    "At": (
        by("a.At.Compare(b.At)") + ["if !a.At.Equal(b.At) { if a.At.Before(b.At) { return -1 }; return 1 }"],
        ["$.At.IsZero()", "$.At.After($.At)", "$.At.Equal($.At)"],
        TIMES,
    ),
    "Rank": (
        by("nullsLast(a.Rank, b.Rank)") + [special_first("$.Rank == nil") + "if a.Rank != nil && *a.Rank != *b.Rank { return cmp.Compare(*a.Rank, *b.Rank) }"],
        ["$.Rank == nil", "*$.Rank < *$.Rank", "nullsLast($.Rank, $.Rank) < 0"],
        ["nil", "&[]int{0}[0]", "&[]int{0}[0]", "&[]int{1}[0]", "&[]int{2}[0]"],
    ),
    "Owner": (
        by("strings.Compare(a.Owner.GetName(), b.Owner.GetName())") + plain("Owner.Name"),
        ["$.Owner != nil", "$.Owner.Name < $.Owner.Name", "$.Owner.GetName() == $.Owner.GetName()"],
        ["nil", "&Owner{}", '&Owner{"a"}', '&Owner{"b"}', '&Owner{"c"}'],
    ),
    "Count": (
        [special_first("$.Count.Valid") + "if a.Count.Valid { " + step + " }" for step in plain("Count.Int64")],
        ["$.Count.Valid", "$.Count == $.Count", "$.Count.Int64 < $.Count.Int64"],
        [f"sql.NullInt64{{Int64: {n}, Valid: {valid}}}" for n in range(3) for valid in ("false", "true")],
    ),
    "Key": (
        plain("Table") + by("cmp.Or(cmp.Compare(a.table(), b.Key.Table), cmp.Compare(a.Key.ID, b.Key.ID))"),
        ["$.Table < $.table()", "$.Key == $.Key", "$.Key.ID < $.Key.ID", "$.Key.ID > 0 && $.ID == 0"],
        [f"Key{{{table}, {id}}}" for table in range(3) for id in range(3)],
    ),
    "Meta": (
        plain("Version") + [special_first("$.Meta == nil") + "if a.Meta != nil { " + step + " }" for step in plain("version()")],
        ["$.Meta == nil", "$.Version < $.Meta.Version", "$.version() == $.version()", "$.Version > 126"],
        ["nil"] + [f"&Meta{{{version}}}" for version in (-128, 0, 126, 127)],
    ),
    "Due": (
        by("orZero(a.Due).Compare(orZero(b.Due))"),
        ["$.Due == nil", "orZero($.Due).IsZero()", "orZero($.Due).Before(orZero($.Due))"],
        ["nil"] + [f"&[]time.Time{{{time}}}[0]" for time in TIMES],
    ),
    "Made": (
        by("time.Time(a.Made).Compare(time.Time(b.Made))"),
        ["time.Time($.Made).IsZero()", "time.Time($.Made).After(time.Time($.Made))"],
        [f"Stamp({time})" for time in TIMES],
    ),
    "Span": (
        [
            guard.replace("STEP", step)
            for guard in ("if a.Span != b.Span { STEP }", "switch a.Span { case b.Span: ; default: STEP }")
            for step in plain("Span.From.ID")
        ],
        ["$.Span == $.Span", "$.Span.From.ID < $.Span.From.ID", "$.Span.Open"],
        [f"Span{{Key{{{table}, {id}}}, {is_open}}}" for table, is_open in ((0, "false"), (1, "false"), (0, "true")) for id in range(3)],
    ),
    "Day": (
        [special_first(f"$.Day == time.{day}") + plain("Day")[0] for day in calendar.day_name],
        [f"$.Day < time.{day}" for day in calendar.day_name] + ["$.Day < $.Day"],
        [str(day) for day in range(-1, 8)],
    ),
    "Month": (
        [special_first(f"$.Month > time.{month}") + plain("Month")[1] for month in calendar.month_name[1:]],
        [f"$.Month == time.{month}" for month in calendar.month_name[1:]] + ["$.Month < $.Month"],
        [str(month) for month in range(14)],
    ),
}

PLAIN_FIELDS = list(FIELDS)

# The Kelvin sign is lower-cased to k, and a byte that isn't UTF-8 to U+FFFD.
SPELLINGS = ['""', '"1"', '"_"', '"ab"', '"Ab"', '"AB"', '"aC"', '"k"', '"\\u212a"', '"open"', '"OPEN"', '"été"', '"Été"', '"\\xff"', '"\\xfe"']
LOWER_CASED = {
    "Title": (
        by("strings.Compare(strings.ToLower(a.Title), strings.ToLower(b.Title))") + by("folded(a.Title, b.Title)")
        + by("cmp.Or(folded(a.Title, b.Title), cmp.Compare(b.Title, a.Title))")
        + [special_first(test) + by("folded(a.Title, b.Title)")[0] for test in ('$.Title == ""', '$.Title == "Ab"', 'low($.Title) < "M"')],
        ["low($.Title) < low($.Title)", "low($.Title) == low($.Title)", "$.Title < $.Title", "$.Title != $.Title",
         '$.Title == ""', 'low($.Title) == ""', 'low($.Title) == "open"', '$.Title == "OPEN"', 'low($.Title) > "_"'],
        SPELLINGS,
    ),
    "Code": (
        by("a.Code.rank() - b.Code.rank()") + by("folded(a.Code, b.Code)"),
        ["$.Code.rank() < $.Code.rank()", "$.Code.rank() == 1", 'low(string($.Code)) <= "Z"', 'low(string($.Code)) == "Open"'],
        SPELLINGS,
    ),
    "Alias": (
        by("strings.Compare(low(text(a.Alias)), low(text(b.Alias)))") + by("folded(text(a.Alias), text(b.Alias))")
        + [special_first("$.Alias == nil") + "if a.Alias != nil { " + by("folded(*a.Alias, *b.Alias)")[0] + " }"],
        ["$.Alias == nil", "low(*$.Alias) < low(*$.Alias)", "low(text($.Alias)) == low(text($.Alias))"],
        ["nil"] + [f"&[]string{{{each}}}[0]" for each in SPELLINGS[:7]],
    ),
    "City": (
        [special_first("$.City.Valid") + "if a.City.Valid { " + step + " }" for step in by("cmp.Compare(low(a.City.String), low(b.City.String))")],
        ["$.City.Valid", "$.City == $.City", "low($.City.String) < low($.City.String)"],
        [f"sql.NullString{{String: {each}, Valid: {valid}}}" for each in SPELLINGS[3:7] for valid in ("false", "true")],
    ),
}
FIELDS |= LOWER_CASED

# A field may also be read into variables that otherwise keep their zero value.
for field, go_type, is_read, call in [
    ("ID", "int", "$.ID > 2", "cmp.Compare(x, y)"),
    ("Name", "string", '$.Name > "m"', "cmp.Compare(x, y)"),
    ("Done", "bool", "$.Done", "number(x) - number(y)"),
    ("Score", "float64", "$.Score != 0", "cmp.Compare(x, y)"),
    ("Data", "[]byte", "$.Data != nil", "bytes.Compare(x, y)"),
    ("At", "time.Time", "!$.At.IsZero()", "x.Compare(y)"),
    ("Made", "Stamp", "!time.Time($.Made).IsZero()", "time.Time(x).Compare(time.Time(y))"),
    ("Rank", "*int", "$.Rank != nil", "nullsLast(x, y)"),
]:
    reads = "; ".join(f"if {is_read} {{ {variable} = $.{field} }}".replace("$", side) for side, variable in ("ax", "by"))
    FIELDS[field][0].append(f"{{ var x, y {go_type}; {reads}; {by(call)[0]} }}")

# Each of these leaves a correct STEP correct, though it may reverse it.
REBINDINGS = [
    "a, b = b, a; STEP",
    "a, b = b, a; STEP; b, a = a, b",
    "{ a, b := b, a; _, _ = a, b; STEP }",
    "{ first := a; a = b; b = first; STEP }",
    "{ var a, b = a, b; STEP; a = b; _ = a }",
    "{ a := b; a, b := a, a; _, _ = a, b }; STEP",
    "if a, b := b, a; false { _, _ = a, b } else { STEP }",
    "switch b, a := a, b; { default: STEP; case false: _, _ = a, b }",
]

# Some of these spoil an order and some don't, but none may be guessed at.
UNSUPPORTED = [
    f"if c := cmp.Compare({key.replace('$', 'a')}, {key.replace('$', 'b')}); c != 0 {{ return c }}"
    for key in [
        "len($.Name)", "$.ID % 2", "$.ID + 1", "-$.ID", "^$.ID", "$.ID >> 1", "$.Kind & 1", "-$.Score", '$.Name + "x"',
        "$.Name[0]", "$.Name[1:]", "$.Data[0]", "weights[$.Kind]", "map[int]int{}[$.ID]", "max($.ID, 0)", "down($.ID)",
        "int8($.ID)", "uint($.ID)", "float64($.ID)", "int($.Score)", "float32($.Score)", "string(rune($.Kind))", "to[int8]($.ID)",
        "strings.ToUpper($.Name)", "math.Abs($.Score)", "$.At.Unix()", "any($.ID).(int)", "func() int { return $.ID }()",
    ]
] + [
    f"if {test} {{ return 0 }}"
    for test in [
        "a.ID < b.Table", "a.ID == int(a.Kind)", "a.ID - b.ID == 0", "a.At == b.At", "a.Made == b.Made", "orZero(nil) == a.At", "&a.ID == &b.ID", "a.Key == (Key{})",
        "any(a.ID) == any(b.ID)", "a.Done != b.Count.Valid", "ratio > 0", 'cmp.Or(a.Name, "x") == ""',
    ]
] + [
    "for range 1 {}", "descending = true", "a.ID = 0", "_ = <-make(chan int)", "defer func() {}()", "println()", "panic(0)",
    "{ n := 0; n++ }", "{ n := 0; n += 1 }", "switch { case true: break }", "switch { case true: fallthrough; default: }",
    "goto next; next: {}", "{ n := 0; p := &n; *p = 1 }", "{ key := a.Key; key = b.Key; _ = key.table() }",
]

MISTAKES = [
    (" < ", " <= "), (" > ", " >= "), (" < ", " > "), (" && ", " || "), (" == ", " != "), (" != ", " == "),
    ("return -1", "return 0"), ("return 1", "return -1"), ("return 0", "return 1"), ("!", ""),
    ("(a.", "(b."), (" b.", " a."),
]


def with_mistake(body):
    spots = [
        (found.start(), old, new)
        for old, new in MISTAKES
        for found in re.finditer(re.escape(old) + "(?!=)", body)
    ]
    at, old, new = rng.choice(spots)
    return body[:at] + new + body[at + len(old):]


def condition(fields, depth):
    if depth == 0:
        test = rng.choice(FIELDS[rng.choice(fields)][1])
        sides = iter(rng.choice(["ab", "ab", "ba", "ba", "aa"]))
        return rng.choice(["", "", "!"]) + "(" + re.sub(r"\$", lambda _: next(sides), test) + ")"
    return f"({condition(fields, depth - 1)} {rng.choice(['&&', '||'])} {condition(fields, rng.randrange(depth))})"


def statements(fields, depth):
    """Changes and shadows the bools p and q, and sometimes returns.

    One side of each == is negated, or it could compare two different fields, which is unsupported.
    """
    def value():
        return rng.choice(["", "", "p && ", "q || ", "!p != ", "!q == "]) + condition(fields, 0)

    def statement():
        choices = ["p = VALUE", "q = VALUE", "p, q = q, p", "q, p = VALUE, q", "if VALUE { return p }"]
        if depth > 0:
            choices += [
                "if VALUE { BLOCK } else { BLOCK }",
                "if p := VALUE; p { BLOCK } else if q { q = p }",
                "switch q := VALUE; !p { default: BLOCK; case q: BLOCK }",
                "{ var p bool; BLOCK; q = !q == p }",
                "{ p := !p; p, r := VALUE, p; q = p && r }",
            ]
        return re.sub("VALUE|BLOCK", lambda found: value() if found[0] == "VALUE" else statements(fields, depth - 1), rng.choice(choices))

    return "; ".join(statement() for _ in range(rng.randint(1, 3)))


class Form(NamedTuple):
    """A way to declare a comparison, and how to call it on the records a and b."""
    record_type: str
    records: str  # The types that a and b have in the body.
    declaration: str
    call: str
    element: str = ""  # What the body says in place of a or b, with $ for the position.

    def can_swap_records(self, steps):
        # table() takes its receiver's address, which is unsupported for a variable that changes.
        if self.records == "a, b Row" and any("table()" in step for step in steps):
            return False
        return self.records.startswith("a, b ") and not self.element


FORMS = [
    Form("Row", "a, b Row", "func NAME(a, b Row) RESULT { BODY }", "NAME(a, b)"),
    Form("*Row", "a, b *Row", "func NAME(a, b *Row) RESULT { BODY }", "NAME(a, b)"),
    Form("Row", "a, b Row", "func (a Row) NAME(b Row) RESULT { BODY }", "a.NAME(b)"),
    Form("Row", "a *Row, b Row", "func (a *Row) NAME(b Row) RESULT { BODY }", "a.NAME(b)"),
    Form("Row", "a Row, b *Row", "func (a Row) NAME(b *Row) RESULT { BODY }", "a.NAME(&b)"),
    Form("*Row", "a, b *Row", "func (a *Row) NAME(b *Row) RESULT { BODY }", "a.NAME(b)"),
    Form("Row", "a, b Row", "func (s list) NAME(i, j int) RESULT { BODY }", "list{a, b}.NAME(0, 1)", "s[$]"),
    Form("Row", "a, b *Row", "func (s list) NAME(i, j int) RESULT { a, b := &s[i], &s[j]; _, _ = a, b; BODY }", "list{b, a}.NAME(1, 0)"),
    Form("*Row", "a, b *Row", "func (s *sorter) NAME(i, j int) RESULT { BODY }", "(&sorter{[]*Row{a, b}}).NAME(0, 1)", "s.rows[$]"),
    Form("Row", "a, b Row", "func NAME(s []Row) func(int, int) RESULT { return func(i, j int) RESULT { BODY } }", "NAME([]Row{a, b})(0, 1)", "s[$]"),
]
NIL_RECORDS_FIRST = special_first("$ == nil") + "if a == nil { return 0 }"


class Case(NamedTuple):
    kind: str
    form: Form
    result: str
    fields: list
    source: str
    settings: list = []


unsupported_steps = itertools.cycle(UNSUPPORTED)


def generate(name, lower_cased=None):
    kind = rng.choice(["correct", "mistaken", "mistaken", "random", "variables"] * 3 + ["unsupported"] * 4 + ["wide"])
    form = rng.choice(FORMS)
    counts = dict(random=(1, 2), variables=(1, 2), wide=(7, 9)).get(kind, (1, 3))
    fields = rng.sample(PLAIN_FIELDS, rng.randint(*counts))
    if lower_cased:
        fields[rng.randrange(len(fields))] = lower_cased
    helper = ""
    if kind == "random":
        result, body = "bool", f"return {condition(fields, rng.randint(0, 2))}"
    elif kind == "variables":
        result, body = "bool", f"p, q := {condition(fields, 0)}, false; {statements(fields, 2)}; return !p == q"
    else:
        steps = [rng.choice(FIELDS[field][0]) for field in fields]
        if form.can_swap_records(steps) and rng.random() < 0.5:
            steps = [rng.choice(REBINDINGS).replace("STEP", step) for step in steps]
        if kind == "unsupported":
            # Records that are equal get past every step, so this one can run.
            steps.insert(rng.randint(0, len(steps)), next(unsupported_steps))
        if form.record_type == "*Row" and rng.random() < 0.5:
            steps.insert(0, NIL_RECORDS_FIRST)
        result, body = rng.choice(["int", "bool"]), "\n".join(steps) + "\nreturn 0"
        if kind == "mistaken":
            body = with_mistake(body)
        if result == "bool":
            helper = f"\nfunc steps{name}({form.records}, _ int) int {{ {body} }}"
            body = f"return steps{name}(a, b, 0) < 0"
    if form.element:
        body = re.sub(r"\b[ab]\b", lambda found: form.element.replace("$", "i" if found[0] == "a" else "j"), body)
    source = form.declaration.replace("NAME", name).replace("RESULT", result).replace("BODY", body)
    return Case(kind, form, result, fields, source + helper)


# For each setting: conditions on it, and values to try. --set gives those of the last two.
SETTINGS = {
    "descending": (["descending", "descending != true"], ["false", "true"]),
    "*reverse": (["*reverse", "number(*reverse) == 0"], ["false", "true"]),
    "kind": (
        ["kind == 1", "kind > 254", "kind.rank() == 1", "int(kind) < 300", "kind >= 1 && kind < 3"],
        ["0", "1", "2", "3", "254", "255"],
    ),
    "query.Column": (
        ['query.Column == "id"', 'isColumn(query.Column, "name")', 'query.Column <= ""', 'strings.Compare("id", query.Column) < 0'],
        ['""', '"a"', '"id"', '"j"', '"name"', '"z"'],
    ),
    "query.Flags.Level": (
        ["query.Level < 0", "query.Flags.Level == -128", "cmp.Compare(query.Level, 126) > 0"],
        ["-128", "-1", "0", "126", "127"],
    ),
    "sign": (["sign * 2 < 0", "-sign == -1"], ["1", "-1"]),
    "me": (['me == "x"', 'strings.Compare(me, me) == 0'], ['"x"', '"y"']),
}
GIVEN = ["--set", "sign=1", "--set", "sign=-1", "--set", "me=x", "--set", "me=y"]

# These hide a package-level setting behind a sorter or a captured variable of the same name.
FORMS_WITH_SETTINGS = [
    FORMS[0],
    FORMS[1],
    Form("Row", "a, b Row", "func (query *Query) NAME(a, b Row) RESULT { BODY }", "query.NAME(a, b)"),
    Form("Row", "a, b Row", "func (query Query) NAME(a, b Row) RESULT { BODY }", "query.NAME(a, b)"),
    Form(
        "*Row", "a, b *Row",
        "func NAME(descending bool, reverse *bool) func(a, b *Row) RESULT { return func(a, b *Row) RESULT { BODY } }",
        "NAME(descending, reverse)(a, b)",
    ),
]


def generate_with_settings(name):
    kind = rng.choice(["correct", "mistaken", "mistaken", "mixed"])
    form, fields, settings = rng.choice(FORMS_WITH_SETTINGS), rng.sample(PLAIN_FIELDS, 2), rng.sample(list(SETTINGS), 2)

    def test(_):
        one, other = (f"{rng.choice(['', '!'])}({rng.choice(SETTINGS[rng.choice(settings)][0])})" for _ in range(2))
        return rng.choice([one, one, f"{one} && {other}", f"{one} || {other}", f"({one}) != ({other})"])

    def step(field):
        chosen = rng.choice(FIELDS[field][0])
        guards = ["if TEST { STEP }", "switch { case TEST: ; default: STEP }", "if TEST { a, b := b, a; _, _ = a, b; STEP } else { STEP }"]
        guarded = rng.choice(guards).replace("STEP", chosen)
        if kind == "mixed":  # One way may test a pointer that the other just follows.
            guarded = f"if TEST {{ {guarded} }} else {{ {rng.choice(FIELDS[field][0])}; if {condition([field], 0)} {{ return 0 }} }}"
        return re.sub("TEST", test, guarded)

    body = "\n".join(step(field) for field in fields) + "\nreturn 0"
    if kind == "mistaken":
        body = with_mistake(body)
    source = form.declaration.replace("NAME", name).replace("RESULT", "int").replace("BODY", body)
    return Case(kind, form, "int", fields, source, settings)


HARNESS = """package main
import ("database/sql"; "fmt"; "math"; "os"; "strings"; "time"; "unicode")
var _, _, _ = math.NaN, time.Now, sql.ErrNoRows

// An order gives a negative number if its first record precedes its second.
type order[R any] struct { call func(a, b R) int; isThreeWay bool }
func orderOf[R any](f any) order[R] {
    if less, ok := f.(func(a, b R) bool); ok { return order[R]{func(a, b R) int { return -number(less(a, b)) }, false} }
    return order[R]{f.(func(a, b R) int), true}
}
func check(name string, holds bool) { if !holds { fmt.Println("Go disagrees about", name); os.Exit(1) } }

// The proofs take this for granted.
func init() {
    for r := range unicode.MaxRune + 1 {
        lower := strings.ToLower(string(r))
        check("ToLower", lower != "" && strings.ToLower(lower) == lower && !strings.ContainsAny(lower, "ABCDEFGHIJKLMNOPQRSTUVWXYZ"))
    }
}
func panics(f func()) (did bool) { defer func() { did = recover() != nil }(); f(); return }

func (o order[R]) tied(a, b R) bool { return o.call(a, b) == 0 && o.call(b, a) == 0 }
func (o order[R]) before(a, b R) bool { return o.call(a, b) < 0 }
func (o order[R]) breaks(law string, r ...R) bool {
    switch fmt.Sprint(law, len(r)) {
    case "panics2": return panics(func() { o.call(r[0], r[1]) })
    case "itself1": return o.call(r[0], r[0]) != 0
    case "circular2": return o.call(r[0], r[1]) * o.call(r[1], r[0]) > 0
    case "circular3": return o.before(r[0], r[1]) && o.before(r[1], r[2]) && o.before(r[2], r[0])
    case "inconsistent2": return o.isThreeWay && o.call(r[0], r[1]) == 0 && o.call(r[1], r[0]) != 0
    case "inconsistent3":
        if o.before(r[0], r[1]) { return o.before(r[1], r[2]) && o.tied(r[0], r[2]) }
        return o.tied(r[0], r[1]) && o.tied(r[1], r[2]) && !o.tied(r[0], r[2])
    }
    return false
}

// Records are in a strict weak order exactly when they compare as the counts of those before them do.
func (o order[R]) sorts(rows []R) bool {
    ranks := make([]int, len(rows))
    for i, a := range rows { for _, b := range rows { ranks[i] += number(o.before(b, a)) } }
    for i, a := range rows {
        for j, b := range rows {
            if o.before(a, b) != (ranks[i] < ranks[j]) { return false }
            if o.isThreeWay && (o.call(a, b) > 0) != (ranks[i] > ranks[j]) { return false }
        }
    }
    return true
}
func pointersTo(rows []Row) (all []*Row) { for i := range rows { all = append(all, &rows[i]) }; return }
func with[T any](rows []Row, set func(*Row, T), values ...T) (all []Row) {
    for _, row := range rows { for _, value := range values { set(&row, value); all = append(all, row) } }
    return all
}
"""
TYPES = dict(ID="int", Kind="Kind", Name="string", Done="bool", Score="float64", Weight="float32",
             Data="[]byte", At="time.Time", Rank="*int", Owner="*Owner", Count="sql.NullInt64",
             Key="Key", Meta="*Meta", Due="*time.Time", Made="Stamp", Span="Span", Day="time.Weekday", Month="time.Month",
             Title="string", Code="Code", Alias="*string", City="sql.NullString")


def declare(name, case):
    """Makes f the function, whatever its form, and o its order."""
    record_type, call = case.form.record_type, case.form.call.replace("NAME", name)
    return f"f := func(a, b {record_type}) {case.result} {{ return {call} }}; o := orderOf[{record_type}](f)\n"


def check_pass(name, case, heading):
    lines = ["rows := []Row{{}}"]
    assumed = heading.partition(", if ")[2]
    for field in case.fields:
        values = [value for value in FIELDS[field][2] if value != "nil" or field not in assumed]
        lines.append(f"rows = with(rows, func(r *Row, v {TYPES[field]}) {{ r.{field} = v }}, {', '.join(values)})")
    rows = "rows"
    if case.form.record_type == "*Row":
        rows = "pointersTo(rows)" if "the record" in assumed else "append(pointersTo(rows), nil)"
    for values in itertools.product(*(SETTINGS[setting][1] for setting in case.settings)):
        lines += [f"{setting} = {value}" for setting, value in zip(case.settings, values)]
        lines.append(f'check("{name}", o.sorts({rows}))')
    return "\n".join(lines)


def check_example(name, example):
    title, *lines = example.strip().splitlines()
    law = re.search("panics|itself|circular|inconsistent", title)[0]
    settings = list(itertools.takewhile(lambda line: ":=" not in line, lines))
    records = [line.strip() for line in lines if ":=" in line]
    calls = [re.sub(r"^\s*\w+", "f", line) for line in lines[len(settings):] if ":=" not in line]
    calls = [re.sub(r"(.*) panics$", r"panics(func() { \1 })", call) for call in calls]
    names = ", ".join(record[0] for record in records)
    checks = calls + [f'o.breaks("{law}", {names})']
    return "{\n" + "\n".join(settings + records + [f'check("{name}", {each})' for each in checks]) + "\n}"


if IS_LOWER:
    functions = {f"byCase{at}": generate(f"byCase{at}", rng.choice(["Title", *LOWER_CASED])) for at in range(COUNT_LOWER_CASED)}
    titles = ['Title: "A"']
else:
    functions = {f"byCase{at}": generate(f"byCase{at}") for at in range(FUNCTION_COUNT)}
    functions |= {f"byCase{at}": generate_with_settings(f"byCase{at}") for at in range(FUNCTION_COUNT, FUNCTION_COUNT + COUNT_WITH_SETTINGS)}
    titles = ["only by a NaN", "(*Row)(nil)", "of s.rows", "sign = 1 or -1", *(f"    {setting} = " for setting in SETTINGS)]
write("rows.go", PREAMBLE + "\n".join(case.source for case in functions.values()) + "\n")

run = run_program("--all", *GIVEN, ".")
assert run.returncode == 1 and run.stderr == "", run.stderr
reports = re.findall(r"^rows.go:\d+: (?:\w+\.|func literal in )?(byCase\d+): (.*)\n((?:  .*\n)*)", run.stdout, re.MULTILINE)
assert [name for name, _, _ in reports] == list(functions)

checks = []
for name, heading, details in reports:
    case = functions[name]
    if case.kind in ("unsupported", "wide"):
        is_too_wide = heading == "unchecked: it compares more than 6 fields"
        assert heading.startswith("unchecked: ") and is_too_wide == (case.kind == "wide"), f"{heading}\n{case.source}"
        continue
    if heading.startswith("passed"):
        checks.append(declare(name, case) + check_pass(name, case, heading))
        continue
    assert heading.startswith("broken") and case.kind != "correct", f"{heading}\n{details}{case.source}"
    examples = re.findall(r"^  \S.*\n(?:    .*\n)+", details, re.MULTILINE)
    assert examples, name
    checks.append(declare(name, case) + "\n".join(check_example(name, example) for example in examples))

for title in ("panics", "itself", "circular", "inconsistent", *titles):
    assert title in run.stdout, f"no function was generated for: {title}"

write("harness.go", HARNESS + "".join(f"func init() {{\n{each}\n}}\n" for each in checks) + "func main() {}\n")

run_go("rows.go", "harness.go")
print(re.search(r"^[\d,]+ comparisons.*", run.stdout, re.MULTILINE)[0])
