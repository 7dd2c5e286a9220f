"""Generates the comparison functions of against_go.py: correct, mistaken, random and unsupported ones."""
import itertools
import re
from typing import NamedTuple

from go_rows import FIELDS, LOWER_CASED, PLAIN_FIELDS, SETTINGS, special_first
from running import seeded_random

rng = seeded_random()

# Each of these leaves a correct STEP correct, though it may reverse it.
REBINDINGS = [
    "a, b = b, a; STEP",
    "a, b = b, a; STEP; b, a = a, b",
    "{ a, b := b, a; _, _ = a, b; STEP }",
    "{ first := a; a = b; b = first; STEP }",
    "{ var a, b = a, b; STEP; a = b; _ = a }",
    "{ a := b; a, b := a, a; _, _ = a, b }; STEP",
    "if a, b := b, a; false { _, _ = a, b } else { STEP }",
    "switch b, a := a, b; { default: STEP; case false: _, _ = a, b }",
]

# Some of these spoil an order and some don't, but none may be guessed at.
UNSUPPORTED = [
    f"if c := cmp.Compare({key.replace('$', 'a')}, {key.replace('$', 'b')}); c != 0 {{ return c }}"
    for key in [
        "len($.Name)", "$.ID % 2", "$.ID + 1", "-$.ID", "^$.ID", "$.ID >> 1", "$.Kind & 1", "-$.Score", '$.Name + "x"',
        "$.Name[0]", "$.Name[1:]", "$.Data[0]", "weights[$.Kind]", "map[int]int{}[$.ID]", "max($.ID, 0)", "down($.ID)",
        "int8($.ID)", "uint($.ID)", "float64($.ID)", "int($.Score)", "float32($.Score)", "string(rune($.Kind))", "to[int8]($.ID)",
        "strings.ToUpper($.Name)", "math.Abs($.Score)", "$.At.Unix()", "any($.ID).(int)", "func() int { return $.ID }()",
    ]
] + [
    f"if {test} {{ return 0 }}"
    for test in [
        "a.ID < b.Table", "a.ID == int(a.Kind)", "a.ID - b.ID == 0", "a.At == b.At", "a.Made == b.Made", "orZero(nil) == a.At", "&a.ID == &b.ID", "a.Key == (Key{})",
        "any(a.ID) == any(b.ID)", "a.Done != b.Count.Valid", "ratio > 0", 'cmp.Or(a.Name, "x") == ""',
    ]
] + [
    "for range 1 {}", "descending = true", "a.ID = 0", "_ = <-make(chan int)", "defer func() {}()", "println()", "panic(0)",
    "{ n := 0; n++ }", "{ n := 0; n += 1 }", "switch { case true: break }", "switch { case true: fallthrough; default: }",
    "goto next; next: {}", "{ n := 0; p := &n; *p = 1 }", "{ key := a.Key; key = b.Key; _ = key.table() }",
]

MISTAKES = [
    (" < ", " <= "), (" > ", " >= "), (" < ", " > "), (" && ", " || "), (" == ", " != "), (" != ", " == "),
    ("return -1", "return 0"), ("return 1", "return -1"), ("return 0", "return 1"), ("!", ""),
    ("(a.", "(b."), (" b.", " a."),
]


def with_mistake(body):
    spots = [
        (found.start(), old, new)
        for old, new in MISTAKES
        for found in re.finditer(re.escape(old) + "(?!=)", body)
    ]
    at, old, new = rng.choice(spots)
    return body[:at] + new + body[at + len(old):]


def condition(fields, depth):
    if depth == 0:
        test = rng.choice(FIELDS[rng.choice(fields)].conditions)
        sides = iter(rng.choice(["ab", "ab", "ba", "ba", "aa"]))
        return rng.choice(["", "", "!"]) + "(" + re.sub(r"\$", lambda _: next(sides), test) + ")"
    return f"({condition(fields, depth - 1)} {rng.choice(['&&', '||'])} {condition(fields, rng.randrange(depth))})"


def statements(fields, depth):
    """Changes and shadows the bools p and q, and sometimes returns.

    One side of each == is negated, or it could compare two different fields, which is unsupported.
    """
    def value():
        return rng.choice(["", "", "p && ", "q || ", "!p != ", "!q == "]) + condition(fields, 0)

    def statement():
        choices = ["p = VALUE", "q = VALUE", "p, q = q, p", "q, p = VALUE, q", "if VALUE { return p }"]
        if depth > 0:
            choices += [
                "if VALUE { BLOCK } else { BLOCK }",
                "if p := VALUE; p { BLOCK } else if q { q = p }",
                "switch q := VALUE; !p { default: BLOCK; case q: BLOCK }",
                "{ var p bool; BLOCK; q = !q == p }",
                "{ p := !p; p, r := VALUE, p; q = p && r }",
            ]
        return re.sub("VALUE|BLOCK", lambda found: value() if found[0] == "VALUE" else statements(fields, depth - 1), rng.choice(choices))

    return "; ".join(statement() for _ in range(rng.randint(1, 3)))


class Form(NamedTuple):
    """A way to declare a comparison, and how to call it on the records a and b."""
    record_type: str
    records: str  # The types that a and b have in the body.
    declaration: str
    call: str
    element: str = ""  # What the body says in place of a or b, with $ for the position.

    def can_swap_records(self, steps):
        # table() takes its receiver's address, which is unsupported for a variable that changes.
        if self.records == "a, b Row" and any("table()" in step for step in steps):
            return False
        return self.records.startswith("a, b ") and not self.element


FORMS = [
    Form("Row", "a, b Row", "func NAME(a, b Row) RESULT { BODY }", "NAME(a, b)"),
    Form("*Row", "a, b *Row", "func NAME(a, b *Row) RESULT { BODY }", "NAME(a, b)"),
    Form("Row", "a, b Row", "func (a Row) NAME(b Row) RESULT { BODY }", "a.NAME(b)"),
    Form("Row", "a *Row, b Row", "func (a *Row) NAME(b Row) RESULT { BODY }", "a.NAME(b)"),
    Form("Row", "a Row, b *Row", "func (a Row) NAME(b *Row) RESULT { BODY }", "a.NAME(&b)"),
    Form("*Row", "a, b *Row", "func (a *Row) NAME(b *Row) RESULT { BODY }", "a.NAME(b)"),
    Form("Row", "a, b Row", "func (s list) NAME(i, j int) RESULT { BODY }", "list{a, b}.NAME(0, 1)", "s[$]"),
    Form("Row", "a, b *Row", "func (s list) NAME(i, j int) RESULT { a, b := &s[i], &s[j]; _, _ = a, b; BODY }", "list{b, a}.NAME(1, 0)"),
    Form("*Row", "a, b *Row", "func (s *sorter) NAME(i, j int) RESULT { BODY }", "(&sorter{[]*Row{a, b}}).NAME(0, 1)", "s.rows[$]"),
    Form("Row", "a, b Row", "func NAME(s []Row) func(int, int) RESULT { return func(i, j int) RESULT { BODY } }", "NAME([]Row{a, b})(0, 1)", "s[$]"),
]
NIL_RECORDS_FIRST = special_first("$ == nil") + "if a == nil { return 0 }"


class Case(NamedTuple):
    kind: str
    form: Form
    result: str
    fields: list
    source: str
    settings: list = []


unsupported_steps = itertools.cycle(UNSUPPORTED)


def generate(name, lower_cased=None):
    kind = rng.choice(["correct", "mistaken", "mistaken", "random", "variables"] * 3 + ["unsupported"] * 4 + ["wide"])
    form = rng.choice(FORMS)
    counts = dict(random=(1, 2), variables=(1, 2), wide=(7, 9)).get(kind, (1, 3))
    fields = rng.sample(list(PLAIN_FIELDS), rng.randint(*counts))
    if lower_cased:
        fields[rng.randrange(len(fields))] = lower_cased
    helper = ""
    if kind == "random":
        result, body = "bool", f"return {condition(fields, rng.randint(0, 2))}"
    elif kind == "variables":
        result, body = "bool", f"p, q := {condition(fields, 0)}, false; {statements(fields, 2)}; return !p == q"
    else:
        steps = [rng.choice(FIELDS[field].steps) for field in fields]
        if form.can_swap_records(steps) and rng.random() < 0.5:
            steps = [rng.choice(REBINDINGS).replace("STEP", step) for step in steps]
        if kind == "unsupported":
            # Records that are equal get past every step, so this one can run.
            steps.insert(rng.randint(0, len(steps)), next(unsupported_steps))
        if form.record_type == "*Row" and rng.random() < 0.5:
            steps.insert(0, NIL_RECORDS_FIRST)
        result, body = rng.choice(["int", "bool"]), "\n".join(steps) + "\nreturn 0"
        if kind == "mistaken":
            body = with_mistake(body)
        if result == "bool":
            helper = f"\nfunc steps{name}({form.records}, _ int) int {{ {body} }}"
            body = f"return steps{name}(a, b, 0) < 0"
    if form.element:
        body = re.sub(r"\b[ab]\b", lambda found: form.element.replace("$", "i" if found[0] == "a" else "j"), body)
    source = form.declaration.replace("NAME", name).replace("RESULT", result).replace("BODY", body)
    return Case(kind, form, result, fields, source + helper)


def generate_lower_cased(name):
    return generate(name, rng.choice(["Title", *LOWER_CASED]))


# These hide a package-level setting behind a sorter or a captured variable of the same name.
FORMS_WITH_SETTINGS = [
    FORMS[0],
    FORMS[1],
    Form("Row", "a, b Row", "func (query *Query) NAME(a, b Row) RESULT { BODY }", "query.NAME(a, b)"),
    Form("Row", "a, b Row", "func (query Query) NAME(a, b Row) RESULT { BODY }", "query.NAME(a, b)"),
    Form(
        "*Row", "a, b *Row",
        "func NAME(descending bool, reverse *bool) func(a, b *Row) RESULT { return func(a, b *Row) RESULT { BODY } }",
        "NAME(descending, reverse)(a, b)",
    ),
]


def generate_with_settings(name):
    kind = rng.choice(["correct", "mistaken", "mistaken", "mixed"])
    form, fields, settings = rng.choice(FORMS_WITH_SETTINGS), rng.sample(list(PLAIN_FIELDS), 2), rng.sample(list(SETTINGS), 2)

    def test(_):
        one, other = (f"{rng.choice(['', '!'])}({rng.choice(SETTINGS[rng.choice(settings)][0])})" for _ in range(2))
        return rng.choice([one, one, f"{one} && {other}", f"{one} || {other}", f"({one}) != ({other})"])

    def step(field):
        chosen = rng.choice(FIELDS[field].steps)
        guards = ["if TEST { STEP }", "switch { case TEST: ; default: STEP }", "if TEST { a, b := b, a; _, _ = a, b; STEP } else { STEP }"]
        guarded = rng.choice(guards).replace("STEP", chosen)
        if kind == "mixed":  # One way may test a pointer that the other just follows.
            guarded = f"if TEST {{ {guarded} }} else {{ {rng.choice(FIELDS[field].steps)}; if {condition([field], 0)} {{ return 0 }} }}"
        return re.sub("TEST", test, guarded)

    body = "\n".join(step(field) for field in fields) + "\nreturn 0"
    if kind == "mistaken":
        body = with_mistake(body)
    source = form.declaration.replace("NAME", name).replace("RESULT", "int").replace("BODY", body)
    return Case(kind, form, "int", fields, source, settings)
