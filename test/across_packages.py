#!/usr/bin/env python3
"""Has Go compile and replay counterexamples whose records' types are in another package.

Each record is a generated nest of public and private types, none of which has to be named. Its
function is broken only if every field holds a certain value, so the replay shows that all were set.
Takes a seed as an optional argument.
"""
import itertools
import re

from running import expect_run, run_go, seeded_random, write

RECORD_COUNT = 400
rng = seeded_random()

STORE = """package store
import ("database/sql"; "time"; "db/store/internal/parts")
type (level int8; label string; blob []byte; nullable sql.NullInt64; Box[T any] struct{ In T })
type (stamp = time.Time; score = float32; id = int; pair struct{ N int }; Pair = pair)
var _ parts.Part
"""

# A field's type, and a condition on it.
VALUES = [
    ("int", "$ == 7"), ("string", '$ == "x"'), ("bool", "$"), ("bool", "!$"), ("float64", "$ != $"),
    ("*int", "$ == nil"), ("*int", "*$ == 3"), ("[]byte", 'string($) == "x"'), ("time.Time", "!$.IsZero()"),
    ("sql.NullInt64", "$.Valid && $.Int64 == 2"), ("parts.Part", "$.N == 4"),
    ("level", "$ == -128"), ("label", '$ == "y"'), ("blob", 'string($) == "z"'), ("blob", "$ == nil"),
    ("nullable", "$.Valid && $.Int64 == 5"), ("*nullable", "$ == nil"),
    ("stamp", "!$.IsZero()"), ("score", "$ != $"), ("*id", "*$ == 9"), ("pair", "$.N == 6"), ("*Pair", "$.N == 8"),
]

declarations = []
numbers = itertools.count()


def declare(prefix, definition):
    name = f"{prefix}{next(numbers)}"
    declarations.append(f"type {name} {definition}")
    return name


def struct(path, size, depth):
    """Returns a struct type with `size` values in it, and their conditions in declared order."""
    fields, conditions = [], []
    while size > 0:
        name, share = f"{rng.choice('ABZ')}{next(numbers)}", rng.randint(1, size) if depth > 0 else 1
        go_type, found = field(f"{path}.{name}", share, depth - 1)
        fields.append(f"{name} {go_type}")
        conditions += found
        size -= share
    return "struct{ " + "; ".join(fields) + " }", conditions


def field(path, size, depth):
    if depth < 0 or size == 1 and rng.random() < 0.4:
        go_type, condition = rng.choice(VALUES)
        return go_type, [condition.replace("$", path)]
    reach, wrap = rng.choice([
        ("$", lambda body: declare("Public", body)),
        ("$", lambda body: declare("private", body)),
        ("$", lambda body: declare("private", body)),
        ("$", lambda body: declare("Public", "= " + declare("private", body))),
        ("$", lambda body: declare("private", "= " + declare("Public", body))),
        ("$", lambda body: body),
        ("$", lambda body: body.replace("{", "{ unused int;", 1)),
        ("$.In", lambda body: f"Box[{declare('private', body)}]"),
        ("$", lambda body: "*" + declare("Public", body)),
        ("$", lambda body: "*" + declare("private", "= " + declare("Public", body))),
        ("$", lambda body: declare("private", "*" + declare("Public", body))),
        ("(*$)", lambda body: "**" + declare("Public", body)),
    ])
    body, conditions = struct(reach.replace("$", path), size, depth)
    return wrap(body), conditions


functions, orders = [], []
for at in range(RECORD_COUNT):
    stars = rng.choice(["", "", "*", "**"])
    body, conditions = struct("(*a)" if stars == "**" else "a", rng.randint(1, 4), 3)
    orders.append(re.findall(r"\.([ABZ]\d+)", " ".join(conditions)))
    rng.shuffle(conditions)
    functions.append(f"func less{at}(a, b {stars}store.{declare('Row', body)}) bool {{ return {' && '.join(conditions)} }}")

write("db/go.mod", "module db\n\ngo 1.23\n")
write("db/store/internal/parts/parts.go", "package parts\ntype Part struct{ N int }\n")
write("db/store/store.go", STORE + "\n".join(declarations) + "\n")
write("db/query/query.go", 'package main\nimport "db/store"\n' + "\n".join(functions) + "\n")

printed = expect_run("db", 1, f"0 passed, {RECORD_COUNT} broken, 0 unchecked")

replays = []
for at, details in re.findall(r"less(\d+): broken.*\n((?:  .*\n)+)", printed):
    for example in re.findall(r"(?:    .*\n)+", details):
        replays.append(re.sub(r"less(\(.*)", rf'check({at}, less{at}\1)', example))
        for record in "abc":
            last_fields = re.findall(rf"^ +[(*]*{record}\b.*\.([ABZ]\d+)\S* = ", example, re.MULTILINE)
            assert last_fields == sorted(last_fields, key=orders[int(at)].index), example

write("db/query/replay.go", """package main
import ("database/sql"; "math"; "time"; "db/store")
var _, _, _ = math.NaN, time.Now, sql.ErrNoRows
func check(at int, holds bool) { if !holds { panic(at) } }
func main() {}
""" + "".join(f"func init() {{\n{each}}}\n" for each in replays))

run_go("./query", folder="db")
print(len(replays), "counterexamples replayed")
