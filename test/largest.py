#!/usr/bin/env python3
"""Runs the built program on the largest correct comparisons that its limits allow, and one that's larger."""
import os
import subprocess

FIELDS = [f"F{at}" for at in range(6)]


def each_field(call):
    return "cmp.Or(" + ", ".join(call.replace("$", field) for field in FIELDS) + ")"


def cases(constants):
    return "; ".join(f"case {constant}: return {rank}" for rank, constant in enumerate(constants))


with open("largest.go", "w") as file:
    file.write(f"""package rows
import ("cmp"; "math")
type Row struct {{ {", ".join(FIELDS)} *float64; Kind int; Name string }}

func missingLast(x, y *float64) int {{
    switch {{
    case x == nil && y == nil: return 0
    case x == nil: return 1
    case y == nil: return -1
    case math.IsNaN(*x) && math.IsNaN(*y): return 0
    case math.IsNaN(*x) || *x > *y: return 1
    case math.IsNaN(*y) || *x < *y: return -1
    }}
    return 0
}}
func orZero(x *float64) float64 {{ if x == nil {{ return 0 }}; return *x }}
func kindRank(kind int) int {{ switch kind {{ {cases(range(58))} }}; return -1 }}
func nameRank(name string) int {{ switch name {{ {cases(f'"name {at}."' for at in range(15))} }}; return -1 }}

func byMissingLast(a, b Row) int {{ return {each_field("missingLast(a.$, b.$)")} }}
func byNilAsZero(a, b Row) int {{ return {each_field("cmp.Compare(orZero(a.$), orZero(b.$))")} }}
func byKind(a, b Row) int {{ return cmp.Or(kindRank(a.Kind) - kindRank(b.Kind), missingLast(a.F0, b.F0)) }}
func byName(a, b Row) int {{ return cmp.Or(nameRank(a.Name) - nameRank(b.Name), cmp.Compare(a.Name, b.Name)) }}
""")

run = subprocess.run([os.environ["PROGRAM"], "largest.go"], capture_output=True, text=True)
assert run.returncode == 0 and "4 comparisons: 4 passed" in run.stdout, run.stdout + run.stderr

# This is correct too, but its tree would have 2^36 paths.
flips = "; ".join(f"if {side}.{field} < {n} {{ {side}Odd = !{side}Odd }}" for side in "ab" for field in FIELDS for n in range(3))
with open("larger.go", "w") as file:
    file.write(f"""package rows
type Row struct {{ {", ".join(FIELDS)} int }}
func less(a, b Row) bool {{ var aOdd, bOdd bool; {flips}; return aOdd && !bOdd }}
""")

run = subprocess.run([os.environ["PROGRAM"], "larger.go"], capture_output=True, text=True)
assert run.returncode == 3 and "unchecked: its decision tree is too large" in run.stdout, run.stdout + run.stderr
