#!/usr/bin/env python3
"""Runs the built program on the largest correct comparisons that its limits allow, and one that's larger."""
from largest_parts import FIELDS, NAMES, cases, each_field
from running import expect_run, write

write("largest.go", f"""package rows
import ("cmp"; "math")
type Row struct {{ {", ".join(FIELDS)} *float64; Kind int; Name string }}

func missingLast(x, y *float64) int {{
    switch {{
    case x == nil && y == nil: return 0
    case x == nil: return 1
    case y == nil: return -1
    case math.IsNaN(*x) && math.IsNaN(*y): return 0
    case math.IsNaN(*x) || *x > *y: return 1
    case math.IsNaN(*y) || *x < *y: return -1
    }}
    return 0
}}
func orZero(x *float64) float64 {{ if x == nil {{ return 0 }}; return *x }}
func kindRank(kind int) int {{ switch kind {{ {cases(range(58))} }}; return -1 }}
func nameRank(name string) int {{ switch name {{ {cases(NAMES)} }}; return -1 }}

func byMissingLast(a, b Row) int {{ return {each_field("missingLast(a.$, b.$)")} }}
func byNilAsZero(a, b Row) int {{ return {each_field("cmp.Compare(orZero(a.$), orZero(b.$))")} }}
func byKind(a, b Row) int {{ return cmp.Or(kindRank(a.Kind) - kindRank(b.Kind), missingLast(a.F0, b.F0)) }}
func byName(a, b Row) int {{ return cmp.Or(nameRank(a.Name) - nameRank(b.Name), cmp.Compare(a.Name, b.Name)) }}
""")
expect_run("largest.go", 0, "4 comparisons: 4 passed")

# A choice among 40 columns, with a second one for ties, and the most settings.
columns = [f"C{at}" for at in range(40)]
flags = [f"skip{at}" for at in range(6)]
write("settings.go", f"""package rows
import "cmp"
type Row struct {{ {", ".join(columns)} *int }}
type Key struct {{ Column string; Desc bool }}
var first, second Key
var {", ".join(flags)}, desc, nullsFirst bool

func missing(x, y *int, isFirst bool) int {{
    switch {{
    case x != nil && y != nil: return cmp.Compare(*x, *y)
    case x == nil && y == nil: return 0
    case (x == nil) == isFirst: return -1
    }}
    return 1
}}
func column(key Key, a, b Row, _ int) int {{
    if key.Desc {{ a, b = b, a }}
    switch key.Column {{ {"; ".join(f'case "{each}": return missing(a.{each}, b.{each}, true)' for each in columns)} }}
    return 0
}}

func byTwoKeys(a, b Row) int {{ return cmp.Or(column(first, a, b, 0), column(second, a, b, 0)) }}
func byFlags(a, b Row) int {{
    if desc {{ a, b = b, a }}
    {"; ".join(f"if !{flag} {{ if c := missing(a.{each}, b.{each}, nullsFirst); c != 0 {{ return c }} }}" for flag, each in zip(flags, columns))}
    return 0
}}
""")
expect_run("settings.go", 0, "2 comparisons: 2 passed", f"byTwoKeys: passed ({', '.join(columns)})")

# This is correct too, but its tree would have 2^36 paths.
flips = "; ".join(f"if {side}.{field} < {n} {{ {side}Odd = !{side}Odd }}" for side in "ab" for field in FIELDS for n in range(3))
write("larger.go", f"""package rows
type Row struct {{ {", ".join(FIELDS)} int }}
func less(a, b Row) bool {{ var aOdd, bOdd bool; {flips}; return aOdd && !bOdd }}
""")
expect_run("larger.go", 3, "unchecked: its decision tree is too large")
