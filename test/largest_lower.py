#!/usr/bin/env python3
"""Runs the built program on the most lower-cased fields and constants that its limits allow."""
import os
import subprocess

FIELDS = [f"F{at}" for at in range(6)]
CASES = "; ".join(f'case "name {at}.": return {at}' for at in range(15))


def each_field(call):
    return "cmp.Or(" + ", ".join(call.replace("$", field) for field in FIELDS) + ")"


with open("lower.go", "w") as file:
    file.write(f"""package rows
import ("cmp"; "strings")
type Row struct {{ {", ".join(FIELDS)} *string; Name string }}

func orEmpty(x *string) string {{ if x == nil {{ return "" }}; return *x }}
func folded(x, y string) int {{ return cmp.Compare(strings.ToLower(x), strings.ToLower(y)) }}
func exact(x, y string) int {{ if x == y {{ return 0 }}; return cmp.Or(folded(x, y), cmp.Compare(x, y)) }}
func missingLast(x, y *string) int {{
    switch {{ case x == nil && y == nil: return 0; case x == nil: return 1; case y == nil: return -1 }}
    return exact(*x, *y)
}}
func rank(name string) int {{ switch strings.ToLower(name) {{ {CASES} }}; return -1 }}

func byMissingLast(a, b Row) int {{ return {each_field("missingLast(a.$, b.$)")} }}
func byNilAsEmpty(a, b Row) int {{ return {each_field("folded(orEmpty(a.$), orEmpty(b.$))")} }}
func byFour(a, b Row) int {{ return cmp.Or({", ".join(f"exact(orEmpty(a.{each}), orEmpty(b.{each}))" for each in FIELDS[:4])}) }}
func byRank(a, b Row) int {{ return cmp.Or(rank(a.Name) - rank(b.Name), exact(a.Name, b.Name)) }}
func byRankWithoutTies(a, b Row) int {{ return cmp.Or(byRank(a, b), 1) }}
""")

run = subprocess.run([os.environ["PROGRAM"], "lower.go"], capture_output=True, text=True)
assert run.returncode == 1 and "5 comparisons: 4 passed, 1 broken" in run.stdout, run.stdout + run.stderr
assert "byRankWithoutTies: broken" in run.stdout, run.stdout
