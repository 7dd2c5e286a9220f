#!/usr/bin/env python3
"""Runs the built program on the most lower-cased fields and constants that its limits allow.

This is apart from largest.py because scripts run side by side, and as one they'd take over a minute.
"""
from largest_parts import FIELDS, NAMES, cases, each_field
from running import expect_run, write

write("lower.go", f"""package rows
import ("cmp"; "strings")
type Row struct {{ {", ".join(FIELDS)} *string; Name string }}

func orEmpty(x *string) string {{ if x == nil {{ return "" }}; return *x }}
func folded(x, y string) int {{ return cmp.Compare(strings.ToLower(x), strings.ToLower(y)) }}
func exact(x, y string) int {{ if x == y {{ return 0 }}; return cmp.Or(folded(x, y), cmp.Compare(x, y)) }}
func missingLast(x, y *string) int {{
    switch {{ case x == nil && y == nil: return 0; case x == nil: return 1; case y == nil: return -1 }}
    return exact(*x, *y)
}}
func rank(name string) int {{ switch strings.ToLower(name) {{ {cases(NAMES)} }}; return -1 }}

func byMissingLast(a, b Row) int {{ return {each_field("missingLast(a.$, b.$)")} }}
func byNilAsEmpty(a, b Row) int {{ return {each_field("folded(orEmpty(a.$), orEmpty(b.$))")} }}
func byFour(a, b Row) int {{ return {each_field("exact(orEmpty(a.$), orEmpty(b.$))", FIELDS[:4])} }}
func byRank(a, b Row) int {{ return cmp.Or(rank(a.Name) - rank(b.Name), exact(a.Name, b.Name)) }}
func byRankWithoutTies(a, b Row) int {{ return cmp.Or(byRank(a, b), 1) }}
""")
expect_run("lower.go", 1, "5 comparisons: 4 passed, 1 broken", "byRankWithoutTies: broken")
