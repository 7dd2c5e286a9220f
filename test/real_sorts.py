#!/usr/bin/env python3
"""Has Go run real sorts, each of some slice with a literal that may look at something else.

Each literal's order is right, so it has to pass if its sort leaves the slice in order, and be
unchecked if it doesn't. No two names hold one slice.
"""
import itertools
import re

from running import judge_cases

PREAMBLE = """package main
import ("fmt"; "math/rand"; "slices"; "sort"; order "sort")
type Row struct{ ID int }
type list []Row
type Inner struct{ rows []Row }
type Table struct{ *Inner; spare []Row }
type lessFunc func(i, j int) bool
func (t *Inner) at(i int) Row { return t.rows[i] }
func idAt(rows []Row, i int) int { return rows[i].ID }
var global []Row
var random = rand.New(rand.NewSource(1))
func shuffled() (rows []Row) { for _, id := range random.Perm(40) { rows = append(rows, Row{id}) }; return }
func isSorted(rows []Row) bool { return slices.IsSortedFunc(rows, func(a, b Row) int { return a.ID - b.ID }) }
func main() {}
"""

VARIABLES = """global = shuffled()
    rows, other, p := shuffled(), shuffled(), &[][]Row{shuffled()}[0]
    t, u := &Table{&Inner{shuffled()}, shuffled()}, Table{&Inner{shuffled()}, shuffled()}
    _, _, _, _, _ = rows, other, p, t, u"""

# What a sort may be given.
SORTED = [
    "rows", "(rows)", "rows[:30]", "rows[0:][:30:30]", "rows[1:]", "rows[1:][:30]", "list(rows)", "other", "global",
    "*p", "(*p)[:]", "*&rows", "t.rows", "(*t).Inner.rows", "t.spare", "u.rows", "(&u).spare", "slices.Clone(other)",
]

# How a literal may read the ID at the position $.
READS = [
    "rows[$].ID", "idAt(rows, $)", "global[$].ID", "(*p)[$].ID", "t.rows[$].ID", "t.at($).ID", "t.spare[$].ID",
    "u.Inner.rows[$].ID", "u.spare[$].ID",
]

# How it may be handed over. SORT(f) sorts with f, and prints whether that worked.
ROUTES = [
    "SORT(LESS)",
    "f := LESS; SORT(f)",
    "var f lessFunc; if true { f = lessFunc(LESS) }; g := (f); SORT(g)",
    "f := LESS; func() { SORT(f) }()",
    "var f lessFunc; func() { f = LESS }(); SORT(f)",
    "var f lessFunc; run := func() { SORT(f) }; f = LESS; run()",
    "var f lessFunc; for range 2 { if f != nil { SORT(f) }; f = LESS }",
    "var f lessFunc; again: if f == nil { f = LESS; goto again }; SORT(f)",
    "var f lessFunc; again: if f != nil { SORT(f); return }; f = LESS; goto again",
    "f := LESS; if false { f = nil }; SORT(f)",
    "f := LESS; g := f; f = nil; SORT(g)",
    # The variable holds something else whenever it's used for the other slice.
    "f := LESS; SORT(f); f = nil; if f != nil { sort.Slice(other, f) }",
    "var f lessFunc; if f != nil { sort.Slice(other, f) }; f = LESS; SORT(f)",
    "var f lessFunc; for n := range 2 { switch n { case 0: f = LESS; SORT(f); default: f = nil; if f != nil { sort.Slice(other, f) } } }",
]
SORTS = ["sort.Slice", "sort.SliceStable", "order.Slice"]


def declare(at, sorted_slice, body):
    def run_sort(found):
        call = f"{SORTS[at % len(SORTS)]}({sorted_slice}, {found[1]})"
        return f'{{ {call}; fmt.Println("case{at}", isSorted({sorted_slice})) }}'

    return f"func init() {{ case{at}() }}\nfunc case{at}() {{\n    {VARIABLES}\n    {re.sub(r'SORT[(](.*?)[)]', run_sort, body)}\n}}\n"


choices = [*itertools.product(SORTED, READS, ROUTES[:2]), *itertools.product(["rows", "t.rows"], READS, ROUTES[2:])]
cases = [
    declare(at, sorted_slice, route).replace("LESS", f"func(i, j int) bool {{ return {read.replace('$', 'i')} < {read.replace('$', 'j')} }}")
    for at, (sorted_slice, read, route) in enumerate(choices)
]
verdicts, worked = judge_cases("sorts.go", PREAMBLE + "".join(cases))

for at, source in enumerate(cases):
    verdict, is_sorted = verdicts[f"case{at}"], worked[f"case{at}"]
    expected = "passed" if is_sorted == "true" else "unchecked: it indexes"
    assert verdict.startswith(expected), f"{verdict}, and Go says that sorted is {is_sorted}:\n{source}"
print(len(cases), "sorts run, of which", list(worked.values()).count("true"), "worked")
