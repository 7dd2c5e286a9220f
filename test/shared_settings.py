#!/usr/bin/env python3
"""Has Go say whether two settings are one variable, after generated assignments to pointers.

Each function is broken just if its two settings can differ. So it mustn't be called broken if Go
finds them at one address. If each pointer is assigned only once, before it's used, then it has to
be called broken whenever Go doesn't. Takes a seed as an optional argument.
"""
from running import judge_cases, seeded_random

CASE_COUNT = 1000
rng = seeded_random()

PREAMBLE = """package main
import "fmt"
type Order struct{ Desc bool; Next *Order }
type Twin Order
type Query struct{ Order; Second Order; Keys [2]Order }
func chain(length int) *Order { if length == 0 { return nil }; return &Order{Next: chain(length - 1)} }
func query() Query { return Query{*chain(30), *chain(30), [2]Order{*chain(30), *chain(30)}} }
func main() {}
"""
VARIABLES = "q, p, at := query(), chain(30), 1; _, _, _ = q, p, at"

# Pointers to an Order, and settings, that are there from the start.
POINTERS = ["p", "&q.Order", "&q.Second", "&q.Keys[0]", "&q.Keys[1]", "q.Next"]
SETTINGS = ["p.Desc", "p.Next.Desc", "q.Order.Desc", "q.Second.Desc", "q.Order.Next.Desc"]

# Ways to make a pointer from the pointer $, and to give it to a new variable.
STEPS = ["$", "$", "$", "($).Next", "&*($)", "(*Order)((*Twin)($))"]
DECLARATIONS = ["NAME := VALUE", "var NAME = VALUE", "var NAME *Order; NAME = VALUE", "_, NAME := 0, (VALUE)"]


def generate(at):
    """Returns the source, whether each pointer is assigned only once, and the settings' names."""
    pointers, settings, lines = rng.sample(POINTERS, 2), [], []

    def pointer():
        return rng.choice(STEPS).replace("$", rng.choice(pointers))

    names = [f"o{each}" for each in range(rng.randint(2, 4))]
    for name in names:
        lines.append(rng.choice(DECLARATIONS).replace("NAME", name).replace("VALUE", pointer()) + f"; _ = {name}")
        pointers.append(name)
        settings += [f"{name}.Desc", f"{name}.Desc", f"{name}.Next.Desc"]
    lines.append(f"desc, pp := &({pointer()}).Desc, &{rng.choice(names)}; _, _ = desc, pp")
    settings += ["*desc", "(*pp).Desc"]

    changes = ["NAME = VALUE", "*pp = VALUE", "NAME = &q.Keys[at]", "for range 3 { NAME = NAME.Next }", "r := VALUE; NAME.Next = r"]
    change_count = rng.choice([0, 0, 1, 2])
    for _ in range(change_count):
        lines.append("{ " + rng.choice(changes).replace("NAME", rng.choice(names)).replace("VALUE", pointer()) + " }")

    one = rng.choice(settings)
    other = rng.choice([each for each in settings + SETTINGS if each != one])
    lines.append(f"less := func(a, b int) bool {{ return {one} && a > b || !{other} && a < b }}; _ = less")
    lines.append(f'fmt.Println("case{at}", &{one} == &{other})')
    body = "".join(f"    {line}\n" for line in [VARIABLES, *lines])
    first, second = sorted([one, other])
    return f"func init() {{ case{at}() }}\nfunc case{at}() {{\n{body}}}\n", change_count == 0, f"{first} and {second}"


cases = [generate(at) for at in range(CASE_COUNT)]
verdicts, are_one = judge_cases("settings.go", PREAMBLE + "".join(source for source, _, _ in cases))

for at, (source, is_exact, names) in enumerate(cases):
    verdict, is_one = verdicts[f"case{at}"], are_one[f"case{at}"]
    unchecked = f"unchecked: {names} may be one variable"
    allowed = [unchecked] if is_one == "true" else ["broken"] if is_exact else [unchecked, "broken"]
    assert verdict in allowed, f"{verdict}, and comparing the addresses gives {is_one}:\n{source}"
print(len(cases), "pairs of settings, of which", list(are_one.values()).count("true"), "are one variable")
