#!/usr/bin/env python3
"""Has Go itself judge the built program's verdicts on generated comparison functions.

Each counterexample is compiled as it's printed, and put through its function. Each function that
passed is tried on every three of many records. Those that were generated to be correct must pass,
and those with an unsupported operation or too many fields must be unchecked. Some read settings:
their counterexamples set those as printed, and their passes are tried under many values of each.
With --lower, each lower-cases a field instead, and may use it as it's stored too.
Takes a seed as an optional argument.
"""
import re
import sys

from go_functions import generate, generate_lower_cased, generate_with_settings
from go_harness import check_example, check_pass, declare, harness_for
from go_rows import GIVEN, PREAMBLE, SETTINGS
from running import run_go, run_program, write

FUNCTION_COUNT = 2000
COUNT_WITH_SETTINGS = 600
COUNT_LOWER_CASED = 600
IS_LOWER = "--lower" in sys.argv

if IS_LOWER:
    functions = {f"byCase{at}": generate_lower_cased(f"byCase{at}") for at in range(COUNT_LOWER_CASED)}
    titles = ['Title: "A"']
else:
    functions = {f"byCase{at}": generate(f"byCase{at}") for at in range(FUNCTION_COUNT)}
    functions |= {f"byCase{at}": generate_with_settings(f"byCase{at}") for at in range(FUNCTION_COUNT, FUNCTION_COUNT + COUNT_WITH_SETTINGS)}
    titles = ["only by a NaN", "(*Row)(nil)", "of s.rows", "sign = 1 or -1", *(f"    {setting} = " for setting in SETTINGS)]
write("rows.go", PREAMBLE + "\n".join(case.source for case in functions.values()) + "\n")

run = run_program("--all", *GIVEN, ".")
assert run.returncode == 1 and run.stderr == "", run.stderr
reports = re.findall(r"^rows.go:\d+: (?:\w+\.|func literal in )?(byCase\d+): (.*)\n((?:  .*\n)*)", run.stdout, re.MULTILINE)
assert [name for name, _, _ in reports] == list(functions)

checks = []
for name, heading, details in reports:
    case = functions[name]
    if case.kind in ("unsupported", "wide"):
        is_too_wide = heading == "unchecked: it compares more than 6 fields"
        assert heading.startswith("unchecked: ") and is_too_wide == (case.kind == "wide"), f"{heading}\n{case.source}"
        continue
    if heading.startswith("passed"):
        checks.append(declare(name, case) + check_pass(name, case, heading))
        continue
    assert heading.startswith("broken") and case.kind != "correct", f"{heading}\n{details}{case.source}"
    examples = re.findall(r"^  \S.*\n(?:    .*\n)+", details, re.MULTILINE)
    assert examples, name
    checks.append(declare(name, case) + "\n".join(check_example(name, example) for example in examples))

for title in ("panics", "itself", "circular", "inconsistent", *titles):
    assert title in run.stdout, f"no function was generated for: {title}"

write("harness.go", harness_for(checks))
run_go("rows.go", "harness.go")
print(re.search(r"^[\d,]+ comparisons.*", run.stdout, re.MULTILINE)[0])
