#!/usr/bin/env python3
"""Checks that three hundred groups are quick, and that every pair of them is listed."""
import random
from math import comb, factorial, prod
from measure import run, scale_for


def check(table, options=()):
    report = run(table, options, most_seconds=10).report
    pairs = [line for line in report.splitlines() if " vs " in line]
    assert len(pairs) == len(set(pairs)) == comb(len(table), 2), (table[:3], options)
    return report, pairs


report, pairs = check([[18, 2]] + [[20, 0]] * 299)
assert "p-value:                    0.003167 (exactly 19/5999)\n" in report
assert pairs[0].split()[3:] == "0.4872 1 1 could never be significant".split()
assert pairs[-1].split()[3:] == "1 1 1 could never be significant".split()

report, pairs = check([[1, 0], [0, 1]] * 150)
assert f"Tables with these totals:   {comb(300, 150):,}\n" in report

rng = random.Random(1)

# The shops may differ in size, and the rare answers may be anywhere.
for most in 20, 25:
    table = [[rng.randint(20, most), 0] for _ in range(300)]
    for _ in range(2):
        rng.choice(table)[1] += 1
    for options in ["--possible"], scale_for(table):
        check(table, options)

# Groups of one answer may give any number of different ones. All their tables tie.
for kinds in 1, 3, 5, 11, 300:
    given = [at % kinds if at < kinds else rng.randrange(kinds) for at in range(300)]
    table = [[int(answer == own) for answer in range(max(kinds, 2))] for own in given]
    tables = factorial(300) // prod(factorial(given.count(answer)) for answer in range(kinds))
    for options in ["--possible"], scale_for(table) + ["--possible"]:
        report, _ = check(table, options)
        assert f"  {tables:,}\n" in report and report.count(" 1 (exactly 1)\n") == 2, (kinds, options)
