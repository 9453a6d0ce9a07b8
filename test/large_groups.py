#!/usr/bin/env python3
"""Checks that large groups are quick if their totals allow few tables."""
import random
import sys
from fractions import Fraction
from math import comb
from measure import run, scale_for

sys.set_int_max_str_digits(0)


def weights_of(size, first, second):
    """Yields the weight of each way for a group of this size to share two answers' totals."""
    fewest = max(size - second, 0)
    weight = comb(first, fewest) * comb(second, size - fewest)
    for count in range(fewest, min(first, size) + 1):
        yield weight
        weight = weight * (first - count) * (size - count) // ((count + 1) * (second - size + count + 1))


def check(table):
    (a, b), (c, d) = table
    weights = list(weights_of(a + b, a + c, b + d))
    tails = [sum(each for each in weights if each <= limit)
             for limit in (comb(a + c, a) * comb(b + d, b), min(weights))]
    report = run(table, most_seconds=10).report
    assert f"totals:   {len(weights):,}\n" in report, table
    assert all(f"(exactly {Fraction(tail, sum(weights))})\n" in report for tail in tails), table
    return report


assert "p-value:                    0.1615 (" in check([[5000, 5000], [5100, 4900]])

report = check([[4000, 4000], [4200, 3900]])
assert "p-value:                    0.01883 (" in report
assert "Smallest possible p-value:  7.972e-4612 (" in report
assert report.endswith("""
Verdict:                    significant at 0.05

A table with the smallest possible p-value:
           a0    a1  Total
g000000   100  7900   8000
g000001  8100     0   8100
Total    8200  7900  16100
""")

# Any split is as quick, with any option. Groups of one size have the same tails in both tests.
rng = random.Random(1)
for _ in range(3):
    table = [[count, 10_000 - count] for count in (rng.randint(0, 10_000), rng.randint(0, 10_000))]
    exact = [line for line in check(table).splitlines() if "(exactly" in line]
    for options in ["--possible"], scale_for(table) + ["--possible"]:
        report = run(table, options, most_seconds=15).report
        assert all(line in report for line in exact), (table, options)

# So is a stray answer, or a tiny third group, which allow only a few times as many tables.
table = [[5000, 5000, 1], [5100, 4900, 0]]
turned = [list(column) for column in zip(*table)]
one, other = (run(each, most_seconds=15).report.split("\n\n")[1] for each in (table, turned))
assert one == other
