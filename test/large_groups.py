#!/usr/bin/env python3
"""Checks that large groups are quick if their totals allow few tables."""
import sys
from fractions import Fraction
from math import comb
from measure import run

sys.set_int_max_str_digits(0)


def weights_of(size, first, second):
    """Yields the weight of each way for a group of this size to share two answers' totals."""
    fewest = max(size - second, 0)
    weight = comb(first, fewest) * comb(second, size - fewest)
    for count in range(fewest, min(first, size) + 1):
        yield weight
        weight = weight * (first - count) * (size - count) // ((count + 1) * (second - size + count + 1))


def check(table):
    (a, b), (c, d) = table
    weights = list(weights_of(a + b, a + c, b + d))
    tails = [sum(each for each in weights if each <= limit)
             for limit in (comb(a + c, a) * comb(b + d, b), min(weights))]
    report = run(table, most_seconds=10).report
    assert f"totals:   {len(weights):,}\n" in report, table
    assert all(f"(exactly {Fraction(tail, sum(weights))})\n" in report for tail in tails), table
    return report


assert "p-value:                    0.1615 (" in check([[5000, 5000], [5100, 4900]])

report = check([[4000, 4000], [4200, 3900]])
assert "p-value:                    0.01883 (" in report
assert "Smallest possible p-value:  7.972e-4612 (" in report
assert report.endswith("""
Verdict:                    significant at 0.05

A table with the smallest possible p-value:
           a0    a1  Total
g000000   100  7900   8000
g000001  8100     0   8100
Total    8200  7900  16100
""")
