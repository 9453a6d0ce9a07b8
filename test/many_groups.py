#!/usr/bin/env python3
"""Checks that three hundred groups are quick, and that every pair of them is listed."""
from math import comb
from measure import run


def check(table, options=()):
    report = run(table, options, most_seconds=10).report
    pairs = [line for line in report.splitlines() if " vs " in line]
    assert len(pairs) == len(set(pairs)) == comb(len(table), 2), (table[:3], options)
    return report, pairs


report, pairs = check([[18, 2]] + [[20, 0]] * 299)
assert "p-value:                    0.003167 (exactly 19/5999)\n" in report
assert pairs[0].split()[3:] == "0.4872 1 1 could never be significant".split()
assert pairs[-1].split()[3:] == "1 1 1 could never be significant".split()

report, pairs = check([[1, 0], [0, 1]] * 150)
assert f"Tables with these totals:   {comb(300, 150):,}\n" in report
