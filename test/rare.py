#!/usr/bin/env python3
"""Checks that groups with a few rare answers take about as long as larger groups do."""
from fractions import Fraction
from math import comb
from measure import run


def seconds_for(groups, size, rare, options):
    """Returns the processor time of a report, in which one group has all the rare answers."""
    report, seconds, _ = run([[size - rare, rare]] + [[size, 0]] * (groups - 1), options)
    p = Fraction(groups * comb(size, rare), comb(groups * size, rare))
    assert report.count(f"(exactly {p})") == 2, report  # It's also the smallest possible p-value.
    return seconds


for groups, rare, smaller, larger in [(3, 2, 24_900, 25_000), (40, 3, 1_000, 2_000)]:
    for options in [], ["--scale", "a0,a1"]:
        seconds = [seconds_for(groups, size, rare, options) for size in (smaller, larger)]
        assert max(seconds) <= 3 * min(seconds) + 0.5, f"{groups} groups of {smaller} and {larger}: {seconds}"
