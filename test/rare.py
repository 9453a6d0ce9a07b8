#!/usr/bin/env python3
"""Checks that groups with a few rare answers take about as long as larger groups do."""
import os
import subprocess
from fractions import Fraction
from math import comb


def seconds_for(groups, size, rare, options):
    """Returns the processor time of a report, in which one group has all the rare answers."""
    table = f"group,no,yes\ng0,{size - rare},{rare}\n"
    table += "".join(f"g{group},{size},0\n" for group in range(1, groups))
    before = os.times()
    report = subprocess.run(
        [os.environ["PROGRAM"], "counts", *options],
        input=table, capture_output=True, text=True, check=True
    ).stdout
    after = os.times()
    p = Fraction(groups * comb(size, rare), comb(groups * size, rare))
    assert report.count(f"(exactly {p})") == 2, report  # It's also the smallest possible p-value.
    return after.children_user + after.children_system - before.children_user - before.children_system


for groups, rare, smaller, larger in [(3, 2, 24_900, 25_000), (40, 3, 1_000, 2_000)]:
    for options in [], ["--scale", "no,yes"]:
        seconds = [seconds_for(groups, size, rare, options) for size in (smaller, larger)]
        assert max(seconds) <= 3 * min(seconds) + 0.5, f"{groups} groups of {smaller} and {larger}: {seconds}"
