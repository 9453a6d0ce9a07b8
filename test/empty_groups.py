#!/usr/bin/env python3
"""Checks that groups with no answers only add their zeros to a report, and cost next to nothing."""
import random
import re
from measure import run, scale_for


def without_empty_groups(report):
    """Returns the report's words, less the zeros of empty groups and the numbers in names."""
    report = re.sub(r"(?m)^g\d+( +0)+\n", "", report)
    report = re.sub(r"(?<=[ /] )0( 0)* / ", "", report)
    report = re.sub(r" / 0( 0)*(?=  |\n)", "", report)
    return re.sub(r"\bg\d+", "g", report).split()


def check(table, padded, options):
    plain, with_empty = run(table, options), run(padded, options)
    costs = f"{table} in {len(padded)} groups, {options}: {plain[1:]} became {with_empty[1:]}"

    # --possible prints the zeros again in each example, and the report is held until it's printed.
    printed = len(with_empty.report) / 1e6
    assert with_empty.seconds <= 2 * plain.seconds + 1 + printed / 20, costs
    assert with_empty.megabytes <= 1.2 * plain.megabytes + 30 + 4 * printed, costs
    assert without_empty_groups(with_empty.report) == without_empty_groups(plain.report), costs


def with_empty_groups(table, number, rng):
    padded = [[0] * len(table[0])] * (len(table) + number)
    for at, row in zip(sorted(rng.sample(range(len(padded)), len(table))), table):
        padded[at] = row
    return padded


teams = [[3, 2, 2, 2, 1], [2, 2, 3, 2, 2], [2, 2, 3, 3, 3], [2, 3, 3, 3, 3]]
check(teams, teams + [[0] * 5] * 20, scale_for(teams))

rng = random.Random(1)
for height, width, most in [(2, 5, 8), (3, 5, 3), (4, 4, 2), (6, 2, 4)]:
    table = [[rng.randint(1, most) for _ in range(width)] for _ in range(height)]
    for options in [], scale_for(table):
        check(table, with_empty_groups(table, 40_000, rng), options)
        check(table, with_empty_groups(table, 100, rng), options + ["--possible"])
