#!/usr/bin/env python3
"""Checks that groups with no answers cost next to nothing."""
from measure import run, scale_for


def check(table, padded, options):
    plain, with_empty = run(table, options), run(padded, options)
    costs = f"{table} in {len(padded)} groups, {options}: {plain[1:]} became {with_empty[1:]}"
    assert with_empty.seconds <= 2 * plain.seconds + 1, costs
    assert with_empty.megabytes <= 1.2 * plain.megabytes + 30, costs


teams = [[3, 2, 2, 2, 1], [2, 2, 3, 2, 2], [2, 2, 3, 3, 3], [2, 3, 3, 3, 3]]
check(teams, teams + [[0] * 5] * 20, scale_for(teams))
