#!/usr/bin/env python3
"""Compares the built program's test of ranks with plain enumeration, and runs its largest sizes."""
import random
from collections import Counter
from fractions import Fraction
from functools import cache
from math import factorial, floor, prod
from checks import LEVELS, check_outcomes, check_pairs, rows_with, sections_of, totals
from measure import run_rows


def tables_with(rows, columns):
    if len(rows) == 1:
        return [[columns]]
    return [
        [row, *rest]
        for row in rows_with(rows[0], columns)
        for rest in tables_with(rows[1:], [left - used for left, used in zip(columns, row)])
    ]


@cache
def ranks(columns):
    answers = [answer for answer, total in enumerate(columns) for _ in range(total)]
    return [
        Fraction(sum(rank for rank, given in enumerate(answers, 1) if given == answer), total or 1)
        for answer, total in enumerate(columns)
    ]


@cache
def mean_rank(row, columns):
    return sum(count * rank for count, rank in zip(row, ranks(columns))) / sum(row)


def spread(table):
    columns = totals(table)[1]
    return sum(mean_rank(tuple(row), columns) ** 2 * sum(row) for row in table)


@cache
def outcomes(rows, columns):
    """Returns the p-value and the number of tables for each spread, widest first."""
    chances, tables = Counter(), Counter()
    scale = Fraction(prod(map(factorial, rows + columns)), factorial(sum(rows)))
    for table in tables_with(rows, columns):
        own = spread(table)
        chances[own] += scale / prod(factorial(count) for row in table for count in row)
        tables[own] += 1
    p = 0
    return {own: (p := p + chances[own], tables[own]) for own in sorted(chances, reverse=True)}


def p_value(table):
    return outcomes(*totals(table))[spread(table)][0]


def pair_floor(first, second, columns):
    shares = rows_with(first + second, columns)  # The other groups take the rest.
    return min(p for share in shares for p, _ in outcomes((first, second), share).values())


def higher(table, a, b):
    first, second = (mean_rank(table[g], totals([table[a], table[b]])[1]) for g in (a, b))
    return f"g{a}" if first > second else f"g{b}" if second > first else "neither"


def run_with_scale(table, scale, *options):
    return run_rows(table, ["--scale", ",".join(f"a{a}" for a in scale), *options], rng)


def check(table):
    level = rng.choice(LEVELS)
    report = run_with_scale(table, range(len(table[0])), "--level", level, "--possible").report
    check_outcomes(report, table, list(outcomes(*totals(table)).values()), p_value, Fraction(level))
    check_pairs(report, table, p_value, pair_floor, Fraction(level), higher)

    sections = sections_of(report)
    assert "Test:" in sections, report
    hundredths = [floor(100 * mean_rank(row, totals(table)[1]) + Fraction(1, 2)) for row in table]
    assert [line.split()[1] for line in sections["Mean"][1:]] == [f"{n / 100:.2f}" for n in hundredths]


def draw(sizes, width, association):
    answers = rng.choices(range(width), k=sum(sizes))
    answers.sort(key=lambda answer: association * answer / width + rng.random())
    groups = [[answers.pop() for _ in range(size)] for size in sizes]
    return [tuple(group.count(answer) for answer in range(width)) for group in groups]


def check_large(table):
    """There are too many tables to list, so this reverses the scale and adds an unused answer."""
    scale = list(range(len(table[0])))
    runs = run_with_scale(table, scale), run_with_scale(table, [*scale[:0:-1], "unused", 0])
    reports = [sections_of(run.report) for run in runs]
    seconds = sum(run.seconds for run in runs) / 2
    assert seconds < 10, (table, seconds)
    assert reports[0]["Test:"] == reports[1]["Test:"], reports
    pairs = [[line.split()[4:] for line in report.get("Pairs", [])[2:]] for report in reports]
    assert pairs[0] == pairs[1], reports


rng = random.Random(1)
small = [([40, 50], 3), ([14, 17], 5), ([7, 7], 11), ([5, 6, 7], 4), ([2, 4, 4, 8], 3), ([1, 1, 2, 2, 2, 3], 3)]
for association in [0, 0.5, 2]:
    for sizes, width in small:
        check(draw(sizes, width, association))
for sizes, width in [([19, 20, 21], 5), ([10, 11, 13, 14], 5), ([29, 31], 11)]:
    check_large(draw(sizes, width, 0.5))
