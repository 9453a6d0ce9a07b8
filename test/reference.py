#!/usr/bin/env python3
"""Compares the built program with plain enumeration of Fisher's test, on tables too large for the
tests' model."""
import random
from collections import Counter
from fractions import Fraction
from functools import cache
from math import comb, factorial, prod
from checks import LEVELS, check_outcomes, check_pairs, rows_with, totals
from measure import run_rows


def cell_factorials(rows, columns):
    """Yields the product of the cells' factorials, for every table with these totals."""
    if len(rows) == 1:
        yield prod(map(factorial, columns))
        return
    for row in rows_with(rows[0], columns):
        own = prod(map(factorial, row))
        for rest in cell_factorials(rows[1:], [left - used for left, used in zip(columns, row)]):
            yield own * rest


def chance_with(product, rows, columns):
    return Fraction(prod(map(factorial, rows + columns)), factorial(sum(rows)) * product)


def chance_of(table):
    return chance_with(prod(factorial(count) for row in table for count in row), *totals(table))


@cache
def outcomes(rows, columns):
    """Returns the p-value and the number of tables for each probability, least likely first."""
    products = Counter(cell_factorials(rows, columns))
    tables = {chance_with(product, rows, columns): n for product, n in products.items()}
    p = 0
    return {chance: (p := p + chance * n, n) for chance, n in sorted(tables.items())}


def p_value(table):
    return outcomes(*totals(table))[chance_of(table)][0]


def pair_floor(first, second, columns):
    """Returns the smallest p-value that two groups have in any table with these totals."""
    shares = rows_with(first + second, columns)
    floors = []
    for share in {tuple(sorted(share)) for share in shares}:  # The other groups take the rest.
        weights = [prod(map(comb, share, row)) for row in rows_with(first, share)]
        floors.append(Fraction(min(weights) * weights.count(min(weights)), sum(weights)))
    return min(floors)


def check(table, rng):
    level = rng.choice(LEVELS)
    report = run_rows(table, ["--level", level, "--possible"], rng).report

    # Raw rows don't name the groups or the answers that have no counts.
    shown = list(zip(*filter(any, zip(*filter(any, table)))))
    check_outcomes(report, shown, list(outcomes(*totals(shown)).values()), p_value, Fraction(level))
    check_pairs(report, table, p_value, pair_floor, Fraction(level))


rng = random.Random(1)
shapes = [(2, 2, 90), (2, 6, 48), (6, 2, 48), (3, 3, 60), (3, 4, 36), (5, 3, 26), (4, 4, 22), (5, 5, 13)]
for height, width, answers in shapes:
    for association in [0, 0, 0.2, 0.4, 0.6, 0.9]:
        table = [[0] * width for _ in range(height)]
        sizes = [rng.randint(1, 4) for _ in range(height)]
        for group in rng.choices(range(height), sizes, k=answers):
            table[group][group % width if rng.random() < association else rng.randrange(width)] += 1
        check(table, rng)
