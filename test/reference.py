#!/usr/bin/env python3
"""Compares the built program with plain enumeration, on tables too large for the tests' model."""
import os
import random
import re
import subprocess
from collections import Counter
from fractions import Fraction
from itertools import combinations
from math import comb, factorial, prod


def rows_with(total, limits):
    if len(limits) == 1:
        if total <= limits[0]:
            yield (total,)
        return
    for first in range(min(total, limits[0]) + 1):
        for rest in rows_with(total - first, limits[1:]):
            yield (first, *rest)


def cell_factorials(rows, columns):
    """Yields the product of the cells' factorials, for every table with these totals."""
    if len(rows) == 1:
        yield prod(map(factorial, columns))
        return
    for row in rows_with(rows[0], columns):
        own = prod(map(factorial, row))
        for rest in cell_factorials(rows[1:], [left - used for left, used in zip(columns, row)]):
            yield own * rest


def totals(table):
    return [sum(row) for row in table], [sum(column) for column in zip(*table)]


def chance_with(product, rows, columns):
    return Fraction(prod(map(factorial, rows + columns)), factorial(sum(rows)) * product)


def chance_of(table):
    return chance_with(prod(factorial(count) for row in table for count in row), *totals(table))


def tables_by_chance(rows, columns):
    """Returns how many of the tables with these totals have each probability."""
    products = Counter(cell_factorials(rows, columns))
    return {chance_with(product, rows, columns): n for product, n in products.items()}


def exact_test(table):
    """Returns the number of tables of each probability, the p-value and the smallest possible one."""
    tables, observed = tables_by_chance(*totals(table)), chance_of(table)
    p = sum(chance * n for chance, n in tables.items() if chance <= observed)
    return tables, p, min(tables) * tables[min(tables)]


def pair_floor(table, a, b):
    """Returns the smallest p-value that two groups have in any table with these totals."""
    first, second = sum(table[a]), sum(table[b])
    shares = rows_with(first + second, [sum(column) for column in zip(*table)])
    floors = []
    for share in {tuple(sorted(share)) for share in shares}:  # The other groups take the rest.
        weights = [prod(map(comb, share, row)) for row in rows_with(first, share)]
        floors.append(Fraction(min(weights) * weights.count(min(weights)), sum(weights)))
    return min(floors)


def holm(raw):
    corrected, carried = {}, 0
    for rank, pair in enumerate(sorted(raw, key=raw.get)):
        carried = corrected[pair] = max(carried, min(1, (len(raw) - rank) * raw[pair]))
    return corrected


def check_examples(report, table, tables, alpha):
    """Checks the most extreme table, and every line of the list of possible p-values."""
    shown_totals = tuple([total for total in side if total] for side in totals(table))

    def check_example(rows, chance):
        example = [[int(count) for count in row] for row in rows]
        assert totals(example) == shown_totals and chance_of(example) == chance, report

    sections = {section.split()[0]: section.splitlines() for section in report.split("\n\n")}
    assert ("A" in sections) == (chance_of(table) > min(tables)), report
    if "A" in sections:
        check_example([line.split()[1:-1] for line in sections["A"][2:-1]], min(tables))

    *lines, summary = sections["Every"][2:]
    assert len(lines) == len(tables), report
    p = significant = 0
    for line, chance in zip(lines, sorted(tables)):
        p += chance * tables[chance]
        significant += tables[chance] if p <= alpha else 0
        shown, count, verdict, example, *mark = re.split(r"  +", line)
        assert abs(Fraction(shown) - p) <= p / 2000, line
        assert count == f"{tables[chance]:,}", line
        assert verdict == ("significant" if p <= alpha else "not significant"), line
        assert mark == (["<- your p-value"] if chance == chance_of(table) else []), line
        check_example([row.split() for row in example.split("/")], chance)
    assert summary.endswith(f": {significant:,}"), report


def check(table, rng):
    level = rng.choice(["0.1", "0.05", "0.01", "0.0001"])
    alpha = Fraction(level)
    lines = [f"g{g},a{a}\n" for g, row in enumerate(table) for a, n in enumerate(row) for _ in range(n)]
    rng.shuffle(lines)
    report = subprocess.run(
        [os.environ["PROGRAM"], "rows", "--level", level, "--possible"],
        input="group,answer\n" + "".join(lines), capture_output=True, text=True, check=True,
    ).stdout

    tables, p, smallest = exact_test(table)
    assert re.search(r"totals: +(\S+)", report)[1] == f"{sum(tables.values()):,}", report
    assert re.findall(r"\(exactly (\S+)\)", report) == [str(p), str(smallest)], report
    assert ("  significant at" in report) == (p <= alpha), report
    assert ("No table with these totals" in report) == (smallest > alpha), report
    check_examples(report, table, tables, alpha)

    groups = [g for g, row in enumerate(table) if sum(row)]
    pairs = {(a, b): exact_test([table[a], table[b]]) for a, b in combinations(groups, 2)}
    corrected = holm({pair: result[1] for pair, result in pairs.items()})
    best = holm({pair: pair_floor(table, *pair) for pair in pairs})
    printed = re.findall(r"^g(\d) vs g(\d) +(\S+) +(\S+) +(\S+) +(.+)$", report, re.MULTILINE)
    assert len(printed) == (len(pairs) if len(pairs) > 1 else 0), report
    for a, b, *numbers, verdict in printed:
        pair = (int(a), int(b))
        for shown, exact in zip(numbers, [pairs[pair][1], corrected[pair], best[pair]]):
            assert abs(Fraction(shown) - exact) <= exact / 2000, report  # Half of the fourth digit.
        assert verdict == (
            "significant" if corrected[pair] <= alpha
            else "not significant" if best[pair] <= alpha
            else "could never be significant"
        ), report


rng = random.Random(1)
shapes = [(2, 2, 90), (2, 6, 48), (6, 2, 48), (3, 3, 60), (3, 4, 36), (5, 3, 26), (4, 4, 22), (5, 5, 13)]
for height, width, answers in shapes:
    for association in [0, 0, 0.2, 0.4, 0.6, 0.9]:
        table = [[0] * width for _ in range(height)]
        sizes = [rng.randint(1, 4) for _ in range(height)]
        for group in rng.choices(range(height), sizes, k=answers):
            table[group][group % width if rng.random() < association else rng.randrange(width)] += 1
        check(table, rng)
