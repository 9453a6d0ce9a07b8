#!/usr/bin/env python3
"""Compares the built program's test of ranks with plain enumeration, and runs its largest sizes."""
import os
import random
import re
import subprocess
from collections import Counter
from fractions import Fraction
from functools import cache
from itertools import combinations
from math import factorial, floor, prod


def rows_with(total, limits):
    if len(limits) == 1:
        return [(total,)] if total <= limits[0] else []
    firsts = range(min(total, limits[0]) + 1)
    return [(first, *rest) for first in firsts for rest in rows_with(total - first, limits[1:])]


def tables_with(rows, columns):
    if len(rows) == 1:
        return [[columns]]
    return [
        [row, *rest]
        for row in rows_with(rows[0], columns)
        for rest in tables_with(rows[1:], [left - used for left, used in zip(columns, row)])
    ]


def totals(table):
    return tuple(map(sum, table)), tuple(map(sum, zip(*table)))


@cache
def ranks(columns):
    answers = [answer for answer, total in enumerate(columns) for _ in range(total)]
    return [
        Fraction(sum(rank for rank, given in enumerate(answers, 1) if given == answer), total or 1)
        for answer, total in enumerate(columns)
    ]


@cache
def mean_rank(row, columns):
    return sum(count * rank for count, rank in zip(row, ranks(columns))) / sum(row)


def spread(table):
    columns = totals(table)[1]
    return sum(mean_rank(tuple(row), columns) ** 2 * sum(row) for row in table)


@cache
def outcomes(rows, columns):
    """Returns the p-value and the number of tables for each spread, widest first."""
    chances, tables = Counter(), Counter()
    scale = Fraction(prod(map(factorial, rows + columns)), factorial(sum(rows)))
    for table in tables_with(rows, columns):
        own = spread(table)
        chances[own] += scale / prod(factorial(count) for row in table for count in row)
        tables[own] += 1
    p = 0
    return {own: (p := p + chances[own], tables[own]) for own in sorted(chances, reverse=True)}


def p_value(table):
    return outcomes(*totals(table))[spread(table)][0]


def pair_floor(first, second, columns):
    shares = rows_with(first + second, columns)  # The other groups take the rest.
    return min(p for share in shares for p, _ in outcomes((first, second), share).values())


def holm(raw):
    corrected, carried = {}, 0
    for rank, pair in enumerate(sorted(raw, key=raw.get)):
        carried = corrected[pair] = max(carried, min(1, (len(raw) - rank) * raw[pair]))
    return corrected


def report_on(table, scale, *options):
    """Returns the lines of each section of the report, by its first word."""
    lines = [f"g{g},a{a}\n" for g, row in enumerate(table) for a, n in enumerate(row) for _ in range(n)]
    rng.shuffle(lines)
    report = subprocess.run(
        [os.environ["PROGRAM"], "rows", "--scale", ",".join(f"a{a}" for a in scale), *options],
        input="group,answer\n" + "".join(lines), capture_output=True, text=True, check=True,
    ).stdout
    return {section.split()[0]: section.splitlines() for section in report.split("\n\n")}


def is_rounded(shown, exact):
    return abs(Fraction(shown) - exact) <= exact / 2000  # Half of the fourth digit.


def check_pairs(lines, table, alpha):
    rows, columns = totals(table)
    pairs = list(combinations(range(len(table)), 2))
    raw = {(a, b): p_value([table[a], table[b]]) for a, b in pairs}
    corrected = holm(raw)
    best = holm({(a, b): pair_floor(rows[a], rows[b], columns) for a, b in pairs})
    assert len(lines) == len(pairs), lines
    for line, (a, b) in zip(lines, pairs):
        name, higher, *numbers, verdict = re.split(r"  +", line)
        first, second = (mean_rank(table[g], totals([table[a], table[b]])[1]) for g in (a, b))
        assert name == f"g{a} vs g{b}", line
        assert higher == (f"g{a}" if first > second else f"g{b}" if second > first else "neither"), line
        assert all(map(is_rounded, numbers, [raw[a, b], corrected[a, b], best[a, b]])), (table, line)
        assert verdict == (
            "significant" if corrected[a, b] <= alpha
            else "not significant" if best[a, b] <= alpha
            else "could never be significant"
        ), line


def check(table):
    level = rng.choice(["0.1", "0.05", "0.01", "0.0001"])
    alpha = Fraction(level)
    report = report_on(table, range(len(table[0])), "--level", level, "--possible")
    possible = list(outcomes(*totals(table)).values())
    p, smallest = p_value(table), possible[0][0]

    def check_example(rows, wanted):
        example = [[int(count) for count in row] for row in rows]
        assert totals(example) == totals(table) and p_value(example) == wanted, (table, example)

    overall = "\n".join(report["Test:"])
    assert re.search(r"totals: +(\S+)", overall)[1] == f"{sum(n for _, n in possible):,}", overall
    assert re.findall(r"\(exactly (\S+)\)", overall) == [str(p), str(smallest)], (table, overall)
    assert ("  significant at" in overall) == (p <= alpha), overall
    assert ("No table with these totals" in overall) == (smallest > alpha), overall

    hundredths = [floor(100 * mean_rank(row, totals(table)[1]) + Fraction(1, 2)) for row in table]
    assert [line.split()[1] for line in report["Mean"][1:]] == [f"{n / 100:.2f}" for n in hundredths]
    assert ("A" in report) == (p > smallest), table
    if "A" in report:
        check_example([line.split()[1:-1] for line in report["A"][2:-1]], smallest)

    *lines, summary = report["Every"][2:]
    assert len(lines) == len(possible), table
    for line, (exact, tables) in zip(lines, possible):
        shown, count, verdict, example, *mark = re.split(r"  +", line)
        assert is_rounded(shown, exact) and count == f"{tables:,}", line
        assert verdict == ("significant" if exact <= alpha else "not significant"), line
        assert mark == (["<- your p-value"] if exact == p else []), line
        check_example([row.split() for row in example.split("/")], exact)
    assert summary.endswith(f": {sum(n for exact, n in possible if exact <= alpha):,}"), summary

    assert ("Pairs" in report) == (len(table) > 2), table
    if "Pairs" in report:
        check_pairs(report["Pairs"][2:], table, alpha)


def draw(sizes, width, association):
    answers = rng.choices(range(width), k=sum(sizes))
    answers.sort(key=lambda answer: association * answer / width + rng.random())
    groups = [[answers.pop() for _ in range(size)] for size in sizes]
    return [tuple(group.count(answer) for answer in range(width)) for group in groups]


def check_large(table):
    """There are too many tables to list, so this reverses the scale and adds an unused answer."""
    scale = list(range(len(table[0])))
    before = os.times().children_user
    reports = report_on(table, scale), report_on(table, [*scale[:0:-1], "unused", 0])
    seconds = (os.times().children_user - before) / 2
    assert seconds < 10, (table, seconds)
    assert reports[0]["Test:"] == reports[1]["Test:"], reports
    pairs = [[line.split()[4:] for line in report.get("Pairs", [])[2:]] for report in reports]
    assert pairs[0] == pairs[1], reports


rng = random.Random(1)
small = [([40, 50], 3), ([14, 17], 5), ([7, 7], 11), ([5, 6, 7], 4), ([2, 4, 4, 8], 3), ([1, 1, 2, 2, 2, 3], 3)]
for association in [0, 0.5, 2]:
    for sizes, width in small:
        check(draw(sizes, width, association))
for sizes, width in [([19, 20, 21], 5), ([10, 11, 13, 14], 5), ([29, 31], 11)]:
    check_large(draw(sizes, width, 0.5))
