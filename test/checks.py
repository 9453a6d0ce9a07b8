"""What reference.py and ranks.py share: plain versions of the parts that both tests have, and the
checks of a report's sections. Each of those scripts works out its own test's p-values."""
import re
from fractions import Fraction
from itertools import combinations

LEVELS = ["0.1", "0.05", "0.01", "0.0001"]


def rows_with(total, limits):
    if len(limits) == 1:
        return [(total,)] if total <= limits[0] else []
    firsts = range(min(total, limits[0]) + 1)
    return [(first, *rest) for first in firsts for rest in rows_with(total - first, limits[1:])]


def totals(table):
    return tuple(map(sum, table)), tuple(map(sum, zip(*table)))


def holm(raw):
    corrected, carried = {}, 0
    for rank, pair in enumerate(sorted(raw, key=raw.get)):
        carried = corrected[pair] = max(carried, min(1, (len(raw) - rank) * raw[pair]))
    return corrected


def sections_of(report):
    """Returns the lines of each section of the report, by its first word."""
    return {section.split()[0]: section.splitlines() for section in report.split("\n\n")}


def is_rounded(shown, exact):
    return abs(Fraction(shown) - exact) <= exact / 2000  # Half of the fourth digit.


def check_outcomes(report, table, possible, p_value, alpha):
    """Checks the overall test, the most extreme table and every line that --possible prints.

    `table` is as the report shows it. `possible` has each p-value that its totals allow, smallest
    first, with its number of tables. `p_value` returns that of any table with those totals.
    """
    p, smallest = p_value(table), possible[0][0]
    assert re.search(r"totals: +(\S+)", report)[1] == f"{sum(n for _, n in possible):,}", report
    assert re.findall(r"\(exactly (\S+)\)", report) == [str(p), str(smallest)], report
    assert ("  significant at" in report) == (p <= alpha), report
    assert ("No table with these totals" in report) == (smallest > alpha), report

    def check_example(rows, wanted):
        example = [[int(count) for count in row] for row in rows]
        assert totals(example) == totals(table) and p_value(example) == wanted, (table, example)

    sections = sections_of(report)
    assert ("A" in sections) == (p > smallest), table
    if "A" in sections:
        check_example([line.split()[1:-1] for line in sections["A"][2:-1]], smallest)

    *lines, summary = sections["Every"][2:]
    assert len(lines) == len(possible), table
    for line, (exact, tables) in zip(lines, possible):
        shown, count, verdict, example, *mark = re.split(r"  +", line)
        assert is_rounded(shown, exact) and count == f"{tables:,}", line
        assert verdict == ("significant" if exact <= alpha else "not significant"), line
        assert mark == (["<- your p-value"] if exact == p else []), line
        check_example([row.split() for row in example.split("/")], exact)
    assert summary.endswith(f": {sum(n for exact, n in possible if exact <= alpha):,}"), summary


def check_pairs(report, table, p_value, pair_floor, alpha, higher=None):
    """Checks the line of each pair of groups with answers. Only ratings have a `higher` group."""
    rows, columns = totals(table)
    pairs = list(combinations([group for group, size in enumerate(rows) if size], 2))
    sections = sections_of(report)
    assert ("Pairs" in sections) == (len(pairs) > 1), report
    if len(pairs) <= 1:
        return

    raw = {(a, b): p_value([table[a], table[b]]) for a, b in pairs}
    corrected = holm(raw)
    best = holm({(a, b): pair_floor(rows[a], rows[b], columns) for a, b in pairs})
    lines = sections["Pairs"][2:]
    assert len(lines) == len(pairs), lines
    for line, (a, b) in zip(lines, pairs):
        cells = re.split(r"  +", line)
        names, numbers, verdict = cells[:-4], cells[-4:-1], cells[-1]
        assert names == [f"g{a} vs g{b}"] + ([higher(table, a, b)] if higher else []), line
        assert all(map(is_rounded, numbers, [raw[a, b], corrected[a, b], best[a, b]])), (table, line)
        assert verdict == (
            "significant" if corrected[a, b] <= alpha
            else "not significant" if best[a, b] <= alpha
            else "could never be significant"
        ), line
