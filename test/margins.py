#!/usr/bin/env python3
"""Measures the built program's tables, from each page's own styles and DejaVu Serif's widths."""
import math
import random
import re
import sys

sys.dont_write_bytecode = True
from support.cases import CHOOSABLE, metacyclic, reflection
from support.font import width_in_ems
from support.groups import distances, from_cycles, to_cycles
from support.program import page_of
from support.reading import MM_PER_PIXEL, POINTS_PER_PIXEL, table_parts

PAGE_MM = 180


def measure(page):
    """For each part of the table, the widths of its columns in mm. The first has the rows' names, and both edges."""

    def style(selector, pattern):
        return float(re.search(rf"{re.escape(selector)} \{{[^}}]*?{pattern}", page)[1])

    assert 210 - 2 * style("@page", r"size: A4; margin: (\d+)mm") == PAGE_MM
    if 'class="products dense"' in page:
        points, padding = style(".dense", r"font-size: (\d+)pt"), style(".dense td", r"padding: \S+ (\S+)em")
    else:
        points, padding = style("body", r"font: (\d+)pt"), style(".products td", r"padding: \S+ (\S+)em")
    border, least = style(".products td", r"border: (\d+)px"), style(".products td", r"min-width: (\S+)em")

    def column_width(column):
        texts = (width_in_ems(cell.text, is_bold=cell.is_heading) for cell in column)
        return ((max(least, *texts) + 2 * padding) * points / POINTS_PER_PIXEL + border) * MM_PER_PIXEL

    parts = []
    for rows in table_parts(page):
        names, *columns = map(column_width, zip(*rows, strict=True))
        parts.append([names + border * MM_PER_PIXEL, *columns])
    return parts


def check_table(arguments):
    """Checks that the table fits and wastes no paper, and returns its number of parts."""
    parts = measure(page_of(arguments))
    widest = max(map(sum, parts))
    assert widest <= PAGE_MM, f"a part is {widest:.1f} mm wide, with {arguments}"

    # One part fewer mustn't fit, if each column is allowed a pixel for rounding.
    if len(parts) > 1:
        names, *columns = (width + MM_PER_PIXEL for width in parts[0][:1] + [width for part in parts for width in part[1:]])
        size = math.ceil(len(columns) / (len(parts) - 1))
        widest = names + max(sum(columns[at : at + size]) for at in range(0, len(columns), size))
        assert widest > PAGE_MM, f"fewer than {len(parts)} parts would do, with {arguments}"
    return len(parts)


def lettered(letters, arguments):
    return [f"{letter}={argument}" for letter, argument in zip(letters, arguments)]


def drawn_cases(rng):
    """Tables in both sizes of type, with every letter, and with the usual letters and numbers of later positions."""
    for letter in CHOOSABLE:
        for size in 5, 6, rng.randint(7, 30):  # Two reflections make the longest names.
            yield lettered([letter, rng.choice(CHOOSABLE.replace(letter, ""))], [reflection(size, 0), reflection(size, 1)])
    groups = [metacyclic(rng, order) for order in [*range(2, 61), *range(8, 13)]]
    groups += [["(1 2 3 4 5)", "(1 2)(3 4)"], ["(1 2 3 4)", "(1 2)", "(5 6)"]] * 12  # Their names have few powers.
    for written in groups:
        elements = [to_cycles(dict(x)) for x in distances([from_cycles(text) for text in written]) if x]
        generators = rng.choices(elements, k=rng.randint(2, 3))
        yield lettered(rng.sample(rng.choice([CHOOSABLE, "hnuακμπσ"]), len(generators)), generators)
        for position in rng.randrange(18), rng.choice([8, 9, 16]), rng.choice([18, 98, 998]):
            yield ["()"] * position + generators


if __name__ == "__main__":
    check_table(["σ=(2 8)(3 5)(6 9)", "π=(2 4)(5 8)(6 9)", "α=(1 9)"])
    check_table(["σ=(1 3)(2 4)", "π=(1 4 5 3 2)"])
    check_table("(25)(34) (12345) (15)(24) (12)(35) (13524) (15432) (14253) (14)(23) (13)(45) (12)(34)".split())
    assert check_table(["(1 2 3 4)", "(1 3)"]) == 1
    assert check_table(["(1 2 3 4 5)", "(1 2)(3 4)"]) <= 7
    # The widest name that a search found has nine letters, here with six digits each. A part then has one column.
    assert check_table(["1"] * 100_000 + [reflection(30, total) for total in (1, 11, 28)]) == 60
    for arguments in drawn_cases(random.Random(1)):
        for quotient in [], ["--quotient", "e"], ["--quotient", "centre"]:
            check_table(arguments + quotient)
