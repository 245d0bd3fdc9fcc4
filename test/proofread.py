#!/usr/bin/env python3
"""Proofreads the built program's pages, as a colleague would: from the printed text alone.

It shares nothing with the program. A permutation here is a frozenset of (point, image) pairs.
"""
import functools
import html
import os
import random
import re
import subprocess

RAISED = str.maketrans("⁰¹²³⁴⁵⁶⁷⁸⁹", "0123456789")
E = frozenset()


def from_cycles(text):
    cycles = [[int(point) for point in cycle.split()] for cycle in re.findall(r"\((.*?)\)", text)]
    return frozenset(pair for c in cycles if len(c) > 1 for pair in zip(c, c[1:] + c[:1]))


def to_cycles(images):
    text, seen = "", set()
    for point in images:
        cycle = []
        while point not in seen:
            seen.add(point)
            cycle.append(str(point))
            point = images[point]
        text += f"({' '.join(cycle)})" if len(cycle) > 1 else ""
    return text or "()"


@functools.cache
def times(x, y):
    left, right = dict(x), dict(y)
    images = ((p, left.get(right.get(p, p), right.get(p, p))) for p in {*left, *right})
    return frozenset((p, image) for p, image in images if p != image)


def product(factors):
    return functools.reduce(times, factors, E)


def distances(generators):
    """The length of a shortest product for each element, or None if there are over sixty."""
    found, latest, length = {}, {E}, 0
    while latest:
        found.update((x, length) for x in latest)
        if len(found) > 60:
            return None
        latest, length = {times(g, x) for x in latest for g in generators} - found.keys(), length + 1
    return found


def all_subgroups(group):
    trivial = frozenset([E])
    found, waiting = {trivial}, [(trivial, [])]
    while waiting:
        subgroup, generators = waiting.pop()
        for x in group - subgroup:
            larger = frozenset(distances(generators + [x]))
            if larger not in found:
                found.add(larger)
                waiting.append((larger, generators + [x]))
    return found


def letters(name):
    """Writes out a name's powers and brackets."""
    stack = [[]]
    for token, power in re.findall("([a-z][₀-₉]*|[()])([⁰¹²³⁴-⁹]*)", name):
        if token == "(":
            stack.append([])
        else:
            factor = stack.pop() if token == ")" else [token]
            stack[-1] += factor * int(power.translate(RAISED) or 1)
    return [letter for letter in stack[0] if letter != "e"]


def cells(row):
    return re.findall(r"<t[hd](?: [^>]*)?>(.*?)</t[hd]>", row)


class Page:
    def __init__(self, text, generators):
        self.text = html.unescape(text)
        self.lengths = distances(generators)
        self.group = frozenset(self.lengths)
        self.check_elements(generators)
        self.check_table()
        self.check_subgroups()
        self.check_diagram()

    def set_of(self, names):
        members = [self.elements[name] for name in names.strip("{}").split(", ")]
        assert len(set(members)) == len(members)
        return frozenset(members)

    def check_elements(self, generators):
        defined = re.search('id="generators">(.*?)<', self.text)[1].split(", ")
        by_letter = {d.split(" = ")[0]: from_cycles(d) for d in defined}
        assert list(by_letter.values()) == generators
        listed = re.findall("<li><b>(.*?)</b> = (.*?)</li>", self.text)
        self.elements = {name: from_cycles(cycles) for name, cycles in listed}
        assert len(listed) == len(self.group) and set(self.elements.values()) == self.group
        assert f"<h1>A group of order {len(self.group)}</h1>" in self.text
        for name, x in self.elements.items():
            assert product(by_letter[letter] for letter in letters(name)) == x, name
            assert len(letters(name)) == self.lengths[x], name

    def check_table(self):
        entries = []
        for part in re.findall('<table class="products.*?</table>', self.text, re.S):
            head, *rows = [cells(row) for row in re.findall("<tr>.*?</tr>", part)]
            entries += [(row[0], y, z) for row in rows for y, z in zip(head[1:], row[1:], strict=True)]
        every_pair = sorted((x, y) for x in self.elements for y in self.elements)
        for first, second in (0, 1), (0, 2), (1, 2):  # Each cell once, and no repeat in a row or a column.
            assert sorted((entry[first], entry[second]) for entry in entries) == every_pair
        for x, y, z in entries:
            assert times(self.elements[x], self.elements[y]) == self.elements[z]

    def check_subgroups(self):
        table = re.search('<table class="subgroups">.*?</table>', self.text, re.S)[0]
        rows = [cells(row) for row in re.findall("<tr>.*?</tr>", table)][1:]
        self.subgroups = {row[0]: self.set_of(row[2]) for row in rows}
        expected = all_subgroups(self.group)
        assert len(rows) == len(expected) and set(self.subgroups.values()) == expected
        self.covers = []
        for label, order, _, maximal in rows:
            inside = {name: h for name, h in self.subgroups.items() if h < self.subgroups[label]}
            tops = [name for name, h in inside.items() if not any(h < k for k in inside.values())]
            assert int(order) == len(self.subgroups[label]) and maximal == ", ".join(tops)
            self.covers += [(top, label) for top in tops]

    def check_diagram(self):
        pattern = r'<rect x="(\d+)" y="(\d+)" width="(\d+)" height="(\d+)".*\n.*>(.+)</text>\n.*>(\d+)</text>'
        boxes, tops, bottoms = [], {}, {}
        for *numbers, label, order in re.findall(pattern, self.text):
            x, y, width, height = map(int, numbers)
            assert int(order) == len(self.subgroups[label])
            assert all(y != top or x > right or x + width < left for left, top, right, _ in boxes)
            boxes.append((x, y, x + width, y + height))
            tops[x + width // 2, y] = bottoms[x + width // 2, y + height] = label
        assert sorted(tops.values()) == sorted(self.subgroups)
        joined = []
        for line in re.findall('<polyline points="(.*?)"', self.text):
            points = [tuple(map(int, point.split(","))) for point in line.split()]
            joined.append((tops[points[0]], bottoms[points[-1]]))
            for (x0, y0), (x1, y1) in zip(points, points[1:]):
                assert y1 < y0
                for left, top, right, bottom in boxes:
                    assert top >= y0 or bottom <= y1 or right < min(x0, x1) or left > max(x0, x1)
        assert sorted(joined) == sorted(self.covers)


def proofread(arguments, seed):
    command = [os.environ["PROGRAM"], "--seed", str(seed), *arguments]
    run = subprocess.run(command, capture_output=True, encoding="utf-8", timeout=60)
    generators = [from_cycles(argument) for argument in arguments]
    if distances(generators) is None:
        assert (run.returncode, run.stdout) == (1, ""), run.stderr
    else:
        assert (run.returncode, run.stderr) == (0, ""), run.stderr
        Page(run.stdout, generators)


def cycle(points):
    return f"({' '.join(map(str, points))})"


def reflection(size, total):
    return to_cycles({i + 1: (total - i) % size + 1 for i in range(size)})


CASES = [
    ["()"],
    ["(1 2)"],
    ["(1 2 3)"],
    ["(1 2 3)", "(1 2)(3 4)"],  # A4
    ["(1 2 3 4 5)", "(1 2)(3 4)"],  # A5
    ["(1 2 3 4)(5 6 7 8)", "(1 5 3 7)(2 8 4 6)"],  # The quaternions
    ["(1 2 3 4)(5 6 7 8)", "(1 5 3 7)(2 8 4 6)", "(2 5 6)(4 7 8)"],  # SL(2, 3)
    ["(1 2 3 4 5 6 7 8)", "(2 4)(3 7)(6 8)"],  # Semidihedral
    ["(1 2)(3 4)", "(1 2 3)", "(5 6 7 8 9)"],  # A4 × C5
    ["(1 2 3 4)", "(1 2)", "(5 6)"],  # S4 × C2
    [cycle(range(1, 60))],
    [cycle(range(1, 61))],
    [cycle(range(1, 62))],
    [reflection(30, 0), reflection(30, 1)],  # Names of up to thirty letters
    ["(1 2)", "(3 4)", "(5 6)", "(7 8)", "(9 10)"],  # The most subgroups: 374
    ["(1 2)", "(3 4)", "(5 6)", "(7 8)", "(7 8 9)"],
    ["(1 2)"] * 25 + ["()", "(2 1000000000000)"],  # More generators than letters
]


def random_case(rng):
    def shuffled():
        points = rng.sample(range(1, 8), rng.randint(2, 5))
        return to_cycles(dict(zip(points, rng.sample(points, len(points)))))

    return [shuffled() for _ in range(rng.randint(1, 3))]


if __name__ == "__main__":
    rng = random.Random(1)
    for seed, arguments in enumerate(CASES + [random_case(rng) for _ in range(200)]):
        try:
            proofread(arguments, seed)
        except Exception:
            print(f"with seed {seed} and {arguments}:")
            raise
