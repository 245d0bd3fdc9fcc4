"""Checks a handout against the arithmetic in groups.py, from its printed text alone. answers.py does the exercises."""
import collections
import html
import re

from .answers import Answers, QuotientAnswers
from .font import width_in_ems
from .groups import (
    all_subgroups, center, commutator_subgroup, distances, first_words, from_cycles, is_normal, kind_of,
    onto_quotient, prime_factor_count, product, times,
)
from .reading import letters, lowered, printed_name_size, rows_of, table_parts, texts, usual_letters


class Page:
    name, identity, setting = "G", "e", ""
    smallest_names = [(60, 8), (80, 7), (100, 5)]  # With up to this many subgroups, names print this large.
    answers = Answers

    def __init__(self, text, generators):
        self.text, self.generators = html.unescape(text), generators
        self.lengths = distances(generators)
        self.group = frozenset(self.lengths)

    def check(self):
        """Goes down the page. The opening gives the elements' names, and the list the subgroups', for what follows."""
        self.check_opening()
        self.check_table()
        self.check_subgroups()
        self.check_diagram()
        self.check_layers()
        self.check_printed_size()
        self.answers(self).check()

    def set_of(self, names):
        members = [self.elements[name] for name in names.strip("{}").split(", ")]
        assert len(set(members)) == len(members)
        return frozenset(members)

    def check_opening(self):
        generators = self.generators
        defined = re.search('id="generators">(.*?)<', self.text)[1].split(", ")
        by_letter = self.by_letter = {d.split(" = ")[0]: from_cycles(d) for d in defined}
        assert list(by_letter.values()) == generators
        alphabet = usual_letters(len(generators))
        assert list(by_letter) == alphabet
        listed = re.findall("<li><b>(.*?)</b> = (.*?)</li>", self.text)
        self.elements = {name: from_cycles(cycles) for name, cycles in listed}
        assert len(listed) == len(self.group) and set(self.elements.values()) == self.group
        assert f"<h1>A group of order {len(self.group)}</h1>" in self.text
        words = first_words(generators, self.lengths)
        for name, x in self.elements.items():
            assert product(by_letter[letter] for letter in letters(name)) == x, name
            assert len(letters(name)) == self.lengths[x], name
            assert letters(name) == [alphabet[i] for i in words[x]], name

    def check_table(self):
        entries = []
        for part in table_parts(self.text):
            head, *rows = map(texts, part)
            assert [row[0] for row in rows] == list(self.elements)
            entries += [(row[0], y, z) for row in rows for y, z in zip(head[1:], row[1:], strict=True)]
        every_pair = sorted((x, y) for x in self.elements for y in self.elements)
        for first, second in (0, 1), (0, 2), (1, 2):  # Each cell once, and no repeat in a row or a column.
            assert sorted((entry[first], entry[second]) for entry in entries) == every_pair
        for x, y, z in entries:
            assert times(self.elements[x], self.elements[y]) == self.elements[z]

    def check_subgroups(self):
        table = re.search('<table class="subgroups">.*?</table>', self.text, re.S)[0]
        rows = [texts(row) for row in rows_of(table)[1:]]
        self.subgroups = {row[0]: self.set_of(row[2]) for row in rows}
        expected = all_subgroups(self.group)
        assert len(rows) == len(expected) and set(self.subgroups.values()) == expected
        assert f"{self.name} has {len(expected)} subgroup" in self.text
        assert [len(h) for h in self.subgroups.values()] == sorted(map(len, expected))
        self.check_labels()
        self.covers = []
        for label, order, _, maximal in rows:
            inside = {name: h for name, h in self.subgroups.items() if h < self.subgroups[label]}
            tops = [name for name, h in inside.items() if not any(h < k for k in inside.values())]
            assert int(order) == len(self.subgroups[label]) and maximal == ", ".join(tops)
            self.covers += [(top, label) for top in tops]

    def check_labels(self):
        assert list(self.subgroups) == ["{e}", *(f"H{lowered(i)}" for i in range(1, len(self.subgroups)))][:-1] + ["G"]

    def check_diagram(self):
        pattern = r'<rect x="(\d+)" y="(\d+)" width="(\d+)" height="(\d+)".*\n.*font-size="(\d+)">(.+)</text>\n.*>(\d+)</text>'
        boxes, tops, bottoms = [], {}, {}
        for *numbers, label, order in re.findall(pattern, self.text):
            x, y, width, height, font_size = map(int, numbers)
            assert font_size * width_in_ems(label) + 4 <= width, label
            assert int(order) == len(self.subgroups[label])
            assert all(y != top or x > right or x + width < left for left, top, right, _ in boxes)
            boxes.append((x, y, x + width, y + height))
            tops[x + width // 2, y] = bottoms[x + width // 2, y + height] = label
        assert sorted(tops.values()) == sorted(self.subgroups)
        joined = []
        for line in re.findall('<polyline points="(.*?)"', self.text):
            points = [tuple(map(int, point.split(","))) for point in line.split()]
            joined.append((tops[points[0]], bottoms[points[-1]]))
            for (x0, y0), (x1, y1) in zip(points, points[1:]):
                assert y1 < y0
                for left, top, right, bottom in boxes:
                    assert top >= y0 or bottom <= y1 or right < min(x0, x1) or left > max(x0, x1)
        assert sorted(joined) == sorted(self.covers)

    def check_layers(self):
        """A box's height on the page and its color have to say what its order does, and no more."""
        width, height = map(int, re.search(r'viewBox="0 0 (\d+) (\d+)"', self.text).groups())
        pattern = r'<title>(.*)</title>\n<rect x="(\d+)" y="(\d+)" width="(\d+)" height="(\d+)".*? fill="(.*?)".*\n.*>(.+)</text>'
        boxes, layers, colors = re.findall(pattern, self.text), set(), set()
        assert len(boxes) == len(self.subgroups)
        for members, *numbers, fill, label in boxes:
            x, y, box_width, box_height = map(int, numbers)
            assert self.set_of(members) == self.subgroups[label]
            assert x + box_width <= width and y + box_height <= height
            layers.add((prime_factor_count(len(self.subgroups[label])), y))
            colors.add((len(self.subgroups[label]), fill))
        heights = sorted({y for _, y in layers}, reverse=True)
        assert sorted(layers) == list(enumerate(heights))
        assert len(colors) == len({order for order, _ in colors}) == len({fill for _, fill in colors})

    def check_printed_size(self):
        name_size = printed_name_size(self.text)
        assert name_size >= next((size for most, size in self.smallest_names if len(self.subgroups) <= most), 0)

    def normal_list(self):
        """What --normal has to print, given this page's labels, names and order."""
        text, marks = "", {", centre": center(self.group), ", commutator": commutator_subgroup(self.group)}
        for label, h in self.subgroups.items():
            if is_normal(h, self.group):
                kind = kind_of(set(onto_quotient(self.group, h).values()))
                marked = "".join(mark for mark, subgroup in marks.items() if subgroup == h)
                names = ", ".join(name for name, x in self.elements.items() if x in h)
                text += f"{label} (order {len(h)}, quotient {kind}{marked}): {names}\n"
        return text


class QuotientPage(Page):
    """The page for G/N. `whole` is G's own page, which has been proofread. A coset is held as a permutation."""

    name, identity, setting = "G/N", "N", " in G/N"
    smallest_names = [(60, 6), (80, 5), (100, 4)]  # Its boxes are wider.
    answers = QuotientAnswers

    def __init__(self, text, whole, label):
        self.text, self.whole = html.unescape(text), whole
        self.label, self.normal = label, whole.subgroups[label]
        self.image = onto_quotient(whole.group, self.normal)
        self.group = frozenset(self.image.values())

    def check_opening(self):
        whole, (above, below) = self.whole, self.text.split("<h2>Cosets</h2>")
        assert f"<h1>A quotient G/N of order {len(self.group)}</h1>" in above
        for pattern in 'id="generators">.*?<', "<li><b>.*":
            assert re.findall(pattern, above) == re.findall(pattern, whole.text)
        assert f'N is the normal subgroup <span id="normal">{self.label}</span>' in below
        names = collections.defaultdict(list)
        for name, x in whole.elements.items():
            names[self.image[x]].append(name)
        self.elements = {"N" if members[0] == "e" else f"{members[0]}N": coset for coset, members in names.items()}
        listed = re.findall(r"<li><b>(.*?)</b> = \{(.*?)\}</li>", below)
        assert listed == [(name, ", ".join(names[coset])) for name, coset in self.elements.items()]
        self.cosets = {name: whole.set_of(members) for name, members in listed}

    def check_labels(self):
        assert list(self.subgroups.items()) == [
            ("{N}" if h == self.normal != self.whole.group else f"{label}/N", {self.image[x] for x in h})
            for label, h in self.whole.subgroups.items()
            if h >= self.normal
        ]
