#!/usr/bin/env python3
"""Proofreads the built program's pages, as a colleague would: from the printed text alone.

It shares nothing with the program. A permutation here is a frozenset of (point, image) pairs.
"""
import collections
import functools
import html
import os
import random
import re
import string
import subprocess
import unicodedata

RAISED = str.maketrans("⁰¹²³⁴⁵⁶⁷⁸⁹", "0123456789")
LOWERED = str.maketrans("0123456789", "₀₁₂₃₄₅₆₇₈₉")
E = frozenset()
MM_PER_PIXEL, POINTS_PER_PIXEL = 25.4 / 96, 72 / 96
# In ems, as DejaVu Serif has them. It's the widest of the page's fonts.
CHARACTER_WIDTHS = {"G": 0.799, "H": 0.872, "N": 0.875, "/": 0.337, "{": 0.636, "}": 0.636, "e": 0.592}
CHARACTER_WIDTHS.update(dict.fromkeys("₀₁₂₃₄₅₆₇₈₉", 0.401))


def from_cycles(text):
    cycles = [[int(point) for point in cycle.split()] for cycle in re.findall(r"\((.*?)\)", text)]
    return shared(frozenset(pair for c in cycles if len(c) > 1 for pair in zip(c, c[1:] + c[:1])))


def to_cycles(images):
    text, seen = "", set()
    for point in images:
        cycle = []
        while point not in seen:
            seen.add(point)
            cycle.append(str(point))
            point = images[point]
        text += f"({' '.join(cycle)})" if len(cycle) > 1 else ""
    return text or "()"


@functools.cache
def shared(x):
    """Makes equal permutations one object, which is much quicker to look up."""
    return x


@functools.cache
def times(x, y):
    left, right = dict(x), dict(y)
    images = ((p, left.get(right.get(p, p), right.get(p, p))) for p in {*left, *right})
    return shared(frozenset((p, image) for p, image in images if p != image))


@functools.cache
def inverse(x):
    return shared(frozenset((image, point) for point, image in x))


def forget_products():
    for cached in shared, times, inverse:
        cached.cache_clear()


def product(factors):
    return functools.reduce(times, factors, E)


def distances(generators, most=60):
    """The length of a shortest product for each element, or None if there are too many."""
    found, latest, length = {}, {E}, 0
    while latest:
        found.update((x, length) for x in latest)
        if len(found) > most:
            return None
        latest, length = {times(g, x) for x in latest for g in generators} - found.keys(), length + 1
    return found


def first_words(generators, lengths):
    """Each element's name, as generators' positions: the earliest of the shortest products."""
    words = {E: []}
    for x in sorted(lengths.keys() - {E}, key=lengths.get):
        rests = [times(inverse(g), x) for g in generators]
        words[x] = min([i] + words[rest] for i, rest in enumerate(rests) if lengths[rest] == lengths[x] - 1)
    return words


def prime_factor_count(n):
    return 0 if n == 1 else 1 + prime_factor_count(n // next(p for p in range(2, n + 1) if n % p == 0))


def lowered(n):
    return str(n).translate(LOWERED)


def conjugate(y, x):
    return product([y, x, inverse(y)])


def is_normal(inner, outer):
    return all(conjugate(x, h) in inner for x in outer for h in inner)


def all_subgroups(group):
    trivial = frozenset([E])
    found, waiting = {trivial}, [(trivial, [])]
    while waiting:
        subgroup, generators = waiting.pop()
        for x in group - subgroup:
            larger = frozenset(distances(generators + [x]))
            if larger not in found:
                found.add(larger)
                waiting.append((larger, generators + [x]))
    return found


def center(group):
    return frozenset(x for x in group if all(times(x, y) == times(y, x) for y in group))


def commutator_subgroup(group):
    return frozenset(distances({product([x, y, inverse(x), inverse(y)]) for x in group for y in group}))


def onto_quotient(group, normal):
    """What each element does to the left cosets. Those permutations make a copy of the quotient."""
    numbers = {}
    coset = {x: numbers.setdefault(frozenset(times(x, h) for h in normal), len(numbers)) for x in group}
    members = {number: x for x, number in coset.items()}
    images = {x: [(number, coset[times(x, y)]) for number, y in members.items()] for x in group}
    return {x: shared(frozenset((p, image) for p, image in images[x] if p != image)) for x in group}


def kind_of(group):
    if len(group) == 1:
        return "trivial"
    if any(len(distances([x])) == len(group) for x in group):
        return "cyclic"
    return "abelian" if center(group) == group else "nonabelian"


def usual_letters(count):
    alphabet = [letter for letter in string.ascii_lowercase if letter not in "eiloxyz"]
    return alphabet[:count] if count <= len(alphabet) else [f"g{lowered(i + 1)}" for i in range(count)]


def letters(name):
    """Writes out a name's powers and brackets."""
    stack = [[]]
    for token, power in re.findall("([a-z][₀-₉]*|[()N])([⁰¹²³⁴-⁹]*)", name):
        if token == "(":
            stack.append([])
        else:
            factor = stack.pop() if token == ")" else [token]
            stack[-1] += factor * int(power.translate(RAISED) or 1)
    return [letter for letter in stack[0] if letter != "e"]


def cells(row):
    return re.findall(r"<t[hd](?: [^>]*)?>(.*?)</t[hd]>", row)


def printed_name_size(text):
    """In points. The page's styles say how far the diagram is shrunk on A4, and only its width may force that."""
    width, height = (int(pixels) * MM_PER_PIXEL for pixels in re.search(r'viewBox="0 0 (\d+) (\d+)"', text).groups())
    margins = 2 * int(re.search(r"@page \{ size: A4; margin: (\d+)mm", text)[1])
    if 'class="diagram wide"' in text:
        across, down = 297 - margins, int(re.search(r"\.wide svg \{ max-height: (\d+)mm", text)[1])
    else:
        across, down = 210 - margins, 297 - margins
    scale = min(1, across / width)
    assert height * scale <= down, "the diagram is too tall for its sheet"
    return int(re.search(r'<text [^>]* font-size="(\d+)"', text)[1]) * scale * POINTS_PER_PIXEL


class Page:
    name, identity, setting = "G", "e", ""
    smallest_names = [(60, 8), (80, 7), (100, 5)]  # With up to this many subgroups, names print this large.

    def __init__(self, text, generators):
        self.text = html.unescape(text)
        self.lengths = distances(generators)
        self.group = frozenset(self.lengths)
        self.check_elements(generators)
        self.check_the_rest()

    def check_the_rest(self):
        self.check_table()
        self.check_subgroups()
        self.check_diagram()
        self.check_layers()
        self.check_printed_size()
        self.check_exercises()

    def set_of(self, names):
        members = [self.elements[name] for name in names.strip("{}").split(", ")]
        assert len(set(members)) == len(members)
        return frozenset(members)

    def check_elements(self, generators):
        defined = re.search('id="generators">(.*?)<', self.text)[1].split(", ")
        by_letter = self.by_letter = {d.split(" = ")[0]: from_cycles(d) for d in defined}
        assert list(by_letter.values()) == generators
        alphabet = usual_letters(len(generators))
        assert list(by_letter) == alphabet
        listed = re.findall("<li><b>(.*?)</b> = (.*?)</li>", self.text)
        self.elements = {name: from_cycles(cycles) for name, cycles in listed}
        assert len(listed) == len(self.group) and set(self.elements.values()) == self.group
        assert f"<h1>A group of order {len(self.group)}</h1>" in self.text
        words = first_words(generators, self.lengths)
        for name, x in self.elements.items():
            assert product(by_letter[letter] for letter in letters(name)) == x, name
            assert len(letters(name)) == self.lengths[x], name
            assert letters(name) == [alphabet[i] for i in words[x]], name

    def check_table(self):
        entries = []
        for part in re.findall('<table class="products.*?</table>', self.text, re.S):
            head, *rows = [cells(row) for row in re.findall("<tr>.*?</tr>", part)]
            assert [row[0] for row in rows] == list(self.elements)
            entries += [(row[0], y, z) for row in rows for y, z in zip(head[1:], row[1:], strict=True)]
        every_pair = sorted((x, y) for x in self.elements for y in self.elements)
        for first, second in (0, 1), (0, 2), (1, 2):  # Each cell once, and no repeat in a row or a column.
            assert sorted((entry[first], entry[second]) for entry in entries) == every_pair
        for x, y, z in entries:
            assert times(self.elements[x], self.elements[y]) == self.elements[z]

    def check_subgroups(self):
        table = re.search('<table class="subgroups">.*?</table>', self.text, re.S)[0]
        rows = [cells(row) for row in re.findall("<tr>.*?</tr>", table)][1:]
        self.subgroups = {row[0]: self.set_of(row[2]) for row in rows}
        expected = all_subgroups(self.group)
        assert len(rows) == len(expected) and set(self.subgroups.values()) == expected
        assert f"{self.name} has {len(expected)} subgroup" in self.text
        assert [len(h) for h in self.subgroups.values()] == sorted(map(len, expected))
        self.check_labels()
        self.covers = []
        for label, order, _, maximal in rows:
            inside = {name: h for name, h in self.subgroups.items() if h < self.subgroups[label]}
            tops = [name for name, h in inside.items() if not any(h < k for k in inside.values())]
            assert int(order) == len(self.subgroups[label]) and maximal == ", ".join(tops)
            self.covers += [(top, label) for top in tops]

    def check_labels(self):
        assert list(self.subgroups) == ["{e}", *(f"H{lowered(i)}" for i in range(1, len(self.subgroups)))][:-1] + ["G"]

    def check_diagram(self):
        pattern = r'<rect x="(\d+)" y="(\d+)" width="(\d+)" height="(\d+)".*\n.*font-size="(\d+)">(.+)</text>\n.*>(\d+)</text>'
        boxes, tops, bottoms = [], {}, {}
        for *numbers, label, order in re.findall(pattern, self.text):
            x, y, width, height, font_size = map(int, numbers)
            assert font_size * sum(CHARACTER_WIDTHS[character] for character in label) + 4 <= width, label
            assert int(order) == len(self.subgroups[label])
            assert all(y != top or x > right or x + width < left for left, top, right, _ in boxes)
            boxes.append((x, y, x + width, y + height))
            tops[x + width // 2, y] = bottoms[x + width // 2, y + height] = label
        assert sorted(tops.values()) == sorted(self.subgroups)
        joined = []
        for line in re.findall('<polyline points="(.*?)"', self.text):
            points = [tuple(map(int, point.split(","))) for point in line.split()]
            joined.append((tops[points[0]], bottoms[points[-1]]))
            for (x0, y0), (x1, y1) in zip(points, points[1:]):
                assert y1 < y0
                for left, top, right, bottom in boxes:
                    assert top >= y0 or bottom <= y1 or right < min(x0, x1) or left > max(x0, x1)
        assert sorted(joined) == sorted(self.covers)

    def check_layers(self):
        """A box's height on the page and its color have to say what its order does, and no more."""
        width, height = map(int, re.search(r'viewBox="0 0 (\d+) (\d+)"', self.text).groups())
        pattern = r'<title>(.*)</title>\n<rect x="(\d+)" y="(\d+)" width="(\d+)" height="(\d+)".*? fill="(.*?)".*\n.*>(.+)</text>'
        boxes, layers, colors = re.findall(pattern, self.text), set(), set()
        assert len(boxes) == len(self.subgroups)
        for members, *numbers, fill, label in boxes:
            x, y, box_width, box_height = map(int, numbers)
            assert self.set_of(members) == self.subgroups[label]
            assert x + box_width <= width and y + box_height <= height
            layers.add((prime_factor_count(len(self.subgroups[label])), y))
            colors.add((len(self.subgroups[label]), fill))
        heights = sorted({y for _, y in layers}, reverse=True)
        assert sorted(layers) == list(enumerate(heights))
        assert len(colors) == len({order for order, _ in colors}) == len({fill for _, fill in colors})

    def check_printed_size(self):
        name_size = printed_name_size(self.text)
        assert name_size >= next((size for most, size in self.smallest_names if len(self.subgroups) <= most), 0)

    def normal_list(self):
        """What --normal has to print, given this page's labels, names and order."""
        text, marks = "", {", centre": center(self.group), ", commutator": commutator_subgroup(self.group)}
        for label, h in self.subgroups.items():
            if is_normal(h, self.group):
                kind = kind_of(set(onto_quotient(self.group, h).values()))
                marked = "".join(mark for mark, subgroup in marks.items() if subgroup == h)
                names = ", ".join(name for name, x in self.elements.items() if x in h)
                text += f"{label} (order {len(h)}, quotient {kind}{marked}): {names}\n"
        return text

    def value(self, term, known):
        """Works out one side of an equation, as a set: an element is a set of one."""
        if term.startswith("{"):
            return self.set_of(term)
        if re.fullmatch(r"(\([0-9 ]*\))+", term):
            return {from_cycles(term)}
        if " · " in term:
            factors = [self.value(factor, known) for factor in term.split(" · ")]
        elif re.match(r"\(?[xy]", term):
            factors = [known[letter] for letter in letters(term)]
        elif term in self.elements:
            return {self.elements[term]}
        else:
            return {**self.subgroups, **known}[term]
        return functools.reduce(lambda xs, ys: {times(x, y) for x in xs for y in ys}, factors)

    def check_equations(self, text, given=()):
        """Checks each chain such as xy = a · b = ab. The first to start with x, y, H or K defines it."""
        known = dict(given)
        factor = r"(?:\{.*?\}|(?:\([0-9 ]*\))+|[a-zA-Z()/⁰¹²³⁴-⁹₀-₉]+)"
        term = f"{factor}(?: · {factor})*"
        for chain in re.findall(f"{term}(?: = {term})+", text):
            first, *rest = chain.split(" = ")
            if first in "xyHK" and first not in known:
                known[first] = self.value(rest[0], known)
            assert all(self.value(other, known) == self.value(first, known) for other in rest), chain
        return known

    def check_exercises(self):
        questions = re.search(f'<ol class="questions">(.*?)</ol>|<p>{self.name} is too small', self.text, re.S)[1] or ""
        answers = re.findall('<li><p class="asked">(.*?)</p>(.*?)</li>', self.text)
        assert [question for question, _ in answers] == re.findall("<li>(.*?)</li>", questions)
        self.check_answers([(question, re.sub("</?p>", " ", answer)) for question, answer in answers])

    def check_answers(self, answers):
        asked, calculations = [], []
        for question, answer in answers:
            assert self.setting in question
            if statement := re.fullmatch(f"Find a counterexample in {self.name} to .*“(.*)”", question):
                asked.append(statement[1])
                assert self.is_refuted(statement[1], answer), (question, answer)
            else:
                calculations.append(question)
                assert self.is_solved(question.replace(self.setting, ""), answer), (question, answer)
        openings = [opening for opening, has_a_point in self.calculations() if has_a_point]
        assert len(calculations) == len(openings) and all(map(str.startswith, calculations, openings))
        assert asked == [statement for statement, is_true in self.statements() if not is_true]

    def calculations(self):
        """How each kind of question starts, and whether this group has anything to ask it about."""
        group, cyclic = self.group, [distances([x]).keys() for x in self.group]
        yield "Work out", len(group) > 1
        yield "Find the order", len(group) > 1
        yield "Solve", len(group) > 3
        yield "Which subgroup", any(not (h <= k or k <= h) for h in cyclic for k in cyclic)
        yield "List the left cosets", len(self.subgroups) > 2
        yield "Find the centralizer", any(times(x, y) != times(y, x) for x in group for y in group)

    def is_solved(self, question, answer):
        group, named = self.group, self.elements
        if m := re.fullmatch("Work out (.+) · (.+) from the cycles.*", question):
            self.check_equations(answer)
            x, y = dict(named[m[1]]), dict(named[m[2]])
            journeys = [f"{p} ↦ {y.get(p, p)} ↦ {x.get(y.get(p, p), y.get(p, p))}" for p in sorted({*x, *y})]
            return f" {', '.join(journeys)}. " in answer and f"So {m[1]} · {m[2]} = " in answer
        if m := re.fullmatch(r"Find the order and the inverse of x = (.+)\.", question):
            self.check_equations(question + answer)
            order, undo = re.search(r"order is (\d+), and the inverse is .* = (.+)\.", answer).groups()
            steps = re.search(rf"until {self.identity} appears: (.*?)\. ", answer)[1].split(", ")
            assert [len(letters(step.split(" = ")[0])) for step in steps] == list(range(1, int(order) + 1))
            return int(order) == len(distances([named[m[1]]])) and named[undo] == inverse(named[m[1]])
        if re.fullmatch(r"Solve .* for x\.", question):
            return "x" in self.check_equations(answer + question)
        if m := re.fullmatch(r"Which subgroup do (.+) and (.+) generate\?", question):
            lengths = distances([named[m[1]], named[m[2]]])
            rounds = re.search("This gives (.*); then nothing new", answer)[1].split("; then ")
            label, order = re.search(r"generate (\S+), of order (\d+)", answer).groups()
            listed = {x: i for i, names in enumerate([self.identity] + rounds) for x in self.set_of(names)}
            return listed == lengths and self.subgroups[label] == set(lengths) and int(order) == len(lengths)
        if re.fullmatch("List the left cosets of .*", question):
            h = self.check_equations(question + answer)["H"]
            cosets = [self.set_of(names) for names in re.findall(r"· H = (\{.*?\})", answer)]
            if odd_one := re.search(r"But H · (\S+) = ", answer):
                assert {conjugate(named[odd_one[1]], x) for x in h} != h
            return (
                f"{len(group)} / {len(h)} = {len(cosets)} of" in answer
                and len(cosets) * len(h) == len(group)
                and frozenset().union(*cosets) == group
                and ("H is normal." in answer) == is_normal(h, group) == (odd_one is None)
            )
        x = named[re.fullmatch(r"Find the centralizer .* x = (.+)\.", question)[1]]
        pattern = r"at (\{.*\}), so the centralizer is (\S+)\..* are (.*?)\. .*y = (.*) in turn.*\{(.*)\}"
        members, label, count, ys, conjugates = re.search(pattern, answer).groups()
        commuting, whole_class = {y for y in group if conjugate(y, x) == x}, {conjugate(y, x) for y in group}
        return (
            self.set_of(members) == self.subgroups[label] == commuting
            and count == f"{len(group)} / {len(commuting)} = {len(whole_class)}"
            and [conjugate(named[y], x) for y in ys.split(", ")] == [named[z] for z in conjugates.split(", ")]
            and self.set_of(conjugates) == whole_class
        )

    def statements(self):
        """Each statement, and whether it's true of this group."""
        group, subgroups = self.group, set(self.subgroups.values())
        normal = {h for h in subgroups if is_normal(h, group)}
        g, e = self.name, self.identity
        roots = [x for x in group if times(x, x) == E]
        orders = {len(h) for h in subgroups}
        yield "xy = yx for all x and y.", all(times(x, y) == times(y, x) for x in group for y in group)
        yield "If x² = y², then x = y.", len({times(x, x) for x in group}) == len(group)
        yield f"If x² = {e} and y² = {e}, then (xy)² = {e}.", all(times(x, y) in roots for x in roots for y in roots)
        yield "The union of two subgroups is a subgroup.", all(h | k in subgroups for h in subgroups for k in subgroups)
        yield "Every subgroup is normal.", normal == subgroups
        yield f"If K is normal in H, and H is normal in {g}, then K is normal in {g}.", not any(
            k < h and is_normal(k, h) for k in subgroups - normal for h in normal
        )
        yield f"Every divisor of the order of {g} is the order of a subgroup.", all(
            n in orders for n in range(1, len(group) + 1) if len(group) % n == 0
        )

    def is_refuted(self, statement, answer):
        known = self.check_equations(answer)
        h, k = known.get("H"), known.get("K")
        if "x" in known:
            [x], [y] = known["x"], known["y"]
            if statement.startswith("xy = yx"):
                return times(x, y) != times(y, x)
            if statement.startswith("If x² = y²"):
                return x != y and times(x, x) == times(y, y)
            return times(x, x) == times(y, y) == E != product([x, y, x, y])
        if "union" in statement:
            x, y = (self.elements[name] for name in re.search(r"has (\S+) from H and (\S+) from K.*But \1 · \2 =", answer).groups())
            return x in h and y in k and times(x, y) not in h | k
        if "normal" in statement:
            x, member = (self.elements[name] for name in re.search(r"coset (\S+) · . has \1 · (\S+) =", answer).groups())
            if k is not None:
                for letter, inner, outer in ("K", k, h), ("H", h, self.group):
                    shown = re.search(f"{letter} is normal in (?:H|{self.name}): its cosets there are {letter} itself(.*?)\\. ", answer)[1]
                    cosets = [inner, *map(self.set_of, re.findall(r"\{.*?\}", shown))]
                    assert len(cosets) * len(inner) == len(outer) and frozenset().union(*cosets) == outer
            is_chain = k is None or (k < h and is_normal(k, h) and is_normal(h, self.group))
            return is_chain and member in (k or h) and conjugate(x, member) not in (k or h)
        divisor = int(re.search(r"Take (\d+)", answer)[1])
        orders = sorted({len(h) for h in self.subgroups.values()})
        return len(self.group) % divisor == 0 and divisor not in orders and f"are {str(orders)[1:-1]}, and" in answer


class QuotientPage(Page):
    """The page for G/N. `whole` is G's own page, which has been proofread. A coset is held as a permutation."""

    name, identity, setting = "G/N", "N", " in G/N"
    smallest_names = [(60, 6), (80, 5), (100, 4)]  # Its boxes are wider.

    def __init__(self, text, whole, label):
        self.text, self.whole, self.normal = html.unescape(text), whole, whole.subgroups[label]
        self.image = onto_quotient(whole.group, self.normal)
        self.group = frozenset(self.image.values())
        self.check_opening(label)
        self.check_the_rest()

    def check_opening(self, label):
        whole, (above, below) = self.whole, self.text.split("<h2>Cosets</h2>")
        assert f"<h1>A quotient G/N of order {len(self.group)}</h1>" in above
        for pattern in 'id="generators">.*?<', "<li><b>.*":
            assert re.findall(pattern, above) == re.findall(pattern, whole.text)
        assert f'N is the normal subgroup <span id="normal">{label}</span>' in below
        names = collections.defaultdict(list)
        for name, x in whole.elements.items():
            names[self.image[x]].append(name)
        self.elements = {"N" if members[0] == "e" else f"{members[0]}N": coset for coset, members in names.items()}
        listed = re.findall(r"<li><b>(.*?)</b> = \{(.*?)\}</li>", below)
        assert listed == [(name, ", ".join(names[coset])) for name, coset in self.elements.items()]
        self.cosets = {name: whole.set_of(members) for name, members in listed}

    def check_labels(self):
        assert list(self.subgroups.items()) == [
            ("{N}" if h == self.normal != self.whole.group else f"{label}/N", {self.image[x] for x in h})
            for label, h in self.whole.subgroups.items()
            if h >= self.normal
        ]

    def check_answers(self, answers):
        whole, image = self.whole, self.image
        checks = [
            ("Show that N is normal", True, self.shows_normal),
            ("Multiply", True, self.multiplies_twice),
            ("“If x is not in N, then xN has the same order as x.”", any(map(self.changes_order, whole.group)), self.refutes_orders),
            ("“If xN and yN commute, then so do x and y.”", any(self.only_cosets_commute(x, y) for x in image for y in image), self.refutes_commuting),
        ]
        checks = [(words, check) for words, is_asked, check in checks if is_asked and 1 < len(self.group) < len(whole.group)]
        usual_count = len(answers) - len(checks)
        super().check_answers(answers[:usual_count])
        for (question, answer), (words, check) in zip(answers[usual_count:], checks, strict=True):
            assert words in question and check(question, answer), (question, answer)

    def changes_order(self, x):
        return x not in self.normal and len(distances([x])) != len(distances([self.image[x]]))

    def only_cosets_commute(self, x, y):
        return times(self.image[x], self.image[y]) == times(self.image[y], self.image[x]) and times(x, y) != times(y, x)

    def check_in_whole(self, text):
        """Checks equations in G, where a coset is the set of its members."""
        return self.whole.check_equations(text, {**{letter: {x} for letter, x in self.whole.by_letter.items()}, **self.cosets})

    def is_solved(self, question, answer):
        if not (m := re.fullmatch("Work out (.+) · (.+) from the cycles.*", question)):
            return super().is_solved(question, answer)
        self.check_in_whole(answer)
        x, y, result, coset = re.fullmatch(
            rf" Take (\S+) from {re.escape(m[1])}, and (\S+) from {re.escape(m[2])}\..* = (\S+)\.  That is in (\S+) = .*", answer
        ).groups()
        named, in_whole = self.whole.elements, answer[: answer.index("That is in")]
        return (
            self.whole.is_solved(f"Work out {x} · {y} from the cycles", in_whole)
            and all(named[member] in self.cosets[name] for member, name in [(x, m[1]), (y, m[2]), (result, coset)])
            and answer.endswith(f"so {m[1]} · {m[2]} = {coset}. ")
        )

    def shows_normal(self, _question, answer):
        self.check_in_whole(answer)
        whole = self.whole
        steps = [(x, whole.elements[h], whole.elements[undo]) for x, h, undo in re.findall(r"(\S+) · (\S+) · (\S+) = ", answer)]
        members = [h for h in whole.elements.values() if h in self.normal]
        inverses = [(x, whole.elements[undo]) for x, undo in re.findall(r"inverse of (\S+) is (\S+),", answer)]
        return inverses == [(letter, inverse(x)) for letter, x in whole.by_letter.items()] and steps == [
            (letter, h, undo) for letter, undo in inverses for h in members
        ]

    def multiplies_twice(self, question, answer):
        self.check_in_whole(answer)
        left, right = re.match(r"Multiply (\S+) by (\S+) twice", question).groups()
        shared_coset = re.search(r"Both results are in (\S+) = ", answer)[1]
        first, second = ([self.whole.elements[name] for name in names] for names in re.findall(r"gives (\S+) · (\S+) = (\S+)[,.]", answer))
        return (
            "N" not in (left, right)
            and (left != right or len(self.group) == 2)
            and first[0] != second[0]
            and first[1] != second[1]
            and all({x, y} <= self.cosets[name] for x, y, name in zip(first, second, [left, right, shared_coset]))
        )

    def refutes_orders(self, _question, answer):
        [x] = self.check_in_whole(answer)["x"]
        orders = [len(distances([x])), len(distances([self.image[x]]))]
        shown = re.findall(r"n G(?:/N)?, (.*?), so xN? has order (\d+)", answer)
        return self.changes_order(x) and [(len(powers.split(", ")), int(order)) for powers, order in shown] == [(n, n) for n in orders]

    def refutes_commuting(self, _question, answer):
        known = self.check_in_whole(answer)
        left, right = re.search(r"xN = (\S+) and yN = (\S+)\.", answer).groups()
        return self.only_cosets_commute(*known["x"], *known["y"]) and f"{left} · {right} = " in answer and f"{right} · {left} = " in answer


def respelled(cycles, rng):
    """Writes a permutation in one of the ways that README.md allows."""
    images = dict(from_cycles(cycles))
    last, ways = max(images, default=1), [cycles, cycles.replace(" ", ","), cycles.replace(")(", ") (")]
    if last < 10:
        ways.append(cycles.replace(" ", ""))
    if last < 100:
        listed = [images.get(point, point) for point in range(1, last + 1)]
        ways += [" ".join(map(str, listed)), str(listed)]
    return rng.choice(ways)


def run(command):
    return subprocess.run(command, capture_output=True, encoding="utf-8", timeout=60)


def output_of(command):
    done = run(command)
    assert (done.returncode, done.stderr) == (0, ""), done.stderr
    return done.stdout


def page_of(command):
    """Runs a command that writes a page. It has to warn just when the diagram's names print in under 5-point type."""
    done = run(command)
    assert done.returncode == 0, done.stderr
    size = printed_name_size(done.stdout)
    expected = ".*too small.*list of subgroups.*\n" if size < 5 else ""
    assert re.fullmatch(expected, done.stderr), f"at {size:.2f} points, it says {done.stderr!r}"
    return done.stdout


def proofread_quotient(command, whole, label, typed):
    command, subgroup = [*command, "--quotient", typed], whole.subgroups[label]
    if is_normal(subgroup, whole.group):
        page = QuotientPage(page_of(command), whole, label)
        assert output_of([*command, "--normal"]) == page.normal_list()
    else:
        refused = run(command)
        assert (refused.returncode, refused.stdout) == (4, "") and f"{label} is not normal" in refused.stderr
        h, x, outside = (whole.elements[name] for name in re.search(r"it has . = (\S+), .* x = (\S+), .* = (\S+) is outside", refused.stderr).groups())
        assert h in subgroup and conjugate(x, h) == outside and outside not in subgroup


def choose_subgroups(whole, rng, is_thorough):
    """Labels to try, and how to type each: a normal subgroup, one that isn't, and if it's thorough, the special ones."""
    labels = {h: label for label, h in whole.subgroups.items()}
    normal = [label for h, label in labels.items() if is_normal(h, whole.group)]
    others = [label for label in whole.subgroups if label not in normal]
    for label in [rng.choice(normal[1:-1] or normal)] + rng.sample(others, min(1, len(others))):
        yield label, rng.choice([label, unicodedata.normalize("NFKC", label).strip("{}")])
    if is_thorough:
        yield from ((label, label) for label in (normal[0], normal[-1]))
        yield labels[center(whole.group)], rng.choice(["centre", "center"])
        yield labels[commutator_subgroup(whole.group)], "commutator"


def proofread(arguments, seed):
    rng = random.Random(seed)
    command = [os.environ["PROGRAM"], "--seed", str(seed), *(respelled(argument, rng) for argument in arguments)]
    generators = [from_cycles(argument) for argument in arguments]
    if distances(generators) is None:
        refused = run(command)
        assert (refused.returncode, refused.stdout) == (1, ""), refused.stderr
    else:
        page = Page(page_of(command), generators)
        assert output_of([*command, "--normal"]) == page.normal_list()
        for label, typed in choose_subgroups(page, rng, is_thorough=arguments in CASES):
            proofread_quotient(command, page, label, typed)
    forget_products()


def cycle(points):
    return f"({' '.join(map(str, points))})"


def reflection(size, total):
    return to_cycles({i + 1: (total - i) % size + 1 for i in range(size)})


CASES = [
    ["()"],
    ["(1 2)"],
    ["(1 2 3)"],
    ["(1 2 3)", "(1 2)(3 4)"],  # A4
    ["(1 2 3 4 5)", "(1 2)(3 4)"],  # A5
    ["(1 2 3 4)(5 6 7 8)", "(1 5 3 7)(2 8 4 6)"],  # The quaternions
    ["(1 2 3 4)(5 6 7 8)", "(1 5 3 7)(2 8 4 6)", "(2 5 6)(4 7 8)"],  # SL(2, 3)
    ["(1 2 3 4 5 6 7 8)", "(2 4)(3 7)(6 8)"],  # Semidihedral
    ["(1 2)(3 4)", "(1 2 3)", "(5 6 7 8 9)"],  # A4 × C5
    ["(1 2 3 4)", "(1 2)", "(5 6)"],  # S4 × C2
    [cycle(range(1, 60))],
    [cycle(range(1, 61))],
    [cycle(range(1, 62))],
    [reflection(30, 0), reflection(30, 1)],  # Names of up to thirty letters
    ["(1 2)", "(3 4)", "(5 6)", "(7 8)", "(9 10)"],  # The most subgroups: 374
    ["(1 2)", "(3 4)", "(5 6)", "(7 8)", "(7 8 9)"],
    ["(1 2 3 4)", "(1 4 3 2)", "(1 3)(2 4)", "(1 2)(3 4)", "(1 4)(2 3)", "(1 3)", "(2 4)"],  # The seventh is h
    ["(1 2)"] * 25 + ["()", "(2 1000000000000)"],  # More generators than letters
]


def random_case(rng):
    def shuffled():
        points = rng.sample(range(1, 8), rng.randint(2, 5))
        return to_cycles(dict(zip(points, rng.sample(points, len(points)))))

    return [shuffled() for _ in range(rng.randint(1, 3))]


# Permutations that are drawn blindly nearly always make a tiny group or a vast one. So others are
# drawn from these groups, which are rich in subgroups of up to sixty elements.
SOURCES = [
    ["(1 2)", "(3 4)", "(5 6)"],
    ["(1 2 3 4)", "(1 2)"],  # S4
    ["(1 2 3 4 5)", "(1 2)"],  # S5
    ["(1 2)", "(1 3)(2 4)", "(1 5)(2 6)(3 7)(4 8)"],  # A Sylow 2-subgroup of S8
    ["(1 2)", "(1 2 3)", "(1 4 7)(2 5 8)(3 6 9)"],  # S3 wr C3
    ["(1 2)", "(1 2 3)", "(1 4)(2 5)(3 6)"],  # S3 wr C2
    ["(1 2 3 4)", "(1 5 9)(2 6 10)(3 7 11)(4 8 12)"],  # C4 wr C3
    ["(1 2 3 4 5)", "(2 5)(3 4)", "(1 6)(2 7)(3 8)(4 9)(5 10)"],  # D5 wr C2
    ["(1 2 3 4 5 6 7)", "(1 3)(2 6)(4 5)(7 8)"],  # The affine maps of the field of order 8
    ["(1 2 3 4)(5 6 7 8)", "(2 5 6)(4 7 8)", "(2 4)(5 8)(6 7)"],  # GL(2, 3)
]


def metacyclic(rng, order):
    """Generators with aᵐ = e, bⁿ = aᵗ and ba = aʳb. They multiply the points aⁱbʲ on the left."""
    shapes = [(m, order // m) for m in range(1, order + 1) if order % m == 0]
    m, n, r = rng.choice([(m, n, r) for m, n in shapes for r in range(1, m + 1) if (r**n - 1) % m == 0])
    t = rng.choice([t for t in range(m) if t * (r - 1) % m == 0])
    points = [(i, j) for i in range(m) for j in range(n)]
    a = {i + m * j + 1: (i + 1) % m + m * j + 1 for i, j in points}
    b = {i + m * j + 1: (i * r + t * (j == n - 1)) % m + m * ((j + 1) % n) + 1 for i, j in points}
    return [to_cycles(a), to_cycles(b)]


def draw_from_product(rng):
    """Two to four elements of a source times a small group, with their points renumbered."""
    drawn, free_points = [{} for _ in range(rng.randint(2, 4))], rng.sample(range(1, 100), 30)
    for factor in rng.choice(SOURCES), metacyclic(rng, rng.randint(1, 8)):
        generators, number = [from_cycles(text) for text in factor], collections.defaultdict(free_points.pop)
        for images in drawn:
            x = product(rng.choices(generators, k=rng.randint(0, 8)))
            images.update((number[point], number[image]) for point, image in sorted(x))
    return [to_cycles(images) for images in drawn]


def varied_cases(rng):
    """Groups of every order up to seventy. Those that would look isomorphic to an earlier one are dropped."""
    candidates = [draw_from_product(rng) for _ in range(2500)]
    candidates += [metacyclic(rng, order) for order in range(1, 71) for _ in range(20)]
    by_kind = {}
    for arguments in dict.fromkeys(map(tuple, candidates)):
        generators = [from_cycles(argument) for argument in arguments]
        if group := distances(generators, 70):
            square_roots = collections.Counter(times(x, x) for x in group)
            central = [x for x in group if all(times(x, g) == times(g, x) for g in generators)]
            by_kind.setdefault((len(group), len(central), *sorted(square_roots.values())), list(arguments))
        forget_products()
    # If the drawing goes stale, this says so.
    assert {order for order, *_ in by_kind} == set(range(1, 71))
    assert sum(12 < order <= 60 for order, *_ in by_kind) >= 150
    return list(by_kind.values())


if __name__ == "__main__":
    rng = random.Random(1)
    drawn = [random_case(rng) for _ in range(200)] + varied_cases(rng)
    for seed, arguments in enumerate(CASES + drawn):
        try:
            proofread(arguments, seed)
        except Exception:
            print(f"with seed {seed} and {arguments}:")
            raise
