"""Checks a handout against the arithmetic in groups.py, from its printed text alone."""
import collections
import functools
import html
import re

from .font import width_in_ems
from .groups import (
    E, all_subgroups, center, commutator_subgroup, conjugate, distances, first_words, from_cycles, inverse, is_normal,
    kind_of, onto_quotient, prime_factor_count, product, times,
)
from .reading import letters, lowered, printed_name_size, rows_of, table_parts, texts, usual_letters


class Page:
    name, identity, setting = "G", "e", ""
    smallest_names = [(60, 8), (80, 7), (100, 5)]  # With up to this many subgroups, names print this large.

    def __init__(self, text, generators):
        self.text = html.unescape(text)
        self.lengths = distances(generators)
        self.group = frozenset(self.lengths)
        self.check_elements(generators)
        self.check_the_rest()

    def check_the_rest(self):
        self.check_table()
        self.check_subgroups()
        self.check_diagram()
        self.check_layers()
        self.check_printed_size()
        self.check_exercises()

    def set_of(self, names):
        members = [self.elements[name] for name in names.strip("{}").split(", ")]
        assert len(set(members)) == len(members)
        return frozenset(members)

    def check_elements(self, generators):
        defined = re.search('id="generators">(.*?)<', self.text)[1].split(", ")
        by_letter = self.by_letter = {d.split(" = ")[0]: from_cycles(d) for d in defined}
        assert list(by_letter.values()) == generators
        alphabet = usual_letters(len(generators))
        assert list(by_letter) == alphabet
        listed = re.findall("<li><b>(.*?)</b> = (.*?)</li>", self.text)
        self.elements = {name: from_cycles(cycles) for name, cycles in listed}
        assert len(listed) == len(self.group) and set(self.elements.values()) == self.group
        assert f"<h1>A group of order {len(self.group)}</h1>" in self.text
        words = first_words(generators, self.lengths)
        for name, x in self.elements.items():
            assert product(by_letter[letter] for letter in letters(name)) == x, name
            assert len(letters(name)) == self.lengths[x], name
            assert letters(name) == [alphabet[i] for i in words[x]], name

    def check_table(self):
        entries = []
        for part in table_parts(self.text):
            head, *rows = map(texts, part)
            assert [row[0] for row in rows] == list(self.elements)
            entries += [(row[0], y, z) for row in rows for y, z in zip(head[1:], row[1:], strict=True)]
        every_pair = sorted((x, y) for x in self.elements for y in self.elements)
        for first, second in (0, 1), (0, 2), (1, 2):  # Each cell once, and no repeat in a row or a column.
            assert sorted((entry[first], entry[second]) for entry in entries) == every_pair
        for x, y, z in entries:
            assert times(self.elements[x], self.elements[y]) == self.elements[z]

    def check_subgroups(self):
        table = re.search('<table class="subgroups">.*?</table>', self.text, re.S)[0]
        rows = [texts(row) for row in rows_of(table)[1:]]
        self.subgroups = {row[0]: self.set_of(row[2]) for row in rows}
        expected = all_subgroups(self.group)
        assert len(rows) == len(expected) and set(self.subgroups.values()) == expected
        assert f"{self.name} has {len(expected)} subgroup" in self.text
        assert [len(h) for h in self.subgroups.values()] == sorted(map(len, expected))
        self.check_labels()
        self.covers = []
        for label, order, _, maximal in rows:
            inside = {name: h for name, h in self.subgroups.items() if h < self.subgroups[label]}
            tops = [name for name, h in inside.items() if not any(h < k for k in inside.values())]
            assert int(order) == len(self.subgroups[label]) and maximal == ", ".join(tops)
            self.covers += [(top, label) for top in tops]

    def check_labels(self):
        assert list(self.subgroups) == ["{e}", *(f"H{lowered(i)}" for i in range(1, len(self.subgroups)))][:-1] + ["G"]

    def check_diagram(self):
        pattern = r'<rect x="(\d+)" y="(\d+)" width="(\d+)" height="(\d+)".*\n.*font-size="(\d+)">(.+)</text>\n.*>(\d+)</text>'
        boxes, tops, bottoms = [], {}, {}
        for *numbers, label, order in re.findall(pattern, self.text):
            x, y, width, height, font_size = map(int, numbers)
            assert font_size * width_in_ems(label) + 4 <= width, label
            assert int(order) == len(self.subgroups[label])
            assert all(y != top or x > right or x + width < left for left, top, right, _ in boxes)
            boxes.append((x, y, x + width, y + height))
            tops[x + width // 2, y] = bottoms[x + width // 2, y + height] = label
        assert sorted(tops.values()) == sorted(self.subgroups)
        joined = []
        for line in re.findall('<polyline points="(.*?)"', self.text):
            points = [tuple(map(int, point.split(","))) for point in line.split()]
            joined.append((tops[points[0]], bottoms[points[-1]]))
            for (x0, y0), (x1, y1) in zip(points, points[1:]):
                assert y1 < y0
                for left, top, right, bottom in boxes:
                    assert top >= y0 or bottom <= y1 or right < min(x0, x1) or left > max(x0, x1)
        assert sorted(joined) == sorted(self.covers)

    def check_layers(self):
        """A box's height on the page and its color have to say what its order does, and no more."""
        width, height = map(int, re.search(r'viewBox="0 0 (\d+) (\d+)"', self.text).groups())
        pattern = r'<title>(.*)</title>\n<rect x="(\d+)" y="(\d+)" width="(\d+)" height="(\d+)".*? fill="(.*?)".*\n.*>(.+)</text>'
        boxes, layers, colors = re.findall(pattern, self.text), set(), set()
        assert len(boxes) == len(self.subgroups)
        for members, *numbers, fill, label in boxes:
            x, y, box_width, box_height = map(int, numbers)
            assert self.set_of(members) == self.subgroups[label]
            assert x + box_width <= width and y + box_height <= height
            layers.add((prime_factor_count(len(self.subgroups[label])), y))
            colors.add((len(self.subgroups[label]), fill))
        heights = sorted({y for _, y in layers}, reverse=True)
        assert sorted(layers) == list(enumerate(heights))
        assert len(colors) == len({order for order, _ in colors}) == len({fill for _, fill in colors})

    def check_printed_size(self):
        name_size = printed_name_size(self.text)
        assert name_size >= next((size for most, size in self.smallest_names if len(self.subgroups) <= most), 0)

    def normal_list(self):
        """What --normal has to print, given this page's labels, names and order."""
        text, marks = "", {", centre": center(self.group), ", commutator": commutator_subgroup(self.group)}
        for label, h in self.subgroups.items():
            if is_normal(h, self.group):
                kind = kind_of(set(onto_quotient(self.group, h).values()))
                marked = "".join(mark for mark, subgroup in marks.items() if subgroup == h)
                names = ", ".join(name for name, x in self.elements.items() if x in h)
                text += f"{label} (order {len(h)}, quotient {kind}{marked}): {names}\n"
        return text

    def value(self, term, known):
        """Works out one side of an equation, as a set: an element is a set of one."""
        if term.startswith("{"):
            return self.set_of(term)
        if re.fullmatch(r"(\([0-9 ]*\))+", term):
            return {from_cycles(term)}
        if " · " in term:
            factors = [self.value(factor, known) for factor in term.split(" · ")]
        elif re.match(r"\(?[xy]", term):
            factors = [known[letter] for letter in letters(term)]
        elif term in self.elements:
            return {self.elements[term]}
        else:
            return {**self.subgroups, **known}[term]
        return functools.reduce(lambda xs, ys: {times(x, y) for x in xs for y in ys}, factors)

    def check_equations(self, text, given=()):
        """Checks each chain such as xy = a · b = ab. The first to start with x, y, H or K defines it."""
        known = dict(given)
        factor = r"(?:\{.*?\}|(?:\([0-9 ]*\))+|[a-zA-Z()/⁰¹²³⁴-⁹₀-₉]+)"
        term = f"{factor}(?: · {factor})*"
        for chain in re.findall(f"{term}(?: = {term})+", text):
            first, *rest = chain.split(" = ")
            if first in "xyHK" and first not in known:
                known[first] = self.value(rest[0], known)
            assert all(self.value(other, known) == self.value(first, known) for other in rest), chain
        return known

    def check_exercises(self):
        questions = re.search(f'<ol class="questions">(.*?)</ol>|<p>{self.name} is too small', self.text, re.S)[1] or ""
        answers = re.findall('<li><p class="asked">(.*?)</p>(.*?)</li>', self.text)
        assert [question for question, _ in answers] == re.findall("<li>(.*?)</li>", questions)
        self.check_answers([(question, re.sub("</?p>", " ", answer)) for question, answer in answers])

    def check_answers(self, answers):
        asked, calculations = [], []
        for question, answer in answers:
            assert self.setting in question
            if statement := re.fullmatch(f"Find a counterexample in {self.name} to .*“(.*)”", question):
                asked.append(statement[1])
                assert self.is_refuted(statement[1], answer), (question, answer)
            else:
                calculations.append(question)
                assert self.is_solved(question.replace(self.setting, ""), answer), (question, answer)
        openings = [opening for opening, has_a_point in self.calculations() if has_a_point]
        assert len(calculations) == len(openings) and all(map(str.startswith, calculations, openings))
        assert asked == [statement for statement, is_true in self.statements() if not is_true]

    def calculations(self):
        """How each kind of question starts, and whether this group has anything to ask it about."""
        group, cyclic = self.group, [distances([x]).keys() for x in self.group]
        yield "Work out", len(group) > 1
        yield "Find the order", len(group) > 1
        yield "Solve", len(group) > 3
        yield "Which subgroup", any(not (h <= k or k <= h) for h in cyclic for k in cyclic)
        yield "List the left cosets", len(self.subgroups) > 2
        yield "Find the centralizer", any(times(x, y) != times(y, x) for x in group for y in group)

    def is_solved(self, question, answer):
        group, named = self.group, self.elements
        if m := re.fullmatch("Work out (.+) · (.+) from the cycles.*", question):
            self.check_equations(answer)
            x, y = dict(named[m[1]]), dict(named[m[2]])
            journeys = [f"{p} ↦ {y.get(p, p)} ↦ {x.get(y.get(p, p), y.get(p, p))}" for p in sorted({*x, *y})]
            return f" {', '.join(journeys)}. " in answer and f"So {m[1]} · {m[2]} = " in answer
        if m := re.fullmatch(r"Find the order and the inverse of x = (.+)\.", question):
            self.check_equations(question + answer)
            order, undo = re.search(r"order is (\d+), and the inverse is .* = (.+)\.", answer).groups()
            steps = re.search(rf"until {self.identity} appears: (.*?)\. ", answer)[1].split(", ")
            assert [len(letters(step.split(" = ")[0])) for step in steps] == list(range(1, int(order) + 1))
            return int(order) == len(distances([named[m[1]]])) and named[undo] == inverse(named[m[1]])
        if re.fullmatch(r"Solve .* for x\.", question):
            return "x" in self.check_equations(answer + question)
        if m := re.fullmatch(r"Which subgroup do (.+) and (.+) generate\?", question):
            lengths = distances([named[m[1]], named[m[2]]])
            rounds = re.search("This gives (.*); then nothing new", answer)[1].split("; then ")
            label, order = re.search(r"generate (\S+), of order (\d+)", answer).groups()
            listed = {x: i for i, names in enumerate([self.identity] + rounds) for x in self.set_of(names)}
            return listed == lengths and self.subgroups[label] == set(lengths) and int(order) == len(lengths)
        if re.fullmatch("List the left cosets of .*", question):
            h = self.check_equations(question + answer)["H"]
            cosets = [self.set_of(names) for names in re.findall(r"· H = (\{.*?\})", answer)]
            if odd_one := re.search(r"But H · (\S+) = ", answer):
                assert {conjugate(named[odd_one[1]], x) for x in h} != h
            return (
                f"{len(group)} / {len(h)} = {len(cosets)} of" in answer
                and len(cosets) * len(h) == len(group)
                and frozenset().union(*cosets) == group
                and ("H is normal." in answer) == is_normal(h, group) == (odd_one is None)
            )
        x = named[re.fullmatch(r"Find the centralizer .* x = (.+)\.", question)[1]]
        pattern = r"at (\{.*\}), so the centralizer is (\S+)\..* are (.*?)\. .*y = (.*) in turn.*\{(.*)\}"
        members, label, count, ys, conjugates = re.search(pattern, answer).groups()
        commuting, whole_class = {y for y in group if conjugate(y, x) == x}, {conjugate(y, x) for y in group}
        return (
            self.set_of(members) == self.subgroups[label] == commuting
            and count == f"{len(group)} / {len(commuting)} = {len(whole_class)}"
            and [conjugate(named[y], x) for y in ys.split(", ")] == [named[z] for z in conjugates.split(", ")]
            and self.set_of(conjugates) == whole_class
        )

    def statements(self):
        """Each statement, and whether it's true of this group."""
        group, subgroups = self.group, set(self.subgroups.values())
        normal = {h for h in subgroups if is_normal(h, group)}
        g, e = self.name, self.identity
        roots = [x for x in group if times(x, x) == E]
        orders = {len(h) for h in subgroups}
        yield "xy = yx for all x and y.", all(times(x, y) == times(y, x) for x in group for y in group)
        yield "If x² = y², then x = y.", len({times(x, x) for x in group}) == len(group)
        yield f"If x² = {e} and y² = {e}, then (xy)² = {e}.", all(times(x, y) in roots for x in roots for y in roots)
        yield "The union of two subgroups is a subgroup.", all(h | k in subgroups for h in subgroups for k in subgroups)
        yield "Every subgroup is normal.", normal == subgroups
        yield f"If K is normal in H, and H is normal in {g}, then K is normal in {g}.", not any(
            k < h and is_normal(k, h) for k in subgroups - normal for h in normal
        )
        yield f"Every divisor of the order of {g} is the order of a subgroup.", all(
            n in orders for n in range(1, len(group) + 1) if len(group) % n == 0
        )

    def is_refuted(self, statement, answer):
        known = self.check_equations(answer)
        h, k = known.get("H"), known.get("K")
        if "x" in known:
            [x], [y] = known["x"], known["y"]
            if statement.startswith("xy = yx"):
                return times(x, y) != times(y, x)
            if statement.startswith("If x² = y²"):
                return x != y and times(x, x) == times(y, y)
            return times(x, x) == times(y, y) == E != product([x, y, x, y])
        if "union" in statement:
            x, y = (self.elements[name] for name in re.search(r"has (\S+) from H and (\S+) from K.*But \1 · \2 =", answer).groups())
            return x in h and y in k and times(x, y) not in h | k
        if "normal" in statement:
            x, member = (self.elements[name] for name in re.search(r"coset (\S+) · . has \1 · (\S+) =", answer).groups())
            if k is not None:
                for letter, inner, outer in ("K", k, h), ("H", h, self.group):
                    shown = re.search(f"{letter} is normal in (?:H|{self.name}): its cosets there are {letter} itself(.*?)\\. ", answer)[1]
                    cosets = [inner, *map(self.set_of, re.findall(r"\{.*?\}", shown))]
                    assert len(cosets) * len(inner) == len(outer) and frozenset().union(*cosets) == outer
            is_chain = k is None or (k < h and is_normal(k, h) and is_normal(h, self.group))
            return is_chain and member in (k or h) and conjugate(x, member) not in (k or h)
        divisor = int(re.search(r"Take (\d+)", answer)[1])
        orders = sorted({len(h) for h in self.subgroups.values()})
        return len(self.group) % divisor == 0 and divisor not in orders and f"are {str(orders)[1:-1]}, and" in answer


class QuotientPage(Page):
    """The page for G/N. `whole` is G's own page, which has been proofread. A coset is held as a permutation."""

    name, identity, setting = "G/N", "N", " in G/N"
    smallest_names = [(60, 6), (80, 5), (100, 4)]  # Its boxes are wider.

    def __init__(self, text, whole, label):
        self.text, self.whole, self.normal = html.unescape(text), whole, whole.subgroups[label]
        self.image = onto_quotient(whole.group, self.normal)
        self.group = frozenset(self.image.values())
        self.check_opening(label)
        self.check_the_rest()

    def check_opening(self, label):
        whole, (above, below) = self.whole, self.text.split("<h2>Cosets</h2>")
        assert f"<h1>A quotient G/N of order {len(self.group)}</h1>" in above
        for pattern in 'id="generators">.*?<', "<li><b>.*":
            assert re.findall(pattern, above) == re.findall(pattern, whole.text)
        assert f'N is the normal subgroup <span id="normal">{label}</span>' in below
        names = collections.defaultdict(list)
        for name, x in whole.elements.items():
            names[self.image[x]].append(name)
        self.elements = {"N" if members[0] == "e" else f"{members[0]}N": coset for coset, members in names.items()}
        listed = re.findall(r"<li><b>(.*?)</b> = \{(.*?)\}</li>", below)
        assert listed == [(name, ", ".join(names[coset])) for name, coset in self.elements.items()]
        self.cosets = {name: whole.set_of(members) for name, members in listed}

    def check_labels(self):
        assert list(self.subgroups.items()) == [
            ("{N}" if h == self.normal != self.whole.group else f"{label}/N", {self.image[x] for x in h})
            for label, h in self.whole.subgroups.items()
            if h >= self.normal
        ]

    def check_answers(self, answers):
        whole, image = self.whole, self.image
        checks = [
            ("Show that N is normal", True, self.shows_normal),
            ("Multiply", True, self.multiplies_twice),
            ("“If x is not in N, then xN has the same order as x.”", any(map(self.changes_order, whole.group)), self.refutes_orders),
            ("“If xN and yN commute, then so do x and y.”", any(self.only_cosets_commute(x, y) for x in image for y in image), self.refutes_commuting),
        ]
        checks = [(words, check) for words, is_asked, check in checks if is_asked and 1 < len(self.group) < len(whole.group)]
        usual_count = len(answers) - len(checks)
        super().check_answers(answers[:usual_count])
        for (question, answer), (words, check) in zip(answers[usual_count:], checks, strict=True):
            assert words in question and check(question, answer), (question, answer)

    def changes_order(self, x):
        return x not in self.normal and len(distances([x])) != len(distances([self.image[x]]))

    def only_cosets_commute(self, x, y):
        return times(self.image[x], self.image[y]) == times(self.image[y], self.image[x]) and times(x, y) != times(y, x)

    def check_in_whole(self, text):
        """Checks equations in G, where a coset is the set of its members."""
        return self.whole.check_equations(text, {**{letter: {x} for letter, x in self.whole.by_letter.items()}, **self.cosets})

    def is_solved(self, question, answer):
        if not (m := re.fullmatch("Work out (.+) · (.+) from the cycles.*", question)):
            return super().is_solved(question, answer)
        self.check_in_whole(answer)
        x, y, result, coset = re.fullmatch(
            rf" Take (\S+) from {re.escape(m[1])}, and (\S+) from {re.escape(m[2])}\..* = (\S+)\.  That is in (\S+) = .*", answer
        ).groups()
        named, in_whole = self.whole.elements, answer[: answer.index("That is in")]
        return (
            self.whole.is_solved(f"Work out {x} · {y} from the cycles", in_whole)
            and all(named[member] in self.cosets[name] for member, name in [(x, m[1]), (y, m[2]), (result, coset)])
            and answer.endswith(f"so {m[1]} · {m[2]} = {coset}. ")
        )

    def shows_normal(self, _question, answer):
        self.check_in_whole(answer)
        whole = self.whole
        steps = [(x, whole.elements[h], whole.elements[undo]) for x, h, undo in re.findall(r"(\S+) · (\S+) · (\S+) = ", answer)]
        members = [h for h in whole.elements.values() if h in self.normal]
        inverses = [(x, whole.elements[undo]) for x, undo in re.findall(r"inverse of (\S+) is (\S+),", answer)]
        return inverses == [(letter, inverse(x)) for letter, x in whole.by_letter.items()] and steps == [
            (letter, h, undo) for letter, undo in inverses for h in members
        ]

    def multiplies_twice(self, question, answer):
        self.check_in_whole(answer)
        left, right = re.match(r"Multiply (\S+) by (\S+) twice", question).groups()
        shared_coset = re.search(r"Both results are in (\S+) = ", answer)[1]
        first, second = ([self.whole.elements[name] for name in names] for names in re.findall(r"gives (\S+) · (\S+) = (\S+)[,.]", answer))
        return (
            "N" not in (left, right)
            and (left != right or len(self.group) == 2)
            and first[0] != second[0]
            and first[1] != second[1]
            and all({x, y} <= self.cosets[name] for x, y, name in zip(first, second, [left, right, shared_coset]))
        )

    def refutes_orders(self, _question, answer):
        [x] = self.check_in_whole(answer)["x"]
        orders = [len(distances([x])), len(distances([self.image[x]]))]
        shown = re.findall(r"n G(?:/N)?, (.*?), so xN? has order (\d+)", answer)
        return self.changes_order(x) and [(len(powers.split(", ")), int(order)) for powers, order in shown] == [(n, n) for n in orders]

    def refutes_commuting(self, _question, answer):
        known = self.check_in_whole(answer)
        left, right = re.search(r"xN = (\S+) and yN = (\S+)\.", answer).groups()
        return self.only_cosets_commute(*known["x"], *known["y"]) and f"{left} · {right} = " in answer and f"{right} · {left} = " in answer
