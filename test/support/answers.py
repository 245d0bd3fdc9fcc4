"""Checks that a page sets just the exercises that it should, and that each worked answer is right."""
import functools
import re

from .groups import E, center, conjugate, distances, from_cycles, inverse, is_normal, product, times
from .reading import letters


class Answers:
    """The exercises on a page whose elements and subgroups have been checked."""

    def __init__(self, page):
        self.page, self.group, self.named = page, page.group, page.elements

    def check(self):
        text = self.page.text
        questions = re.search(f'<ol class="questions">(.*?)</ol>|<p>{self.page.name} is too small', text, re.S)[1] or ""
        answers = re.findall('<li><p class="asked">(.*?)</p>(.*?)</li>', text)
        assert [question for question, _ in answers] == re.findall("<li>(.*?)</li>", questions)
        for (question, answer), (pattern, check) in zip(answers, self.expected(), strict=True):
            asked = re.fullmatch(pattern, question)
            assert asked and check(asked, re.sub("</?p>", " ", answer)), (pattern, question, answer)

    def expected(self):
        """A pattern for each question that has to be set, in order, and a check of its match and its answer."""
        for pattern, has_a_point, check in self.calculations():
            if has_a_point:
                yield pattern, check
        for statement, is_true, check in self.statements():
            if not is_true:
                yield re.escape(f"Find a counterexample in {self.page.name} to this statement: “{statement}”"), check

    def calculations(self):
        """Each kind of question, whether this group has anything to ask it about, and the check of its answer."""
        group, setting, cyclic = self.group, self.page.setting, [distances([x]).keys() for x in self.group]
        has_two_apart = any(not (h <= k or k <= h) for h in cyclic for k in cyclic)
        has_proper_subgroup = len(self.page.subgroups) > 2
        yield rf"Work out (\S+) · (\S+){setting} from the cycles, .*", len(group) > 1, self.multiplies
        yield rf"Find the order and the inverse of x = (\S+){setting}\.", len(group) > 1, self.finds_order
        yield rf"Solve .* for x{setting}\.", len(group) > 3, self.solves
        yield rf"Which subgroup do (\S+) and (\S+) generate{setting}\?", has_two_apart, self.generates
        yield rf"List the left cosets of H = \S+ in {self.page.name}\. Is H normal\?", has_proper_subgroup, self.lists_cosets
        yield rf"Find the centralizer .* of x = (\S+){setting}\.", center(group) != group, self.finds_class

    def statements(self):
        """Each statement, whether it's true of this group, and the check of a counterexample to it."""
        group, subgroups = self.group, set(self.page.subgroups.values())
        g, e = self.page.name, self.page.identity
        normal = {h for h in subgroups if is_normal(h, group)}
        roots = [x for x in group if times(x, x) == E]
        orders = {len(h) for h in subgroups}
        yield "xy = yx for all x and y.", center(group) == group, self.refutes_commuting
        yield "If x² = y², then x = y.", len({times(x, x) for x in group}) == len(group), self.refutes_unique_roots
        yield (
            f"If x² = {e} and y² = {e}, then (xy)² = {e}.",
            all(times(x, y) in roots for x in roots for y in roots),
            self.refutes_closed_involutions,
        )
        yield (
            "The union of two subgroups is a subgroup.",
            all(h | k in subgroups for h in subgroups for k in subgroups),
            self.refutes_closed_unions,
        )
        yield "Every subgroup is normal.", normal == subgroups, self.refutes_all_normal
        yield (
            f"If K is normal in H, and H is normal in {g}, then K is normal in {g}.",
            not any(k < h and is_normal(k, h) for k in subgroups - normal for h in normal),
            self.refutes_transitivity,
        )
        yield (
            f"Every divisor of the order of {g} is the order of a subgroup.",
            all(n in orders for n in range(1, len(group) + 1) if len(group) % n == 0),
            self.refutes_converse_of_lagrange,
        )

    def value(self, term, known):
        """Works out one side of an equation, as a set: an element is a set of one."""
        if term.startswith("{"):
            return self.page.set_of(term)
        if re.fullmatch(r"(\([0-9 ]*\))+", term):
            return {from_cycles(term)}
        if " · " in term:
            factors = [self.value(factor, known) for factor in term.split(" · ")]
        elif re.match(r"\(?[xy]", term):
            factors = [known[letter] for letter in letters(term)]
        elif term in self.named:
            return {self.named[term]}
        else:
            return {**self.page.subgroups, **known}[term]
        return functools.reduce(lambda xs, ys: {times(x, y) for x in xs for y in ys}, factors)

    def check_equations(self, text, given=()):
        """Checks each chain such as xy = a · b = ab. The first to start with x, y, H or K defines it."""
        known = dict(given)
        factor = r"(?:\{.*?\}|(?:\([0-9 ]*\))+|[a-zA-Z()/⁰¹²³⁴-⁹₀-₉]+)"
        term = f"{factor}(?: · {factor})*"
        for chain in re.findall(f"{term}(?: = {term})+", text):
            first, *rest = chain.split(" = ")
            if first in "xyHK" and first not in known:
                known[first] = self.value(rest[0], known)
            assert all(self.value(other, known) == self.value(first, known) for other in rest), chain
        return known

    def multiplies(self, asked, answer):
        return self.follows_each_point(asked[1], asked[2], answer)

    def follows_each_point(self, left, right, answer):
        self.check_equations(answer)
        x, y = dict(self.named[left]), dict(self.named[right])
        journeys = [f"{p} ↦ {y.get(p, p)} ↦ {x.get(y.get(p, p), y.get(p, p))}" for p in sorted({*x, *y})]
        return f" {', '.join(journeys)}. " in answer and f"So {left} · {right} = " in answer

    def finds_order(self, asked, answer):
        self.check_equations(asked[0] + answer)
        x = self.named[asked[1]]
        order, undo = re.search(r"order is (\d+), and the inverse is .* = (.+)\.", answer).groups()
        steps = re.search(rf"until {self.page.identity} appears: (.*?)\. ", answer)[1].split(", ")
        return (
            [len(letters(step.split(" = ")[0])) for step in steps] == list(range(1, int(order) + 1))
            and int(order) == len(distances([x]))
            and self.named[undo] == inverse(x)
        )

    def solves(self, asked, answer):
        """The answer comes first, so that its x is put into the question's equation."""
        return "x" in self.check_equations(answer + asked[0])

    def generates(self, asked, answer):
        lengths = distances([self.named[asked[1]], self.named[asked[2]]])
        rounds = re.search("This gives (.*); then nothing new", answer)[1].split("; then ")
        label, order = re.search(r"generate (\S+), of order (\d+)", answer).groups()
        listed = {x: i for i, names in enumerate([self.page.identity] + rounds) for x in self.page.set_of(names)}
        return listed == lengths and self.page.subgroups[label] == set(lengths) and int(order) == len(lengths)

    def lists_cosets(self, asked, answer):
        group, h = self.group, self.check_equations(asked[0] + answer)["H"]
        cosets = [self.page.set_of(names) for names in re.findall(r"· H = (\{.*?\})", answer)]
        if odd_one := re.search(r"But H · (\S+) = ", answer):
            assert {conjugate(self.named[odd_one[1]], x) for x in h} != h
        return (
            f"{len(group)} / {len(h)} = {len(cosets)} of" in answer
            and are_all_cosets(cosets, h, group)
            and ("H is normal." in answer) == is_normal(h, group) == (odd_one is None)
        )

    def finds_class(self, asked, answer):
        group, named, x = self.group, self.named, self.named[asked[1]]
        pattern = r"at (\{.*\}), so the centralizer is (\S+)\..* are (.*?)\. .*y = (.*) in turn.*\{(.*)\}"
        members, label, count, ys, conjugates = re.search(pattern, answer).groups()
        commuting, whole_class = {y for y in group if conjugate(y, x) == x}, {conjugate(y, x) for y in group}
        return (
            self.page.set_of(members) == self.page.subgroups[label] == commuting
            and count == f"{len(group)} / {len(commuting)} = {len(whole_class)}"
            and [conjugate(named[y], x) for y in ys.split(", ")] == [named[z] for z in conjugates.split(", ")]
            and self.page.set_of(conjugates) == whole_class
        )

    def taken_pair(self, answer):
        """Checks the answer's equations, and returns the elements that it takes for x and y."""
        known = self.check_equations(answer)
        [x], [y] = known["x"], known["y"]
        return x, y

    def refutes_commuting(self, _asked, answer):
        x, y = self.taken_pair(answer)
        return times(x, y) != times(y, x)

    def refutes_unique_roots(self, _asked, answer):
        x, y = self.taken_pair(answer)
        return x != y and times(x, x) == times(y, y)

    def refutes_closed_involutions(self, _asked, answer):
        x, y = self.taken_pair(answer)
        return times(x, x) == times(y, y) == E != product([x, y, x, y])

    def refutes_closed_unions(self, _asked, answer):
        known = self.check_equations(answer)
        names = re.search(r"has (\S+) from H and (\S+) from K.*But \1 · \2 =", answer).groups()
        x, y = (self.named[name] for name in names)
        return x in known["H"] and y in known["K"] and times(x, y) not in known["H"] | known["K"]

    def refutes_all_normal(self, _asked, answer):
        return self.shows_not_normal(self.check_equations(answer)["H"], answer)

    def refutes_transitivity(self, _asked, answer):
        known = self.check_equations(answer)
        k, h = known["K"], known["H"]
        return (
            k < h
            and self.shows_normal_in(k, h, "K is normal in H: its cosets there are K itself", answer)
            and self.shows_normal_in(h, self.group, f"H is normal in {self.page.name}: its cosets there are H itself", answer)
            and self.shows_not_normal(k, answer)
        )

    def shows_normal_in(self, inner, outer, opening, answer):
        others = re.findall(r"\{.*?\}", re.search(rf"{opening}(.*?)\. ", answer)[1])
        return is_normal(inner, outer) and are_all_cosets([inner, *map(self.page.set_of, others)], inner, outer)

    def shows_not_normal(self, subgroup, answer):
        x, member = (self.named[name] for name in re.search(r"coset (\S+) · . has \1 · (\S+) =", answer).groups())
        return member in subgroup and conjugate(x, member) not in subgroup

    def refutes_converse_of_lagrange(self, _asked, answer):
        self.check_equations(answer)
        divisor = int(re.search(r"Take (\d+)", answer)[1])
        orders = sorted({len(h) for h in self.page.subgroups.values()})
        return len(self.group) % divisor == 0 and divisor not in orders and f"are {str(orders)[1:-1]}, and" in answer


def are_all_cosets(cosets, inner, outer):
    return len(cosets) * len(inner) == len(outer) and frozenset().union(*cosets) == outer


class QuotientAnswers(Answers):
    """The exercises on G/N. Those that look inside the cosets are checked in G."""

    def __init__(self, page):
        super().__init__(page)
        self.whole, self.in_whole = page.whole, Answers(page.whole)

    def expected(self):
        yield from super().expected()
        members = self.whole.group
        if not 1 < len(self.group) < len(members):
            return
        yield "Show that N is normal.*", self.conjugates_by_generators
        yield r"Multiply (\S+) by (\S+) twice.*", self.multiplies_twice
        opening = "Find a counterexample to this statement: "
        if any(map(self.changes_order, members)):
            yield re.escape(f"{opening}“If x is not in N, then xN has the same order as x.”"), self.refutes_kept_orders
        if any(self.only_cosets_commute(x, y) for x in members for y in members):
            yield re.escape(f"{opening}“If xN and yN commute, then so do x and y.”"), self.refutes_lifted_commuting

    def changes_order(self, x):
        return x not in self.page.normal and len(distances([x])) != len(distances([self.page.image[x]]))

    def only_cosets_commute(self, x, y):
        left, right = self.page.image[x], self.page.image[y]
        return times(left, right) == times(right, left) and times(x, y) != times(y, x)

    def check_in_whole(self, text):
        """Checks equations in G, where a coset is the set of its members."""
        generators = {letter: {x} for letter, x in self.whole.by_letter.items()}
        return self.in_whole.check_equations(text, {**generators, **self.page.cosets})

    def multiplies(self, asked, answer):
        self.check_in_whole(answer)
        left, right = asked.groups()
        pattern = rf" Take (\S+) from {re.escape(left)}, and (\S+) from {re.escape(right)}\..* = (\S+)\.  That is in (\S+) = .*"
        x, y, result, coset = re.fullmatch(pattern, answer).groups()
        placed = [(x, left), (y, right), (result, coset)]
        return (
            self.in_whole.follows_each_point(x, y, answer[: answer.index("That is in")])
            and all(self.whole.elements[member] in self.page.cosets[name] for member, name in placed)
            and answer.endswith(f"so {left} · {right} = {coset}. ")
        )

    def conjugates_by_generators(self, _asked, answer):
        self.check_in_whole(answer)
        named = self.whole.elements
        steps = [(x, named[h], named[undo]) for x, h, undo in re.findall(r"(\S+) · (\S+) · (\S+) = ", answer)]
        members = [h for h in named.values() if h in self.page.normal]
        inverses = [(x, named[undo]) for x, undo in re.findall(r"inverse of (\S+) is (\S+),", answer)]
        return (
            inverses == [(letter, inverse(x)) for letter, x in self.whole.by_letter.items()]
            and steps == [(letter, h, undo) for letter, undo in inverses for h in members]
        )

    def multiplies_twice(self, asked, answer):
        self.check_in_whole(answer)
        left, right = asked.groups()
        shared_coset = re.search(r"Both results are in (\S+) = ", answer)[1]
        products = re.findall(r"gives (\S+) · (\S+) = (\S+)[,.]", answer)
        first, second = ([self.whole.elements[name] for name in names] for names in products)
        return (
            "N" not in (left, right)
            and (left != right or len(self.group) == 2)
            and first[0] != second[0]
            and first[1] != second[1]
            and all({x, y} <= self.page.cosets[name] for x, y, name in zip(first, second, [left, right, shared_coset]))
        )

    def refutes_kept_orders(self, _asked, answer):
        [x] = self.check_in_whole(answer)["x"]
        orders = [len(distances([x])), len(distances([self.page.image[x]]))]
        shown = re.findall(r"n G(?:/N)?, (.*?), so xN? has order (\d+)", answer)
        counts = [(len(powers.split(", ")), int(order)) for powers, order in shown]
        return self.changes_order(x) and counts == [(order, order) for order in orders]

    def refutes_lifted_commuting(self, _asked, answer):
        known = self.check_in_whole(answer)
        left, right = re.search(r"xN = (\S+) and yN = (\S+)\.", answer).groups()
        return (
            self.only_cosets_commute(*known["x"], *known["y"])
            and f"{left} · {right} = " in answer
            and f"{right} · {left} = " in answer
        )
