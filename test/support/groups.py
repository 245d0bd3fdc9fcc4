"""Arithmetic with permutations, which shares nothing with the program's.

A permutation is a frozenset of (point, image) pairs, and a group is a frozenset of permutations.
"""
import functools
import re

E = frozenset()


def from_cycles(text):
    cycles = [[int(point) for point in cycle.split()] for cycle in re.findall(r"\((.*?)\)", text)]
    return shared(frozenset(pair for c in cycles if len(c) > 1 for pair in zip(c, c[1:] + c[:1])))


def to_cycles(images):
    text, seen = "", set()
    for point in images:
        cycle = []
        while point not in seen:
            seen.add(point)
            cycle.append(str(point))
            point = images[point]
        text += f"({' '.join(cycle)})" if len(cycle) > 1 else ""
    return text or "()"


@functools.cache
def shared(x):
    """Makes equal permutations one object, which is much quicker to look up."""
    return x


@functools.cache
def times(x, y):
    left, right = dict(x), dict(y)
    images = ((p, left.get(right.get(p, p), right.get(p, p))) for p in {*left, *right})
    return shared(frozenset((p, image) for p, image in images if p != image))


@functools.cache
def inverse(x):
    return shared(frozenset((image, point) for point, image in x))


def forget_products():
    for cached in shared, times, inverse:
        cached.cache_clear()


def product(factors):
    return functools.reduce(times, factors, E)


def distances(generators, most=60):
    """The length of a shortest product for each element, or None if there are too many."""
    found, latest, length = {}, {E}, 0
    while latest:
        found.update((x, length) for x in latest)
        if len(found) > most:
            return None
        latest, length = {times(g, x) for x in latest for g in generators} - found.keys(), length + 1
    return found


def first_words(generators, lengths):
    """Each element's name, as generators' positions: the earliest of the shortest products."""
    words = {E: []}
    for x in sorted(lengths.keys() - {E}, key=lengths.get):
        rests = [times(inverse(g), x) for g in generators]
        words[x] = min([i] + words[rest] for i, rest in enumerate(rests) if lengths[rest] == lengths[x] - 1)
    return words


def prime_factor_count(n):
    return 0 if n == 1 else 1 + prime_factor_count(n // next(p for p in range(2, n + 1) if n % p == 0))


def conjugate(y, x):
    return product([y, x, inverse(y)])


def is_normal(inner, outer):
    return all(conjugate(x, h) in inner for x in outer for h in inner)


def all_subgroups(group):
    trivial = frozenset([E])
    found, waiting = {trivial}, [(trivial, [])]
    while waiting:
        subgroup, generators = waiting.pop()
        for x in group - subgroup:
            larger = frozenset(distances(generators + [x]))
            if larger not in found:
                found.add(larger)
                waiting.append((larger, generators + [x]))
    return found


def center(group):
    return frozenset(x for x in group if all(times(x, y) == times(y, x) for y in group))


def commutator_subgroup(group):
    return frozenset(distances({product([x, y, inverse(x), inverse(y)]) for x in group for y in group}))


def onto_quotient(group, normal):
    """What each element does to the left cosets. Those permutations make a copy of the quotient."""
    numbers = {}
    coset = {x: numbers.setdefault(frozenset(times(x, h) for h in normal), len(numbers)) for x in group}
    members = {number: x for x, number in coset.items()}
    images = {x: [(number, coset[times(x, y)]) for number, y in members.items()] for x in group}
    return {x: shared(frozenset((p, image) for p, image in images[x] if p != image)) for x in group}


def kind_of(group):
    if len(group) == 1:
        return "trivial"
    if any(len(distances([x])) == len(group) for x in group):
        return "cyclic"
    return "abelian" if center(group) == group else "nonabelian"
