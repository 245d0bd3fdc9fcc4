"""Sets of permutations to try, both chosen and drawn at random. Each is a list of arguments in cycles."""
import collections

from .groups import distances, forget_products, from_cycles, product, times, to_cycles

GREEK = "αβγδεζηθικλμνξοπρςστυφχψω"
CHOOSABLE = "abcdfghijklmnopqrstuvwxyz" + GREEK  # Only the identity may have e.


def cycle(points):
    return f"({' '.join(map(str, points))})"


def reflection(size, total):
    return to_cycles({i + 1: (total - i) % size + 1 for i in range(size)})


CASES = [
    ["()"],
    ["(1 2)"],
    ["(1 2 3)"],
    ["(1 2 3)", "(1 2)(3 4)"],  # A4
    ["(1 2 3 4 5)", "(1 2)(3 4)"],  # A5
    ["(1 2 3 4)(5 6 7 8)", "(1 5 3 7)(2 8 4 6)"],  # The quaternions
    ["(1 2 3 4)(5 6 7 8)", "(1 5 3 7)(2 8 4 6)", "(2 5 6)(4 7 8)"],  # SL(2, 3)
    ["(1 2 3 4 5 6 7 8)", "(2 4)(3 7)(6 8)"],  # Semidihedral
    ["(1 2)(3 4)", "(1 2 3)", "(5 6 7 8 9)"],  # A4 × C5
    ["(1 2 3 4)", "(1 2)", "(5 6)"],  # S4 × C2
    [cycle(range(1, 60))],
    [cycle(range(1, 61))],
    [cycle(range(1, 62))],
    [reflection(30, 0), reflection(30, 1)],  # Names of up to thirty letters
    ["(1 2)", "(3 4)", "(5 6)", "(7 8)", "(9 10)"],  # The most subgroups: 374
    ["(1 2)", "(3 4)", "(5 6)", "(7 8)", "(7 8 9)"],
    ["(1 2 3 4)", "(1 4 3 2)", "(1 3)(2 4)", "(1 2)(3 4)", "(1 4)(2 3)", "(1 3)", "(2 4)"],  # The seventh is h
    ["(1 2)"] * 25 + ["()", "(2 1000000000000)"],  # More generators than letters
]


def random_case(rng):
    def shuffled():
        points = rng.sample(range(1, 8), rng.randint(2, 5))
        return to_cycles(dict(zip(points, rng.sample(points, len(points)))))

    return [shuffled() for _ in range(rng.randint(1, 3))]


# Permutations that are drawn blindly nearly always make a tiny group or a vast one. So others are
# drawn from these groups, which are rich in subgroups of up to sixty elements.
SOURCES = [
    ["(1 2)", "(3 4)", "(5 6)"],
    ["(1 2 3 4)", "(1 2)"],  # S4
    ["(1 2 3 4 5)", "(1 2)"],  # S5
    ["(1 2)", "(1 3)(2 4)", "(1 5)(2 6)(3 7)(4 8)"],  # A Sylow 2-subgroup of S8
    ["(1 2)", "(1 2 3)", "(1 4 7)(2 5 8)(3 6 9)"],  # S3 wr C3
    ["(1 2)", "(1 2 3)", "(1 4)(2 5)(3 6)"],  # S3 wr C2
    ["(1 2 3 4)", "(1 5 9)(2 6 10)(3 7 11)(4 8 12)"],  # C4 wr C3
    ["(1 2 3 4 5)", "(2 5)(3 4)", "(1 6)(2 7)(3 8)(4 9)(5 10)"],  # D5 wr C2
    ["(1 2 3 4 5 6 7)", "(1 3)(2 6)(4 5)(7 8)"],  # The affine maps of the field of order 8
    ["(1 2 3 4)(5 6 7 8)", "(2 5 6)(4 7 8)", "(2 4)(5 8)(6 7)"],  # GL(2, 3)
]


def metacyclic(rng, order):
    """Generators with aᵐ = e, bⁿ = aᵗ and ba = aʳb. They multiply the points aⁱbʲ on the left."""
    shapes = [(m, order // m) for m in range(1, order + 1) if order % m == 0]
    m, n, r = rng.choice([(m, n, r) for m, n in shapes for r in range(1, m + 1) if (r**n - 1) % m == 0])
    t = rng.choice([t for t in range(m) if t * (r - 1) % m == 0])
    points = [(i, j) for i in range(m) for j in range(n)]
    a = {i + m * j + 1: (i + 1) % m + m * j + 1 for i, j in points}
    b = {i + m * j + 1: (i * r + t * (j == n - 1)) % m + m * ((j + 1) % n) + 1 for i, j in points}
    return [to_cycles(a), to_cycles(b)]


def draw_from_product(rng):
    """Two to four elements of a source times a small group, with their points renumbered."""
    drawn, free_points = [{} for _ in range(rng.randint(2, 4))], rng.sample(range(1, 100), 30)
    for factor in rng.choice(SOURCES), metacyclic(rng, rng.randint(1, 8)):
        generators, number = [from_cycles(text) for text in factor], collections.defaultdict(free_points.pop)
        for images in drawn:
            x = product(rng.choices(generators, k=rng.randint(0, 8)))
            images.update((number[point], number[image]) for point, image in sorted(x))
    return [to_cycles(images) for images in drawn]


def varied_cases(rng):
    """Groups of every order up to seventy. Those that would look isomorphic to an earlier one are dropped."""
    candidates = [draw_from_product(rng) for _ in range(2500)]
    candidates += [metacyclic(rng, order) for order in range(1, 71) for _ in range(20)]
    by_kind = {}
    for arguments in dict.fromkeys(map(tuple, candidates)):
        generators = [from_cycles(argument) for argument in arguments]
        if group := distances(generators, 70):
            square_roots = collections.Counter(times(x, x) for x in group)
            central = [x for x in group if all(times(x, g) == times(g, x) for g in generators)]
            by_kind.setdefault((len(group), len(central), *sorted(square_roots.values())), list(arguments))
        forget_products()
    # If the drawing goes stale, this says so.
    assert {order for order, *_ in by_kind} == set(range(1, 71))
    assert sum(12 < order <= 60 for order, *_ in by_kind) >= 150
    return list(by_kind.values())


def respelled(cycles, rng):
    """Writes a permutation in one of the ways that README.md allows."""
    images = dict(from_cycles(cycles))
    last, ways = max(images, default=1), [cycles, cycles.replace(" ", ","), cycles.replace(")(", ") (")]
    if last < 10:
        ways.append(cycles.replace(" ", ""))
    if last < 100:
        listed = [images.get(point, point) for point in range(1, last + 1)]
        ways += [" ".join(map(str, listed)), str(listed)]
    return rng.choice(ways)
