#!/usr/bin/env python3
"""Checks that choosing letters changes only the letters in what the built program prints."""
import random
import re
import sys

sys.dont_write_bytecode = True
from support.cases import CASES, CHOOSABLE, GREEK, metacyclic, random_case, respelled
from support.program import run
from support.reading import TABLE_PART, table_parts, usual_letters

MARKS = GREEK[:19]  # With more generators than this, the usual letters are numbered.

# H1 is often not normal, so its refusal is compared too.
QUOTIENTS = [[], *(["--quotient", name] for name in ("centre", "commutator", "H1"))]


def choose_letters(count, rng):
    """A letter for each generator, or None to keep its usual one. No two come out the same."""
    usual = usual_letters(count)
    keeps = [i > 0 and rng.random() < 0.25 for i in range(count)]
    kept = {letter for letter, is_kept in zip(usual, keeps) if is_kept}
    likely = rng.choice(["xyh", "xyuvhn", "abc", "στω", ""])
    drawn = rng.sample(likely, len(likely)) + rng.sample(CHOOSABLE, len(CHOOSABLE))
    free = (letter for letter in dict.fromkeys(drawn) if letter not in kept)
    return [None if is_kept else next(free) for is_kept in keeps]


def unknowns_beside(in_use):
    x, y = next(pair for pair in ("xy", "uv", "pq", "XY") if not set(pair) & set(in_use))
    return {"x": x, "y": y, "h": next(h for h in "hnkZ" if h not in in_use)}


def in_one_part(page):
    """Joins the parts of the table, since the letters may change where it's split."""
    rows = [[pieces[0][0]] + [cell for piece in pieces for cell in piece[1:]] for pieces in zip(*table_parts(page))]
    return re.sub(" The columns are split into .*? parts.", "", TABLE_PART.sub("", page)), rows


def check_chosen_letters(options, written, rng):
    """With chosen letters, all that's printed has to be what's printed without them, letter for letter.

    The English has Latin letters too, so the names are found by running it with Greek ones, which are
    checked against the usual text too. That leaves x, y and h, in words of their own, as the unknowns.
    """
    chosen, usual = choose_letters(len(written), rng), usual_letters(len(written))

    def printed(letters):
        arguments = [f"{letter}{rng.choice(['=', ' = '])}{text}" if letter else text for letter, text in zip(letters, written)]
        done = run([*options, *arguments])
        return done.returncode, done.stdout + done.stderr

    marks = MARKS[: len(written)]
    code, marked = printed(marks)
    for letters in [None] * len(written), chosen:
        in_use = [letter or default for letter, default in zip(letters, usual)]
        unknowns = str.maketrans(unknowns_beside(in_use))
        expected = re.sub(r"(?<![\w<-])[xyh]+N?(?![a-z=0-9])", lambda word: word[0].translate(unknowns), marked)
        expected = expected.translate(str.maketrans(dict(zip(marks, in_use))))
        actual_code, actual = printed(letters)
        assert (actual_code, in_one_part(actual)) == (code, in_one_part(expected)), (letters, written, options)


if __name__ == "__main__":
    rng = random.Random(1)
    drawn = [random_case(rng) for _ in range(40)] + [metacyclic(rng, order) for order in range(2, 61, 2)]
    drawn += [(["(1 2 3 4)", "(1 3)"] * 10)[:count] for count in (6, 7, 9, 11, 19)]  # These reach h, k and n.
    # Each generator needs a Greek letter to mark it. test/run.sh has longer lists.
    for seed, arguments in enumerate(case for case in CASES + drawn if len(case) <= len(MARKS)):
        written = [respelled(argument, rng) for argument in arguments]
        for quotient in QUOTIENTS:
            for form in [], ["--normal"]:
                check_chosen_letters(["--seed", str(seed), *quotient, *form], written, rng)
