#!/usr/bin/env python3
"""Proofreads the built program's pages, lists and refusals, as a colleague would: from the printed text alone."""
import multiprocessing
import random
import re
import sys
import unicodedata

sys.dont_write_bytecode = True
from support.cases import CASES, random_case, respelled, varied_cases
from support.groups import center, commutator_subgroup, conjugate, distances, forget_products, from_cycles, is_normal
from support.pages import Page, QuotientPage
from support.program import output_of, page_of, run


def proofread_quotient(command, whole, label, typed):
    command, subgroup = [*command, "--quotient", typed], whole.subgroups[label]
    if is_normal(subgroup, whole.group):
        page = QuotientPage(page_of(command), whole, label)
        page.check()
        assert output_of([*command, "--normal"]) == page.normal_list()
    else:
        refused = run(command)
        assert (refused.returncode, refused.stdout) == (4, "") and f"{label} is not normal" in refused.stderr
        h, x, outside = (whole.elements[name] for name in re.search(r"it has . = (\S+), .* x = (\S+), .* = (\S+) is outside", refused.stderr).groups())
        assert h in subgroup and conjugate(x, h) == outside and outside not in subgroup


def choose_subgroups(whole, rng, is_thorough):
    """Labels to try, and how to type each: a normal subgroup, one that isn't, and if it's thorough, the special ones."""
    labels = {h: label for label, h in whole.subgroups.items()}
    normal = [label for h, label in labels.items() if is_normal(h, whole.group)]
    others = [label for label in whole.subgroups if label not in normal]
    for label in [rng.choice(normal[1:-1] or normal)] + rng.sample(others, min(1, len(others))):
        yield label, rng.choice([label, unicodedata.normalize("NFKC", label).strip("{}")])
    if is_thorough:
        yield from ((label, label) for label in (normal[0], normal[-1]))
        yield labels[center(whole.group)], rng.choice(["centre", "center"])
        yield labels[commutator_subgroup(whole.group)], "commutator"


def proofread(arguments, seed):
    rng = random.Random(seed)
    command = ["--seed", str(seed), *(respelled(argument, rng) for argument in arguments)]
    generators = [from_cycles(argument) for argument in arguments]
    if distances(generators) is None:
        refused = run(command)
        assert (refused.returncode, refused.stdout) == (1, ""), refused.stderr
    else:
        page = Page(page_of(command), generators)
        page.check()
        assert output_of([*command, "--normal"]) == page.normal_list()
        for label, typed in choose_subgroups(page, rng, is_thorough=arguments in CASES):
            proofread_quotient(command, page, label, typed)


def proofread_case(case):
    seed, arguments = case
    try:
        proofread(arguments, seed)
    except Exception as error:
        raise AssertionError(f"with seed {seed} and {arguments}") from error
    forget_products()


if __name__ == "__main__":
    rng = random.Random(1)
    cases = CASES + [random_case(rng) for _ in range(200)] + varied_cases(rng)
    with multiprocessing.Pool() as pool:
        for _ in pool.imap_unordered(proofread_case, enumerate(cases)):
            pass
