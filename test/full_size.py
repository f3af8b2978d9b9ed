#!/usr/bin/env python3
"""Runs the built program on thousands of compounds and millions of recipes.

The answers are checked with Python's own fractions, so nothing here is shared with the program.
"""
import re
from fractions import Fraction

from common import as_recipes, compile_index, find, make_compounds, rng


def proportions(amounts):
    return [Fraction(amount) / sum(amounts) for amount in amounts]


def check_shares(recipe, answer, points):
    words = answer.split()
    names, shares = words[::2], [Fraction(word) for word in words[1::2]]
    assert names == sorted(set(names)) and [str(share) for share in shares] == words[1::2], answer
    assert min(shares) > 0 and sum(shares) == 1, answer
    mixed = [sum(share * points[name][k] for name, share in zip(names, shares)) for k in range(3)]
    assert mixed == proportions([Fraction(word) for word in recipe.split()]), (recipe, answer)


def check_percentages(answer, line):
    exact, words = answer.split(), line.split(" ")
    assert len(words) == len(exact) and words[::2] == exact[::2], (answer, line)
    assert all(re.fullmatch(r"(0|[1-9]\d*)\.\d\d%", word) for word in words[1::2]), line
    shown = [int(word[:-1].replace(".", "")) for word in words[1::2]]
    assert min(shown) > 0 and sum(shown) == 10000, line

    shares = [Fraction(word) * 10000 for word in exact[1::2]]
    nearest = [round(share) for share in shares]
    error = max(abs(count - share) for count, share in zip(shown, shares))
    if min(nearest) > 0 and sum(nearest) == 10000:
        assert error <= Fraction(1, 2), (answer, line)
    assert error < 1 or (sorted(shown) == [1, 1, 9998] and error < 2), (answer, line)


def check_nothing_below(names, points):
    """Solves for the chemical potentials of three compounds, and tries all the others on them."""
    rows = [points[name] for name in names]
    for k in range(3):
        pivot = rows.pop(next(i for i in range(k, 3) if rows[i][k] != 0))
        pivot = [x / pivot[k] for x in pivot]
        rows = [[x - row[k] * y for x, y in zip(row, pivot)] for row in rows]
        rows.insert(k, pivot)
    for name, point in points.items():
        assert point[3] >= sum(rows[k][3] * point[k] for k in range(3)), (name, names)


def try_map(compounds):
    compile_index(compounds)
    points = {name: proportions(counts) + [Fraction(e)] for name, (counts, e) in compounds.items()}

    # The forms are mixed, and then each fills whole batches. Last come the compounds' own recipes.
    forms = ["{:.6f}"] * 8 + ["{:.17f}", "{:.18e}"]
    recipes = [" ".join(form.format(rng.random()) for _ in range(3)) for form in forms * 1000]
    for form in ["{:.6f}", "{:.12f}", "{!r}", "{:.18e}", "{:.30f}"]:
        for _ in range(600):
            amounts = [rng.expovariate(1) for _ in range(3)]
            recipes.append(" ".join(form.format(amount / sum(amounts)) for amount in amounts))
    recipes += as_recipes(counts for counts, _ in compounds.values())
    answers = find(recipes)
    assert len(answers) == len(recipes)
    for recipe, answer in zip(recipes, answers):
        check_shares(recipe, answer, points)

    triangles = [answer.split()[::2] for answer in answers if len(answer.split()) == 6]
    for names in triangles[:20]:
        check_nothing_below(names, points)

    # A recipe that's on an edge names just the two ends.
    edges = [sorted(rng.sample(names, 2)) for names in triangles]
    on_edges = [[x + y for x, y in zip(compounds[p][0], compounds[q][0])] for p, q in edges]
    edge_answers = find(as_recipes(on_edges))
    assert [answer.split()[::2] for answer in edge_answers] == edges

    # That's over two million recipes.
    assert find(recipes * 140) == answers * 140

    percentages = find(recipes, "--percent")
    for answer, line in zip(answers, percentages, strict=True):
        check_percentages(answer, line)

    # And that's over a million.
    assert find(recipes * 60, "--percent") == percentages * 60


try_map(make_compounds(5000, largest_count=20, noise=0.3))
try_map(make_compounds(5000, largest_count=3333, noise=0))
try_map(make_compounds(20000, largest_count=300, noise=0))

floats = make_compounds(20000, largest_count=300, noise=0, form="{!r}")
floats["A"] = ((1, 0, 0), "5e-324")
floats["A-hcp"] = ((1, 0, 0), "1.7763568394002505e-15")
try_map(floats)

# A compound that's far above the rest changes nothing, however long its energy is.
index = compile_index(floats)
for energy in ["1e999", "7" * 1_000_000, "0." + "7" * 1_000_000]:
    assert compile_index({**floats, "high": ((1, 1, 1), energy)}) == index

# A bowl has the same triangles when all its differences are 1,000 places down.
bowl = make_compounds(20000, largest_count=300, noise=0)
deep = {
    name: (counts, f"-1.{'0' * 1000}{int(-Fraction(energy) * 10**17):017}")
    for name, (counts, energy) in bowl.items()
}
assert compile_index(deep) == compile_index(bowl)
