#!/usr/bin/env python3
"""Runs `list` and `find --within` on 20,000 compounds and a million recipes.

Gaps and margins are checked with Python's own fractions, so nothing here is shared with the program.
"""
import math
import struct
from fractions import Fraction

from common import as_recipes, compile_index, find, make_compounds, rng, run


def read_triangles():
    """Returns the names of each triangle's corners. full_size.py checks that they're the lowest."""
    with open("index", "rb") as file:
        index = file.read()
    names, at = [], 16
    for _ in range(*struct.unpack_from("<I", index, 12)):
        (size,) = struct.unpack_from("<I", index, at + 6)
        names.append(index[at + 10 : at + 10 + size].decode())
        at += 10 + size
    (count,) = struct.unpack_from("<I", index, at)
    triangles = struct.iter_unpack("<3I", index[at + 4 : at + 4 + 12 * count])
    return [[names[corner] for corner in triangle] for triangle in triangles]


def rounded_up(number):
    return "%d.%06d" % divmod(math.ceil(number * 10**6), 10**6)


def check_list(compounds, energies, limit):
    rows = []
    answers = find(as_recipes(counts for counts, _ in compounds.values()))
    for name, answer in zip(compounds, answers):
        words = answer.split()
        mixed = sum(energies[each] * Fraction(share) for each, share in zip(words[::2], words[1::2]))
        gap = energies[name] - mixed
        word = "stable" if words == [name, "1"] else "above" if gap else "tied"
        rows.append((word != "stable", gap, name, f"{name} {word} {rounded_up(gap)} {answer}"))
    rows.sort()
    assert run("list", "index", timeout=10) == [row[3] for row in rows]
    within = [row[3] for row in rows if row[1] <= Fraction(limit)]
    assert run("list", "index", "--within", limit, timeout=10) == within


def dot(p, q):
    return p[0] * q[0] + p[1] * q[1] + p[2] * q[2]


def cross(p, q):
    return (p[1] * q[2] - p[2] * q[1], p[2] * q[0] - p[0] * q[2], p[0] * q[1] - p[1] * q[0])


def planes_touching(recipe, triangles, compounds, energies):
    """Yields the elements' energies on each plane, as three numerators and their denominator."""
    for names in triangles:
        p, q, r = (compounds[name][0] for name in names)
        lines = [cross(q, r), cross(r, p), cross(p, q)]
        area = dot(lines[0], p)
        if all(dot(line, recipe) * area >= 0 for line in lines):
            totals = [energies[name] * sum(compounds[name][0]) / area for name in names]
            plane = [dot(totals, column) for column in zip(*lines)]
            denominator = math.lcm(*(each.denominator for each in plane))
            yield [int(each * denominator) for each in plane], denominator


def check_margins(compounds, energies, limit):
    triangles = read_triangles()
    recipes = [(1, 0, 0), (0, 1, 0), (0, 5, 7), (11, 0, 3)]
    for names in rng.sample(triangles, 3):
        corners = [compounds[name][0] for name in names]
        recipes += [tuple(map(sum, zip(*corners[:count]))) for count in (1, 2, 3)]

    most, written = Fraction(limit), as_recipes(recipes)
    for recipe, answer, line in zip(recipes, find(written), find(written, "--within", limit)):
        near = {
            name: 0
            for name, (counts, _) in compounds.items()
            if name not in answer.split()[::2] and all(x or not y for x, y in zip(recipe, counts))
        }
        for plane, denominator in planes_touching(recipe, triangles, compounds, energies):
            for name in list(near):
                counts = compounds[name][0]
                height = energies[name] - Fraction(dot(plane, counts), denominator * sum(counts))
                near[name] = max(near[name], height)
                if height > most:
                    del near[name]
        order = sorted(near, key=lambda name: (near[name], name))
        note = "".join(f" {name} {rounded_up(near[name])}" for name in order)
        assert line == answer + (note and " #" + note), (recipe, line)


def check_a_million(compounds, limit):
    recipes = as_recipes([rng.randint(1, 10**6) for _ in range(3)] for _ in range(80_000))
    recipes += as_recipes(counts for counts, _ in compounds.values())
    lines = find(recipes * 10, "--within", limit)
    assert lines == lines[: len(recipes)] * 10
    assert [line.partition(" # ")[0] for line in lines[: len(recipes)]] == find(recipes)


def try_map(compounds, limit):
    compile_index(compounds)
    energies = {name: Fraction(energy) for name, (_, energy) in compounds.items()}
    check_list(compounds, energies, limit)
    check_margins(compounds, energies, limit)
    check_a_million(compounds, limit)


try_map(make_compounds(20000, largest_count=300, noise=0, form="{!r}"), "5e-5")

# Few are stable, many gaps tie, and two corners are too long for the heads.
few = make_compounds(20000, largest_count=20, noise=0.3, form="{:.3f}")
few["A"] = ((1, 0, 0), "-0." + "7" * 500)
few["B"] = ((0, 1, 0), "-1e-999")
try_map(few, "0.002")

# Every triangle has a corner at B, where half of the compounds are.
fan = {f"f{a}": ((a, 0, 10000 - a), f"{a * a}e-8") for a in range(10001)}
fan.update({f"B{k}": ((0, 1, 0), f"{k}e-3") for k in range(9999)})
try_map(fan, "1e-7")

# Each gap ties with many others, and rests on three very long energies.
tied = make_compounds(20000, largest_count=4, noise=0, form="1")
for name, size in [("A", 100_000), ("B", 90_000), ("C", 80_000)]:
    tied[name] = (tied[name][0], "0." + "".join(rng.choices("123456789", k=size)))
compile_index(tied)
assert len(run("list", "index", timeout=10)) == 20000
