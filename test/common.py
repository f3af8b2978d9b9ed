"""What full_size.py and near.py have in common: making a list, compiling it and running `find`."""
import os
import random
import subprocess

PROGRAM = os.environ["PROGRAM"]
rng = random.Random(1)


def run(*arguments, timeout):
    return subprocess.check_output([PROGRAM, *arguments], text=True, timeout=timeout).splitlines()


def make_compounds(size, largest_count, noise, form="{:.17f}"):
    """Returns each name's counts and energy. With no noise, nearly every compound is stable."""
    compounds = {"A": ((1, 0, 0), "0"), "B": ((0, 1, 0), "0"), "C": ((0, 0, 1), "0")}
    while len(compounds) < size:
        counts = tuple(rng.randint(0, largest_count) * (rng.random() > 0.05) for _ in range(3))
        if sum(counts) > 0:
            bowl = sum((count / sum(counts)) ** 2 for count in counts) - 1
            compounds[f"c{len(compounds)}"] = (counts, form.format(bowl + noise * rng.random()))
    return compounds


def compile_index(compounds):
    """Returns the index's map. Each list takes well under a second, unless every energy is long."""
    with open("compounds", "w") as file:
        for name, (counts, energy) in compounds.items():
            print(name, *counts, energy, file=file)
    run("compile", "compounds", "index", timeout=20)
    with open("index", "rb") as file, open("compounds", "rb") as source:
        index, text = file.read(), source.read()
    assert index[:-4].endswith(len(text).to_bytes(8, "little") + text)
    return index[: -12 - len(text)]


def as_recipes(formulas):
    return ["%d %d %d" % tuple(counts) for counts in formulas]


def find(recipes, *options):
    with open("recipes", "w") as file:
        file.write("".join(recipe + "\n" for recipe in recipes))
    return run("find", "index", "recipes", *options, timeout=60)
