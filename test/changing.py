#!/usr/bin/env python3
"""Changes a real file of recipes in each way, while `find` is held up by a slow reader.

src/commands/inputs.tests tries every moment for a change, but can't give a file as standard input.
"""
import os
import subprocess

PROGRAM = os.environ["PROGRAM"]
COUNT = 300_000
OLD, NEW = b"0.125 0.75 0.125\n", b"0.5 0.25 0.25\n"

with open("magnets", "w") as file:
    file.write("Nd 1 0 0 0\nFe 0 1 0 0\nB 0 0 1 0\n")
    file.write("Nd2Fe14B 2 14 1 -0.06\nFeB 0 1 1 -0.38\nFe3B 0 3 1 -0.10\n")
subprocess.run([PROGRAM, "compile", "magnets", "index"], check=True)
ANSWER = subprocess.check_output([PROGRAM, "find", "index"], input=OLD)


def write(path, contents, mode="wb"):
    with open(path, mode) as file:
        file.write(contents)


def change_size(size):
    os.truncate("recipes", size)
    os.utime("recipes", (0, 0))


def rename_over():
    write("other", NEW * COUNT)
    os.rename("other", "recipes")


HARMFUL = {
    "lengthen": lambda: write("recipes", NEW * 500_000, "r+b"),
    "overwrite": lambda: write("recipes", b"0.500 0.25 0.250\n" * COUNT, "r+b"),
    "write anew": lambda: write("recipes", NEW * COUNT),
    "append": lambda: write("recipes", NEW, "ab"),
    "time alone": lambda: os.utime("recipes", ns=(0, 1_000_000_000)),
    "size alone": lambda: change_size(len(OLD) * COUNT - 3),
    "empty": lambda: change_size(0),
}
HARMLESS = {
    "rename over": rename_over,
    "move": lambda: os.rename("recipes", "moved"),
    "remove": lambda: os.remove("recipes"),
    "permissions": lambda: os.chmod("recipes", 0o600),
}

# The operands, how standard input is opened, how many of its lines were read already, and its name.
WAYS = [
    (["recipes"], "rb", 0, "recipes"),
    (["/dev/stdin"], "rb", 0, "/dev/stdin"),
    ([], "rb", 0, "standard input"),
    (["-"], "rb", 1, "standard input"),
    ([], "r+b", 0, "standard input"),
]


def start(arguments, mode="rb", skipped=0, cores=4):
    write("recipes", OLD * COUNT)
    os.utime("recipes", (0, 0))  # So any write changes the time, however coarse the clock is.
    with open("recipes", mode, buffering=0) as recipes:
        recipes.seek(len(OLD) * skipped)
        return subprocess.Popen(
            [PROGRAM, "find", *arguments],
            stdin=recipes,
            stdout=subprocess.PIPE,
            stderr=subprocess.PIPE,
            bufsize=0,
            env={**os.environ, "STET_CORES": str(cores)},  # Many more could read it all ahead.
        )


def outcome(process, change):
    """Makes the change once an answer is printed, and checks that they're all the old recipe's.

    Returns the exit code, the message and how many answers there were.
    """
    first = process.stdout.read(1)
    change()
    rest, message = process.communicate(timeout=60)
    answers = (first + rest).splitlines(keepends=True)
    assert set(answers) <= {ANSWER}, set(answers)
    return process.returncode, message.decode(), len(answers)


def changed(name):
    return 2, f'phasemap: "{name}" changed while it was being read\n'


for operands, mode, skipped, name in WAYS:
    for cores in [1, 4]:
        for what, change in {**HARMFUL, **HARMLESS}.items():
            ended = outcome(start(["index", *operands], mode, skipped, cores=cores), change)
            expected = changed(name) if what in HARMFUL else (0, "", COUNT - skipped)
            assert ended[: len(expected)] == expected, (operands, mode, cores, what, ended)

# Standard input is open from the start, so a change counts while find is still reading the index.
os.mkfifo("slow_index")
for skipped in [0, 1]:
    process = start(["slow_index"], skipped=skipped)
    with open("slow_index", "wb") as slow_index, open("index", "rb") as index:
        HARMFUL["write anew"]()
        slow_index.write(index.read())
    assert outcome(process, lambda: None) == (*changed("standard input"), 0)

# A file that has been read to its end is free to change, even by taking its own answers.
for cores in [1, 4]:
    write("recipes", OLD)
    with open("recipes", "ab") as recipes:
        environment = {**os.environ, "STET_CORES": str(cores)}
        subprocess.run([PROGRAM, "find", "index", "recipes"], stdout=recipes, env=environment, check=True)
    with open("recipes", "rb") as recipes:
        assert recipes.read() == OLD + ANSWER
