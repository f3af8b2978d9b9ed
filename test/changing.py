#!/usr/bin/env python3
"""Changes a real file of recipes while `find` is held up by a slow reader."""
import os
import subprocess

PROGRAM = os.environ["PROGRAM"]
COUNT = 300_000
OLD, NEW = b"0.125 0.75 0.125\n", b"0.5 0.25 0.25\n"

with open("magnets", "w") as file:
    file.write("Nd 1 0 0 0\nFe 0 1 0 0\nB 0 0 1 0\n")
    file.write("Nd2Fe14B 2 14 1 -0.06\nFeB 0 1 1 -0.38\nFe3B 0 3 1 -0.10\n")
subprocess.run([PROGRAM, "compile", "magnets", "index"], check=True)
ANSWER = subprocess.check_output([PROGRAM, "find", "index"], input=OLD)


def write(path, contents, mode="wb"):
    with open(path, mode) as file:
        file.write(contents)


def find_during(change):
    """Returns the exit code, the message and how many answers there were, which all must be OLD's."""
    write("recipes", OLD * COUNT)
    os.utime("recipes", (0, 0))  # So any write changes the time, however coarse the clock is.
    process = subprocess.Popen(
        [PROGRAM, "find", "index", "recipes"],
        stdout=subprocess.PIPE,
        stderr=subprocess.PIPE,
        bufsize=0,
        env={**os.environ, "STET_CORES": "4"},  # With many more, it could read the whole file ahead.
    )
    first = process.stdout.read(1)
    change()
    rest, message = process.communicate(timeout=60)
    answers = (first + rest).splitlines(keepends=True)
    assert set(answers) == {ANSWER}, set(answers)
    return process.returncode, message.decode(), len(answers)


def changed(name):
    return 2, f'phasemap: "{name}" changed while it was being read\n'


assert find_during(lambda: write("recipes", NEW * 500_000, "r+b"))[:2] == changed("recipes")
