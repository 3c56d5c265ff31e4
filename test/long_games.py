#!/usr/bin/env python3
"""Plays whole games against the built program, $PROGRAM, and compares their processor times."""
import os
import random
import re
import resource
import subprocess


def printed_pairs(question):
    output = subprocess.check_output([os.environ["PROGRAM"], "find", *question.split()], encoding="utf-8")
    return [tuple(map(int, pair)) for pair in re.findall(r"\((\d+),(\d+) (\d+),(\d+)\)", output)]


def time_game(question, pairs):
    """Plays the pairs in this order, and expects a draw."""
    with open("moves", "w") as moves:
        moves.writelines("{},{} reply {},{}\n".format(*pair) for pair in pairs)
    start, ending = resource.getrusage(resource.RUSAGE_CHILDREN).ru_utime, b""
    command = [os.environ["PROGRAM"], "play", *question.split()]
    with open("moves") as moves, subprocess.Popen(command, stdin=moves, stdout=subprocess.PIPE) as game:
        while piece := game.stdout.read(1 << 16):
            ending = ending[-100:] + piece[-100:]
    assert game.returncode == 0 and ending.endswith(b"has a cell in every winning placement.\n"), question
    return resource.getrusage(resource.RUSAGE_CHILDREN).ru_utime - start


def check(question, orders, spare_seconds=0):
    """Expects no order of the moves to take more than twice as long as another."""
    pairs = printed_pairs(question)
    seconds = {name: time_game(question, sorted(pairs, key=key)) for name, key in orders.items()}

    # A busy machine only ever adds time, so a slow game is timed twice.
    for name, key in orders.items():
        if seconds[name] > 1.5 * min(seconds.values()):
            seconds[name] = min(seconds[name], time_game(question, sorted(pairs, key=key)))
    assert max(seconds.values()) <= 2 * min(seconds.values()) + spare_seconds, f"{question}: {seconds}"


BY_ROWS = {"down": lambda pair: (pair[1], pair[0]), "up": lambda pair: (-pair[1], -pair[0])}
ANY_ORDER = {
    **BY_ROWS,
    "rightward": lambda pair: pair,
    "diagonally": lambda pair: (pair[0] + pair[1], pair[0]),
}

check("9-in-a-row --board 300x300", BY_ROWS)
rng = random.Random(1)
for shapes in rng.sample(["xx/xx", "xxxxx", "xxx/xxx", "xxxxxxxx", "12-in-a-row", "xxx/x.x/xxx xxxxxxx"], 3):
    check(f"{shapes} --board {rng.randint(12, 24)}x{rng.randint(2000, 3000)}", ANY_ORDER, spare_seconds=0.5)
