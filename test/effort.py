#!/usr/bin/env python3
"""Checks that the built program, $PROGRAM, stops at about its effort.

Work that the program fails to count only shows on a clock, so this goes by processor time.
"""
import itertools
import os
import random
import re
import resource
import subprocess


def processor_seconds():
    usage = resource.getrusage(resource.RUSAGE_CHILDREN)
    return usage.ru_utime + usage.ru_stime


def check(arguments, effort, seconds):
    """Expects an answer within the time, and within twice the mask tests that are allowed."""
    label = f"{' '.join(word[:30] for word in arguments[:2] + arguments[2:][-6:])} --effort {effort}"
    command = [os.environ["PROGRAM"], *arguments, "--effort", str(effort)]
    start = processor_seconds()
    try:
        result = subprocess.run(command, capture_output=True, timeout=10 + 4 * seconds)
    except subprocess.TimeoutExpired:
        raise SystemExit(f"{label}: was stopped, long after its {seconds:.1f} s") from None
    taken = processor_seconds() - start
    assert result.returncode in (0, 1, 3), f"{label}: {result.stderr}"
    assert taken <= seconds, f"{label}: took {taken:.1f} s, and not {seconds:.1f} s"
    if arguments[0] == "find":
        tests = int(re.search(rb"([\d,]+) mask tests", result.stdout)[1].replace(b",", b""))
        assert tests <= 2 * effort * 1_000_000, f"{label}: made {tests:,} mask tests"


def family(pattern):
    """Returns every drawing that has a cell or a gap in place of each question mark."""
    choices = itertools.product("x.", repeat=pattern.count("?"))
    return [pattern.replace("?", "{}").format(*choice) for choice in choices]


def block(side):
    return "/".join(["x" * side] * side)


def random_shapes(rng, count):
    """They have equally many cells, so none contains another."""
    side = rng.choice([5, 6, 9, 14])
    size = rng.choice([6, 9, side * side // 2, side * side - 5])
    drawings = []
    for _ in range(count):
        cells = "".join(rng.sample("x" * size + "." * (side * side - size), side * side))
        drawings.append("/".join(re.findall("." * side, cells)))
    return drawings[:500_000 // len(drawings[0])]  # The system limits a command's length.


def check_many_shapes(rng):
    for command, count in itertools.product(["find", "openings"], [10, 100, 300, 1000, 4000, 16_000]):
        side = rng.choice([14, 19, 60, 300])
        areas = [f"--board {side}x{side}"] + ([f"--patch {side}x{side}", ""] if command == "find" else [])
        options = f"{rng.choice(areas)} --turns {rng.choice(['all', 'all', 'rotations', 'fixed'])}"
        check([command, *random_shapes(rng, count), *options.split()], effort=100, seconds=5)


def random_stones(rng, side, layout, builder_share):
    """Returns the options that place thousands of stones. The builder's are too sparse to win."""
    if layout == "scattered":
        cells = [divmod(cell, side) for cell in rng.sample(range(side * side), rng.choice([3000, 20_000]))]
    else:
        cells = list(itertools.product(range(0, side, side // 90), repeat=2))
    owners = {cell: "--builder" if rng.random() < builder_share else "--defender" for cell in cells}
    if layout == "filled top":
        owners.update(dict.fromkeys(itertools.product(range(side), range(20)), "--defender"))
    options = []
    for player in ("--builder", "--defender"):
        words = [f"{x},{y}" for (x, y), owner in owners.items() if owner == player]
        for start in range(0, len(words), 5000):
            options += [player, " ".join(words[start:start + 5000])]
    return options


def check_many_stones(rng):
    layouts = ["scattered", "lattice", "filled top"]
    for command, layout, share in itertools.product(["find", "openings"], layouts, [0, 0.5, 1]):
        for shapes in ([f"{rng.choice([12, 100, 250])}-in-a-row"], [block(rng.choice([4, 20, 60]))],
                       random_shapes(rng, 20)):
            side = rng.choice([400, 1000])
            stones = random_stones(rng, side, layout, share)
            check([command, *shapes, "--board", f"{side}x{side}", *stones], effort=100, seconds=5)


check(["openings", *family("xxxx/????/????/xxx"), "--board", "19x19"], effort=100, seconds=5)
check_many_shapes(random.Random(1))

lattice = " ".join(f"{x},{y}" for x in range(0, 991, 11) for y in range(0, 991, 11))
check(["find", "100-in-a-row", "--board", "1000x1000", "--builder", lattice], effort=300, seconds=5)
check(["find", block(20), "--board", "1000x1000", "--builder", lattice], effort=100, seconds=5)
check_many_stones(random.Random(1))
