#!/usr/bin/env python3
"""Asks the built program, $PROGRAM, the inventor's whole survey. Checks each verdict, and times it."""
import os
import subprocess
import time

FOUND, NO_PAIRING = 0, 1

# The widest square board on which a line of each length has a pairing.
WIDEST_DEFENDED = {5: 5, 6: 7, 7: 10, 8: 14, 9: 19}
OBLONGS = {"13x14": FOUND, "13x15": FOUND, "12x16": FOUND, "11x19": FOUND,
           "12x19": NO_PAIRING, "14x15": NO_PAIRING}

# The pentominoes L, Y and N, and the hexomino Snaky.
UNDEFENDED = {"xx/x./x./x.", "x./xx/x./x.", "x./x./xx/.x", "x./x./x./xx/.x"}


def standard_form(cells):
    flips = [[(a * x, b * y) for x, y in cells] for a in (1, -1) for b in (1, -1)]
    forms = []
    for form in flips + [[(y, x) for x, y in flip] for flip in flips]:
        left, top = map(min, zip(*form))
        forms.append(tuple(sorted((x - left, y - top) for x, y in form)))
    return min(forms)


def polyominoes(size):
    if size == 1:
        return [((0, 0),)]
    grown = ({*cells, (x + dx, y + dy)} for cells in polyominoes(size - 1)
             for x, y in cells for dx, dy in ((1, 0), (0, 1), (-1, 0), (0, -1)))
    return sorted({standard_form(cells) for cells in grown if len(cells) == size})


def drawing(cells):
    right, bottom = map(max, zip(*cells))
    return "/".join("".join(".x"[(x, y) in cells] for x in range(right + 1)) for y in range(bottom + 1))


def questions():
    for length, widest in WIDEST_DEFENDED.items():
        for side in range(length, 20):
            yield f"{length}-in-a-row --board {side}x{side}", FOUND if side <= widest else NO_PAIRING
    for size, verdict in OBLONGS.items():
        yield f"8-in-a-row --board {size}", verdict
    for shape in map(drawing, polyominoes(5) + polyominoes(6) + polyominoes(7)):
        for area in ("--board 8x8", "--board 19x19", ""):
            yield f"{shape} {area}", NO_PAIRING if shape in UNDEFENDED else FOUND
    for area in ("--patch 8x8", "", "--board 3000x3000"):
        yield f"9-in-a-row {area}", FOUND


def ask(question):
    """Returns the exit code, and reads the whole answer through a pipe."""
    command = [os.environ["PROGRAM"], "find", *question.split()]
    with subprocess.Popen(command, stdout=subprocess.PIPE, bufsize=0) as process:
        while process.stdout.read(1 << 16):
            pass
    return process.returncode


survey = list(questions())
assert len(survey) == 539
start = time.monotonic()
for question, verdict in survey:
    assert ask(question) == verdict, question
print(f"{len(survey)} questions took {time.monotonic() - start:.3f} s")
