#!/usr/bin/env python3
"""Checks the pairs that the built program prints, as a reader would, and then plays against them."""
import os
import random
import re
import shlex
import subprocess


def run(arguments, moves=""):
    command = [os.environ["PROGRAM"], *shlex.split(arguments)]
    return subprocess.run(command, input=moves, capture_output=True, encoding="utf-8", check=True).stdout


def orientations(drawing):
    if drawing.endswith("-in-a-row"):
        length = int(drawing.split("-")[0])
        shapes = [[(i, i * slope) for i in range(length)] for slope in (0, 1)]
    else:
        rows = drawing.split("/")
        shapes = [[(x, y) for y, row in enumerate(rows) for x, c in enumerate(row) if c == "x"]]
    flips = [[(a * x, b * y) for x, y in shape] for shape in shapes for a in (1, -1) for b in (1, -1)]
    return flips + [[(y, x) for x, y in shape] for shape in flips]


def read_partners(output):
    """Lays out the printed pairs. A patch is repeated well beyond the cells that are checked."""
    patch = re.search(r"Each (\d+)x(\d+) patch", output)
    shifts = [(0, 0)]
    if patch:
        width, height = map(int, patch.groups())
        shifts = [(x, y) for x in range(-20 * width, 60, width) for y in range(-20 * height, 60, height)]
    partners = {}
    for pair in re.findall(r"\((-?\d+),(-?\d+) (-?\d+),(-?\d+)\)", output):
        x1, y1, x2, y2 = map(int, pair)
        for dx, dy in shifts:
            a, b = (x1 + dx, y1 + dy), (x2 + dx, y2 + dy)
            assert a != b and a not in partners and b not in partners, f"{a} or {b} is in two pairs"
            partners[a], partners[b] = b, a
    return partners


def spell(cell):
    return f"{cell[0]},{cell[1]}"


def check_replies(question, cells, placements, partners, builder, defender):
    """Asks for a reply on every line, good or bad, and works out what each line should be told."""
    rng, inside = random.Random(1), set(cells)
    is_board = "--board" in question
    choices = cells + [(-1, y) for _, y in cells[:5]]
    lines, expected = [], []
    for _ in range(2 * len(cells)):
        move = rng.choice(choices)
        partner = partners.get(move)
        reply = rng.choice([move, partner or move, rng.choice(choices), rng.choice(choices)])
        lines.append(f"{spell(move)} reply {spell(reply)}\n")
        if is_board and move not in inside:
            expected.append(f"{spell(move)} is off the board.")
        elif move in builder or move in defender:
            expected.append(f"{spell(move)} is taken.")
        elif is_board and reply not in inside:
            expected.append(f"{spell(reply)} is off the board.")
        elif reply in builder or reply in defender or reply == move:
            expected.append(f"{spell(reply)} is taken.")
        elif partner and partner not in defender and reply != partner:
            expected.append(f"The defender must answer {spell(move)} with its partner, {spell(partner)}.")
        else:
            expected.append(f"You take {spell(move)}, and the defender takes {spell(reply)}, as you asked.")
            builder, defender = builder | {move}, defender | {reply}
            placements = [placement for placement in placements if reply not in placement]
            if is_board and not placements:
                expected.append("It's a draw: the defender has a cell in every winning placement.")
                break
    else:
        expected.append(f"The pairing held for {sum(line.startswith('You') for line in expected)} moves.")

    game = run(f"play {question}", "".join(lines)).split("or quit.\n")[1]
    assert re.findall(r"^(?:You take|The|It's|\S+ is) .*", game, re.MULTILINE) == expected, question
    assert not any(placement <= builder for placement in placements)


def check(drawing, options, width, height, builder=(), defender=()):
    """Checks every placement within a rectangle, which is the whole board if there is one."""
    builder, defender = set(builder), set(defender)
    for player, stones in ("builder", builder), ("defender", defender):
        if stones:
            options += f" --{player} '" + " ".join(f"{x},{y}" for x, y in stones) + "'"
    cells = [(x, y) for x in range(width) for y in range(height)]
    inside = set(cells)
    placed = ({(x + dx, y + dy) for dx, dy in shape}
              for shape in orientations(drawing) for x in range(-9, width + 9) for y in range(-9, height + 9))
    placements = [placement for placement in placed if placement <= inside and not placement & defender]
    partners = read_partners(run(f"find {drawing} {options}"))
    assert placements and ("--board" not in options or set(partners) <= inside)
    assert not set(partners) & (builder | defender)
    for placement in placements:
        assert any(partners.get(cell) in placement for cell in placement), f"{placement} has no pair"

    check_replies(f"{drawing} {options}", cells, placements, partners, builder, defender)
    random.Random(1).shuffle(cells)
    game = run(f"play {drawing} {options}", "".join(f"{x},{y}\n" for x, y in cells))
    handicap = len(builder)
    for turn in re.findall(r"^You take .*", game, re.MULTILINE):
        move, *reply = [(int(x), int(y)) for x, y in re.findall(r"(-?\d+),(-?\d+)", turn)]
        if move in partners and partners[move] not in defender:
            assert reply == [partners[move]], turn
        builder.add(move)
        defender.update(reply)
    assert len(builder) > handicap and not builder & defender
    assert not any(placement <= builder for placement in placements)


check("5-in-a-row", "--board 5x5", 5, 5)
check("8-in-a-row", "--board 13x13", 13, 13)
check("8-in-a-row", "--board 14x14", 14, 14)
check("8-in-a-row", "--board 13x15", 13, 15)
check("8-in-a-row", "--board 11x19", 11, 19)
check("9-in-a-row", "--board 35x41", 35, 41)
check("9-in-a-row", "--board 19x21", 19, 21)
check("9-in-a-row", "--patch 8x8", 20, 20)
check("x.x.x.x.x", "", 20, 20)
check("xxxxx./....xx", "", 20, 20)
check(".x./xxx/.x.", "--patch 6x4", 20, 20)
check("8-in-a-row", "--board 14x15", 14, 15, defender=[(7, 7)])
check("9-in-a-row", "--board 35x41", 35, 41, builder=[(20, 20)], defender=[(2, 2), (21, 21), (34, 40)])
check("xxx/xxx", "--board 30x30", 30, 30, builder=[(4, 4), (15, 16), (22, 9)], defender=[(9, 9)])
