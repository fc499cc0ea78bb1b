#!/usr/bin/env python3
# Casts off 20,000 bars with the built program, and checks the rules on the saved pictures alone.
# Some bars in the second half are kept together.
import os
import random
import subprocess
from decimal import Decimal
from pathlib import Path
from xml.etree import ElementTree

# Each bar's text, the lengths of its notes and rests in 192ths, and the seconds of rest at its
# start and its end.
SAMPLES = [
    ("16*16", [12] * 16, 0, 0),
    ("8*8", [24] * 8, 0, 0),
    ("1", [192], 0, 0),
    ("3:2(8 8 8) 2.", [16, 16, 16, 144], 0, 0),
    ("64*16 4 4 r4", [3] * 16 + [48] * 3, 0, 0.5),
    ("r2 4 4", [96, 48, 48], 1, 0),
    ("4 r2.", [48, 144], 0, 1.5),
]
WEIGHTS = [40, 40, 20, 20, 10, 6, 6]
MINIMUM, RIGHT_MARGIN, NEEDED = Decimal("2.5"), 195, 2
STAVES, TOP_MARGIN, FOOT_MARGIN = 12, 15, 282
SPACE = Decimal("1.75")

random.seed(1)
bars = random.choices(SAMPLES, WEIGHTS, k=20_000)
setup = f"spacing {MINIMUM}\nturn {NEEDED}\nmeter 4/4\ntempo 4 = 120\n"
keeps = {at: random.choice([2, 3]) for at in range(10_000, len(bars) - 3, 7)}
kept_with_last = {at + later for at, count in keeps.items() for later in range(1, count)}
written = [(f"keep {keeps[at]}\n" if at in keeps else "") + bar[0] for at, bar in enumerate(bars)]
Path("part").write_text(setup + "\n".join(written))
run = subprocess.run(
    [os.environ["PROGRAM"], "part", "--out", "pages"], capture_output=True, text=True, check=True
)

pages = sorted(Path("pages").glob("page-*.svg"))
done = hurried = in_time = 0
for number, page in enumerate(pages, 1):
    ticks, turn, lines = [], None, {}
    for shape in ElementTree.parse(page).getroot():
        kind = shape.get("class")
        if kind == "number":
            assert shape.text == str(done + 1), f"{page}: bar {shape.text} follows {done}"
        elif kind in ("note", "rest"):
            ticks.append(Decimal(shape.get("x1")))
        elif kind == "final" and not ticks:
            assert done == len(bars), f"the closing double bar follows bar {done}"
            outer_edge = Decimal(shape.get("x1")) + Decimal(shape.get("stroke-width")) / 2
            assert edges[-1] + SPACE * Decimal("0.99") <= outer_edge <= RIGHT_MARGIN
        elif kind in ("bar", "final"):
            # The closing double bar's thin line is a tenth of a space into its own room.
            edges = ticks + [Decimal(shape.get("x1")) - (SPACE / 10 if kind == "final" else 0)]
            assert len(ticks) == len(bars[done][1]), f"bar {done + 1} has the wrong ticks"
            rooms = [b - a for a, b in zip(edges, edges[1:])]
            assert min(rooms) >= MINIMUM, f"bar {done + 1} is squeezed"
            assert edges[-1] <= RIGHT_MARGIN, f"bar {done + 1} is in the margin"
            top, bottom = Decimal(shape.get("y1")), Decimal(shape.get("y2"))
            assert TOP_MARGIN <= top and bottom <= FOOT_MARGIN, f"bar {done + 1} is off the page"
            assert top >= max(lines, default=0), f"bar {done + 1} is above the one before"
            assert top in lines or done not in kept_with_last, f"bar {done + 1} has left its group"
            lines.setdefault(top, set()).update(zip(bars[done][1], rooms))
            ticks, done = [], done + 1
        elif kind == "turn":
            turn = shape.text

    assert 1 <= len(lines) <= STAVES, f"{page} has {len(lines)} lines"
    for notes in map(sorted, lines.values()):
        for (length, room), (longer, its_room) in zip(notes, notes[1:]):
            assert length < longer and room < its_room, f"{page}: {notes}"

    if number % 2 == 0 or number == len(pages):
        assert turn is None, f"{page} isn't turned"
        continue

    free = bars[done - 1][3] + bars[done][2]
    if free < NEEDED:
        assert turn == f"HURRIED TURN: {free:g} s available, {NEEDED} s needed", f"{page}: {turn}"
        hurried += 1
    else:
        assert f" {free:g} s of rest" in turn, f"{page}: {turn}"
        in_time += 1

assert done == len(bars) and hurried > 0 and in_time > 0
assert len(run.stderr.splitlines()) == hurried
