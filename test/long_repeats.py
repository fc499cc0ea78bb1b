#!/usr/bin/env python3
# Casts off 100,000 bars with repeats, plays through the printed plan, and checks each page's notes.
import os
import random
import re
import subprocess

# Each bar's text, and the seconds of rest at its start and its end.
SAMPLES = [("16*16", 0, 0), ("1", 0, 0), ("r2 4 4", 1, 0), ("4 r2.", 0, 1.5), ("R", 2, 2)]
WEIGHTS = [40, 30, 6, 6, 12]
NEEDED = 3

random.seed(1)
bars, order, text = [], [], "meter 4/4\ntempo 4 = 120\n"
while len(bars) < 100_000:
    start = len(bars)
    ending = start + random.randint(1, 150)
    end = ending + random.choice([0, 1, 3, 60])
    bars += random.choices(SAMPLES, WEIGHTS, k=end + 1 - start)
    order += [*range(start, end), *range(start, ending), end]
    written = [("[1 " if at == ending else "") + bars[at][0] for at in range(start, end)]
    text += f"|: {' | '.join(written)} :| {bars[end][0]}\n"

run = subprocess.run(
    [os.environ["PROGRAM"], "-"], input=text, capture_output=True, text=True, check=True
)
*lines, summary = run.stdout.splitlines()
page_of, shown = [], {}
for line in lines:
    if heading := re.fullmatch(r"Page (\d+): bars? (\d+)(?:-(\d+))?", line):
        assert int(heading[2]) == len(page_of) + 1, line
        page_of += [int(heading[1])] * (int(heading[3] or heading[2]) - len(page_of))
    elif not line.startswith("  line"):
        shown.setdefault(page_of[-1], []).append(line.strip())
assert len(page_of) == len(bars)

# The seconds that each turn has in all, and before the turn, each time that it's made.
made, left = {}, 0
for time, (bar, following) in enumerate(zip(order, order[1:])):
    left = bars[bar][2] + (left if bars[bar][0] == "R" else 0)
    if page_of[bar] // 2 == page_of[following] // 2:
        continue

    overleaf = 0
    for later in range(time + 1, len(order)):
        overleaf += bars[order[later]][1]
        if bars[order[later]][0] != "R":
            break

    made.setdefault((bar, following), []).append((max(left + overleaf, 0), left))
    left -= NEEDED

expected, hurried = {}, 0
for bar, following in sorted(made, key=lambda turn: (turn[0], turn[1] == turn[0] + 1)):
    free, before = map(min, zip(*made[bar, following]))
    if free < NEEDED:
        note = f"HURRIED TURN: {free:g} s available, {NEEDED} s needed"
        hurried += 1
    elif before < NEEDED:
        note = f"V.S. Turn at once: {free:g} s of rest, counting the next page"
    else:
        note = f"Turn: {free:g} s of rest"

    if following != bar + 1:
        way = "back" if following < bar else "on"
        note = f"After bar {bar + 1}, {way} to page {page_of[following]}. {note}"
    expected.setdefault(page_of[bar], []).append(note)

assert shown == expected
assert summary == f"{page_of[-1]:,} pages, {len(made):,} turns, {hurried} hurried"
assert len(run.stderr.splitlines()) == hurried
assert "back to page" in run.stdout and "on to page" in run.stdout and 0 < hurried < len(made)
