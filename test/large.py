#!/usr/bin/env python3
"""Runs the built program, $PROGRAM, on episodes of full size. It starts in an empty folder."""
import glob
import os
import random
import subprocess

WIDTH = 800


def artwork(height):
    """Upright bands, each of which brightens and darkens at its own pace."""
    rng = random.Random(1)
    bands = [(rng.uniform(0, 400), rng.uniform(1, 3)) for _ in range(WIDTH // 40)]
    fills = [bytes([20 + abs(phase - 200)]) * 40 for phase in range(400)]
    return [
        b"".join(fills[int(start + pace * y) % 400] for start, pace in bands)
        for y in range(height)
    ]


def report_on(folder, slices, sorted_as_text=False):
    os.mkdir(folder)
    for number, rows in enumerate(slices, 1):
        with open(f"{folder}/{number}.pgm", "wb") as file:
            file.write(b"P5 %d %d 255\n" % (WIDTH, len(rows)) + b"".join(rows))
    operands = sorted(glob.glob(f"{folder}/*.pgm")) if sorted_as_text else [folder]
    run = subprocess.run([os.environ["PROGRAM"], *operands], capture_output=True, text=True)
    assert run.returncode == 1, run
    return run.stdout


art = artwork(100 * 1280)
slices = [art[top : top + 1280] for top in range(0, len(art), 1280)]
slices[9] += slices[10][:37]
slices.insert(70, slices.pop(30))
report = report_on("long", slices)
assert report.startswith("100 slices, 128037 px tall. 4 suspect joins."), report
assert "overlap: 37 identical rows, at y=12800-12836 and again at y=12837-12873" in report, report
assert "Suggested moves\n  move long/71.pgm to just after long/30.pgm\n\n" in report, report

# A sound episode as a shell lists it, with gutters after slices 10, 99 and 100.
slices = [art[top : top + 1280] for top in range(0, len(art), 1280)]
for number in (10, 99, 100):
    slices[number - 1] += [b"\xff" * WIDTH] * 40
report = report_on("shell", slices, sorted_as_text=True)
counted = "".join(f"  shell/{number}.pgm\n" for number in range(1, 101))
assert report.endswith(f"counting order fits about as well or better\n{counted}"), report
assert "Suggested moves" not in report and "Likely order" not in report, report

# Very long gutters are the worst case for finding an overlap.
gutter = [b"\xff" * WIDTH] * 15000
report = report_on("tall", [gutter + art[:50] + gutter, gutter[:9] + art[:50] + gutter * 2])
assert "overlap: 15059 identical rows" in report, report
