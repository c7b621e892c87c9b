#!/usr/bin/env python3
"""Runs the built program, $PROGRAM, on episodes of full size. It starts in an empty folder."""
import glob
import os
import random
import subprocess
import time

WIDTH = 800


def artwork(height):
    """Upright bands, each of which brightens and darkens at its own pace."""
    rng = random.Random(1)
    bands = [(rng.uniform(0, 400), rng.uniform(1, 3)) for _ in range(WIDTH // 40)]
    fills = [bytes([20 + abs(phase - 200)]) * 40 for phase in range(400)]
    return [
        b"".join(fills[int(start + pace * y) % 400] for start, pace in bands)
        for y in range(height)
    ]


def seams(*arguments):
    return subprocess.run([os.environ["PROGRAM"], *arguments], capture_output=True, text=True)


def pixels_of(path):
    with open(path, "rb") as file:
        magic, size, maximum, pixels = file.read().split(b"\n", 3)
    assert (magic, size, maximum) == (b"P5", b"%d %d" % (WIDTH, len(pixels) // WIDTH), b"255")
    return pixels


def report_on(folder, slices, sorted_as_text=False):
    os.mkdir(folder)
    for number, rows in enumerate(slices, 1):
        with open(f"{folder}/{number}.pgm", "wb") as file:
            file.write(b"P5 %d %d 255\n" % (WIDTH, len(rows)) + b"".join(rows))
    operands = sorted(glob.glob(f"{folder}/*.pgm")) if sorted_as_text else [folder]
    run = seams(*operands)
    assert run.returncode == 1, run
    return run.stdout


art = artwork(100 * 1280)
slices = [art[top : top + 1280] for top in range(0, len(art), 1280)]
slices[9] += slices[10][:37]
slices.insert(70, slices.pop(30))
report = report_on("long", slices)
assert report.startswith("100 slices, 128037 px tall. 4 suspect joins."), report
assert "overlap: 37 identical rows, at y=12800-12836 and again at y=12837-12873" in report, report
assert "Suggested moves\n  move long/71.pgm to just after long/30.pgm\n\n" in report, report

# Repairing it gives back the slices as they were drawn.
run = seams("--repair", "mended", "long")
assert run.returncode == 0, run
assert run.stdout.startswith("Repaired into mended, in the likely order, with 37 rows trimmed"), run
assert run.stdout.endswith("\n\n100 slices, 128000 px tall. No suspect joins.\n"), run
assert sorted(os.listdir("mended")) == [f"{number:03}.pgm" for number in range(1, 101)]
assert b"".join(pixels_of(path) for path in sorted(glob.glob("mended/*"))) == b"".join(art)

# A folder that's already there gets the same slices and the same list.
os.mkdir("made")
with open("made/script.md", "w") as file:
    file.write("Episode 12\n")
again = seams("--repair", "made", "long")
assert (again.returncode, again.stdout) == (0, run.stdout.replace("mended", "made")), again
assert sorted(os.listdir("made")) == sorted(os.listdir("mended")) + ["script.md"]
assert all(pixels_of(f"made/{name}") == pixels_of(f"mended/{name}") for name in os.listdir("mended"))

# A repair that's killed as it writes leaves a folder that's refused, or else the whole episode.
repair = subprocess.Popen(
    [os.environ["PROGRAM"], "--repair", "killed", "--keep-order", "mended"],
    stdout=subprocess.DEVNULL,
)
while repair.poll() is None and not os.path.exists("killed/002.pgm"):
    time.sleep(0.001)
repair.kill()
repair.wait()
run = seams("killed")
assert "unfinished.pgm" in run.stderr or run.stdout.startswith("100 slices, 128000 px"), run

# A sound episode as a shell lists it, with gutters after slices 10, 99 and 100.
slices = [art[top : top + 1280] for top in range(0, len(art), 1280)]
for number in (10, 99, 100):
    slices[number - 1] += [b"\xff" * WIDTH] * 40
report = report_on("shell", slices, sorted_as_text=True)
counted = "".join(f"  shell/{number}.pgm\n" for number in range(1, 101))
assert report.endswith(f"counting order fits about as well or better\n{counted}"), report
assert "Suggested moves" not in report and "Likely order" not in report, report

# The same episode, numbered backwards.
report = report_on("backwards", slices[::-1])
last_to_first = "".join(f"  backwards/{number}.pgm\n" for number in range(100, 0, -1))
assert report.endswith(f"read backwards fits about as well or better\n{last_to_first}"), report
assert "Suggested moves" not in report and "Likely order" not in report, report

# A hairline across a very long bare frame, whose bottom border looks just like it.
frame, black = [b"\xff" * 30 + b"\0" + b"\xff" * 738 + b"\0" + b"\xff" * 30], [b"\0" * WIDTH]
report = report_on("framed", [frame * 20000 + black, frame * 15000 + black * 3])
assert report.endswith("hairline: 1 px at the bottom of framed/1.pgm, at y=20000\n"), report

# Very long gutters are the worst case for finding an overlap.
gutter = [b"\xff" * WIDTH] * 15000
report = report_on("tall", [gutter + art[:50] + gutter, gutter[:9] + art[:50] + gutter * 2])
assert "overlap: 15059 identical rows" in report, report

# With 1,000 slices, every name has four digits. They're tiny, since the check compares every pair.
os.mkdir("many")
for number in range(1, 1001):
    with open(f"many/{number}.txt", "w") as file:
        file.write("255\n")
run = seams("--repair", "wide", "--keep-order", "many")
assert sorted(os.listdir("wide")) == [f"{number:04}.pgm" for number in range(1, 1001)], run
assert "  1000.pgm is many/1000.txt, whole\n\n1,000 slices, 1000 px tall." in run.stdout, run
