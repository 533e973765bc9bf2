#!/usr/bin/env python3
"""Runs the built program, $PROGRAM, on scans that take many pieces, slabs and sorted runs."""
import itertools
import math
import os
import random
import subprocess
from pathlib import Path

SPACINGS = {"2": 2000, "0.5": 500, "0.15": 150}  # in metres, and in millimetres
SIDE = 400
COPIES = 60


def ground_point(x, y):
    """Returns a position in millimetres, an intensity, and the line that has both."""
    z = round(3000 * math.sin(x / 4000) * math.cos(y / 5000)) + random.randrange(20)
    position = (512_000_000 + x, 5_412_000_000 + y, z)
    intensity = random.randrange(256)
    return position, intensity, " ".join(f"{mm / 1000:.3f}" for mm in position) + f" {intensity}\n"


def expected_sets(markers, scan):
    """Follows the spec in whole millimetres, with a dictionary of columns one spacing wide."""
    kept = list(markers)
    for spacing in SPACINGS.values():
        columns = {}
        for (x, y, z), _, _ in kept:
            columns.setdefault((x // spacing, y // spacing), []).append((x, y, z))
        for point in scan:
            x, y, z = point[0]
            if not any(
                (x - a) ** 2 + (y - b) ** 2 + (z - c) ** 2 < spacing**2
                for dx, dy in itertools.product((0, -1, 1), repeat=2)
                for a, b, c in columns.get((x // spacing + dx, y // spacing + dy), ())
            ):
                kept.append(point)
                columns.setdefault((x // spacing, y // spacing), []).append((x, y, z))
        yield text_of(kept)


def text_of(points):
    return "".join(line for _, _, line in points)


def check(scan, options, expected, cores=None, later_scans=()):
    folder = Path(f"{scan}-sets{''.join(options)}-{cores}")
    command = [os.environ["PROGRAM"], scan, *later_scans, *SPACINGS]
    command += ["-m", "markers", "-o", folder, *options]
    limit = {"STET_CORES": str(cores)} if cores else {}
    subprocess.run(command, check=True, stdout=subprocess.DEVNULL, env=os.environ | limit)
    for name, text in zip(SPACINGS, expected, strict=True):
        assert (folder / f"spacing-{name}.xyz").read_text() == text, f"{folder} differs at {name}"


random.seed(1)
markers = [ground_point(random.randrange(5000), random.randrange(5000)) for _ in range(200)]
scan = [
    ground_point(50 * column + random.randrange(50), 50 * row + random.randrange(50))
    for row in range(SIDE)
    for column in range(SIDE)
]
Path("markers").write_text(text_of(markers))
Path("once").write_text(text_of(scan))

# A point's later copies are all dropped, so these 9.6 million points have the same sets.
Path("repeated").write_text(text_of(scan) * COPIES)

# One more copy, a billionth higher and late in the file, is met only once the rest has been packed.
# It doesn't fit, so this scan goes the plain way.
x, y, z, rest = scan[0][2].split(" ")
misfit = f"{x} {y} {z}000001 {rest}"
Path("unpackable").write_text(text_of(scan) * (COPIES - 1) + misfit + text_of(scan))

in_file_order = list(expected_sets(markers, scan))
brightest_first = list(expected_sets(markers, sorted(scan, key=lambda point: -point[1])))
for name in "once", "repeated", "unpackable":
    check(name, [], in_file_order)
    check(name, ["--highest-first", "4"], brightest_first)

# One of this area's edges is between two millimetres, and only some of the markers are inside it.
area = ["--area", "512002.5,5412003.0005,512014,5412030"]
inside = [p for p in scan if 512_002_500 <= p[0][0] <= 512_014_000 and p[0][1] > 5_412_003_000]
brightest_inside = sorted(inside, key=lambda point: -point[1])
for order, points in ([], inside), (["--highest-first", "4"], brightest_inside):
    expected = list(expected_sets(markers, points))
    for name in "repeated", "unpackable":
        check(name, area + order, expected)

for cores in 1, 3:
    check("once", [], in_file_order, cores)
    check("once", ["--highest-first", "4"], brightest_first, cores)


def numbered(lines):
    """Puts a point number first, and northing before easting."""
    return "".join(f"7,{y},{x},{z},{rest}\n" for x, y, z, rest in map(str.split, lines))


def with_numbers(text):
    """The markers are laid out like the numbered points, with 0 in their other columns."""
    lines = text.splitlines()
    laid_out = (f"0,{y},{x},{z},0\n" for x, y, z, _ in map(str.split, lines[: len(markers)]))
    return "".join(laid_out) + numbered(lines[len(markers) :])


# As twelve stations' files, each with a count and no last LF. The later ones take several pieces.
lines = text_of(scan).splitlines()
stations = [numbered(lines[:1000]), numbered(lines[1000:])] + [numbered(lines) * 2] * 10
first, *others = (f"station{n}.pts" for n in range(len(stations)))
for name, text in zip([first, *others], stations):
    Path(name).write_text(str(text.count("\n")) + "\n" + text.rstrip())

columns = ["--columns", "3,2,4", "--marker-columns", "1,2,3"]
for order, expected in ([], in_file_order), (["--highest-first", "5"], brightest_first):
    check(first, columns + order, map(with_numbers, expected), later_scans=others)
