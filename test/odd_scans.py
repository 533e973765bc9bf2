#!/usr/bin/env python3
"""Runs the built program, $PROGRAM, on small scans at the ends of every range, with real vector
instructions and on several numbers of cores, and compares its sets with the spec's."""
import math
import os
import random
import subprocess
from pathlib import Path

CASES = 1000
LIMIT = 4 * 10**18  # in billionths


def written(number, decimals):
    whole, fraction = divmod(abs(number), 10**decimals)
    return "-" * (number < 0) + str(whole) + (f".{fraction:0{decimals}}" if decimals else "")


def any_spans(step):
    """Returns a site's size in steps. Some fill a place's 64 bits, and some need more."""
    shapes = [(30, 30, 4), (30, 17, 17), (30, 0, 0), [random.randrange(22)] * 3]
    bits = random.sample(random.choice([*shapes, random.choices(range(31), k=3)]), 3)
    return [min(2**count - 1, LIMIT // step) for count in bits]


def any_spacing(step, spans):
    """Returns billionths. The packed hash starts to drop bits at about 184 steps."""
    wide = random.randrange(2 ** random.randrange(33))
    steps = random.choice([1, 2, 183, 184, 185, 368, wide, max(spans) // random.randrange(1, 30)])
    return min(max(steps * step + random.choice([0, 0, 1, -1, step // 2]), 1), LIMIT)


def any_positions(spans, reaches):
    """Most are about one spacing from an earlier one, and many of the rest are on an edge."""
    positions = []
    for _ in range(random.choice([0, 1, 2, 5, 40, 150])):
        position = [random.choice([0, span, random.randint(0, span)]) for span in spans]
        if positions and random.random() < 0.7:
            way = [random.gauss(0, 1) * random.choice([0, 1, 1]) for _ in spans]
            length = random.choice(reaches) * random.choice([1, 1, 0.99, 1.01, 0.5])
            scale = length / (math.hypot(*way) or 1)
            moves = zip(random.choice(positions), way, spans)
            position = [min(max(at + round(part * scale), 0), span) for at, part, span in moves]
        positions.append(position)
    return positions


def any_case():
    """Returns the spacings, and each point's position in billionths with its line's columns."""
    decimals = random.randrange(10)
    step = 10 ** (9 - decimals)
    spans, most = any_spans(step), LIMIT // step
    corner = [random.choice([0, -span // 2, most - span, -most]) for span in spans]
    spacings = sorted({any_spacing(step, spans) for _ in range(random.randint(1, 3))}, reverse=True)
    priority_decimals, spread = random.randrange(10), 10 ** random.randrange(1, 17)
    points = []
    for n, position in enumerate(any_positions(spans, [spacing / step for spacing in spacings])):
        steps = [at + low for at, low in zip(position, corner)]
        priority = written(random.randint(-spread, spread), priority_decimals)
        columns = [*(written(count, decimals) for count in steps), priority, str(n)]
        points.append(([count * step for count in steps], columns))
    return spacings, points


def any_area(points):
    """Returns its edges in billionths. Most are on a point, or a billionth to one side of it."""
    def any_edges(axis):
        edges = [point[0][axis] + random.choice([0, 0, 1, -1]) for point in points]
        chosen = random.choices([-LIMIT, 0, LIMIT, *edges], k=2)
        return sorted(min(max(edge, -LIMIT), LIMIT) for edge in chosen)

    (west, east), (south, north) = any_edges(0), any_edges(1)
    return west, south, east, north


def is_close(a, b, spacing):
    return sum((p - q) ** 2 for p, q in zip(a[0], b[0])) < spacing**2


def check(case, has_area):
    random.seed(case)
    spacings, points = any_case()
    split = random.choice([0, 0, 1, 3, len(points)])
    kept, scan = points[:split], points[split:]
    separator, ending = random.choice(" \t,;"), random.choice(["\n", "\r\n"])

    def text_of(rows, ending):
        return "".join(separator.join(columns) + ending for _, columns in rows).encode()

    Path("markers").write_bytes(text_of(kept, ending))
    Path("scan").write_bytes(text_of(scan, ending))
    names = [written(spacing, 9).rstrip("0").rstrip(".") for spacing in spacings]
    folder = f"sets{case}-{has_area}"
    command = [os.environ["PROGRAM"], "scan", *names, "-m", "markers", "-o", folder]
    if random.random() < 0.6:
        column, sign = random.randint(1, 5), random.choice([1, -1])
        command += ["--lowest-first" if sign == 1 else "--highest-first", str(column)]
        scan.sort(key=lambda point: sign * float(point[1][column - 1]))

    cores = {"STET_CORES": str(random.randint(1, 4))}
    if has_area:
        west, south, east, north = area = any_area(points)
        command += ["--area", ",".join(written(edge, 9) for edge in area)]
        scan = [row for row in scan if west <= row[0][0] <= east and south <= row[0][1] <= north]

    subprocess.run(command, check=True, stdout=subprocess.DEVNULL, env=os.environ | cores)
    for name, spacing in zip(names, spacings):
        for point in scan:
            if not any(is_close(point, other, spacing) for other in kept):
                kept.append(point)
        saved = Path(f"{folder}/spacing-{name}.xyz").read_bytes()
        assert saved == text_of(kept, "\n"), f"{folder} differs at {name}"


for case in range(CASES):
    check(case, has_area=False)
    check(case, has_area=True)
