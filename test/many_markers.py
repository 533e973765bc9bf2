#!/usr/bin/env python3
"""Checks that many markers don't slow the built program, $PROGRAM, much more than reading them does.
The sets can't show that a search measured every marker."""
import math
import os
import random
import resource
import shutil
import subprocess
from pathlib import Path

# How many times as long a run may take as it does with its markers far from the scan.
MAX_SLOWDOWN = 10

# It's too far away and too precise to be packed with the rest.
STRAY = "0.000000001 0 0\n"


def text_of(points, east=0):
    return "".join(f"{512_000 + east + x:.3f} {5_412_000 + y:.3f} {z:.3f}\n" for x, y, z in points)


def floors(count):
    """Each is 20 m square, and they're 3 m apart."""
    height = 3 * random.randrange(count) + 0.02 * random.random()
    return 20 * random.random(), 20 * random.random(), height


def seconds(scans, spacings, markers, limit):
    """Returns a run's time on one core, which a busy machine doesn't add to."""
    command = [os.environ["PROGRAM"], *scans, *spacings, "-m", markers, "-o", "sets"]
    run = subprocess.Popen(
        command,
        stdout=subprocess.DEVNULL,
        env=os.environ | {"STET_CORES": "1"},
        preexec_fn=lambda: resource.setrlimit(resource.RLIMIT_CPU, (limit, limit)),
    )
    _, status, usage = os.wait4(run.pid, 0)
    assert status == 0, f"{command} failed, or took over {limit} s"
    shutil.rmtree("sets")
    return usage.ru_utime + usage.ru_stime


def check(markers, runs):
    Path("near").write_text(text_of(markers))
    Path("far").write_text(text_of(markers, east=200))
    for scans, spacings in runs:
        usual = seconds(scans, spacings, "far", 100)
        seconds(scans, spacings, "near", math.ceil(MAX_SLOWDOWN * usual))


random.seed(1)
Path("building").write_text(text_of(floors(10) for _ in range(500_000)))
Path("stray").write_text(STRAY)

# Ten million points, with their ground slab kept in detail.
whole = ["building"] * 20
check([floors(1) for _ in range(100_000)], [(whole, ["2", "0.5"]), (whole, ["5", "1"])])
check([floors(1) for _ in range(1_000_000)], [(whole, ["5", "1"])])


def wall():
    return 10 + 0.02 * random.random(), 20 * random.random(), 27 * random.random()


def ramp():
    x, y, z = floors(1)
    return x, y, z + 0.7 * x + 0.4 * y


def tank():
    turn = math.tau * random.random()
    return 10 + 5.1 * math.cos(turn), 10 + 5.1 * math.sin(turn), 27 * random.random()


def block():
    return tuple(8 + 3 * random.random() for _ in range(3))


def one_spot():
    return 10, 10, 4.5


def slab_and_one_far_off():
    return floors(1) if random.random() < 0.9999 else (9000, 9000, 0)


# Whatever their shape, at random or as a scanner sweeps, the quick way and the plain way.
for shape in wall, ramp, tank, block, one_spot, slab_and_one_far_off, lambda: floors(10):
    points = [shape() for _ in range(150_000)]
    if random.random() < 0.5:
        points.sort()
    spacings = [f"{random.uniform(low, high):.2f}" for low, high in ((3, 8), (0.5, 3))]
    check(points, [(["building"] * 3 + way, spacings) for way in ([], ["stray"])])
