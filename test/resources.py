#!/usr/bin/env python3
"""Checks how much memory the built program, $PROGRAM, takes and how much it reads. The sets can't
show that a scan was held in memory, or that it went the plain way."""
import os
import random
import shutil
import subprocess
import sys
from pathlib import Path

SPACINGS = ["8", "6", "4", "3", "2", "1.5", "1", "0.5"]
ORDERS = [[], ["--highest-first", "4"], ["--lowest-first", "5"]]
AREA = ["--area", "512005,5412005,512025,5412030"]
POINTS = 50_000
FEW_COPIES, MANY_COPIES = 30, 130

# Even a packed point takes 8 bytes. A peak under this script's own counts as that.
MAX_BYTES_PER_EXTRA_POINT = 3

# The quick way reads the text twice, and its packed form, which is a seventh of these lines, once
# for each spacing and twice more to sort it. The plain way reads the text once for each spacing.
MAX_QUICK_PASSES = 4.5

# It's too far away and too precise to be packed with the rest.
STRAY = "0.000000001 0 0 0 0\n"


def any_line():
    """Column 5 is the same on every line, so that all the points have one rank."""
    x, y, z = 512_000 + 30 * random.random(), 5_412_000 + 30 * random.random(), random.random()
    return f"{x:.3f} {y:.3f} {z:.3f} {random.randrange(2048)} 1 0.0000 0.0000 1.0000 97 116 45\n"


def write_scan(copies, ending):
    """A point's later copies are all dropped, so the sets are the same for any number of them."""
    with open("scan", "w") as scan:
        for _ in range(copies):
            scan.write(text)
        scan.write(ending)


def measure(spacings, order, exit_code=0, file_count=1):
    """Returns a run's peak memory in bytes, and how many times the scans' size it read."""
    command = [os.environ["PROGRAM"], *["scan"] * file_count, *spacings, "-o", "sets", *order]

    # On more cores, the peak varies by 20 MB with how many pieces happen to wait for their turn.
    run = subprocess.Popen(command, stdout=subprocess.DEVNULL, env=os.environ | {"STET_CORES": "1"})
    os.waitid(os.P_PID, run.pid, os.WEXITED | os.WNOWAIT)
    counts = dict(line.split(": ") for line in Path(f"/proc/{run.pid}/io").read_text().splitlines())
    _, status, usage = os.wait4(run.pid, 0)
    assert os.waitstatus_to_exitcode(status) == exit_code, f"{command} ended with {status}"
    if exit_code == 0:
        shutil.rmtree("sets")
    return usage.ru_maxrss * 1024, int(counts["rchar"]) / os.path.getsize("scan") / file_count


def check_passes(way, ending, orders):
    write_scan(3, ending)
    for order in orders:
        _, passes = measure(SPACINGS, order)
        assert (passes < MAX_QUICK_PASSES) == (way == "quick"), f"{way} {order}: {passes} passes"


def check_memory(way, ending, orders):
    write_scan(FEW_COPIES, ending)
    small_peaks = [measure(["4"], order)[0] for order in orders]
    write_scan(MANY_COPIES, ending)
    for order, small_peak in zip(orders, small_peaks):
        peak, _ = measure(["4"], order)
        growth = (peak - small_peak) / (POINTS * (MANY_COPIES - FEW_COPIES))
        assert growth < MAX_BYTES_PER_EXTRA_POINT, f"{way} {order}: {growth} bytes a point"


def check_many_files():
    """The one file is given many times, with a count and with point numbers first."""
    numbered = "".join(f"{n} {line}\n" for n, line in enumerate(text.splitlines()))
    with open("scan", "w") as scan:
        scan.writelines([f"{10 * POINTS}\n", *[numbered] * 10])
    columns = ["--columns", "2,3,4"]
    few, many = FEW_COPIES // 10, MANY_COPIES // 10
    for options in columns, [*columns, "--highest-first", "5"]:
        _, passes = measure(SPACINGS, options, file_count=few)
        assert passes < MAX_QUICK_PASSES, f"{options}: {passes} passes"
        small_peak, peak = (measure(["4"], options, file_count=count)[0] for count in (few, many))
        growth = (peak - small_peak) / (POINTS * (MANY_COPIES - FEW_COPIES))
        assert growth < MAX_BYTES_PER_EXTRA_POINT, f"{options}: {growth} bytes a point"


def check_refusal(damage):
    peak, _ = measure(["4"], [], exit_code=1)
    assert peak < os.path.getsize("scan") / 2, f"a scan with {damage} took {peak} bytes to refuse"


def check_damaged_scans():
    with open("scan", "w") as scan:
        scan.writelines([text.replace("\n", "\r")] * 40)
    check_refusal("CR for its line endings")

    write_scan(1, "")
    os.truncate("scan", 200_000_000)
    check_refusal("zeros at its end")


if not Path("/proc/self/io").exists():
    Path(os.environ["SKIP_FILE"]).write_text("this system doesn't count what a process reads")
    sys.exit()

random.seed(1)
text = "".join(any_line() for _ in range(POINTS))
check_damaged_scans()
for check in check_passes, check_memory:
    check("quick", "", ORDERS)
    check("plain", STRAY, ORDERS[:2])
    check("quick", "", [AREA + order for order in ORDERS[:2]])
check_memory("plain", STRAY, [AREA + order for order in ORDERS[:2]])
check_many_files()
