#!/usr/bin/env python3
"""Runs the built program, $PROGRAM, near its limit on open files. It has to give the sets, or else say
that too many are open, and leave nothing behind."""
import os
import random
import resource
import shutil
import subprocess
from pathlib import Path


def check(words, expected, limit, cores, held=0, piped=""):
    """`held` is how many files its shell has open. Returns whether it gave the sets."""
    names = set(os.listdir())
    others = [os.open(os.devnull, os.O_RDONLY) for _ in range(held)]
    run = subprocess.run(
        [os.environ["PROGRAM"], *words, "-o", "sets"],
        input=piped,
        capture_output=True,
        text=True,
        env=os.environ | {"STET_CORES": str(cores), "TMPDIR": os.getcwd()},
        pass_fds=others,
        preexec_fn=lambda: resource.setrlimit(resource.RLIMIT_NOFILE, (limit, limit)),
    )
    for other in others:
        os.close(other)

    case = f"{len(words)} words, {limit=}, {cores=}, {held=}: {run.returncode} {run.stderr}"
    if run.returncode == 0:
        assert set(os.listdir()) == names | {"sets"}, case
        assert Path("sets/spacing-0.5.xyz").read_text() == expected, case
    else:
        assert run.returncode == 1 and run.stderr.endswith(": too many files are open\n"), case
        assert set(os.listdir()) == names and not any(Path().glob("sets/*")), case
    shutil.rmtree("sets", ignore_errors=True)
    return run.returncode == 0


def text_of(count):
    return "".join(f"{n} 0 0\n" for n in range(count))


scans = [f"s{n}.xyz" for n in range(1020)]
for n, name in enumerate(scans):
    Path(name).write_text(f"{n} 0 0\n")

for count in [990, *list(range(1008, 1020)) * 8]:
    has_sets = check([*scans[:count], "0.5"], text_of(count), limit=1024, cores=4)
    assert has_sets or count > 990

# This one takes as many temporary files as any scan does.
Path("large").write_text(text_of(10) * 50 + ("0 0 0 " + "x" * 10_000 + "\n") * 13_000)
Path("markers").write_text("0 0 0\n")
Path("stray").write_text("0.000000001 0 0\n4000000000 0 0\n")

# Even with hardly any to spare, a run has to be able to clean up.
for held in range(16):
    check([scans[0], "0.5"], text_of(1), limit=22, cores=4, held=held)

random.seed(1)
for case in range(400):
    limit, cores = random.choice([32, 64, 128, 256]), random.choice([1, 2, 4, 16, 64])
    spare = min(random.choice([random.randrange(24), random.randrange(200)]), limit - 18)
    held = random.choice([0, random.randrange(limit - 17 - spare)])
    count = limit - 8 - spare - held
    words, expected = scans[:count], text_of(count)
    words += random.choice([[], [], ["-"], ["large"]])
    if random.random() < 0.2:
        words, expected = words + ["stray"], expected + "4000000000 0 0\n"
    words += ["0.5", *random.choice([[], ["-m", "markers"]])]
    words += random.choice([[], ["--lowest-first", "3"]])
    if random.random() < 0.3:
        os.mkdir("sets")
    has_sets = check(words, expected, limit, cores, held, piped="0 0 0\n")
    assert has_sets or spare < 16, f"case {case} had room"
