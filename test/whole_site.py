#!/usr/bin/env python3
"""Runs the built program, $PROGRAM, on small sites whose files are split, counted and laid out in
every way, with real vector instructions, and compares its sets with the spec's."""
import os
import random
import subprocess
from pathlib import Path

CASES = 1000
SPACINGS = {"0.9": 900, "0.3": 300}  # in metres, and in millimetres
CORNER = (512_000_000, 5_412_000_000, -500)
NAMES = [("x", "y", "z"), ("Easting", "Northing", '"Elevation"')]
CUT = "the last line has no ending, so the scan may be cut short"
EMPTY = "no points were found in it"


def any_cell(separator, is_first, is_tidy):
    """Returns what a column that isn't read may have. Its numbers are near the site's."""
    cells = ["17", "0.250", "512000.125", "P", '"P7"']
    if not is_tidy:
        cells += ['"a, 0.5;0.5 0.5\t"', '"8"" pipe,0.5"', '6"', '""', "x" * random.randrange(1, 70)]
        cells += ["", "CP 1"] if separator != " " else [" 9 "]
        cells += [] if is_first else ["#", "//"]
        cells += [] if is_first or separator in " \t" else ["a\t;,".replace(separator, "")]
    return random.choice(cells)


class Layout:
    """The first four of `columns` are those of x, y, z and the priority, counting from 0."""

    def __init__(self, is_chosen):
        self.width = random.randint(4, 8)
        self.columns = random.sample(range(self.width), 4) if is_chosen else [0, 1, 2, 3]
        self.option = ",".join(str(column + 1) for column in self.columns[:3])

    def line(self, words, separator, is_tidy=True):
        cells = [any_cell(separator, column == 0, is_tidy) for column in range(self.width)]
        for column, word in zip(self.columns, words):
            cells[column] = word if is_tidy else random.choice([word, f" {word} "])
        return separator.join(cells)


def any_point():
    """Returns a position in millimetres, a priority, and how those are spelled."""
    position = [low + random.randrange(20) * 100 for low in CORNER]
    priority = random.randrange(5)
    places = random.choice([3] * 9 + [1])
    return position, priority, [*(f"{mm / 1000:.{places}f}" for mm in position), str(priority)]


def is_comment(line):
    """A comment can be indented, even by a tab that would otherwise end an empty column."""
    return line.lstrip().startswith(("#", "//"))


def write_scan(name, layout, opening):
    """Returns the file's points. Any lines before the site's first go in `opening`."""
    separator, messiness = random.choice(" \t,;"), random.choice([0, 0.1, 1])
    points, lines = [], []
    for _ in range(random.choice([0, 1, 5, 100])):
        position, priority, words = any_point()
        line = layout.line(words, separator, random.random() >= messiness)
        if random.random() < 0.1:
            line = random.choice(["", f"#{line}", layout.line(random.choice(NAMES), separator)])
        elif not is_comment(line):
            points.append((position, priority, line, separator))
        if not points:
            opening.append(line)
        lines.append(line)
    count = random.choice([[], [str(len(points))]])
    ending = random.choice(["\n", "\r\n"])
    is_cut = bool(lines) and lines[-1] != "" and random.random() < 0.3
    text = "".join(line + ending for line in count + lines)
    Path(name).write_bytes((text.removesuffix(ending) if is_cut else text).encode())
    return points, is_cut and bool(points) and points[-1][2] == lines[-1]


def laid_out(words, layout, scan):
    separator, width = (scan[0][3], layout.width) if scan else (" ", max(layout.columns[:3]) + 1)
    cells = ["0"] * width
    for column, word in zip(layout.columns[:3], words):
        cells[column] = word
    return separator.join(cells)


def check(case):
    random.seed(case)
    is_chosen, has_own_columns = random.random() < 0.8, random.random() < 0.6
    layout = Layout(is_chosen)
    names = [f"{n}.pts" for n in range(random.randint(1, 4))]
    scan, opening, warned = [], [], []
    for name in names:
        points, is_cut = write_scan(name, layout, [] if scan else opening)
        scan += points
        warned += [f"{name}: {CUT}"] * is_cut + [f"{name}: {EMPTY}"] * (not points)

    own = Layout(True) if has_own_columns else layout
    kept, control = [], []
    for position, _, words in (any_point() for _ in range(random.randrange(4))):
        control.append(own.line(words, random.choice(" \t,;"), is_tidy=False))
        line = laid_out(words, layout, scan) if has_own_columns else control[-1]
        kept += [] if is_comment(control[-1]) else [(position, line)]
    Path("control").write_text("".join(line + "\n" for line in control))
    warned = [f"control: {EMPTY}"] * (not kept) + warned

    command = [os.environ["PROGRAM"], *names, *SPACINGS, "-m", "control", "-o", f"sets{case}"]
    command += ["--columns", layout.option] * is_chosen
    command += ["--marker-columns", own.option] * has_own_columns
    if random.random() < 0.5:
        command += ["--highest-first", str(layout.columns[3] + 1)]
        scan.sort(key=lambda point: -point[1])

    cores = {"STET_CORES": str(random.randint(1, 4))}
    run = subprocess.run(command, capture_output=True, text=True, env=os.environ | cores)
    assert run.returncode == 0, f"case {case}: {run.stderr}"
    assert run.stderr.splitlines() == [f"thin: {warning}" for warning in warned], f"case {case}"
    for name, spacing in SPACINGS.items():
        for position, _, line, _ in scan:
            if all(sum((p - q) ** 2 for p, q in zip(position, at)) >= spacing**2 for at, _ in kept):
                kept.append((position, line))
        expected = "".join(line + "\n" for line in opening + [line for _, line in kept])
        saved = Path(f"sets{case}/spacing-{name}.xyz").read_bytes()
        assert saved == expected.encode(), f"case {case} differs at {name}"


for case in range(CASES):
    check(case)
