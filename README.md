# Survey Point Thinner

`thin` turns a huge site scan into nested, evenly spaced sets of points, one for each spacing. In each
set, no two points are closer than the spacing unless both are markers, and every dropped point is
closer than that to a retained one. Each finer set begins with the coarser one, and each point's line
is copied as it was written.

## Running it
Build it with `stet build -o tmp/thin`. Then:

    $ printf '0 0 0\n1 0 0\n2 0 0\n3 0 0\n4 0 0\n' > tmp/scan.xyz
    $ printf '0.9 0 0 benchmark\n' > tmp/markers.xyz
    $ tmp/thin tmp/scan.xyz 3 0.5 --markers tmp/markers.xyz --out tmp/sets
    spacing-3.xyz: 2 points
    spacing-0.5.xyz: 5 points
    $ cat tmp/sets/spacing-3.xyz
    0.9 0 0 benchmark
    4 0 0

- **Input** is text with a point on each line: x, y and z, and then any other columns, separated by
  blanks, commas or semicolons. Markers are written the same way. The coordinates and spacings share
  one unit, so degrees won't do. The scan can be a pipe, or `-` for standard input.
- **Distance** is measured in three dimensions, exactly to nine decimal places. Further digits are
  rounded for measuring, and kept in the output. Coordinates can be up to 4,000,000,000 from zero.
- **Priority** goes to earlier lines. `--highest-first 4` gives it to the points with the highest
  number in column 4, and `--lowest-first 3` to the lowest ground.
- **The output folder** has to be new or empty, and appears whole or not at all. A bad line stops the
  run with its number. The exit code is 1 if the run fails, and 2 if the command line is wrong.

## Time and memory
The scan is read once for each spacing, and is never held in memory. The retained points take about
70 bytes each, with their lines, or 180 if the spacing is so fine that few are dropped. A pipe is
first copied to `$TMPDIR`, and ordering by a column needs about three times the scan's size there.

These are for 50 million points (1.8 GB, already in the disk cache), on four cores.

| Order of the points | Spacings | Finest set | Time | Memory |
|-|-|-:|-:|-:|
| As a scanner sweeps | 1 | 22,000 | 0.6 s | 17 MB |
| As a scanner sweeps | 2, 0.5, 0.1 | 1.7 million | 2.2 s | 130 MB |
| As a scanner sweeps | 0.0001 | 50 million | 20 s | 8.8 GB |
| Random | 2, 0.5, 0.1 | 1.3 million | 7.1 s | 110 MB |
| `--highest-first 4` | 2, 0.5, 0.1 | 1.3 million | 12 s | 110 MB |

## What's proved, and what's tested
Proved:
- The test of whether two points are too close gives the exact answer, for any coordinates and spacing.
- The box of cells around a point includes the cell of every point that's too close to it.
- Adding markers, thinning and moving to a finer spacing never remove or change a line that's been
  retained. Saving those lines is only tested.
- Reading a coordinate and measuring a distance can't crash.

Only tested:
- That the spatial hash finds the points in those cells, and so the rules on spacing, holes, markers
  and priority. The sets are compared with a slow model's on generated scans, and with a separate
  Python version's on 9.6 million points.
- That coordinates are read correctly, and that lines are copied unaltered.
- That a kill, a power cut, a failing disk or a second run never leaves a partial or mixed folder.

Memory was only measured by hand.
