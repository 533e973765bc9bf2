# Survey Point Thinner

`thin` turns a huge site scan into nested, evenly spaced sets of points, one for each spacing. In each
set, no two points are closer than the spacing unless both are markers, and every dropped point is
closer than that to a retained one. Each finer set begins with the coarser one, and each point's line
is copied as it was written.

## Running it
Build it with `stet build -o tmp/thin`. Then:

    $ printf '0 0 0\n1 0 0\n2 0 0\n3 0 0\n4 0 0\n' > tmp/scan.xyz
    $ printf '0.9 0 0 benchmark\n' > tmp/markers.xyz
    $ tmp/thin tmp/scan.xyz 3 0.5 --markers tmp/markers.xyz --out tmp/sets
    spacing-3.xyz: 2 points
    spacing-0.5.xyz: 5 points
    $ cat tmp/sets/spacing-3.xyz
    0.9 0 0 benchmark
    4 0 0

- **Input** is text with a point on each line: x, y and z, and then any other columns, separated by
  blanks, commas or semicolons. Markers are written the same way. The coordinates and spacings share
  one unit, so degrees won't do. The scan can be a pipe, or `-` for standard input.
- **Distance** is measured in three dimensions, exactly to nine decimal places. Further digits are
  rounded for measuring, and kept in the output. Coordinates can be up to 4,000,000,000 from zero.
- **Priority** goes to earlier lines. `--highest-first 4` gives it to the points with the highest
  number in column 4, and `--lowest-first 3` to the lowest ground.
- **The output folder** has to be new or empty, and appears whole or not at all. A bad line stops the
  run with its number. The exit code is 1 if the run fails, and 2 if the command line is wrong.

## Time and memory
The scan is never held in memory. There are two ways through it, which give the same sets.

**The quick way** is for a scan whose points, with the markers, each fit 64 bits as whole numbers of
their last decimal. A site of a few kilometres in millimetres does. The text is read twice in all, and
in between the points are kept in `$TMPDIR`, at about 12 bytes each. So are the retained lines. The
finest set takes about 20 bytes of memory a point, or 140 if the spacing is so fine that few are dropped.

**The plain way** takes over for any other scan, or if `$TMPDIR` has no room. The decimals and the
extent are guessed from a sample, so one stray point that's far away or more precise is enough, and so
is a priority with very many digits. It reads the scan once for each spacing, and takes 70 to 180 bytes
a retained point. Ordering by a column then needs about three times the scan's size in `$TMPDIR`.

Either way, a pipe is first copied there too.

These are for 50 million points from twelve tripod stations (2.3 GB, already in the disk cache), on four
cores. Times vary by about a fifth from run to run.

| Order of the points | Spacings | Finest set | Time | Memory |
|-|-|-:|-:|-:|
| As a scanner sweeps | 2, 0.5, 0.25, 0.1 | 5.0 million | 2.0 s | 120 MB |
| `--lowest-first 3` | 2, 0.5, 0.25, 0.1 | 5.0 million | 2.3 s | 120 MB |
| `--highest-first 4` | 2, 0.5, 0.25, 0.1 | 4.7 million | 2.3 s | 100 MB |
| As a scanner sweeps | 1 | 63,000 | 0.6 s | 15 MB |
| As a scanner sweeps | 0.0001 | 50 million | 21 s | 6.9 GB |
| As a scanner sweeps, the plain way | 2, 0.5, 0.25, 0.1 | 5.0 million | 9 s | 440 MB |
| `--lowest-first 3`, the plain way | 2, 0.5, 0.25, 0.1 | 5.0 million | 26 s | 440 MB |

## What's proved, and what's tested
Most scans go the quick way, and of that only one thing is proved: the limit that it compares squared
distances with is exact, even for a spacing that has more decimals than the scan. Packing the points
and measuring those distances are only tested.

Proved of the plain way:
- The test of whether two points are too close gives the exact answer, for any coordinates and spacing.
- The box of cells around a point includes the cell of every point that's too close to it.
- Adding markers, thinning and moving to a finer spacing never remove or change a line that's been
  retained. Saving those lines is only tested.
- Reading a coordinate and measuring a distance can't crash.

Only tested, of both ways:
- That the spatial hashes find the points that are too close, and so the rules on spacing, holes,
  markers and priority. The sets are compared with a slow model's and with each other on generated
  scans, and with a separate Python version's on 9.6 million points.
- That coordinates are read correctly, and that lines are copied unaltered.
- That a kill, a power cut, a failing disk or a second run never leaves a partial or mixed folder.

Memory was only measured by hand.
