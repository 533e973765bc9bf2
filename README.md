# Survey Point Thinner

A site scan has far more points than a laptop can display. `thin` turns it into smaller, evenly spaced
sets of points, one for each spacing that you ask for. Surveyed markers stay in every set. No two points
in a set are closer than its spacing unless both are markers, and every point that's dropped is closer than
that to one that stays. Each finer set begins with the coarser one, and scanned lines are copied as they
were written.

## Running it
Build the program, and give it a scan, the spacings and a folder for the sets:

    $ stet build -o tmp/thin
    $ printf '0 0 0\n1 0 0\n2 0 0\n3 0 0\n4 0 0\n' > tmp/scan.xyz
    $ printf '0.9 0 0 benchmark\n' > tmp/markers.xyz
    $ tmp/thin tmp/scan.xyz 3 0.5 --markers tmp/markers.xyz --out tmp/sets
    spacing-3.xyz: 2 points
    spacing-0.5.xyz: 5 points
    $ cat tmp/sets/spacing-3.xyz
    0.9 0 0 benchmark
    4 0 0

A scan is a text file with a point on each line: x, y and z, and then any other columns, separated by
blanks, tabs, commas or semicolons. Markers are written the same way. LAS and E57 files aren't read. You
can name several scans, such as each station's PTS file, and they're thinned as though joined in that
order. A scan can also be a pipe, or `-` for standard input.

The output folder has to be new or empty, and it appears whole or not at all. A bad line stops the run
with its file and line number. The exit code is 1 if the run fails, and 2 if the command line is wrong.

| Option | What it does |
|-|-|
| `--markers FILE` | Keeps these points in every set, however crowded they are. |
| `--highest-first 4`, `--lowest-first 3` | Gives priority to the points with the highest or lowest number in that column. Otherwise earlier lines have it. |
| `--columns 3,2,4` | Names the columns of easting, northing and height, in the scans and the markers. |
| `--marker-columns 3,2,4` | Names them for the markers alone, which are then written like the scans' points. |
| `--area WEST,SOUTH,EAST,NORTH` | Thins only the scanned points inside or on these edges, at any height. Markers outside still stay, and displace points that are too close. |

[NOTES.md](NOTES.md) has the exact rules.

## What's proved, and what's only tested
The program has a quick way through a scan, and a plain way for scans that the quick way can't handle.
Both follow one rule, which is in src/rules.stet: start with the markers, and then take each scanned point
in turn unless a retained one is too close, coarsest spacing first.

**These things are proved:**
- In sets that are made by that rule, no two points are closer than the spacing unless both are markers.
  Every dropped point is closer than that to a marker, a point of a coarser set, or a retained point that's
  ahead of it in priority. Each set begins with the markers and the coarser sets, and no point is invented.
- With an area, the same holds for the points inside it. A scanned point outside changes no set, and an
  area that takes in everything gives the same sets as none. Each way crops a piece of a scan correctly.
- Given a piece of a scan and the points retained so far, each way picks exactly the points that the rule
  does, on any number of cores and however dense the markers are. The quick way also has to be given a box
  that holds all the points. The plain way copies the chosen lines unaltered.
- Distances are exact to nine decimal places, and the quick way loses nothing by packing a point.
- A simply written line is read as the point that it spells. Such a line has an ending and no padding, and
  its coordinates have one to eight digits before the point, and no plus sign or exponent. It starts with
  x and has no empty column just after z, or else its columns are chosen, it starts with a visible ASCII
  character other than `#` or `/`, and it has one kind of separator and no quotes.
- The quick way reads any line's point as the plain way does, or else gives up.
- Reading a line, packing it and thinning can't crash, unless a set reaches 2^32 points or the code that
  calls them passes a wrong value. That the tree of dense markers fits the stack is only tested.

**One thing is checked on every run.** A marker that's rewritten by `--marker-columns` is read back, and
the run stops if it has moved.

**Everything else is only tested,** including the code that joins the proved steps into a run. That code
reads the files, puts the points in priority order, hands each step its points and saves the sets. Whole
runs are compared with a slow model, and with separate Python versions on up to 9.6 million points. Tests
also cover the other ways to write a line, headings, counts, warnings, folder permissions and the limit on
open files. They simulate kills, power cuts, failing disks and two runs at once. Nothing is proved about
time or memory, or even that a run ends.

## What could give you a wrong set
The program can't notice these mistakes, and gives no warning unless one is mentioned.

- **Units and height.** The coordinates and spacings have to share one unit, so degrees won't do. Height
  counts toward distance, so two retained points can be closer than the spacing when seen from above.
- **Swapped axes.** Only a heading such as `Northing,Easting,Elevation` or `//Y,X,Z` can show that northing
  comes first. With no heading, a wrong one, or other names such as `# N,E,Z`, markers go into the sets as
  they stand, and an area is cut from the first two columns. Choose such a file's columns.
- **Point numbers.** A first column of point numbers is taken for x, unless you choose the columns or a
  heading such as `id,x,y,z` gives it away. Under `X,,Y,Z`, or `#` and `X Y Z` with tabs between them, the
  unnamed column is taken for a coordinate. A wrong `--columns` is noticed only if a heading names other
  axes in those columns.
- **Columns that move.** Between blanks, an empty column can't be seen, and an unquoted `CP 1` is two
  columns. With chosen columns, an unquoted comma, semicolon or tab anywhere in such a line becomes its
  separator. Any of these can make the wrong number a coordinate or a priority.
- **Files that differ.** Scans with different layouts give a set with mixed layouts, and so do markers
  without `--marker-columns`. Headings aren't compared beyond their axes, so a priority's column could hold
  times in one scan and intensities in the next.
- **Names that begin with `#` or `//`.** Such a line is a comment, so quote the name, as in `"#12"`. There's
  a warning only if the file is left with no points.
- **A file that's cut short.** A last line with no ending is accepted, though it may have lost digits. A
  scan gets a warning for that, but markers don't. A cut between lines or in a comment is noticed only if
  the scan starts with a count of its points, as a PTS file does.
- **A scan that's named by a number.** After the first scan, a word such as `2` is a spacing. Write `./2`.

## Time and memory
The scan is never held in memory, but the markers are, at about 200 bytes each. The quick way needs each
point to fit 64 bits, as a site of a few kilometres in millimetres does, and it takes about 12 bytes a
point in `$TMPDIR`, plus the retained lines. One stray point that's far away or more precise is enough to
force the plain way. That reads the scan once for each spacing, and with a priority it needs about three
times the scan's size in `$TMPDIR`. A pipe is first copied there, either way.

These times were measured by hand on four cores, for 50 million points (2.3 GB) in the disk cache:

| Run | Spacings | Finest set | Time | Memory |
|-|-|-:|-:|-:|
| The quick way | 2, 0.5, 0.25, 0.1 | 5 million | 2.0 s | 120 MB |
| The quick way, `--lowest-first 3` | 2, 0.5, 0.25, 0.1 | 5 million | 2.3 s | 120 MB |
| The quick way, dropping almost nothing | 0.0001 | 50 million | 21 s | 6.9 GB |
| The plain way | 2, 0.5, 0.25, 0.1 | 5 million | 9 s | 440 MB |
| The plain way, `--lowest-first 3` | 2, 0.5, 0.25, 0.1 | 5 million | 26 s | 440 MB |

A small area saves time and memory, though every line is still read. An area that has nearly every point
can take longer than the whole site: with markers at the site's corners, about 0.7 s against 0.6 s.
