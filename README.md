# Survey Point Thinner

`thin` turns a site's huge scans into nested, evenly spaced sets of points, one for each spacing. In each
set, no two points are closer than the spacing unless both are markers, and every dropped point is
closer than that to a retained one. Each finer set begins with the coarser one, and each scanned
point's line is copied as it was written.

## Running it
Build it with `stet build -o tmp/thin`. Then:

    $ printf '0 0 0\n1 0 0\n2 0 0\n3 0 0\n4 0 0\n' > tmp/scan.xyz
    $ printf '0.9 0 0 benchmark\n' > tmp/markers.xyz
    $ tmp/thin tmp/scan.xyz 3 0.5 --markers tmp/markers.xyz --out tmp/sets
    spacing-3.xyz: 2 points
    spacing-0.5.xyz: 5 points
    $ cat tmp/sets/spacing-3.xyz
    0.9 0 0 benchmark
    4 0 0

- **Input** is text with a point on each line: x, y and z, and then any other columns, separated by
  blanks, tabs, commas or semicolons. Markers are written the same way, with their axes in the same
  order, unless columns are chosen. The coordinates and spacings share one unit, so degrees won't do. A
  scan can be a pipe, and one can be `-` for standard input. LAS and E57 aren't read.
- **Distance** is measured in three dimensions, exactly to nine decimal places. Further digits are
  rounded for measuring, and kept in the output. Coordinates can be up to 4,000,000,000 from zero.
  Height counts, so two retained points can be closer than the spacing when seen from above.
- **Priority** goes to earlier files and lines. `--highest-first 4` gives it to the points with the
  highest number in column 4, and `--lowest-first 3` to the lowest ground.
- **The output folder** has to be new or empty, and appears whole or not at all. A bad line stops the
  run with its file and number. A folder that's already there keeps its group and permissions, and the
  sets get the group that a new file in it would. If that can't be done, as with another user's folder or
  a group that you aren't in, the run fails, leaves it as it was, and says to name a new folder.
- **A file that has no points,** whether a scan or the markers, is no error. A run that succeeds names it
  on standard error, as in `thin: station2.pts: no points were found in it`.
- **The exit code** is 1 if the run fails, and 2 if the command line is wrong. If the summary can't be
  printed, the sets are still saved, and it's 101, or 141 if a pipe's reader has gone.

## A whole site
Here each station has a PTS file, and the control has a number, a northing, an easting and a height:

    $ printf '2\n512286.0 5412189.0 84.0 17\n512290.0 5412189.0 84.1 18\n' > tmp/station1.pts
    $ printf '2\n512290.2 5412189.0 84.1 19\n512291.0 5412189.0 84.2 20\n' > tmp/station2.pts
    $ printf 'Point,Northing,Easting,Elevation,Description\n' > tmp/control.csv
    $ printf '101,5412189.565,512286.810,84.057,nail\n' >> tmp/control.csv
    $ tmp/thin tmp/station*.pts 2 0.5 --markers tmp/control.csv --marker-columns 3,2,4 --out tmp/site
    spacing-2.xyz: 2 points
    spacing-0.5.xyz: 4 points
    $ cat tmp/site/spacing-2.xyz
    512286.810 5412189.565 84.057 0
    512290.0 5412189.0 84.1 18

- **Several scans** are thinned as though joined in the order given. The first word is a scan, and so is
  each later one until the first that's written as a number, so write a file named `2` as `./2`. They're
  all open at once, so `ulimit -n` has to allow that, with about 15 to spare. Otherwise the run says
  `too many files are open`, and leaves nothing behind. Near that limit it uses fewer cores.
- **A count** is a scan's first line if that's just digits. It isn't copied, and the file is refused if it
  has more or fewer points.
- **`--columns 3,2,4`** names the columns of easting, northing and height, in the scans and the markers.
  The others may hold anything. Each line's separator is then its first comma, semicolon or tab outside
  quotes, or else blanks. A heading that has axes' names in those columns has to agree with the choice.
- **`--marker-columns`** does so for the markers alone. They're then written with the separator and the
  number of columns of the scans' first point, and with `0` in every column but the coordinates'. Without
  it they're copied whole. Scans' lines always are, so scans whose layouts differ give a mixed set.

## Just an area
`--area WEST,SOUTH,EAST,NORTH` thins only the scanned points inside those edges, or on them, at any height:

    $ tmp/thin tmp/station*.pts 0.5 --area 512290.1,5412180,512300,5412190 --out tmp/footing
    spacing-0.5.xyz: 2 points
    $ cat tmp/footing/spacing-0.5.xyz
    512290.2 5412189.0 84.1 19
    512291.0 5412189.0 84.2 20

- **Points outside** are left out before thinning, so they take no point's place. Their lines are still
  checked and counted. An area that has no points is no error.
- **Markers all stay,** even those outside, and one that's just outside still displaces the scanned
  points that are too close to it. To leave one out, take it out of the markers' file or comment it out.
- **The easting and northing** are the chosen columns, or else the first two. So a heading that isn't in
  the order x, y, z is refused, in a scan or the markers. Choose such files' columns, as in
  `--columns 2,1,3`.

## What it can't tell
**Chosen columns.** Only a heading can show that the choice is wrong. A line that begins with `#` or
`//`, blanks aside, is a comment even if that's a point's name, so quote such a name, as `"#12"`. There's
a warning only if that leaves its file with no points.
Between blanks, an unquoted `CP 1` is two columns, and an unquoted comma or semicolon becomes the line's
separator.

**Columns that aren't chosen.** The coordinates have to be the first three. What's between x and y
separates the whole line's columns. If that's a tab, each tab ends a column and a space never does, so
coordinates can't be lined up with runs of tabs. Other columns can be quoted, within one line, but a
coordinate or a priority can't be quoted or empty. NOTES.md has the exact rules.
- Between blanks, an empty column can't be seen, and an unquoted `station 99` is two columns. Either
  moves the later ones, with no warning.
- Point numbers in the first column are noticed only under a heading such as `id,x,y,z` or `,X,Y,Z`, or a
  comment such as `#,X,Y,Z` or `//Id,X,Y,Z`. Under any other comment, or none, they're taken for x.
- `X,,Y,Z` and `#→X→Y→Z`, where `→` is a tab, are skipped. The numbers in their unnamed column are taken
  for a coordinate, with no warning.
- Axes in another order are noticed only by a heading, or a comment such as `//Y,X,Z`. Two that disagree
  are refused. So is one that isn't x, y, z if there's an area, if the markers' columns are chosen, or if
  there are markers, unless they and the scans, as joined, each have a heading before their first point.
- So swapped axes still can't be noticed in markers or a scan that has no heading, or just a comment with
  other names, such as `# N,E,Z`. Such markers go into the sets as they stand, with no warning, and an
  area is cut from such a scan's first two columns. Nor can a heading that's wrong be noticed.

**A scan that's cut short.** If its last line has a point and no LF, that point is accepted, though its
last number may have lost digits. A run that succeeds then says on standard error:

    thin: scan.xyz: the last line has no ending, so the scan may be cut short

A cut that leaves a bad line is refused. One that's just after an LF, or in a comment, is noticed only
if the file has a count. Each scan gets its own warning, and markers get none.

## Time and memory
The scan is never held in memory. There are two ways through it, which give the same sets.

**The quick way** is for a scan whose points, with the markers, each fit 64 bits as whole numbers of
their last decimal. A site of a few kilometres in millimetres does. The text is read twice in all, and
in between the points are kept in `$TMPDIR`, at about 12 bytes each. So are the retained lines. The
finest set takes about 20 bytes of memory a point, or 140 if the spacing is so fine that few are dropped.

**The plain way** takes over for any other scan, or if `$TMPDIR` has no room. The decimals and the
extent are guessed from a sample, so one stray point that's far away or more precise is enough, and so
is a priority with very many digits. It reads the scan once for each spacing, and takes 70 to 180 bytes
a retained point. Ordering by a column then needs about three times the scan's size in `$TMPDIR`.

Either way, a pipe is first copied there too. Markers are held in memory, at about 200 bytes each. A
million in a 20 m square slow a scan of 10 million from under 0.5 s to at most 1.5 s the quick way, and
from up to 1.3 s to at most 2.2 s the plain way. That's for open ground or a building of ten floors, with
the markers on one floor or on all, at spacings of 5 and 1, of 2 and 0.5, or of 50.

These are for 50 million points from twelve tripod stations (2.3 GB, already in the disk cache), on four
cores. Times vary by about a fifth from run to run.

| Order of the points | Spacings | Finest set | Time | Memory |
|-|-|-:|-:|-:|
| As a scanner sweeps | 2, 0.5, 0.25, 0.1 | 5.0 million | 2.0 s | 120 MB |
| `--lowest-first 3` | 2, 0.5, 0.25, 0.1 | 5.0 million | 2.3 s | 120 MB |
| `--highest-first 4` | 2, 0.5, 0.25, 0.1 | 4.7 million | 2.3 s | 100 MB |
| As a scanner sweeps | 1 | 63,000 | 0.6 s | 15 MB |
| As a scanner sweeps | 0.0001 | 50 million | 21 s | 6.9 GB |
| As a scanner sweeps, the plain way | 2, 0.5, 0.25, 0.1 | 5.0 million | 9 s | 440 MB |
| `--lowest-first 3`, the plain way | 2, 0.5, 0.25, 0.1 | 5.0 million | 26 s | 440 MB |

As twelve PTS files, such a scan takes about as long. With point numbers first it takes up to a third
longer. A line with chosen columns is read about three times as slowly if its numbers are padded or end
past its 64th byte, or if there are quotes before them other than a pair around a plain first column.

With `--area`, every line is still read, and memory follows the area's sets. On a site of 50 million
points at a spacing of 0.02, a 50 m by 40 m area took 0.7 s and 50 MB, and the whole site 9 s and 3 GB.
An area that has nearly every point can take longer than the whole site: with markers at the site's
corners, about 0.7 s against 0.6 s. A stray point means the plain way even if it's outside.

## What's proved, and what's tested
The rule for choosing points is proved, and so are the steps that apply it. The code that joins those
steps into a run is only tested: it reads the files, puts the points in priority order, hands each step
its points, and saves the sets. Nothing is proved about time or memory, or even that a run ends.

**The rule** (src/rules.stet) is to start with the markers, and then take each scanned point in turn
unless a retained one is too close, coarsest spacing first. Sets that are made by it are proved to keep
the promises:
- No two points are closer than the spacing, unless both are markers.
- Every scanned point is retained, or is closer than the spacing to a retained one that's a marker, is
  in a coarser set, or is ahead of it in priority.
- Each set begins with all the markers and with every coarser set, and has no point that's invented.
- With an area, those hold for the scanned points inside. A scanned point outside is in no set and
  changes none, but markers outside stay. An area that takes in everything gives the same sets as no area.

**Choosing points** is proved for each piece of the scan, the quick way and the plain way:
- Given the points that are retained so far, each picks exactly those that the rule does, on any number of
  cores, and never takes one back. The quick way also has to be given a box that holds all the points.
  That holds however dense the markers are.
- Distances are exact to nine places, and the quick way's packing of a point into 64 bits loses nothing.
- Cropping a piece to an area leaves just its points that are inside, in order.
- The last two hold even if a spacing or an edge has more decimals than the scan.
- The plain way copies just the chosen points' lines, unaltered.

**Reading a line** is proved in part:
- It stops just after the line's ending, and keeps all but that ending and any byte-order mark.
- An ordinary number, which has one to eight digits before its point and no plus sign or exponent, is
  read as it's spelled, rounded to nine places.
- X, y and z are the right columns' numbers, if they're ordinary and the line is simple and has an ending.
  - Without chosen columns, a simple line starts with x, and has no padding or empty column from there to
    the start of its fourth.
  - With them, it starts with a visible ASCII character other than `#` or `/`. Its coordinates aren't
    padded, and the only quotes before them are a pair around a first column that has no separator. If
    blanks separate its columns, they're single spaces, with no comma, semicolon or control character.
- The quick way's reader finds the same points on the same lines as the plain way's, however they're
  written, or else gives up. It never accepts a point that the plain way can't read.

**Reading a line, packing it, measuring and thinning can't crash,** except that they stop the run if a set
reaches 2^32 points, or if the code that joins them passes in a wrong point, size, offset or spacing.
That the tree which holds dense markers is shallow enough for the stack is only tested.

**Checked on every run:** a marker that's laid out anew is read back by the scans' columns, and the run
stops if its coordinates can't be found or have moved. The rest of its layout is only tested.

**Only tested:**
- That a whole run follows the rule. Each spacing has to start from the markers and the coarser set, and
  be given every line once, in priority order. The quick way has to find its box, and the chosen lines
  have to be fetched, counted and saved. That code could also crash. The sets are compared with a slow
  model's on generated scans, and with separate Python versions' on 9.6 million points and on 1,000 small
  scans at the ends of every range, on one to four cores.
- That splitting a scan into files, or moving its columns and naming them, changes neither which points
  are kept nor their order, and that counts are checked. The sets of 1,000 small sites, and of twelve
  large files, are compared with separate Python versions' too.
- That an area's four numbers are read in order, that every piece of the scan is cropped to it, and that
  lines outside it are checked and counted. So is leaving points out as the plain way sorts them. The
  model, the 9.6 million points and the 1,000 small scans are each tried with an area too.
- Reading a priority and sorting by it, though the plain way's keys are proved to be in the order of
  their values. That includes finding its column, past empty or quoted ones. Reading other ways to write
  a point, which lines are skipped or refused, that headings agree, and the warnings of a cut or of a
  file with no points.
- That a point's line is what's copied by the quick way, which reads it again, and that a scan which
  changes meanwhile is refused.
- That ordinary scans go the quick way, and that it reads ordinary lines at full speed. A quick way that
  always gave up would pass the proofs.
- That memory follows the output: a scan of 6.5 million points has to take under 3 bytes more for each
  extra point than one of 1.5 million with the same sets, either way, on one core. So do 13 files
  with chosen columns beside 3, the quick way, and scans with an area, either way. A damaged scan has to
  be refused without being held. The times above were measured by hand.
- That many markers take little time. On a slab, a wall, a ramp and other shapes in a building, they have
  to take under ten times as long as they do beside it, either way.
- That an output folder keeps its group, mode and ACLs, though each run also compares them before the sets
  take its place. A user who isn't in the group is only simulated.
- That a run near the limit on open files gives the sets or fails cleanly, on 1 to 64 cores.
- That a kill, a power cut, a failing disk or a second run never leaves a partial or mixed folder.
