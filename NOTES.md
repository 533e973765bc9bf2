# Notes

## Open questions about the spec
None.

## Rules that must always hold
1. No two points in a set are closer than its spacing, unless both are markers.
2. There are no holes: every point that a set drops is closer than its spacing to one that it retains,
   unless it's outside `--area`.
3. Every marker is in every set, however crowded the markers are.
4. Each finer set contains every coarser set.
5. No coordinate is altered, and no point is invented: each is written just as it was read.
6. A point only gives way to a marker, a point of a coarser set, or a point that's ahead of it in
   priority.
7. Memory follows the size of the output, and not the size of the scan.
8. The quick way and the plain way give the same sets and the same messages, on any number of cores.
9. Between tabs, commas or semicolons, an empty or quoted column never makes another column's number
   count as a coordinate or a priority.
10. Splitting a scan into files between lines, or moving its columns and naming them, never changes
    which points are kept or their order.
11. With `--marker-columns`, a set read by the scans' columns has every marker exactly where it was
    surveyed.
12. A scanned point outside `--area` is in no set, and takes no point's place.
13. An area that takes in everything gives the same sets as no area.
14. Markers and scanned points never share a set if a heading shows that their axes may be in two orders.
15. A run that succeeds names each scan or markers' file that has no points.
16. An output folder that already exists keeps its group and permissions, or else is left as it was.
17. Any number of scans gives the sets, or else exit code 1 and `too many files are open`, with nothing
    left behind.

## Other rules
- Points that are exactly one spacing apart can both stay.
- A set has the markers first, and then the points in the order that they were accepted. Its lines end
  with LF, even if the scan's ended with CR LF.
- A marker that's also in the scan appears once, as the markers' file wrote it. One that's in that file
  twice appears twice. The summary counts the markers that crowd an earlier one.
- A scan that has no points gives sets that have just the markers.
- The warning for a file that has no points is given even if its count is 0, and a point outside `--area`
  is still a point. The markers' warning comes first, and then the scans' of either kind, in their order.
- Spacings can be in any order, and a repeated one is ignored. They're rounded to nine places too.
- Blank lines, comments (`#` or `//`) and headings are skipped. Those before the scans' first point are
  copied to the top of each set, from however many files.
- The axes' names are x, y, z, easting, northing, elevation and height, in any case, and may be quoted.
  X is easting and y is northing.
- Where tabs separate a line's columns, every tab ends one and a space never does. On any other line a
  tab is a blank, and a run of blanks is one separator.
- Spaces around a column are ignored. An empty column counts, even the first, and an empty coordinate or
  priority is refused. So are coordinates that are lined up with runs of tabs.
- A column that begins with `"`, blanks aside, takes in everything up to its closing `"`, and then ends
  at the next separator. `""` doesn't close it, and a `"` anywhere else is an ordinary character.
- A quote never runs past its line. One that's left open before a coordinate's or the priority's column
  gets the line refused, and is otherwise ignored. A quoted coordinate or priority is refused.
- A last line that has a point and no LF is accepted, even if it ends with CR. If the run succeeds, each
  such scan gets a warning on standard error, in order. Markers get none.
- A line of 1 MiB or more, not counting its LF, is refused. Otherwise one could fill the memory.
- Priorities are compared as 64-bit floats, and ties go to the earlier line. Every point of the scan
  needs one, and markers don't.
- A scan that's a file and is taken in the order of its lines doesn't need `$TMPDIR`. Without room
  there it's only slower, even if that's the output's disk too. But if a sync finds the disk full and the
  run then succeeds, it prints that a file's "last writes may be lost". The sets are right.
- A link in `/tmp` or `$TMPDIR` that leads out of there is refused, since anyone could have planted it.
  That includes a scan that the user linked there.
- A run fails if a file's size or time changes while it's being read.
- The output folder can't be named by `.` or be a link, since a new folder takes its place.
- An output folder's permissions are its whole mode and its ACLs, including the default one. The run asks
  for a new folder if it belongs to another user, if this user can't give its group, or can't write it or
  its parent, if its name is over 238 bytes, or if its group or permissions change during the run.
- A run that's killed leaves `.partial-tree-of-FOLDER` beside the output, until the next run to that
  folder removes it.

### Several scans, and counts
- The first word is a scan, and so is each later one until the first that's written as a number, as `2`,
  `-1` and `5e9` are and `2.pts` isn't. The rest are spacings. A second `-` is a wrong command line.
- Scans are thinned as though joined in the order given, so ties go to the earlier file. A last line
  without an LF never runs into the next file. Messages give a line's own file and its number there.
- A run needs room for ten open files beside its scans. It uses a second core only with room for 47, and
  each further one takes two more. Near the limit, even a run that succeeds may say to raise `ulimit -n`.
- A scan's first line may be just digits, apart from blanks and a byte-order mark. That's its count of
  points, and is never copied. A lone number on any other line, or in the markers, is refused.
- A file that has more or fewer points than its count is refused at line 1, with both numbers. A bad
  line in that file is reported first, and one in a later file isn't.

### An area
- `--area WEST,SOUTH,EAST,NORTH` takes four numbers with just commas between them, which have a
  coordinate's range and rounding. Anything else is a wrong command line, and so is a west that's greater
  than the east, or a south greater than the north, once they're rounded.
- A point is inside if its easting and northing are, edges included, at any height. An area that has no
  points gives sets that have just the markers.
- A marker outside stays in every set, and still displaces a scanned point that's too close.
- A line outside is still checked, and so is its priority. It counts toward its file's count, can be the
  scans' first point, and can get the warning of a cut.
- Unless columns are chosen, the easting and northing are the first two, so a heading has to be in the
  order x, y, z. That includes one in the markers, and a comment such as `//Y,X,Z`.

### A file whose columns aren't chosen
- A heading has to begin with three axes' names. Any other is refused, since with `id,x,y,z` the ids
  would be taken for coordinates. So is one whose first column is empty, as in `,X,Y,Z` or
  `"","X","Y","Z"`. A tab before it counts if one is between its first two names.
- A comment is refused if its text opens with a comma, a semicolon, or one of the words id, name,
  number, point and pt in any case, and goes straight on to three axes' names. Blanks and quotes make no
  difference.
- All the headings in the markers and the scans have to have their axes in one order. That includes a
  comment that begins with three such names, as `//X,Y,Z` does. If the markers' columns are chosen, the
  order has to be x, y, z.
- With `--markers` and no chosen columns, it has to be x, y, z too, unless the markers and the scans, as
  joined, each have a heading before their first point. The first that isn't is refused, markers before
  scans. A file with no points has such a heading if it has any, so an empty markers' file has none.
- A line's coordinates have to have the same separator, so `1,5 2,5 3,5` is refused. It's the tab if one,
  with no comma or semicolon, is between the first two numbers.

### A file whose columns are chosen
- `--columns` names the columns of easting, northing and height, for the scans and the markers.
  `--marker-columns` overrides it for the markers, and needs `--markers`. Each takes three different
  whole numbers from 1 up, with just commas between them. A priority's column still counts from the
  line's start.
- A line's separator is its first comma, semicolon or tab that isn't in a quoted column, or else blanks.
  Until that's found, a quote at the line's start or after a space opens a quoted column, if it's closed.
- Other columns may hold anything. An empty, quoted or missing coordinate is refused, and so is a point
  after two byte-order marks, as in any file.
- A line that begins with `#` or `//`, blanks and tabs aside, is a comment even if that's a point's name.
  Such a name can be quoted, as `"#12"`.
- A heading has an axis's name in each chosen column, and is refused if they disagree with the choice. So
  is a comment that's such a heading after its `#` or `//`. All other comments are skipped.

### Markers in a set
- With `--marker-columns`, each marker is written with the separator and the number of columns of the
  scans' first point, and one space for blanks. Its coordinates go in the scans' coordinate columns,
  spelled as they were, and every other column is `0`. If the scans have no points, it has spaces and
  just enough columns. Without that option, markers are copied whole.
- A marker whose line would then be 1 MiB or more is refused, since the set couldn't be read.
