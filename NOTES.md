# Notes

## Open questions about the spec
None.

## Rules that must always hold
1. No two points in a set are closer than its spacing, unless both are markers.
2. Every point that a set drops, unless it's outside `--area`, is closer than the spacing to a retained one
   that's a marker, is in a coarser set, or is ahead of it in priority.
3. Every set has every marker, and every coarser set.
4. No coordinate is altered, and no point is invented. With `--marker-columns`, a set that's read by the
   scans' columns has every marker exactly where it was surveyed.
5. Memory follows the size of the output, and not the size of the scan.
6. The quick way and the plain way give the same sets and the same messages, on any number of cores.
7. Between tabs, commas or semicolons, an empty or quoted column never makes another column's number
   count as a coordinate or a priority.
8. Splitting a scan into files between lines, or moving its columns and naming them, never changes which
   points are kept or their order.
9. A scanned point outside `--area` is in no set and takes no point's place, and an area that takes in
   everything gives the same sets as no area.
10. Markers and scanned points never share a set if a heading shows that their axes may be in two orders.
11. A run that succeeds names each scan or markers' file that has no points.
12. An output folder that already exists keeps its group and permissions, or else is left as it was.
13. Any number of scans gives the sets, or else exit code 1 and `too many files are open`, with nothing
    left behind.

## Other rules

### The command line
- The first word is a scan, and so is each later one until the first that's written as a number, as `2`,
  `-1` and `5e9` are and `2.pts` isn't. The rest are spacings, in any order, and a repeated one is ignored.
  Only one scan can be `-`.
- Coordinates, spacings and an area's edges can be up to 4,000,000,000 from zero, and are rounded to nine
  places for measuring.
- `--area` takes four numbers with just commas between them. Once they're rounded, west can't be greater
  than east, or south than north.
- `--columns` and `--marker-columns` each take three different whole numbers from 1 up, with just commas
  between them. `--marker-columns` needs `--markers`.

### What a set has
- A set has the remarks that come before the scans' first point, from however many files. Then it has the
  markers, and then the points in the order that they were accepted. Its lines end with LF.
- Points that are exactly one spacing apart can both stay.
- Priorities are compared as 64-bit floats, and ties go to the earlier file and line. Every scanned point
  needs one, and markers don't. A priority's column counts from the line's start.
- A marker that's also in the scan appears once, as the markers' file wrote it. One that's in that file
  twice appears twice. The summary counts the markers that crowd an earlier one.
- With `--marker-columns`, each marker gets the separator and the number of columns of the scans' first
  point, with one space for blanks and `0` in every column but the coordinates'. If the scans have no
  points, it gets spaces and just enough columns.
- A line outside `--area` is checked like any other, and is a point for counts, warnings and the scans'
  first point.

### Lines and columns
- A line of 1 MiB or more, not counting its LF, is refused, and so is a marker whose new line would be.
- A message gives a line's own file and its number there. A last line never runs into the next file.
- Unless columns are chosen, what's between x and y separates the whole line's columns, so `1,5 2,5 3,5` is
  refused. It's the tab if one is there with no comma or semicolon.
- If columns are chosen, a line's separator is its first comma, semicolon or tab that isn't in a quoted
  column, or else blanks. Until that's found, a quote at the line's start or after a space opens a quoted
  column, if it's closed.
- Where tabs separate a line's columns, every tab ends one and a space never does, so coordinates can't be
  lined up with runs of tabs. On any other line a tab is a blank, and a run of blanks is one separator.
- Spaces around a column are ignored, and an empty column counts, even the first. A coordinate or a
  priority that's empty, quoted or missing is refused, and other columns may hold anything.
- A column that begins with `"`, blanks aside, takes in everything up to its closing `"`, and then ends at
  the next separator. `""` doesn't close it, and a `"` anywhere else is an ordinary character. A quote
  that's left open ends with its line, which is refused if a coordinate or the priority comes after it.
- A line can start with one byte-order mark, which isn't copied. A point after two is refused.
- A scan's first line is its count of points if it's just digits, blanks aside, and isn't copied. Any other
  lone number is refused, even in the markers. A wrong count is refused at line 1, with both numbers, after
  any bad line in that file and before any in a later one.

### Remarks and headings
- Blank lines, comments and headings are remarks, which can be on any line. A comment begins with `#` or
  `//`, blanks aside.
- A heading has an axis's name in each of the coordinates' columns, even if it's written as a comment, as
  `//X,Y,Z` is. The names are x or easting, y or northing, and z, elevation or height, in any case, and
  they may be quoted.
- All of a run's headings have to have their axes in one order, and the first that doesn't is refused,
  markers before scans. In a file whose columns are chosen, that's the order of the choice. In any other,
  it has to be x, y, z if there's an area or `--marker-columns`. It has to be that with `--markers` too,
  unless the markers and the scans, as joined, each have a heading before any point.
- Unless columns are chosen, a remark that shows a column before the axes is refused. That's a heading such
  as `id,x,y,z`, or one whose first column is empty, as in `,X,Y,Z` or `"","X","Y","Z"`, where a leading
  tab counts if one is between its first two names. It's also a comment that has just a comma, a semicolon,
  or one of id, name, number, point and pt in any case, before three axes' names, blanks and quotes aside.

### Warnings
- A file or an area that has no points is no error, and the sets may then have just the markers. The file
  gets a warning even if its count is 0, and the area gets none.
- A scan is said to be cut short if its last line has a point and no LF, even if it ends with CR.
- Only a run that succeeds gives warnings, on standard error: the markers' first, and then the scans' in
  their order.

### Files and folders
- A run fails if a file's size or time changes while it's being read.
- The output folder can't be named by `.` or be a link, since a new folder takes its place.
- An output folder's permissions are its whole mode and its ACLs, including the default one, and the sets
  get the group that a new file in it would. The run asks for a new folder if it belongs to another user,
  if this user can't give its group, or can't write it or its parent, if its name is over 238 bytes, or if
  its group or permissions change during the run.
- A run that's killed, even by Ctrl-C, leaves `.partial-tree-of-FOLDER` beside the output, until the next
  run to that folder removes it.
- If the summary can't be printed, the sets are saved, and the exit code is 101, or 141 if a pipe's reader
  has gone.
- A scan that's a file and is taken in the order of its lines doesn't need `$TMPDIR`. Without room there
  it's only slower, even if that's the output's disk too. But if a sync finds the disk full and the run
  then succeeds, it prints that a file's "last writes may be lost". The sets are right.
- A link in `/tmp` or `$TMPDIR` that leads out of there is refused, since anyone could have planted it.
  That includes a scan that the user linked there.
- All the scans are open at once, and a run needs room for ten more open files. It uses a second core only
  with room for 47, and each further one takes two more. Near the limit, even a run that succeeds may say
  to raise `ulimit -n`.
