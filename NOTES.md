# Notes

## Open questions about the spec
- **Should more headings be refused?** `X,,Y,Z` and `#→X→Y→Z`, where `→` is a tab, are still skipped, so
  the numbers in their unnamed column are taken for a coordinate. Refusing them would also refuse a right
  file whose heading is only lined up with tabs, or is a comment that starts with one.

## Rules that must always hold
1. No two points in a set are closer than its spacing, unless both are markers.
2. There are no holes: every point that a set drops is closer than its spacing to one that it retains.
3. Every marker is in every set, however crowded the markers are.
4. Each finer set contains every coarser set.
5. No coordinate is altered, and no point is invented: each is written just as it was read.
6. A point only gives way to a marker, a point of a coarser set, or a point that's ahead of it in
   priority.
7. Memory follows the size of the output, and not the size of the scan.
8. The quick way and the plain way give the same sets and the same messages, on any number of cores.
9. Between tabs, commas or semicolons, an empty or quoted column never makes another column's number
   count as a coordinate or a priority.

## Other rules
- Points that are exactly one spacing apart can both stay.
- A set has the markers first, and then the points in the order that they were accepted. Its lines end
  with LF, even if the scan's ended with CR LF.
- A marker that's also in the scan appears once, as the markers' file wrote it. One that's in that file
  twice appears twice. The summary counts the markers that crowd an earlier one.
- A scan that has no points gives sets that have just the markers.
- Spacings can be in any order, and a repeated one is ignored. They're rounded to nine places too.
- Blank lines, comments (`#` or `//`) and headings are skipped. Those before the scan's first point are
  copied to the top of each set.
- A heading has to begin with three of x, y, z, easting, northing, elevation and height. Any other is
  refused, since with `id,x,y,z` the ids would be taken for coordinates. So is one whose first column is
  empty, as in `,X,Y,Z` or `"","X","Y","Z"`. A tab before it counts if one is between its first two
  names.
- A comment is refused if its text opens with a comma, a semicolon, or one of the words id, name,
  number, point and pt in any case, and goes straight on to three axes' names. Blanks and quotes make no
  difference.
- All the headings in the markers and the scan have to have their axes in one order, with x as easting
  and y as northing. That includes a comment that begins with three such names, as `//X,Y,Z` does.
- A line's coordinates have to have the same separator, so `1,5 2,5 3,5` is refused.
- If a tab, with no comma or semicolon, is between a line's first two numbers, every tab on that line
  ends a column and a space never does. On any other line a tab is a blank, and a run of blanks is one
  separator.
- Spaces around a column are ignored. An empty column counts, even the first, and an empty coordinate or
  priority is refused. So are coordinates that are lined up with runs of tabs.
- A column that begins with `"`, blanks aside, takes in everything up to its closing `"`, and then ends
  at the next separator. `""` doesn't close it, and a `"` anywhere else is an ordinary character.
- A quote never runs past its line. One that's left open before the priority's column gets the line
  refused, and is otherwise ignored. A quoted coordinate or priority is refused.
- A last line that has a point and no LF is accepted, even if it ends with CR. If it's the scan's and
  the run succeeds, there's one warning on standard error. Markers get none.
- A line of 1 MiB or more, not counting its LF, is refused. Otherwise one could fill the memory.
- Priorities are compared as 64-bit floats, and ties go to the earlier line. Every point of the scan
  needs one, and markers don't.
- A scan that's a file and is taken in the order of its lines doesn't need `$TMPDIR`. Without room
  there it's only slower, and nothing is said, even if that's the output's disk too.
- A link in `/tmp` or `$TMPDIR` that leads out of there is refused, since anyone could have planted it.
  That includes a scan that the user linked there.
- A run fails if a file's size or time changes while it's being read.
- The output folder can't be named by `.` or be a link, since a new folder takes its place.
- A run that's killed leaves `.partial-tree-of-FOLDER` beside the output, until the next run to that
  folder removes it.
