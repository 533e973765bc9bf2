# Notes

## Open questions about the spec
- **What gives a point its priority?** The spec doesn't say. Markers come first, and then the scan in
  the order of its lines, unless the user names a column to order it by.
- **Does height count toward distance?** It does here, so a wall or a steep cut keeps its points. Two
  retained points can therefore be closer than the spacing when seen from above.
- **Which file formats?** Only XYZ text, which survey software commonly exports. LAS and E57 aren't read.

## Rules that must always hold
1. No two points in a set are closer than its spacing, unless both are markers.
2. There are no holes: every point that a set drops is closer than its spacing to one that it retains.
3. Every marker is in every set, however crowded the markers are.
4. Each finer set contains every coarser set.
5. No coordinate is altered, and no point is invented: each is written just as it was read.
6. A point only gives way to a marker, a point of a coarser set, or a point that's ahead of it in
   priority.
7. Memory follows the size of the output, and not the size of the scan.
