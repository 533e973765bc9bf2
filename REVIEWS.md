# Reviews

## 2027-01-09, after `--area`
No wrong set or lost data was found, beyond the gaps that README.md already names. There are two small
bugs.

### Bugs
**1. With markers across the site, a run with an area can take a third longer than the whole site.**

    ground() { awk -v n=$1 -v w=$2 -v seed=$3 'BEGIN { srand(seed); while (n--)
      printf "%.3f %.3f %.3f %d\n", 512000+rand()*w, 5412000+rand()*w, 84+rand()*.02, rand()*2048 }'; }
    ground 1000000 300 2 > site; ground 6000000 20 1 > f
    printf '512000 5412000 84 0\n512300 5412300 84 0\n' > control
    thin site f f f f f f f f 1 0.5 0.25 -m control -o whole
    thin site f f f f f f f f 1 0.5 0.25 -m control -o part --area 512000,5412000,512050,5412040

That's a light scan of a site, dense scans of one footing, and a marker at two of the site's corners.
- Right: the ticket says that a run with an area takes no longer than the whole site, and README.md that
  one with nearly every point takes about as long.
- Seen: 0.71 s for the whole site, which keeps 474,081 points, and 0.96 s for the area, which keeps
  12,928. Those are the medians of nine runs in turn. With a footing of 50 m by 40 m and a spacing of 2
  as well, it was 0.84 s and 1.07 s, and as much slower on one core. Without the markers, that area was
  quicker than the whole site.

**2. Just under the limit on open files, a run can stop with an error about memory.**

    for n in $(seq 1014); do echo "$n 0 0" > s$n.xyz; done
    (ulimit -n 1024; thin s*.xyz 0.5 -o sets)

- Right: the sets, or else exit code 1 and "too many files are open", with nothing left behind. README.md
  gives 1 for a run that fails, and 1,013 or 1,016 scans get that.
- Seen: in 4 of 10 runs with 1,014 or 1,015 scans, exit code 102 and `stopped: Memory: the event loop's
  file descriptor couldn't be created`. It leaves `.partial-tree-of-sets`. The number of scans that it
  takes depends on how many files the shell has open.

### For the owner to decide
README.md or NOTES.md allows each of these. Each was tried, and exits with 0 and no warning.
1. **Markers outside the area stay,** though the ticket says that the sets hold only what's inside. With
   `--area 0,0,10,10` at a spacing of 1, the marker `900 900 0` is in the set, and `-0.3 0 0` displaces
   the scanned `0.2 0 0`. It's the open question in NOTES.md.
2. **An area can be cut from swapped axes.** Under `//N,E,Z` or `# Northing (m), Easting (m), Height (m)`,
   the first column is still the easting, so the set is of another place, or empty.
3. **A marker can be lost.** With `--columns 2,3,4`, the marker `#12,5,5,5` is a comment and is in no set.
   The owner settled that, but nothing says how many markers were read.
4. **A marker can be wrong.** If the markers' file is cut from `9 9 84.057` to `9 9 8`, that height goes in
   every set. A scan that's cut so gets a warning.
5. **Point numbers can be taken for x,** under `# PointID,X,Y,Z`, `#→X→Y→Z` or no heading, as with the
   marker `1,50,5,0,nail`. Under `X,,Y,Z` they're taken for y.
6. **A comma late in a line can move its point.** With `--columns 2,3,4`, `1 0 0 0 10,20,30,255` and
   `2 50 0 0 10,20,30,255` are both read as (20, 30, 255), so the second is dropped, though it's 50 away.
7. **A space in a name can move the priority.** With `--highest-first 5`, `0 0 0 station 99 1` has 99.
8. **A scan that's named by a number is left out.** `thin 1 2 0.5`, as `thin * 0.5` may give, takes the
   file `2` for a spacing.
9. **An empty output folder loses its group,** since a new one takes its place. A team's folder with mode
   2770 came back as 750, in the user's own group.

### What was tried
- 6,000 generated sites with an area, on 1 to 16 cores, with mixed counts, columns, priorities, markers and
  ways to write a number. The quick way agreed with the plain way. About 2,400 were also compared with a
  new Python model, and the rest could have stray bytes put in.
- Ten shapes of 8 million points, such as a shaft, a wall, a 40 km road and one point repeated, at spacings
  from 1 to 0.001. None took over 8 s. An area gave the same sets as a copy that was cut by hand.
- A 5.5 GB scan of 160 million points, with and without an area and a priority, and a scan in 900 files.
- The edges of `--area`, of priorities, of column numbers and of the 1 MiB line.
- Pipes, links, odd file names, the same scan twice, and sets fed back in as a scan and as markers.
- A scan that's extended, cut, overwritten or replaced during a run, an output folder that appears during
  one, two runs at once, and a kill. A full disk and a power cut weren't tried.
