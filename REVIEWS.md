# Reviews

## 2027-01-09, after `--area`
No wrong set or lost data was found, beyond the gaps that README.md already names. There are two small
bugs.

### Bugs
**1. With markers across the site, a run with an area can take a third longer than the whole site.**

    ground() { awk -v n=$1 -v w=$2 -v seed=$3 'BEGIN { srand(seed); while (n--)
      printf "%.3f %.3f %.3f %d\n", 512000+rand()*w, 5412000+rand()*w, 84+rand()*.02, rand()*2048 }'; }
    ground 1000000 300 2 > site; ground 6000000 20 1 > f
    printf '512000 5412000 84 0\n512300 5412300 84 0\n' > control
    thin site f f f f f f f f 1 0.5 0.25 -m control -o whole
    thin site f f f f f f f f 1 0.5 0.25 -m control -o part --area 512000,5412000,512050,5412040

That's a light scan of a site, dense scans of one footing, and a marker at two of the site's corners.
- Right: the ticket says that a run with an area takes no longer than the whole site, and README.md that
  one with nearly every point takes about as long.
- Seen: 0.71 s for the whole site, which keeps 474,081 points, and 0.96 s for the area, which keeps
  12,928. Those are the medians of nine runs in turn. With a footing of 50 m by 40 m and a spacing of 2
  as well, it was 0.84 s and 1.07 s, and as much slower on one core. Without the markers, that area was
  quicker than the whole site.

**2. Just under the limit on open files, a run can stop with an error about memory.**

    for n in $(seq 1014); do echo "$n 0 0" > s$n.xyz; done
    (ulimit -n 1024; thin s*.xyz 0.5 -o sets)

- Right: the sets, or else exit code 1 and "too many files are open", with nothing left behind. README.md
  gives 1 for a run that fails, and 1,013 or 1,016 scans get that.
- Seen: in 4 of 10 runs with 1,014 or 1,015 scans, exit code 102 and `stopped: Memory: the event loop's
  file descriptor couldn't be created`. It leaves `.partial-tree-of-sets`. The number of scans that it
  takes depends on how many files the shell has open.

### For the owner to decide
README.md or NOTES.md allows each of these. Each was tried, and exits with 0 and no warning.
1. **Markers outside the area stay,** though the ticket says that the sets hold only what's inside. With
   `--area 0,0,10,10` at a spacing of 1, the marker `900 900 0` is in the set, and `-0.3 0 0` displaces
   the scanned `0.2 0 0`. It's the open question in NOTES.md.
2. **An area can be cut from swapped axes.** Under `//N,E,Z` or `# Northing (m), Easting (m), Height (m)`,
   the first column is still the easting, so the set is of another place, or empty.
3. **A marker can be lost.** With `--columns 2,3,4`, the marker `#12,5,5,5` is a comment and is in no set.
   The owner settled that, but nothing says how many markers were read.
4. **A marker can be wrong.** If the markers' file is cut from `9 9 84.057` to `9 9 8`, that height goes in
   every set. A scan that's cut so gets a warning.
5. **Point numbers can be taken for x,** under `# PointID,X,Y,Z`, `#→X→Y→Z` or no heading, as with the
   marker `1,50,5,0,nail`. Under `X,,Y,Z` they're taken for y.
6. **A comma late in a line can move its point.** With `--columns 2,3,4`, `1 0 0 0 10,20,30,255` and
   `2 50 0 0 10,20,30,255` are both read as (20, 30, 255), so the second is dropped, though it's 50 away.
7. **A space in a name can move the priority.** With `--highest-first 5`, `0 0 0 station 99 1` has 99.
8. **A scan that's named by a number is left out.** `thin 1 2 0.5`, as `thin * 0.5` may give, takes the
   file `2` for a spacing.
9. **An empty output folder loses its group,** since a new one takes its place. A team's folder with mode
   2770 came back as 750, in the user's own group.

### What was tried
- 6,000 generated sites with an area, on 1 to 16 cores, with mixed counts, columns, priorities, markers and
  ways to write a number. The quick way agreed with the plain way. About 2,400 were also compared with a
  new Python model, and the rest could have stray bytes put in.
- Ten shapes of 8 million points, such as a shaft, a wall, a 40 km road and one point repeated, at spacings
  from 1 to 0.001. None took over 8 s. An area gave the same sets as a copy that was cut by hand.
- A 5.5 GB scan of 160 million points, with and without an area and a priority, and a scan in 900 files.
- The edges of `--area`, of priorities, of column numbers and of the 1 MiB line.
- Pipes, links, odd file names, the same scan twice, and sets fed back in as a scan and as markers.
- A scan that's extended, cut, overwritten or replaced during a run, an output folder that appears during
  one, two runs at once, and a kill. A full disk and a power cut weren't tried.

## 2027-01-09, a second look
This one looked where the review above didn't. It found no wrong set or lost data beyond the documented
gaps. One kind of run takes minutes, and one message misleads. The two bugs above weren't tried again.

### Bugs
**1. With many markers under a tall scan, the quick way takes minutes, and 14 times as long as the plain way.**

    floors() { awk -v n=$1 -v f=$2 -v seed=$3 'BEGIN { srand(seed); while (n--)
      printf "%.3f %.3f %.3f\n", 512000+rand()*20, 5412000+rand()*20, 84+int(rand()*f)*3+rand()*.02 }'; }
    floors 1000000 1 1 > slab; floors 10000000 10 2 > building
    thin building 5 1 -m slab -o quick
    echo '0.000000001 0 0' > stray; thin building stray 5 1 -m slab -o plain

That's a building of ten floors, whose ground slab is kept in full, as when an area's fine set is given
as the markers. The stray point only makes the second run go the plain way.
- Right: seconds. README.md takes markers to be few, but its measure of that is these same numbers, a
  million in a 20 m square and a scan of 10 million, and it gives 3 s the quick way and 70 s the plain way.
  It does say that's at a spacing of 50, which took 0.2 s here.
- Seen: 444 s the quick way, on four cores, and 31 s the plain way. The sets agree, apart from the stray
  point. The quick way took 0.2 s with no markers, 4.6 s with the slab's first 10,000, and 40 s with its
  first 100,000. Each is one run. Flat ground 100 m across took under 2 s with a million.

**2. After a full disk, a run that succeeds can say that writes may be lost.**

    echo '0 0 0' > scan
    strace -f -o /dev/null -e inject=fsync:error=ENOSPC:when=2 thin scan 1 -o sets

That's a disk that says it's full only when a set is synced, as a network disk may, and then has room.
- Right: the sets, and nothing on standard error. NOTES.md says that without room such a run is only
  slower, "and nothing is said, even if that's the output's disk too".
- Seen: the right sets and exit code 0, but also `A file failed to close as it was dropped, so its last
  writes may be lost. To handle that, call Disk.close. (said once an hour)`.

### For the owner to decide
README.md or NOTES.md allows each of these, and none is in the list above. The first five exit with 0 and
no warning.
1. **Markers can be put in with their axes swapped.** A PTS scan has no heading, so control under
   `Northing,Easting,Elevation` is taken as it stands, unless there's an area or columns are chosen. The
   marker `5412189.0,512286.1,84.0` lands 6,900 km from the site, and the scanned `512286.0 5412189.0 84.0`
   stays beside its true place. That set also mixes commas and spaces.
2. **An empty scan or markers' file goes unnoticed.** A station whose copy failed and left 0 bytes is a
   hole in the sets, and an empty markers' file gives sets with no markers. A pipe that gave nothing is the same.
3. **Headings that disagree after z aren't noticed.** With `X,Y,Z,Intensity` in one scan and
   `X,Y,Z,Time,Intensity` in the next, `--highest-first 4` ranks times against intensities, and the set
   has the second file's lines under the first heading.
4. **A wrong choice of columns passes under a comment that shows it.** With `--columns 1,2,3` under
   `#Point,Easting,Northing,Elevation`, the points' numbers are the eastings.
5. **A scan whose names all begin with `#` is copied unthinned.** With `--columns 2,3,4`, the lines
   `#1,0,0,0` and `#2,0.1,0,0` are opening comments, so each set has them all. The summary says 0 points.
6. **Ctrl-C counts as a kill,** and leaves the hidden `.partial-tree-of-FOLDER`. Only another run to the
   same folder removes it.

### What was tried
- A full disk, a quota and a failing disk, by having strace fail one system call at a time, or every write
  from some point on. That was for both ways, with a priority, and from a pipe. The folder was always whole
  or missing. If the last sync fails, the sets are there, with exit code 1 and "it may or may not have been
  done". A real full disk and a power cut still weren't tried.
- A set of 5 GB, both ways, from a pipe, and with a priority. The ways agreed byte for byte.
- Eight columns of priorities on 8 million points, in both directions, against `sort -s` and a run in the
  order of the lines. They included one value on nearly every line, rising times, a long tail and `-0.0`.
- About 2,500 runs on regular grids of a million points: flat, sloping, upright and solid. These were only
  timed, and none took over 0.5 s. Also 491 spacings at once, 256 cores, and valgrind's processor, which
  has no AVX-512.
- Odd values of `$TMPDIR`, including the output folder, odd names for that folder, umasks, a limit on file
  size, closed standard streams, and a pipe that pauses for two minutes.
- UTF-16, decimal commas, a PLY heading, a count under a heading, and a scan that ends in zeros or Ctrl-Z.
  Each was refused with its line.
