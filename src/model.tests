// The spec, done slowly and with none of the program's code, for the tests to compare against.

// Lengths are in tenths, which floating point couldn't hold exactly. They're small, so that points
// are often duplicates, or exactly one spacing apart.
pub type Tenths = Int where -9 <= it <= 9
pub type Gap = Int where 1 <= it <= 12

pub data Sample { x: Tenths, y: Tenths, z: Tenths }

// A line of a file. Its name tells it from others at the same place.
pub data Entry { sample: Sample, name: Text }

pub fn entries(samples: [Sample], prefix: Str) -> List<Entry> {
  List.filled_by(samples.size, n => Entry { sample: samples[n], name: "{prefix}{n}" })
}

// The site is far from the origin, as it is on a national grid.
pub fn text_of(entries: [Entry]) -> Text {
  entries
    .map(entry => {
      Sample { x, y, z } = entry.sample
      "{5_000_000 + x}e-1 {54_000_000 + y}e-1 {z}e-1 {entry.name}\n"
    })
    .join("")
}

pub fn is_within(a: Entry, b: Entry, gap: Gap) -> Bool {
  (p, q) = (a.sample, b.sample)
  (p.x - q.x).pow(2) + (p.y - q.y).pow(2) + (p.z - q.z).pow(2) < gap * gap
}

// An area, by two opposite corners, whose heights don't matter.
pub data Corners { a: Sample, b: Sample }

// As it's written on the command line.
pub fn Corners.text(self) -> Text {
  (west, east) = (5_000_000 + min(@a.x, @b.x), 5_000_000 + max(@a.x, @b.x))
  (south, north) = (54_000_000 + min(@a.y, @b.y), 54_000_000 + max(@a.y, @b.y))
  "{west}e-1,{south}e-1,{east}e-1,{north}e-1"
}

// A point is inside unless both corners are on the same side of it.
pub fn inside(scan: [Entry], corners: Corners) -> List<Entry> {
  Corners { a, b } = corners
  scan.filter(entry => {
    Sample { x, y, .. } = entry.sample
    (a.x - x) * (b.x - x) <= 0 and (a.y - y) * (b.y - y) <= 0
  })
}

pub fn coarsest_first(gaps: [Gap]) -> List<Gap> { Set.of(gaps).keys().sorted().reversed() }

// Returns the set for each gap. They have to be coarsest first.
pub fn sets(markers: [Entry], scan: [Entry], gaps: [Gap]) -> List<List<Entry>> {
  var kept = copy markers, all = List<List<Entry>>()
  for gap in gaps {
    for entry in scan {
      if not kept.any(other => is_within(entry, other, gap)) { kept.push(entry) }
    }

    all.push(kept)
  }

  all
}
