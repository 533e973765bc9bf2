import sim
import ./geometry { Point, crowds }
import ./sites { any_point_at_the_edge, any_points, bytes_of, point_at, site_up_to }

// Returns the `others` that are kept, having checked that each of the rest is crowded.
fn sifted(held: [Point], others: [Point], spacing: Int, last: [Int; 3]) -> List<u32> {
  site = site_up_to(last)
  squares = Squares.covering(site.lattice, site.bounds, site.lattice.reach(spacing))
  var witnesses = Witnesses.new(squares else panic("it's small"))
  var kept = List.filled(others.size, u32(0))
  witnesses.add_all(site.places(held))
  kept.truncate(witnesses.sift(bytes_of(site.places(others)), [], edit kept))
  expect kept == Set.of(kept).keys().sorted() and kept.all(at => at < others.size)
  for at, other in others {
    expect kept.has(u32(at)) or held.any(point => crowds(point, other, spacing))
  }

  kept
}

const spacings: List<Int> = [1, 2, 7, 63, 64, 100, 250, 2000, 50_000]

test "only crowded places are dropped" (_seed: u64) {
  spacing = sim.one_of(spacings)
  last = per_axis([9, 9, 3], most => 1 + Sim.below(most * spacing))
  _ = sifted(any_points(Sim.below(30), last), any_points(Sim.below(80), last), spacing, last)
}

test "a place that's one step too far is kept, however high the site is" (_seed: u64) {
  spacing = sim.one_of(spacings[..8])
  last = [4 * spacing, 4 * spacing, spacing * sim.one_of([4, 1019, 1021, 2039, 2041, 4079])]
  center = per_axis(last, length => spacing + 1 + Sim.below(length - 2 * spacing - 1))
  _ = sifted(
    [point_at(center)],
    List.filled_by(32, _ => any_point_at_the_edge(center, spacing)),
    spacing,
    last,
  )
}

test "neither an empty square nor the far end of the heights passes for a witness" {
  top = each(1000, 1020, 2040, 4080) * 100
  ends = [point_at([0, 0, 0]), point_at([0, 0, top])]
  expect sifted([], ends, 100, [100, 100, top]) == [0, 1]
  expect sifted(ends[..1], ends, 100, [100, 100, top]) == [1]
  expect sifted(ends[1..], ends, 100, [100, 100, top]) == [0]
}

test "with a witness in each square, crowded places are dropped, across stretches" {
  held = List.filled_by(100, n => point_at([50 + n / 10 * 100, 50 + n % 10 * 100, 0]))
  others = List.filled_by(600, n => point_at([n * 37 % 900, n * 91 % 900, 20]))
  expect sifted(held, others, 100, [1000, 1000, 20]) == []
}

test "a site can be too wide or too high for squares" {
  site = site_up_to(each([4_000_000, 4_000_000, 1], [10, 10, 5000]))
  expect Squares.covering(site.lattice, site.bounds, site.lattice.reach(1)) is none
}

// In squares of 64 units, this site's far end is in the last square that 32 bits can hold.
test "the two ends of a very long site don't share squares" {
  last = each([(1 << 27) - 1, 0, 0], [0, (1 << 27) - 1, 0])
  site = site_up_to(last)
  squares = Squares.covering(site.lattice, site.bounds, site.lattice.reach(2)) else panic("it fits")
  far = site.places([point_at(last)])[0]
  expect Int(squares.locate(far, u32(1) << squares.square_bits).1) > 1 << 25
}
