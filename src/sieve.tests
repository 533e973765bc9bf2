import sim
import ./geometry { Point }
import ./lattice { per_axis }
import ./sites { any_points, bytes_of, plainly_accepted, point_at, site_up_to }

// Returns the sieve, having checked what it accepts. The points are offered in two halves.
fn sieved(markers: [Point], points: [Point], spacing: Int, last: [Int; 3], sizes: Sizes) -> Sieve {
  site = site_up_to(last)
  var sieve =
    Sieve.new(site.lattice, site.bounds, site.lattice.reach(spacing), site.places(markers), sizes)
  var accepted = List<u32>()
  for (first, end) in [(0, points.size / 2), (points.size / 2, points.size)] {
    places = site.places(points[first..end])
    picks = sieve.offer(bytes_of(places))
    expect picks.places == picks.positions.map(at => places[at])
    accepted.append(picks.positions.map(at => u32(first + at)))
  }

  expect accepted == plainly_accepted(markers, points, spacing)
  sieve
}

test "a plain list accepts the same places, wherever the batches end" (_seed: u64) {
  spacing = sim.one_of([1, 3, 100, 250, 2000])
  patch = per_axis([6, 6, 3], most => 1 + Sim.below(most * spacing))
  last = sim.one_of([patch, [2_000_000; 3]])
  _ = sieved(
    any_points(Sim.below(6), patch),
    any_points(Sim.below(90), patch),
    spacing,
    last,
    Sizes { batch_size: 1 + Sim.below(40), part_count: 1 + Sim.below(4) },
  )
}

test "a plain list accepts the same places, however few markers the hash has room for" (
  _seed: u64,
) {
  spacing = sim.one_of([3, 100, 2000])
  patch = per_axis([6, 6, 3], most => 1 + Sim.below(most * spacing))
  _ = sieved(
    any_points(Sim.below(100), [patch[0] / 2, patch[1] / 2, patch[2] / 8]),
    any_points(40, patch),
    spacing,
    sim.one_of([patch, [2_000_000; 3]]),
    Sizes { batch_size: 1 + Sim.below(40), cell_room: Sim.below(4) },
  )
}

test "a part can have more places than the hash searches for at once" {
  points = List.filled_by(2500, n => point_at([n * 37 % 101 + n / 5, n * 91 % 211, n % 7]))
  _ = sieved(
    [],
    points,
    100,
    [700, 300, 10],
    each(Sizes { batch_size: 1100, part_count: 3 }, Sizes {}),
  )
}

test "there are no witnesses until the set is large enough for their table" {
  row = List.filled_by(100, n => point_at([n * 10, 0, 0]))
  expect sieved([], row[..5], 10, [2550, 2550, 1], Sizes { batch_size: 5 }).witnesses is none
  expect sieved([], row + row, 10, [2550, 2550, 1], Sizes { batch_size: 5 }).witnesses is not none
}
